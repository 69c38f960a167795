{
  "heights": [
    [0, 150], [1000, 150], [3900, 1172], [4200, 1172], [6500, 50], [6900, 50],
    [8600, 930], [10100, 800], [12100, 50], [14000, 408], [15900, 80], [16500, 260],
    [18500, 150]
  ],
  "devices": [
    {"name": "station", "kind": "station", "from": 0, "sensor": 799, "to": 1000, "speed": 472, "grip": 1.86},
    {"name": "lift", "kind": "lift", "from": 1000, "sensor": 3756, "to": 4200, "speed": 601},
    {"name": "mid0", "kind": "brake", "from": 8700, "sensor": 9986, "to": 10100, "speed": 198, "grip": 1.56},
    {"name": "final", "kind": "brake", "from": 16600, "sensor": 18333, "to": 18500, "speed": 265, "grip": 0.57}
  ],
  "trains": [
    {"name": "red", "length": 386, "loading": 5.965},
    {"name": "blue", "length": 285, "loading": 3.337},
    {"name": "green", "length": 572, "loading": 5.774}
  ],
  "friction": 0.0167,
  "drag": 0.0129
}
