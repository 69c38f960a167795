{
  "heights": [
    [0, 150], [1000, 150], [3900, 1737], [4200, 1737], [6500, 50], [6900, 50],
    [8600, 1272], [10100, 1211], [12100, 50], [14000, 566], [15900, 80], [16500, 260],
    [18500, 150]
  ],
  "devices": [
    {"name": "station", "kind": "station", "from": 0, "sensor": 785, "to": 1000, "speed": 433, "grip": 3.93},
    {"name": "lift", "kind": "lift", "from": 1000, "sensor": 3842, "to": 4200, "speed": 329},
    {"name": "mid0", "kind": "brake", "from": 8700, "sensor": 10032, "to": 10100, "speed": 176, "grip": 0.7},
    {"name": "final", "kind": "brake", "from": 16600, "sensor": 18320, "to": 18500, "speed": 326, "grip": 1.37}
  ],
  "trains": [
    {"name": "red", "length": 252, "loading": 4.701},
    {"name": "old blue", "length": 327, "loading": 0.107},
    {"name": "green", "length": 574, "loading": 1.775}
  ],
  "friction": 0.0154,
  "drag": 0.0071
}
