{
  "heights": [
    [0, 150], [1000, 150], [3900, 1470], [4200, 1470], [6500, 50], [6900, 50],
    [8600, 737], [10100, 623], [12100, 50], [14000, 252], [15900, 80], [16500, 260],
    [18500, 150]
  ],
  "devices": [
    {"name": "station", "kind": "station", "from": 0, "sensor": 840, "to": 1000, "speed": 496, "grip": 2.05},
    {"name": "lift", "kind": "lift", "from": 1000, "sensor": 3726, "to": 4200, "speed": 532},
    {"name": "mid0", "kind": "brake", "from": 8700, "sensor": 9832, "to": 10100, "speed": 271, "grip": 0.86},
    {"name": "final", "kind": "brake", "from": 16600, "sensor": 18277, "to": 18500, "speed": 371, "grip": 0.76}
  ],
  "trains": [
    {"name": "red", "length": 508, "loading": 2.54},
    {"name": "blue", "length": 211, "loading": 1.805},
    {"name": "green", "length": 689, "loading": 4.938}
  ],
  "friction": 0.0114,
  "drag": 0.0005
}
