{
  "heights": [
    [0, 150], [1000, 150], [3900, 1438], [4200, 1438], [6500, 50], [6900, 50],
    [8600, 787], [10100, 743], [12400, 50], [12800, 50], [14500, 466], [16000, 427],
    [18000, 50], [19900, 200], [21800, 80], [22400, 260], [24400, 150]
  ],
  "devices": [
    {"name": "station", "kind": "station", "from": 0, "sensor": 775, "to": 1000, "speed": 437, "grip": 0.7},
    {"name": "lift", "kind": "lift", "from": 1000, "sensor": 3807, "to": 4200, "speed": 717},
    {"name": "mid0", "kind": "brake", "from": 8700, "sensor": 9777, "to": 10100, "speed": 292, "grip": 1.07},
    {"name": "mid1", "kind": "brake", "from": 14600, "sensor": 15877, "to": 16000, "speed": 514, "grip": 0.63},
    {"name": "final", "kind": "brake", "from": 22500, "sensor": 24223, "to": 24400, "speed": 465, "grip": 1.04}
  ],
  "trains": [
    {"name": "red", "length": 418, "loading": 0.613},
    {"name": "blue", "length": 433, "loading": 2.81},
    {"name": "green", "length": 612, "loading": 0.097}
  ],
  "friction": 0.0151,
  "drag": 0.0143
}
