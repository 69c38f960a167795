{
  "heights": [
    [0, 150], [1000, 150], [3900, 1495], [4200, 1495], [6500, 50], [6900, 50],
    [8600, 835], [10100, 801], [12400, 50], [12800, 50], [14500, 420], [16000, 343],
    [18000, 50], [19900, 277], [21800, 80], [22400, 260], [24400, 150]
  ],
  "devices": [
    {"name": "station", "kind": "station", "from": 0, "sensor": 794, "to": 1000, "speed": 253, "grip": 2.23},
    {"name": "lift", "kind": "lift", "from": 1000, "sensor": 3815, "to": 4200, "speed": 368},
    {"name": "mid0", "kind": "brake", "from": 8700, "sensor": 9937, "to": 10100, "speed": 291, "grip": 0.68},
    {"name": "mid1", "kind": "brake", "from": 14600, "sensor": 15871, "to": 16000, "speed": 563, "grip": 1.29},
    {"name": "final", "kind": "brake", "from": 22500, "sensor": 24294, "to": 24400, "speed": 323, "grip": 0.72}
  ],
  "trains": [
    {"name": "t0", "length": 419, "loading": 2.381},
    {"name": "t1", "length": 392, "loading": 2.2}
  ],
  "friction": 0.0119,
  "drag": 0.0006
}
