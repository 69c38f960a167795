{
  "heights": [
    [0, 150], [1000, 150], [3900, 1112], [4200, 1112], [6500, 50], [6900, 50],
    [8600, 879], [10100, 778], [12100, 50], [14000, 662], [15900, 80], [16500, 260],
    [18500, 150]
  ],
  "devices": [
    {"name": "station", "kind": "station", "from": 0, "sensor": 800, "to": 1000, "speed": 510, "grip": 3.35},
    {"name": "lift", "kind": "lift", "from": 1000, "sensor": 3670, "to": 4200, "speed": 359},
    {"name": "mid0", "kind": "brake", "from": 8700, "sensor": 10007, "to": 10100, "speed": 447, "grip": 0.45},
    {"name": "final", "kind": "brake", "from": 16600, "sensor": 18283, "to": 18500, "speed": 406, "grip": 0.85}
  ],
  "trains": [
    {"name": "t0", "length": 418, "loading": 0.649}
  ],
  "friction": 0.0198,
  "drag": 0.014
}
