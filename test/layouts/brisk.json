{
  "heights": [
    [0, 150], [1000, 150], [3900, 1237], [4200, 1237], [6500, 50], [6900, 50],
    [8600, 793], [10100, 715], [12100, 50], [14000, 298], [15900, 80], [16500, 260],
    [18500, 150]
  ],
  "devices": [
    {"name": "station", "kind": "station", "from": 0, "sensor": 865, "to": 1000, "speed": 282, "grip": 1.9},
    {"name": "lift", "kind": "lift", "from": 1000, "sensor": 3420, "to": 4200, "speed": 807},
    {"name": "mid0", "kind": "brake", "from": 8700, "sensor": 9807, "to": 10100, "speed": 198, "grip": 1.54},
    {"name": "final", "kind": "brake", "from": 16600, "sensor": 18413, "to": 18500, "speed": 399, "grip": 1.5}
  ],
  "trains": [
    {"name": "red", "length": 590, "loading": 0.017},
    {"name": "blue", "length": 556, "loading": 3.648},
    {"name": "green", "length": 336, "loading": 5.91}
  ],
  "friction": 0.0108,
  "drag": 0.0026
}
