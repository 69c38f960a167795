{
  "heights": [
    [0, 150], [1000, 150], [3900, 1561], [4200, 1561], [6500, 50], [6900, 50],
    [8600, 1179], [10100, 1089], [12400, 50], [12800, 50], [14500, 577], [16000, 459],
    [18000, 50], [19900, 259], [21800, 80], [22400, 260], [24400, 150]
  ],
  "devices": [
    {"name": "station", "kind": "station", "from": 0, "sensor": 869, "to": 1000, "speed": 473, "grip": 2.92},
    {"name": "lift", "kind": "lift", "from": 1000, "sensor": 3342, "to": 4200, "speed": 826},
    {"name": "mid0", "kind": "brake", "from": 8700, "sensor": 10044, "to": 10100, "speed": 497, "grip": 1.18},
    {"name": "mid1", "kind": "brake", "from": 14600, "sensor": 15762, "to": 16000, "speed": 192, "grip": 0.94},
    {"name": "final", "kind": "brake", "from": 22500, "sensor": 24284, "to": 24400, "speed": 540, "grip": 1.29}
  ],
  "trains": [
    {"name": "red", "length": 337, "loading": 3.348},
    {"name": "-spare", "length": 214, "loading": 3.098},
    {"name": "Red", "length": 699, "loading": 4.435},
    {"name": "gold", "length": 493, "loading": 5.595}
  ],
  "friction": 0.0168,
  "drag": 0.005
}
