{
  "heights": [
    [0, 150], [1000, 150], [3900, 1292], [4200, 1292], [6500, 50], [6900, 50],
    [8600, 769], [10100, 736], [12400, 50], [12800, 50], [14500, 542], [16000, 423],
    [18000, 50], [19900, 200], [21800, 80], [22400, 260], [24400, 150]
  ],
  "devices": [
    {"name": "station", "kind": "station", "from": 0, "sensor": 847, "to": 1000, "speed": 331, "grip": 2.92},
    {"name": "lift", "kind": "lift", "from": 1000, "sensor": 3885, "to": 4200, "speed": 394},
    {"name": "mid0", "kind": "brake", "from": 8700, "sensor": 9828, "to": 10100, "speed": 305, "grip": 0.73},
    {"name": "mid1", "kind": "brake", "from": 14600, "sensor": 15667, "to": 16000, "speed": 253, "grip": 1.16},
    {"name": "final", "kind": "brake", "from": 22500, "sensor": 24172, "to": 24400, "speed": 587, "grip": 1.79}
  ],
  "trains": [
    {"name": "red", "length": 444, "loading": 4.403},
    {"name": "blue", "length": 595, "loading": 3.342},
    {"name": "green", "length": 611, "loading": 3.958},
    {"name": "gold", "length": 525, "loading": 3.703}
  ],
  "friction": 0.0134,
  "drag": 0.0138
}
