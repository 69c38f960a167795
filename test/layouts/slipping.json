{
  "heights": [
    [0, 150], [1000, 150], [3000, 700], [6000, 1200], [8000, 50], [9000, 300],
    [11000, 150]
  ],
  "devices": [
    {"name": "station", "kind": "station", "from": 0, "sensor": 800, "to": 1000, "speed": 400, "grip": 3},
    {"name": "lower", "kind": "lift", "from": 1000, "sensor": 2700, "to": 3000, "speed": 500},
    {"name": "upper", "kind": "lift", "from": 3000, "sensor": 5600, "to": 6000, "speed": 300},
    {"name": "final", "kind": "brake", "from": 9100, "sensor": 10500, "to": 11000, "speed": 400, "grip": 0.055}
  ],
  "trains": [
    {"name": "red", "length": 500, "loading": 2},
    {"name": "blue", "length": 500, "loading": 2}
  ]
}
