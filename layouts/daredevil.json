{
  "heights": [
    [0, 150], [1000, 150], [3400, 1500], [3700, 1500], [5700, 50], [6200, 50],
    [7400, 600], [8600, 520], [9600, 50], [10000, 50], [11400, 750], [11700, 750],
    [13000, 100], [13400, 100], [14200, 280], [16000, 150]
  ],
  "devices": [
    {"name": "station", "kind": "station", "from": 0, "sensor": 800, "to": 1000, "speed": 400, "grip": 0.3},
    {"name": "lift", "kind": "lift", "from": 1000, "sensor": 3200, "to": 3700, "speed": 350},
    {"name": "midway", "kind": "brake", "from": 7500, "sensor": 8450, "to": 8600, "speed": 300, "grip": 0.8},
    {"name": "final", "kind": "brake", "from": 14300, "sensor": 15850, "to": 16000, "speed": 400, "grip": 0.8}
  ],
  "trains": [
    {"name": "red", "length": 600, "loading": 12},
    {"name": "blue", "length": 600, "loading": 12}
  ]
}
