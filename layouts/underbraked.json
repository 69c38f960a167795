{
  "heights": [
    [0, 150], [1000, 150], [3400, 1200], [3700, 1200], [5500, 50], [6000, 50],
    [7500, 850], [7900, 850], [9000, 300], [9400, 300], [10600, 800], [12000, 700],
    [13200, 50], [13600, 50], [14600, 550], [14900, 550], [15900, 100], [16300, 100],
    [17200, 280], [19000, 150]
  ],
  "devices": [
    {"name": "station", "kind": "station", "from": 0, "sensor": 800, "to": 1000, "speed": 400, "grip": 0.3},
    {"name": "lift", "kind": "lift", "from": 1000, "sensor": 3200, "to": 3700, "speed": 546},
    {"name": "midway", "kind": "brake", "from": 10700, "sensor": 11850, "to": 12000, "speed": 300, "grip": 0.23},
    {"name": "final", "kind": "brake", "from": 17300, "sensor": 18850, "to": 19000, "speed": 400, "grip": 0.8}
  ],
  "trains": [
    {"name": "red", "length": 600, "loading": 5.53},
    {"name": "blue", "length": 600, "loading": 5.31}
  ]
}
