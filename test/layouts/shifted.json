{
  "heights": [
    [0, 850], [400, 850], [1500, 300], [1900, 300], [3100, 800], [4500, 700],
    [5700, 50], [6100, 50], [7100, 550], [7400, 550], [8400, 100], [8800, 100],
    [9700, 280], [11500, 150], [12500, 150], [14900, 1200], [15200, 1200], [17000, 50],
    [17500, 50], [19000, 850]
  ],
  "devices": [
    {"name": "-trim", "kind": "brake", "from": 3200, "sensor": 4350, "to": 4500, "speed": 300, "grip": 0.23},
    {"name": "last brake", "kind": "brake", "from": 9800, "sensor": 11350, "to": 11500, "speed": 400, "grip": 0.8},
    {"name": "station", "kind": "station", "from": 11500, "sensor": 12300, "to": 12500, "speed": 400, "grip": 0.3},
    {"name": "lift", "kind": "lift", "from": 12500, "sensor": 14700, "to": 15200, "speed": 546}
  ],
  "trains": [
    {"name": "red", "length": 600, "loading": 5.53},
    {"name": "blue", "length": 600, "loading": 5.31}
  ]
}
