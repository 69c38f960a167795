{
  "heights": [
    [0, 19], [138, 19], [176, 4], [205, 0], [234, 19], [613, 19]
  ],
  "devices": [
    {"name": "station", "kind": "station", "from": 0, "sensor": 137, "to": 138, "speed": 238, "grip": 2.8673},
    {"name": "lift", "kind": "lift", "from": 205, "sensor": 234, "to": 613, "speed": 421}
  ],
  "trains": [
    {"name": "red", "length": 58, "loading": 0}
  ],
  "friction": 0.005
}
