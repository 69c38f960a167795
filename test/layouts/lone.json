{
  "heights": [
    [0, 150], [1000, 150], [3900, 1196], [4200, 1196], [6500, 50], [6900, 50],
    [8600, 935], [10100, 856], [12100, 50], [14000, 434], [15900, 80], [16500, 260],
    [18500, 150]
  ],
  "devices": [
    {"name": "station", "kind": "station", "from": 0, "sensor": 724, "to": 1000, "speed": 494, "grip": 3.61},
    {"name": "lift", "kind": "lift", "from": 1000, "sensor": 3995, "to": 4200, "speed": 637},
    {"name": "mid0", "kind": "brake", "from": 8700, "sensor": 9897, "to": 10100, "speed": 254, "grip": 1.09},
    {"name": "final", "kind": "brake", "from": 16600, "sensor": 18394, "to": 18500, "speed": 539, "grip": 1.47}
  ],
  "trains": [
    {"name": "red", "length": 220, "loading": 0}
  ],
  "friction": 0.02,
  "drag": 0.011
}
