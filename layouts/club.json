{
  "heights": [
    [0, 100], [2400, 100], [7397, 2397], [9807, 83], [11437, 1507], [12849, 253],
    [14349, 1550], [16726, 1400], [19217, 124], [20772, 1276], [22186, 185], [23622, 850],
    [25957, 700], [31143, 2312], [33679, 140], [35333, 1464], [36701, 229], [38113, 1550],
    [40599, 1400], [43174, 92], [44794, 1224], [46215, 175], [47660, 850], [50071, 700],
    [55032, 2378], [57573, 111], [59186, 1452], [60602, 216], [62009, 1550], [64449, 1400],
    [66872, 142], [68474, 1216], [69914, 150], [71392, 850], [73818, 700], [78788, 2331],
    [81368, 58], [82916, 1483], [84338, 206], [85768, 1550], [88104, 1400], [90643, 107],
    [92166, 1317], [93526, 231], [94991, 850], [97416, 700], [102271, 2338], [104745, 140],
    [106276, 1541], [107696, 235], [109165, 1550], [111517, 1400], [114071, 120], [115721, 1317],
    [117107, 263], [118518, 850], [120970, 700], [125967, 2340], [128428, 87], [129975, 1547],
    [131349, 197], [132753, 1550], [135209, 1400], [137675, 110], [139192, 1299], [140553, 183],
    [141972, 850], [144281, 700], [149122, 2389], [151696, 100], [153376, 1538], [154793, 220],
    [156259, 1550], [158619, 1400], [161074, 136], [162724, 1323], [164127, 298], [165562, 850],
    [167977, 700], [173029, 2384], [175450, 91], [177106, 1491], [178470, 274], [179945, 1550],
    [182406, 1400], [184854, 81], [186358, 1257], [187801, 219], [189215, 850], [191695, 700],
    [196607, 2347], [199092, 104], [200607, 1443], [201969, 187], [203458, 1550], [205814, 1400],
    [208360, 131], [209996, 1220], [211423, 168], [212826, 850], [215157, 700], [220282, 2324],
    [222712, 100], [224235, 1547], [225632, 179], [227036, 1550], [229491, 1400], [231940, 73],
    [233623, 1217], [234988, 272], [236414, 850], [238900, 700], [241315, 136], [242820, 350],
    [244239, 258], [245718, 350], [248043, 200], [250000, 100]
  ],
  "devices": [
    {"name": "station 0", "kind": "station", "from": 0, "sensor": 2150, "to": 2400, "speed": 400, "grip": 0.93},
    {"name": "lift 1", "kind": "lift", "from": 2400, "sensor": 7147, "to": 7397, "speed": 200},
    {"name": "brake 2", "kind": "brake", "from": 14349, "sensor": 16476, "to": 16726, "speed": 400, "grip": 0.87},
    {"name": "brake 3", "kind": "brake", "from": 23622, "sensor": 25707, "to": 25957, "speed": 400, "grip": 0.84},
    {"name": "lift 4", "kind": "lift", "from": 25957, "sensor": 30893, "to": 31143, "speed": 200},
    {"name": "brake 5", "kind": "brake", "from": 38113, "sensor": 40349, "to": 40599, "speed": 400, "grip": 0.89},
    {"name": "brake 6", "kind": "brake", "from": 47660, "sensor": 49821, "to": 50071, "speed": 400, "grip": 0.87},
    {"name": "lift 7", "kind": "lift", "from": 50071, "sensor": 54782, "to": 55032, "speed": 200},
    {"name": "brake 8", "kind": "brake", "from": 62009, "sensor": 64199, "to": 64449, "speed": 400, "grip": 0.94},
    {"name": "brake 9", "kind": "brake", "from": 71392, "sensor": 73568, "to": 73818, "speed": 400, "grip": 0.85},
    {"name": "lift 10", "kind": "lift", "from": 73818, "sensor": 78538, "to": 78788, "speed": 200},
    {"name": "brake 11", "kind": "brake", "from": 85768, "sensor": 87854, "to": 88104, "speed": 400, "grip": 0.88},
    {"name": "brake 12", "kind": "brake", "from": 94991, "sensor": 97166, "to": 97416, "speed": 400, "grip": 0.9},
    {"name": "lift 13", "kind": "lift", "from": 97416, "sensor": 102021, "to": 102271, "speed": 200},
    {"name": "brake 14", "kind": "brake", "from": 109165, "sensor": 111267, "to": 111517, "speed": 400, "grip": 0.96},
    {"name": "brake 15", "kind": "brake", "from": 118518, "sensor": 120720, "to": 120970, "speed": 400, "grip": 0.89},
    {"name": "lift 16", "kind": "lift", "from": 120970, "sensor": 125717, "to": 125967, "speed": 200},
    {"name": "brake 17", "kind": "brake", "from": 132753, "sensor": 134959, "to": 135209, "speed": 400, "grip": 0.85},
    {"name": "brake 18", "kind": "brake", "from": 141972, "sensor": 144031, "to": 144281, "speed": 400, "grip": 0.93},
    {"name": "lift 19", "kind": "lift", "from": 144281, "sensor": 148872, "to": 149122, "speed": 200},
    {"name": "brake 20", "kind": "brake", "from": 156259, "sensor": 158369, "to": 158619, "speed": 400, "grip": 0.91},
    {"name": "brake 21", "kind": "brake", "from": 165562, "sensor": 167727, "to": 167977, "speed": 400, "grip": 0.84},
    {"name": "lift 22", "kind": "lift", "from": 167977, "sensor": 172779, "to": 173029, "speed": 200},
    {"name": "brake 23", "kind": "brake", "from": 179945, "sensor": 182156, "to": 182406, "speed": 400, "grip": 0.96},
    {"name": "brake 24", "kind": "brake", "from": 189215, "sensor": 191445, "to": 191695, "speed": 400, "grip": 0.97},
    {"name": "lift 25", "kind": "lift", "from": 191695, "sensor": 196357, "to": 196607, "speed": 200},
    {"name": "brake 26", "kind": "brake", "from": 203458, "sensor": 205564, "to": 205814, "speed": 400, "grip": 0.94},
    {"name": "brake 27", "kind": "brake", "from": 212826, "sensor": 214907, "to": 215157, "speed": 400, "grip": 0.96},
    {"name": "lift 28", "kind": "lift", "from": 215157, "sensor": 220032, "to": 220282, "speed": 200},
    {"name": "brake 29", "kind": "brake", "from": 227036, "sensor": 229241, "to": 229491, "speed": 400, "grip": 0.85},
    {"name": "brake 30", "kind": "brake", "from": 236414, "sensor": 238650, "to": 238900, "speed": 400, "grip": 0.93},
    {"name": "brake 31", "kind": "brake", "from": 245718, "sensor": 247793, "to": 248043, "speed": 400, "grip": 0.96}
  ],
  "trains": [
    {"name": "train 0", "length": 800, "loading": 71.0},
    {"name": "train 1", "length": 850, "loading": 58.3},
    {"name": "train 2", "length": 900, "loading": 36.0},
    {"name": "train 3", "length": 950, "loading": 56.1},
    {"name": "train 4", "length": 1000, "loading": 66.7},
    {"name": "train 5", "length": 1050, "loading": 84.8},
    {"name": "train 6", "length": 1100, "loading": 88.0},
    {"name": "train 7", "length": 1150, "loading": 58.6}
  ],
  "friction": 0.0204
}
