"""Makes layouts for the scripts beside this file.

The scripts choose some of their seeds for the layouts that they give, so a change in the order or
the number of random draws here would lose those cases.
"""
import json
import random
from pathlib import Path

# How each field that can be varied is rounded.
ROUNDING = {"speed": int, "length": int,
            "grip": lambda grip: round(grip, 2), "loading": lambda seconds: round(seconds, 3)}


def read_layout(path):
    """The path is from this folder."""
    return json.loads((Path(__file__).parent / path).read_text())


def write_layout(file, layout):
    Path(file).write_text(json.dumps(layout))
    return file


def vary(rng, things, **factors):
    """Scales the named fields of each device or train, by a random factor in that field's range."""
    for thing in things:
        for field, (low, high) in factors.items():
            if field in thing:
                thing[field] = ROUNDING[field](thing[field] * rng.uniform(low, high))


def roomy_layout(rng):
    """Lifts and brakes with hills between them, and room for the trains to be planned ahead.

    Some rides fail, at a stop or with none.
    """
    heights, devices = [[0, 100]], []
    grip, hills = rng.uniform(0.55, 1.1), rng.uniform(0.4, 0.9)

    def extend(run, height):
        heights.append([heights[-1][0] + run, height])

    def device(kind, length, height):
        start = heights[-1][0]
        extend(length, height)
        devices.append({"name": f"{kind}{len(devices)}", "kind": kind, "from": start,
                        "sensor": start + length - rng.randint(150, 400), "to": start + length,
                        "speed": rng.randint(200, 600)})
        if kind != "lift":
            devices[-1]["grip"] = round(grip * rng.uniform(0.9, 1.1), 2)

    device("station", 2000, 100)
    count = rng.randint(5, 30)
    while len(devices) < count or heights[-1][1] >= 1000:
        level = heights[-1][1]
        if level < 1000:
            device("lift", rng.randint(3000, 5000), rng.randint(1500, 2500))
        else:
            extend(rng.randint(2500, 3000), rng.randint(0, 150))
            extend(rng.randint(2300, 2500), int(level * hills) - rng.randint(0, 200))
            extend(rng.randint(1500, 1700), level // 2)
            device("brake", rng.randint(1800, 2500), level // 2 - 150)
    extend(heights[-1][1], 100)

    trains = [{"name": f"train{number}", "length": rng.randint(50, 1200),
               "loading": rng.choice([0, rng.randint(0, 20_000) / 1000])}
              for number in range(rng.randint(2, min(8, (count - 1) // 2)))]
    return {"heights": heights, "devices": devices, "trains": trains}


def roomy_file(seed):
    return write_layout(f"layout{seed}.json", roomy_layout(random.Random(seed)))
