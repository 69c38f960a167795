"""Makes layouts for the scripts beside this file.

The scripts choose some of their seeds for the layouts that they give, so a change in the order or
the number of random draws here would lose those cases.
"""
import json
from pathlib import Path

# How each field that can be varied is rounded.
ROUNDING = {"speed": int, "length": int,
            "grip": lambda grip: round(grip, 2), "loading": lambda seconds: round(seconds, 3)}


def read_layout(path):
    """The path is from this folder."""
    return json.loads((Path(__file__).parent / path).read_text())


def write_layout(file, layout):
    Path(file).write_text(json.dumps(layout))
    return file


def vary(rng, things, **factors):
    """Scales the named fields of each device or train, by a random factor in that field's range."""
    for thing in things:
        for field, (low, high) in factors.items():
            if field in thing:
                thing[field] = ROUNDING[field](thing[field] * rng.uniform(low, high))
