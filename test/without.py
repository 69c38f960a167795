#!/usr/bin/env python3
"""Holds `check --without` against a copy of the layout with those trains deleted."""
import itertools
import random
import re
import shlex
from collections import Counter
from pathlib import Path

from commands import coaster
from samples import read_layout, vary, write_layout

SAMPLES = ["../layouts/garden.json", "../layouts/daredevil.json", "../layouts/unsettled.json",
           "../layouts/underbraked.json", "layouts/crowded.json", "layouts/shifted.json",
           "layouts/spare.json", "layouts/tall.json"]
LAYOUTS = 48


def any_layout(rng):
    """One of the samples, with other grips and trains."""
    layout = read_layout(rng.choice(SAMPLES))
    vary(rng, layout["devices"], grip=(0.8, 1.2))
    if len(layout["trains"]) == 2:
        layout["trains"].insert(rng.randint(0, 2), {"name": "Ann's", "length": 500, "loading": 3})
    vary(rng, layout["trains"], length=(0.9, 1), loading=(0.9, 1.1))
    return layout


def try_line_up(rng, layout, left_off):
    """Returns how the check ends."""
    kept = [train for train in layout["trains"] if train["name"] not in left_off]
    write_layout("copy.json", {**layout, "trains": kept})

    typed = [f"--without={name}" for name in [*left_off, rng.choice(left_off)]]
    rng.shuffle(typed)
    options = ["--circuit", str(rng.randint(1, 3))] + ["--sensors"] * rng.randint(0, 1)
    report = coaster("check", "ride.json", *typed, *options, cores=[rng.choice([1, 3, 8])]).splitlines()
    expected = coaster("check", "copy.json", *options).splitlines()
    expected.insert(1, "Without:     " + ", ".join(left_off))
    assert len(report) == len(expected), (layout, typed, options)

    for i, (line, wanted) in enumerate(zip(report, expected)):
        if wanted.startswith("  coaster run"):
            assert line.startswith("  coaster run ride.json "), line
            ran = coaster(*shlex.split(line)[1:])
            assert ran == coaster(*shlex.split(wanted)[1:]), (layout, line)
            assert ran.splitlines()[-1] == f"FAILED: {report[i + 1].strip()}.", (layout, line)
        else:
            assert line == wanted, (layout, typed, options)

    return re.search(r"No stops were tried|With no stop pressed|^(UN)?SAFE.*", "\n".join(report), re.MULTILINE)[0]


def try_layout(seed):
    rng, file = random.Random(seed), Path("ride.json")
    layout = any_layout(rng)
    write_layout(file, layout)
    saved = file.read_bytes(), file.stat().st_mtime_ns

    names = [train["name"] for train in layout["trains"]]
    endings = [try_line_up(rng, layout, left_off)
               for count in range(1, len(names)) for left_off in itertools.combinations(names, count)]
    assert (file.read_bytes(), file.stat().st_mtime_ns) == saved, "the layout was changed"
    return endings


seen = Counter(ending for seed in range(LAYOUTS) for ending in try_layout(seed))
print(seen)
assert len(seen) == 6, "a report can end in two SAFE ways and four UNSAFE ones, and some are missing"
