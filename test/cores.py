#!/usr/bin/env python3
"""Checks that real threads change no answer, on layouts with room for trains to be planned ahead.

The tests in src/ have one thread, and compare that with single steps. Here every other number of
cores has to print just what one does, and runs have to bear out what each check says.
"""
import random
import re
from collections import Counter
from concurrent.futures import ThreadPoolExecutor
from functools import partial

from commands import ANY_CORES, coaster, ending
from samples import roomy_layout, write_layout

LAYOUTS = 100


def try_layout(seed):
    """Returns the check's verdict."""
    rng = random.Random(seed)
    layout = roomy_layout(rng)
    file = write_layout(f"layout{seed}.json", layout)
    run_ending = partial(ending, file, cores=ANY_CORES)

    check = coaster("check", file, cores=ANY_CORES)
    sensor = f"{rng.choice(layout['devices'])['name']}.{rng.choice(['arrival', 'exit'])}"
    run_ending("--silence", f"{sensor}={rng.randrange(300_000)}")

    failures = re.findall(r"^  coaster run \S+ (.*)\n  (.*)$", check, re.MULTILINE)
    assert bool(failures) == ("UNSAFE" in check), file
    for options, failure in rng.sample(failures, min(len(failures), 3)):
        assert run_ending(*options.split()) == f"FAILED: {failure}.", (file, options)

    if "No stops were tried" not in check:
        start, end = map(int, re.search(r"from tick (\d+) to (\d+)", check).groups())
        assert run_ending() == f"No failure by the end of circuit 3, at tick {end}.", file
        seconds, tick = re.search(r"([\d.]+) s to park, from tick (\d+)", check).groups()
        parked_at = int(tick) + round(float(seconds) * 1000)
        assert run_ending("--stop-at", tick) == f"Every train is safely parked at tick {parked_at}.", file

        ranges = [range(int(first), int(last) + 1)
                   for first, last in re.findall(r"any tick from (\d+) to (\d+)", check)]
        edges = rng.choice(ranges or [range(start, end)])
        for tick in [edges.start - 1, edges.stop - 1, edges.stop, rng.randrange(start, end)]:
            if start <= tick < end:
                has_failed = run_ending("--stop-at", tick).startswith("FAILED")
                assert has_failed == any(tick in ticks for ticks in ranges), (file, tick)

    return check.splitlines()[-1]


with ThreadPoolExecutor(4) as pool:
    verdicts = Counter(pool.map(try_layout, range(LAYOUTS)))

print(verdicts)
assert len(verdicts) == 3 and min(verdicts.values()) >= 5, "the layouts should get every verdict"
