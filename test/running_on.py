#!/usr/bin/env python3
"""Holds what `check` finds by running on against real runs, and has it print the same on any cores."""
import random
import re
from concurrent.futures import ThreadPoolExecutor

from commands import ANY_CORES, coaster, ending
from samples import roomy_file, roomy_layout, write_layout

LAYOUTS = 100

# Every stop in the first circuit of these layouts parks, and they fail in circuits 2 to 9.
UNSETTLED_SEEDS = [36, 174, 249, 277, 456, 1034, 1199, 1466, 1933]


def try_running_on(file, circuit):
    """Returns whether the check finds a failure by running on. Runs have to bear out either answer."""
    check = coaster("check", file, "--circuit", circuit, cores=ANY_CORES)
    failed = re.search(r"With no stop pressed.*\n  coaster run \S+ --circuit (\d+)\n  (.*)", check)
    if failed:
        assert ending(file, "--circuit", failed[1]) == f"FAILED: {failed[2]}.", file
        assert ending(file, "--circuit", int(failed[1]) - 1).startswith("No failure"), file
    elif "Running on:" in check:
        last, tick = circuit + 100, re.search(r"Running on: .* to tick (\d+)", check)[1]
        assert ending(file, "--circuit", last) == f"No failure by the end of circuit {last}, at tick {tick}.", file

    return bool(failed)


def try_any_circuit(seed):
    rng = random.Random(seed)
    file = write_layout(f"layout{seed}.json", roomy_layout(rng))
    return try_running_on(file, circuit=rng.choice([1, 2, 7]))


for seed in UNSETTLED_SEEDS:
    assert try_running_on(roomy_file(seed), circuit=1), seed

with ThreadPoolExecutor(4) as pool:
    print(sum(pool.map(try_any_circuit, range(LAYOUTS))), "of", LAYOUTS, "fail by running on")
