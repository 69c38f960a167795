#!/usr/bin/env python3
"""Holds the other stops that `check` reports against real runs, and has it print the same on any cores."""
import re

from commands import ANY_CORES, coaster, ending
from samples import roomy_file

# Every stop in the third circuit of these layouts parks, but not every stop in circuit 1, 2 or 4.
OTHER_STOP_SEEDS = [153, 175, 212, 518, 698, 715, 988, 1372]


def try_other_stops(file):
    """Runs have to bear out how many other stops there are, and which is the earliest to fail."""
    def end_of(circuit):
        return int(re.search(r"at tick (\d+)", ending(file, "--circuit", circuit))[1])

    check = coaster("check", file, "--sensors", cores=ANY_CORES)
    assert f"Other stops: {end_of(2) + end_of(103) - end_of(3)} tried" in check, file
    assert "Silences:" not in check, file

    circuit, tick, failure = re.search(r"is in circuit (\d+).\n.* --stop-at (\d+)\n  (.*)", check).groups()
    circuit, tick = int(circuit), int(tick)
    assert ending(file, "--stop-at", tick) == f"FAILED: {failure}.", file
    assert ending(file, "--stop-at", tick - 1).startswith("Every train is safely parked"), file
    assert tick < end_of(circuit) and (circuit == 1 or end_of(circuit - 1) <= tick), file


for seed in OTHER_STOP_SEEDS:
    try_other_stops(roomy_file(seed))
