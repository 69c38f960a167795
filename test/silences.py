#!/usr/bin/env python3
"""Holds what `check --sensors` prints against real runs, and has it print the same on any cores."""
import random
import re
import shlex
from collections import Counter

from commands import coaster, ending
from samples import read_layout, vary, write_layout

SAMPLES = ["../layouts/garden.json", "../layouts/underbraked.json", "layouts/crowded.json",
           "layouts/hasty.json", "layouts/shifted.json", "layouts/lone.json"]
LAYOUTS = 60
CORES = [1, 3, 8]

PARAGRAPH = re.compile(r"^A train (.*) if (.*) falls silent.\n  ticks: (.*)\n  coaster (.*)\n  (.*)$",
                       re.MULTILINE)


def any_layout(rng):
    """One of the samples, with other speeds, grips and trains."""
    layout = read_layout(rng.choice(SAMPLES))
    vary(rng, layout["devices"], speed=(0.8, 1.2), grip=(0.8, 1.2))
    del layout["trains"][rng.randint(1, 5):]
    vary(rng, layout["trains"], loading=(0.8, 1.2))
    return layout


def way_of_run(file, sensor, tick):
    """Returns how the run fails, such as "overruns midway", or None if it parks."""
    last_line = ending(file, f"--silence={sensor}={tick}", cores=[4])
    if last_line.startswith("Every train is safely parked"):
        return None
    return re.fullmatch(r"FAILED: \w+ (.*) at tick .*", last_line)[1]


def parse_ranges(text):
    return [range(int(first), int(last or first) + 1)
            for first, last in re.findall(r"(\d+)(?: to (\d+))?", text)]


def try_layout(seed):
    """Returns the kinds of failure that the silences have, or the verdict if they have none."""
    rng = random.Random(seed)
    layout = any_layout(rng)
    file = write_layout(f"layout{seed}.json", layout)

    arguments = ["check", file, "--circuit", str(rng.randint(1, 4))]
    plain, check = coaster(*arguments), coaster(*arguments, "--sensors")
    if "UNSAFE" in plain:
        assert check == plain, file
        return {"UNSAFE without"}

    assert check.split("Silences:")[0] == plain.split("Silences:")[0], file
    assert coaster(*arguments, "--sensors", cores=CORES) == check, file

    sensors = [f"{device['name']}.{role}" for device in layout["devices"] for role in ["arrival", "exit"]]
    listed = {sensor: [] for sensor in sensors}
    order = []
    for way, sensor, ticks, command, failure in PARAGRAPH.findall(check):
        assert coaster(*shlex.split(command)).endswith(f"FAILED: {failure}.\n"), command
        ranges = parse_ranges(ticks)
        assert all(a.stop < b.start for a, b in zip(ranges, ranges[1:])), (file, ticks)
        listed[sensor] += [(span, way) for span in ranges]
        order.append((sensors.index(sensor), ranges[0].start))

    assert order == sorted(order) and bool(order) == ("UNSAFE" in check), file
    circuit = range(*map(int, re.search(r"from tick (\d+) to (\d+)", check).groups()))
    tried = len(sensors) * (len(circuit) + 1)
    failed = sum(len(span) for spans in listed.values() for span, _ in spans)
    assert f"{tried} tried, {tried - failed} safely parked, {failed} failed" in check, file

    for sensor, spans in listed.items():
        edges = [tick for span, _ in spans for tick in [span.start - 1, span.start, span[-1], span.stop]]
        for tick in {0, circuit[0], circuit[-1], *edges, *rng.sample(circuit, 5)}:
            if tick == 0 or tick in circuit:
                way = way_of_run(file, sensor, tick)
                assert [way for span, way in spans if tick in span] == ([way] if way else []), (file, sensor, tick)

    return {way.split()[0] for spans in listed.values() for _, way in spans} or {"SAFE"}


seen = Counter(kind for seed in range(LAYOUTS) for kind in try_layout(seed))
print(seen)
assert set(seen) == {"UNSAFE without", "SAFE", "overruns", "rolls", "stalls"}, "some ending is missing"
