#!/usr/bin/env python3
"""Checks that real threads change no answer, on layouts with room for trains to be planned ahead.

The tests in src/ have one thread, and compare that with single steps. Here every other number of
cores has to print just what one does, and runs have to bear out what each check says.
"""
import random
import re
from collections import Counter
from concurrent.futures import ThreadPoolExecutor
from functools import partial

from commands import ANY_CORES, coaster, ending
from samples import write_layout

LAYOUTS = 100

# Every stop in the first circuit of these layouts parks, and they fail in circuits 2 to 9.
UNSETTLED_SEEDS = [36, 174, 249, 277, 456, 1034, 1199, 1466, 1933]

# Every stop in the third circuit of these layouts parks, but not every stop in circuit 1, 2 or 4.
OTHER_STOP_SEEDS = [153, 175, 212, 518, 698, 715, 988, 1372]


def any_layout(rng):
    """Lifts and brakes with hills between them. Some rides fail, at a stop or with none."""
    heights, devices = [[0, 100]], []
    grip, hills = rng.uniform(0.55, 1.1), rng.uniform(0.4, 0.9)

    def extend(run, height):
        heights.append([heights[-1][0] + run, height])

    def device(kind, length, height):
        start = heights[-1][0]
        extend(length, height)
        devices.append({"name": f"{kind}{len(devices)}", "kind": kind, "from": start,
                        "sensor": start + length - rng.randint(150, 400), "to": start + length,
                        "speed": rng.randint(200, 600)})
        if kind != "lift":
            devices[-1]["grip"] = round(grip * rng.uniform(0.9, 1.1), 2)

    device("station", 2000, 100)
    count = rng.randint(5, 30)
    while len(devices) < count or heights[-1][1] >= 1000:
        level = heights[-1][1]
        if level < 1000:
            device("lift", rng.randint(3000, 5000), rng.randint(1500, 2500))
        else:
            extend(rng.randint(2500, 3000), rng.randint(0, 150))
            extend(rng.randint(2300, 2500), int(level * hills) - rng.randint(0, 200))
            extend(rng.randint(1500, 1700), level // 2)
            device("brake", rng.randint(1800, 2500), level // 2 - 150)
    extend(heights[-1][1], 100)

    trains = [{"name": f"train{number}", "length": rng.randint(50, 1200),
               "loading": rng.choice([0, rng.randint(0, 20_000) / 1000])}
              for number in range(rng.randint(2, min(8, (count - 1) // 2)))]
    return {"heights": heights, "devices": devices, "trains": trains}


def try_running_on(file, circuit):
    """Returns whether the check finds a failure by running on. Runs have to bear out either answer."""
    check = coaster("check", file, "--circuit", circuit, cores=ANY_CORES)
    failed = re.search(r"With no stop pressed.*\n  coaster run \S+ --circuit (\d+)\n  (.*)", check)
    if failed:
        assert ending(file, "--circuit", failed[1]) == f"FAILED: {failed[2]}.", file
        assert ending(file, "--circuit", int(failed[1]) - 1).startswith("No failure"), file
    elif "Running on:" in check:
        last, tick = circuit + 100, re.search(r"Running on: .* to tick (\d+)", check)[1]
        assert ending(file, "--circuit", last) == f"No failure by the end of circuit {last}, at tick {tick}.", file

    return bool(failed)


def try_other_stops(file):
    """Runs have to bear out how many other stops there are, and which is the earliest to fail."""
    def end_of(circuit):
        return int(re.search(r"at tick (\d+)", ending(file, "--circuit", circuit))[1])

    check = coaster("check", file, "--sensors", cores=ANY_CORES)
    assert f"Other stops: {end_of(2) + end_of(103) - end_of(3)} tried" in check, file
    assert "Silences:" not in check, file

    circuit, tick, failure = re.search(r"is in circuit (\d+).\n.* --stop-at (\d+)\n  (.*)", check).groups()
    circuit, tick = int(circuit), int(tick)
    assert ending(file, "--stop-at", tick) == f"FAILED: {failure}.", file
    assert ending(file, "--stop-at", tick - 1).startswith("Every train is safely parked"), file
    assert tick < end_of(circuit) and (circuit == 1 or end_of(circuit - 1) <= tick), file


def try_layout(file, layout, rng):
    """Returns the check's verdict."""
    run_ending = partial(ending, file, cores=ANY_CORES)
    check = coaster("check", file, cores=ANY_CORES)
    try_running_on(file, rng.choice([1, 2, 7]))
    sensor = f"{rng.choice(layout['devices'])['name']}.{rng.choice(['arrival', 'exit'])}"
    run_ending("--silence", f"{sensor}={rng.randrange(300_000)}")

    failures = re.findall(r"^  coaster run \S+ (.*)\n  (.*)$", check, re.MULTILINE)
    assert bool(failures) == ("UNSAFE" in check), file
    for options, failure in rng.sample(failures, min(len(failures), 3)):
        assert run_ending(*options.split()) == f"FAILED: {failure}.", (file, options)

    if "No stops were tried" not in check:
        start, end = map(int, re.search(r"from tick (\d+) to (\d+)", check).groups())
        assert run_ending() == f"No failure by the end of circuit 3, at tick {end}.", file
        seconds, tick = re.search(r"([\d.]+) s to park, from tick (\d+)", check).groups()
        parked_at = int(tick) + round(float(seconds) * 1000)
        assert run_ending("--stop-at", tick) == f"Every train is safely parked at tick {parked_at}.", file

        windows = [range(int(first), int(last) + 1)
                   for first, last in re.findall(r"any tick from (\d+) to (\d+)", check)]
        edges = rng.choice(windows or [range(start, end)])
        for tick in [edges.start - 1, edges.stop - 1, edges.stop, rng.randrange(start, end)]:
            if start <= tick < end:
                has_failed = run_ending("--stop-at", tick).startswith("FAILED")
                assert has_failed == any(tick in window for window in windows), (file, tick)

    return check.splitlines()[-1]


def seeded_layout(seed):
    rng = random.Random(seed)
    layout = any_layout(rng)
    return write_layout(f"layout{seed}.json", layout), layout, rng


for seed in UNSETTLED_SEEDS:
    name, _, _ = seeded_layout(seed)
    assert try_running_on(name, circuit=1), name

for seed in OTHER_STOP_SEEDS:
    try_other_stops(seeded_layout(seed)[0])

with ThreadPoolExecutor(4) as pool:
    verdicts = Counter(pool.map(lambda seed: try_layout(*seeded_layout(seed)), range(LAYOUTS)))

print(verdicts)
assert len(verdicts) == 3 and min(verdicts.values()) >= 5, "the layouts should get every verdict"
