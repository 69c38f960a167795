#!/usr/bin/env python3
"""Times a builder's round of trials with a large club layout.

    bench/trials.py FOLDER PROGRAM...

It writes twenty variants of the layout to FOLDER. A round checks each, and then does the first run
that each unsafe one prints. All the programs have to print the same.
"""
import json
import os
import random
import shlex
import statistics
import subprocess
import sys
import time

VARIANTS = 20
SECONDS_EACH = 3


def club_layout(seed):
    """250 m of hills with a station, 10 lifts and 21 brakes. Every variant has the same track."""
    track, variant = random.Random(0), random.Random(seed)
    grip = variant.uniform(0.55, 0.95)
    heights, devices = [[0, 100]], []

    def extend(run, height):
        heights.append([heights[-1][0] + run, height])

    def device(kind, length, height, speed):
        start = heights[-1][0]
        extend(length, height)
        devices.append({"name": f"{kind} {len(devices)}", "kind": kind, "from": start,
                        "sensor": start + length - 250, "to": start + length, "speed": speed})
        if kind != "lift":
            devices[-1]["grip"] = round(grip * variant.uniform(0.9, 1.1), 2)

    def hill_and_brake(crest, level):
        extend(track.randint(2400, 2600), track.randint(50, 150))
        extend(track.randint(1500, 1700), crest)
        extend(track.randint(1350, 1450), track.randint(150, 300))
        extend(track.randint(1400, 1500), level)
        device("brake", track.randint(2300, 2500), level - 150, 400)

    device("station", 2400, 100, 400)
    for number in range(10):
        device("lift", track.randint(4800, 5200), track.randint(2300, 2400), 200)
        hill_and_brake(track.randint(1400, 1550), 1550)
        hill_and_brake(track.randint(1215, 1325), 850)
    hill_and_brake(350, 350)
    extend(250_000 - heights[-1][0], 100)

    trains = [{"name": f"train {number}", "length": 800 + 50 * number,
               "loading": round(variant.uniform(30, 90), 1)} for number in range(8)]
    return {"heights": heights, "devices": devices, "trains": trains,
            "friction": round(variant.uniform(0.01, 0.022), 4)}


def play_round(program, files):
    """Returns all that the program printed, and the seconds that its checks and its runs took."""
    def call(arguments):
        result = subprocess.run([program, *arguments], stdout=subprocess.PIPE, close_fds=False)
        assert result.returncode in (0, 1), result
        return result.stdout.decode()

    start = time.perf_counter()
    checks = [call(["check", file]) for file in files]
    checking = time.perf_counter() - start
    commands = [shlex.split(text.split("  coaster ")[1].splitlines()[0])
                for text in checks if "UNSAFE" in text]
    start = time.perf_counter()
    runs = [call(command) for command in commands]
    return checks + runs, checking, time.perf_counter() - start


def main(folder, *programs):
    os.makedirs(folder, exist_ok=True)
    files = [f"{folder}/club{seed}.json" for seed in range(VARIANTS)]
    for seed, name in enumerate(files):
        with open(name, "w") as file:
            json.dump(club_layout(seed), file)

    expected, _, _ = play_round(programs[0], files)
    print(f"A round is {VARIANTS} checks and {len(expected) - VARIANTS} runs.")
    for program in programs:
        rounds = []
        while sum(map(sum, rounds)) < SECONDS_EACH:
            printed, *seconds = play_round(program, files)
            assert printed == expected, f"{program} prints something else"
            rounds.append(seconds)

        checking, running = (statistics.median(column) * 1000 for column in zip(*rounds))
        print(f"{program}: {checking + running:.1f} ms a round"
              f" (checks {checking:.1f}, runs {running:.1f}), the median of {len(rounds)}")


if __name__ == "__main__":
    main(*sys.argv[1:])
