#!/usr/bin/env python3
"""Checks a layout at the limits: a kilometer of track, 32 devices and 8 trains of 5 m."""
import json
import os
import re
import subprocess

SECTION = 31_250

heights = [[0, 9000], [SECTION, 9000]]
devices = [{"name": "station", "kind": "station", "from": 0, "sensor": 30_000, "to": SECTION,
            "speed": 2000, "grip": 1}]

# Each of the other sections drops into a valley, and has a lift out of it.
for number in range(1, 32):
    start = number * SECTION
    end = start + SECTION
    heights += [[start + 12_000, 0], [end, 9000]]
    devices.append({"name": f"lift {number}", "kind": "lift", "from": start + 15_000,
                    "sensor": end - 100, "to": end, "speed": 500})

trains = [{"name": f"train {number}", "length": 5000, "loading": 3600} for number in range(8)]

with open("largest.json", "w") as file:
    json.dump({"heights": heights, "devices": devices, "trains": trains}, file)

check = subprocess.run([os.environ["PROGRAM"], "check", "largest.json"], capture_output=True, text=True)
print(check.stdout, check.stderr)
assert check.returncode == 0
assert "1000000 mm, 32 sections, 8 trains" in check.stdout
tried, parked = re.search(r"(\d+) tried, (\d+) safely parked, 0 failed", check.stdout).groups()
assert tried == parked and int(tried) > 8 * 3_600_000  # Each train loads for an hour.
others = int(re.search(r"no failure in circuits 4 to 103, to tick (\d+)", check.stdout)[1]) - int(tried)
assert f"Other stops: {others} tried, {others} safely parked, 0 failed" in check.stdout

check = subprocess.run([*check.args, "--sensors"], capture_output=True, text=True)
print(check.stdout, check.stderr)
assert check.returncode == 0
silences = 64 * (int(tried) + 1)
assert f"{silences} tried, {silences} safely parked, 0 failed" in check.stdout

# With one train left, each circuit has one hour of loading.
without = [f"--without=train {number}" for number in range(7)]
check = subprocess.run([*check.args, *without], capture_output=True, text=True)
print(check.stdout, check.stderr)
assert check.returncode == 0
assert "32 sections, 1 train\nWithout:     train 0, train 1, " in check.stdout
tried = int(re.search(r"(\d+) tried", check.stdout)[1])
assert 3_600_000 < tried < 2 * 3_600_000
assert f"{64 * (tried + 1)} safely parked, 0 failed" in check.stdout
