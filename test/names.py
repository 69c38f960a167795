#!/usr/bin/env python3
"""Checks that a printed run can be copied from a terminal to a shell, whatever its names are."""
import json
import os
import random
import re
import shutil
import subprocess
import unicodedata

LAYOUT = os.path.join(os.path.dirname(__file__), "../layouts/daredevil.json")
LONE_LAYOUT = os.path.join(os.path.dirname(__file__), "layouts/lone.json")
FAILURE = "red rolls back in the final section at tick 92712 (11011 mm, 0 mm/s)"


def is_text(char):
    """A terminal copies a private or unassigned character too, even if it can't draw it."""
    return char.isprintable() or char == "\n" or unicodedata.category(char) in ("Co", "Cn")


def pasted(command):
    return subprocess.run(["sh", "-c", f'coaster() {{ "$PROGRAM" "$@"; }}; {command}'.encode()],
                          capture_output=True).stdout.decode()


def can_be_copied(name):
    shutil.copyfile(LAYOUT, name)
    check = subprocess.run([os.environ["PROGRAM"], "check", "--", name], capture_output=True)
    command = re.search(r"coaster run .*? --stop-at 87614", check.stdout.decode(), re.DOTALL)[0]
    return all(map(is_text, command)) and pasted(command).endswith(f"FAILED: {FAILURE}.\n")


def can_be_silenced(name):
    """Returns None if a device can't have this name."""
    with open(LONE_LAYOUT) as file:
        layout = json.load(file)
    layout["devices"][2]["name"] = name
    with open("ride.json", "w") as file:
        json.dump(layout, file)

    check = subprocess.run([os.environ["PROGRAM"], "check", "ride.json", "--sensors"], capture_output=True)
    if check.returncode == 2:
        return None

    command, failure = re.search(r"exit falls silent.\n  ticks: 0.*\n  (.*)\n  (.*)",
                                 check.stdout.decode()).groups()

    # Python doesn't count a no-break space as printable.
    can_be_read = all(map(is_text, command.replace("\xa0", " ")))
    return can_be_read and pasted(command).endswith(f"FAILED: {failure}.\n")


def can_be_left_off(name):
    """Returns None if a train can't have this name."""
    with open(LAYOUT) as file:
        layout = json.load(file)
    layout["trains"].insert(0, {"name": name, "length": 50, "loading": 0})
    with open("ride.json", "w") as file:
        json.dump(layout, file)

    check = subprocess.run([os.environ["PROGRAM"], "check", "ride.json", f"--without={name}"],
                           capture_output=True)
    if b"can't be blank or have control characters" in check.stderr:
        return None

    report = check.stdout.decode()
    command = re.search(r"coaster run .* --stop-at 87614", report)
    return (f"\nWithout:     {name}\n" in report
            and all(map(is_text, command[0].replace("\xa0", " ")))
            and pasted(command[0]).endswith(f"FAILED: {FAILURE}.\n"))


# The last of these is the character that Stet uses for the byte E9 in a name.
pieces = [bytes([byte]) for byte in range(1, 256) if byte != ord("/")]
pieces += [char.encode() for char in "é過🎢\x85\u2028\u202e\U0010fee9"]

rng = random.Random(0)
names = [piece + b"a" + piece for piece in pieces]
names += [b"".join(rng.choices(pieces, k=6)) for _ in range(200)]

wrong = [name for name in names if not can_be_copied(name)]
assert not wrong, f"{len(wrong)} of {len(names)} names fail, such as {wrong[0]}"

marks = [chr(code) for code in range(1, 128)] + list("é過🎢\x85\xa0\u2028\u202e\ue000\U0010fee9")
names = [mark + "a" + mark for mark in marks] + ["-", "--", "--help", "-a b", "a=1", "a.exit", "-'"]
for things, can_be_named in [("devices", can_be_silenced), ("trains", can_be_left_off)]:
    answers = {name: can_be_named(name) for name in names}
    wrong = [name for name in names if answers[name] is False]
    assert not wrong, f"{len(wrong)} of {len(names)} {things}' names fail, such as {wrong[0]!r}"
    assert all(answers[name] for name in names if name.isprintable()), "a printable name is refused"
