#!/usr/bin/env python3
"""Checks that a printed run can be copied from a terminal to a shell, whatever the file is called."""
import os
import random
import re
import shutil
import subprocess
import unicodedata

LAYOUT = os.path.join(os.path.dirname(__file__), "../layouts/daredevil.json")
FAILURE = "red rolls back in the final section at tick 92712 (11011 mm, 0 mm/s)"


def is_text(char):
    """A terminal copies a private or unassigned character too, even if it can't draw it."""
    return char.isprintable() or char == "\n" or unicodedata.category(char) in ("Co", "Cn")


def can_be_copied(name):
    shutil.copyfile(LAYOUT, name)
    check = subprocess.run([os.environ["PROGRAM"], "check", "--", name], capture_output=True)
    command = re.search(r"coaster run .*? --stop-at 87614", check.stdout.decode(), re.DOTALL)[0]
    run = subprocess.run(["sh", "-c", f'coaster() {{ "$PROGRAM" "$@"; }}; {command}'.encode()],
                         capture_output=True)
    return all(map(is_text, command)) and run.stdout.decode().endswith(f"FAILED: {FAILURE}.\n")


# The last of these is the character that Stet uses for the byte E9 in a name.
pieces = [bytes([byte]) for byte in range(1, 256) if byte != ord("/")]
pieces += [char.encode() for char in "é過🎢\x85\u2028\u202e\U0010fee9"]

rng = random.Random(0)
names = [piece + b"a" + piece for piece in pieces]
names += [b"".join(rng.choices(pieces, k=6)) for _ in range(200)]

wrong = [name for name in names if not can_be_copied(name)]
assert not wrong, f"{len(wrong)} of {len(names)} names fail, such as {wrong[0]}"
