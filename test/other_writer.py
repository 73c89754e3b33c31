#!/usr/bin/env python3
"""Appends to a file from another process while the built program edits it as fast as it can."""
import os
import random
import subprocess
import time
from pathlib import Path

PROGRAM = os.environ["PROGRAM"]
ORIGINAL = [f"line {number}" for number in range(10)]

folder = Path("project")
folder.mkdir()
(folder / "a").write_text("".join(f"{line}\n" for line in ORIGINAL))

with open("replies", "w") as replies:
    listener = subprocess.Popen(
        [PROGRAM, "listen", folder], stdin=subprocess.PIPE, stdout=replies, text=True
    )

appended = []
for number in range(150):
    listener.stdin.write("partial open a then insert at the top guess\n")
    listener.stdin.write("partial open a then delete line two\ncancel\n")
    listener.stdin.flush()
    time.sleep(random.uniform(0, 0.03))
    appended.append(f"theirs {number}")
    with open(folder / "a", "a") as file:
        file.write(f"{appended[-1]}\n")

listener.stdin.close()
assert listener.wait(120) == 0

lines = (folder / "a").read_text().splitlines()
assert lines == ORIGINAL + appended, lines
