#!/usr/bin/env python3
"""Has the built program find files among 50,000, at a depth of 300, and with 2,000 names at once."""
import os
from pathlib import Path

from listener import Listener

folder = Path("project")
for package in range(2000):
    parent = folder / f"group{package % 40}" / f"package{package}"
    parent.mkdir(parents=True)
    for module in range(25):
        (parent / f"Module{module}.py").touch()

deep = folder / ("d/" * 300) / "Deep.txt"
odd = folder / os.fsdecode(b"\xff") / "odd.txt"
for path in deep, odd:
    path.parent.mkdir(parents=True)
    path.write_text("1\n2\n")

# None of these is a second match, and none holds up the search.
os.mkfifo(folder / "group0/deep.txt")
(folder / "group1/deep.txt").symlink_to(deep.resolve())
(folder / "group2/loop").symlink_to("..")

listener = Listener(folder)
say = listener.say

say("final open group7/package7/Module3.py then insert at the top x", "kept utterance 1")
say("final open deep dot txt then move line 1 to the end of ODD dot txt", "kept utterance 2")
assert (deep.read_text(), odd.read_text()) == ("2\n", "1\n2\n1\n")

first_two = "group0/package0/Module3.py or group0/package1000/Module3.py"
say("final open module3 dot py", f"refused: module3.py could be {first_two} or 1998 more")

opens = "".join(f"open package{package}/module3.py then " for package in reversed(range(7, 2000)))
say(f"final {opens}insert at the end y", "kept utterance 3")
assert (folder / "group7/package7/Module3.py").read_text() == "x\ny\n"

listener.finish()
