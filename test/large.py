#!/usr/bin/env python3
"""Runs a file of a million lines, and an utterance of 5,000 commands, through the built program."""
import os
from pathlib import Path

from listener import Listener

lines = [f"value_{number} = {number} * 2\n" for number in range(1_000_000)]
folder = Path("project")
folder.mkdir()
(folder / "large").write_text("".join(lines))
(folder / "small").write_text("")

listener = Listener(folder)
say = listener.say

say("partial open large then delete line five hundred", "showing 1 edit")
say("partial open large then delete line five hundred thousand", "showing 1 edit")
with open(folder / "large", "a") as file:
    file.write("theirs\n")
say("final open large then move lines 1 to 1000 to the end of small", "kept utterance 1")
assert (folder / "large").read_text() == "".join(lines[1000:]) + "theirs\n"

inserts = "".join(f" then insert at the end new {number}" for number in range(5000))
say(f"partial open small then delete line 2{inserts}", "showing 5001 edits")
say(f"final open small then delete line 1{inserts}", "kept utterance 2")
inserted = [f"new {number}\n" for number in range(5000)]
assert (folder / "small").read_text() == "".join(lines[1:1000] + inserted)

# They change 2,000 lines, each between two of her 2,000 deletions.
before = (folder / "large").read_text().splitlines(keepends=True)
deletes = "".join(f" then delete line {number}" for number in range(800_000, 0, -400))
say(f"partial open large{deletes}", "showing 2000 edits")
rewritten = set(before[200:800_000:400])


def with_their_changes(version):
    return "".join(f"# {line}" if line in rewritten else line for line in version)


shown = (folder / "large").read_text().splitlines(keepends=True)
(folder / "large").write_text(with_their_changes(shown))
say("cancel", "canceled")
assert (folder / "large").read_text() == with_their_changes(before)

# They rewrite the line after one of her 200 moves, so just that one stays.
before = (folder / "large").read_text().splitlines(keepends=True)
small = (folder / "small").read_text()
moves = "".join(f" then move line {number} to the end" for number in range(800_000, 4000, -4000))
say(f"partial open large{moves} then move line 4000 to the top of small", "showing 200 edits")
(folder / "large").write_text((folder / "large").read_text().replace(before[4000], "theirs\n"))
say("cancel", "canceled")
assert (folder / "large").read_text() == "".join(before[:3999] + ["theirs\n"] + before[4001:])
assert (folder / "small").read_text() == before[3999] + small

# They save the first of nine guesses.
say("partial open large then delete line 1", "showing 1 edit")
saved = (folder / "large").read_text() + "more\n"
for number in range(100_000, 900_000, 100_000):
    say(f"partial open large then delete line {number}", "showing 1 edit")
(folder / "large").write_text(saved)
say("final open large then delete line 2", "refused: someone else changed the same part of large")
assert (folder / "large").read_text() == saved

# She deletes half of it, and gets that back around their change.
(folder / "large").write_text("".join(lines))
say("final open large then delete lines 250001 to 750000", "kept utterance 3")
for number in range(4, 23):
    say("final delete line 1", f"kept utterance {number}")

# A guess rewrites the journal, so it would slow down if that held the steps.
say("partial open small then delete line 1", "showing 1 edit")
assert (folder / ".dictate/journal").stat().st_size < 4 * (folder / "small").stat().st_size
say("partial scratch that", "showing 1 edit")
say("final " + "then scratch that " * 19, "kept utterance 23")
with open(folder / "large", "a") as file:
    file.write("theirs\n")
say("final scratch that", "kept utterance 24")
assert (folder / "large").read_text() == "".join(lines) + "theirs\n"
say("final redo that", "kept utterance 25")
assert (folder / "large").read_text() == "".join(lines[:250_000] + lines[750_000:]) + "theirs\n"
say("final scratch that then open small then delete line 1", "kept utterance 26")
assert len(os.listdir(folder / ".dictate/steps")) == 1

# She deletes both ends of a file with a byte-order mark and no last ending, and they change lines
# that are nearly beside those.
marked = "\ufeff" + "".join(lines).rstrip()
(folder / "large").write_bytes(marked.encode())
say("partial open large then delete line 1000000 then delete line 1", "showing 2 edits")


def with_near_changes(contents):
    return contents.replace(lines[2].encode(), b"T\n").replace(lines[-3].encode(), b"U\n")


(folder / "large").write_bytes(with_near_changes((folder / "large").read_bytes()))
say("cancel", "canceled")
assert (folder / "large").read_bytes() == with_near_changes(marked.encode())

listener.finish()
