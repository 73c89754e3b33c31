#!/usr/bin/env python3
"""Kills the built program at random moments, and checks what recovery leaves on a real disk."""
import os
import random
import re
import subprocess
import time
from pathlib import Path

PROGRAM = os.environ["PROGRAM"]
LINES = [f"line {number}\n" for number in range(200)]

# Each utterance moves one line from a to b, after two wrong guesses.
UTTERANCE = """\
partial open a then delete lines one to five
partial open a then move line two to the top of b
final open a then move line one to the end of b
"""

for attempt in range(30):
    folder = Path(f"project{attempt}")
    folder.mkdir()
    (folder / "a").write_text("".join(LINES))
    (folder / "b").write_text("")

    listener = subprocess.Popen(
        [PROGRAM, "listen", folder], stdin=subprocess.PIPE, stdout=subprocess.PIPE, text=True
    )
    while listener.stdout.readline() not in ("ready\n", ""):
        pass
    listener.stdin.write(UTTERANCE * 100)
    listener.stdin.flush()
    time.sleep(random.uniform(0, 0.15))
    listener.kill()
    acknowledged = listener.stdout.read().count("kept utterance")
    listener.wait()

    recap = subprocess.check_output([PROGRAM, "recover", folder], text=True)
    last_kept = re.match(r"last kept: utterance (\d+)", recap)
    kept = int(last_kept[1]) if last_kept else 0
    assert kept in (acknowledged, acknowledged + 1), (acknowledged, recap)
    assert (folder / "a").read_text() == "".join(LINES[kept:]), recap
    assert (folder / "b").read_text() == "".join(LINES[:kept]), recap
    assert sorted(os.listdir(folder)) == [".dictate", "a", "b"]
    assert os.listdir(folder / ".dictate/slots") == []

    # The steps agree with the files, even after a kill in the middle of scratching them.
    listener = subprocess.Popen(
        [PROGRAM, "listen", folder], stdin=subprocess.PIPE, stdout=subprocess.DEVNULL, text=True
    )
    listener.stdin.write("final scratch that then scratch that\nfinal redo that\n" * 100)
    listener.stdin.flush()
    time.sleep(random.uniform(0, 0.05))
    listener.kill()
    listener.wait()

    for direction, moved in [("scratch", max(kept - 20, 0)), ("redo", kept)]:
        replies = subprocess.check_output(
            [PROGRAM, "listen", folder], input=f"final {direction} that\n" * 21, text=True
        )
        assert replies.endswith(f"refused: nothing to {direction}\n"), replies
        assert (folder / "a").read_text() == "".join(LINES[moved:]), replies
        assert (folder / "b").read_text() == "".join(LINES[:moved]), replies
    assert len(list(folder.glob(".dictate/steps/*"))) == min(kept, 20)
