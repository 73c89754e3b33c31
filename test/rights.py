#!/usr/bin/env python3
"""Dictates to a colleague's files, whose modes the simulated disk doesn't enforce."""
import ctypes
import os
import subprocess
import sys
from pathlib import Path

PROGRAM = os.environ["PROGRAM"]
COLLEAGUE = 1234
PR_CAPBSET_DROP = 24
CAP_CHOWN, CAP_DAC_OVERRIDE, CAP_FOWNER = 0, 1, 3


def drop_privileges():
    for capability in (CAP_CHOWN, CAP_DAC_OVERRIDE, CAP_FOWNER):
        assert ctypes.CDLL(None).prctl(PR_CAPBSET_DROP, capability, 0, 0, 0) == 0


def say(*messages):
    replies = subprocess.check_output(
        [PROGRAM, "listen", "."],
        input="".join(f"{message}\n" for message in messages),
        text=True,
        preexec_fn=drop_privileges,
    )
    return replies.partition("ready\n")[2].splitlines()


def give(path, user, group, mode):
    os.chown(path, user, group)
    path.chmod(mode)


def state_of(path):
    found = path.stat()
    return path.read_text(), found.st_ino, found.st_uid, found.st_gid, found.st_mode


a = Path("a")
a.write_text("1\n2\n3\n4\n5\n")
try:
    give(a, COLLEAGUE, COLLEAGUE, 0o644)
except OSError:
    Path(os.environ["SKIP_FILE"]).write_text("only root can make a colleague's file")
    sys.exit()

before = state_of(a)
replies = say("partial open a then delete line 2", "cancel", "final open a then delete line 2")
assert state_of(a) == before, state_of(a)
assert replies == ["showing 0 edits, waiting: a is read-only", "canceled", "refused: a is read-only"]

# Each of the owner, the group and the others may have the right to write, and she may be any.
for user, group, her_bit in [(0, 0, 0o200), (COLLEAGUE, 0, 0o020), (COLLEAGUE, COLLEAGUE, 0o002)]:
    for mode in (0o444, 0o644, 0o464, 0o664, 0o466, 0o666):
        a.write_text("1\n2\n")
        give(a, user, group, mode)
        before = state_of(a)
        reply = say("final open a then delete line 1")[-1]
        if mode & her_bit:
            assert reply.startswith("kept") and a.read_text() == "2\n", (before, reply)
        else:
            assert reply == "refused: a is read-only" and state_of(a) == before, (before, reply)
