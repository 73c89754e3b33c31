"""A running copy of the built program, for the scripts that wait for each of its replies."""
import os
import subprocess
import time


class Listener:
    def __init__(self, folder):
        self.process = subprocess.Popen(
            [os.environ["PROGRAM"], "listen", folder],
            stdin=subprocess.PIPE,
            stdout=subprocess.PIPE,
            text=True,
        )

    def say(self, message, expected):
        """Sends a message, checks its reply, and prints how long that took."""
        start = time.monotonic()
        self.process.stdin.write(f"{message}\n")
        self.process.stdin.flush()
        for reply in self.process.stdout:
            if reply.startswith(("showing", "kept", "refused", "canceled", "ignored")):
                break
        assert reply == f"{expected}\n", reply
        print(f"{time.monotonic() - start:.3f} s: {message[:60]}")

    def finish(self):
        self.process.stdin.close()
        assert self.process.wait(60) == 0
