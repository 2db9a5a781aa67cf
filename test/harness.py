"""What the scripts share: the built program on a terminal, and the parts of a sketch's file."""
import fcntl
import os
import pty
import select
import struct
import subprocess
import termios
import time

# Lengths are in decimetres, and weights in kilograms.
HELD_CRATE = {"weight": 8_000, "sling_weight": 0, "length": 40, "width": 30, "height": 20,
              "sling_height": 30, "facing": "east_west", "side_gap": 5, "under_gap": 10}


def area(name, west, south, width, depth, kind):
    rect = {"west": west, "south": south, "east": west + width, "north": south + depth}
    return {"name": name, "rect": rect, "kind": kind}


class Run:
    """The program, on a controlling terminal of its own. A `with` block kills it at the end."""

    def __init__(self, file, folder=".", rows=24, columns=80, seconds_allowed=30):
        self.output, self.seconds_allowed = b"", seconds_allowed
        self.terminal, inner = pty.openpty()
        fcntl.ioctl(inner, termios.TIOCSWINSZ, struct.pack("HHHH", rows, columns, 0, 0))
        self.program = subprocess.Popen(
            [os.path.abspath(os.environ["PROGRAM"]), file], cwd=folder,
            stdin=inner, stdout=inner, stderr=inner,
            start_new_session=True, env={**os.environ, "TERM": "xterm"},
            preexec_fn=lambda: fcntl.ioctl(0, termios.TIOCSCTTY, 0))
        os.close(inner)

    def __enter__(self):
        return self

    def __exit__(self, *_):
        self.program.kill()
        self.program.wait()

    def press(self, keys):
        os.write(self.terminal, keys.encode())

    def wait_for(self, word):
        """Reads on until the word comes, and returns the seconds that took."""
        started, seen = time.monotonic(), len(self.output)
        while word.encode() not in self.output[seen:]:
            assert self._read(started), f"it ended with no {word} in {self.output[-2_000:]}"
        return time.monotonic() - started

    def wait_for_exit(self):
        """Reads to the end, since a full terminal would hold it up, and returns the exit code."""
        started = time.monotonic()
        while self._read(started):
            pass
        return self.program.wait(self.seconds_allowed)

    def _read(self, started):
        """Returns false once the program has ended."""
        left = started + self.seconds_allowed - time.monotonic()
        is_ready = left > 0 and select.select([self.terminal], [], [], left)[0]
        assert is_ready, f"it's stuck after {self.output[-2_000:]}"
        try:
            chunk = os.read(self.terminal, 65_536)
        except OSError:
            return False
        self.output += chunk
        return chunk != b""
