#!/usr/bin/env python3
"""Stops the built program during a review that takes over 10 s, and checks that nothing is lost."""
import fcntl
import json
import os
import pty
import select
import signal
import struct
import subprocess
import termios
import time
from concurrent.futures import ThreadPoolExecutor
from pathlib import Path

SECONDS_ALLOWED = 180


def area(name, west, south, width, depth, kind):
    rect = {"west": west, "south": south, "east": west + width, "north": south + depth}
    return {"name": name, "rect": rect, "kind": kind}


# "The large deck" of REVIEWS.md.
CHART = {"entries": [{"radius": radius, "capacity": 20_000} for radius in [30, 1_200]]}
SKETCH = {
    "deck": {"width": 1_600, "depth": 800},
    "cranes": [
        {"name": f"Crane {i + 1}", "at": {"x": 700 + 100 * (i % 4), "y": 10 + 780 * (i // 4)},
         "pedestal_width": 20, "hook_height": 300, "chart": CHART}
        for i in range(8)
    ],
    "areas": [
        *(area(f"Laydown {i}", 20 + 110 * (i % 8), 120 + 110 * (i // 8), 100, 100, {"landing": 0})
          for i in range(40)),
        *(area(f"Valve {i}", 20 + 10 * (i // 10), 10 * (i % 10), 5, 5, {"equipment": 20})
          for i in range(499)),
        area("Wall", 1_200, 0, 10, 800, {"equipment": 260}),
    ],
    "load": {"weight": 8_000, "sling_weight": 0, "length": 40, "width": 30, "height": 20,
             "sling_height": 30, "facing": "east_west", "side_gap": 5, "under_gap": 10},
    "path": [{"x": 950 + 5 * i, "y": 400} for i in range(100)],
}
EDITED_PATH = SKETCH["path"] + [{"x": 1_500, "y": 500}]


class Run:
    """The program, with a file and a controlling terminal of its own."""

    def __init__(self, name):
        self.file, self.output = Path(name), b""
        self.file.write_text(json.dumps(SKETCH))
        self.terminal, inner = pty.openpty()
        fcntl.ioctl(inner, termios.TIOCSWINSZ, struct.pack("HHHH", 24, 80, 0, 0))
        self.program = subprocess.Popen(
            [os.environ["PROGRAM"], name], stdin=inner, stdout=inner, stderr=inner,
            start_new_session=True, env={**os.environ, "TERM": "xterm"},
            preexec_fn=lambda: fcntl.ioctl(0, termios.TIOCSCTTY, 0))
        os.close(inner)

    def read(self):
        """Returns false once the program has ended."""
        assert select.select([self.terminal], [], [], SECONDS_ALLOWED)[0], "it's stuck"
        try:
            chunk = os.read(self.terminal, 65_536)
        except OSError:
            return False
        self.output += chunk
        return chunk != b""

    def wait_for(self, word):
        while word.encode() not in self.output:
            assert self.read(), f"no {word} in {self.output[-200:]}"

    def start_edit(self):
        self.wait_for("FORBIDDEN")
        os.write(self.terminal, b"g150\t50\r ")
        time.sleep(1)

    def terminate(self):
        self.program.terminate()
        while self.read():
            pass
        assert self.program.wait(SECONDS_ALLOWED) == -signal.SIGTERM
        assert b"grace period" not in self.output, self.output[-200:]

    def saved_path(self):
        return json.loads(self.file.read_text())["path"]

    def printed_path(self):
        assert b"something else has removed the file" in self.output and not self.file.exists()
        return json.JSONDecoder().raw_decode(
            self.output[self.output.index(b'{"deck"'):].decode())[0]["path"]


def terminated(run):
    run.start_edit()
    run.terminate()
    assert run.saved_path() == EDITED_PATH


def hung_up(run):
    run.start_edit()
    os.close(run.terminal)
    run.program.wait(SECONDS_ALLOWED)
    assert run.saved_path() == EDITED_PATH


def terminated_with_no_file(run):
    run.wait_for("FORBIDDEN")
    run.file.unlink()
    run.start_edit()
    run.terminate()
    assert run.printed_path() == EDITED_PATH


def terminated_while_opening(run):
    time.sleep(2)
    run.file.unlink()
    run.terminate()
    assert run.printed_path() == SKETCH["path"]


cases = [terminated, hung_up, terminated_with_no_file, terminated_while_opening]
runs = [Run(f"{case.__name__}.json") for case in cases]
try:
    with ThreadPoolExecutor() as pool:
        jobs = [pool.submit(case, run) for case, run in zip(cases, runs)]
    for job in jobs:
        job.result()
finally:
    for run in runs:
        run.program.kill()
