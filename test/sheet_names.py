#!/usr/bin/env python3
"""Names lift sheets in the built program, on a real disk with links, a pipe and a device."""
import fcntl
import json
import os
import pty
import select
import struct
import subprocess
import termios
from pathlib import Path

SKETCH = json.dumps({
    "cranes": [{
        "name": "Crane 1", "at": {"x": 50, "y": 200}, "pedestal_width": 20, "hook_height": 250,
        "chart": {"entries": [{"radius": radius, "capacity": 10_000} for radius in [30, 280]]},
    }],
    "load": {"weight": 8_000, "sling_weight": 0, "length": 40, "width": 30, "height": 20,
             "sling_height": 30, "facing": "east_west", "side_gap": 5, "under_gap": 10},
    "path": [{"x": 290, "y": 140}, {"x": 290, "y": 260}],
})


def wait_for(terminal, word):
    output = b""
    while word.encode() not in output:
        assert select.select([terminal], [], [], 30)[0], f"no {word} in {output}"
        output += os.read(terminal, 65_536)


def write_sheet(name, answer, meanwhile=lambda: None):
    terminal, inner = pty.openpty()
    fcntl.ioctl(inner, termios.TIOCSWINSZ, struct.pack("HHHH", 24, 80, 0, 0))
    program = subprocess.Popen(
        [os.path.abspath(os.environ["PROGRAM"]), "deck.json"], cwd="start",
        stdin=inner, stdout=inner, stderr=inner,
        start_new_session=True, env={**os.environ, "TERM": "xterm"})
    try:
        wait_for(terminal, "ALLOWED")
        meanwhile()
        os.write(terminal, f"s{name}\r".encode())
        wait_for(terminal, answer)
    finally:
        program.kill()
        program.wait()


# The sketch is opened through a link that leads out of the working folder.
os.mkdir("start")
os.mkdir("drive")
Path("drive/deck.json").write_text(SKETCH)
os.symlink("../drive/deck.json", "start/deck.json")
os.symlink("../drive", "start/linked")
os.mkfifo("start/pipe")

for name, place in [
    ("", "start/lift.txt"),
    ("../up.txt", "up.txt"),
    ("linked/pump lift.txt", "drive/pump lift.txt"),
    (os.path.abspath("full.txt"), "full.txt"),
]:
    write_sheet(name, "Wrote")
    assert Path(place).read_bytes().startswith(b"ALLOWED")

for name in ["deck.json", "linked/deck.json", "../drive/deck.json"]:
    write_sheet(name, "sketch's")
assert Path("start/deck.json").read_text() == Path("drive/deck.json").read_text() == SKETCH

for name in ["pipe", "/dev/null"]:
    write_sheet(name, "device")

# A change behind the link stops a sheet. A pipe in the file's place isn't read, and doesn't.
shared = Path("drive/deck.json")
write_sheet("late.txt", "changed", lambda: shared.write_text(SKETCH + "\n"))
assert not Path("start/late.txt").exists()
write_sheet("late.txt", "Wrote", lambda: os.replace("start/pipe", shared))
