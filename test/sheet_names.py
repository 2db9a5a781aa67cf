#!/usr/bin/env python3
"""Names lift sheets in the built program, on a real disk with links, a pipe and a device."""
import json
import os
from pathlib import Path

from harness import HELD_CRATE, Run

SKETCH = json.dumps({
    "cranes": [{
        "name": "Crane 1", "at": {"x": 50, "y": 200}, "pedestal_width": 20, "hook_height": 250,
        "chart": {"entries": [{"radius": radius, "capacity": 10_000} for radius in [30, 280]]},
    }],
    "load": HELD_CRATE,
    "path": [{"x": 290, "y": 140}, {"x": 290, "y": 260}],
})


def write_sheet(name, answer, meanwhile=lambda: None):
    with Run("deck.json", folder="start") as run:
        run.wait_for("ALLOWED")
        meanwhile()
        run.press(f"s{name}\r")
        run.wait_for(answer)


# The sketch is opened through a link that leads out of the working folder.
os.mkdir("start")
os.mkdir("drive")
Path("drive/deck.json").write_text(SKETCH)
os.symlink("../drive/deck.json", "start/deck.json")
os.symlink("../drive", "start/linked")
os.mkfifo("start/pipe")

for name, place in [
    ("", "start/lift.txt"),
    ("../up.txt", "up.txt"),
    ("linked/pump lift.txt", "drive/pump lift.txt"),
    (os.path.abspath("full.txt"), "full.txt"),
]:
    write_sheet(name, "Wrote")
    assert Path(place).read_bytes().startswith(b"ALLOWED")

for name in ["deck.json", "linked/deck.json", "../drive/deck.json"]:
    write_sheet(name, "sketch's")
assert Path("start/deck.json").read_text() == Path("drive/deck.json").read_text() == SKETCH

for name in ["pipe", "/dev/null"]:
    write_sheet(name, "device")

# A change behind the link stops a sheet. A pipe in the file's place isn't read, and doesn't.
shared = Path("drive/deck.json")
write_sheet("late.txt", "changed", lambda: shared.write_text(SKETCH + "\n"))
assert not Path("start/late.txt").exists()
write_sheet("late.txt", "Wrote", lambda: os.replace("start/pipe", shared))
