#!/usr/bin/env python3
"""Opens crowded sketches in the built program, edits them, and checks the verdict and the file."""
import fcntl
import json
import os
import pty
import re
import select
import struct
import subprocess
import termios
import time

SECONDS_ALLOWED = 30


def area(name, west, south, width, depth, kind):
    rect = {"west": west, "south": south, "east": west + width, "north": south + depth}
    return {"name": name, "rect": rect, "kind": kind}


def sketch(is_walled_in, landing_side=100):
    """The largest deck, with 8 cranes, 540 areas and 100 path points that take two cranes."""
    entries = [{"radius": 50 * i, "capacity": 100_000 - 2_000 * i} for i in range(1, 41)]
    cranes = [
        {"name": f"Crane {i}", "at": {"x": x, "y": 3_600}, "pedestal_width": 30,
         "hook_height": 400, "chart": {"entries": entries}}
        for i, x in enumerate([4_000] + [5_800 + 50 * i for i in range(7)])
    ]
    areas = [
        area(f"Vessel {i}", 3_000 + 80 * (i % 50), 4_500 + 60 * (i // 50), 30, 30, {"equipment": 50})
        for i in range(500)
    ]
    areas += [
        area(f"Laydown {i}", 4_600 + 110 * (i % 8), 3_900 + 110 * (i // 8),
             landing_side, landing_side, {"landing": 0})
        for i in range(40)
    ]
    if is_walled_in:
        # Both cranes can stand the load on every spot, so none is ruled out before it's tried.
        areas.append(area("Wall", 0, 4_460, 10_000, 10, {"zone": {"is_open_to_boom": True}}))
    path = [{"x": 2_950 + 42 * i, "y": 4_700 + 50 * (i % 2)} for i in range(100)]
    load = {"weight": 7_500, "sling_weight": 300, "length": 30, "width": 16, "height": 18,
            "sling_height": 30, "facing": "any", "side_gap": 5, "under_gap": 10}
    deck = {"width": 10_000, "depth": 10_000}
    return {"deck": deck, "cranes": cranes, "areas": areas, "load": load, "path": path}


def with_booms(contents, length, foot):
    for crane in contents["cranes"]:
        crane["boom"] = {"length": length, "foot": foot, "drop": 20}
    return contents


def wait_for(terminal, word):
    started, output = time.monotonic(), b""
    while word.encode() not in output:
        left = started + SECONDS_ALLOWED - time.monotonic()
        assert left > 0 and select.select([terminal], [], [], left)[0], f"no {word} in {output}"
        output += os.read(terminal, 65_536)
    print(f"{word}: {time.monotonic() - started:.2f} s")


def play(contents, exchanges):
    with open("deck.json", "w") as file:
        json.dump(contents, file)
    terminal, inner = pty.openpty()
    fcntl.ioctl(inner, termios.TIOCSWINSZ, struct.pack("HHHH", 60, 200, 0, 0))
    program = subprocess.Popen(
        [os.environ["PROGRAM"], "deck.json"], stdin=inner, stdout=inner, stderr=inner,
        start_new_session=True, env={**os.environ, "TERM": "xterm"})
    try:
        for keys, word in exchanges + [("q", "\x1b[?1049l")]:
            os.write(terminal, keys.encode())
            wait_for(terminal, word)
        assert program.wait(SECONDS_ALLOWED) == 0
    finally:
        program.kill()
    with open("deck.json") as file:
        return json.load(file)


play(sketch(False), [("", "hands"), ("o", "OPTION"), ("p", "Unhook"), ("s\r", "Wrote")])
with open("lift.txt", encoding="utf-8") as file:
    sheet = file.read()
numbers = [int(number) for number in re.findall(r"(?m)^ *(\d+) ", sheet)]
assert len(numbers) > 100 and numbers == list(range(1, len(numbers) + 1))
assert sheet.count("Unhook") == 2 and sheet.endswith("at steady rates.\n")

# From a low foot, the booms have to be checked against every vessel.
for length, foot in [(2_100, 100), (2_010, 0)]:
    play(with_booms(sketch(False), length, foot), [("", "hands"), ("o", "OPTION"), ("p", "Unhook")])
    play(with_booms(sketch(True), length, foot), [("", "found.")])

# At 50 m a side the areas reach past the wall, so the search has to go far from their middles.
play(sketch(True, landing_side=500), [("", "hands")])

saved = play(sketch(True), [("", "found."), ("X", "SKETCH")])
assert saved["path"] == [] and len(saved["areas"]) == 541
