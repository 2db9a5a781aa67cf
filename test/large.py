#!/usr/bin/env python3
"""Opens crowded sketches in the built program, edits them, and checks the verdict and the file."""
import json
import re

from harness import Run, area


def sketch(is_walled_in, landing_side=100):
    """The largest deck, with 8 cranes, 540 areas and 100 path points that take two cranes."""
    entries = [{"radius": 50 * i, "capacity": 100_000 - 2_000 * i} for i in range(1, 41)]
    cranes = [
        {"name": f"Crane {i}", "at": {"x": x, "y": 3_600}, "pedestal_width": 30,
         "hook_height": 400, "chart": {"entries": entries}}
        for i, x in enumerate([4_000] + [5_800 + 50 * i for i in range(7)])
    ]
    areas = [
        area(f"Vessel {i}", 3_000 + 80 * (i % 50), 4_500 + 60 * (i // 50), 30, 30, {"equipment": 50})
        for i in range(500)
    ]
    areas += [
        area(f"Laydown {i}", 4_600 + 110 * (i % 8), 3_900 + 110 * (i // 8),
             landing_side, landing_side, {"landing": 0})
        for i in range(40)
    ]
    if is_walled_in:
        # Both cranes can stand the load on every spot, so none is ruled out before it's tried.
        areas.append(area("Wall", 0, 4_460, 10_000, 10, {"zone": {"is_open_to_boom": True}}))
    path = [{"x": 2_950 + 42 * i, "y": 4_700 + 50 * (i % 2)} for i in range(100)]
    load = {"weight": 7_500, "sling_weight": 300, "length": 30, "width": 16, "height": 18,
            "sling_height": 30, "facing": "any", "side_gap": 5, "under_gap": 10}
    deck = {"width": 10_000, "depth": 10_000}
    return {"deck": deck, "cranes": cranes, "areas": areas, "load": load, "path": path}


def with_booms(contents, length, foot):
    for crane in contents["cranes"]:
        crane["boom"] = {"length": length, "foot": foot, "drop": 20}
    return contents


def play(contents, exchanges):
    with open("deck.json", "w") as file:
        json.dump(contents, file)
    with Run("deck.json", rows=60, columns=200) as run:
        for keys, word in exchanges + [("q", "\x1b[?1049l")]:
            run.press(keys)
            print(f"{word}: {run.wait_for(word):.2f} s")
        assert run.wait_for_exit() == 0
    with open("deck.json") as file:
        return json.load(file)


play(sketch(False), [("", "hands"), ("o", "OPTION"), ("p", "Unhook"), ("s\r", "Wrote")])
with open("lift.txt", encoding="utf-8") as file:
    sheet = file.read()
numbers = [int(number) for number in re.findall(r"(?m)^ *(\d+) ", sheet)]
assert len(numbers) > 100 and numbers == list(range(1, len(numbers) + 1))
assert sheet.count("Unhook") == 2 and sheet.endswith("at steady rates.\n")

# From a low foot, the booms have to be checked against every vessel.
for length, foot in [(2_100, 100), (2_010, 0)]:
    play(with_booms(sketch(False), length, foot), [("", "hands"), ("o", "OPTION"), ("p", "Unhook")])
    play(with_booms(sketch(True), length, foot), [("", "found.")])

# At 50 m a side the areas reach past the wall, so the search has to go far from their middles.
play(sketch(True, landing_side=500), [("", "hands")])

saved = play(sketch(True), [("", "found."), ("X", "SKETCH")])
assert saved["path"] == [] and len(saved["areas"]) == 541
