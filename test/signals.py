#!/usr/bin/env python3
"""Stops the built program during a review that takes over 10 s, and checks that nothing is lost."""
import json
import os
import signal
import time
from concurrent.futures import ThreadPoolExecutor
from contextlib import ExitStack
from pathlib import Path

from harness import HELD_CRATE, Run, area

SECONDS_ALLOWED = 180

# This deck is built to be slow. The path crosses a wall that no crane can lift the load over, so
# there's no handover. But all 8 cranes reach all 40 landing areas, so the search tries every spot
# from each crane before it gives up.
CHART = {"entries": [{"radius": radius, "capacity": 20_000} for radius in [30, 1_200]]}
SKETCH = {
    "deck": {"width": 1_600, "depth": 800},
    "cranes": [
        {"name": f"Crane {i + 1}", "at": {"x": 700 + 100 * (i % 4), "y": 10 + 780 * (i // 4)},
         "pedestal_width": 20, "hook_height": 300, "chart": CHART}
        for i in range(8)
    ],
    "areas": [
        *(area(f"Laydown {i}", 20 + 110 * (i % 8), 120 + 110 * (i // 8), 100, 100, {"landing": 0})
          for i in range(40)),
        *(area(f"Valve {i}", 20 + 10 * (i // 10), 10 * (i % 10), 5, 5, {"equipment": 20})
          for i in range(499)),
        area("Wall", 1_200, 0, 10, 800, {"equipment": 260}),
    ],
    "load": HELD_CRATE,
    "path": [{"x": 950 + 5 * i, "y": 400} for i in range(100)],
}
EDITED_PATH = SKETCH["path"] + [{"x": 1_500, "y": 500}]


def start_edit(run):
    run.press("g150\t50\r ")
    time.sleep(1)


def terminate(run):
    run.program.terminate()
    assert run.wait_for_exit() == -signal.SIGTERM
    assert b"grace period" not in run.output, run.output[-200:]


def saved_path(file):
    return json.loads(file.read_text())["path"]


def printed_path(run, file):
    assert b"something else has removed the file" in run.output and not file.exists()
    printed = run.output[run.output.index(b'{"deck"'):].decode()
    return json.JSONDecoder().raw_decode(printed)[0]["path"]


def terminated(run, file):
    run.wait_for("FORBIDDEN")
    start_edit(run)
    terminate(run)
    assert saved_path(file) == EDITED_PATH


def hung_up(run, file):
    run.wait_for("FORBIDDEN")
    start_edit(run)
    os.close(run.terminal)
    run.program.wait(SECONDS_ALLOWED)
    assert saved_path(file) == EDITED_PATH


def terminated_with_no_file(run, file):
    run.wait_for("FORBIDDEN")
    file.unlink()
    start_edit(run)
    terminate(run)
    assert printed_path(run, file) == EDITED_PATH


def terminated_while_opening(run, file):
    time.sleep(2)
    file.unlink()
    terminate(run)
    assert printed_path(run, file) == SKETCH["path"]


with ExitStack() as stack:
    # All are started before there are threads, which aren't safe to fork from.
    jobs = []
    for case in [terminated, hung_up, terminated_with_no_file, terminated_while_opening]:
        file = Path(f"{case.__name__}.json")
        file.write_text(json.dumps(SKETCH))
        run = stack.enter_context(Run(file.name, seconds_allowed=SECONDS_ALLOWED))
        jobs.append((case, run, file))
    with ThreadPoolExecutor() as pool:
        for result in [pool.submit(*job) for job in jobs]:
            result.result()
