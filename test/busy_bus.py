#!/usr/bin/env python3
"""Runs the built program, $PROGRAM, on an overloaded bus of 40 real controllers and 400 messages.

Each controller's offers depend on every line that it has read, so any difference between two runs
spreads. The runs differ in how their processes are scheduled, and must print the same bytes.
"""
import os
import sys

from harness import Rig

CONTROLLERS = 40
MESSAGES_EACH = 10

CONTROLLER = """
import random, sys, time, zlib
name, messages, jitter = sys.argv[1], int(sys.argv[2]), float(sys.argv[3])
state, offered, received = zlib.crc32(name.encode()), 0, 0
for line in sys.stdin:
    state = zlib.crc32(line.encode(), state)
    verb, now = line.split()[:2]
    received += verb == "received"
    if verb == "tick":
        if jitter:
            time.sleep(random.random() * jitter)
        if state % 7 == 0:
            print(f"offer {name}_{state % messages} {state:08x}")
            offered += 1
        print("done", now, flush=True)
with open(f"{name}.counts", "w") as counts:
    print(offered, received, file=counts)
"""


def bus_file(jitter):
    names = [f"c{n}" for n in range(CONTROLLERS)]
    return {
        "timing": {"tick_us": 1000, "frame_us": 170, "byte_us": 20},
        "controllers": [
            {
                "name": name,
                "command": [sys.executable, "-c", CONTROLLER, name, str(MESSAGES_EACH), str(jitter)],
                "mailboxes": 3,
            }
            for name in names
        ],
        "messages": [
            {
                "name": f"{name}_{m}",
                "priority": m * CONTROLLERS + n,
                "sender": name,
                "subscribers": [names[n - 1], names[n - 2]],
                "max_bytes": 4,
                "deadline_us": 5000,
                "queued": m % 3 == 0,
            }
            for n, name in enumerate(names)
            for m in range(MESSAGES_EACH)
        ],
    }


def run(rig):
    result = rig.run("--for 500ms --trace --timeout 2m", seconds=None)
    assert result.returncode == 1, result.stderr
    return result.stdout


def check_counts(rig, report):
    """Compares the summary with what the controllers themselves counted."""
    rows = [line.split() for line in report.split("\n\n")[1].splitlines()[1:]]
    assert len(rows) == CONTROLLERS * MESSAGES_EACH
    offered, *fates = (sum(int(row[column]) for row in rows) for column in range(2, 7))
    assert offered == sum(fates) and all(fates), (offered, fates)
    assert sum(int(row[-1]) for row in rows) == report.count("MISSED ")

    counts = [(rig.folder / f"c{n}.counts").read_text().split() for n in range(CONTROLLERS)]
    assert sum(int(count[0]) for count in counts) == offered
    assert sum(int(count[1]) for count in counts) == 2 * fates[0]


steady = Rig(bus_file(jitter=0))
report = run(steady)
check_counts(steady, report)
assert run(Rig(bus_file(jitter=0.003))) == report, "random pauses changed the report"
os.sched_setaffinity(0, {min(os.sched_getaffinity(0))})
assert run(steady) == report, "running on one core changed the report"
