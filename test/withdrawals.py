#!/usr/bin/env python3
"""Runs the built program, $PROGRAM, with a driver that takes log blocks back to send its torque.

It knows what to offer again only from its `withdrawn` lines. Every block has to arrive once and in
order, even if a tick has all the 100,000 lines that --max-offers allows.
"""
import sys

from harness import Rig

DRIVER = """
import sys
blocks, taken_back = int(sys.argv[1]), []
for line in sys.stdin:
    match line.split():
        case ["withdrawn", _, "log", payload]:
            taken_back.append(payload)
        case ["sent", _, "torque"]:
            while taken_back:
                print("offer log", taken_back.pop())
        case ["tick", now]:
            if now == "0":
                for block in range(blocks):
                    print(f"offer log {block:06x}")
            if now == "1000":
                print("withdraw log\\n" * (blocks - 1) + "offer torque")
            print("done", now, flush=True)
"""


def check(blocks):
    command = [sys.executable, "-c", DRIVER, str(blocks)]
    message = {"sender": "engine", "max_bytes": 3, "deadline_us": 60_000_000}
    bus = {
        "timing": {"tick_us": 1000, "frame_us": 30, "byte_us": 0},
        "controllers": [{"name": "engine", "command": command, "mailboxes": blocks}],
        "messages": [
            {"name": "torque", "priority": 1, **message},
            {"name": "log", "priority": 2, "queued": True, **message},
        ],
    }
    result = Rig(bus).run("--for 3100ms --trace --timeout 2m", seconds=None)
    assert result.returncode == 0, result.stderr

    trace, table, _ = result.stdout.split("\n\n")
    delivered = [int(line.split()[-1], 16) for line in trace.splitlines() if "delivered  log" in line]
    assert delivered == list(range(blocks))

    # By 1 ms, 34 blocks have reached the wire. The rest go from 2 ms on, each on the clock that it
    # has had since 0.
    withdrawn = blocks - 34
    worst = 2000 + 30 * withdrawn
    counts = f"{blocks + withdrawn} {blocks} 0 {withdrawn} 0"
    row = " ".join(table.splitlines()[2].split())
    assert row == f"log 2 {counts} 60000.000 ms {worst / 1000:.3f} ms 0", row


check(40)
check(100_000)
