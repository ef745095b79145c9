#!/usr/bin/env python3
"""Interrupts the built program, $PROGRAM, while stand-ins fill a tick that would never end.

Its report has to be that of an undisturbed run which ends at the time that it stopped.
"""
import json
import os
import re
import signal
import subprocess
import time

LONGEST = 10**15
LISTENER = 'read -r _; echo "done 0"; : > ticked; exec cat > /dev/null'


def write_bus(max_bytes):
    """A request, its reply and a log, which are more than the wire can carry."""
    common = {"sender": "body", "max_bytes": max_bytes, "deadline_us": 1000}
    bus = {
        "timing": {"tick_us": LONGEST, "frame_us": 2, "byte_us": 0},
        "controllers": [
            {"name": "body", "mailboxes": 2},
            {"name": "ecu", "command": ["sh", "-c", LISTENER], "mailboxes": 1},
        ],
        "messages": [
            {"name": "ask", "priority": 1, "every_us": 3, "subscribers": ["body"], **common},
            {"name": "reply", "priority": 2, "after": "ask", "lag_us": 1, **common},
            {"name": "log", "priority": 3, "every_us": 1, "queued": True, **common},
        ],
    }
    with open("bus.json", "w") as file:
        json.dump(bus, file)


def start(length, options, report):
    command = [os.environ["PROGRAM"], "bus.json", "--for", length, *options]
    with open(report, "w") as file:
        return subprocess.Popen(command, stdout=file, stderr=subprocess.PIPE, text=True)


def check(kind, max_bytes, options):
    write_bus(max_bytes)
    run = start(f"{LONGEST}us", options, "interrupted.txt")
    try:
        while not os.path.exists("ticked") and run.poll() is None:
            time.sleep(0.01)
        time.sleep(0.5)
        run.send_signal(kind)
        _, errors = run.communicate(timeout=30)
    finally:
        run.kill()

    stopped = re.search(r"stopped at (\d+)\.(\d{3}) ms: interrupted", errors)
    assert stopped and run.returncode == -kind, f"{kind.name}: {errors}"
    start(f"{int(stopped[1] + stopped[2])}us", options, "undisturbed.txt").communicate()
    subprocess.run(["cmp", "interrupted.txt", "undisturbed.txt"], check=True)
    subprocess.run(["grep", "-qx", "Stand-ins: body", "interrupted.txt"], check=True)
    os.remove("ticked")


# The program would inherit it if either of these were ignored.
for kind in [signal.SIGINT, signal.SIGTERM]:
    signal.signal(kind, signal.SIG_DFL)

check(signal.SIGINT, max_bytes=0, options=["--quiet"])
check(signal.SIGTERM, max_bytes=8, options=["--trace"])
check(signal.SIGINT, max_bytes=65_535, options=[])
