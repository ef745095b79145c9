#!/usr/bin/env python3
"""Interrupts the built program, $PROGRAM, wherever it happens to be.

Its report has to be that of an undisturbed run which ends at the time that it stopped.
"""
import itertools
import json
import os
import re
import select
import signal
import subprocess
import tempfile
import time
from concurrent.futures import ThreadPoolExecutor

SIGNALS = [signal.SIGINT, signal.SIGTERM, signal.SIGHUP]

CONTROLLER = """
trap 'sleep 0.1; : > cleaned; exit' TERM
while read -r verb time _; do
  if [ "$verb" = tick ]; then yes 'offer m' | head -n "$0"; echo "done $time"; fi
done
"""


def rig(offers):
    """Makes a folder with a bus on which every delivery is late."""
    bus = {
        "timing": {"tick_us": 1000, "frame_us": 400, "byte_us": 0},
        "controllers": [
            {"name": "ecu", "command": ["sh", "-c", CONTROLLER, str(offers)], "mailboxes": 1}
        ],
        "messages": [
            {"name": "m", "priority": 1, "sender": "ecu", "max_bytes": 0, "deadline_us": 1}
        ],
    }
    folder = tempfile.mkdtemp(dir=".")
    with open(f"{folder}/bus.json", "w") as file:
        json.dump(bus, file)
    return folder


def start(folder, length):
    command = [os.environ["PROGRAM"], f"{folder}/bus.json", "--trace", "--for", length]
    return subprocess.Popen(command, stdout=subprocess.PIPE, stderr=subprocess.PIPE, text=True)


def interrupt(folder, kind, after):
    """Signals a run whose report nobody has begun to read."""
    run = start(folder, "10000h")
    select.select([run.stdout], [], [])
    time.sleep(after)
    run.send_signal(kind)
    return run


def check_report(kind, offers, after, reader_lag):
    folder = rig(offers)
    run = interrupt(folder, kind, after)
    time.sleep(reader_lag)
    report, errors = run.communicate()
    case = f"{kind.name} {offers=} {after=} {reader_lag=}"
    stopped = re.search(r"stopped at (\d+)\.000 ms: interrupted", errors)
    assert stopped and run.returncode == -kind, f"{case}: {errors}"
    undisturbed, _ = start(folder, f"{stopped[1]}ms").communicate()
    assert report == undisturbed, f"{case}: the reports differ"


def check_stuck_reader():
    folder = rig(offers=50_000)
    assert interrupt(folder, signal.SIGTERM, after=0).wait(30) == -signal.SIGTERM
    assert os.path.exists(f"{folder}/cleaned"), "the controller had no time to clean up"


# The program would inherit it if any of these were ignored.
for kind in SIGNALS:
    signal.signal(kind, signal.SIG_DFL)

# The trace of 50,000 offers is more than a pipe holds, so the signal comes partway through a write.
cases = list(itertools.product([1, 100, 50_000], [0, 1], [0, 2.5]))
with ThreadPoolExecutor(len(cases) + 1) as pool:
    checks = [pool.submit(check_stuck_reader)]
    for kind, case in zip(itertools.cycle(SIGNALS), cases):
        checks.append(pool.submit(check_report, kind, *case))
failures = [repr(check.exception()) for check in checks if check.exception()]
assert not failures, "\n".join(failures)
