#!/usr/bin/env python3
"""Runs the built program, $PROGRAM, on controllers whose command exits and leaves processes behind.

Those carry on for it, and only the command's own exit code counts.
"""
import json
import os
import subprocess

# It takes $0 seconds over each tick.
ECU = """
while read -r verb time _; do
  if [ "$verb" = tick ]; then sleep "$0"; echo 'offer m'; echo "done $time"; fi
done
"""


def run(command, timeout="60s"):
    bus = {
        "timing": {"tick_us": 1000, "frame_us": 400, "byte_us": 0},
        "controllers": [{"name": "ecu", "command": command, "mailboxes": 1}],
        "messages": [
            {"name": "m", "priority": 1, "sender": "ecu", "max_bytes": 1, "deadline_us": 1000}
        ],
    }
    options = ["/dev/stdin", "--for", "3ms", "--trace", "--timeout", timeout]

    # Any process that outlived the run would keep its standard error open until this timed out.
    return subprocess.run(
        [os.environ["PROGRAM"], *options],
        input=json.dumps(bus),
        capture_output=True,
        text=True,
        timeout=30,
    )


def expect_fault(result, fault):
    assert result.returncode == 3 and result.stderr.endswith(f": ecu {fault}\n"), result


bare = run(["sh", "-c", ECU, "0"])
assert bare.returncode == 0 and "0 deadlines missed in 3.000 ms" in bare.stdout, bare

expect_fault(run(["sh", "-c", "read -r _; sleep 60 & exit 7"], "500ms"), "exited with code 7")

slow = run(["setsid", "sh", "-c", ECU, "0.6"])
assert (slow.returncode, slow.stdout, slow.stderr) == (0, bare.stdout, ""), slow
