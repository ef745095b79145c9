#!/usr/bin/env python3
"""Runs the built program, $PROGRAM, on a controller whose output passes through other processes.

However it's wrapped, the report has to be that of the bare controller.
"""
import json
import os
import subprocess

FUNCTIONS = """
ecu() {
  while read -r verb time _; do
    case $verb in
      sent | stop) echo 'offer m' ;;
      tick) echo 'offer m'; echo "done $time" ;;
    esac
  done
}
lag() { while read -r line; do sleep "$1"; echo "$line"; done; }
"""
WRAPPERS = ["ecu | {}", "exec > >({}); ecu", "exec > >({} | cat); ecu", "ecu <&0 > >({}) & wait $!"]
FILTERS = ["tee log", "lag 0.01", "lag 0.1"]


def report(script, timeout="10s"):
    bus = {
        "timing": {"tick_us": 1000, "frame_us": 400, "byte_us": 0},
        "controllers": [
            {"name": "ecu", "command": ["bash", "-c", FUNCTIONS + script], "mailboxes": 1}
        ],
        "messages": [
            {"name": "m", "priority": 1, "sender": "ecu", "max_bytes": 0, "deadline_us": 1000}
        ],
    }
    with open("bus.json", "w") as file:
        json.dump(bus, file)
    command = [os.environ["PROGRAM"], "bus.json", "--for", "2ms", "--trace", "--timeout", timeout]
    return subprocess.run(command, stdout=subprocess.PIPE, check=True).stdout


bare = report("ecu")
scripts = [wrapper.format(each) for wrapper in WRAPPERS for each in FILTERS]
changed = [script for script in scripts if report(script) != bare]
assert not changed, f"these changed the report: {changed}"
assert report("sleep 60 & ecu", timeout="900ms") == bare, "an idle helper changed the report"
