"""What the scripts share: a bus, a way to start the built program, and a pool for the cases."""
import itertools
import json
import os
import signal
import subprocess
import tempfile
import time
from concurrent.futures import ThreadPoolExecutor
from pathlib import Path

# A shell controller that offers its message at each tick.
ECU = """
while read -r verb time _; do
  if [ "$verb" = tick ]; then echo 'offer m'; echo "done $time"; fi
done
"""

# The program would inherit it if any of these were ignored.
for kind in [signal.SIGINT, signal.SIGTERM, signal.SIGHUP, signal.SIGTTIN, signal.SIGTTOU]:
    signal.signal(kind, signal.SIG_DFL)


def ecu_bus(command, **fields):
    """One controller, `ecu`, which sends one message, `m`. The fields are that message's."""
    message = {"name": "m", "priority": 1, "sender": "ecu", "max_bytes": 8, "deadline_us": 1000}
    return {
        "timing": {"tick_us": 1000, "frame_us": 400, "byte_us": 10},
        "controllers": [{"name": "ecu", "command": command, "mailboxes": 1}],
        "messages": [message | fields],
    }


class Rig:
    """A bus file in a folder of its own, so that no case can lean on what another left."""

    def __init__(self, bus):
        self.folder = Path(tempfile.mkdtemp(dir="."))
        (self.folder / "bus.json").write_text(json.dumps(bus))

    def command(self, options):
        return [os.environ["PROGRAM"], str(self.folder / "bus.json"), *options.split()]

    def start(self, options, stdout=subprocess.PIPE):
        command = self.command(options)
        return subprocess.Popen(command, stdout=stdout, stderr=subprocess.PIPE, text=True)

    def run(self, options, seconds=30):
        return finish(self.start(options), seconds)

    def has(self, name):
        return (self.folder / name).exists()

    def pids(self):
        """The ids that a controller has written to its file `pids`."""
        return (self.folder / "pids").read_text().split() if self.has("pids") else []

    def expect_none_left(self):
        assert self.pids(), "the controller didn't record its processes"
        eventually(lambda: not any(is_alive(pid) for pid in self.pids()))


def is_alive(pid):
    try:
        return "State:\tZ" not in Path(f"/proc/{pid}/status").read_text()
    except OSError:
        return False


def finish(process, seconds=30):
    """Any process that outlived the run would keep its standard error open until this timed out."""
    try:
        stdout, stderr = process.communicate(timeout=seconds)
    finally:
        process.kill()
    return subprocess.CompletedProcess(process.args, process.returncode, stdout, stderr)


def counts(report):
    """How many of m were offered, delivered, overwritten, refused and left waiting."""
    [row] = [line.split() for line in report.splitlines() if line.startswith("m ")]
    return [int(count) for count in row[2:7]]


def eventually(holds, seconds=10):
    deadline = time.monotonic() + seconds
    while not holds():
        assert time.monotonic() < deadline, f"this didn't hold within {seconds} seconds"
        time.sleep(0.01)


def check_all(kinds, at_once):
    """Each kind is a function, and then a list of values for each of its parameters.

    This tries every combination, and reports all that fail.
    """
    cases = [(check, case) for check, *axes in kinds for case in itertools.product(*axes)]
    with ThreadPoolExecutor(at_once) as pool:
        outcomes = [pool.submit(check, *case) for check, case in cases]
    failures = [
        f"{check.__name__}{case}: {outcome.exception()!r}"
        for (check, case), outcome in zip(cases, outcomes)
        if outcome.exception()
    ]
    assert not failures, f"{len(failures)} of {len(cases)} failed:\n" + "\n".join(failures)
