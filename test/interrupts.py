#!/usr/bin/env python3
"""Sends signals to the built program, $PROGRAM, wherever it happens to be.

After an interrupt, its report has to be that of an undisturbed run which ends at the time that it
stopped.
"""
import filecmp
import itertools
import re
import select
import time
from signal import SIGCONT, SIGHUP, SIGINT, SIGSTOP, SIGTERM

from harness import Rig, check_all, ecu_bus, eventually, finish

LONGEST = 10**15

# It makes $0 offers at each tick.
FLOOD = """
trap 'sleep 0.1; : > cleaned; exit' TERM
while read -r verb time _; do
  if [ "$verb" = tick ]; then yes 'offer m' | head -n "$0"; echo "done $time"; fi
done
"""


def late_rig(offers):
    """Every delivery is late."""
    return Rig(ecu_bus(["sh", "-c", FLOOD, str(offers)], deadline_us=1))


def interrupt_unread(rig, options, kind, after):
    """Signals a run whose report nobody has begun to read."""
    run = rig.start(f"--for 10000h {options}")
    select.select([run.stdout], [], [])
    time.sleep(after)
    run.send_signal(kind)
    return run


def expect_undisturbed(rig, options, kind, result):
    """Checks the rig's interrupted.txt, and returns the microsecond at which that run stopped."""
    stopped = re.search(r"stopped at (\d+)\.(\d{3}) ms: interrupted", result.stderr)
    assert stopped and result.returncode == -kind, result.stderr
    micros = int(stopped[1] + stopped[2])
    with open(rig.folder / "undisturbed.txt", "w") as report:
        finish(rig.start(f"--for {micros}us {options}", stdout=report), seconds=None)
    assert filecmp.cmp(rig.folder / "interrupted.txt", report.name, shallow=False)
    return micros


def check_between_ticks(case):
    kind, offers, after, reader_lag = case
    rig = late_rig(offers)
    run = interrupt_unread(rig, "--trace", kind, after)
    time.sleep(reader_lag)
    result = finish(run)
    (rig.folder / "interrupted.txt").write_text(result.stdout)
    assert expect_undisturbed(rig, "--trace", kind, result) % 1000 == 0


def check_within_tick(case):
    """A request, its reply and a log are more than the wire can carry, in a tick with no end."""
    kind, max_bytes, options = case
    bus = ecu_bus(["sh", "-c", 'read -r _; echo "done 0"; : > ticked; exec cat > /dev/null'])
    bus["timing"] = {"tick_us": LONGEST, "frame_us": 2, "byte_us": 0}
    bus["controllers"].insert(0, {"name": "body", "mailboxes": 2})
    common = {"sender": "body", "max_bytes": max_bytes, "deadline_us": 1000}
    bus["messages"] = [
        {"name": "ask", "priority": 1, "every_us": 3, "subscribers": ["body"], **common},
        {"name": "reply", "priority": 2, "after": "ask", "lag_us": 1, **common},
        {"name": "log", "priority": 3, "every_us": 1, "queued": True, **common},
    ]
    rig = Rig(bus)
    with open(rig.folder / "interrupted.txt", "w") as report:
        run = rig.start(f"--for {LONGEST}us {options}", stdout=report)
    try:
        eventually(lambda: rig.has("ticked"))
        time.sleep(0.5)
    finally:
        run.send_signal(kind)
    expect_undisturbed(rig, options, kind, finish(run))
    with open(report.name) as lines:
        assert "Stand-ins: body\n" in lines


def check_no_controller_to_wait_for():
    bus = ecu_bus(None, max_bytes=0, deadline_us=1, every_us=2)
    bus["timing"] = {"tick_us": 1, "frame_us": 1, "byte_us": 0}
    del bus["controllers"][0]["command"]
    run = Rig(bus).start("--for 1000h")
    time.sleep(2)
    run.send_signal(SIGTERM)
    result = finish(run)
    assert result.returncode == -SIGTERM and "interrupted" in result.stderr, result
    assert "\n0 deadlines missed" in result.stdout, result


def check_reader_behind():
    """Every miss that's counted is explained."""
    run = interrupt_unread(late_rig(offers=1), "", SIGTERM, after=1)
    time.sleep(0.2)
    result = finish(run)
    assert result.returncode == -SIGTERM, result.stderr
    assert re.search(rf"^m .* {result.stdout.count('MISSED')}$", result.stdout, re.MULTILINE)


def check_reader_stuck():
    rig = late_rig(offers=50_000)
    assert interrupt_unread(rig, "--trace", SIGTERM, after=0).wait(30) == -SIGTERM
    assert rig.has("cleaned"), "the controller had no time to clean up"


def check_suspended():
    """A pause of the run, as by Ctrl-Z, doesn't count against a controller."""
    script = """
    read -r _; : > ticked
    until [ -e suspended ]; do sleep 0.1; done
    yes 'offer m' | head -n 50000; echo 'done 0'
    """
    rig = Rig(ecu_bus(["sh", "-c", script]))
    run = rig.start("--for 1ms --timeout 3s")
    eventually(lambda: rig.has("ticked"))
    run.send_signal(SIGSTOP)
    (rig.folder / "suspended").touch()
    time.sleep(4)
    run.send_signal(SIGCONT)
    result = finish(run)
    assert result.returncode == 0, result


# The trace of 50,000 offers is more than a pipe holds, so the signal comes partway through a write.
moments = itertools.product([1, 100, 50_000], [0, 1], [0, 2.5])
signals = itertools.cycle([SIGINT, SIGTERM, SIGHUP])
kinds = [
    (check_reader_stuck,),
    (check_between_ticks, [(kind, *moment) for kind, moment in zip(signals, moments)]),
    (check_within_tick, [(SIGINT, 0, "--quiet"), (SIGTERM, 8, "--trace"), (SIGINT, 65_535, "")]),
    (check_no_controller_to_wait_for,),
    (check_reader_behind,),
    (check_suspended,),
]
check_all(kinds, at_once=8)
