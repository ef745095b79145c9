#!/usr/bin/env python3
"""Runs the built program, $PROGRAM, on real controllers that misbehave or strain their pipes."""
import json
import os
import subprocess
import time

from harness import ECU, Rig, check_all, counts, ecu_bus, finish


def rig_of(script, bus=ecu_bus(["./ecu"])):
    """The controller is a program in the bus file's folder."""
    rig = Rig(bus)
    (rig.folder / "ecu").write_text(f"#!/bin/sh\n{script}")
    (rig.folder / "ecu").chmod(0o755)
    return rig


def replay_rig(script):
    rig = rig_of(script)
    answers = (f"offer m 01\ndone {ms * 1000}\n" for ms in range(20_000))
    (rig.folder / "recording").write_text("".join(answers))
    return rig


def expect_error(result, text):
    assert result.returncode == 3 and text in result.stderr, result


def check_crash():
    """It's reported, with the controller's own errors."""
    result = rig_of("echo 'about to crash' >&2; kill -KILL $$").run("--for 5ms")
    expect_error(result, "about to crash")
    expect_error(result, "ecu was killed by signal 9")


def check_crash_in_line():
    result = rig_of("printf 'offer m 0'; kill -KILL $$").run("--for 5ms")
    expect_error(result, "ecu was killed by signal 9")


def check_lingering():
    rig = rig_of("echo $$ > pids; exec sleep 60 >&-")
    expect_error(rig.run("--for 5ms --timeout 2s"), "closed its output but didn't exit")
    rig.expect_none_left()


def check_runaway():
    expect_error(rig_of("exec yes 'offer m'").run("--for 5ms"), "too many offers")


def check_endless_line():
    expect_error(rig_of("exec cat /dev/zero").run("--for 5ms"), "too long")


def check_both_pipes_full():
    """That doesn't deadlock."""
    script = """
    while read -r verb time _; do
      case $verb in
        overwrote) echo 'offer m 0102030405060708' ;;
        tick)
          if [ "$time" = 0 ]; then yes 'offer m' | head -n 20001; fi
          echo "done $time" ;;
      esac
    done
    """
    result = rig_of(script).run("--for 2ms --timeout 60s", seconds=None)
    assert result.returncode == 0 and counts(result.stdout) == [60_000, 2, 59_997, 0, 1], result


def check_input_closed_after_last_tick():
    result = rig_of("read -r _; exec <&-; echo 'done 0'").run("--for 1ms")
    assert result.returncode == 0, result


def check_unread_news():
    """It isn't lost silently."""
    rig = rig_of("yes 'offer m' | head -n 100000; echo 'done 0'; echo 'done 1000'; exec sleep 60")
    result = rig.run("--for 2ms --timeout 3s")
    expect_error(result, "stopped at 1.000 ms: ecu didn't read its input")


def check_replay_that_does_not_read():
    """It isn't called slow."""
    result = replay_rig("exec cat recording").run("--for 20s --timeout 2s")
    expect_error(result, "ecu didn't read its input")


def check_replay_that_reads():
    result = replay_rig("cat recording & cat > /dev/null; wait").run("--for 20s", seconds=None)
    assert result.returncode == 0, result


def check_slow_reader():
    """A reader of the report that pauses doesn't count against a controller."""
    process = rig_of(ECU).start("--for 2s --trace --timeout 2s")
    time.sleep(4)
    assert "\n0 deadlines missed in 2000.000 ms" in finish(process).stdout


def check_later_one_cannot_start():
    """The first is gone too, or it would keep standard error open."""
    bus = ecu_bus(["./ecu"])
    bus["controllers"].append({"name": "absent", "command": ["./absent"], "mailboxes": 1})
    result = rig_of("trap '' TERM; sleep 60", bus).run("--for 1ms", seconds=20)
    assert result.returncode == 2 and "absent couldn't start" in result.stderr, result


def check_piped_bus_file():
    command = [os.environ["PROGRAM"], "/dev/stdin", "--for", "3ms"]
    bus = json.dumps(ecu_bus(["sh", "-c", ECU]))
    assert counts(subprocess.check_output(command, input=bus, text=True)) == [3, 3, 0, 0, 0]


kinds = [
    (check_crash,),
    (check_crash_in_line,),
    (check_lingering,),
    (check_runaway,),
    (check_endless_line,),
    (check_both_pipes_full,),
    (check_input_closed_after_last_tick,),
    (check_unread_news,),
    (check_replay_that_does_not_read,),
    (check_replay_that_reads,),
    (check_slow_reader,),
    (check_later_one_cannot_start,),
    (check_piped_bus_file,),
]
check_all(kinds, at_once=1)
