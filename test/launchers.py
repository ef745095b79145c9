#!/usr/bin/env python3
"""Runs the built program, $PROGRAM, on controllers whose command exits and leaves processes behind.

Those carry on for it, and only the command's own exit code counts.
"""
import itertools
import json
import os
import subprocess
from concurrent.futures import ThreadPoolExecutor

# It takes $0 seconds over each tick.
ECU = """
while read -r verb time _; do
  if [ "$verb" = tick ]; then sleep "$0"; echo 'offer m'; echo "done $time"; fi
done
"""
LAUNCHERS = ["{} <&3 &", "setsid {} <&3 &", "{} <&3 | cat &", "{} <&3 & sleep 0.7;"]
HELPERS = ["", "sleep 60 &", "sleep 60 > /dev/null &", "setsid sleep 60 <&3 &"]
ENDINGS = {
    "exit 0": "exited with code 0",
    "exit 7": "exited with code 7",
    "kill -KILL $$": "was killed by signal 9",
}


def run(command, timeout="60s"):
    bus = {
        "timing": {"tick_us": 1000, "frame_us": 400, "byte_us": 0},
        "controllers": [{"name": "ecu", "command": command, "mailboxes": 1}],
        "messages": [
            {"name": "m", "priority": 1, "sender": "ecu", "max_bytes": 1, "deadline_us": 1000}
        ],
    }
    options = ["/dev/stdin", "--for", "3ms", "--trace", "--timeout", timeout]

    # Any process that outlived the run would keep its standard error open until this timed out.
    return subprocess.run(
        [os.environ["PROGRAM"], *options],
        input=json.dumps(bus),
        capture_output=True,
        text=True,
        timeout=30,
    )


def expect_fault(result, fault):
    assert result.returncode == 3 and result.stderr.endswith(f": ecu {fault}\n"), result


def shell(script, *arguments):
    """Descriptor 3 is its input too, since `&` would give a process /dev/null."""
    return ["sh", "-c", f"exec 3<&0; {script}", *arguments]


def check_setsid(pause):
    result = run(["setsid", "sh", "-c", ECU + "exit 7", pause])
    assert (result.returncode, result.stdout, result.stderr) == (0, bare.stdout, ""), result


def check_launcher(launcher, ending, pause):
    """However slow it is, what was launched runs to the end, and the launcher's exit is judged."""
    result = run(shell(launcher.format(f'sh -c "$0" {pause}') + ending, ECU))
    if ending == "exit 0":
        assert (result.returncode, result.stdout, result.stderr) == (0, bare.stdout, ""), result
    else:
        expect_fault(result, ENDINGS[ending])


def check_exit_in_tick(helper, ending, timeout):
    """It's named by its exit, and at once unless a helper could be about to answer for it."""
    may_answer = ending == "exit 0" and helper and "/dev/null" not in helper
    if may_answer and timeout == "60s":
        timeout = "3s"
    slow = ", and what it left running didn't respond in time (see --timeout)" if may_answer else ""
    expect_fault(run(shell(f"read -r _; {helper} {ending}"), timeout), ENDINGS[ending] + slow)


def check_exit_at_stop(helper, ending):
    result = run(shell(f"{ECU} {helper} {ending}", "0"))
    assert result.stdout == bare.stdout and ("killed," in result.stderr) == bool(helper), result
    if ending == "exit 0":
        assert result.returncode == 0, result
    else:
        expect_fault(result, ENDINGS[ending])


def check_killed_after_stop(last_words):
    """It doesn't matter how far the launched controller had got when its second was up."""
    result = run(["setsid", "sh", "-c", f"{ECU} printf '{last_words}'; sleep 60", "0"])
    assert (result.returncode, result.stdout) == (0, bare.stdout), result


def check_killed_before_reading_stop():
    """Its last news is more than a pipe holds."""
    answers = "yes 'offer m' | head -n 50000; echo done 2000"
    script = f"echo done 0; echo done 1000; {answers}; sleep 60"
    result = run(["setsid", "sh", "-c", script])
    assert result.returncode == 0 and "killed," in result.stderr, result.stderr


bare = run(["sh", "-c", ECU, "0"])
assert bare.returncode == 0 and "0 deadlines missed in 3.000 ms" in bare.stdout, bare

kinds = [
    (check_setsid, ["0", "0.6", "1.5"]),
    (check_launcher, LAUNCHERS, ENDINGS, ["0", "1.5"]),
    (check_exit_in_tick, HELPERS, ENDINGS, ["500ms", "60s"]),
    (check_exit_at_stop, HELPERS, ENDINGS),
    (check_killed_after_stop, ["", "off", "offer m 0", "done 30"]),
    (check_killed_before_reading_stop,),
]
with ThreadPoolExecutor(12) as pool:
    checks = [
        pool.submit(check, *case) for check, *axes in kinds for case in itertools.product(*axes)
    ]
failures = [repr(check.exception()) for check in checks if check.exception()]
assert not failures, f"{len(failures)} of {len(checks)} failed:\n" + "\n".join(failures)
