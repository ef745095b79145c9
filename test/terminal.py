#!/usr/bin/env python3
"""Runs the built program, $PROGRAM, at a terminal, with controllers that use that terminal.

None may freeze. What it writes to standard error is shown, and any use that the terminal refuses
is named without waiting for --timeout.
"""
import os
import pty
import select
import signal
import subprocess
import sys
import termios

from harness import Rig, check_all, ecu_bus

# Makes its input the controlling terminal of a new session, and runs its arguments there.
LOGIN = """
import fcntl, os, sys, termios
os.setsid()
fcntl.ioctl(0, termios.TIOCSCTTY)
os.execv(sys.argv[1], sys.argv[1:])
"""
REPORT = "0 deadlines missed in"

WRAPPERS = [
    'exec sh -c "$0"',
    'sh -c "$0" | cat',
    'exec timeout 1h sh -c "$0"',  # The terminal stops its child, but not it.
    'exec 3<&0; sh -c "$0" <&3 &',
]
MOMENTS = ["read t; {}; echo done 0", "read t; echo done 0; read t; {}"]
TOSTOP = [False, True]
REFUSED_USES = ["read x </dev/tty", "head -n 1 /dev/tty", "stty -echo </dev/tty"]


def run(command, tostop, interrupt_at=None, timeout="1h"):
    """Returns the exit code and all that the terminal showed. Types Ctrl-C at that text."""
    keyboard, terminal = pty.openpty()
    modes = termios.tcgetattr(terminal)
    modes[3] |= termios.TOSTOP if tostop else 0
    termios.tcsetattr(terminal, termios.TCSANOW, modes)
    modes = termios.tcgetattr(terminal)
    program = Rig(ecu_bus(command)).command(f"--for 1ms --timeout {timeout}")
    process = subprocess.Popen(
        [sys.executable, "-c", LOGIN, *program], stdin=terminal, stdout=terminal, stderr=terminal
    )
    os.close(terminal)

    shown = ""
    try:
        while True:
            assert select.select([keyboard], [], [], 15)[0], f"{command} froze, after {shown!r}"
            shown += os.read(keyboard, 65536).decode()
            if interrupt_at and interrupt_at in shown:
                os.write(keyboard, b"\x03")
                interrupt_at = None
    except OSError:  # No process has the terminal open any more.
        assert termios.tcgetattr(keyboard) == modes, f"{command} changed the terminal's modes"
        return process.wait(15), shown.replace("\r\n", "\n")
    finally:
        process.kill()
        os.close(keyboard)


def check_refused(use, wrapper, moment, tostop):
    code, shown = run(["sh", "-c", wrapper, moment.format(use)], tostop)
    assert code == 3 and REPORT in shown and "ecu tried to use the terminal" in shown, shown


def check_logged(lines, wrapper, moment, tostop):
    script = moment.format(f"yes hi | head -n {lines} >&2")
    code, shown = run(["sh", "-c", wrapper, script], tostop)
    assert code == 0 and REPORT in shown and shown.count("hi\n") == lines, shown[-500:]


def check_interrupted(tostop):
    """Ctrl-C doesn't reach the controller, which gets SIGTERM and can still log."""
    script = "trap 'echo bye >&2; exit' TERM; read t; echo hi >&2; sleep 60 & wait"
    code, shown = run(["sh", "-c", script], tostop, interrupt_at="hi")
    assert code == -signal.SIGINT, shown
    assert all(text in shown for text in ["bye", REPORT, "interrupted"]), shown


def check_not_the_terminal(script, tostop):
    """One that waits for a debugger, or logs without end, is only slow."""
    code, shown = run(["sh", "-c", script], tostop, timeout="1s")
    assert code == 3 and "ecu didn't respond in time" in shown, shown[-500:]


can_trace = subprocess.run("strace true", shell=True, capture_output=True).returncode == 0
tracers = ['exec strace -o /dev/null sh -c "$0"'] if can_trace else []

kinds = [
    (check_refused, REFUSED_USES, WRAPPERS, MOMENTS),
    (check_refused, REFUSED_USES[:1], tracers, MOMENTS),
    (check_logged, [1, 30_000], WRAPPERS[:3], MOMENTS),
    (check_logged, [1], WRAPPERS[3:], MOMENTS[:1]),
    (check_interrupted,),
    (check_not_the_terminal, ["kill -STOP $$", "sh -c 'kill -STOP $$'; exit", "yes >&2"]),
]
check_all([(*kind, TOSTOP) for kind in kinds], at_once=8)
