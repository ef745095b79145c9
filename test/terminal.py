#!/usr/bin/env python3
"""Runs the built program, $PROGRAM, at a terminal, with controllers that use that terminal."""
import json
import os
import pty
import select
import subprocess
import sys
import tempfile
import termios

# Makes its input the controlling terminal of a new session, and runs its arguments there.
LOGIN = """
import fcntl, os, signal, sys, termios
os.setsid()
fcntl.ioctl(0, termios.TIOCSCTTY)
for kind in [signal.SIGINT, signal.SIGTTIN, signal.SIGTTOU]:
    signal.signal(kind, signal.SIG_DFL)
os.execv(sys.argv[1], sys.argv[1:])
"""
REPORT = "0 deadlines missed in"


def run(command, tostop, interrupt_at=None, timeout="1h"):
    """Returns the exit code and all that the terminal showed. Types Ctrl-C at that text."""
    bus = {
        "timing": {"tick_us": 1000, "frame_us": 400, "byte_us": 0},
        "controllers": [{"name": "ecu", "command": command, "mailboxes": 1}],
        "messages": [],
    }
    path = f"{tempfile.mkdtemp(dir='.')}/bus.json"
    with open(path, "w") as file:
        json.dump(bus, file)

    keyboard, terminal = pty.openpty()
    modes = termios.tcgetattr(terminal)
    modes[3] |= termios.TOSTOP if tostop else 0
    termios.tcsetattr(terminal, termios.TCSANOW, modes)
    modes = termios.tcgetattr(terminal)
    program = [os.environ["PROGRAM"], path, "--for", "1ms", "--timeout", timeout]
    process = subprocess.Popen(
        [sys.executable, "-c", LOGIN, *program], stdin=terminal, stdout=terminal, stderr=terminal
    )
    os.close(terminal)

    shown = ""
    try:
        while True:
            assert select.select([keyboard], [], [], 15)[0], f"{command} froze, after {shown!r}"
            shown += os.read(keyboard, 65536).decode()
            if interrupt_at and interrupt_at in shown:
                os.write(keyboard, b"\x03")
                interrupt_at = None
    except OSError:  # No process has the terminal open any more.
        assert termios.tcgetattr(keyboard) == modes, f"{command} changed the terminal's modes"
        return process.wait(15), shown.replace("\r\n", "\n")
    finally:
        process.kill()
        os.close(keyboard)


code, shown = run(["sh", "-c", "read t; read x </dev/tty; echo done 0"], tostop=False)
assert code == 3 and "ecu tried to use the terminal" in shown, shown

code, shown = run(["sh", "-c", "read t; echo hi >&2; echo done 0"], tostop=True)
assert code == 0 and shown.startswith("hi\n") and REPORT in shown, shown
