"""Reports its torque every 5 ms, and uploads its log on request.

It has a bug for the bus to find: the upload takes every mailbox, and leaves none for the torque.
"""
import sys

torque = 200
blocks_left = 0

for line in sys.stdin:
    match line.split():
        case ["received", _, "skid", _]:
            torque = max(torque - 10, 0)
        case ["received", _, "log_request", count]:
            blocks_left = int(count, 16)
        case ["accepted", _, "log_block", _]:
            blocks_left -= 1
        case ["tick", time]:
            for block in range(blocks_left, 0, -1)[:3]:
                print(f"offer log_block {block:016x}")
            if int(time) % 5000 == 0:
                print(f"offer torque {torque:04x}")
            print("done", time, flush=True)
