"""Reports the wheel speeds every 5 ms, and floods the wire during a skid."""
import sys

SKID_MS = range(30, 42)

for line in sys.stdin:
    verb, time, *_ = line.split()
    if verb != "tick":
        continue
    ms = int(time) // 1000
    if ms in SKID_MS:
        print(f"offer skid {ms:08x}")
    if ms % 5 == 0:
        print("offer wheel_speed", "0320" * 4)
    print("done", time, flush=True)
