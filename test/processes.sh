#!/bin/sh
# Tries the built program, $PROGRAM, on real children that misbehave.
set -eu

mkdir rig
cat > rig/bus.json <<'END'
{
  "timing": {"tick_us": 1000, "frame_us": 400, "byte_us": 10},
  "controllers": [{"name": "ecu", "command": ["./ecu"], "mailboxes": 1}],
  "messages": [{"name": "m", "priority": 1, "sender": "ecu", "max_bytes": 8, "deadline_us": 1000}]
}
END

die() { echo "$title: $*"; tail out err; exit 1; }
expect_text() { grep -q -- "$2" "$1" || die "expected '$2' in $1"; }

# Begins a case. Takes its title, and the controller's script on standard input.
controller() {
  title=$1
  rm -f rig/pids
  { echo '#!/bin/sh'; cat; } > rig/ecu
  chmod +x rig/ecu
}

expect_exit() {
  expected=$1
  shift
  code=0
  "$PROGRAM" rig/bus.json "$@" > out 2> err || code=$?
  [ "$code" = "$expected" ] || die "expected exit code $expected, but got $code"
}

# Waits up to 10 seconds for a command to succeed.
eventually() {
  for _ in $(seq 100); do
    if "$@"; then return; fi
    sleep 0.1
  done
  die "this never held: $*"
}

is_dead() { ! grep -qs '^State:.[^Z]' "/proc/$1/status"; }

expect_none_left() {
  [ -s rig/pids ] || die "the controller didn't record its processes"
  for pid in $(cat rig/pids); do eventually is_dead "$pid"; done
}

controller "a crash is reported, with the controller's own errors" <<'END'
echo 'about to crash' >&2
kill -KILL $$
END
expect_exit 3 --for 5ms
expect_text err 'about to crash'
expect_text err 'ecu was killed by signal 9'

controller "a crash in the middle of a line is reported as a crash" <<'END'
printf 'offer m 0'
kill -KILL $$
END
expect_exit 3 --for 5ms
expect_text err 'ecu was killed by signal 9'

controller "a controller that closes its output and lingers is ended" <<'END'
echo $$ > pids
exec sleep 60 >&-
END
expect_exit 3 --for 5ms --timeout 2s
expect_text err "closed its output but didn't exit"
expect_none_left

controller "a runaway controller is stopped" <<'END'
exec yes 'offer m'
END
expect_exit 3 --for 5ms
expect_text err 'too many offers'

controller "an endless line is stopped" <<'END'
exec cat /dev/zero
END
expect_exit 3 --for 5ms
expect_text err 'too long'

controller "filling both pipes at once doesn't deadlock" <<'END'
while read -r verb time _; do
  case $verb in
    overwrote) echo 'offer m 0102030405060708' ;;
    tick)
      if [ "$time" = 0 ]; then yes 'offer m' | head -n 20001; fi
      echo "done $time" ;;
  esac
done
END
expect_exit 0 --for 2ms --timeout 60s
expect_text out '^m  *1  *60000  *2  *59997  *0  *1 '

controller "a controller may close its input after its last tick" <<'END'
read -r _
exec <&-
echo 'done 0'
END
expect_exit 0 --for 1ms

controller "a controller that answers without reading its news doesn't lose it silently" <<'END'
yes 'offer m' | head -n 100000
echo 'done 0'
echo 'done 1000'
exec sleep 60
END
expect_exit 3 --for 2ms --timeout 3s
expect_text err "stopped at 1.000 ms: ecu didn't read its input"

controller "a long replay that doesn't read isn't called slow" <<'END'
exec cat recording
END
seq 0 1000 19999000 | sed 's/.*/offer m 01\ndone &/' > rig/recording
expect_exit 3 --for 20s --timeout 2s
expect_text err "ecu didn't read its input"

controller "a replay that reads its input runs to the end" <<'END'
cat recording &
cat > /dev/null
wait
END
expect_exit 0 --for 20s

controller "a slow reader of the report doesn't count against a controller" <<'END'
while read -r verb time _; do
  if [ "$verb" = tick ]; then echo 'offer m'; echo "done $time"; fi
done
END
"$PROGRAM" rig/bus.json --for 2s --trace --timeout 2s 2> err | { sleep 4; cat; } > out
expect_text out '^0 deadlines missed in 2000.000 ms'

controller "a controller doesn't outlive a later one's failure to start" <<'END'
trap '' TERM
sleep 60
END
cat > rig/bus.json <<'END'
{
  "timing": {"tick_us": 1000, "frame_us": 400, "byte_us": 10},
  "controllers": [
    {"name": "ecu", "command": ["./ecu"], "mailboxes": 1},
    {"name": "absent", "command": ["./absent"], "mailboxes": 1}
  ],
  "messages": []
}
END
# It may have no time to record its id, but it holds this pipe open for as long as it lives.
"$PROGRAM" rig/bus.json --for 1ms 2>&1 > out | timeout 20 cat > err || die "it's still running"
expect_text err "absent couldn't start"
