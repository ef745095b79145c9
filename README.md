# pretendbus

A car's controllers share one slow wire, on which the most urgent waiting message goes next. pretendbus runs their desktop builds on a simulated clock, as though they shared that wire. It tells you each message's worst delay, and which traffic caused every missed deadline. It runs on Linux.

## Running it
You give it a bus file, which lists the controllers and their messages, and a length of simulated time. The demo needs Python 3.10.

    stet build
    tmp/main demo/car.json --for 100ms

That prints:

    MISSED torque: offered at 30.000 ms, delivered after 5.480 ms, deadline 5.000 ms
        3.800 ms  outranked by skid (5 frames)
        1.080 ms  outranked by wheel_speed (1 frame)
        0.600 ms  sending torque itself (1 frame)
    MISSED torque: offered at 35.000 ms, delivered after 8.560 ms, deadline 5.000 ms
        5.320 ms  outranked by skid (7 frames)
        2.160 ms  outranked by wheel_speed (2 frames)
        1.080 ms  sending torque itself (2 frames)
        overwritten 1 time
    MISSED torque: offered at 65.000 ms, delivered after 16.680 ms, deadline 5.000 ms
        7.720 ms  no retry after a refusal, though a mailbox was free
        6.400 ms  blocked by log_block (9 frames)
        1.960 ms  outranked by wheel_speed (3 frames)
        0.600 ms  sending torque itself (1 frame)
        refused 3 times, first when engine's mailboxes held 3 log_block

    message      priority  offered  delivered  overwritten  refused  waiting   deadline  worst delay  missed
    skid               10       12         12            0        0        0   2.000 ms     1.600 ms       0
    wheel_speed        20       20         20            0        0        0   5.000 ms     3.840 ms       0
    torque             30       20         16            1        3        0   5.000 ms    16.680 ms       3
    log_request        80        1          1            0        0        0  20.000 ms     2.200 ms       0
    log_block          90       36         12            0       24        0  50.000 ms     5.200 ms       0

    torque was crowded out by skid (9.120 ms), log_block (6.400 ms), wheel_speed (5.200 ms)

    3 deadlines missed in 100.000 ms. The wire was busy 53.8% of the time.

The first two misses come from a skid. The third shows a bug in the engine, whose log upload takes all of its mailboxes.

It exits with 0 if no deadline was missed, 1 if one was, 2 if the run couldn't start, and 3 if a controller failed or output was lost. After a failure or Ctrl-C, it reports the run as far as it got.

| Option | What it does |
|-|-|
| `--for 100ms` | Sets how much simulated time to run. It's required. |
| `--only engine,dash` | Runs just these controllers. All others [stand in](#stand-ins). |
| `--quiet` | Leaves out the explanation of each miss. |
| `--trace` | Prints every offer, withdrawal and transmission too. |
| `--timeout 10s` | Sets the real time that a controller may take over one tick. |
| `--max-offers 100000` | Sets how many `offer` and `withdraw` lines a controller may write in one tick. |

## The bus file
```json
{
  "timing": {"tick_us": 1000, "frame_us": 440, "byte_us": 80},
  "controllers": [
    {"name": "dash", "command": ["sh", "dash.sh"], "mailboxes": 2}
  ],
  "messages": [
    {"name": "log_request", "priority": 80, "sender": "dash", "max_bytes": 1,
     "deadline_us": 20000, "subscribers": [], "queued": false}
  ]
}
```
You may leave out `command`, `subscribers` and `queued`. The commands run in the bus file's folder, with your rights, so use only a bus file that you trust.

- **The wire.** Each transmission, or frame, takes `frame_us` microseconds, and `byte_us` more for each byte. The lowest `priority` number is the most urgent, and no two messages may share one.
- **Mailboxes.** An offer holds one of its sender's mailboxes until it's delivered or withdrawn. A new offer overwrites one of the same message that hasn't reached the wire, unless the message is `queued`. Otherwise it needs a free mailbox, or it's refused.
- **Delays.** A wait runs from an offer to the end of its transmission. If the offer is overwritten, refused or withdrawn, a later offer of that message takes over the wait, with the clock still running. A wait is a miss if it's over the deadline. One that's unfinished when the run ends is marked with `>`, and is a miss if it has reached the deadline.
- **Blame.** Traffic is blamed for the time in which a late offer had a mailbox, or its sender had none free. The rest is listed as `no retry`.

## Writing a controller
A controller reads lines on standard input and answers on standard output. Its standard error is passed through. Every `tick_us`, it reads what has happened since the last tick, and then `tick`. TIME is in microseconds, and HEX is the payload, if there is one.

| It reads | Meaning |
|-|-|
| `accepted TIME NAME HEX` | Its offer got a free mailbox. |
| `overwrote TIME NAME HEX` | Its offer replaced an earlier one. |
| `refused TIME NAME HEX` | Its offer was dropped, since its mailboxes were full. |
| `withdrawn TIME NAME HEX` | It took back the offer with this payload. |
| `sent TIME NAME HEX` | Its message was delivered, and the mailbox is free. |
| `received TIME NAME HEX` | A message that it subscribes to arrived. |
| `tick TIME` | It has to answer now. |
| `stop TIME` | The run is over. Its input ends here, and it has to exit with 0. |

It answers with any number of `offer NAME HEX` and `withdraw NAME` lines, and then `done TIME`, with the tick's time. **It has to flush its output after `done`.** [demo/dash.sh](demo/dash.sh) is a whole controller in a few lines. A run repeats exactly if each controller's answers depend only on what it reads.

`withdraw` takes back that message's newest offer, unless it's on the wire, and frees its mailbox for the very next line. The table counts that offer as refused, and it's a miss unless a later one takes its place in time.

The command may be a launcher, such as `setsid` or a start script. If it exits with 0, what it left running carries on for it.

## Stand-ins
A controller stands in if it has no `command`, or `--only` leaves it out. No process runs for it, and its messages are offered on the schedules in the bus file. This finds the engine's bug without the other two builds, as [its report](demo/only_engine.txt) shows:

    tmp/main demo/car.json --for 100ms --only engine

| A message's fields | Meaning |
|-|-|
| `"every_us": 100000, "first_us": 60000` | It's due at `first_us` (default 0), and then at that interval. |
| `"after": "wheel_speed", "lag_us": 200` | It's due `lag_us` (default 0) after each delivery of that message, to which its sender has to subscribe. |
| `"payload": "0c"` | It carries these bytes, in hex. The default is `max_bytes` zero bytes. |

A stand-in offers a message at the microsecond that it's due, even between ticks, and retries a refusal as soon as it has a free mailbox. [NOTES.md](NOTES.md) has the finer rules, for this and the rest of the program.

## Limits
- **Exit code 0 doesn't show that every block of a `queued` message arrived, or arrived in time.** The bus can't tell a retry from a new block, so a run of refusals shares one wait, and a new block can take over a refused or withdrawn one's. Check the `refused` column too.
- **`--only` drops the traffic that has no schedule, so a pass can mislead.** The demo exits with 0 under `--only brakes`.
- **A backlog takes memory,** which grows with the number of messages on the bus too. 50,000 starved blocks took 225 MB among 120 messages, and 915 MB among 500. Withdrawn offers that are still owed count as a backlog, and what a controller has to read is held until its next tick.
- **The report has only 5 seconds after Ctrl-C.** With 400,000 starved blocks among 120 messages, the table was lost.
- **If whoever reads standard error pauses, a controller that logs can time out.**
- **Even a replay has to read its input,** or the pipe fills and the run fails. Use `sh -c 'cat recording & cat > /dev/null; wait'`.
- **Only the command's own exit code counts.** To have a launched program's count, use a launcher that waits, such as `setsid --wait`. What's still running a second after both `stop` and that exit is killed with a warning, and any offers that it held aren't counted.
- **A controller that reads the terminal or sets its modes fails the run,** so don't start a debugger from `command`. Run with `--timeout 1h`, and use `gdb -p PID` in another terminal. To attach before the first tick, use a command such as `["sh", "-c", "echo $$ >&2; sleep 20; exec ./engine"]`.
- **Times can be at most 10^15 microseconds,** which is about 31 years. A message with a schedule can have at most 65,535 `max_bytes`.

## What's proved and what's tested
These are proved of the simulated bus:
- Whenever the wire is free, the most urgent waiting message goes next, at once. A transmission takes the time given above, and is never interrupted.
- A message's offers are delivered in order, with their payloads unchanged, and a withdrawn one is never delivered.
- Every offer that reaches the bus is counted once, as delivered, overwritten, refused or waiting.
- No controller holds more offers than it has mailboxes, and none is refused while it has a free one. Offers are overwritten and withdrawn only as described above.
- Every wait is measured and judged as described above, and none is restarted or merged. The parts of a miss add up to its delay, and each message is blamed for exactly the time that the rule gives.
- No offer or withdrawal changes the number of misses so far, so nothing that's written after `stop` does.
- A stand-in offers each message, with its schedule's payload, exactly once each time that it's due, and otherwise only as a retry. Time never passes while it could retry. This assumes that no running controller touches its messages, which is checked on every offer and withdrawal.

These are proved of the run around it:
- The controllers are asked only at ticks and at `stop`. The bus gets each offer and withdrawal that was read from them once, in order, and nothing else but the stand-ins' offers. A tick that fails leaves the bus as it was.
- Each tick prepares exactly the lines that each controller should read, and the next `tick` or `stop` carries all the lines that are waiting.
- The table is made from each message's exact number of misses and longest wait, even if the run stopped early.
- A run that exits with 0 or 1 has covered all of `--for` and printed its report, and exits with 1 exactly if a deadline was missed.

The proofs don't rule out a panic or a hang, and these are only tested:
- The controllers are asked side by side, with none skipped and no line lost between ticks. So the rule that the computer's scheduling changes nothing rests on tests.
- The pipes, time limits, signals and terminal work as described, a controller gets the right fault or none, and no process outlives the run.
- The options, the bus file and the controllers' lines are parsed correctly, and `--only` takes effect.
- The stand-ins' offers come in the right order within a microsecond.
- The report's text is right, including the load, the "crowded out by" totals, and a miss's counts of frames and of lost offers.

The tests in src/runs/ run the whole program, and on random buses they compare all that it writes with a slow model. The scripts in test/ use real processes, signals and a terminal. To check everything, run `stet prove --thorough` and `stet test --thorough --scripts`.
