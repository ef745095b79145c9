# pretendbus

Runs control programs as children on a simulated clock, as though they shared one slow priority wire. It reports each message's worst delay, and the traffic behind every missed deadline. It's for Linux.

    stet build
    tmp/main demo/car.json --for 100ms

The demo needs Python 3.10. Its engine has a bug, in that a log upload takes all of its mailboxes. This is the end of [its report](demo/report.txt):

    MISSED torque: offered at 65.000 ms, delivered after 16.680 ms, deadline 5.000 ms
        7.720 ms  no retry after a refusal, though a mailbox was free
        6.400 ms  blocked by log_block (9 frames)
        1.960 ms  outranked by wheel_speed (3 frames)
        0.600 ms  sending torque itself (1 frame)
        refused 3 times, first when engine's mailboxes held 3 log_block

    message      priority  offered  delivered  overwritten  refused  waiting   deadline  worst delay  missed
    skid               10       12         12            0        0        0   2.000 ms     1.600 ms       0
    wheel_speed        20       20         20            0        0        0   5.000 ms     3.840 ms       0
    torque             30       20         16            1        3        0   5.000 ms    16.680 ms       3
    log_request        80        1          1            0        0        0  20.000 ms     2.200 ms       0
    log_block          90       36         12            0       24        0  50.000 ms     5.200 ms       0

    torque was crowded out by skid (9.120 ms), log_block (6.400 ms), wheel_speed (5.200 ms)

    3 deadlines missed in 100.000 ms. The wire was busy 53.8% of the time.

| Option | What it does |
|-|-|
| `--for 100ms` | Sets how much simulated time to run. It's required. |
| `--only engine,dash` | Runs just these controllers. All others [stand in](#stand-ins). |
| `--quiet` | Leaves out the explanation of each miss. |
| `--trace` | Prints every offer, withdrawal and transmission too. |
| `--timeout 10s` | Sets the real time that a controller may take over one tick. Raise it to [use a debugger](#using-a-debugger). |
| `--max-offers 100000` | Sets how many `offer` and `withdraw` lines a controller may write in one tick, to stop a runaway loop. |

It exits with 0 if no deadline was missed, 1 if one was, and 2 if the run couldn't start. It exits with 3 if a controller failed or output was lost. After a controller's failure or Ctrl-C, it still reports the ticks that were completed. Ctrl-C can also stop a tick that stand-ins keep busy, which is then reported as far as it got.

## The bus file
```json
{
  "timing": {"tick_us": 1000, "frame_us": 440, "byte_us": 80},
  "controllers": [
    {"name": "dash", "command": ["sh", "dash.sh"], "mailboxes": 2}
  ],
  "messages": [
    {"name": "log_request", "priority": 80, "sender": "dash", "max_bytes": 1,
     "deadline_us": 20000, "subscribers": [], "queued": false}
  ]
}
```
Only `command`, `subscribers`, `queued` and a stand-in's schedule are optional. The commands run in the bus file's folder, with your rights, so use only a bus file that you trust.

- **The wire.** A transmission takes `frame_us` microseconds, and `byte_us` more for each byte. Whenever the wire is free, the waiting message with the lowest `priority` number goes next. No two messages may share a priority.
- **Mailboxes.** An offer holds one of its sender's mailboxes until it's delivered or [withdrawn](#taking-an-offer-back). A new offer overwrites one of the same message that hasn't reached the wire, unless the message is `queued`, whose offers go in order. Otherwise it needs a free mailbox, or it's refused.
- **Delays.** A delay runs from the offer to the end of its transmission, and is a miss if it's over the deadline. If an offer is overwritten, refused or withdrawn, its clock keeps running until the offer that takes its place is delivered. `>` marks a delay that hadn't ended when the run did.
- **Blame.** The wire's traffic is blamed for the time in which a late offer had a mailbox, or its sender had none free. While it has no mailbox, after a refusal or a withdrawal, any time with one free is listed as `no retry after a refusal, though a mailbox was free`. A frame counts once if any part of it is blamed.

A run of refusals shares one clock, even for a `queued` message, since the bus can't tell a retry from a new block. So if two blocks are refused and only one is retried in time, the other is counted as refused, but isn't a miss.

## Stand-ins
A controller with no `command` is a stand-in, and so is one that `--only` leaves out. It has mailboxes and may subscribe, but no process runs, and the bus file supplies its traffic. Naming a controller in `--only` that's unknown or has no command exits with 2.

    tmp/main demo/car.json --for 100ms --only engine

This finds the engine's bug without the brakes' or the dash's build, from the schedules in [car.json](demo/car.json). [Its report](demo/only_engine.txt) ends with:

    torque was crowded out by log_block (6.400 ms), wheel_speed (1.960 ms)

    Stand-ins: brakes, dash
    1 deadline missed in 100.000 ms. The wire was busy 45.3% of the time.

A message may have one schedule, and then a payload:

| Fields | Meaning |
|-|-|
| `"every_us": 100000, "first_us": 60000` | It's due at `first_us` (default 0), and then at that interval. |
| `"after": "wheel_speed", "lag_us": 200` | It's due `lag_us` (default 0) after each delivery of that message, even if an earlier lag is still running. Its sender has to subscribe to that one. |
| `"payload": "0c"` | It carries these bytes, in hex. The default is `max_bytes` zero bytes. |

`every_us` is from 1, and `first_us` and `lag_us` from 0, up to 10^15. With a schedule, `max_bytes` can be at most 65,535. A stand-in never offers a message with no schedule, and a controller that runs ignores its messages' schedules.

- **Timing.** A stand-in offers a message at the microsecond that it's due, also between ticks. Within one microsecond, a delivery comes first, then the offers, in the bus file's order of controllers, and then the wire is given out. Stand-ins offer nothing at or after the run's end, nor in a tick that fails. A running subscriber receives their messages with its next tick, so those are held in memory until then. If no controller runs, `tick_us` changes neither the report nor the time that the run takes.
- **Retries.** At each microsecond, a stand-in goes through its messages, most urgent first. It offers each at most once: if it's due, or else if its latest offer was refused and a mailbox is free now. A retry counts as another offer, and one that's accepted settles all of that message's earlier refusals. It never withdraws.
- **Everything else** treats these offers like any others, except that `--max-offers` doesn't limit them. So a `queued` message that's due faster than the wire can carry it fills every mailbox that its sender has. A backlog of millions takes gigabytes, and its report may not be finished in the 5 seconds that it has after Ctrl-C.

## Writing a controller
A controller reads lines on standard input and writes lines on standard output. Its standard error is passed through, even after `stty tostop`. TIME is in microseconds from the start, and HEX is the payload, which is left out if it's empty.

At each tick, it reads what has happened since the last one, and then `tick`:

| It reads | Meaning |
|-|-|
| `accepted TIME NAME HEX` | Its offer got a free mailbox. |
| `overwrote TIME NAME HEX` | Its offer replaced an earlier one. |
| `refused TIME NAME HEX` | Its offer was dropped, since its mailboxes were full. |
| `withdrawn TIME NAME HEX` | It took back the offer with this payload. |
| `sent TIME NAME HEX` | Its message was delivered, and the mailbox is free. |
| `received TIME NAME HEX` | A message that it subscribes to arrived. |
| `tick TIME` | It has to answer now. |
| `stop TIME` | The run is over. Its input ends here, and it has to exit with 0. |

It answers with any number of `offer NAME HEX` and `withdraw NAME` lines, and then `done TIME`, with the tick's time. **It has to flush its output after `done`.** [demo/dash.sh](demo/dash.sh) is a whole controller in a few lines. A run repeats exactly, as long as each controller's answers depend only on what it reads.

**Even a replay must read its input.** Otherwise the pipe fills, and once `--timeout` is up, the run fails because it `didn't read its input`. To replay recorded answers, use `sh -c 'cat recording & cat > /dev/null; wait'`.

### Launchers and helpers
A controller is its `command` together with every process that that starts. **If the command exits with 0, whatever it left running carries on for it, to the end of the run.** So `setsid` or a start script works, and so does a filter on the output.

**Only the command's own exit code counts.** If it isn't 0, the run always fails with it: at the first tick that goes unanswered for a second, or else at `stop`. The exit code of a process that it left behind is never seen, so to have that count, use a launcher that waits, such as `setsid --wait`.

After `stop`, once the command has exited, what's left has a second to finish, and is then killed. That only warns, since nothing after `stop` changes the number of misses. Any offers that a helper still held are left out of the counts.

### Using a debugger
Controllers run in the background, so that Ctrl-C goes to pretendbus. One that reads the terminal or sets its modes fails the run at once, because it `tried to use the terminal`. So don't start a debugger from `command`. Run with `--timeout 1h`, and attach from another terminal:

    gdb -p PID

The simulated clock waits while you're at a breakpoint. To attach before the first tick, have the command give its PID and wait for you, as in `["sh", "-c", "echo $$ >&2; sleep 20; exec ./engine"]`.

### Taking an offer back
`withdraw NAME` takes that message's newest offer out of its mailbox, which is free for the very next line. So a driver whose mailboxes are full of log blocks can answer:

    withdraw log_block
    offer torque 00c8
    done 65000

With its next tick it reads `withdrawn 65000 log_block HEX`, and can offer that block again later. An offer that's on the wire can't be taken back. If there's nothing to take back, the line does nothing, and has no reply or trace.

From then on, the offer is treated like a refused one:
- The table counts it under `refused`, and blame is as after a refusal, with the same `no retry` words.
- It keeps a wait of its own, with its clock, blame and counts, until the offer that takes its place is delivered. **If none does, it ends as a miss once its deadline is reached.**
- An offer that doesn't overwrite, whether it's accepted or refused, joins its message's oldest wait that has no mailbox, or starts one if there's none. So if two blocks are withdrawn and both are offered again, each is back on its own clock.
- **Payloads play no part, so a new block can take over a withdrawn one's wait.** If you withdraw 01, offer 02 and only then offer 01 again, 02 is measured from 01's first offer, and 01 from its second. So 01 can be late, or never come, with no miss.

Each such wait is held in memory, like an offer in a mailbox. A miss with withdrawals ends with a line such as `withdrawn 2 times`. Its `refused` line tells only of real refusals.

As with `offer`, a name that the controller doesn't send is a bad line, and so is a missing name or an extra word. Each `withdraw` counts toward `--max-offers`, has no effect in a tick that fails, and also works in the answer to `stop`.

## What's proved and what's tested
These are proved of the simulated bus:
- Whenever the wire is free, the most urgent waiting message goes next, at once, even if it was offered in that very microsecond.
- A transmission takes the time that the timing rule gives, is never interrupted, and is delivered as it was sent.
- A message's offers are delivered in order, with their payloads unchanged. Only the latest can be overwritten, and never if the message is queued.
- Every offer that reaches the bus is counted once, as delivered, overwritten, refused or waiting. A withdrawn one counts as refused.
- A withdrawal takes back the message's newest offer, unless that's on the wire, and frees its mailbox at once. The offer that it reports is never delivered, and the others keep their order and payloads.
- No controller holds more offers than it has mailboxes, and none is refused while it has a free one.
- A wait runs from an offer to a delivery. If the offer is overwritten, refused or withdrawn, a later offer of that message takes over the wait, with the clock still running. An offer begins a new wait only if there's none to take over. A withdrawal never ends, merges, restarts or reorders waits.
- No offer or withdrawal changes the number of deadlines missed so far, so nothing that's written after `stop` does.
- Every wait is measured, at its delivery or at the end of the run. A delivered one is a miss exactly if it's over its message's deadline, and an undelivered one exactly if it has reached it.
- The parts of a miss add up to exactly its delay. It blames each message for exactly the time that it was on the wire while the late offer had a mailbox or its sender had none free. The wire is never idle in that time.

Misses are counted by wait, and not by block. So **exit code 0 doesn't prove that every block of a `queued` message arrived, or arrived in time.** Once a later block takes over its wait, a refused or withdrawn one can come late, or never, with no miss. Check the `refused` column too.

These are proved of the stand-ins:
- Each message is offered exactly once at each time in the run that it's due. Otherwise it's offered only as a retry, with a mailbox free, and never twice in a microsecond.
- Each offer is of a message that has a schedule, and carries that schedule's payload. None is made at or after the run's end.
- Time never passes while a stand-in has both a free mailbox and a refusal to retry.

Those proofs assume that a running controller never offers or withdraws a stand-in's message. That's checked on every offer and withdrawal.

These are proved of the run around it:
- The controllers are asked at each tick, and not between ticks. If none runs, the clock doesn't stop for ticks at all.
- A controller's answer is exactly the offers and withdrawals on the lines that were read from it, in order.
- In a completed tick, the bus gets each offer and withdrawal of each answer once, in order, before the wire moves, and gets nothing else but the stand-ins' offers. The same goes for the answers to `stop`. A tick that fails leaves the bus as it was.
- Each tick prepares the right lines for a running controller: one for each delivery that it subscribes to, one for each thing that happened to its own offers, and no others. The next `tick` or `stop` sends all the lines that are waiting, once. That none is added or lost in between is only tested. Offers and withdrawals made after `stop` get no reply.
- The report's table is made from each message's exact number of misses and its longest wait, even if the run stopped early.
- A run that's completed and printed has covered all of `--for`. Its exit code is 1 if the bus missed a deadline, and 0 if it didn't. A run that stops early, or whose report is lost, exits with neither.

The proofs don't rule out a panic or a hang, and they stop at the following, which are only tested:
- **Asking the controllers side by side.** A proof can't see that this asks each of them once, notices if one fails, leaves their news alone and keeps them in the bus file's order. So the rule that the computer's scheduling changes nothing rests on tests at that step.
- **The pipes and the processes:** reading and writing bytes, that every line which a controller writes is read, the limits, signals, the terminal, how an exit is judged, and that no child or helper outlives the run. Nothing proves that a healthy controller is never reported as failed.
- **Parsing** the options, the bus file and each line from a controller. That includes refusing two messages with one priority, a subscriber that's listed twice or a bad schedule, exiting with 2 for a bad option or file, and that `--only` takes effect.
- **The order of the stand-ins' offers within a microsecond,** and so which of their messages gets a free mailbox.
- **The report's text,** including that every miss is explained, that a stand-in's never says `no retry`, the "crowded out by" totals and the wire's load.
- **A miss's details:** its numbers of frames, overwrites, refusals and withdrawals, and what held the mailboxes.

Three tests run the whole program on random bus files, with and without stand-ins and withdrawals, and with controllers that race and sometimes fail. They compare every line that they read, every word of the report and the exit code with a slow model's. Tests with real processes check that random pauses, the number of cores and a filter on a controller's output don't change a byte of the report. They also compare interrupted runs with undisturbed ones, even in the middle of the longest tick, and try children that misbehave, launchers and helpers at several speeds, controllers that use a real terminal, and a driver that withdraws nearly 100,000 blocks in a tick.
