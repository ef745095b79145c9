# Reviews

## 2027-01-08, of ca88f22
One small bug, at a terminal. I found no wrong winner, count, delay or blame.

### What I tried
- 60,000 random runs of the built program with real children, against a separate model that goes a microsecond at a time. They mixed stand-ins, withdrawals in the middle of a frame, answers to `stop` and long ticks. Every trace, report, exit code and line that a controller read agreed.
- Bus files that were cut short, piped in, linked or in oddly named folders, the edges of each option, and bad lines.
- Controllers that crash, hang, stop reading, leave helpers or run another bus. SIGINT, SIGHUP, SIGQUIT and SIGKILL, in a tick and at `stop`, left no process behind. A full or closed output exits with 3.
- Size: 1,100 controllers, a 50 MB payload, 100,000 offers and withdrawals in a tick, and the longest run each took about a second or less. An hour of 120 scheduled messages took 15 s, and 10 s of 2,000 took 10 s.

### Bug: a healthy controller freezes if it uses the terminal, and is reported as slow
Run this at a terminal with `--for 1ms`, and press Enter:

```json
{"timing": {"tick_us": 1000, "frame_us": 400, "byte_us": 0}, "messages": [],
 "controllers": [{"name": "c0", "mailboxes": 1,
                  "command": ["sh", "-c", "read t; read x </dev/tty; echo done 0"]}]}
```

- **Right answer:** the controller reads the line and the run exits with 0, or at least the error gives the real reason. README.md says to raise `--timeout` to use a debugger. Standard input is the bus, so a debugger that's started by `command` has to read the terminal.
- **What it did:** the controller never got the line. After 10 s it exited with 3 and `c0 didn't respond in time (see --timeout)`.
- **The same happens** at the prompt of `pdb.Pdb(stdin=open("/dev/tty"), stdout=sys.stderr).set_trace()`, in a Python controller that works in a shell's pipeline.
- **It also happens** after `stty tostop`, to `read t; echo hi >&2; echo done 0`. The `hi` never appears, though README.md says that standard error is passed through. Without `tostop`, that run exits with 0.

### For the owner to decide
Each of these follows a written rule, but could hurt a user. In 1 to 3, the timing is as above, the run is 5 ms, and `log` is `queued`, with a deadline of 1.5 ms and a sender that has 3 mailboxes.

1. **A withdrawn block can be late, or lost, in a run that exits with 0.** Should each keep its own clock? This is NOTES.md's open question, but it's wider than that says. All of these print `0 deadlines missed` and a worst delay of 1.400 ms:
   - At 0, offer 01 and 02 and withdraw both. At 1 ms, offer both again. 02 arrives 1.8 ms after its first offer.
   - Do the same, but never offer 02 again. README.md says in bold that an offer that's never made again ends as a miss.
   - At 0, offer 01 and withdraw it. Offer a new block, 02, at 1 ms, and 01 again at 4 ms. 01 arrives 4.4 ms after its first offer. So just one withdrawal is enough to strain "never restarts its clock".
2. **Withdrawing blocks that are already late removes misses.** Offer three at 0, while a stand-in fills the wire with a more urgent message every 400 us. That's 3 misses, and 15 ms of crowding. If the driver empties its mailboxes in its answer to `stop`, it's 1 miss and 5 ms. It still exits with 1. Should a wait that's past its deadline be merged?
3. **So the computer's speed can now change the number of misses.** In 2, pass the controller's output through a helper. A prompt one gives 1 miss. One that holds the withdrawals for 2 s is killed, with a warning, and gives 3. It was settled that a killed helper only warns because offers after `stop` can't miss a deadline, but that was before `withdraw`.
4. **A stand-in can lose most of a `queued` message with no miss.** With one mailbox, `every_us` 100, 400 us frames and a 1 ms deadline, 7,500 of a second's 10,000 blocks are refused, and it exits with 0. Only the `refused` column shows it. This follows from the settled rule that refusals share a clock.
5. **Ctrl-C can lose the table at a smaller backlog than README.md's "millions".** With 120 messages filling the wire and 400,000 starved blocks in mailboxes, the report broke off among the misses after 5 s, with `the grace period after a signal ran out`. With `--quiet` it was whole in 0.9 s.
6. **A paused pager can fail a healthy controller.** With `--for 10s --timeout 1s 2>&1 | (sleep 3; tail -1)`, one that logs a line to standard error at each tick ended with `didn't respond in time`.

## 2027-01-08, of 1ff5679
The code is the same as in the review above, so I looked where that one didn't. There are two small bugs. I found no wrong winner, count, delay or blame.

### What I tried
- 3,000 random runs of wide buses against a new model: up to 40 controllers and 150 messages, with `--only`, withdrawals, the extreme priorities, messages named like `done7`, and times scaled by up to 10^11. All 3.4 million lines of report, the exit codes and the lines that controllers read agreed.
- How it's started: under `nohup`, with SIGCHLD ignored, signals blocked, standard input or error closed, a non-blocking output, limits on open files and file size, and in a linked folder. Six signals to its whole process group, SIGKILL among them, left no process behind.
- Controllers in C and Node, under valgrind, strace or `timeout`, and with gdb attached from outside, which works. With `--timeout 1h`, one may take 130 s to answer, to read or to exit. A crash or a bad line behind a full pipe is named correctly.
- Bus files with repeated or misspelt keys, a byte order mark, fractions, huge numbers and deep nesting, and odd ways to write a duration.
- A million ticks with a real child took 65 s, and stayed at 13 MB.

### Bug 1: if a controller's launcher exits at once, the computer's speed decides the exit code
`setsid` starts the real controller and exits with 0, as a start script that puts it in the background would.

```json
{"timing": {"tick_us": 1000, "frame_us": 400, "byte_us": 0},
 "controllers": [{"name": "c0", "mailboxes": 1, "command": ["setsid", "sh", "-c",
   "while read v t x; do if [ $v = tick ]; then echo offer m; echo done $t; fi; done"]}],
 "messages": [{"name": "m", "priority": 1, "sender": "c0", "max_bytes": 0, "deadline_us": 1000}]}
```

- **Right answer:** the same report and exit code every time, whether that's a failure or a whole run. README.md says that a run repeats exactly if the answers depend only on what's read, and NOTES.md's rule 3 says that scheduling changes nothing in the report. NOTES.md also says that a controller which exits early ends the run.
- **What it did:** it ran as many ticks as fit in one real second. Six runs with `--for 15s` gave exit code 0 three times, with no warning, and 3 three times, with `c0 exited with code 0`. The length at which that happens depends on the machine. Six with `--for 60s` stopped at six different times, from 15,002 to 28,677 ms.
- **It can also hide a failure.** Add `; exit 7` to the script and run it with `--for 100ms`. It exits with 0, and prints nothing on standard error.

### Bug 2: a bus of only stand-ins can take minutes over ticks that change nothing
Remove the three commands from demo/car.json, set `tick_us` to 100, and run it with `--for 8h`.

- **Right answer:** the report in seconds. No controller runs, so nobody is asked at a tick. With `tick_us` at 1,000,000,000, the same report, byte for byte, took 9 s.
- **What it did:** it took 118 s, or 25 s with the demo's own tick.
- **It's worse with more messages.** Take 20 stand-ins with 8 mailboxes each, and 120 messages that are each due every 100 ms, in 250 us frames. With a 10 us tick, `--for 10m` took 117 s, against 2 s for the same report with the long tick.

### For the owner to decide
1. **A backlog takes gigabytes well before README.md's "millions", if the bus has many messages.** I starved a `queued` message that's due every 400 us, with a million mailboxes, for 20 s and with `--quiet`. Its 50,000 blocks took 225 MB on a bus of 120 messages, 915 MB with 500, and 3.2 GB with 2,000. All but two of those messages were never offered.
2. **`--only` can turn a failing bus into a passing one, by dropping traffic that has no schedule.** The demo misses 3 deadlines. With `--only brakes` or `--only dash` it exits with 0, since the engine's stand-in never offers `log_block`. That's the written rule, but only a 0 under `offered` shows it. Should the report name the stand-ins' messages that have no schedule?
3. **Replaying a controller's recorded output works only if it's short.** Take bug 1's bus with `max_bytes` 1, the command `["cat", "recording"]`, and `offer m 01` and `done TIME` for each tick. A recording of 5,500 ticks exits with 0. One of 6,000 stops at tick 1,289 with `didn't respond in time (see --timeout)`. A test asks for this of a controller that doesn't read its input, but the message doesn't say that, and points to an option that can't help.
