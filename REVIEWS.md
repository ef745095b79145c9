# Reviews

## 2027-01-08, of ca88f22
One small bug, at a terminal. I found no wrong winner, count, delay or blame.

### What I tried
- 60,000 random runs of the built program with real children, against a separate model that goes a microsecond at a time. They mixed stand-ins, withdrawals in the middle of a frame, answers to `stop` and long ticks. Every trace, report, exit code and line that a controller read agreed.
- Bus files that were cut short, piped in, linked or in oddly named folders, the edges of each option, and bad lines.
- Controllers that crash, hang, stop reading, leave helpers or run another bus. SIGINT, SIGHUP, SIGQUIT and SIGKILL, in a tick and at `stop`, left no process behind. A full or closed output exits with 3.
- Size: 1,100 controllers, a 50 MB payload, 100,000 offers and withdrawals in a tick, and the longest run each took about a second or less. An hour of 120 scheduled messages took 15 s, and 10 s of 2,000 took 10 s.

### Bug: a healthy controller freezes if it uses the terminal, and is reported as slow
Run this at a terminal with `--for 1ms`, and press Enter:

```json
{"timing": {"tick_us": 1000, "frame_us": 400, "byte_us": 0}, "messages": [],
 "controllers": [{"name": "c0", "mailboxes": 1,
                  "command": ["sh", "-c", "read t; read x </dev/tty; echo done 0"]}]}
```

- **Right answer:** the controller reads the line and the run exits with 0, or at least the error gives the real reason. README.md says to raise `--timeout` to use a debugger. Standard input is the bus, so a debugger that's started by `command` has to read the terminal.
- **What it did:** the controller never got the line. After 10 s it exited with 3 and `c0 didn't respond in time (see --timeout)`.
- **The same happens** at the prompt of `pdb.Pdb(stdin=open("/dev/tty"), stdout=sys.stderr).set_trace()`, in a Python controller that works in a shell's pipeline.
- **It also happens** after `stty tostop`, to `read t; echo hi >&2; echo done 0`. The `hi` never appears, though README.md says that standard error is passed through. Without `tostop`, that run exits with 0.

### For the owner to decide
Each of these follows a written rule, but could hurt a user. In 1 to 3, the timing is as above, the run is 5 ms, and `log` is `queued`, with a deadline of 1.5 ms and a sender that has 3 mailboxes.

1. **A withdrawn block can be late, or lost, in a run that exits with 0.** Should each keep its own clock? This is NOTES.md's open question, but it's wider than that says. All of these print `0 deadlines missed` and a worst delay of 1.400 ms:
   - At 0, offer 01 and 02 and withdraw both. At 1 ms, offer both again. 02 arrives 1.8 ms after its first offer.
   - Do the same, but never offer 02 again. README.md says in bold that an offer that's never made again ends as a miss.
   - At 0, offer 01 and withdraw it. Offer a new block, 02, at 1 ms, and 01 again at 4 ms. 01 arrives 4.4 ms after its first offer. So just one withdrawal is enough to strain "never restarts its clock".
2. **Withdrawing blocks that are already late removes misses.** Offer three at 0, while a stand-in fills the wire with a more urgent message every 400 us. That's 3 misses, and 15 ms of crowding. If the driver empties its mailboxes in its answer to `stop`, it's 1 miss and 5 ms. It still exits with 1. Should a wait that's past its deadline be merged?
3. **So the computer's speed can now change the number of misses.** In 2, pass the controller's output through a helper. A prompt one gives 1 miss. One that holds the withdrawals for 2 s is killed, with a warning, and gives 3. It was settled that a killed helper only warns because offers after `stop` can't miss a deadline, but that was before `withdraw`.
4. **A stand-in can lose most of a `queued` message with no miss.** With one mailbox, `every_us` 100, 400 us frames and a 1 ms deadline, 7,500 of a second's 10,000 blocks are refused, and it exits with 0. Only the `refused` column shows it. This follows from the settled rule that refusals share a clock.
5. **Ctrl-C can lose the table at a smaller backlog than README.md's "millions".** With 120 messages filling the wire and 400,000 starved blocks in mailboxes, the report broke off among the misses after 5 s, with `the grace period after a signal ran out`. With `--quiet` it was whole in 0.9 s.
6. **A paused pager can fail a healthy controller.** With `--for 10s --timeout 1s 2>&1 | (sleep 3; tail -1)`, one that logs a line to standard error at each tick ended with `didn't respond in time`.
