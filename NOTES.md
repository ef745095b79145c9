# Notes

## Open questions
There are none.

## Rules that must always hold
1. Whenever the wire is free, the highest-priority waiting message goes next, at once, including one that was offered at that very microsecond.
2. A transmission is never interrupted, and what it carries doesn't change on the way.
3. The computer's own speed and scheduling never change who wins, anything else in the report, or whether a controller that exits early fails the run.
4. Every offered message is counted exactly once: as delivered, overwritten, refused or still waiting. A withdrawn one counts as refused.
5. A controller never holds more messages than it has mailboxes, and is refused only when they're all full.
6. No missed deadline is hidden, and nothing that's written after `stop` changes the number of misses.
7. The parts of a miss add up to exactly its delay. Traffic is blamed for exactly the time in which the late offer had a mailbox or its sender had none free.
8. An offer that's reported as withdrawn is never delivered, and the others keep their order and payloads. It keeps its own clock, blame and counts, so a withdrawal never restarts or merges waits.
9. A stand-in offers each message exactly once for each time that it's due in the run, and otherwise only as a retry.
10. Time never passes while a stand-in has both a free mailbox and a refusal to retry, so its misses never say `no retry`.
11. No controller or helper is left running after the run, however it ends.

## Other rules
### The bus
- Ticks come at 0, `tick_us` and so on, up to but not including the end of the run. The wire runs between them, to the microsecond.
- An urgent offer never evicts another message from a mailbox.
- An offer that would get the wire in this very microsecond can still be withdrawn.
- A sender receives its own message only if it subscribes to it.

### The report
- A wait counts as one miss, however many offers were overwritten, refused or withdrawn during it.
- A message that's on the wire when the run ends counts as still waiting. So does an offer that gets a mailbox in the answer to `stop`.
- The misses that are open at the run's end are listed by message, most urgent first, and then in the order in which they began.
- A miss's parts are listed longest first. In a tie, the most urgent message comes first, and the `no retry` line last.
- The "crowded out by" line names the three largest rivals, the more urgent first in a tie. It adds up the blamed time of all of a message's misses, so traffic that delayed two of its offers counts twice. It's left out if no other message was blamed.

### The bus file and the options
- A run, a tick, a deadline and a transmission can each last at most 10^15 microseconds, which is about 31 years.
- A `command` or a part of a schedule can be left out, but can't be `null`. An empty `payload` has no bytes.
- A bad schedule is refused even if its sender runs, and so would ignore it.
- `--only` may be given more than once, and its names add up. An empty name is an unknown one.

### Controllers that fail
- A controller that ends without answering a tick, writes a bad line or goes over a limit ends the run, and none of that tick's offers or withdrawals count. If several fail in one tick, the first in the bus file is named.
- A line, with its LF or CR LF, may be 1,024 bytes longer than the longest name and payload that its controller can offer.
- A controller that closes its input hears nothing more, which isn't a failure in itself.
- In the answer to `stop`, `done` is optional, and nothing may follow it. That answer may take a second more than `--timeout`.
- If a controller can't start, those that have started are killed at once. If the run stops early for another reason, they get SIGTERM, and SIGKILL a second later.

### Launchers and helpers
- A controller is over once its command has failed, or has exited with 0 and `stop` has come or its output has ended. What it left running then has a second to finish an answer, or the rest of `--timeout` if that's less, and is killed with a warning. A line that the kill leaves unfinished is dropped.
- If a launcher exits with a failing code, and what it left keeps answering, the run fails at `stop`.
- If a command exits with 0 and leaves a helper that holds its output but doesn't answer, the run waits for all of `--timeout`, and the error names both the exit and the silence.

### Signals and the terminal
- A second Ctrl-C ends the program at once.
- A pause of the whole run, as by Ctrl-Z, uses up at most a twentieth of `--timeout`, however long it is.
- If the terminal stops any of a controller's processes, the run fails once an answer has been awaited for a tenth of a second. A stop for another reason, as by SIGSTOP or a debugger, only counts against `--timeout`.
- If standard error is a terminal with `tostop` set when the run starts, the controllers' is a pipe, which is copied to it. Writing to /dev/tty then counts as using the terminal.
