# Notes

## Open questions
- Should a launcher that exits with a code other than 0 end the run at once? If what it left running keeps answering, the run goes on and fails at `stop`, since stopping sooner would let the computer's speed choose the tick.

## Rules that must always hold
1. Whenever the wire is free, the highest-priority waiting message goes next, at once, including one that was offered at that very microsecond.
2. A transmission is never interrupted, and what it carries doesn't change on the way.
3. The computer's own scheduling never changes who wins, or anything else in the report.
4. Every offered message is counted exactly once: as delivered, overwritten, refused or still waiting. A withdrawn one counts as refused.
5. A controller never holds more messages than it has mailboxes, and is refused only when they're all full.
6. No missed deadline is hidden, and the parts of a miss add up to exactly its delay.
7. No controller or helper is left running after the run, however it ends.
8. Traffic is blamed for exactly the time in which the late offer had a mailbox or its sender had none free.
9. A stand-in offers each message exactly once for each time that it's due in the run, and otherwise only as a retry.
10. Time never passes while a stand-in has both a free mailbox and a refusal to retry, so its misses never say `no retry`.
11. An offer that's reported as withdrawn is never delivered, and the others keep their order and payloads.
12. A withdrawal never restarts a clock or merges waits. The withdrawn offer keeps its own clock, blame and counts.
13. Nothing that's written after `stop` changes the number of misses.
14. The computer's speed never decides whether a controller that exits early fails the run.

## Other rules
- Ticks come at 0, `tick_us` and so on, up to but not including the end of the run. The wire runs between them, to the microsecond.
- Within one microsecond, a delivery comes first and frees its mailbox. Then come the offers, in the bus file's order of controllers, whether they run or stand in. Then the wire is given out.
- A controller's offers and withdrawals take effect in the order that it wrote them. An urgent offer never evicts another message.
- An offer that's on the wire can't be withdrawn. One that would get the wire in that very microsecond still can.
- A delivery exactly at its deadline is on time. A message that's undelivered when the run ends is a miss once its deadline has been reached.
- A message that's on the wire when the run ends counts as still waiting.
- A wait counts as one miss, however many offers were overwritten, refused or withdrawn during it. A refusal or a withdrawal that's retried in time isn't a miss, and one that's never retried is.
- A message's waits stay in the order in which they began, also among the misses at the run's end.
- A miss's parts are listed longest first. In a tie, the most urgent message comes first, and the "no retry" line last.
- A frame counts once in a miss, even if withdrawals split its blamed time into several parts.
- The "crowded out by" line names the three largest rivals. It adds up the blamed time of all of a message's misses, so traffic that delayed two of its offers counts twice. It's left out if no other message was blamed.
- Offers that a controller makes in its answer to `stop` are counted, but never sent. `done` is optional there.
- A controller that ends without answering a tick, writes a bad line or goes over a limit ends the run, and none of that tick's offers or withdrawals count, nor do stand-ins make any in it. If several fail in one tick, the first in the bus file is named.
- A pause of the whole run, as by Ctrl-Z, uses up at most a twentieth of `--timeout`, however long it is.
- A line, with its LF or CR LF, may be 1,024 bytes longer than the longest name and payload that its controller can offer.
- A sender receives its own message only if it subscribes to it.
- When a run stops early, controllers get SIGTERM, and SIGKILL a second later. Processes that they started end with them.
- If a controller can't start, those that have started are killed at once, with no SIGTERM.
- A controller that closes its input hears nothing more, which isn't a failure in itself.
- A controller is over once its command has failed, or has exited with 0 and `stop` has come or its output has ended. What it left running then has a second, or the rest of `--timeout` if that's less, and is killed with a warning. A line that the kill leaves unfinished is dropped. The answer to `stop` may take a second more than `--timeout`.
- If a command exits with 0 and leaves a helper that holds its output but doesn't answer, the run waits for all of `--timeout`, and the error names both the exit and the silence.
- If the terminal stops any of a controller's processes, the run fails once an answer has been awaited for a tenth of a second. A stop for another reason, as by SIGSTOP or a debugger, only counts against `--timeout`.
- If standard error is a terminal with `tostop` set when the run starts, the controllers' is a pipe, which is copied to it. Writing to /dev/tty then counts as using the terminal.
- After a signal, the report's reader has 5 seconds to take the rest of it. A second Ctrl-C ends the program at once.
- A run, a tick, a deadline, a transmission and each time in a schedule can each last at most 10^15 microseconds, which is about 31 years.
- A stand-in offers nothing at or after the run's end, not even a retry. `--max-offers` doesn't limit it.
- A stand-in's message that's due while it has a refusal to retry is offered once, and that serves for both.
- However long a tick is, a signal ends the run with a report. If stand-ins keep a tick very busy, the run may stop partway through it, and the report is that of a run which ends there.
- A bad schedule is refused even if its sender runs, and so would ignore it.
- `--only` may be given more than once, and its names add up. An empty name is an unknown one.
- A `command` or a part of a schedule can be left out, but can't be `null`. An empty `payload` has no bytes.
