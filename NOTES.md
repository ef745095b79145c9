# Notes

## Open questions
There are none.

## Rules that must always hold
1. Whenever the wire is free, the highest-priority waiting message goes next, at once, including one that was offered at that very microsecond.
2. A transmission is never interrupted, and what it carries doesn't change on the way.
3. The computer's own speed and scheduling never change who wins, anything else in the report, or whether a controller that exits early fails the run.
4. Every offered message is counted exactly once: as delivered, overwritten, refused or still waiting. A withdrawn one counts as refused.
5. A controller never holds more messages than it has mailboxes, and is refused only when they're all full.
6. No missed deadline is hidden, and nothing that's written after `stop` changes the number of misses.
7. The parts of a miss add up to exactly its delay. Traffic is blamed for exactly the time in which the late offer had a mailbox or its sender had none free.
8. An offer that's reported as withdrawn is never delivered, and the others keep their order and payloads. It keeps its own clock, blame and counts, so a withdrawal never restarts or merges waits.
9. A stand-in offers each message exactly once for each time that it's due in the run, and otherwise only as a retry.
10. Time never passes while a stand-in has both a free mailbox and a refusal to retry, so its misses never say `no retry`.
11. No controller or helper is left running after the run, however it ends.

## Other rules
### The bus
- Ticks come at 0, `tick_us` and so on, up to but not including the end of the run. The wire runs between them, to the microsecond.
- Within one microsecond, a delivery comes first and frees its mailbox. Then come the offers and withdrawals, in the bus file's order of controllers, whether they run or stand in. Then the wire is given out, so an offer that would get it can still be withdrawn.
- An urgent offer never evicts another message from a mailbox.
- An offer that doesn't overwrite, whether it's accepted or refused, joins its message's oldest wait that has no mailbox, or starts one if there's none. Payloads play no part in that.
- A `withdraw` with nothing to take back does nothing, and has no reply or trace.
- A sender receives its own message only if it subscribes to it.

### Stand-ins
- At each microsecond, a stand-in goes through its messages, most urgent first, and offers each at most once. So if one is due while it has a refusal to retry, one offer serves for both.
- A retry counts as another offer, and one that's accepted settles all of that message's earlier refusals. A stand-in never withdraws.
- Each delivery of the `after` message starts a lag, even if an earlier one is still running.
- A stand-in offers nothing at or after the run's end, or in a tick that fails. `--max-offers` doesn't limit it.
- A controller that runs ignores its messages' schedules, but a bad one is still refused.
- If no controller runs, `tick_us` changes neither the report nor the time that the run takes.

### The report
- A wait counts as one miss, however many offers were overwritten, refused or withdrawn during it.
- A message that's on the wire when the run ends counts as still waiting. So does an offer that gets a mailbox in the answer to `stop`.
- The misses that are open at the run's end are listed by message, most urgent first, and then in the order in which they began.
- A frame counts once in a miss if any part of it is blamed, even if withdrawals split that time into several parts.
- A miss with withdrawals ends with a line such as `withdrawn 2 times`. Its `refused` line tells only of real refusals.
- A miss's parts are listed longest first. In a tie, the most urgent message comes first, and the `no retry` line last.
- The "crowded out by" line names the three largest rivals, the more urgent first in a tie. It adds up the blamed time of all of a message's misses, so traffic that delayed two of its offers counts twice. It's left out if no other message was blamed.

### The bus file and the options
- A message may have `every_us`, which is at least 1, or `after`, but not both. `first_us`, `lag_us` and `payload` need their schedule.
- A `command` or a part of a schedule can be left out, but can't be `null`. An empty `payload` has no bytes.
- `--only` may be given more than once, and its names add up. It exits with 2 for a name that's empty or unknown, or whose controller has no command.

### Controllers that fail
- A controller that ends without answering a tick, writes a bad line or goes over a limit ends the run, and none of that tick's offers or withdrawals count. If several fail in one tick, the first in the bus file is named.
- A line is bad if it names a message that its controller doesn't send, lacks a name or has an extra word.
- A line, with its LF or CR LF, may be 1,024 bytes longer than the longest name and payload that its controller can offer.
- A controller that closes its input hears nothing more, which isn't a failure in itself.
- The answer to `stop` may have offers and withdrawals, which get no reply. Its `done` is optional, and nothing may follow it. That answer may take a second more than `--timeout`.
- If a controller can't start, those that have started are killed at once. If the run stops early for another reason, they get SIGTERM, and SIGKILL a second later.

### Launchers and helpers
- A controller is over once its command has failed, or has exited with 0 and `stop` has come or its output has ended. What it left running then has a second to finish an answer, or the rest of `--timeout` if that's less, and is killed with a warning. A line that the kill leaves unfinished is dropped.
- If a launcher exits with a failing code, the run fails with that code at the first tick that goes unanswered for a second. If what it left keeps answering, the run fails at `stop`.
- If a command exits with 0 and leaves a helper that holds its output but doesn't answer, the run waits for all of `--timeout`, and the error names both the exit and the silence.

### Signals and the terminal
- However long a tick is, a signal ends the run with a report. If stand-ins keep a tick very busy, the run may stop partway through it, and the report is that of a run which ends there.
- A second Ctrl-C ends the program at once.
- A pause of the whole run, as by Ctrl-Z, uses up at most a twentieth of `--timeout`, however long it is.
- Controllers run in the background, so that Ctrl-C goes to pretendbus. If the terminal stops any of their processes, the run fails once an answer has been awaited for a tenth of a second. A stop for another reason, as by SIGSTOP or a debugger, only counts against `--timeout`.
- If standard error is a terminal with `tostop` set when the run starts, the controllers' is a pipe, which is copied to it. Writing to /dev/tty then counts as using the terminal.
