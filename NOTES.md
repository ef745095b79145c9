# Notes

## Open questions
- **Does an overwritten or refused offer miss its deadline?** The spec doesn't say. If each offer had its own clock, a message that's starved for a second, but overwritten every 10 ms, would look punctual. So a lost offer leaves its clock running, and the next offer of that message inherits it. The delay is how long the subscribers went without the news. A refusal that's retried in time isn't a miss, and one that's never retried is.
- **Is a message that's on the wire when the run ends "still waiting"?** It's counted so, since nobody has received it and the spec has no fifth count.

## Rules that must always hold
1. Whenever the wire is free, the highest-priority waiting message goes next, at once.
2. A transmission is never interrupted, and what it carries doesn't change on the way.
3. The computer's own scheduling never changes who wins, or anything else in the report.
4. Every offered message is counted exactly once: as delivered, overwritten, refused or still waiting.
5. A controller never holds more messages than it has mailboxes, and is refused only when they're all full.
6. No missed deadline is hidden, and each microsecond of its delay is put down to what the wire was doing.
7. No controller is left running after the run, however it ends.
