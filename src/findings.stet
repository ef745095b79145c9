// Gathers each message's delays over a run.
import ./bus { Bus, Event }
import ./delays { Delay }
import ./network { MessageId, Network }
import ./report
import ./summary { Record }

// How much is printed as the run goes on.
pub data Detail { shows_misses: Bool = true, shows_events: Bool = false }

pub type Findings { network: Network, detail: Detail, records: List<Record> }

pub fn Findings.new(network: Network, detail: Detail) -> Findings {
  Findings { network, detail, records: List.filled(network.messages.size, Record()) }
}

// Takes in these events, and returns what to print about them.
pub fn Findings.observe(edit self, events: [Event]) -> Text {
  var text = ""
  for event in events {
    if @detail.shows_events { text.add(report.trace_line(@network, event)) }
    if event.kind is :delivered(delay) { text.add(@add(event.message, delay)) }
  }

  text
}

// Takes in the waits that are open at the end of the run, and returns the rest of the report. A
// message that never got the wire would otherwise have no delay at all.
pub fn Findings.conclude(edit self, bus: Bus) -> Text {
  var text = ""
  for id in 0..bus.outboxes.size {
    for delay in bus.open_delays(id) { text.add(@add(id, delay)) }
  }

  if @detail.shows_events or (@detail.shows_misses and @missed() > 0) { text.add("\n") }
  text + summary.summarize(bus, @records)
}

pub fn Findings.missed(self) -> Int { @records.sum(record => record.missed) }

fn Findings.add(edit self, id: MessageId, delay: Delay) -> Text {
  @records[id].add(id, delay)
  miss = delay.miss else return ""
  if @detail.shows_misses { report.explain_miss(@network, id, delay, miss) } else { "" }
}
