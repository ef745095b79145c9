// Gathers each message's delays over a run.
import ./bus { Bus, Event, delays_in }
import ./delays { Delay }
import ./network { MessageId, Network }
import ./report
import ./summary { Record }

// How much is printed as the run goes on.
pub data Detail { shows_misses: Bool = true, shows_events: Bool = false }

pub type Findings { pub readonly network: Network, detail: Detail, records: List<Record> }
  claim @records.size == @network.messages.size

// Whether each message's record has its deliveries among these events, and nothing else.
pub spec fn Findings.has_seen(self, events: [Event]) -> Bool {
  every id, record in @records { record.delays == delays_in(events, id) }
}

pub fn Findings.new(network: Network, detail: Detail) -> Findings {
  Findings { network, detail, records: List.filled(network.messages.size, Record()) }
}

// Takes in these events, and returns what to print about them.
pub fn Findings.observe(edit self, events: [Event]) -> Text {
  claim every id, record in @records {
    record.delays == (old @records)[id].delays + delays_in(events, id)
  }

  var text = ""
  for event in events {
    if @detail.shows_events { text.add(report.trace_line(@network, event)) }
    if event.kind is :delivered(delay) { text.add(@add(event.message, delay)) }
  }

  text
}

// Takes in the waits that are open at the end of the run, and returns the rest of the report. A
// message that never got the wire would otherwise have no delay at all.
pub fn Findings.conclude(edit self, bus: Bus) -> Text {
  proved require bus.follows(@network) and @has_seen(bus.history)

  claim @has_miss() == bus.has_miss()

  var text = ""
  for id in 0..bus.outboxes.size {
    invariant every other, record in @records {
      if other < id {
        record.is_complete(bus, other)
      } else {
        record.delays == delays_in(bus.history, other)
      }
    }

    text.add(@add_open_delays(bus, id))
  }

  if @detail.shows_events or (@detail.shows_misses and @has_miss()) { text.add("\n") }
  text + summary.summarize(bus, @records, @network.controllers)
}

fn Findings.add_open_delays(edit self, bus: Bus, id: MessageId) -> Text {
  proved require id < @records.size and @records[id].delays == delays_in(bus.history, id)

  claim @records[id].is_complete(bus, id)
  claim every other, record in @records { other == id or identical(record, (old @records)[other]) }

  open = bus.open_delays(id)
  var text = ""
  for delay in open { text.add(@add(id, delay)) }

  // The record goes by what each delay says of itself, and the bus by its clock and the deadline.
  spec outbox = bus.outboxes[id]
  spec delivered = delays_in(bus.history, id)
  prove @records[id].delays == delivered + open
  prove open.map(delay => delay.length) == outbox.wait_starts().map(since => bus.meter.now - since)
  prove delivered.count(delay => delay.miss is not none)
    == delivered.count(delay => delay.length > outbox.message.deadline)
  prove @records[id].delays.map(delay => delay.length) == bus.wait_lengths(id)
  text
}

pub fn Findings.has_miss(self) -> Bool { @records.any(record => record.missed > 0) }

fn Findings.add(edit self, id: MessageId, delay: Delay) -> Text {
  claim @records[id].delays == (old @records)[id].delays + [delay]
  claim every other, record in @records { other == id or identical(record, (old @records)[other]) }

  @records[id].add(id, delay)
  miss = delay.miss else return ""
  if @detail.shows_misses { report.explain_miss(@network, id, delay, miss) } else { "" }
}
