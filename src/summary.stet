// The table that ends the report.
import unicode { Align }
import ./bus { Bus }
import ./delays { Delay }
import ./network { Controller, MessageId }
import ./outbox { Outbox }
import ./report { ms }

// The summary names this many of a late message's rivals. Each miss's own explanation has them all.
const rivals_shown = 3

// `is_open` means that the wait hadn't ended, so the real delay is longer.
data Worst { length: Int, is_open: Bool }

// One message's delays.
pub type Record {
  worst: Worst? = none,
  pub readonly missed: Int = 0,
  rivals: Map<MessageId, i128> = Map(),  // The time that its misses blame on each other message.
  pub readonly delays: ProofOnly<List<Delay>> = proof_only([]),
}
  claim @missed == @delays.count(delay => delay.miss is not none)
  claim is_longest(@worst, @delays.map(delay => delay.length))

spec fn is_longest(worst: Worst?, lengths: [Int]) -> Bool {
  longest = worst?.length else return lengths.size == 0
  lengths.has(longest) and every length in lengths { length <= longest }
}

// Whether it has every deadline that this message missed on the bus, and its longest wait.
pub spec fn Record.is_complete(self, bus: Bus, id: Int) -> Bool {
  @missed == bus.misses(id) and is_longest(@worst, bus.wait_lengths(id))
}

pub fn Record.new() -> Record { Record {} }

pub fn Record.add(edit self, own_id: MessageId, delay: Delay) {
  claim @worst?.length == max(delay.length, (old @worst)?.length else delay.length)
  claim @missed == old @missed + (if delay.miss is none { 0 } else { 1 })

  @delays = proof_only(@delays + [delay])
  is_open = not delay.is_delivered
  if not (@worst is some(worst) and (worst.length, worst.is_open) >= (delay.length, is_open)) {
    @worst = Worst { length: delay.length, is_open }
  }

  miss = delay.miss else return
  @missed += 1
  for id, share in miss.traffic.shares {
    if id != own_id and share.time > 0 { @rivals.get_or_insert(id, 0) += share.time }
  }
}

pub fn summarize(bus: Bus, records: [Record], controllers: [Controller]) -> Text {
  proved require records.size == bus.outboxes.size
  proved require every id, record in records { record.is_complete(bus, id) }

  var rows: List<List<Text>> = [
    [
      "message", "priority", "offered", "delivered", "overwritten", "refused", "waiting",
      "deadline", "worst delay", "missed",
    ],
  ]
  var crowding = ""
  for id, outbox in bus.outboxes {
    rows.push(row(outbox, records[id]))
    if not records[id].rivals.is_empty() {
      crowding.add("{outbox.message.name} was crowded out by {rival_list(bus, records[id])}\n")
    }
  }

  alignments =
    List.filled_by(rows[0].size, column => if column == 0 { Align.left } else { Align.right })
  var text = unicode.format_table(rows, alignments)
  if not crowding.is_empty() { text.add("\n{crowding}") }

  text.add("\n")
  stand_ins = controllers.filter(each => each.is_stand_in()).map(each => "{each.name}")
  if not stand_ins.is_empty() { text.add("Stand-ins: {stand_ins.join(", ")}\n") }

  missed = records.sum(record => record.missed)
  now = bus.meter.now
  text.add("{missed.with_noun("deadline")} missed in {ms(now)}.")
  if now > 0 {
    percent_busy = 100.0 * F64(now - bus.meter.idle) / F64(now)
    text.add(" The wire was busy {percent_busy.to_fixed(1)}% of the time.")
  }

  text + "\n"
}

fn row(outbox: Outbox, record: Record) -> List<Text> {
  worst_delay: Text = match record.worst {
    some(worst) => if worst.is_open { ">{ms(worst.length)}" } else { ms(worst.length) }
    none => "-"
  }

  counts = outbox.counts
  [
    outbox.message.name,
    "{outbox.message.priority}",
    "{counts.offered}",
    "{counts.delivered}",
    "{counts.overwritten}",
    "{counts.refused}",
    "{outbox.waiting()}",
    ms(outbox.message.deadline),
    worst_delay,
    "{record.missed}",
  ]
}

// The largest are first. In a tie that's the lower id, which is the more urgent.
fn rival_list(bus: Bus, record: Record) -> Text {
  rivals = record.rivals.entry_list().sorted_by(rival => (-rival.value, rival.key))
  named = rivals.first_items(rivals_shown)
    .map(rival => "{bus.outboxes[rival.key].message.name} ({ms(rival.value)})")
  others = rivals.size - named.size
  if others == 0 { named.join(", ") } else { "{named.join(", ")} and {others} more" }
}
