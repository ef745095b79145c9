// Compares the bus with a slow model, which moves one microsecond at a time and forgets nothing.
import ./bus { Bus, Offer }
import ./delays { Delay }
import ./network { Message, Network, Timing }
import ./samples

type Fate = waiting | sending | delivered | overwritten | refused

// `served_at` is when this offer was delivered, or else the one that took its place.
data Entry { message: Size, at: Int, payload: List<u8>, fate: Fate, served_at: Int? = none }

data Model {
  network: Network,
  entries: List<Entry> = [],
  history: List<Int?> = [],  // The message on the wire in each microsecond so far.
  remaining: Int = 0,
  deliveries: List<Delivery> = [],
}

// `blame` has each message's time on the wire during the delay, if the deadline was missed.
data Delivery { message: Int, payload: List<u8>, since: Int, at: Int, blame: List<Int>? }

fn Model.offer(edit self, message: Size, payload: List<u8>) {
  messages = @network.messages
  if not messages[message].is_queued {
    for edit entry in @entries {
      if entry.message == message and entry.fate is :waiting { entry.fate = :overwritten }
    }
  }

  sender = messages[message].sender
  held = @entries.count(
    entry => messages[entry.message].sender == sender and entry.fate is :waiting | :sending
  )
  fate: Fate = if held < @network.controllers[sender].mailboxes { :waiting } else { :refused }
  @entries.push(Entry { message, at: @history.size, payload, fate })
}

fn Model.pass_microsecond(edit self) {
  if @remaining == 0 { @arbitrate() }
  sending = @entries.find_where(entry => entry.fate is :sending) else return @history.push(none)
  message = @entries[sending].message
  @history.push(message)
  @remaining -= 1
  if @remaining > 0 { return }

  at = @history.size
  @entries[sending].fate = :delivered
  var since = at
  for edit entry in @entries[..sending + 1] {
    if entry.message == message and entry.served_at is none {
      entry.served_at = at
      since = min(since, entry.at)
    }
  }

  blame = if at - since > @network.messages[message].deadline { @times_since(since) } else { none }
  @deliveries.push(Delivery { message, payload: @entries[sending].payload, since, at, blame })
}

fn Model.arbitrate(edit self) {
  rivals = @entries.filter(entry => entry.fate is :waiting)
  best = rivals.min_by(entry => @network.messages[entry.message].priority) else return
  @entries[@entries.find(best) else panic("it came from this list")].fate = :sending
  @remaining = @network.timing.frame_us + @network.timing.byte_us * best.payload.size
}

fn Model.times_since(self, since: Int) -> List<Int> {
  List.filled_by(@network.messages.size, id => @history[since..].count(carried => carried == id))
}

fn blame_of(delay: Delay) -> List<Int>? {
  delay.miss.map(miss => miss.traffic.shares.map(share => share.time))
}

type Few = Int where 0 <= it <= 3
type Step = offer(message: Few, bytes: Few) | run(Few)
data Kind { priority: u8, is_rear: Bool, is_queued: Bool, slack: Few }

fn tiny_network(kinds: [Kind; 4], mailboxes: [Few; 2]) -> Network {
  var network = samples.network_of(List.filled_by(4, id => Message {
    ..samples.message(
      "m{id}",
      Int(kinds[id].priority) * 4 + id,
      if kinds[id].is_rear { 1 } else { 0 },
    ),
    is_queued: kinds[id].is_queued,
    deadline: 1 + 2 * kinds[id].slack,
  }))

  network.timing = Timing { tick_us: 1, frame_us: 1, byte_us: 1 }
  for id, count in mailboxes { network.controllers[id].mailboxes = count + 1 }
  network
}

test "the bus agrees with the model" (kinds: [Kind; 4], mailboxes: [Few; 2], steps: List<Step>) {
  network = tiny_network(kinds, mailboxes)
  var bus = Bus(network), model = Model { network }, deliveries = List<Delivery>()
  for serial, step in steps {
    match step {
      :offer(message, bytes) => {
        payload = List.filled(bytes, u8.wrap(serial))
        _ = bus.offer(Offer { message, payload })
        model.offer(message, payload)
      }
      :run(time) => {
        for _ in 0..time { model.pass_microsecond() }
        while bus.step(model.history.size) is some(event) {
          :delivered(delay) = event.kind else continue
          deliveries.push(Delivery {
            message: event.message,
            payload: event.payload,
            since: delay.since,
            at: event.at,
            blame: blame_of(delay),
          })
        }
      }
    }
  }

  expect deliveries == model.deliveries
  for id, outbox in bus.outboxes {
    entries = model.entries.filter(entry => entry.message == id)
    expect outbox.counts.offered == entries.size
    expect outbox.counts.delivered == entries.count(entry => entry.fate is :delivered)
    expect outbox.counts.overwritten == entries.count(entry => entry.fate is :overwritten)
    expect outbox.counts.refused == entries.count(entry => entry.fate is :refused)
    expect outbox.waiting() == entries.count(entry => entry.fate is :waiting | :sending)
    expect outbox.open_delays(bus.meter).first()?.since
      == entries.first_where(entry => entry.served_at is none)?.at
  }
}
