// Compares the bus with a slow model, which moves one microsecond at a time and forgets nothing.
import random
import ./bus { Bus, Offer }
import ./delays { Holder, Losses, Miss }
import ./meter { Share, Traffic }
import ./network { Message, Network, Timing }
import ./samples

pub type Fate = waiting | sending | delivered | overwritten | refused | withdrawn

pub data Entry {
  message: Size,
  at: Int,
  payload: List<u8>,
  fate: Fate,
  holders: List<Holder>,  // What its sender's mailboxes held when it was offered.
  wait: Size,             // The position of the entry that began its wait.
  lost_at: Int? = none,   // When it was overwritten or withdrawn.
}

// One microsecond: the entry that was on the wire, and which controllers had no mailbox free.
pub data Instant { sending: Size?, is_full: List<Bool> }

// `verb` is the word that --trace has for it.
pub data Happening { at: Int, verb: Text, message: Size, payload: List<u8> }

pub data Model {
  network: Network,
  entries: List<Entry> = [],
  history: List<Instant> = [],
  remaining: Int = 0,
  deliveries: List<Delivery> = [],
  log: List<Happening> = [],
}

pub data Delivery { message: Int, payload: List<u8>, since: Int, at: Int, miss: Miss? }

fn Model.is_full(self, sender: Int) -> Bool {
  held = @entries.count(
    entry => @network.messages[entry.message].sender == sender and entry.fate is :waiting | :sending
  )
  held >= @network.controllers[sender].mailboxes
}

fn Model.holders(self, sender: Int) -> List<Holder> {
  var holders = List<Holder>()
  for id, message in @network.messages {
    mailboxes = @entries.count(entry => entry.message == id and entry.fate is :waiting | :sending)
    if message.sender == sender and mailboxes > 0 {
      holders.push(Holder { message: id, mailboxes })
    }
  }

  holders
}

pub fn Model.offer(edit self, message: Size, payload: List<u8>) {
  messages = @network.messages
  var verb: Text = "accepted"
  homeless =
    @waits(message).filter(wait => not wait.any(entry => entry.fate is :waiting | :sending))
  var joined = if homeless.is_empty() { @entries.size } else { homeless[0][0].wait }
  if not messages[message].is_queued {
    for edit entry in @entries {
      if entry.message == message and entry.fate is :waiting {
        entry.fate = :overwritten
        entry.lost_at = @history.size
        verb = "overwrote"
        joined = entry.wait
      }
    }
  }

  fate: Fate = if @is_full(messages[message].sender) { :refused } else { :waiting }
  holders = @holders(messages[message].sender)
  @entries.push(Entry { message, at: @history.size, payload, fate, holders, wait: joined })
  if fate is :refused { verb = "refused" }
  @note(verb, @entries[@entries.size - 1])
}

pub fn Model.withdraw(edit self, message: Size) {
  newest = @entries.find_last_where(entry => entry.message == message and entry.fate is :waiting)
    else return
  @entries[newest].fate = :withdrawn
  @entries[newest].lost_at = @history.size
  @note("withdrawn", @entries[newest])
}

fn Model.is_due(self, message: Message) -> Bool {
  now = @history.size
  match message.schedule?.recurrence {
    some(:periodic(first, interval)) => now >= first and (now - first) % interval == 0
    some(:triggered(trigger, lag)) =>
      @deliveries.any(delivery => delivery.message == trigger and delivery.at + lag == now)
    none => false
  }
}

// Makes this microsecond's offers of a controller, if it's a stand-in.
pub fn Model.stand_in(edit self, controller: Size) {
  if @network.controllers[controller].command is not none { return }

  for id in 0..@network.messages.size {
    message = @network.messages[id]
    if message.sender != controller { continue }
    schedule = message.schedule else continue
    was_refused = @entries.last_where(entry => entry.message == id)?.fate == Fate.refused
    if @is_due(message) or (was_refused and not @is_full(controller)) {
      @offer(id, schedule.payload)
    }
  }
}

fn Model.note(edit self, verb: Str, entry: Entry) {
  @log.push(Happening { at: @history.size, verb, message: entry.message, payload: entry.payload })
}

pub fn Model.pass_microsecond(edit self) {
  if @remaining == 0 { @arbitrate() }
  instant = Instant {
    sending: @entries.find_where(entry => entry.fate is :sending),
    is_full: List.filled_by(@network.controllers.size, id => @is_full(id)),
  }

  @history.push(instant)
  sending = instant.sending else return
  message = @entries[sending].message
  @remaining -= 1
  if @remaining > 0 { return }

  at = @history.size
  @entries[sending].fate = :delivered
  @note("delivered", @entries[sending])
  wait = @entries.filter(entry => entry.wait == @entries[sending].wait)
  since = wait[0].at
  miss = if at - since > @network.messages[message].deadline { @miss(wait) } else { none }
  @deliveries.push(Delivery { message, payload: @entries[sending].payload, since, at, miss })
}

fn Model.arbitrate(edit self) {
  rivals = @entries.filter(entry => entry.fate is :waiting)
  best = rivals.min_by(entry => @network.messages[entry.message].priority) else return
  @entries[@entries.find(best) else panic("it came from this list")].fate = :sending
  @note("started", best)
  @remaining = @network.timing.frame_us + @network.timing.byte_us * best.payload.size
}

// The offers in each of a message's waits that haven't ended, in the order that those began.
fn Model.waits(self, message: Int) -> List<List<Entry>> {
  var waits = List<List<Entry>>()
  for position, first in @entries {
    if first.message != message or first.wait != position { continue }
    wait = @entries.filter(entry => entry.wait == position)
    if not wait.any(entry => entry.fate is :delivered) { waits.push(wait) }
  }

  waits
}

fn Model.miss(self, wait: [Entry]) -> Miss {
  refusals = wait.filter(entry => entry.fate is :refused)
  losses = Losses {
    overwritten: wait.count(entry => entry.fate is :overwritten),
    refused: refusals.size,
    withdrawn: wait.count(entry => entry.fate is :withdrawn),
    holders: refusals.first()?.holders else [],
  }

  Miss { losses, traffic: @blame(wait) }
}

// Traffic is blamed for exactly the time in which the wait had a mailbox or its sender had none
// free.
fn Model.blame(self, wait: [Entry]) -> Traffic {
  sender = @network.messages[wait[0].message].sender
  var traffic = Traffic { unblamed: 0, shares: List.filled(@network.messages.size, Share {}) }
  var frames = Set<Int>()
  for time in wait[0].at..@history.size {
    has_mailbox = wait.any(
      entry => entry.at <= time < (entry.lost_at else @history.size) and entry.fate is not :refused
    )
    if has_mailbox or @history[time].is_full[sender] {
      frame = @history[time].sending else panic("the wire is busy while any mailbox is in use")
      edit share = traffic.shares[@entries[frame].message]
      share.time += 1
      if frames.add(frame) { share.frames += 1 }
    } else {
      traffic.unblamed += 1
    }
  }

  traffic
}

// When each open wait began, and its miss if the run ended now.
pub fn Model.open_delays(self, message: Int) -> List<(Int, Miss?)> {
  @waits(message).map(wait => {
    is_late = @history.size - wait[0].at >= @network.messages[message].deadline
    (wait[0].at, if is_late { @miss(wait) } else { none })
  })
}

type Few = Int where 0 <= it <= 3
type Step = offer(message: Few, bytes: Few) | withdraw(message: Few) | run(Few)
data Kind { priority: u8, is_rear: Bool, is_queued: Bool, slack: Few }

fn tiny_network(kinds: [Kind; 4], mailboxes: [Few; 2]) -> Network {
  messages = List.filled_by(4, id => Message {
    ..samples.message(
      "m{id}",
      Int(kinds[id].priority) * 4 + id,
      if kinds[id].is_rear { 1 } else { 0 },
    ),
    is_queued: kinds[id].is_queued,
    deadline: 1 + 2 * kinds[id].slack,
  })

  var network = samples.network_of(messages.sorted_by(message => message.priority))
  network.timing = Timing { tick_us: 1, frame_us: 1, byte_us: 1 }
  for id, count in mailboxes { network.controllers[id].mailboxes = count + 1 }
  network
}

fn expect_agreement(network: Network, steps: [Step]) {
  var bus = Bus(network), model = Model { network }, deliveries = List<Delivery>()
  for serial, step in steps {
    match step {
      :offer(message, bytes) => {
        payload = List.filled(bytes, u8.wrap(serial))
        _ = bus.offer(Offer { message, payload })
        model.offer(message, payload)
      }
      :withdraw(message) => {
        _ = bus.withdraw(message)
        model.withdraw(message)
      }
      :run(time) => {
        for _ in 0..time { model.pass_microsecond() }
        while bus.step(model.history.size) is some(event) {
          :delivered(delay) = event.kind else continue
          deliveries.push(Delivery {
            message: event.message,
            payload: event.payload,
            since: delay.since,
            at: event.at,
            miss: delay.miss,
          })
        }
      }
    }

    // A run can end after any step.
    for id in 0..bus.outboxes.size {
      expect bus.open_delays(id).map(delay => (delay.since, delay.miss)) == model.open_delays(id)
    }
  }

  expect deliveries == model.deliveries
  for id, outbox in bus.outboxes {
    entries = model.entries.filter(entry => entry.message == id)
    expect outbox.counts.offered == entries.size
    expect outbox.counts.delivered == entries.count(entry => entry.fate is :delivered)
    expect outbox.counts.overwritten == entries.count(entry => entry.fate is :overwritten)
    expect outbox.counts.refused == entries.count(entry => entry.fate is :refused | :withdrawn)
    expect outbox.waiting() == entries.count(entry => entry.fate is :waiting | :sending)
  }
}

test "the bus agrees with the model" (kinds: [Kind; 4], mailboxes: [Few; 2], steps: List<Step>) {
  expect_agreement(tiny_network(kinds, mailboxes), steps)
}

test "they agree when mailboxes fill and empty during a frame" (kinds: [Kind; 4], seed: u32) {
  var rng = random.new(seed)
  var network = tiny_network(kinds, [rng.below(3), rng.below(3)])
  network.timing.frame_us = 2 + rng.below(6)
  steps = List.filled_by(80, _ => match rng.below(7) {
    0..=2 => Step.offer(rng.below(4), rng.below(2))
    3..=4 => Step.withdraw(rng.below(4))
    else => Step.run(1 + rng.below(2))
  })

  expect_agreement(network, steps)
}
