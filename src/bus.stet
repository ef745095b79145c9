// The wire and the mailboxes, on a simulated clock. Nothing here can see the real one.
import ./delays { Delay, Holder }
import ./meter { Meter, Transmission }
import ./network { ControllerId, MailboxCount, MessageId, Network, Timing }
import ./outbox { Outbox, Payload, Room, Verdict }

pub data Offer { message: MessageId, payload: Payload }

// What a controller asks of the bus. Its answer to a tick is a list of these.
pub type Request = offer(Offer) | withdraw(MessageId)
pub data Event { at: Int, message: MessageId, kind: EventKind, payload: Payload }
pub type EventKind = offered(Verdict) | withdrawn | nothing_to_withdraw | started | delivered(Delay)

pub fn Request.message(self) -> MessageId {
  match self {
    :offer(offer) => offer.message
    :withdraw(message) => message
  }
}

// A controller's mailboxes.
data Sender {
  mailboxes: MailboxCount,
  held: Int = 0,
  meter: Meter,  // This is shown the wire's traffic only while all of them are held.
}

fn Sender.is_full(self) -> Bool { @held == @mailboxes }

// Times are in microseconds since the run began.
pub type Bus {
  timing: Timing,
  senders: List<Sender>,                // There's a sender for each controller,
  pub readonly outboxes: List<Outbox>,  // and an outbox for each message.
  pub readonly meter: Meter,            // This is shown all of the wire's traffic.
  wire: Transmission? = none,
  needs_settling: Bool = false,  // Whether an offer was withdrawn since the last delivery.
  pub readonly history: ProofOnly<List<Event>> = proof_only([]),  // Every event so far.
}
  // The outboxes are in the network's order, with the most urgent first.
  claim every later in 0..@outboxes.size {
    every earlier in 0..later {
      @outboxes[earlier].message.priority < @outboxes[later].message.priority
    }
  }
  // No controller holds more offers than it has mailboxes.
  claim every id, sender in @senders {
    sender.held == held_by(@outboxes, id) and sender.held <= sender.mailboxes
  }
  // All the meters keep the same time.
  claim every sender in @senders { sender.meter.now == @meter.now }
  // No wait begins in the future, so taking one over can't make an offer look more prompt.
  claim every outbox in @outboxes {
    every since in outbox.wait_starts() { since <= @meter.now }
  }
  // Only withdrawals leave a message more than one wait with no mailbox.
  claim every id, outbox in @outboxes {
    outbox.unplaced.size <= 1
      or any event in @history { event.message == id and event.kind is :withdrawn }
  }
  // A message's waits are in the order that they began.
  claim every outbox in @outboxes { is_oldest_first(outbox.wait_starts()) }
  // The wire carries one message at a time.
  claim every id, outbox in @outboxes {
    (outbox.on_wire is not none) == (@wire is some(current) and current.message == id)
  }
  claim if @wire is some(current) {
    current.message < @outboxes.size and @meter.now < current.ends
  }
  // A delivery was reported as a miss exactly if it was late.
  claim every id, outbox in @outboxes {
    every delay in delays_in(@history, id) {
      (delay.miss is not none) == (delay.length > outbox.message.deadline)
    }
  }
  // Each count is the number of times that it happened.
  claim every id, outbox in @outboxes {
    counts = outbox.counts
    counts.offered == @history.count(event => event.message == id and event.kind is :offered(_))
      and counts.delivered
        == @history.count(event => event.message == id and event.kind is :delivered(_))
      and counts.overwritten
        == @history.count(event => event.message == id and event.kind is :offered(:overwrote))
      and counts.refused == @history.count(
        event => event.message == id and event.kind is :offered(:refused) | :withdrawn
      )
  }
  // No offer that got a mailbox leaves it twice, as it would if it were withdrawn and delivered.
  claim every id, outbox in @outboxes {
    @history.count(event => event.message == id and event.kind is :offered(:accepted))
      == @history.count(event => event.message == id and event.kind is :withdrawn | :delivered(_))
        + outbox.payloads().size
  }

// Whether the bus has this network's timing, mailboxes and messages.
pub spec fn Bus.follows(self, network: Network) -> Bool {
  @timing == network.timing
    and @senders.size == network.controllers.size
    and @outboxes.size == network.messages.size
    and every id, sender in @senders { sender.mailboxes == network.controllers[id].mailboxes }
    and every id, outbox in @outboxes { outbox.message == network.messages[id] }
}

// The delay of each of a message's deliveries.
pub spec fn delays_in(events: [Event], id: Int) -> [Delay] {
  events.flat_map(event => if event.message == id and event.kind is :delivered(delay) {
    [delay]
  } else {
    []
  })
}

// How many deadlines a message has missed, if the run ends now.
pub spec fn Bus.misses(self, id: Int) -> Int {
  outbox = @outboxes.get(id) else return 0
  deadline = outbox.message.deadline
  delays_in(@history, id).count(delay => delay.length > deadline)
    + outbox.wait_starts().count(since => @meter.now - since >= deadline)
}

pub spec fn Bus.has_miss(self) -> Bool {
  any id in 0..@outboxes.size { @misses(id) > 0 }
}

// The length of each of a message's waits so far, whether or not it has ended.
pub spec fn Bus.wait_lengths(self, id: Int) -> [Int] {
  outbox = @outboxes.get(id) else return []
  delays_in(@history, id).map(delay => delay.length)
    + outbox.wait_starts().map(since => @meter.now - since)
}

spec fn is_oldest_first(starts: [Int]) -> Bool {
  every later in 0..starts.size {
    every earlier in 0..later { starts[earlier] <= starts[later] }
  }
}

spec fn held_by(outboxes: [Outbox], controller: Int) -> Int {
  outboxes.sum(outbox => if outbox.message.sender != controller {
    0
  } else {
    outbox.queue.size + (if outbox.on_wire is none { 0 } else { 1 })
  })
}

spec fn is_most_urgent(outboxes: [Outbox], id: Int) -> Bool {
  0 <= id < outboxes.size and outboxes[id].queue.size > 0 and every other in outboxes {
    if other.queue.size > 0 { outboxes[id].message.priority <= other.message.priority }
  }
}

spec fn is_quiet(outboxes: [Outbox]) -> Bool {
  every outbox in outboxes { outbox.queue.size == 0 }
}

// The time so far that's blamed on `rival` by one of a message's waits. The oldest is at position
// 0, and one that hasn't begun blames nothing.
spec fn Bus.blame(self, id: Int, position: Int, rival: Int) -> Int {
  outbox = @outboxes.get(id) else return 0
  outbox.blame(position, rival, @meter, @senders.get(outbox.message.sender)?.meter)
}

// Whether that wait has a mailbox, or its sender has none free.
spec fn Bus.is_held_up(self, outbox: Outbox, position: Int) -> Bool {
  in_mailboxes = outbox.queue.size + (if outbox.on_wire is none { 0 } else { 1 })
  sender = outbox.message.sender
  is_unplaced = in_mailboxes <= position < in_mailboxes + outbox.unplaced.size
  position < in_mailboxes
    or (is_unplaced and @senders.get(sender)?.mailboxes == held_by(@outboxes, sender))
}

// Whether this message has a refusal or a withdrawal to retry, and its sender has a mailbox free.
pub spec fn Bus.has_retry(self, id: Int) -> Bool {
  outbox = @outboxes.get(id) else return false
  sender = @senders.get(outbox.message.sender) else return false
  outbox.unplaced.size > 0 and sender.held < sender.mailboxes
}

// Whether the wire has yet to be given out in this microsecond.
pub spec fn Bus.is_taking_offers(self) -> Bool {
  every event in @history {
    event.at < @meter.now or (event.at == @meter.now and event.kind is not :started)
  }
}

pub fn Bus.new(network: Network) -> Bus {
  claim result.follows(network) and result.meter.now == 0 and result.history.size == 0
  claim every outbox in result.outboxes {
    outbox.payloads().size == 0 and outbox.wait_starts().size == 0
  }

  claim every id: Size, position: Size, rival: Size { result.blame(id, position, rival) == 0 }

  meter = Meter(network.messages.size)
  Bus {
    timing: network.timing,
    senders: network.controllers.map(controller => Sender {
      mailboxes: controller.mailboxes,
      meter,
    }),
    outboxes: network.messages.map(message => Outbox(message)),
    meter,
  }
}

// Takes an offer at the present time. It competes for the wire from the next `step`, so all the
// offers of a tick compete as equals.
pub fn Bus.offer(edit self, offer: Offer) -> Event uses nothing {
  require offer.message < @outboxes.size

  // No offer comes too late to compete for the wire in its own microsecond.
  proved require @is_taking_offers()

  claim every network: Network {
    if (old self).follows(network) { @follows(network) }
  }

  claim @history == old @history + [result]
  claim result.kind is :offered(_) and result.at == @meter.now
  claim result.message == offer.message and result.payload == offer.payload
  claim @wire == old @wire and @meter.now == old @meter.now
  claim @outboxes.size == old @outboxes.size
  claim every id, outbox in @outboxes {
    before = (old @outboxes)[id]
    outbox.message == before.message
      and outbox.on_wire == before.on_wire
      and outbox.counts.delivered == before.counts.delivered
      and outbox.counts.offered == before.counts.offered + (if id == offer.message { 1 } else { 0 })
  }

  // An offer is refused only if its sender's mailboxes are all full. Otherwise it's now waiting.
  claim if result.kind is :offered(:refused) {
    sender = @outboxes[offer.message].message.sender
    held_by(@outboxes, sender) == @senders[sender].mailboxes
  } else {
    @outboxes[offer.message].queue.last()?.payload == offer.payload
  }

  // Earlier offers keep their order and their payloads. Only the latest can be overwritten, and
  // never if its message is queued.
  claim every id, outbox in @outboxes {
    earlier = (old @outboxes)[id].payloads()
    if id != offer.message or result.kind is :offered(:refused) {
      outbox.payloads() == earlier
    } else if result.kind is :offered(:accepted) {
      outbox.payloads() == earlier + [offer.payload]
    } else {
      not outbox.message.is_queued
        and earlier.size > 0
        and outbox.payloads() == earlier.with_item_at(earlier.size - 1, offer.payload)
    }
  }

  // An offer begins a wait now, unless it takes over that of one which was overwritten, refused or
  // withdrawn. No wait is ended or restarted.
  claim every id, outbox in @outboxes {
    before = (old @outboxes)[id]
    takes_over = result.kind is :offered(:overwrote) or before.unplaced.size > 0
    if id == offer.message and not takes_over {
      outbox.wait_starts() == before.wait_starts() + [@meter.now]
    } else {
      outbox.wait_starts() == before.wait_starts()
    }
  }

  // It neither hides a miss nor makes one.
  claim every id: Size { @misses(id) == (old self).misses(id) }

  // An offer frees no mailbox. It leaves its message nothing to retry, unless withdrawals had left
  // that several waits with no mailbox.
  claim every id: Size {
    if @has_retry(id) {
      (old self).has_retry(id) and (id != offer.message or (old @outboxes)[id].unplaced.size > 1)
    }
  }

  // A new wait begins with no blame, and one that's taken over keeps what it had.
  claim every id: Size, position: Size, rival: Size {
    @blame(id, position, rival) == (old self).blame(id, position, rival)
  }

  sender = @outboxes[offer.message].message.sender
  room = @room(sender)
  verdict = @outboxes[offer.message].offer(offer.payload, room, @meter, @senders[sender].meter)
  if verdict is :accepted { @senders[sender].held += 1 }
  event = Event {
    at: @meter.now,
    message: offer.message,
    kind: :offered(verdict),
    payload: offer.payload,
  }

  @history = proof_only(@history + [event])
  event
}

// Takes a message's newest offer out of its mailbox, unless it's on the wire or there's none.
pub fn Bus.withdraw(edit self, message: MessageId) -> Event uses nothing {
  require message < @outboxes.size

  claim every network: Network {
    if (old self).follows(network) { @follows(network) }
  }

  claim @history == old @history + [result]
  claim result.message == message and result.at == @meter.now
  claim @wire == old @wire and @meter.now == old @meter.now
  claim @outboxes.size == old @outboxes.size

  // Any offer that hasn't reached the wire can be taken back, and one that has is left alone.
  claim if (old @outboxes)[message].queue.size > 0 {
    result.kind is :withdrawn
  } else {
    result.kind is :nothing_to_withdraw
      and identical(@outboxes, old @outboxes)
      and identical(@senders, old @senders)
  }

  claim every id, outbox in @outboxes {
    before = (old @outboxes)[id]
    outbox.message == before.message and outbox.on_wire == before.on_wire
  }

  // The offer that's reported is the newest, and it's gone from those that `step` can deliver. The
  // others keep their order and their payloads.
  claim every id, outbox in @outboxes {
    earlier = (old @outboxes)[id].payloads()
    if id == message and result.kind is :withdrawn {
      earlier == outbox.payloads() + [result.payload]
    } else {
      earlier == outbox.payloads()
    }
  }

  // It neither hides a miss nor makes one.
  claim every id: Size { @misses(id) == (old self).misses(id) }

  // Every wait goes on, with its own clock and in its own place.
  claim every id, outbox in @outboxes { outbox.wait_starts() == (old @outboxes)[id].wait_starts() }

  // Its mailbox is free at once, and no other controller gains one.
  claim if result.kind is :withdrawn { @has_retry(message) }
  claim every id, outbox in @outboxes {
    outbox.message.sender == @outboxes[message].message.sender
      or @has_retry(id) == (old self).has_retry(id)
  }

  // Each wait that goes on keeps the blame that it had.
  claim every id, outbox in @outboxes {
    every position in 0..outbox.wait_starts().size {
      every rival: Size {
        @blame(id, position, rival) == (old self).blame(id, position, rival)
      }
    }
  }

  sender = @outboxes[message].message.sender
  var event = Event { at: @meter.now, message, kind: :nothing_to_withdraw, payload: [] }
  if @outboxes[message].withdraw(@meter, @senders[sender].meter) is some(payload) {
    @senders[sender].held -= 1
    @needs_settling = true
    event.kind = :withdrawn
    event.payload = payload
  }

  @history = proof_only(@history + [event])
  event
}

// Nothing calls this. It's here for its claim, which is about two calls.
pub fn offering_again_keeps_clock(take bus: Bus, offer: Offer) -> ProofOnly<Bool> {
  require offer.message < bus.outboxes.size

  proved require bus.is_taking_offers()

  // An offer that's withdrawn and made again is back in a mailbox, on the clock that it had.
  claim result

  newest = bus.outboxes[offer.message].queue.last() else return proof_only(true)
  since = newest.wait.since
  _ = bus.withdraw(offer.message)
  _ = bus.offer(offer)
  proof_only(bus.outboxes[offer.message].queue.last()?.wait.since == since)
}

pub fn Bus.can_retry(self, message: MessageId) -> Bool {
  claim result == @has_retry(message)

  outbox = @outboxes[message]
  not outbox.unplaced.is_empty() and not @senders[outbox.message.sender].is_full()
}

fn Bus.room(self, controller: ControllerId) -> Room {
  claim (result is :free) == (held_by(@outboxes, controller) < @senders[controller].mailboxes)

  if not @senders[controller].is_full() { return :free }

  var holders = List<Holder>()
  for id, outbox in @outboxes {
    if outbox.message.sender == controller and outbox.waiting() > 0 {
      holders.push(Holder { message: id, mailboxes: outbox.waiting() })
    }
  }

  :full(holders)
}

// Runs the wire to its next event, or returns none once the clock has reached `until`. Nothing
// starts at `until` itself, since the offers of that moment haven't been made yet.
pub fn Bus.step(edit self, until: Int) -> Event? uses nothing {
  require @meter.now <= until

  claim old @meter.now <= @meter.now <= until
  claim if result is none { @meter.now == until }
  claim every network: Network {
    if (old self).follows(network) { @follows(network) }
  }

  claim if result is some(event) {
    @history == old @history + [event]
      and event.kind is :started | :delivered(_)
      and event.at == @meter.now
  } else {
    @history == old @history
  }

  // Whenever the wire is free, the most urgent waiting message goes next, at once.
  claim if old @wire is none and old @meter.now < until and not is_quiet(old @outboxes) {
    @meter.now == old @meter.now
      and @wire is some(next)
      and is_most_urgent(old @outboxes, next.message)
      and @outboxes[next.message].on_wire is some(sent)
      and sent == (old @outboxes)[next.message].queue[0]
      and next.ends == @meter.now + @timing.frame_us + @timing.byte_us * sent.payload.size
  }

  // Only a delivery frees a mailbox.
  claim if result?.kind is not some(:delivered(_)) {
    every id: Size { @has_retry(id) == (old self).has_retry(id) }
  }

  // A transmission takes time, and the clock stands still as one starts.
  claim if result is some(event) {
    if event.kind is :started {
      old @meter.now == @meter.now < until
    } else {
      old @meter.now < @meter.now
    }
  }

  // Nothing gets ahead of the next tick's offers.
  claim if old @wire is none and @meter.now == until { @wire is none }

  // The wire loses nothing, and counts a delivery only when it reports one.
  claim every id, outbox in @outboxes {
    before = (old @outboxes)[id]
    is_delivered = result is some(event) and event.message == id and event.kind is :delivered(_)
    outbox.message == before.message
      and outbox.counts.offered == before.counts.offered
      and outbox.counts.overwritten == before.counts.overwritten
      and outbox.counts.refused == before.counts.refused
      and outbox.counts.delivered == before.counts.delivered + (if is_delivered { 1 } else { 0 })
  }

  // A transmission is never interrupted. It goes on, or is delivered at its time as it was sent.
  claim if old @wire is some(current) {
    sent = (old @outboxes)[current.message].on_wire
    if until < current.ends {
      result is none and @wire == current and @outboxes[current.message].on_wire == sent
    } else {
      result is some(event)
        and event.kind is :delivered(_)
        and event.at == current.ends
        and event.message == current.message
        and sent?.payload == event.payload
        and @meter.now == current.ends
        and @wire is none
    }
  }

  // A delivery carries its message's oldest payload. The others stay as they were, in order.
  claim every id, outbox in @outboxes {
    earlier = (old @outboxes)[id].payloads()
    if result is some(event) and event.message == id and event.kind is :delivered(_) {
      earlier == [event.payload] + outbox.payloads()
    } else {
      earlier == outbox.payloads()
    }
  }

  // Only a delivery ends a wait, and it ends its message's oldest. Its delay runs from the start of
  // that wait, and is a miss exactly if it's over that message's deadline.
  claim every id, outbox in @outboxes {
    earlier = (old @outboxes)[id].wait_starts()
    if result is some(event) and event.message == id and event.kind is :delivered(delay) {
      earlier == [delay.since] + outbox.wait_starts()
        and delay.is_delivered
        and delay.length == event.at - delay.since
        and (delay.miss is not none) == (delay.length > outbox.message.deadline)
    } else {
      earlier == outbox.wait_starts()
    }
  }

  // Traffic is blamed for exactly the time in which a wait has a mailbox or its sender has none
  // free.
  claim every id, outbox in old @outboxes {
    every position: Size, rival: Size {
      is_to_blame = (old @wire)?.message == rival and (old self).is_held_up(outbox, position)
      blame = (old self).blame(id, position, rival)
        + (if is_to_blame { @meter.now - old @meter.now } else { 0 })
      if result is some(event) and event.message == id and event.kind is :delivered(delay) {
        if position > 0 {
          @blame(id, position - 1, rival) == blame
        } else {
          if delay.miss is some(miss) { miss.traffic.time_of(rival) == blame }
        }
      } else {
        @blame(id, position, rival) == blame
      }
    }
  }

  // The parts of a miss add up to its delay.
  claim if result?.kind is some(:delivered(delay)) and delay.miss is some(miss) {
    miss.traffic.total() == delay.length
  }

  // The wire is never idle in that time, so all that goes unblamed is the lack of a retry.
  claim if old @wire is none and old @meter.now < @meter.now {
    every outbox in @outboxes {
      every position: Size { not @is_held_up(outbox, position) }
    }
  }

  if @wire is some(current) {
    if current.ends <= until { return @finish(current) }
  } else if @meter.now < until and @most_urgent() is some(winner) {
    return @start(winner)
  }

  advance_meters(edit @meter, edit @senders, until, @wire)
  none
}

fn advance_meters(edit meter: Meter, edit senders: [Sender], to: Int, wire: Transmission?) {
  claim meter.now == to and every sender in senders { sender.meter.now == to }

  meter.advance(to, wire)
  for edit sender in senders {
    sender.meter.advance(to, if sender.is_full() { wire } else { none })
  }
}

// The delays so far of this message's waits that haven't ended, oldest first.
pub fn Bus.open_delays(self, message: MessageId) -> List<Delay> {
  // Every open wait is reported, and is a miss exactly if it has reached its message's deadline.
  claim result.size == @outboxes[message].wait_starts().size
  claim every position, delay in result {
    delay.since == @outboxes[message].wait_starts()[position]
      and not delay.is_delivered
      and delay.length == @meter.now - delay.since
      and (delay.miss is not none) == (delay.length >= @outboxes[message].message.deadline)
  }

  claim every position, delay in result {
    if delay.miss is some(miss) {
      every rival: Size {
        miss.traffic.time_of(rival) == @blame(message, position, rival)
      }
    }
  }

  claim every delay in result {
    if delay.miss is some(miss) { miss.traffic.total() == delay.length }
  }

  outbox = @outboxes[message]
  outbox.open_delays(@meter, @senders[outbox.message.sender].meter)
}

fn Bus.most_urgent(self) -> MessageId? {
  claim if result is some(id) { is_most_urgent(@outboxes, id) } else { is_quiet(@outboxes) }

  @outboxes.find_where(outbox => not outbox.queue.is_empty())
}

fn Bus.start(edit self, message: MessageId) -> Event {
  require @wire is none

  payload = @outboxes[message].start_sending()
  @wire = Transmission { message, ends: @meter.now + @timing.wire_time(payload.size) }
  event = Event { at: @meter.now, message, kind: :started, payload }
  @history = proof_only(@history + [event])
  event
}

fn Bus.finish(edit self, current: Transmission) -> Event {
  require @wire == current

  advance_meters(edit @meter, edit @senders, current.ends, current)
  if @needs_settling { settle_outboxes(edit @outboxes, @senders) }
  @needs_settling = false
  @wire = none
  @senders[@outboxes[current.message].message.sender].held -= 1
  (payload, delay) = @outboxes[current.message].finish_sending(@meter)
  event = Event { at: @meter.now, message: current.message, kind: :delivered(delay), payload }
  @history = proof_only(@history + [event])
  event
}

// This changes only how frames are counted. The comment on Wait says why it's needed.
fn settle_outboxes(edit outboxes: [Outbox], senders: [Sender]) {
  claim every id, outbox in outboxes {
    outbox.has_same_waits((old outboxes)[id], senders.get(outbox.message.sender)?.meter)
  }

  for edit outbox in outboxes { outbox.settle_waits(senders[outbox.message.sender].meter) }
}
