// The offers of one message, from when they're made until they're delivered or lost.
import ./delays { Delay, Holder, Wait }
import ./meter { Meter }
import ./network { Message }

pub type Payload = List<u8>

// `overwrote` means that the offer took the mailbox of an earlier one, which is lost.
pub type Verdict = accepted | overwrote | refused

// Whether the sender has a mailbox to spare.
pub type Room = free | full(List<Holder>)

pub data Pending { payload: Payload, wait: Wait }

// A withdrawn offer counts as refused.
pub data Counts { offered: Int = 0, delivered: Int = 0, overwritten: Int = 0, refused: Int = 0 }

pub type Outbox {
  pub readonly message: Message,
  pub readonly queue: Deque<Pending> = Deque(),  // The oldest is first.
  pub readonly on_wire: Pending? = none,
  // The waits that have no mailbox, oldest first. None began before one that has a mailbox.
  pub readonly unplaced: Deque<Wait> = Deque(),
  pub readonly counts: Counts = Counts {},
}
  // Every offer is counted exactly once.
  claim @counts.offered
    == @counts.delivered
      + @counts.overwritten
      + @counts.refused
      + @queue.size
      + (if @on_wire is none { 0 } else { 1 })
  // Unless the message is queued, a stale payload is never left ahead of a later offer.
  claim if not @message.is_queued { @queue.size + @unplaced.size <= 1 }

pub fn Outbox.new(message: Message) -> Outbox { Outbox { message } }

// How many offers occupy a mailbox. One keeps its mailbox until its transmission ends.
pub fn Outbox.waiting(self) -> Int {
  claim result >= 0
  claim @counts.offered == @counts.delivered + @counts.overwritten + @counts.refused + result

  @queue.size + (if @on_wire is none { 0 } else { 1 })
}

// When each wait that hasn't ended began, oldest first.
pub spec fn Outbox.wait_starts(self) -> [Int] {
  queued = @queue.items().map(pending => pending.wait.since)
  in_mailboxes = if @on_wire is some(sent) { [sent.wait.since] + queued } else { queued }
  in_mailboxes + @unplaced.items().map(wait => wait.since)
}

// What the offers in mailboxes carry, oldest first.
pub spec fn Outbox.payloads(self) -> [Payload] {
  queued = @queue.items().map(pending => pending.payload)
  if @on_wire is some(sent) { [sent.payload] + queued } else { queued }
}

// The time so far that the wait at this position blames on `rival`.
pub spec fn Outbox.blame(
  self,
  position: Int,
  rival: Int,
  meter: Meter,
  sender_meter: Meter?,
) -> Int {
  if position == 0 and @on_wire is some(sent) { return sent.wait.blame(meter, rival) }

  place = position - (if @on_wire is none { 0 } else { 1 })
  if 0 <= place < @queue.size { return @queue[place].wait.blame(meter, rival) }

  wait = @unplaced.get(place - @queue.size) else return 0
  reading = sender_meter else return 0
  wait.blame(reading, rival)
}

pub fn Outbox.offer(
  edit self,
  take payload: Payload,
  room: Room,
  meter: Meter,
  sender_meter: Meter,
) -> Verdict {
  require sender_meter.now == meter.now

  claim @counts.offered == old @counts.offered + 1
  claim @counts.overwritten == old @counts.overwritten + (if result is :overwrote { 1 } else { 0 })
  claim @counts.refused == old @counts.refused + (if result is :refused { 1 } else { 0 })
  claim (result is :overwrote) == (not @message.is_queued and old @queue.size > 0)

  // Whatever becomes of an offer, a clock is running for it, and none is restarted.
  claim @wait_starts()
    == if result is :overwrote or old @unplaced.size > 0 {
      (old self).wait_starts()
    } else {
      (old self).wait_starts() + [meter.now]
    }

  claim @unplaced.size == match result {
    :accepted => max(old @unplaced.size - 1, 0)
    :overwrote => 0
    :refused => max(old @unplaced.size, 1)
  }

  claim every position: Size, rival: Size {
    @blame(position, rival, meter, sender_meter)
      == (old self).blame(position, rival, meter, sender_meter)
  }

  @counts.offered += 1
  if not @message.is_queued and edit @queue.last() is some(stale) {
    stale.payload = payload
    stale.wait.losses.overwritten += 1
    @counts.overwritten += 1
    return :overwrote
  }

  if room is :full(holders) {
    if @unplaced.is_empty() { @unplaced.push_back(Wait(sender_meter)) }
    edit wait = @unplaced[0]
    if wait.losses.refused == 0 { wait.losses.holders = holders }
    wait.losses.refused += 1
    @counts.refused += 1
    return :refused
  }

  if edit @unplaced.first() is some(wait) { wait.change_meter(from: sender_meter, to: meter) }
  @queue.push_back(Pending { payload, wait: @unplaced.pop_front() else Wait(meter) })
  :accepted
}

// Takes back the newest offer that hasn't reached the wire, and returns what it carried. From now
// on it's like a refused one.
pub fn Outbox.withdraw(edit self, meter: Meter, sender_meter: Meter) -> Payload? {
  require sender_meter.now == meter.now

  var newest = try @queue.pop_back()
  newest.wait.change_meter(from: meter, to: sender_meter)
  newest.wait.losses.withdrawn += 1
  @unplaced.push_front(newest.wait)
  @counts.refused += 1
  newest.payload
}

// Puts the oldest offer on the wire, and returns what it carries.
pub fn Outbox.start_sending(edit self) -> Payload {
  require @on_wire is none

  oldest = @queue.pop_front() else panic("only a message that's waiting can win the wire")
  payload = copy oldest.payload  // So that the wait, which is larger, is moved and not copied.
  @on_wire = oldest
  payload
}

pub fn Outbox.finish_sending(edit self, meter: Meter) -> (Payload, Delay) {
  sent = @on_wire.take() else panic("only a transmission that started can finish")
  @counts.delivered += 1
  (sent.payload, sent.wait.measure(meter, @message.deadline, is_delivered: true))
}

// Whether it has the same offers as `earlier`, on the same clocks and with the same blame.
pub spec fn Outbox.has_same_waits(self, earlier: Outbox, sender_meter: Meter?) -> Bool {
  @message == earlier.message
    and @counts == earlier.counts
    and identical(@queue, earlier.queue)
    and identical(@on_wire, earlier.on_wire)
    and @unplaced.size == earlier.unplaced.size
    and @wait_starts() == earlier.wait_starts()
    and every place, wait in @unplaced.items() {
      wait.is_same(earlier.unplaced[place], sender_meter)
    }
}

// Settles the waits that have lost or been refused a mailbox since this was last called. Those come
// first, so a long backlog isn't gone through again.
pub fn Outbox.settle_waits(edit self, sender_meter: Meter) {
  claim @has_same_waits(old self, sender_meter)

  for place in 0..@unplaced.size {
    if @unplaced[place].is_settled() { break }
    @unplaced[place].settle(sender_meter)
  }
}

// The delays so far of the waits that haven't ended, oldest first.
pub fn Outbox.open_delays(self, meter: Meter, sender_meter: Meter) -> List<Delay> {
  claim result.size == @waiting() + @unplaced.size

  deadline = @message.deadline
  var delays = List<Delay>()
  if @on_wire is some(sent) {
    delays.push(sent.wait.measure(meter, deadline, is_delivered: false))
  }

  for pending in @queue {
    delays.push(pending.wait.measure(meter, deadline, is_delivered: false))
  }

  for wait in @unplaced {
    delays.push(wait.measure(sender_meter, deadline, is_delivered: false))
  }

  delays
}
