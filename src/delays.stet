// How long subscribers waited for a message, and why, if that was too long.
import ./meter { Meter, Traffic, Transmission }
import ./network { MessageId, Span }

// A message whose offers occupied some of their sender's mailboxes.
pub data Holder { message: MessageId, mailboxes: Int }

// The offers that were lost during a wait.
pub data Losses {
  overwritten: Int = 0,
  refused: Int = 0,
  withdrawn: Int = 0,
  holders: List<Holder> = [],  // What filled the mailboxes at the first refusal.
}

// A wait begins with an offer and ends with a delivery. If the offer is lost, the next one takes
// over its wait. Otherwise a starved message that's offered often would look prompt.
//
// While it has a mailbox, it reads the wire's meter. Otherwise it reads its sender's, which is
// shown traffic only while all of the sender's mailboxes are full. It keeps its first reading of
// that meter, and its traffic is what the meter has added since, and what it had read before.
//
// A frame counts once in a wait, if any part of it is blamed. A meter counts a frame when it's
// first shown it, so the readings are right about every frame but the one that was on the wire at
// `start`. Three steps put that one right:
// 1. `miscount` says how the readings are off, supposing that the meter is shown more of it.
// 2. `saw_more` says whether it was. It always is, unless a withdrawal frees a mailbox and so hides
//    the rest of the frame from a sender's meter. A later frame of that message would then pass for
//    the rest. So when a frame with a withdrawal in it ends, the bus has `settle` keep the answer.
// 3. `traffic` makes the correction.
pub type Wait {
  pub readonly since: Int,
  pub losses: Losses = Losses {},
  start: Meter,                        // Its first reading of the meter that it reads now.
  before_start: Traffic? = none,       // What it had read until then, on either meter.
  last_counted: Transmission? = none,  // The last frame in that.
  settled_saw_more: Bool? = none,      // See step 2.
}
  claim @start.now == @since + (if @before_start is some(part) { part.total() } else { 0 })

pub data Miss { losses: Losses, traffic: Traffic }

// If the message hasn't been delivered, its real delay is more than `length`.
pub data Delay { since: Int, length: Int, is_delivered: Bool, miss: Miss? }

// The time so far that's blamed on `rival`, given the meter that this wait reads now.
pub spec fn Wait.blame(self, meter: Meter, rival: Int) -> Int {
  earlier = if @before_start is some(part) { part.time_of(rival) } else { 0 }
  earlier + meter.time_of(rival) - @start.time_of(rival)
}

// Whether it's on the same clock as `earlier`, and has the same blame.
pub spec fn Wait.is_same(self, earlier: Wait, meter: Meter?) -> Bool {
  @since == earlier.since
    and if meter is some(reading) {
      every rival: Int { @blame(reading, rival) == earlier.blame(reading, rival) }
    }
}

pub fn Wait.new(meter: Meter) -> Wait { Wait { since: meter.now, start: meter } }

// Keeps what it has read on one meter, and goes on with another.
pub fn Wait.change_meter(edit self, from: Meter, to: Meter) {
  require from.now == to.now

  claim @since == old @since
  claim every rival: Int { @blame(to, rival) == (old self).blame(from, rival) }

  if @start != from { @before_start = @traffic(from) }
  if from.has_seen_traffic(@start) { @last_counted = from.latest }
  @start = to
  @settled_saw_more = none
}

pub fn Wait.measure(self, meter: Meter, deadline: Span, is_delivered: Bool) -> Delay {
  claim result.since == @since and result.since + result.length == meter.now

  // A late message is a miss, and one that met its deadline, or still could, isn't.
  claim if result.length > deadline { result.miss is not none }
  claim if result.length < deadline { result.miss is none }
  claim if result.length == deadline { (result.miss is none) == is_delivered }

  // The traffic accounts for every microsecond of the delay.
  claim if result.miss is some(miss) { miss.traffic.total() == result.length }
  claim if result.miss is some(miss) {
    every rival: Int { miss.traffic.time_of(rival) == @blame(meter, rival) }
  }

  length = meter.now - @since
  is_late = if is_delivered { length > deadline } else { length >= deadline }
  Delay {
    since: @since,
    length,
    is_delivered,
    miss: if is_late { Miss { losses: @losses, traffic: @traffic(meter) } } else { none },
  }
}

fn Wait.traffic(self, meter: Meter) -> Traffic {
  var traffic = meter.traffic_since(@start)
  if @before_start is some(part) { traffic.add(part) }
  if @miscount() is some(miscount) and @saw_more(miscount.message, meter) {
    traffic.shares[miscount.message].frames += miscount.correction
  }

  traffic
}

data Miscount { message: MessageId, correction: Int }

fn Wait.miscount(self) -> Miscount? {
  if @start.latest == @last_counted { return none }

  // The meter had counted the frame and this wait hadn't, so the readings leave it out.
  if @start.latest is some(frame) and @start.now < frame.ends {
    return Miscount { message: frame.message, correction: 1 }
  }

  // This wait had counted the frame and the meter hadn't, so the readings count it again.
  if @last_counted is some(frame) and @start.now < frame.ends {
    return Miscount { message: frame.message, correction: -1 }
  }

  none
}

fn Wait.saw_more(self, message: MessageId, meter: Meter) -> Bool {
  @settled_saw_more else meter.has_seen_message(message, @start)
}

pub fn Wait.is_settled(self) -> Bool { @settled_saw_more is not none }

pub fn Wait.settle(edit self, meter: Meter) {
  @settled_saw_more = @miscount() is some(miscount) and @saw_more(miscount.message, meter)
}
