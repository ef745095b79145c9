// How long subscribers waited for a message, and why, if that was too long.
import ./meter { Meter, Traffic, Transmission }
import ./network { MessageId, Span }

// A message whose offers occupied some of their sender's mailboxes.
pub data Holder { message: MessageId, mailboxes: Int }

// The offers that were lost during a wait.
pub data Losses {
  overwritten: Int = 0,
  refused: Int = 0,
  withdrawn: Int = 0,
  holders: List<Holder> = [],  // What filled the mailboxes at the first refusal.
}

// A wait begins with an offer and ends with a delivery. If the offer is lost, the next one takes
// over its wait. Otherwise a starved message that's offered often would look prompt.
//
// While it has a mailbox, it reads the wire's meter. Otherwise it reads its sender's, which is
// shown traffic only while all of the sender's mailboxes are full.
pub type Wait {
  pub readonly since: Int,
  pub losses: Losses = Losses {},
  start: Meter,                        // Its first reading of the meter that it reads now.
  before_start: Traffic? = none,       // What it had read until then, on either meter.
  last_counted: Transmission? = none,  // The last frame in that.
}
  claim @start.now == @since + (if @before_start is some(part) { part.total() } else { 0 })

pub data Miss { losses: Losses, traffic: Traffic }

// If the message hasn't been delivered, its real delay is more than `length`.
pub data Delay { since: Int, length: Int, is_delivered: Bool, miss: Miss? }

// The time so far that's blamed on `rival`, given the meter that this wait reads now.
pub spec fn Wait.blame(self, meter: Meter, rival: Int) -> Int {
  earlier = if @before_start is some(part) { part.time_of(rival) } else { 0 }
  earlier + meter.time_of(rival) - @start.time_of(rival)
}

// Whether it's on the same clock as `earlier`, and has the same blame.
pub spec fn Wait.is_same(self, earlier: Wait, meter: Meter?) -> Bool {
  @since == earlier.since
    and if meter is some(reading) {
      every rival: Int { @blame(reading, rival) == earlier.blame(reading, rival) }
    }
}

pub fn Wait.new(meter: Meter) -> Wait { Wait { since: meter.now, start: meter } }

// Keeps what it has read on one meter, and goes on with another.
pub fn Wait.change_meter(edit self, from: Meter, to: Meter) {
  require from.now == to.now

  claim @since == old @since
  claim every rival: Int { @blame(to, rival) == (old self).blame(from, rival) }

  if @start != from { @before_start = @traffic(from) }
  if from.has_seen_traffic(@start) { @last_counted = from.latest }
  @start = to
}

// A withdrawal can hide the rest of a frame from a sender's meter. If this wait began to read that
// during the frame, it has to find out whether it did, before any later frame is added in.
pub fn Wait.close_frame(edit self, frame: Transmission, meter: Meter) {
  if @start.latest == frame or @last_counted == frame { @change_meter(from: meter, to: meter) }
}

pub fn Wait.measure(self, meter: Meter, deadline: Span, is_delivered: Bool) -> Delay {
  claim result.since == @since and result.since + result.length == meter.now

  // A late message is a miss, and one that met its deadline, or still could, isn't.
  claim if result.length > deadline { result.miss is not none }
  claim if result.length < deadline { result.miss is none }
  claim if result.length == deadline { (result.miss is none) == is_delivered }

  // The traffic accounts for every microsecond of the delay.
  claim if result.miss is some(miss) { miss.traffic.total() == result.length }
  claim if result.miss is some(miss) {
    every rival: Int { miss.traffic.time_of(rival) == @blame(meter, rival) }
  }

  length = meter.now - @since
  is_late = if is_delivered { length > deadline } else { length >= deadline }
  Delay {
    since: @since,
    length,
    is_delivered,
    miss: if is_late { Miss { losses: @losses, traffic: @traffic(meter) } } else { none },
  }
}

fn Wait.traffic(self, meter: Meter) -> Traffic {
  var traffic = meter.traffic_since(@start)
  if @before_start is some(part) { traffic.add(part) }

  // A frame that's blamed both before and after `start` counts once.
  if @last_counted is some(frame) and meter.has_seen_more(frame, @start) {
    traffic.shares[frame.message].frames -= 1
  }

  traffic
}
