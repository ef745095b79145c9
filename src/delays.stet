// How long subscribers waited for a message, and why, if that was too long.
import ./meter { Meter, Traffic }
import ./network { MessageId, Span }

// A message whose offers occupied some of their sender's mailboxes.
pub data Holder { message: MessageId, mailboxes: Int }

// The offers that were lost during a wait.
pub data Losses {
  overwritten: Int = 0,
  refused: Int = 0,
  holders: List<Holder> = [],  // What filled the mailboxes at the first refusal.
}

// A wait begins with an offer and ends with a delivery. If the offer is overwritten or refused, the
// next one takes over its wait. Otherwise a starved message that's offered often would look prompt.
//
// While it has a mailbox, it reads the wire's meter. Until then it reads its sender's, which is
// shown traffic only while all of the sender's mailboxes are full.
pub type Wait {
  pub readonly since: Int,
  pub losses: Losses = Losses {},
  start: Meter,                     // Its first reading of the meter that it reads now.
  before_mailbox: Traffic? = none,  // What it read on its sender's meter, once it has left that.
}
  claim @start.now == @since + (if @before_mailbox is some(part) { part.total() } else { 0 })

pub data Miss { losses: Losses, traffic: Traffic }

// If the message hasn't been delivered, its real delay is more than `length`.
pub data Delay { since: Int, length: Int, is_delivered: Bool, miss: Miss? }

// The time so far that's blamed on `rival`, given the meter that this wait reads now.
pub spec fn Wait.blame(self, meter: Meter, rival: Int) -> Int {
  earlier = if @before_mailbox is some(part) { part.time_of(rival) } else { 0 }
  earlier + meter.time_of(rival) - @start.time_of(rival)
}

pub fn Wait.new(meter: Meter) -> Wait { Wait { since: meter.now, start: meter } }

// No frame is counted on both meters. A mailbox comes free only as a frame ends, so a sender that
// has one free now hasn't been full during this frame.
pub fn Wait.enter_mailbox(edit self, meter: Meter, sender_meter: Meter) {
  require @before_mailbox is none and sender_meter.now == meter.now

  @before_mailbox = sender_meter.traffic_since(@start)
  @start = meter
}

pub fn Wait.measure(self, meter: Meter, deadline: Span, is_delivered: Bool) -> Delay {
  claim result.since == @since and result.since + result.length == meter.now

  // A late message is a miss, and one that met its deadline, or still could, isn't.
  claim if result.length > deadline { result.miss is not none }
  claim if result.length < deadline { result.miss is none }
  claim if result.length == deadline { (result.miss is none) == is_delivered }

  // The traffic accounts for every microsecond of the delay.
  claim if result.miss is some(miss) { miss.traffic.total() == result.length }
  claim if result.miss is some(miss) {
    every rival: Int { miss.traffic.time_of(rival) == @blame(meter, rival) }
  }

  length = meter.now - @since
  is_late = if is_delivered { length > deadline } else { length >= deadline }
  Delay {
    since: @since,
    length,
    is_delivered,
    miss: if is_late { Miss { losses: @losses, traffic: @traffic(meter) } } else { none },
  }
}

fn Wait.traffic(self, meter: Meter) -> Traffic {
  var traffic = meter.traffic_since(@start)
  if @before_mailbox is some(part) { traffic.add(part) }
  traffic
}
