// How long subscribers waited for a message, and why, if that was too long.
import ./meter { Meter, Traffic }
import ./network { MessageId, Span }

// A message whose offers occupied some of their sender's mailboxes.
pub data Holder { message: MessageId, mailboxes: Int }

// The offers that were lost during a wait.
pub data Losses {
  overwritten: Int = 0,
  refused: Int = 0,
  holders: List<Holder> = [],  // What filled the mailboxes at the first refusal.
}

// A wait begins with an offer and ends with a delivery. If the offer is overwritten or refused, the
// next one takes over its wait. Otherwise a starved message that's offered often would look prompt.
pub data Wait { start: Frozen<Meter>, losses: Losses = Losses {} }

pub data Miss { losses: Losses, traffic: Traffic }

// If the message hasn't been delivered, its real delay is more than `length`.
pub data Delay { since: Int, length: Int, is_delivered: Bool, miss: Miss? }

pub fn Wait.measure(self, meter: Meter, deadline: Span, is_delivered: Bool) -> Delay {
  claim result.since == @start.now and result.since + result.length == meter.now

  // A late message is a miss, and one that met its deadline, or still could, isn't.
  claim if result.length > deadline { result.miss is not none }
  claim if result.length < deadline { result.miss is none }
  claim if result.length == deadline { (result.miss is none) == is_delivered }

  // The traffic accounts for every microsecond of the delay.
  claim if result.miss is some(miss) { miss.traffic.total() == result.length }

  length = meter.now - @start.now
  is_late = if is_delivered { length > deadline } else { length >= deadline }
  Delay {
    since: @start.now,
    length,
    is_delivered,
    miss: if is_late {
      Miss { losses: @losses, traffic: meter.traffic_since(@start) }
    } else {
      none
    },
  }
}
