// Makes the offers of the controllers that don't run. They need no tick, so the wire is run from
// one microsecond at which they may have something to offer to the next.
import ./bus { Bus, Event, Offer }
import ./network { ControllerId, Network }
import ./timer { Timer }

// A message that a stand-in sends on a schedule.
data Scheduled { sender: ControllerId, offer: Offer, timer: Timer }

// The messages take their turns in the bus file's order of senders, and then most urgent first.
pub type StandIns { turns: List<Scheduled> }

pub fn StandIns.new(network: Network) -> StandIns {
  var turns = List<Scheduled>()
  for id, message in network.messages {
    if network.controllers[message.sender].is_stand_in() and message.schedule is some(schedule) {
      turns.push(Scheduled {
        sender: message.sender,
        offer: Offer { message: id, payload: schedule.payload },
        timer: Timer(schedule.recurrence),
      })
    }
  }

  turns.sort_by(turn => turn.sender)
  StandIns { turns }
}

// Makes this microsecond's offers from turn `first` on, until it's the turn of `controller`, which
// runs. Returns the first turn that's left.
pub fn StandIns.offer_before(
  edit self,
  controller: ControllerId,
  first: Size,
  edit bus: Bus,
  edit events: List<Event>,
) -> Size {
  var next = first
  while next < @turns.size and @turns[next].sender < controller {
    @turns[next].take_turn(edit bus, edit events)
    next += 1
  }

  next
}

// Makes the rest of this microsecond's offers, from turn `first` on.
pub fn StandIns.offer_from(edit self, first: Size, edit bus: Bus, edit events: List<Event>) {
  for next in first..@turns.size { @turns[next].take_turn(edit bus, edit events) }
}

fn Scheduled.take_turn(edit self, edit bus: Bus, edit events: List<Event>) {
  is_due = @timer.take_due(bus.meter.now)
  if is_due or bus.can_retry(@offer.message) { events.push(bus.offer(@offer)) }
}

// Runs the wire to `until`, or to the next microsecond at which a stand-in may have an offer.
pub fn StandIns.run_wire(edit self, edit bus: Bus, until: Int, edit events: List<Event>) {
  var pause = until
  for turn in @turns {
    if turn.timer.next_due() is some(due) { pause = min(pause, due) }
  }

  while bus.step(pause) is some(event) {
    events.push(event)

    // A delivery frees a mailbox and may make a message due. Those offers compete for the wire.
    if event.kind is :delivered(_) and not @turns.is_empty() {
      for edit turn in @turns { turn.timer.note_delivery(event.message, event.at) }
      return
    }
  }
}
