// Makes the offers of the controllers that don't run. They need no tick, so the wire is run from
// one microsecond at which they may have something to offer to the next.
import ./bus { Bus, Event, Offer }
import ./network { ControllerId, MessageId, Network, Recurrence }
import ./timer { Timer, is_due, is_rising }

// A message that a stand-in sends on a schedule.
data Scheduled { sender: ControllerId, offer: Offer, timer: Timer }

// In each microsecond the messages take turns, in the bus file's order of senders, and then most
// urgent first. A turn is a position in `scheduled`.
pub type StandIns { scheduled: List<Scheduled>, pub readonly network: ProofOnly<Network> }
  // Each of the stand-ins' scheduled messages has exactly one turn, and no other message has any.
  claim every entry in @scheduled {
    schedule = @network.stand_in_schedule(entry.offer.message)
    schedule?.recurrence == entry.timer.recurrence and schedule?.payload == entry.offer.payload
  }
  claim every id in 0..@network.messages.size {
    @network.stand_in_schedule(id) is none or any entry in @scheduled { entry.offer.message == id }
  }
  claim every later in 0..@scheduled.size {
    every earlier in 0..later {
      @scheduled[earlier].offer.message != @scheduled[later].offer.message
    }
  }

pub spec fn offer_times(events: [Event], id: Int) -> [Int] {
  events.flat_map(event => if event.message == id and event.kind is :offered(_) {
    [event.at]
  } else {
    []
  })
}

// When the message was delivered that makes this one due, if there is one.
pub spec fn trigger_times(events: [Event], recurrence: Recurrence) -> [Int] {
  events.flat_map(
    event => if recurrence is :triggered(trigger, _)
        and event.message == trigger
        and event.kind is :delivered(_) {
      [event.at]
    } else {
      []
    }
  )
}

// Whether each stand-in's offer among these events has a schedule, carries its payload and is never
// withdrawn.
pub spec fn are_scheduled(events: [Event], network: Network) -> Bool {
  every event in events {
    if event.kind is :offered(_) | :withdrawn and network.is_from_stand_in(event.message) {
      event.kind is :offered(_)
        and network.stand_in_schedule(event.message)?.payload == event.payload
    }
  }
}

// Whether each of the stand-ins' messages has been offered exactly once at each time so far that it
// was due. At any other time it has been offered at most once, and never yet at the present one.
pub spec fn keeps_schedules(bus: Bus, network: Network) -> Bool {
  every id in 0..network.messages.size {
    if network.stand_in_schedule(id)?.recurrence is some(recurrence) {
      offered = offer_times(bus.history, id)
      heard = trigger_times(bus.history, recurrence)
      is_rising(offered)
        and every time in offered { time < bus.meter.now }
        and every time in 0..bus.meter.now {
          if is_due(recurrence, heard, time) { offered.has(time) }
        }
    }
  }
}

// Whether its timer knows what has happened on the bus, and has skipped nothing. Once it has had
// this microsecond's turn, it has nothing to retry.
spec fn Scheduled.keeps_up(self, bus: Bus, has_had_turn: Bool) -> Bool {
  now = bus.meter.now
  @timer.offered == offer_times(bus.history, @offer.message)
    and @timer.heard == trigger_times(bus.history, @timer.recurrence)
    and every at in @timer.heard { at <= now }
    and if has_had_turn {
      @timer.latest_turn == now and not bus.has_retry(@offer.message)
    } else {
      @timer.is_ready(now)
    }
}

// Whether the bus is taking this microsecond's offers, and the turns before `next` have been taken.
pub spec fn StandIns.is_at_turn(self, next: Int, bus: Bus) -> Bool {
  0 <= next <= @scheduled.size
    and bus.follows(@network)
    and bus.is_taking_offers()
    and are_scheduled(bus.history, @network)
    and every turn, entry in @scheduled { entry.keeps_up(bus, turn < next) }
}

pub spec fn StandIns.have_offered(self, bus: Bus) -> Bool { @is_at_turn(@scheduled.size, bus) }

proof fn schedules_are_kept(stand_ins: StandIns, bus: Bus, network: Network) {
  about stand_ins.is_at_turn(0, bus), keeps_schedules(bus, network)

  require stand_ins.network == network and stand_ins.is_at_turn(0, bus)

  claim keeps_schedules(bus, network)
}

pub fn StandIns.new(network: Network) -> StandIns {
  claim result.network == network
  claim every bus: Bus {
    if bus.follows(network) and bus.meter.now == 0 and bus.history.size == 0 {
      result.is_at_turn(0, bus)
    }
  }

  var scheduled = List<Scheduled>()
  for id, message in network.messages {
    if network.controllers[message.sender].is_stand_in() and message.schedule is some(schedule) {
      scheduled.push(Scheduled {
        sender: message.sender,
        offer: Offer { message: id, payload: schedule.payload },
        timer: Timer(schedule.recurrence),
      })
    }
  }

  scheduled.sort_by(entry => (entry.sender, entry.offer.message))
  StandIns { scheduled, network: proof_only(network) }
}

// Whether `events` has grown as the bus's history has, by just the wire's events and stand-ins'
// offers.
pub spec fn are_recorded(
  events: [Event],
  earlier: [Event],
  bus: Bus,
  before: Bus,
  network: Network,
) -> Bool {
  earlier.is_prefix_of(events)
    and bus.history == before.history + events[earlier.size..]
    and every event in events[earlier.size..] {
      event.kind is :started | :delivered(_)
        or (event.kind is :offered(_) and network.is_from_stand_in(event.message))
    }
}

// Makes this microsecond's offers from turn `first` on, until it's the turn of `controller`, which
// runs. Returns the first turn that's left.
pub fn StandIns.offer_before(
  edit self,
  controller: ControllerId,
  first: Size,
  edit bus: Bus,
  edit events: List<Event>,
) -> Size {
  proved require @is_at_turn(first, bus)

  claim @is_at_turn(result, bus) and @network == old @network and bus.meter.now == old bus.meter.now
  claim are_recorded(events, old events, bus, old bus, @network)

  var turn = first
  while turn < @scheduled.size and @scheduled[turn].sender < controller {
    @take_turn(turn, edit bus, edit events)
    turn += 1
  }

  turn
}

// Makes the rest of this microsecond's offers, from turn `first` on.
pub fn StandIns.offer_from(edit self, first: Size, edit bus: Bus, edit events: List<Event>) {
  proved require @is_at_turn(first, bus)

  claim @have_offered(bus) and @network == old @network and bus.meter.now == old bus.meter.now
  claim are_recorded(events, old events, bus, old bus, @network)

  for turn in first..@scheduled.size { @take_turn(turn, edit bus, edit events) }
}

fn StandIns.take_turn(edit self, turn: Size, edit bus: Bus, edit events: List<Event>) {
  proved require turn < @scheduled.size and @is_at_turn(turn, bus)

  claim @is_at_turn(turn + 1, bus)
    and @network == old @network
    and @scheduled.size == old @scheduled.size
  claim are_recorded(events, old events, bus, old bus, @network)
    and bus.meter.now == old bus.meter.now

  // A message is offered only if it's due, or as a retry.
  claim before Bus.offer(offered_to, offer) {
    (old @network).stand_in_schedule(offer.message) is some(schedule)
      and (is_due(
        schedule.recurrence,
        trigger_times(offered_to.history, schedule.recurrence),
        offered_to.meter.now,
      ) or offered_to.has_retry(offer.message))
  }

  edit entry = @scheduled[turn]
  if entry.timer.take_turn(bus.meter.now, bus.can_retry(entry.offer.message)) {
    events.push(bus.offer(entry.offer))
  }
}

// Runs the wire to `until`, or to the next microsecond at which a stand-in may have an offer.
pub fn StandIns.run_wire(edit self, edit bus: Bus, until: Int, edit events: List<Event>) {
  proved require @have_offered(bus) and bus.meter.now < until

  claim @is_at_turn(0, bus) and @network == old @network
  claim are_recorded(events, old events, bus, old bus, @network)
  claim old bus.meter.now < bus.meter.now <= until
  claim if @network.has_no_stand_in_traffic() { bus.meter.now == until }

  // Time never passes while a stand-in has both a free mailbox and a refusal to retry.
  claim before Bus.step(stepped, _) {
    every id in 0..old @network.messages.size {
      (old @network).stand_in_schedule(id) is none or not stepped.has_retry(id)
    }
  }

  pause = @next_due(until)
  while bus.step(pause) is some(event) {
    invariant bus.follows(@network) and are_scheduled(bus.history, @network)
    invariant every earlier in bus.history { earlier.at <= bus.meter.now }
    invariant bus.meter.now < pause or bus.is_taking_offers()
    invariant every entry in @scheduled { entry.keeps_up(bus, true) }
    invariant are_recorded(events, old events, bus, old bus, @network)

    events.push(event)

    // A delivery frees a mailbox and may make a message due. Those offers compete for the wire.
    if event.kind is :delivered(_) and not @scheduled.is_empty() {
      @note_delivery(event.message, event.at)
      return
    }
  }
}

fn StandIns.note_delivery(edit self, message: MessageId, now: Int) {
  proved require every entry in @scheduled {
    entry.timer.is_ready(now) and every at in entry.timer.heard { at < now }
  }

  claim @network == old @network and @scheduled.size == old @scheduled.size
  claim every turn, entry in @scheduled {
    earlier = (old @scheduled)[turn]
    entry.offer == earlier.offer and entry.timer.has_noted(earlier.timer, message, now)
  }

  for edit entry in @scheduled { entry.timer.note_delivery(message, now) }
}

// The next time that a message is due, or `until` if that's sooner.
fn StandIns.next_due(self, until: Int) -> Int {
  claim result == until or any entry in @scheduled { entry.timer.next_due() == result }
  claim result <= until
    and every entry in @scheduled { result <= (entry.timer.next_due() else until) }

  var earliest = until
  for entry in @scheduled {
    if entry.timer.next_due() is some(due) { earliest = min(earliest, due) }
  }

  earliest
}
