import ./delays { Losses, Miss }
import ./meter { Share, Traffic }
import ./samples { block, brake, speed }

fn Bus.verdict(edit self, message: MessageId, bytes: Size = 0) -> Verdict {
  event = @offer(Offer { message, payload: List.filled(bytes, u8(0)) })
  :offered(verdict) = event.kind else panic("an offer gets a verdict")
  verdict
}

// Runs the wire, and returns what was delivered and when.
fn Bus.deliveries(edit self, until: Int) -> List<(Int, Int)> {
  var found = List<(Int, Int)>()
  while @step(until) is some(event) {
    if event.kind is :delivered(_) { found.push((event.message, event.at)) }
  }

  found
}

test "the most urgent goes first, whatever the order of the offers" {
  var bus = Bus(samples.car())
  for message in each([block, speed, brake], [brake, block, speed]) { _ = bus.verdict(message, 1) }
  expect bus.deliveries(5000) == [(brake, 500), (speed, 1000), (block, 1500)]
  expect bus.meter.now == 5000
}

test "an urgent message waits for a transmission that has begun" {
  var bus = Bus(samples.car())
  _ = bus.verdict(block, 8)
  expect bus.deliveries(1).is_empty()
  _ = bus.verdict(brake)
  expect bus.deliveries(5000) == [(block, 1200), (brake, 1600)]
}

test "an offer made just as the wire comes free competes for it" {
  var bus = Bus(samples.car())
  for _ in 0..2 { _ = bus.verdict(block, 6) }
  expect bus.deliveries(1000) == [(block, 1000)]
  _ = bus.verdict(brake)
  expect bus.deliveries(5000) == [(brake, 1400), (block, 2400)]
}

test "a controller's messages share its mailboxes, and keep them until they're delivered" {
  var bus = Bus(samples.car(mailboxes: 1))
  expect bus.verdict(block) == :accepted and bus.verdict(speed) == :refused
  _ = bus.deliveries(399)
  expect bus.verdict(speed) == :refused and bus.verdict(brake) == :accepted
  _ = bus.deliveries(400)
  expect bus.verdict(speed) == :accepted
}

test "a bus with no messages just lets time pass" {
  var bus = Bus(samples.network_of([]))
  expect bus.deliveries(10).is_empty() and bus.meter.now == 10
}

fn Bus.next_delay(edit self, message: MessageId) -> Delay {
  loop {
    event = @step(1_000_000) else panic("the message wasn't delivered")
    if event.message == message and event.kind is :delivered(delay) { return delay }
  }
}

test "a delivery right at the deadline is on time, and one a microsecond later isn't" {
  var bus = Bus(samples.car())
  offered_at = each(200, 199)
  _ = bus.verdict(block, 4)
  _ = bus.deliveries(offered_at)
  _ = bus.verdict(brake)
  delay = bus.next_delay(brake)
  expect delay.length == 1200 - offered_at and (delay.miss is none) == (offered_at == 200)
}

test "overwriting a starved message doesn't hide its delay" {
  var bus = Bus(samples.car())
  for tick in 1..=5 {
    _ = bus.verdict(brake, 6)
    _ = bus.verdict(speed)
    _ = bus.deliveries(tick * 1000)
  }

  _ = bus.verdict(speed)
  delay = bus.next_delay(speed)
  expect delay.since == 0 and delay.length == 5400
  shares: List<Share> = [Share { time: 5000, frames: 5 }, Share { time: 400, frames: 1 }, Share {}]
  expect delay.miss
    == Miss { losses: Losses { overwritten: 5 }, traffic: Traffic { unblamed: 0, shares } }
}

test "a refused offer is late unless it's retried in time" {
  var bus = Bus(samples.car())
  for message in [block, block, speed] { _ = bus.verdict(message) }
  _ = bus.deliveries(400)

  var retried = copy bus
  _ = retried.verdict(speed)
  expect retried.next_delay(speed)
    == Delay { since: 0, length: 800, is_delivered: true, miss: none }

  _ = bus.deliveries(1000)
  miss = Miss {
    losses: Losses { refused: 1, holders: [Holder { message: block, mailboxes: 2 }] },
    traffic: Traffic {
      unblamed: 600,
      shares: [Share {}, Share {}, Share { time: 400, frames: 1 }],
    },
  }

  expect bus.open_delays(speed) == [Delay { since: 0, length: 1000, is_delivered: false, miss }]
}

test "a withdrawal frees its mailbox at once, and its clock keeps running" {
  var bus = Bus(samples.car())
  for _ in 0..2 { _ = bus.verdict(block) }
  _ = bus.deliveries(100)
  expect bus.withdraw(block).kind == :withdrawn and bus.verdict(speed) == :accepted
  expect bus.deliveries(1000) == [(block, 400), (speed, 800)]
  _ = bus.verdict(block)
  expect bus.next_delay(block) == Delay { since: 0, length: 1400, is_delivered: true, miss: none }
}

test "withdrawals never merge waits, so each keeps its own clock and counts" {
  var bus = Bus(samples.car())
  _ = bus.verdict(brake, 8)
  for message in [speed, block, block] { _ = bus.verdict(message) }
  _ = bus.deliveries(100)
  for message in [speed, block] { _ = bus.withdraw(message) }
  for _ in 0..3 { _ = bus.verdict(block) }
  _ = bus.deliveries(200)
  expect bus.open_delays(block).map(delay => delay.since) == [0, 0, 100]

  for _ in 0..2 { _ = bus.withdraw(block) }
  _ = bus.deliveries(10_100)
  delays = bus.open_delays(block)
  expect delays.map(delay => delay.since) == [0, 0, 100]
  expect delays.filter_map(delay => delay.miss?.losses) == [
    Losses { withdrawn: 2 },
    Losses {
      refused: 1,
      withdrawn: 1,
      holders: [Holder { message: speed, mailboxes: 1 }, Holder { message: block, mailboxes: 1 }],
    },
    Losses { refused: 1, holders: [Holder { message: block, mailboxes: 2 }] },
  ]
}

test "a frame counts once, however often withdrawals interrupt its blame" {
  var bus = Bus(samples.car(mailboxes: 1))
  _ = bus.verdict(brake, 8)
  for round, message in [speed, each(speed, block), each(speed, block)] {
    _ = bus.verdict(message)
    _ = bus.deliveries(200 * round + 100)
    _ = bus.withdraw(message)
    _ = bus.deliveries(200 * round + 200)
  }

  // A later frame of the same message is another frame.
  _ = bus.deliveries(1200)
  for message in [brake, block] { _ = bus.verdict(message) }
  _ = bus.deliveries(1600)
  expect bus.open_delays(speed)[0].miss?.traffic
    == Traffic { unblamed: 900, shares: [Share { time: 700, frames: 2 }, Share {}, Share {}] }
}

test "a frame isn't counted for a refusal if a withdrawal makes room in that microsecond" {
  var bus = Bus(samples.car(mailboxes: 1))
  for message in [brake, block] { _ = bus.verdict(message, 8) }
  _ = bus.deliveries(100)
  expect bus.verdict(speed) == :refused and bus.withdraw(block).kind == :withdrawn
  _ = bus.deliveries(1200)
  for message in [brake, block] { _ = bus.verdict(message) }
  _ = bus.deliveries(1600)
  expect bus.open_delays(speed)[0].miss?.traffic
    == Traffic { unblamed: 1100, shares: [Share { time: 400, frames: 1 }, Share {}, Share {}] }
}
