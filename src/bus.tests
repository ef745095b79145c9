import ./samples { block, brake, speed }

fn Bus.verdict(edit self, message: MessageId, bytes: Size = 0) -> Verdict {
  event = @offer(Offer { message, payload: List.filled(bytes, u8(0)) })
  :offered(verdict) = event.kind else panic("an offer gets a verdict")
  verdict
}

// Runs the wire, and returns what was delivered and when.
fn Bus.deliveries(edit self, until: Int) -> List<(Int, Int)> {
  var found = List<(Int, Int)>()
  while @step(until) is some(event) {
    if event.kind is :delivered { found.push((event.message, event.at)) }
  }

  found
}

test "the most urgent goes first, whatever the order of the offers" {
  var bus = Bus(samples.car())
  for message in each([block, speed, brake], [brake, block, speed]) { _ = bus.verdict(message, 1) }
  expect bus.deliveries(5000) == [(brake, 500), (speed, 1000), (block, 1500)]
  expect bus.now == 5000
}

test "an urgent message waits for a transmission that has begun" {
  var bus = Bus(samples.car())
  _ = bus.verdict(block, 8)
  expect bus.deliveries(1).is_empty()
  _ = bus.verdict(brake)
  expect bus.deliveries(5000) == [(block, 1200), (brake, 1600)]
}

test "an offer made just as the wire comes free competes for it" {
  var bus = Bus(samples.car())
  for _ in 0..2 { _ = bus.verdict(block, 6) }
  expect bus.deliveries(1000) == [(block, 1000)]
  _ = bus.verdict(brake)
  expect bus.deliveries(5000) == [(brake, 1400), (block, 2400)]
}

test "a controller's messages share its mailboxes, and keep them until they're delivered" {
  var bus = Bus(samples.car(mailboxes: 1))
  expect bus.verdict(block) == :accepted and bus.verdict(speed) == :refused
  _ = bus.deliveries(399)
  expect bus.verdict(speed) == :refused and bus.verdict(brake) == :accepted
  _ = bus.deliveries(400)
  expect bus.verdict(speed) == :accepted
}

test "a bus with no messages just lets time pass" {
  var bus = Bus(samples.network_of([]))
  expect bus.deliveries(10).is_empty() and bus.now == 10
}
