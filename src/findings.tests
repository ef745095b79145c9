import ./bus { Offer }
import ./network { Timing, max_time }
import ./samples { block, brake }

test "the summary is exact at every scale of time, however long the backlog" {
  backlog = each(1, 3, 9_224, 20_000)
  zeros = each(0..=12)
  hold_up = Int(10).pow(zeros + 3)

  // One brake frame holds up every block. They're delivered after it, if a run can last that long.
  var network = samples.car(mailboxes: backlog)
  network.timing = Timing { tick_us: max_time, frame_us: 1, byte_us: hold_up - 1 }
  network.messages[brake].deadline = max_time
  network.messages[block].deadline = 1
  var bus = Bus(network), findings = Findings(network, Detail { shows_misses: false })
  _ = bus.offer(Offer { message: brake, payload: [0] })
  for _ in 0..backlog { _ = bus.offer(Offer { message: block, payload: [] }) }
  while bus.step(max_time) is some(event) { _ = findings.observe([event]) }

  crowding = "block was crowded out by brake ({backlog}{"0".repeat(zeros)}.000 ms)"
  missed = "{backlog.with_noun("deadline")} missed in 1000000000000.000 ms."
  expect findings.conclude(bus).contains("\n{crowding}\n\n{missed}")
}
