import ./samples

fn Outbox.put(edit self, payload: Payload, has_room: Bool) -> Verdict {
  @offer(payload, if has_room { :free } else { :full([]) }, Meter(1), Meter(1))
}

fn Outbox.finish(edit self) -> Payload { @finish_sending(Meter(1)).0 }

test "a new offer overwrites the one that's waiting, even if there's a free mailbox" {
  var outbox = Outbox(samples.message("speed", 1, 0))
  expect outbox.put([1], true) == :accepted
  expect outbox.put([2], each(true, false)) == :overwrote
  expect outbox.start_sending() == [2] and outbox.finish() == [2]
  expect outbox.counts == Counts { offered: 2, delivered: 1, overwritten: 1 }
}

test "an offer on the wire is never overwritten" {
  var outbox = Outbox(samples.message("speed", 1, 0))
  _ = outbox.put([1], true)
  _ = outbox.start_sending()
  expect outbox.put([2], false) == :refused and outbox.put([3], true) == :accepted
  expect outbox.waiting() == 2 and outbox.finish() == [1]
  expect outbox.counts == Counts { offered: 3, delivered: 1, refused: 1 }
}

test "queued offers all go, oldest first" {
  var outbox = Outbox(Message { ..samples.message("block", 1, 0), is_queued: true })
  expect outbox.put([1], true) == :accepted and outbox.put([2, 2], true) == :accepted
  expect outbox.put([3], false) == :refused
  expect outbox.start_sending() == [1] and outbox.finish() == [1]
  expect outbox.start_sending() == [2, 2] and outbox.finish() == [2, 2]
}

test "offers are withdrawn newest first, but never from the wire" {
  var outbox = Outbox(Message { ..samples.message("block", 1, 0), is_queued: true })
  for serial in 1..=3 { _ = outbox.put([u8(serial)], true) }
  _ = outbox.start_sending()
  expect outbox.withdraw(Meter(1), Meter(1)) is some([3])
  expect outbox.withdraw(Meter(1), Meter(1)) is some([2])
  expect outbox.withdraw(Meter(1), Meter(1)) is none
  expect outbox.finish() == [1]
  expect outbox.counts == Counts { offered: 3, delivered: 1, refused: 2 }
}
