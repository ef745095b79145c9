// When the timer is due in its first 20 microseconds, given each delivery's time and message.
fn due_times(recurrence: Recurrence, deliveries: [(Int, MessageId)]) -> List<Int> {
  var timer = Timer(recurrence), times = List<Int>()
  for now in 0..20 {
    for (at, message) in deliveries {
      if at == now { timer.note_delivery(message, now) }
    }

    if timer.take_turn(now, can_retry: false) { times.push(now) }
  }

  times
}

test "a periodic message is due at its first time, and then at its interval" {
  expect due_times(:periodic(0, 7), [(3, 0)]) == [0, 7, 14]
  expect due_times(:periodic(17, 1), []) == [17, 18, 19]
}

test "each delivery of the trigger starts a lag, even if an earlier one is still running" {
  expect due_times(:triggered(1, 5), [(2, 1), (3, 0), (4, 1), (7, 1)]) == [7, 9, 12]
  expect due_times(:triggered(1, 0), [(2, 1), (3, 1)]) == [2, 3]
  expect due_times(:triggered(1, 0), []).is_empty()
}
