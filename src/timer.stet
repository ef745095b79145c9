// Keeps track of when one of a stand-in's messages is due.
import ./network { MessageId, Recurrence }

pub type Timer {
  pub readonly recurrence: Recurrence,
  upcoming: Deque<Int>,  // The next periodic time, or the end of each lag that's running, in order.
}

pub fn Timer.new(recurrence: Recurrence) -> Timer {
  var upcoming = Deque<Int>()
  if recurrence is :periodic(first, _) { upcoming.push_back(first) }
  Timer { recurrence, upcoming }
}

pub fn Timer.next_due(self) -> Int? { @upcoming.first() }

// Returns whether the message is due now, and if so moves on to its next time.
pub fn Timer.take_due(edit self, now: Int) -> Bool {
  if @next_due() != now { return false }

  _ = @upcoming.pop_front()
  if @recurrence is :periodic(_, interval) { @upcoming.push_back(now + interval) }
  true
}

pub fn Timer.note_delivery(edit self, message: MessageId, now: Int) {
  if @recurrence is :triggered(trigger, lag) and trigger == message {
    @upcoming.push_back(now + lag)
  }
}
