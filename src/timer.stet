// Decides when one of a stand-in's messages is offered.
import ./network { MessageId, Recurrence }

// Whether a message is due at `time`, if its trigger was delivered at the times in `heard`.
pub spec fn is_due(recurrence: Recurrence, heard: [Int], time: Int) -> Bool {
  match recurrence {
    :periodic(first, interval) => first <= time and (time - first) % interval == 0
    :triggered(_, lag) => any at in heard { at + lag == time }
  }
}

pub spec fn is_rising(times: [Int]) -> Bool {
  every later in 0..times.size {
    every earlier in 0..later { times[earlier] < times[later] }
  }
}

pub type Timer {
  pub readonly recurrence: Recurrence,
  upcoming: Deque<Int>,  // The next periodic time, or the end of each lag that's running, in order.
  pub readonly heard: ProofOnly<List<Int>> = proof_only([]),  // When its trigger was delivered.
  pub readonly offered: ProofOnly<List<Int>> = proof_only([]),  // When it was offered.
  pub readonly latest_turn: ProofOnly<Int> = proof_only(-1),
}
  // It has been offered at most once in each microsecond.
  claim is_rising(@offered) and every at in @offered { at <= @latest_turn }
  // Every time that it's due has had its offer, or is still to come.
  claim every time: Int {
    if is_due(@recurrence, @heard, time) {
      if time <= @latest_turn {
        @offered.has(time)
      } else if @recurrence is :periodic(_, _) {
        @upcoming.size == 1 and @upcoming[0] <= time
      } else {
        @upcoming.items().has(time)
      }
    }
  }
  claim is_rising(@upcoming.items())
  claim every time in @upcoming.items() {
    @latest_turn < time and is_due(@recurrence, @heard, time)
  }

pub fn Timer.new(recurrence: Recurrence) -> Timer {
  var upcoming = Deque<Int>()
  if recurrence is :periodic(first, _) { upcoming.push_back(first) }
  Timer { recurrence, upcoming }
}

pub fn Timer.next_due(self) -> Int? { @upcoming.first() }

// Whether it can take a turn now, having skipped no time at which it was due.
pub spec fn Timer.is_ready(self, now: Int) -> Bool {
  @latest_turn < now and (@upcoming.size == 0 or now <= @upcoming[0])
}

// Returns whether to offer the message now.
pub fn Timer.take_turn(edit self, now: Int, can_retry: Bool) -> Bool {
  proved require @is_ready(now)

  claim result == (is_due(@recurrence, @heard, now) or can_retry)
  claim @offered == if result { old @offered + [now] } else { old @offered }
  claim @latest_turn == now and @heard == old @heard and @recurrence == old @recurrence

  is_time = @next_due() == now
  if is_time {
    _ = @upcoming.pop_front()
    if @recurrence is :periodic(_, interval) { @upcoming.push_back(now + interval) }
  }

  @latest_turn = proof_only(now)
  if is_time or can_retry { @offered = proof_only(@offered + [now]) }
  is_time or can_retry
}

// Whether all that it has heard since `earlier` is this delivery, if that's of its trigger.
pub spec fn Timer.has_noted(self, earlier: Timer, message: Int, now: Int) -> Bool {
  is_trigger = @recurrence is :triggered(trigger, _) and trigger == message
  @is_ready(now)
    and @recurrence == earlier.recurrence
    and @offered == earlier.offered
    and @heard == earlier.heard + if is_trigger { [now] } else { [] }
}

pub fn Timer.note_delivery(edit self, message: MessageId, now: Int) {
  proved require @is_ready(now) and every at in @heard { at < now }

  claim @has_noted(old self, message, now)

  if @recurrence is :triggered(trigger, lag) and trigger == message {
    @upcoming.push_back(now + lag)
    @heard = proof_only(@heard + [now])
  }
}
