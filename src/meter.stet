// The simulated clock, with running totals of how the wire has spent its time. The traffic in any
// period is the difference between two readings, so a long run needs no history.
import ./network { MessageId }

data Usage { time: Int = 0, started: Int = 0, finished: Int = 0 }

pub type Meter { pub readonly now: Int = 0, pub readonly idle: Int = 0, usage: List<Usage> }
  claim @now == @idle + @usage.sum(used => used.time)

// One message's part of a period. A frame counts even if only some of it was in the period.
pub data Share { time: Int = 0, frames: Int = 0 }

// What the wire did in a period. There's a share for each message.
pub data Traffic { idle: Int, shares: List<Share> }

pub spec fn Traffic.total(self) -> Int { @idle + @shares.sum(share => share.time) }

pub fn Meter.new(message_count: Size) -> Meter {
  Meter { usage: List.filled(message_count, Usage {}) }
}

pub fn Meter.count_start(edit self, message: MessageId) { @usage[message].started += 1 }
pub fn Meter.count_finish(edit self, message: MessageId) { @usage[message].finished += 1 }

pub fn Meter.advance(edit self, to: Int, carrying: MessageId?) {
  require @now <= to

  if carrying is some(message) { @usage[message].time += to - @now } else { @idle += to - @now }
  @now = to
}

pub fn Meter.traffic_since(self, earlier: Meter) -> Traffic {
  claim result.total() == @now - earlier.now

  if earlier.usage.size != @usage.size { panic("both readings are from one meter") }
  var shares = List<Share>()
  for id, used in @usage {
    before = earlier.usage[id]
    shares.push(Share { time: used.time - before.time, frames: used.started - before.finished })
  }

  Traffic { idle: @idle - earlier.idle, shares }
}

test "a period has the parts of the frames at its edges" {
  var meter = Meter(2)
  meter.count_start(0)
  meter.advance(30, 0)
  earlier = copy meter
  meter.advance(100, 0)
  meter.count_finish(0)
  meter.advance(150, none)
  meter.count_start(1)
  meter.advance(160, 1)
  expect meter.traffic_since(earlier)
    == Traffic { idle: 50, shares: [Share { time: 70, frames: 1 }, Share { time: 10, frames: 1 }] }
}
