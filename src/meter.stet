// The simulated clock, with running totals of the traffic that it has been shown. The traffic in
// any period is the difference between two readings, so a long run needs no history.
import ./network { MessageId }

pub data Transmission { message: MessageId, ends: Int }

// A frame is counted when it's first shown.
data Usage { time: Int = 0, frames: Int = 0 }

pub type Meter {
  pub readonly now: Int = 0,
  pub readonly idle: Int = 0,                 // The time in which it was shown no traffic.
  usage: Frozen<List<Usage>>,                 // Readings share this until there's more traffic.
  pub readonly latest: Transmission? = none,  // The last frame that it was shown any of.
}
  claim @now == @idle + @usage.sum(used => used.time)

// One message's part of a period.
pub data Share { time: Int = 0, frames: Int = 0 }

// What a period is put down to. There's a share for each message.
pub data Traffic { unblamed: Int, shares: List<Share> }

pub spec fn Traffic.total(self) -> Int { @unblamed + @shares.sum(share => share.time) }
pub spec fn Traffic.time_of(self, id: Int) -> Int { @shares.get(id)?.time else 0 }
pub spec fn Meter.time_of(self, id: Int) -> Int { @usage.get(id)?.time else 0 }

pub fn Traffic.add(edit self, other: Traffic) {
  require other.shares.size == @shares.size

  claim @total() == (old self).total() + other.total()
  claim every id: Int { @time_of(id) == (old self).time_of(id) + other.time_of(id) }

  @unblamed += other.unblamed
  for id, share in other.shares {
    @shares[id].time += share.time
    @shares[id].frames += share.frames
  }
}

pub fn Meter.new(message_count: Size) -> Meter {
  Meter { usage: Frozen.of(List.filled(message_count, Usage {})) }
}

// A meter may be shown any parts of a frame.
pub fn Meter.advance(edit self, to: Int, shown: Transmission?) {
  require @now <= to

  claim every id: Int {
    @time_of(id) == (old self).time_of(id) + (if shown?.message == id { to - old @now } else { 0 })
  }

  if to == @now { return }
  elapsed = to - @now
  @now = to
  if shown is some(frame) {
    is_new = @latest != frame
    @usage.edit_value(usage => {
      usage[frame.message].time += elapsed
      if is_new { usage[frame.message].frames += 1 }
    })

    @latest = frame
  } else {
    @idle += elapsed
  }
}

pub fn Meter.has_seen_traffic(self, earlier: Meter) -> Bool {
  @now - @idle > earlier.now - earlier.idle
}

pub fn Meter.has_seen_message(self, id: MessageId, earlier: Meter) -> Bool {
  @usage[id].time > earlier.usage[id].time
}

// This has the frames that it was first shown since `earlier`.
pub fn Meter.traffic_since(self, earlier: Meter) -> Traffic {
  claim result.total() == @now - earlier.now
  claim every id: Int { result.time_of(id) == @time_of(id) - earlier.time_of(id) }

  if earlier.usage.size != @usage.size { panic("both readings are from one meter") }
  var shares = List<Share>()
  for id, used in @usage.value {
    before = earlier.usage[id]
    shares.push(Share { time: used.time - before.time, frames: used.frames - before.frames })
  }

  Traffic { unblamed: @idle - earlier.idle, shares }
}
