// The offers of one message, from when they're made until they're delivered or lost.
import ./network { Message }

pub type Payload = List<u8>

// `overwrote` means that the offer took the mailbox of an earlier one, which is lost.
pub type Verdict = accepted | overwrote | refused

pub data Counts { offered: Int = 0, delivered: Int = 0, overwritten: Int = 0, refused: Int = 0 }

pub type Outbox {
  pub readonly message: Message,
  pub readonly queue: Deque<Payload> = Deque(),  // The oldest is first.
  pub readonly on_wire: Payload? = none,
  pub readonly counts: Counts = Counts {},
}
  // Every offer is counted exactly once.
  claim @counts.offered
    == @counts.delivered
      + @counts.overwritten
      + @counts.refused
      + @queue.size
      + (if @on_wire is none { 0 } else { 1 })

pub fn Outbox.new(message: Message) -> Outbox { Outbox { message } }

// How many offers occupy a mailbox. One keeps its mailbox until its transmission ends.
pub fn Outbox.waiting(self) -> Int {
  claim result >= 0
  claim @counts.offered == @counts.delivered + @counts.overwritten + @counts.refused + result

  @queue.size + (if @on_wire is none { 0 } else { 1 })
}

pub fn Outbox.offer(edit self, take payload: Payload, has_free_mailbox: Bool) -> Verdict {
  claim @counts.offered == old @counts.offered + 1

  @counts.offered += 1
  if not @message.is_queued and edit @queue.last() is some(stale) {
    stale = payload
    @counts.overwritten += 1
    return :overwrote
  }

  if not has_free_mailbox {
    @counts.refused += 1
    return :refused
  }

  @queue.push_back(payload)
  :accepted
}

// Puts the oldest offer on the wire, and returns what it carries.
pub fn Outbox.start_sending(edit self) -> Payload {
  require @on_wire is none, @queue.size > 0

  payload = @queue.pop_front() else panic("the queue isn't empty")
  @on_wire = payload
  payload
}

pub fn Outbox.finish_sending(edit self) -> Payload {
  payload = @on_wire.take() else panic("only a transmission that started can finish")
  @counts.delivered += 1
  payload
}
