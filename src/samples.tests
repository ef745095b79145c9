// Small networks for the tests.
import ./network { Controller, MailboxCount, Message, Network, Timing }

pub fn message(name: Str, priority: Int, sender: Size) -> Message {
  Message {
    name,
    priority,
    sender,
    subscribers: [],
    max_bytes: 8,
    deadline: 1000,
    is_queued: false,
  }
}

// Two controllers, on a wire where a transmission takes 400 us, and 100 us more for each byte.
pub fn network_of(messages: [Message], mailboxes: MailboxCount = 2) -> Network {
  Network {
    timing: Timing { tick_us: 1000, frame_us: 400, byte_us: 100 },
    controllers: [
      Controller { name: "front", command: ["front"], mailboxes },
      Controller { name: "rear", command: ["rear"], mailboxes },
    ],
    messages,
  }
}

pub const brake = 0
pub const speed = 1
pub const block = 2

// `front` sends brake, and `rear` sends speed and block, which is queued.
pub fn car(mailboxes: MailboxCount = 2) -> Network {
  network_of(
    [
      Message { ..message("brake", 1, 0), subscribers: [1] },
      message("speed", 2, 1),
      Message { ..message("block", 3, 1), is_queued: true, deadline: 10_000 },
    ],
    mailboxes,
  )
}
