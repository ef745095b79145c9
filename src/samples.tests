// Small networks for the tests.
import ./network { Message }

pub fn message(name: Str, priority: Int, sender: Size) -> Message {
  Message {
    name,
    priority,
    sender,
    subscribers: [],
    max_bytes: 8,
    deadline: 1000,
    is_queued: false,
  }
}
