// The lines that pass between the bus and a controller. README.md describes them.
import codec
import ./bus { Event, Offer, Request }
import ./network { ControllerId, MessageId, Network }

// A line that a controller writes.
pub type Line = request(Request) | done

pub table Mistake | text: Str {
  unknown_line    | "a line has to be `offer NAME [HEX]`, `withdraw NAME` or `done TIME`"
  wrong_time      | "that isn't the time of this tick"
  not_its_own     | "it isn't the sender of any message of that name"
  bad_payload     | "a payload has to be pairs of hex digits"
  long_payload    | "that payload is over the message's max_bytes"
}

// What one controller may offer or withdraw.
pub type Vocabulary { messages: Map<Text, Allowed>, pub readonly max_line_bytes: Size }

data Allowed { id: MessageId, max_bytes: Size }

// Room on a line for its verb, its time and any extra spaces.
const line_slack = 1024

pub fn Vocabulary.new(network: Network, controller: ControllerId) -> Vocabulary {
  var messages = Map<Text, Allowed>(), longest = 0
  for id, message in network.messages {
    if message.sender != controller { continue }
    messages[message.name] = Allowed { id, max_bytes: message.max_bytes }
    longest = max(longest, message.name.size + 2 * message.max_bytes)
  }

  // No line could be longer than the longest list.
  Vocabulary { messages, max_line_bytes: min(longest + line_slack, Size.max_items()) }
}

// Reads one line of a controller's answer to the tick at `now`.
pub fn Vocabulary.parse(self, line: [u8], now: Int) -> Line {
  text = line.utf8() else fail Mistake.unknown_line
  match text.words().list() {
    ["offer", name] => :request(:offer(@offer(name, "")))
    ["offer", name, hex] => :request(:offer(@offer(name, hex)))
    ["withdraw", name] => {
      allowed = @messages.get(name) else fail Mistake.not_its_own
      :request(:withdraw(allowed.id))
    }
    ["done", time] => if time.to_int() == now { :done } else { fail Mistake.wrong_time }
    else => fail Mistake.unknown_line
  }
}

fn Vocabulary.offer(self, name: Str, hex: Str) -> Offer {
  allowed = @messages.get(name) else fail Mistake.not_its_own
  payload = codec.from_hex(hex) else fail Mistake.bad_payload
  if payload.size > allowed.max_bytes { fail Mistake.long_payload }
  Offer { message: allowed.id, payload }
}

// What a controller has to answer. It may react to its last news before it sees `stop`, so that
// answer can have requests too.
pub type Prompt = tick | stop

pub fn Prompt.line(self, now: Int) -> Text { "{@name} {now}\n" }

// All that one controller has to hear of an event.
pub spec fn news_for(controller: Int, network: Network, event: Event) -> [u8] {
  message = network.messages.get(event.message) else return []
  is_sender = message.sender == controller
  match event.kind {
    :offered(verdict) => if is_sender {
      line_about(event, verdict.name.bytes, message.name.bytes)
    } else {
      []
    }
    :withdrawn => if is_sender {
      line_about(event, "withdrawn".bytes, message.name.bytes)
    } else {
      []
    }
    :nothing_to_withdraw | :started => []
    :delivered(_) => {
      sent = if is_sender { line_about(event, "sent".bytes, message.name.bytes) } else { [] }
      received = line_about(event, "received".bytes, message.name.bytes)
      sent + message.subscribers.flat_map(id => if id == controller { received } else { [] })
    }
  }
}

spec fn line_about(event: Event, verb: [u8], name: [u8]) -> [u8] {
  hex = if event.payload.size == 0 { [] } else { " ".bytes + codec.hex_of(event.payload) }
  verb + " ".bytes + signed_decimal(event.at) + " ".bytes + name + hex + "\n".bytes
}

// Adds a line to the news of each controller that has to hear of this event.
pub fn announce(network: Network, event: Event, edit news: [Text]) {
  claim every id, lines in news {
    lines.bytes == (old news)[id].bytes + news_for(id, network, event)
  }

  message = network.messages[event.message]
  match event.kind {
    :offered(verdict) => news[message.sender].add(event_line(verdict.name, message.name, event))
    :withdrawn => news[message.sender].add(event_line("withdrawn", message.name, event))
    :nothing_to_withdraw | :started => {}
    :delivered(_) => {
      news[message.sender].add(event_line("sent", message.name, event))
      received = event_line("received", message.name, event)
      for subscriber in message.subscribers { news[subscriber].add(received) }
    }
  }
}

fn event_line(verb: Str, name: Str, event: Event) -> Text {
  claim result.bytes == line_about(event, verb.bytes, name.bytes)

  if event.payload.is_empty() { return "{verb} {event.at} {name}\n" }
  "{verb} {event.at} {name} {codec.hex(event.payload)}\n"
}
