const sample = `
  {
    "timing": {"tick_us": 1000, "frame_us": 400, "byte_us": 100},
    "controllers": [
      {"name": "abs", "command": ["./abs", "-v"], "mailboxes": 2},
      {"name": "dash", "command": ["./dash"], "mailboxes": 1}
    ],
    "messages": [
      {"name": "log", "priority": 9, "sender": "dash", "max_bytes": 8, "deadline_us": 9000,
       "queued": true},
      {"name": "brake", "priority": 1, "sender": "abs", "max_bytes": 2, "deadline_us": 2000,
       "subscribers": ["dash"]}
    ]
  }
  `

// Why the sample is rejected after this edit.
fn rejection(from: Str, to: Str) -> Text {
  _ = parse(sample.replace(from, to)) catch e { return e.reason }
  "accepted"
}

test "names are resolved, and messages are sorted by priority" {
  network = parse(sample)
  expect network.timing.wire_time(0) == 400 and network.timing.wire_time(8) == 1200
  expect network.controllers[0]
    == Controller { name: "abs", command: ["./abs", "-v"], mailboxes: 2 }
  expect network.messages[0] == Message {
    name: "brake",
    priority: 1,
    sender: 0,
    subscribers: [1],
    max_bytes: 2,
    deadline: 2000,
    is_queued: false,
  }

  expect network.messages[1].sender == 1 and network.messages[1].is_queued
}

test "a file that contradicts itself is rejected" {
  expect rejection(`"priority": 9`, `"priority": 1`) == "two messages have priority 1"
  expect rejection(`"log"`, `"brake"`) == "two messages are named brake"
  expect rejection(`"name": "dash"`, `"name": "abs"`) == "two controllers are named abs"
  expect rejection(`["dash"]`, `["dash", "dash"]`) == "brake repeats the subscriber dash"
  expect rejection(`["dash"]`, `["radio"]`) == "brake names radio, which isn't a controller"
  expect rejection(`"sender": "abs"`, `"sender": "x"`) == "brake names x, which isn't a controller"
}

test "a value that's out of range, or a misspelled field, is named" {
  expect rejection(`"tick_us": 1000`, `"tick_us": 0`).contains("timing.tick_us")
  expect rejection(`"frame_us": 400`, `"frame_us": 0`).contains("timing.frame_us")
  expect rejection(`"mailboxes": 1`, `"mailboxes": 0`).contains("controllers[1].mailboxes")
  expect rejection(`["./dash"]`, "[]").contains("must name a program")
  expect rejection(`["./dash"]`, "null").contains("controllers[1].command")
  expect rejection(`"log"`, `"a log"`).contains("messages[0].name")
  expect rejection("queued", "queue").contains("queue")
  expect rejection(`"max_bytes": 8`, `"max_bytes": 70000000000000000`)
    .starts_with("log could occupy")
}

test "a repeat is found wherever it is in the list" (numbers: List<u8>) {
  values = numbers.map(number => "{number % 8}")
  if values.any(value => values.count(other => other == value) > 1) {
    expect check_distinct("two of", values) fails Invalid { .. }
  } else {
    check_distinct("two of", values)
  }
}

test "a transmission may last as long as the longest run, and no longer" {
  frame = `"frame_us": `
  expect rejection("{frame}400", "{frame}{max_time - 800}") == "accepted"
  expect rejection("{frame}400", "{frame}{max_time - 799}").starts_with("log could occupy")
}

test "a damaged file never causes a panic" (position: u16, new_byte: u8?) {
  var text = copy sample.bytes
  at = Int(position) % text.size
  if new_byte is some(byte) { text[at] = byte } else { text.truncate(at) }
  _ = parse(text) catch e { expect not e.reason.is_empty() }
}
