const sample = `
  {
    "timing": {"tick_us": 1000, "frame_us": 400, "byte_us": 100},
    "controllers": [
      {"name": "abs", "command": ["./abs", "-v"], "mailboxes": 2},
      {"name": "dash", "command": ["./dash"], "mailboxes": 1}
    ],
    "messages": [
      {"name": "log", "priority": 9, "sender": "dash", "max_bytes": 8, "deadline_us": 9000,
       "queued": true},
      {"name": "brake", "priority": 1, "sender": "abs", "max_bytes": 2, "deadline_us": 2000,
       "subscribers": ["dash"]}
    ]
  }
  `

// Why the sample is rejected after this edit.
fn rejection(from: Str, to: Str) -> Text {
  _ = parse(sample.replace(from, to)) catch e { return e.reason }
  "accepted"
}

test "names are resolved, and messages are sorted by priority" {
  network = parse(sample)
  expect network.timing.wire_time(0) == 400 and network.timing.wire_time(8) == 1200
  expect network.controllers[0]
    == Controller { name: "abs", command: ["./abs", "-v"], mailboxes: 2 }
  expect network.messages[0] == Message {
    name: "brake",
    priority: 1,
    sender: 0,
    subscribers: [1],
    max_bytes: 2,
    deadline: 2000,
    is_queued: false,
  }

  expect network.messages[1].sender == 1 and network.messages[1].is_queued
}

test "a file that contradicts itself is rejected" {
  expect rejection(`"priority": 9`, `"priority": 1`) == "two messages have priority 1"
  expect rejection(`"log"`, `"brake"`) == "two messages are named brake"
  expect rejection(`"name": "dash"`, `"name": "abs"`) == "two controllers are named abs"
  expect rejection(`["dash"]`, `["dash", "dash"]`) == "brake repeats the subscriber dash"
  expect rejection(`["dash"]`, `["radio"]`) == "brake names radio, which isn't a controller"
  expect rejection(`"sender": "abs"`, `"sender": "x"`) == "brake names x, which isn't a controller"
}

test "of two mistakes, the first in the file is named, though its message is less urgent" {
  text = sample.replace(`"sender": "dash"`, `"sender": "x"`).replace(`["dash"]`, `["y"]`)
  expect parse(text) fails Invalid { reason: "log names x, which isn't a controller" }
}

test "a value that's out of range, or a misspelled field, is named" {
  expect rejection(`"tick_us": 1000`, `"tick_us": 0`).contains("timing.tick_us")
  expect rejection(`"frame_us": 400`, `"frame_us": 0`).contains("timing.frame_us")
  expect rejection(`"mailboxes": 1`, `"mailboxes": 0`).contains("controllers[1].mailboxes")
  expect rejection(`["./dash"]`, "[]").contains("must name a program")
  expect rejection(`["./dash"]`, "null").contains("controllers[1].command")
  expect rejection(`"log"`, `"a log"`).contains("messages[0].name")
  expect rejection("queued", "queue").contains("queue")
  expect rejection(`"max_bytes": 8`, `"max_bytes": 70000000000000000`)
    .starts_with("log could occupy")
}

// The sample's `log` has these fields too.
fn scheduled(fields: Str) -> Schedule? {
  parse(sample.replace(`"queued": true`, fields)).messages[1].schedule
}

fn bad_schedule(fields: Str) -> Text { rejection(`"queued": true`, fields) }

test "a schedule is read, with its defaults" {
  zeros = List.filled(8, u8(0))
  expect scheduled(`"queued": true`) is none
  expect scheduled(`"every_us": 5`) == Schedule { recurrence: :periodic(0, 5), payload: zeros }
  expect scheduled(`"every_us": 5, "first_us": 7, "payload": "0aFF"`)
    == Schedule { recurrence: :periodic(7, 5), payload: [10, 255] }

  // brake is the second in the file, but the most urgent.
  expect scheduled(`"after": "brake"`) == Schedule { recurrence: :triggered(0, 0), payload: zeros }
  expect scheduled(`"after": "brake", "lag_us": 9, "payload": ""`)
    == Schedule { recurrence: :triggered(0, 9), payload: [] }
}

test "a schedule that makes no sense is rejected, and its message is named" {
  expect bad_schedule(`"every_us": 5, "after": "brake"`) == "log has both every_us and after"
  expect bad_schedule(each(`"first_us": 0`, `"first_us": 0, "after": "brake"`))
    == "log has first_us, but no every_us"
  expect bad_schedule(each(`"lag_us": 0`, `"lag_us": 0, "every_us": 5`))
    == "log has lag_us, but no after"
  expect bad_schedule(`"payload": ""`) == "log has a payload, but no every_us or after"
  expect bad_schedule(`"after": "a horn"`) == `log comes after "a horn", which isn't a message`
  expect bad_schedule(`"after": "log"`) == "log comes after log, which dash doesn't subscribe to"
}

test "a payload has to be hex that fits" {
  start = `"every_us": 5, "payload": `
  expect bad_schedule("{start}\"{each("0", "zz", "0x00", "00 00", " 00 ", "+1", "é")}\"")
    == "log has a payload that isn't pairs of hex digits"
  expect bad_schedule("{start}\"{"ab".repeat(8)}\"") == "accepted"
  expect bad_schedule("{start}\"{"ab".repeat(9)}\"") == "log has a payload that's over max_bytes"
}

test "a schedule's times and size have limits" {
  (others, field, least) = each(
    (`"queued": true`, "every_us", 1),
    (`"every_us": 1`, "first_us", 0),
    (`"after": "brake"`, "lag_us", 0),
  )

  start = "{others}, \"{field}\": "
  expect bad_schedule("{start}{each(least, max_time)}") == "accepted"
  for value in ["{least - 1}", "{max_time + 1}", "1.5", "null"] {
    expect bad_schedule("{start}{value}").contains("messages[0].{field}")
  }

  expect rejection(`"max_bytes": 8`, `"max_bytes": 65536`) == "accepted"
  expect rejection(`"max_bytes": 8`, `"max_bytes": 65535, "every_us": 1`) == "accepted"
  expect rejection(`"max_bytes": 8`, `"max_bytes": 65536, "every_us": 1, "payload": ""`)
    == "log has a schedule, so its max_bytes can't be over 65535"
}

test "a repeat is found wherever it is in the list" (numbers: List<u8>) {
  values = numbers.map(number => "{number % 8}")
  if values.any(value => values.count(other => other == value) > 1) {
    expect check_distinct("two of", values) fails Invalid { .. }
  } else {
    check_distinct("two of", values)
  }
}

test "a transmission may last as long as the longest run, and no longer" {
  frame = `"frame_us": `
  expect rejection("{frame}400", "{frame}{max_time - 800}") == "accepted"
  expect rejection("{frame}400", "{frame}{max_time - 799}").starts_with("log could occupy")
}

test "a damaged file never causes a panic" (position: u16, new_byte: u8?) {
  var text = copy sample.bytes
  at = Int(position) % text.size
  if new_byte is some(byte) { text[at] = byte } else { text.truncate(at) }
  _ = parse(text) catch e { expect not e.reason.is_empty() }
}
