// What the program should write, for a run that went as the model's did. This shares no code with
// the real report or protocol, and it doesn't line up columns.
import codec
import ./delays { Miss }
import ./model { Happening, Model }

// A wait that ended in a delivery, or is still open.
data Waited { message: Int, since: Int, length: Int, is_open: Bool, miss: Miss? }

fn ms(micros: Int) -> Text { "{(F64(micros) / 1000.0).to_fixed(3)} ms" }

fn subject(model: Model, happening: Happening) -> Text {
  "{model.network.messages[happening.message].name} {codec.hex(happening.payload)}".trim()
}

// The lines that a controller reads about the log's entries from `first` on.
pub fn news(model: Model, controller: Size, first: Size) -> Text {
  var text = ""
  for happening in model.log[first..] {
    message = model.network.messages[happening.message]
    rest = "{happening.at} {subject(model, happening)}\n"
    if happening.verb == "delivered" {
      if message.sender == controller { text.add("sent {rest}") }
      if message.subscribers.has(controller) { text.add("received {rest}") }
    } else if happening.verb != "started" and message.sender == controller {
      text.add("{happening.verb} {rest}")
    }
  }

  text
}

// The deliveries in order, and then the open waits.
fn waits(model: Model) -> List<Waited> {
  var all = model.deliveries.map(delivery => Waited {
    message: delivery.message,
    since: delivery.since,
    length: delivery.at - delivery.since,
    is_open: false,
    miss: delivery.miss,
  })

  for message in 0..model.network.messages.size {
    for (since, miss) in model.open_delays(message) {
      all.push(Waited { message, since, length: model.history.size - since, is_open: true, miss })
    }
  }

  all
}

pub fn missed(model: Model) -> Int { waits(model).count(wait => wait.miss is not none) }

// The whole report, with --trace.
pub fn report(model: Model) -> Text {
  all = waits(model)
  var text = "", delivered = 0
  for happening in model.log {
    text.add("{ms(happening.at)} {happening.verb} {subject(model, happening)}\n")
    if happening.verb == "delivered" {
      text.add(explanation(model, all[delivered]))
      delivered += 1
    }
  }

  for wait in all[delivered..] { text.add(explanation(model, wait)) }

  text.add("message priority offered delivered overwritten refused waiting ")
  text.add("deadline worst delay missed\n")
  count = model.network.messages.size
  for id in 0..count {
    text.add(row(model, id, all.filter(wait => wait.message == id)))
  }

  for id in 0..count {
    text.add(crowding(model, id, all.filter(wait => wait.message == id)))
  }

  absent = model.network.controllers.filter(controller => controller.command is none)
  if not absent.is_empty() {
    text.add("Stand-ins: {absent.map(controller => "{controller.name}").join(", ")}\n")
  }

  now = model.history.size
  text.add("{missed(model).with_noun("deadline")} missed in {ms(now)}.")
  if now == 0 { return text }
  busy = model.history.count(instant => instant.sending is not none)
  "{text} The wire was busy {(F64(100 * busy) / F64(now)).to_fixed(1)}% of the time."
}

fn explanation(model: Model, wait: Waited) -> Text {
  miss = wait.miss else return ""
  messages = model.network.messages
  late = messages[wait.message]
  outcome: Str = if wait.is_open { "still undelivered" } else { "delivered" }
  var text = "MISSED {late.name}: offered at {ms(wait.since)}, {outcome} after {ms(wait.length)}, "
  text.add("deadline {ms(late.deadline)}\n")

  for time in reverse 1..=wait.length {
    for id, share in miss.traffic.shares {
      if share.time != time { continue }
      name = messages[id].name
      role: Text = match (messages[id].priority - late.priority).sign() {
        -1 => "outranked by {name}"
        0 => "sending {name} itself"
        else => "blocked by {name}"
      }

      text.add("{ms(time)} {role} ({share.frames.with_noun("frame")})\n")
    }

    if miss.traffic.unblamed == time {
      text.add("{ms(time)} no retry after a refusal, though a mailbox was free\n")
    }
  }

  losses = miss.losses
  if losses.overwritten > 0 {
    text.add("overwritten {losses.overwritten.with_noun("time")}\n")
  }

  if losses.refused > 0 {
    sender = model.network.controllers[late.sender].name
    held = losses.holders.map(holder => "{holder.mailboxes} {messages[holder.message].name}")
    text.add("refused {losses.refused.with_noun("time")}, ")
    text.add("first when {sender}'s mailboxes held {held.join(", ")}\n")
  }

  if losses.withdrawn == 0 { return text }
  text + "withdrawn {losses.withdrawn.with_noun("time")}\n"
}

fn row(model: Model, id: Size, own: [Waited]) -> Text {
  message = model.network.messages[id]
  fates = model.entries.filter(entry => entry.message == id).map(entry => entry.fate)
  counts = [
    fates.size,
    fates.count(fate => fate is :delivered),
    fates.count(fate => fate is :overwritten),
    fates.count(fate => fate is :refused | :withdrawn),
    fates.count(fate => fate is :waiting | :sending),
  ].map(count => "{count}")

  var worst: Text = "-"
  if own.map(wait => wait.length).max() is some(longest) {
    worst = ms(longest)
    if own.any(wait => wait.length == longest and wait.is_open) { worst.insert(0, ">") }
  }

  late = own.count(wait => wait.miss is not none)
  "{message.name} {message.priority} {counts.join(" ")} {ms(message.deadline)} {worst} {late}\n"
}

// With at most four messages, every rival is named.
fn crowding(model: Model, id: Size, own: [Waited]) -> Text {
  var rivals = List<(Int, Text)>()
  for rival, message in model.network.messages {
    time =
      own.sum(wait => if wait.miss is some(miss) { miss.traffic.shares[rival].time } else { 0 })
    if rival != id and time > 0 { rivals.push((time, "{message.name} ({ms(time)})")) }
  }

  if rivals.is_empty() { return "" }
  names = rivals.sorted_by(rival => -rival.0).map(rival => "{rival.1}")
  "{model.network.messages[id].name} was crowded out by {names.join(", ")}\n"
}
