// What the engineer reads while the run goes on.
import codec
import ./bus { Event }
import ./delays { Delay, Miss }
import ./meter { Traffic }
import ./network { MessageId, Network }

// Shows simulated time exactly, in milliseconds. A total over many misses may not fit in an Int.
pub fn ms(micros: i128) -> Text { "{micros / 1000}.{Int(micros % 1000).zero_pad(3)} ms" }

expect ms(0) == "0.000 ms" and ms(12_034) == "12.034 ms"

pub fn trace_line(network: Network, event: Event) -> Text {
  verb: Str = match event.kind {
    :offered(verdict) => verdict.name
    :withdrawn => "withdrawn"
    :nothing_to_withdraw => return ""
    :started => "started"
    :delivered(_) => "delivered"
  }

  payload: Text = if event.payload.is_empty() { "" } else { " {codec.hex(event.payload)}" }
  "{ms(event.at).pad_start(12)}  {verb.pad_end(9)}  {network.messages[event.message].name}{payload}\n"
}

// Says how late a message was, and what held it up.
pub fn explain_miss(network: Network, id: MessageId, delay: Delay, miss: Miss) -> Text {
  message = network.messages[id]
  outcome: Str = if delay.is_delivered { "delivered" } else { "still undelivered" }
  var text = "MISSED {message.name}: offered at {ms(delay.since)}, "
  text.add("{outcome} after {ms(delay.length)}, deadline {ms(message.deadline)}\n")

  for (time, cause) in causes(network, id, miss.traffic) {
    text.add("{ms(time).pad_start(12)}  {cause}\n")
  }

  losses = miss.losses
  if losses.overwritten > 0 {
    text.add("    overwritten {losses.overwritten.with_noun("time")}\n")
  }

  if losses.refused > 0 {
    holders =
      losses.holders.map(holder => "{holder.mailboxes} {network.messages[holder.message].name}")
    sender = network.controllers[message.sender].name
    text.add("    refused {losses.refused.with_noun("time")}, ")
    text.add("first when {sender}'s mailboxes held {holders.join(", ")}\n")
  }

  if losses.withdrawn > 0 {
    text.add("    withdrawn {losses.withdrawn.with_noun("time")}\n")
  }

  text
}

// The parts of a delay, longest first. A tie keeps the order of ids, so the more urgent is first.
fn causes(network: Network, late: MessageId, traffic: Traffic) -> List<(Int, Text)> {
  var parts = List<(Int, Text)>()
  for id, share in traffic.shares {
    if share.time == 0 { continue }
    parts.push((share.time, "{role(network, id, late)} ({share.frames.with_noun("frame")})"))
  }

  // The wire is never idle while a mailbox is in use, so there's no other kind of unblamed time.
  if traffic.unblamed > 0 {
    parts.push((traffic.unblamed, "no retry after a refusal, though a mailbox was free"))
  }

  parts.sort_by(((time, _)) => -time)
  parts
}

fn role(network: Network, carried: MessageId, late: MessageId) -> Text {
  name = network.messages[carried].name
  if carried < late { return "outranked by {name}" }
  if carried > late { return "blocked by {name}" }
  "sending {name} itself"
}
