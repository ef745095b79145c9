// Runs the whole program on random buses. Every word of the report, every line that a controller
// reads and the exit code have to be the slow model's.
import codec
import exec { Script, ScriptStep }
import random
import server/scenarios { run_command }
import /src/model { Model }
import /src/model_text
import /src/network { Controller, Message, Network, Recurrence, Schedule, Timing }
import ./rig { TestBus, TestMessage, with_bus, without_layout }

with scenarios

test "a whole run agrees with the model, however the controllers race" (seed: u32, breaks: Bool) {
  var rng = random.new(seed)
  network = random_network(edit rng)
  expect_as_modeled(network, rng, breaks)
}

test "a whole run with stand-ins agrees with the model" (seed: u32, breaks: Bool) {
  var rng = random.new(seed)
  var network = random_network(edit rng)
  for id in 0..4 {
    network.messages[id].schedule = random_schedule(network, id, edit rng)
  }

  for _ in 0..=rng.below(4) { network.controllers[rng.below(3)].command = none }
  expect_as_modeled(network, rng, breaks)
}

test "a whole run with withdrawals agrees with the model" (seed: u32, breaks: Bool) {
  var rng = random.new(seed)
  var network = random_network(edit rng)
  network.timing.frame_us = 1 + rng.below(8)  // A frame often lasts for several ticks.
  for id in 0..4 {
    network.messages[id].schedule = random_schedule(network, id, edit rng)
  }

  if rng.below(2) == 0 { network.controllers[rng.below(3)].command = none }
  expect_as_modeled(network, rng, breaks, withdraws: true)
}

// Three controllers and four messages, with times so short that many things tie.
fn random_network(edit rng: random.Rng) -> Network {
  timing = Timing { tick_us: 1 + rng.below(6), frame_us: 1 + rng.below(2), byte_us: rng.below(2) }
  var network = Network { timing, controllers: [], messages: [] }
  for id in 0..3 {
    network.controllers.push(Controller {
      name: "c{id}",
      command: ["c{id}"],
      mailboxes: 1 + rng.below(3),
    })
  }

  slack = [3, 10, 100][rng.below(3)]
  for id in 0..4 {
    var listeners: List<Size> = [0, 1, 2]
    rng.shuffle(edit listeners)
    network.messages.push(Message {
      name: "m{id}",
      priority: 5 * id - 5,
      sender: rng.below(3),
      subscribers: listeners[..rng.below(4)],
      max_bytes: 2,
      deadline: 1 + rng.below(slack),
      is_queued: rng.below(2) == 0,
    })
  }

  network
}

fn random_schedule(network: Network, id: Size, edit rng: random.Rng) -> Schedule? {
  if rng.below(6) == 0 { return none }

  trigger = rng.below(4)
  is_heard = network.messages[trigger].subscribers.has(network.messages[id].sender)
  recurrence: Recurrence = if is_heard {
    :triggered(trigger, rng.below(2) * rng.below(8))
  } else {
    :periodic(rng.below(4), 1 + rng.below(8))
  }

  Schedule { recurrence, payload: List.filled(rng.below(3), u8.wrap(0xa0 + id)) }
}

fn TestMessage.with_schedule(take self, schedule: Schedule?) -> TestMessage {
  Schedule { recurrence, payload: bytes } = schedule else return self
  payload = codec.hex(bytes)
  match recurrence {
    :periodic(first_us, every_us) => TestMessage { ..self, first_us, every_us, payload }
    :triggered(trigger, lag_us) => TestMessage { ..self, after: "m{trigger}", lag_us, payload }
  }
}

fn shuffled_bus(network: Network, edit rng: random.Rng) -> TestBus {
  var messages = network.messages.map(
    message => TestMessage {
      name: message.name,
      priority: message.priority,
      sender: "c{message.sender}",
      subscribers: message.subscribers.map(id => "c{id}"),
      max_bytes: message.max_bytes,
      deadline_us: message.deadline,
      queued: message.is_queued,
    }.with_schedule(message.schedule)
  )

  rng.shuffle(edit messages)
  TestBus { timing: network.timing, controllers: network.controllers, messages }
}

// Plays a random run on the model, and notes what each controller has to do and should read.
data Rehearsal {
  model: Model,
  rng: random.Rng,
  withdraws: Bool,
  scripts: List<List<ScriptStep>> = [[], [], []],
  inputs: List<Text> = ["", "", ""],
  announced: Size = 0,  // How much of the model's log the controllers have been told.
}

// Each controller that runs answers this prompt with some requests, and pauses before each line.
fn Rehearsal.ask(edit self, verb: Str) {
  now = @model.history.size
  for id in 0..3 {
    @inputs[id].add("{model_text.news(@model, id, @announced)}{verb} {now}\n")
  }

  @announced = @model.log.size

  for id in 0..3 {
    if @model.network.controllers[id].command is none {
      if verb == "tick" { @model.stand_in(id) }
      continue
    }

    var lines = List<Text>()
    for _ in 0..@rng.below(if @withdraws { 12 } else { 5 }) {
      message = @rng.below(4)
      if @model.network.messages[message].sender != id { continue }
      if @withdraws and @rng.below(5) < 2 {
        @model.withdraw(message)
        lines.push("withdraw m{message}\n")
        continue
      }

      payload = List.filled(@rng.below(3), u8.wrap(@model.entries.size))
      @model.offer(message, payload)
      lines.push("offer m{message} {codec.hex(payload)}\n")
    }

    lines.push("done {now}\n")
    @scripts[id].push(:read_until("{verb} {now}\n"))
    for line in lines {
      @scripts[id].append([:sleep(@rng.below(4) * 1ms), :stdout(line)])
    }
  }
}

// If `breaks` is true, a controller that runs writes a bad line at some point.
fn expect_as_modeled(
  network: Network,
  take rng: random.Rng,
  breaks: Bool,
  withdraws: Bool = false,
) {
  bus = shuffled_bus(network, edit rng)
  running = [0, 1, 2].filter(id => network.controllers[id].command is not none)
  end = 1 + rng.below(24)
  culprit: Int? = if breaks and not running.is_empty() {
    running[rng.below(running.size)]
  } else {
    none
  }

  last = if culprit is none { end } else { rng.below(end + 1) }

  var rehearsal = Rehearsal { model: Model { network }, rng, withdraws }
  while rehearsal.model.history.size < last {
    rehearsal.ask("tick")
    rehearsal.model.pass_microsecond()
    while rehearsal.model.history.size < end
        and rehearsal.model.history.size % network.timing.tick_us > 0 {
      for id in 0..3 { rehearsal.model.stand_in(id) }
      rehearsal.model.pass_microsecond()
    }
  }

  // If a controller writes a bad line in place of its last `done`, nobody's last offers count.
  completed = rehearsal.model
  rehearsal.ask(if completed.history.size < end { "tick" } else { "stop" })
  expected = if culprit is none { rehearsal.model } else { completed }
  with_bus(bus, () => {
    for id in running {
      var steps = rehearsal.scripts[id]
      if id == culprit { steps[steps.size - 1] = :stdout("oops\n") }
      Exec.register_once("c{id}", Script { steps: steps + [ScriptStep.read_to_end] })
    }

    result = run_command("bus.json --for {end}us --trace")
    expect without_layout(result.stdout) == without_layout(model_text.report(expected))
    expect Exec.calls.size == running.size
    for process, id in running { expect Exec.stdin_of(process) == rehearsal.inputs[id] }
    if culprit is some(id) {
      expect result.exit_code == 3 and result.stderr.contains("c{id} wrote \"oops\"")
    } else {
      expect result.exit_code == min(model_text.missed(expected), 1) and result.stderr == ""
    }

    // Whatever the model says, a stand-in is never late for want of a retry.
    for miss in result.stdout.split_text("MISSED m").list()[1..] {
      sender = network.messages[miss[..1].to_int() else panic("its name has a digit")].sender
      expect running.has(sender) or not miss.contains("no retry")
    }
  })
}
