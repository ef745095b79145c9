// Sets up a bus and its controllers, for tests that run the real main on a simulated machine.
import exec { Script, ScriptStep }
import json { Json }
import server/scenarios
import /src/main { with_tool }
import /src/network { Controller, Timing }

with scenarios

// The bus file, which is described here apart from the code that reads it.
pub data TestBus { timing: Timing, controllers: List<Controller>, messages: List<TestMessage> }

TestBus is Json

pub data TestMessage {
  name: Text,
  priority: Int,
  sender: Text,
  subscribers: List<Text> = [],
  max_bytes: Int = 0,
  deadline_us: Int = 5000,
  queued: Bool = false,
  every_us: Int? = none,
  first_us: Int? = none,
  after: Text? = none,
  lag_us: Int? = none,
  payload: Text? = none,
}

pub fn timing(frame_us: Int, byte_us: Int = 0, tick_us: Int = 1000) -> Timing {
  Timing { tick_us, frame_us, byte_us }
}

// A controller whose command is its own name.
pub fn running(name: Str, mailboxes: Int = 1) -> Controller {
  Controller { name, command: [name], mailboxes }
}

pub fn stand_in(name: Str, mailboxes: Int = 1) -> Controller {
  Controller { name, command: none, mailboxes }
}

// A bus for tests in which it matters little.
pub fn car() -> TestBus {
  TestBus {
    timing: timing(frame_us: 400, byte_us: 100),
    controllers: [
      Controller { ..running("rear"), command: ["rear", "-v"] },
      running("front", mailboxes: 2),
    ],
    messages: [
      TestMessage {
        name: "brake",
        priority: 1,
        sender: "front",
        max_bytes: 8,
        deadline_us: 1200,
        subscribers: ["rear"],
      },
      TestMessage { name: "speed", priority: 2, sender: "rear", max_bytes: 8, deadline_us: 1000 },
      TestMessage { name: "block", priority: 3, sender: "rear", max_bytes: 8, deadline_us: 2000 },
    ],
  }
}

pub fn TestBus.save(self) { scenarios.write_file("bus.json", json.encode(self)) }

// Plays the scene on a new machine, where bus.json holds this bus.
pub fn with_bus(bus: TestBus, scene: fn()) {
  with_tool(() => {
    bus.save()
    scene()
  })
}

// Scripts a controller's next run, of this many ticks of 1 ms. At each, it thinks for `pause`, and
// writes the lines that are listed for that millisecond. Any for the run's end answer `stop`.
pub fn script(name: Str, ticks: Int, lines: [(Int, Str)] = [], pause: Duration = 0s) {
  var steps = List<ScriptStep>()
  for ms in 0..ticks {
    steps.append([:read_until("tick {ms * 1000}\n"), :sleep(pause), :stdout(answer(ms, lines))])
  }

  steps.push(:read_to_end)
  if lines.any(((ms, _)) => ms == ticks) { steps.push(:stdout(answer(ticks, lines))) }
  Exec.register_once(name, Script { steps })
}

fn answer(ms: Int, lines: [(Int, Str)]) -> Text {
  var text = ""
  for (at, line) in lines {
    if at == ms { text.add("{line}\n") }
  }

  text + "done {ms * 1000}\n"
}

// A report's lines, whatever the widths of its columns.
pub fn without_layout(text: Str) -> List<Text> {
  text.lines().filter(line => not line.is_blank()).map(line => line.words().list().join(" "))
}
