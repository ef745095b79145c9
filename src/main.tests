// These tests run the real main on a simulated machine, with scripted controllers.
import exec { Script, ScriptStep }
import json { Json }
import unix { SignalKind }
import server/scenarios { CommandResult, run_command, start_command, write_file }
import ./network { Controller, Timing }

with scenarios

const bus_file = `
  {
    "timing": {"tick_us": 1000, "frame_us": 400, "byte_us": 100},
    "controllers": [
      {"name": "rear", "command": ["rear", "-v"], "mailboxes": 1},
      {"name": "front", "command": ["front"], "mailboxes": 2}
    ],
    "messages": [
      {"name": "brake", "priority": 1, "sender": "front", "max_bytes": 8, "deadline_us": 1200,
       "subscribers": ["rear"]},
      {"name": "speed", "priority": 2, "sender": "rear", "max_bytes": 8, "deadline_us": 1000},
      {"name": "block", "priority": 3, "sender": "rear", "max_bytes": 8, "deadline_us": 2000}
    ]
  }
  `

pub fn with_tool(scene: fn()) {
  scenarios.run(main, autostart: false, files: [("bus.json", bus_file)], scene)
}

// Scripts a controller that writes each of these at a tick, after thinking for `pause`.
fn script(name: Str, ticks: [Str], pause: Duration = 0s) {
  var steps = List<ScriptStep>()
  for tick, lines in ticks {
    steps.push(:read_until("tick {tick * 1000}\n"))
    steps.push(:sleep(pause))
    steps.push(:stdout("{lines}done {tick * 1000}\n"))
  }

  Exec.register_once(name, Script { steps: steps + [ScriptStep.read_to_end] })
}

test "the urgent message wins, however long each controller takes to answer" (front: u8, rear: u8) {
  with_tool(() => {
    script("front", ["offer brake 01\n", ""], Int(front) * 10ms)
    script("rear", ["offer speed\n", ""], Int(rear) * 10ms)
    result = run_command("bus.json --for 1500us --trace")
    expect result.exit_code == 0 and result.stderr == ""
    trace_lines = """
          0.000 ms  accepted   speed
          0.000 ms  accepted   brake 01
          0.000 ms  started    brake 01
          0.500 ms  delivered  brake 01
          0.500 ms  started    speed
          0.900 ms  delivered  speed

      """
    expect result.stdout.starts_with(trace_lines)
    expect Exec.calls == [["rear", "-v"], ["front"]]
    expect Exec.stdin_of(0)
      == "tick 0\naccepted 0 speed\nreceived 500 brake 01\nsent 900 speed\ntick 1000\nstop 1500\n"
  })
}

test "a slow controller stops the run, and isn't skipped" {
  with_tool(() => {
    script("front", ["offer brake\n"], 3s)
    script("rear", ["offer speed\n"])
    result = run_command("bus.json --for 1ms --trace --timeout 2s")
    expect result.exit_code == 3 and not result.stdout.contains("started")
    expect result.stderr
      == "pretendbus: stopped at 0.000 ms: front didn't respond in time (see --timeout)\n"
    expect Exec.signals.has(:term)
  })
}

test "a controller that has answered, but doesn't read its input, isn't called slow" {
  stdout = """
    message  priority  offered  delivered  overwritten  refused  waiting  deadline  worst delay  missed
    torque         30    20000          1        19999        0        0  2.000 ms     0.400 ms       0

    0 deadlines missed in 1.000 ms. The wire was busy 40.0% of the time.

    """
  with_tool(() => {
    timing = Timing { tick_us: 1000, frame_us: 400, byte_us: 0 }
    engine = Controller { name: "engine", command: ["engine"], mailboxes: 1 }
    write_file("bus.json", json.encode(BusFile {
      timing,
      controllers: [engine],
      messages: [urgent],
    }))

    answers = "{"offer torque c8\n".repeat(20_000)}done 0\ndone 1000\n"
    Exec.register("engine", Script { steps: [:stdout(answers), :sleep(20s)] })
    stderr = "pretendbus: stopped at 1.000 ms: engine didn't read its input\n"
    expect run_command("bus.json --for 2ms --timeout 2s")
      == CommandResult { exit_code: 3, stdout, stderr }
  })
}

test "the controllers think side by side" {
  with_tool(() => {
    for name in ["front", "rear"] { script(name, [""], 3s) }
    expect start_command("bus.json --for 1ms").wait_for_exit(4s) == 0
  })
}

test "a controller that exits early, or badly at the end, fails the run" {
  with_tool(() => {
    (length, code) = each((2, 0), (2, 7), (1, 7))
    steps: List<ScriptStep> = [:read_until("tick 0\n"), :stdout("offer brake\ndone 0\n")]
    Exec.register("front", Script { code, steps })
    script("rear", List.filled(length, ""))
    result = run_command("bus.json --for {length}ms")
    expect result.exit_code == 3
    expect result.stderr == "pretendbus: stopped at 1.000 ms: front exited with code {code}\n"
  })
}

test "freezing the machine at any moment doesn't change the report" (moment: u8, minutes: u8) {
  with_tool(() => {
    // Each takes 3 seconds over its tick, and again over `stop`.
    var answer = List<ScriptStep>()
    for _ in 0..3 { answer.append([:sleep(1s), :stdout("offer brake\n")]) }
    Exec.register("front", Script {
      steps: answer + [ScriptStep.stdout("done 0\n"), :read_to_end] + answer,
    })

    Exec.register("rear", Script {
      steps: [:sleep(3s), :stdout("done 0\n"), :read_to_end, :sleep(3s)],
    })

    undisturbed = run_command("bus.json --for 1ms --trace")

    process = start_command("bus.json --for 1ms --trace")
    scenarios.wait(Int(moment) * 25ms)
    scenarios.main_host().pause(Int(minutes) * 1m)
    expect process.wait_for_exit(5h) == 0 and process.stdout() == undisturbed.stdout
  })
}

test "of two faults in a tick, the one that's reported doesn't depend on timing" {
  with_tool(() => {
    script("front", ["hello\n"], each(1s, 3s))
    script("rear", ["offer speed\noffer speed\n"], 2s)
    expect run_command("bus.json --for 1ms --max-offers 1").stderr
      .contains("rear made too many offers")
  })
}

test "a bad option, bus file or program exits with 2" {
  with_tool(() => {
    expect run_command("x --for 1s")
      == CommandResult { exit_code: 2, stderr: "pretendbus: x: no such file or folder\n" }
    expect run_command("bus.json --for 0s").exit_code == 2

    write_file("bad.json", "[]")
    bad = run_command("bad.json --for 1s")
    expect bad.exit_code == 2 and bad.stderr.starts_with("pretendbus: bad.json: ")

    Exec.only_scripts = true
    expect run_command("bus.json --for 1s") == CommandResult {
      exit_code: 2,
      stderr: "pretendbus: rear couldn't start: rear: no such file or folder\n",
    }
  })
}

test "a missed deadline is explained, and exits with 1" {
  with_tool(() => {
    script("front", ["", "offer brake 0102030405060708\n", ""])
    script("rear", ["offer block 0102030405060708\n", "offer speed\n", ""])
    misses = """
      MISSED brake: offered at 1.000 ms, delivered after 1.400 ms, deadline 1.200 ms
          1.200 ms  sending brake itself (1 frame)
          0.200 ms  blocked by block (1 frame)
      MISSED speed: offered at 1.000 ms, still undelivered after 2.000 ms, deadline 1.000 ms
          1.800 ms  no retry after a refusal, though a mailbox was free
          0.200 ms  blocked by block (1 frame)
          refused 1 time, first when rear's mailboxes held 1 block

      """
    totals = """
      message  priority  offered  delivered  overwritten  refused  waiting  deadline  worst delay  missed
      brake           1        1          1            0        0        0  1.200 ms     1.400 ms       1
      speed           2        1          0            0        1        0  1.000 ms    >2.000 ms       1
      block           3        1          1            0        0        0  2.000 ms     1.200 ms       0

      brake was crowded out by block (0.200 ms)
      speed was crowded out by block (0.200 ms)

      2 deadlines missed in 3.000 ms. The wire was busy 80.0% of the time.

      """
    is_quiet = each(false, true)
    stdout: Text = if is_quiet { totals } else { "{misses}\n{totals}" }
    expect run_command(if is_quiet { "bus.json --for 3ms --quiet" } else { "bus.json --for 3ms" })
      == CommandResult { exit_code: 1, stdout }
  })
}

test "a signal ends the controllers, and reports the ticks that were completed" {
  with_tool(() => {
    script("front", ["offer brake\n", "offer brake\n"], 2s)
    script("rear", ["", "offer speed\n"])
    process = start_command("bus.json --for 2ms")
    scenarios.wait(3s)
    (signal, code) = each((SignalKind.int, 130), (SignalKind.term, 143), (SignalKind.hup, 129))
    process.signal(signal)
    expect process.wait_for_exit(10s) == code
    expect process.stderr() == "pretendbus: stopped at 1.000 ms: interrupted\n"
    expect process.stdout().ends_with("in 1.000 ms. The wire was busy 40.0% of the time.\n")
    expect Exec.signals.count(sent => sent is :term) == 2
  })
}

test "a run whose report is lost exits with 3, though no deadline was missed" {
  with_tool(() => {
    script("front", ["offer brake\n"], 1s)
    script("rear", [""])
    process = start_command(each("bus.json --for 1ms", "bus.json --for 1ms --trace"))
    process.close_output()
    expect process.wait_for_exit(10s) == 3
    expect process.stderr().starts_with("pretendbus: stopped at 1.000 ms: output was lost: ")
  })
}

test "controllers that ignore SIGTERM are all killed a second later" {
  with_tool(() => {
    for name in ["front", "rear"] {
      Exec.register(name, Script { ignores_signals: true, steps: [:stdout("oops\n"), :sleep(1h)] })
    }

    process = start_command("bus.json --for 1ms")
    scenarios.wait(900ms)

    // exec.stop sends SIGCONT too, in case the process is stopped.
    expect Exec.signals == [:term, :cont, :term, :cont] and process.exit_code() is none
    expect process.wait_for_exit(200ms) == 3
    expect Exec.signals == [:term, :cont, :term, :cont, :kill, :kill]
  })
}

test "an offer made in reaction to the very last delivery is counted as waiting" {
  with_tool(() => {
    script("front", ["offer brake\n"])
    gateway = Script {
      steps: [
        :stdout("done 0\n"),
        :read_until("received 400 brake\n"),
        :stdout("offer speed\n"),
        :read_to_end,
      ],
    }

    Exec.register("rear", gateway)
    result = run_command("bus.json --for 1ms")
    expect result.exit_code == 0
    expect result.stdout.lines()[2].words().list()[..7].join(" ") == "speed 2 1 0 0 0 1"
  })
}

test "a controller with no command stands in, and no process runs for it" {
  with_tool(() => {
    write_file("bus.json", bus_file.replace(`"command": ["rear", "-v"], `, ""))
    script("front", ["offer brake\n"])
    result = run_command("bus.json --for 1ms")
    expect result.exit_code == 0 and Exec.calls == [["front"]]
    expect Exec.stdin_of(0) == "tick 0\naccepted 0 brake\nsent 400 brake\nstop 1000\n"
    expect result.stdout.contains(" 0\n\nStand-ins: rear\n0 deadlines missed in 1.000 ms.")
  })
}

test "--only runs just the controllers that it names" {
  with_tool(() => {
    script("front", [""])
    alone = run_command("bus.json --for 1ms --only {each("front", "front,front")}")
    expect alone.exit_code == 0 and alone.stdout.contains("\nStand-ins: rear\n")
    expect Exec.calls == [["front"]]

    for name in ["front", "rear"] { script(name, [""]) }
    both = run_command("bus.json --for 1ms --only {each("front,rear", "front --only rear")}")
    expect both.exit_code == 0 and not both.stdout.contains("Stand-ins")
    expect Exec.calls == [["front"], ["rear", "-v"], ["front"]]
  })
}

test "--only can't name a controller that's unknown or has no command" {
  with_tool(() => {
    write_file("bus.json", bus_file.replace(`"command": ["rear", "-v"], `, ""))
    (option, reason) = each(
      ("--only front,rear", "rear has no command"),
      ("--only front,radio", `"radio" isn't a controller`),
      ("--only front,", `"" isn't a controller`),
      ("--only=", `"" isn't a controller`),
    )

    expect run_command("bus.json --for 1ms {option}")
      == CommandResult { exit_code: 2, stderr: "pretendbus: --only: {reason}\n" }
    expect Exec.calls.is_empty()
  })
}

data BusFile is Json { timing: Timing, controllers: List<Controller>, messages: List<Entry> }

data Entry {
  name: Text,
  priority: Int,
  sender: Text,
  subscribers: List<Text> = [],
  max_bytes: Int = 0,
  deadline_us: Int = 5000,
  queued: Bool = false,
  every_us: Int? = none,
  first_us: Int? = none,
  after: Text? = none,
  lag_us: Int? = none,
  payload: Text? = none,
}

const skid = Entry { name: "skid", priority: 0, sender: "brakes" }
const torque = Entry { name: "torque", priority: 1, sender: "engine" }

// An engine that writes these lines at each millisecond. Any other sender is a stand-in.
data Engine { mailboxes: Int, frame_us: Int = 1500, messages: List<Entry>, answers: List<Text> }

fn Engine.run(self, ms: Int, options: Str = "--trace") -> CommandResult {
  var controllers: List<Controller> = [
    Controller { name: "engine", command: ["engine"], mailboxes: @mailboxes },
  ]
  for message in @messages.filter(message => message.sender != "engine") {
    controllers.push(Controller { name: message.sender, command: none, mailboxes: 1 })
  }

  timing = Timing { tick_us: 1000, frame_us: @frame_us, byte_us: 0 }
  write_file("bus.json", json.encode(BusFile { timing, controllers, messages: @messages }))
  output = List.filled_by(ms + 1, at => "{@answers.get(at) else ""}done {at * 1000}\n")
  Exec.register_once("engine", Script { steps: [:stdout(output.join("")), :read_to_end] })
  run_command("bus.json --for {ms}ms {options}")
}

const urgent = Entry { ..torque, priority: 30, max_bytes: 1, deadline_us: 2000 }
const upload = Entry { name: "log", priority: 90, sender: "engine", max_bytes: 1, queued: true }

const wheel = Entry {
  name: "wheel",
  priority: 10,
  sender: "brakes",
  max_bytes: 1,
  every_us: 10_000,
}

test "a withdrawal makes room for the very next line" {
  engine = Engine {
    mailboxes: 3,
    messages: [urgent, Entry { ..upload, deadline_us: 6000 }],
    answers: [
      "offer log 01\noffer log 02\noffer log 03\n",
      "withdraw log\noffer torque c8\n",
      "offer log 03\n",
    ],
  }

  stdout = """
        0.000 ms  accepted   log 01
        0.000 ms  accepted   log 02
        0.000 ms  accepted   log 03
        0.000 ms  started    log 01
        1.000 ms  withdrawn  log 03
        1.000 ms  accepted   torque c8
        1.500 ms  delivered  log 01
        1.500 ms  started    torque c8
        2.000 ms  accepted   log 03
        3.000 ms  delivered  torque c8
        3.000 ms  started    log 02
        4.500 ms  delivered  log 02
        4.500 ms  started    log 03
        6.000 ms  delivered  log 03

    message  priority  offered  delivered  overwritten  refused  waiting  deadline  worst delay  missed
    torque         30        1          1            0        0        0  2.000 ms     2.000 ms       0
    log            90        4          3            0        1        0  6.000 ms     6.000 ms       0

    0 deadlines missed in 7.000 ms. The wire was busy 85.7% of the time.

    """
  with_tool(() => {
    expect engine.run(7) == CommandResult { exit_code: 0, stdout }
  })
}

test "a withdrawn offer keeps its clock, and is blamed as after a refusal" {
  engine = Engine {
    mailboxes: 2,
    messages: [urgent, upload],
    answers: [
      "offer log 01\noffer log 02\noffer torque c8\n",
      "withdraw log\noffer torque c8\n",
      "",
      "",
      "offer log 02\n",
    ],
  }

  stdout = """
        0.000 ms  accepted   log 01
        0.000 ms  accepted   log 02
        0.000 ms  refused    torque c8
        0.000 ms  started    log 01
        1.000 ms  withdrawn  log 02
        1.000 ms  accepted   torque c8
        1.500 ms  delivered  log 01
        1.500 ms  started    torque c8
        3.000 ms  delivered  torque c8
    MISSED torque: offered at 0.000 ms, delivered after 3.000 ms, deadline 2.000 ms
        1.500 ms  sending torque itself (1 frame)
        1.500 ms  blocked by log (1 frame)
        refused 1 time, first when engine's mailboxes held 2 log
        4.000 ms  accepted   log 02
        4.000 ms  started    log 02
        5.500 ms  delivered  log 02
    MISSED log: offered at 0.000 ms, delivered after 5.500 ms, deadline 5.000 ms
        3.000 ms  sending log itself (2 frames)
        2.500 ms  no retry after a refusal, though a mailbox was free
        withdrawn 1 time

    message  priority  offered  delivered  overwritten  refused  waiting  deadline  worst delay  missed
    torque         30        2          1            0        1        0  2.000 ms     3.000 ms       1
    log            90        3          2            0        1        0  5.000 ms     5.500 ms       1

    torque was crowded out by log (1.500 ms)

    2 deadlines missed in 6.000 ms. The wire was busy 75.0% of the time.

    """
  with_tool(() => {
    expect engine.run(6) == CommandResult { exit_code: 1, stdout }
  })
}

test "with nothing to take back, a withdrawal does nothing" {
  engine = Engine {
    mailboxes: 1,
    frame_us: 400,
    messages: [urgent, upload],
    answers: [
      "withdraw torque\noffer log 01\noffer torque c8\nwithdraw torque\n",
      "withdraw log\n",
    ],
  }

  stdout = """
        0.000 ms  accepted   log 01
        0.000 ms  refused    torque c8
        0.000 ms  started    log 01
        0.400 ms  delivered  log 01
    MISSED torque: offered at 0.000 ms, still undelivered after 2.000 ms, deadline 2.000 ms
        1.600 ms  no retry after a refusal, though a mailbox was free
        0.400 ms  blocked by log (1 frame)
        refused 1 time, first when engine's mailboxes held 1 log

    message  priority  offered  delivered  overwritten  refused  waiting  deadline  worst delay  missed
    torque         30        1          0            0        1        0  2.000 ms    >2.000 ms       1
    log            90        1          1            0        0        0  5.000 ms     0.400 ms       0

    torque was crowded out by log (0.400 ms)

    1 deadline missed in 2.000 ms. The wire was busy 20.0% of the time.

    """
  with_tool(() => {
    expect engine.run(2) == CommandResult { exit_code: 1, stdout }
    expect not Exec.stdin_of(0).contains("withdraw")
  })
}

test "a queued message's withdrawn and refused offers each keep a wait" {
  engine = Engine {
    mailboxes: 2,
    messages: [wheel, Entry { ..upload, deadline_us: 3000 }],
    answers: [
      "offer log 01\n",
      "offer log 02\noffer log 03\nwithdraw log\nwithdraw log\n",
      "offer log 01\n",
    ],
  }

  stdout = """
        0.000 ms  accepted   log 01
        0.000 ms  accepted   wheel 00
        0.000 ms  started    wheel 00
        1.000 ms  accepted   log 02
        1.000 ms  refused    log 03
        1.000 ms  withdrawn  log 02
        1.000 ms  withdrawn  log 01
        1.500 ms  delivered  wheel 00
        2.000 ms  accepted   log 01
        2.000 ms  started    log 01
        3.500 ms  delivered  log 01
    MISSED log: offered at 0.000 ms, delivered after 3.500 ms, deadline 3.000 ms
        1.500 ms  sending log itself (1 frame)
        1.000 ms  outranked by wheel (1 frame)
        1.000 ms  no retry after a refusal, though a mailbox was free
        withdrawn 1 time
    MISSED log: offered at 1.000 ms, still undelivered after 3.000 ms, deadline 3.000 ms
        3.000 ms  no retry after a refusal, though a mailbox was free
        withdrawn 1 time
    MISSED log: offered at 1.000 ms, still undelivered after 3.000 ms, deadline 3.000 ms
        3.000 ms  no retry after a refusal, though a mailbox was free
        refused 1 time, first when engine's mailboxes held 2 log

    message  priority  offered  delivered  overwritten  refused  waiting  deadline  worst delay  missed
    wheel          10        1          1            0        0        0  5.000 ms     1.500 ms       0
    log            90        4          1            0        3        0  3.000 ms     3.500 ms       3

    log was crowded out by wheel (1.000 ms)

    Stand-ins: brakes
    3 deadlines missed in 4.000 ms. The wire was busy 75.0% of the time.

    """
  with_tool(() => {
    expect engine.run(4) == CommandResult { exit_code: 1, stdout }
  })
}

test "two blocks that are withdrawn and offered again both keep their clocks" {
  engine = Engine {
    mailboxes: 3,
    frame_us: 400,
    messages: [Entry { ..upload, deadline_us: 1500 }],
    answers: [
      "offer log 01\noffer log 02\nwithdraw log\nwithdraw log\n",
      "offer log 01\noffer log 02\n",
    ],
  }

  stdout = """
        0.000 ms  accepted   log 01
        0.000 ms  accepted   log 02
        0.000 ms  withdrawn  log 02
        0.000 ms  withdrawn  log 01
        1.000 ms  accepted   log 01
        1.000 ms  accepted   log 02
        1.000 ms  started    log 01
        1.400 ms  delivered  log 01
        1.400 ms  started    log 02
        1.800 ms  delivered  log 02
    MISSED log: offered at 0.000 ms, delivered after 1.800 ms, deadline 1.500 ms
        1.000 ms  no retry after a refusal, though a mailbox was free
        0.800 ms  sending log itself (2 frames)
        withdrawn 1 time

    message  priority  offered  delivered  overwritten  refused  waiting  deadline  worst delay  missed
    log            90        4          2            0        2        0  1.500 ms     1.800 ms       1

    1 deadline missed in 5.000 ms. The wire was busy 16.0% of the time.

    """
  with_tool(() => {
    expect engine.run(5) == CommandResult { exit_code: 1, stdout }
  })
}

test "a withdrawn block that's never offered again is a miss, though another one was" {
  engine = Engine {
    mailboxes: 3,
    frame_us: 400,
    messages: [Entry { ..upload, deadline_us: 1500 }],
    answers: ["offer log 01\noffer log 02\nwithdraw log\nwithdraw log\n", "offer log 01\n"],
  }

  stdout = """
    MISSED log: offered at 0.000 ms, still undelivered after 5.000 ms, deadline 1.500 ms
        5.000 ms  no retry after a refusal, though a mailbox was free
        withdrawn 1 time

    message  priority  offered  delivered  overwritten  refused  waiting  deadline  worst delay  missed
    log            90        3          1            0        2        0  1.500 ms    >5.000 ms       1

    1 deadline missed in 5.000 ms. The wire was busy 8.0% of the time.

    """
  with_tool(() => {
    expect engine.run(5, "") == CommandResult { exit_code: 1, stdout }
  })
}

test "three late blocks that are withdrawn at `stop` are still three misses" {
  engine = Engine {
    mailboxes: 3,
    frame_us: 400,
    messages: [
      Entry { ..wheel, max_bytes: 0, deadline_us: 1000, every_us: 400 },
      Entry { ..upload, deadline_us: 1500 },
    ],
    answers: [
      "offer log 01\noffer log 02\noffer log 03\n",
      "",
      "",
      "",
      "",
      "withdraw log\n".repeat(3),
    ],
  }

  stdout = """
    MISSED log: offered at 0.000 ms, still undelivered after 5.000 ms, deadline 1.500 ms
        5.000 ms  outranked by wheel (13 frames)
        withdrawn 1 time
    MISSED log: offered at 0.000 ms, still undelivered after 5.000 ms, deadline 1.500 ms
        5.000 ms  outranked by wheel (13 frames)
        withdrawn 1 time
    MISSED log: offered at 0.000 ms, still undelivered after 5.000 ms, deadline 1.500 ms
        5.000 ms  outranked by wheel (13 frames)
        withdrawn 1 time

    message  priority  offered  delivered  overwritten  refused  waiting  deadline  worst delay  missed
    wheel          10       13         12            0        0        1  1.000 ms     0.400 ms       0
    log            90        3          0            0        3        0  1.500 ms    >5.000 ms       3

    log was crowded out by wheel (15.000 ms)

    Stand-ins: brakes
    3 deadlines missed in 5.000 ms. The wire was busy 100.0% of the time.

    """
  with_tool(() => {
    expect engine.run(5, "") == CommandResult { exit_code: 1, stdout }
  })
}

test "a refused offer joins the first wait that has no mailbox" {
  engine = Engine {
    mailboxes: 2,
    messages: [urgent, Entry { ..upload, deadline_us: 4000 }],
    answers: [
      "offer log 01\noffer log 02\noffer log 03\n",
      "withdraw log\noffer torque c8\noffer log 02\n",
      "offer log 02\n",
      "",
      "offer log 03\n",
    ],
  }

  stdout = """
        0.000 ms  accepted   log 01
        0.000 ms  accepted   log 02
        0.000 ms  refused    log 03
        0.000 ms  started    log 01
        1.000 ms  withdrawn  log 02
        1.000 ms  accepted   torque c8
        1.000 ms  refused    log 02
        1.500 ms  delivered  log 01
        1.500 ms  started    torque c8
        2.000 ms  accepted   log 02
        3.000 ms  delivered  torque c8
        3.000 ms  started    log 02
        4.000 ms  accepted   log 03
        4.500 ms  delivered  log 02
    MISSED log: offered at 0.000 ms, delivered after 4.500 ms, deadline 4.000 ms
        3.000 ms  sending log itself (2 frames)
        1.000 ms  outranked by torque (1 frame)
        0.500 ms  no retry after a refusal, though a mailbox was free
        refused 1 time, first when engine's mailboxes held 1 torque, 1 log
        withdrawn 1 time
        4.500 ms  started    log 03
        6.000 ms  delivered  log 03
    MISSED log: offered at 0.000 ms, delivered after 6.000 ms, deadline 4.000 ms
        3.500 ms  sending log itself (3 frames)
        1.500 ms  no retry after a refusal, though a mailbox was free
        1.000 ms  outranked by torque (1 frame)
        refused 1 time, first when engine's mailboxes held 2 log

    message  priority  offered  delivered  overwritten  refused  waiting  deadline  worst delay  missed
    torque         30        1          1            0        0        0  2.000 ms     2.000 ms       0
    log            90        6          3            0        3        0  4.000 ms     6.000 ms       2

    log was crowded out by torque (2.000 ms)

    2 deadlines missed in 7.000 ms. The wire was busy 85.7% of the time.

    """
  with_tool(() => {
    expect engine.run(7) == CommandResult { exit_code: 1, stdout }
  })
}

test "a new block takes over a withdrawn one's wait, since payloads play no part" {
  engine = Engine {
    mailboxes: 3,
    frame_us: 400,
    messages: [Entry { ..upload, deadline_us: 1500 }],
    answers: ["offer log 01\nwithdraw log\n", "offer log 02\n", "", "", "offer log 01\n"],
  }

  stdout = """
    message  priority  offered  delivered  overwritten  refused  waiting  deadline  worst delay  missed
    log            90        3          2            0        1        0  1.500 ms     1.400 ms       0

    0 deadlines missed in 5.000 ms. The wire was busy 16.0% of the time.

    """
  with_tool(() => {
    expect engine.run(5, "") == CommandResult { exit_code: 0, stdout }
  })
}

test "a controller reads what it withdrew, with the newest payload" {
  engine = Engine {
    mailboxes: 1,
    messages: [wheel, Entry { ..urgent, deadline_us: 3000 }],
    answers: ["offer torque 01\noffer torque 02\n", "withdraw torque\n", "offer torque 02\n"],
  }

  stdout = """
        0.000 ms  accepted   torque 01
        0.000 ms  overwrote  torque 02
        0.000 ms  accepted   wheel 00
        0.000 ms  started    wheel 00
        1.000 ms  withdrawn  torque 02
        1.500 ms  delivered  wheel 00
        2.000 ms  accepted   torque 02
        2.000 ms  started    torque 02
        3.500 ms  delivered  torque 02
    MISSED torque: offered at 0.000 ms, delivered after 3.500 ms, deadline 3.000 ms
        1.500 ms  sending torque itself (1 frame)
        1.000 ms  outranked by wheel (1 frame)
        1.000 ms  no retry after a refusal, though a mailbox was free
        overwritten 1 time
        withdrawn 1 time

    message  priority  offered  delivered  overwritten  refused  waiting  deadline  worst delay  missed
    wheel          10        1          1            0        0        0  5.000 ms     1.500 ms       0
    torque         30        3          1            1        1        0  3.000 ms     3.500 ms       1

    torque was crowded out by wheel (1.000 ms)

    Stand-ins: brakes
    1 deadline missed in 4.000 ms. The wire was busy 75.0% of the time.

    """
  with_tool(() => {
    expect engine.run(4) == CommandResult { exit_code: 1, stdout }
    expect Exec.stdin_of(0).contains("tick 1000\nwithdrawn 1000 torque 02\ntick 2000\n")
  })
}

test "a controller may withdraw in its answer to `stop`" {
  engine = Engine {
    mailboxes: 2,
    messages: [urgent, upload],
    answers: ["offer log 01\noffer log 02\n", "withdraw log\noffer torque c8\n"],
  }

  stdout = """
        0.000 ms  accepted   log 01
        0.000 ms  accepted   log 02
        0.000 ms  started    log 01
        1.000 ms  withdrawn  log 02
        1.000 ms  accepted   torque c8

    message  priority  offered  delivered  overwritten  refused  waiting  deadline  worst delay  missed
    torque         30        1          0            0        0        1  2.000 ms    >0.000 ms       0
    log            90        2          0            0        1        1  5.000 ms    >1.000 ms       0

    0 deadlines missed in 1.000 ms. The wire was busy 100.0% of the time.

    """
  with_tool(() => {
    expect engine.run(1) == CommandResult { exit_code: 0, stdout }
  })
}

test "withdrawing another's message is a bad line, and that tick's withdrawals have no effect" {
  engine = Engine {
    mailboxes: 2,
    messages: [Entry { ..skid, priority: 10, deadline_us: 2000 }, upload],
    answers: ["offer log 01\noffer log 02\n", "withdraw log\nwithdraw skid\n"],
  }

  stdout = """
    message  priority  offered  delivered  overwritten  refused  waiting  deadline  worst delay  missed
    skid           10        0          0            0        0        0  2.000 ms            -       0
    log            90        2          0            0        0        2  5.000 ms    >1.000 ms       0

    Stand-ins: brakes
    0 deadlines missed in 1.000 ms. The wire was busy 100.0% of the time.

    """
  with_tool(() => {
    fault = `wrote "withdraw skid", but it isn't the sender of any message of that name`
    stderr = "pretendbus: stopped at 1.000 ms: engine {fault}\n"
    expect engine.run(3, "") == CommandResult { exit_code: 3, stdout, stderr }
  })
}

test "each withdrawal counts toward --max-offers" {
  engine = Engine {
    mailboxes: 2,
    frame_us: 400,
    messages: [urgent, upload],
    answers: [
      "offer log 01\nwithdraw torque\n",
      "offer log 02\nwithdraw torque\nwithdraw torque\n",
    ],
  }

  stdout = """
    message  priority  offered  delivered  overwritten  refused  waiting  deadline  worst delay  missed
    torque         30        0          0            0        0        0  2.000 ms            -       0
    log            90        1          1            0        0        0  5.000 ms     0.400 ms       0

    0 deadlines missed in 1.000 ms. The wire was busy 40.0% of the time.

    """
  with_tool(() => {
    fault = "made too many offers in one tick (see --max-offers)"
    stderr = "pretendbus: stopped at 1.000 ms: engine {fault}\n"
    expect engine.run(3, "--max-offers 2") == CommandResult { exit_code: 3, stdout, stderr }
  })
}
