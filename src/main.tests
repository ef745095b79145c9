// These tests run the real main on a simulated machine, with scripted controllers.
import exec { Script, ScriptStep }
import json { Json }
import unix { SignalKind }
import server/scenarios { CommandResult, run_command, start_command, write_file }
import ./network { Controller, Timing }

with scenarios

const bus_file = `
  {
    "timing": {"tick_us": 1000, "frame_us": 400, "byte_us": 100},
    "controllers": [
      {"name": "rear", "command": ["rear", "-v"], "mailboxes": 1},
      {"name": "front", "command": ["front"], "mailboxes": 2}
    ],
    "messages": [
      {"name": "brake", "priority": 1, "sender": "front", "max_bytes": 8, "deadline_us": 1200,
       "subscribers": ["rear"]},
      {"name": "speed", "priority": 2, "sender": "rear", "max_bytes": 8, "deadline_us": 1000},
      {"name": "block", "priority": 3, "sender": "rear", "max_bytes": 8, "deadline_us": 2000}
    ]
  }
  `

pub fn with_tool(scene: fn()) {
  scenarios.run(main, autostart: false, files: [("bus.json", bus_file)], scene)
}

// Scripts a controller that writes each of these at a tick, after thinking for `pause`.
fn script(name: Str, ticks: [Str], pause: Duration = 0s) {
  var steps = List<ScriptStep>()
  for tick, lines in ticks {
    steps.push(:read_until("tick {tick * 1000}\n"))
    steps.push(:sleep(pause))
    steps.push(:stdout("{lines}done {tick * 1000}\n"))
  }

  Exec.register_once(name, Script { steps: steps + [ScriptStep.read_to_end] })
}

test "the urgent message wins, however long each controller takes to answer" (front: u8, rear: u8) {
  with_tool(() => {
    script("front", ["offer brake 01\n", ""], Int(front) * 10ms)
    script("rear", ["offer speed\n", ""], Int(rear) * 10ms)
    result = run_command("bus.json --for 1500us --trace")
    expect result.exit_code == 0 and result.stderr == ""
    trace_lines = """
          0.000 ms  accepted   speed
          0.000 ms  accepted   brake 01
          0.000 ms  started    brake 01
          0.500 ms  delivered  brake 01
          0.500 ms  started    speed
          0.900 ms  delivered  speed

      """
    expect result.stdout.starts_with(trace_lines)
    expect Exec.calls == [["rear", "-v"], ["front"]]
    expect Exec.stdin_of(0)
      == "tick 0\naccepted 0 speed\nreceived 500 brake 01\nsent 900 speed\ntick 1000\nstop 1500\n"
  })
}

test "a slow controller stops the run, and isn't skipped" {
  with_tool(() => {
    script("front", ["offer brake\n"], 3s)
    script("rear", ["offer speed\n"])
    result = run_command("bus.json --for 1ms --trace --timeout 2s")
    expect result.exit_code == 3 and not result.stdout.contains("started")
    expect result.stderr
      == "pretendbus: stopped at 0.000 ms: front didn't respond in time (see --timeout)\n"
    expect Exec.signals.has(:term)
  })
}

test "a controller that has answered, but doesn't read its input, isn't called slow" {
  stdout = """
    message  priority  offered  delivered  overwritten  refused  waiting  deadline  worst delay  missed
    torque         30    20000          1        19999        0        0  2.000 ms     0.400 ms       0

    0 deadlines missed in 1.000 ms. The wire was busy 40.0% of the time.

    """
  with_tool(() => {
    timing = Timing { tick_us: 1000, frame_us: 400, byte_us: 0 }
    engine = Controller { name: "engine", command: ["engine"], mailboxes: 1 }
    write_file("bus.json", json.encode(BusFile {
      timing,
      controllers: [engine],
      messages: [urgent],
    }))

    answers = "{"offer torque c8\n".repeat(20_000)}done 0\ndone 1000\n"
    Exec.register("engine", Script { steps: [:stdout(answers), :sleep(20s)] })
    stderr = "pretendbus: stopped at 1.000 ms: engine didn't read its input\n"
    expect run_command("bus.json --for 2ms --timeout 2s")
      == CommandResult { exit_code: 3, stdout, stderr }
  })
}

test "the controllers think side by side" {
  with_tool(() => {
    for name in ["front", "rear"] { script(name, [""], 3s) }
    expect start_command("bus.json --for 1ms").wait_for_exit(4s) == 0
  })
}

test "a controller that exits early, or badly at the end, fails the run" {
  with_tool(() => {
    (length, code) = each((2, 0), (2, 7), (1, 7))
    steps: List<ScriptStep> = [:read_until("tick 0\n"), :stdout("offer brake\ndone 0\n")]
    Exec.register("front", Script { code, steps })
    script("rear", List.filled(length, ""))
    result = run_command("bus.json --for {length}ms")
    expect result.exit_code == 3
    expect result.stderr == "pretendbus: stopped at 1.000 ms: front exited with code {code}\n"
  })
}

test "freezing the machine at any moment doesn't change the report" (moment: u8, minutes: u8) {
  with_tool(() => {
    // Each takes 3 seconds over its tick, and again over `stop`.
    var answer = List<ScriptStep>()
    for _ in 0..3 { answer.append([:sleep(1s), :stdout("offer brake\n")]) }
    Exec.register("front", Script {
      steps: answer + [ScriptStep.stdout("done 0\n"), :read_to_end] + answer,
    })

    Exec.register("rear", Script {
      steps: [:sleep(3s), :stdout("done 0\n"), :read_to_end, :sleep(3s)],
    })

    undisturbed = run_command("bus.json --for 1ms --trace")

    process = start_command("bus.json --for 1ms --trace")
    scenarios.wait(Int(moment) * 25ms)
    scenarios.main_host().pause(Int(minutes) * 1m)
    expect process.wait_for_exit(5h) == 0 and process.stdout() == undisturbed.stdout
  })
}

test "of two faults in a tick, the one that's reported doesn't depend on timing" {
  with_tool(() => {
    script("front", ["hello\n"], each(1s, 3s))
    script("rear", ["offer speed\noffer speed\n"], 2s)
    expect run_command("bus.json --for 1ms --max-offers 1").stderr
      .contains("rear made too many offers")
  })
}

test "a bad option, bus file or program exits with 2" {
  with_tool(() => {
    expect run_command("x --for 1s")
      == CommandResult { exit_code: 2, stderr: "pretendbus: x: no such file or folder\n" }
    expect run_command("bus.json --for 0s").exit_code == 2

    write_file("bad.json", "[]")
    bad = run_command("bad.json --for 1s")
    expect bad.exit_code == 2 and bad.stderr.starts_with("pretendbus: bad.json: ")

    Exec.only_scripts = true
    expect run_command("bus.json --for 1s") == CommandResult {
      exit_code: 2,
      stderr: "pretendbus: rear couldn't start: rear: no such file or folder\n",
    }
  })
}

test "a missed deadline is explained, and exits with 1" {
  with_tool(() => {
    script("front", ["", "offer brake 0102030405060708\n", ""])
    script("rear", ["offer block 0102030405060708\n", "offer speed\n", ""])
    misses = """
      MISSED brake: offered at 1.000 ms, delivered after 1.400 ms, deadline 1.200 ms
          1.200 ms  sending brake itself (1 frame)
          0.200 ms  blocked by block (1 frame)
      MISSED speed: offered at 1.000 ms, still undelivered after 2.000 ms, deadline 1.000 ms
          1.800 ms  no retry after a refusal, though a mailbox was free
          0.200 ms  blocked by block (1 frame)
          refused 1 time, first when rear's mailboxes held 1 block

      """
    totals = """
      message  priority  offered  delivered  overwritten  refused  waiting  deadline  worst delay  missed
      brake           1        1          1            0        0        0  1.200 ms     1.400 ms       1
      speed           2        1          0            0        1        0  1.000 ms    >2.000 ms       1
      block           3        1          1            0        0        0  2.000 ms     1.200 ms       0

      brake was crowded out by block (0.200 ms)
      speed was crowded out by block (0.200 ms)

      2 deadlines missed in 3.000 ms. The wire was busy 80.0% of the time.

      """
    is_quiet = each(false, true)
    stdout: Text = if is_quiet { totals } else { "{misses}\n{totals}" }
    expect run_command(if is_quiet { "bus.json --for 3ms --quiet" } else { "bus.json --for 3ms" })
      == CommandResult { exit_code: 1, stdout }
  })
}

test "a signal ends the controllers, and reports the ticks that were completed" {
  with_tool(() => {
    script("front", ["offer brake\n", "offer brake\n"], 2s)
    script("rear", ["", "offer speed\n"])
    process = start_command("bus.json --for 2ms")
    scenarios.wait(3s)
    (signal, code) = each((SignalKind.int, 130), (SignalKind.term, 143), (SignalKind.hup, 129))
    process.signal(signal)
    expect process.wait_for_exit(10s) == code
    expect process.stderr() == "pretendbus: stopped at 1.000 ms: interrupted\n"
    expect process.stdout().ends_with("in 1.000 ms. The wire was busy 40.0% of the time.\n")
    expect Exec.signals.count(sent => sent is :term) == 2
  })
}

test "a run whose report is lost exits with 3, though no deadline was missed" {
  with_tool(() => {
    script("front", ["offer brake\n"], 1s)
    script("rear", [""])
    process = start_command(each("bus.json --for 1ms", "bus.json --for 1ms --trace"))
    process.close_output()
    expect process.wait_for_exit(10s) == 3
    expect process.stderr().starts_with("pretendbus: stopped at 1.000 ms: output was lost: ")
  })
}

test "controllers that ignore SIGTERM are all killed a second later" {
  with_tool(() => {
    for name in ["front", "rear"] {
      Exec.register(name, Script { ignores_signals: true, steps: [:stdout("oops\n"), :sleep(1h)] })
    }

    process = start_command("bus.json --for 1ms")
    scenarios.wait(900ms)

    // exec.stop sends SIGCONT too, in case the process is stopped.
    expect Exec.signals == [:term, :cont, :term, :cont] and process.exit_code() is none
    expect process.wait_for_exit(200ms) == 3
    expect Exec.signals == [:term, :cont, :term, :cont, :kill, :kill]
  })
}

test "an offer made in reaction to the very last delivery is counted as waiting" {
  with_tool(() => {
    script("front", ["offer brake\n"])
    gateway = Script {
      steps: [
        :stdout("done 0\n"),
        :read_until("received 400 brake\n"),
        :stdout("offer speed\n"),
        :read_to_end,
      ],
    }

    Exec.register("rear", gateway)
    result = run_command("bus.json --for 1ms")
    expect result.exit_code == 0
    expect result.stdout.lines()[2].words().list()[..7].join(" ") == "speed 2 1 0 0 0 1"
  })
}

test "a controller with no command stands in, and no process runs for it" {
  with_tool(() => {
    write_file("bus.json", bus_file.replace(`"command": ["rear", "-v"], `, ""))
    script("front", ["offer brake\n"])
    result = run_command("bus.json --for 1ms")
    expect result.exit_code == 0 and Exec.calls == [["front"]]
    expect Exec.stdin_of(0) == "tick 0\naccepted 0 brake\nsent 400 brake\nstop 1000\n"
    expect result.stdout.contains(" 0\n\nStand-ins: rear\n0 deadlines missed in 1.000 ms.")
  })
}

test "--only runs just the controllers that it names" {
  with_tool(() => {
    script("front", [""])
    alone = run_command("bus.json --for 1ms --only {each("front", "front,front")}")
    expect alone.exit_code == 0 and alone.stdout.contains("\nStand-ins: rear\n")
    expect Exec.calls == [["front"]]

    for name in ["front", "rear"] { script(name, [""]) }
    both = run_command("bus.json --for 1ms --only {each("front,rear", "front --only rear")}")
    expect both.exit_code == 0 and not both.stdout.contains("Stand-ins")
    expect Exec.calls == [["front"], ["rear", "-v"], ["front"]]
  })
}

test "--only can't name a controller that's unknown or has no command" {
  with_tool(() => {
    write_file("bus.json", bus_file.replace(`"command": ["rear", "-v"], `, ""))
    (option, reason) = each(
      ("--only front,rear", "rear has no command"),
      ("--only front,radio", `"radio" isn't a controller`),
      ("--only front,", `"" isn't a controller`),
      ("--only=", `"" isn't a controller`),
    )

    expect run_command("bus.json --for 1ms {option}")
      == CommandResult { exit_code: 2, stderr: "pretendbus: --only: {reason}\n" }
    expect Exec.calls.is_empty()
  })
}

data BusFile is Json { timing: Timing, controllers: List<Controller>, messages: List<Entry> }

data Entry {
  name: Text,
  priority: Int,
  sender: Text,
  subscribers: List<Text> = [],
  max_bytes: Int = 0,
  deadline_us: Int = 5000,
  queued: Bool = false,
  every_us: Int? = none,
  first_us: Int? = none,
  after: Text? = none,
  lag_us: Int? = none,
  payload: Text? = none,
}

const urgent = Entry {
  name: "torque",
  priority: 30,
  sender: "engine",
  max_bytes: 1,
  deadline_us: 2000,
}
