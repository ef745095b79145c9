// Keeping the controllers in lockstep, and stopping the run when one fails.
import exec { Script, ScriptStep }
import server/scenarios { CommandResult, run_command, start_command }
import ./rig { TestBus, TestMessage, car, running, script, timing, with_bus }

with scenarios

const torque = TestMessage {
  name: "torque",
  priority: 30,
  sender: "engine",
  max_bytes: 1,
  deadline_us: 2000,
}

test "the urgent message wins, however long each controller takes to answer" (front: u8, rear: u8) {
  with_bus(car(), () => {
    script("front", 2, [(0, "offer brake 01")], pause: Int(front) * 10ms)
    script("rear", 2, [(0, "offer speed")], pause: Int(rear) * 10ms)
    result = run_command("bus.json --for 1500us --trace")
    expect result.exit_code == 0 and result.stderr == ""
    trace_lines = """
          0.000 ms  accepted   speed
          0.000 ms  accepted   brake 01
          0.000 ms  started    brake 01
          0.500 ms  delivered  brake 01
          0.500 ms  started    speed
          0.900 ms  delivered  speed

      """
    expect result.stdout.starts_with(trace_lines)
    expect Exec.calls == [["rear", "-v"], ["front"]]
    expect Exec.stdin_of(0)
      == "tick 0\naccepted 0 speed\nreceived 500 brake 01\nsent 900 speed\ntick 1000\nstop 1500\n"
  })
}

test "the controllers think side by side" {
  with_bus(car(), () => {
    for name in ["front", "rear"] { script(name, 1, pause: 3s) }
    expect start_command("bus.json --for 1ms").wait_for_exit(4s) == 0
  })
}

test "freezing the machine at any moment doesn't change the report" (moment: u8, minutes: u8) {
  with_bus(car(), () => {
    // Each takes 3 seconds over its tick, and again over `stop`.
    var answer = List<ScriptStep>()
    for _ in 0..3 { answer.append([:sleep(1s), :stdout("offer brake\n")]) }
    Exec.register("front", Script {
      steps: answer + [ScriptStep.stdout("done 0\n"), :read_to_end] + answer,
    })

    Exec.register("rear", Script {
      steps: [:sleep(3s), :stdout("done 0\n"), :read_to_end, :sleep(3s)],
    })

    undisturbed = run_command("bus.json --for 1ms --trace")

    process = start_command("bus.json --for 1ms --trace")
    scenarios.wait(Int(moment) * 25ms)
    scenarios.main_host().pause(Int(minutes) * 1m)
    expect process.wait_for_exit(5h) == 0 and process.stdout() == undisturbed.stdout
  })
}

test "an offer made in reaction to the very last delivery is counted as waiting" {
  with_bus(car(), () => {
    script("front", 1, [(0, "offer brake")])
    gateway = Script {
      steps: [
        :stdout("done 0\n"),
        :read_until("received 400 brake\n"),
        :stdout("offer speed\n"),
        :read_to_end,
      ],
    }

    Exec.register("rear", gateway)
    result = run_command("bus.json --for 1ms")
    expect result.exit_code == 0
    expect result.stdout.lines()[2].words().list()[..7].join(" ") == "speed 2 1 0 0 0 1"
  })
}

test "a slow controller stops the run, and isn't skipped" {
  with_bus(car(), () => {
    script("front", 1, [(0, "offer brake")], pause: 3s)
    script("rear", 1, [(0, "offer speed")])
    result = run_command("bus.json --for 1ms --trace --timeout 2s")
    expect result.exit_code == 3 and not result.stdout.contains("started")
    expect result.stderr
      == "pretendbus: stopped at 0.000 ms: front didn't respond in time (see --timeout)\n"
    expect Exec.signals.has(:term)
  })
}

test "a controller that has answered, but doesn't read its input, isn't called slow" {
  bus = TestBus {
    timing: timing(frame_us: 400),
    controllers: [running("engine")],
    messages: [torque],
  }

  stdout = """
    message  priority  offered  delivered  overwritten  refused  waiting  deadline  worst delay  missed
    torque         30    20000          1        19999        0        0  2.000 ms     0.400 ms       0

    0 deadlines missed in 1.000 ms. The wire was busy 40.0% of the time.

    """
  with_bus(bus, () => {
    answers = "{"offer torque c8\n".repeat(20_000)}done 0\ndone 1000\n"
    Exec.register("engine", Script { steps: [:stdout(answers), :sleep(20s)] })
    stderr = "pretendbus: stopped at 1.000 ms: engine didn't read its input\n"
    expect run_command("bus.json --for 2ms --timeout 2s")
      == CommandResult { exit_code: 3, stdout, stderr }
  })
}

test "a controller that exits early, or badly at the end, fails the run" {
  with_bus(car(), () => {
    (length, code) = each((2, 0), (2, 7), (1, 7))
    steps: List<ScriptStep> = [:read_until("tick 0\n"), :stdout("offer brake\ndone 0\n")]
    Exec.register("front", Script { code, steps })
    script("rear", length)
    result = run_command("bus.json --for {length}ms")
    expect result.exit_code == 3
    expect result.stderr == "pretendbus: stopped at 1.000 ms: front exited with code {code}\n"
  })
}

test "of two faults in a tick, the one that's reported doesn't depend on timing" {
  with_bus(car(), () => {
    script("front", 1, [(0, "hello")], pause: each(1s, 3s))
    script("rear", 1, [(0, "offer speed"), (0, "offer speed")], pause: 2s)
    expect run_command("bus.json --for 1ms --max-offers 1").stderr
      .contains("rear made too many offers")
  })
}

test "a late exit is reported ahead of a later controller's bad line, and neither's offers count" {
  bus = TestBus {
    timing: timing(frame_us: 400),
    controllers: [running("engine"), running("brakes")],
    messages: [
      TestMessage { name: "skid", priority: 10, sender: "brakes", deadline_us: 2000 },
      torque,
    ],
  }

  stdout = """
    message  priority  offered  delivered  overwritten  refused  waiting  deadline  worst delay  missed
    skid           10        1          1            0        0        0  2.000 ms     0.400 ms       0
    torque         30        1          1            0        0        0  2.000 ms     0.800 ms       0

    0 deadlines missed in 1.000 ms. The wire was busy 80.0% of the time.

    """
  with_bus(bus, () => {
    Exec.register("engine", Script {
      code: 5,
      steps: [
        :read_until("tick 0\n"),
        :stdout("offer torque\ndone 0\n"),
        :sleep(1s),
        :stdout("offer torque\n"),
      ],
    })

    script("brakes", 3, [(0, "offer skid"), (1, "offer skid"), (1, "hello")])
    stderr = "pretendbus: stopped at 1.000 ms: engine exited with code 5\n"
    expect run_command("bus.json --for 3ms") == CommandResult { exit_code: 3, stdout, stderr }
  })
}

test "a line after the last `done` fails the run, and isn't counted" {
  bus = TestBus {
    timing: timing(frame_us: 400),
    controllers: [running("engine")],
    messages: [torque],
  }

  stdout = """
    message  priority  offered  delivered  overwritten  refused  waiting  deadline  worst delay  missed
    torque         30        1          1            0        0        0  2.000 ms     0.400 ms       0

    0 deadlines missed in 1.000 ms. The wire was busy 40.0% of the time.

    """
  with_bus(bus, () => {
    Exec.register("engine", Script {
      steps: [
        :stdout("offer torque\ndone 0\n"),
        :read_to_end,
        :stdout("offer torque\ndone 1000\noffer torque\n"),
      ],
    })

    stderr = "pretendbus: stopped at 1.000 ms: engine wrote more after its last `done`\n"
    expect run_command("bus.json --for 1ms") == CommandResult { exit_code: 3, stdout, stderr }
  })
}

test "controllers that ignore SIGTERM are all killed a second later" {
  with_bus(car(), () => {
    for name in ["front", "rear"] {
      Exec.register(name, Script { ignores_signals: true, steps: [:stdout("oops\n"), :sleep(1h)] })
    }

    process = start_command("bus.json --for 1ms")
    scenarios.wait(900ms)

    // exec.stop sends SIGCONT too, in case the process is stopped.
    expect Exec.signals == [:term, :cont, :term, :cont] and process.exit_code() is none
    expect process.wait_for_exit(200ms) == 3
    expect Exec.signals == [:term, :cont, :term, :cont, :kill, :kill]
  })
}
