// The traffic of controllers that don't run.
import exec { Script }
import server/scenarios { CommandResult, run_command }
import /src/network { Controller, Timing, max_time }
import ./rig {
  TestBus, TestMessage, car, running, script, stand_in, timing, with_bus, without_layout,
}

with scenarios

// A torque that its own sender hears, so that an rpm can come after it.
const torque = TestMessage {
  name: "torque",
  priority: 1,
  sender: "engine",
  subscribers: ["engine"],
}

const rpm = TestMessage { name: "rpm", priority: 2, sender: "engine", after: "torque" }

test "a controller with no command stands in, and no process runs for it" {
  var bus = car()
  bus.controllers[0] = stand_in("rear")
  with_bus(bus, () => {
    script("front", 1, [(0, "offer brake")])
    result = run_command("bus.json --for 1ms")
    expect result.exit_code == 0 and Exec.calls == [["front"]]
    expect Exec.stdin_of(0) == "tick 0\naccepted 0 brake\nsent 400 brake\nstop 1000\n"
    expect result.stdout.contains(" 0\n\nStand-ins: rear\n0 deadlines missed in 1.000 ms.")
  })
}

test "a stand-in offers between ticks, and competes for a wire that has just come free" {
  bus = TestBus {
    timing: timing(frame_us: 400, byte_us: 100),
    controllers: [running("engine", mailboxes: 2), stand_in("brakes")],
    messages: [
      TestMessage {
        name: "wheel",
        priority: 10,
        sender: "brakes",
        max_bytes: 2,
        deadline_us: 1000,
        every_us: 1300,
        first_us: 400,
      },
      TestMessage { name: "torque", priority: 20, sender: "engine", deadline_us: 1000 },
      TestMessage { name: "rpm", priority: 30, sender: "engine", deadline_us: 1000 },
      TestMessage { name: "fault", priority: 40, sender: "brakes", deadline_us: 1000 },
    ],
  }

  stdout = """
        0.000 ms  accepted   torque
        0.000 ms  accepted   rpm
        0.000 ms  started    torque
        0.400 ms  delivered  torque
        0.400 ms  accepted   wheel 0000
        0.400 ms  started    wheel 0000
        1.000 ms  delivered  wheel 0000
        1.000 ms  started    rpm
        1.400 ms  delivered  rpm
    MISSED rpm: offered at 0.000 ms, delivered after 1.400 ms, deadline 1.000 ms
        0.600 ms  outranked by wheel (1 frame)
        0.400 ms  outranked by torque (1 frame)
        0.400 ms  sending rpm itself (1 frame)
        1.700 ms  accepted   wheel 0000
        1.700 ms  started    wheel 0000
        2.300 ms  delivered  wheel 0000

    message  priority  offered  delivered  overwritten  refused  waiting  deadline  worst delay  missed
    wheel          10        2          2            0        0        0  1.000 ms     0.600 ms       0
    torque         20        1          1            0        0        0  1.000 ms     0.400 ms       0
    rpm            30        1          1            0        0        0  1.000 ms     1.400 ms       1
    fault          40        0          0            0        0        0  1.000 ms            -       0

    rpm was crowded out by wheel (0.600 ms), torque (0.400 ms)

    Stand-ins: brakes
    1 deadline missed in 3.000 ms. The wire was busy 66.7% of the time.

    """
  with_bus(bus, () => {
    script("engine", 3, [(0, "offer torque"), (0, "offer rpm")])
    expect run_command("bus.json --for 3ms --trace") == CommandResult { exit_code: 1, stdout }
  })
}

test "each delivery makes a message due after it, in the bus file's order of controllers" {
  bus = TestBus {
    timing: timing(frame_us: 200),
    controllers: [
      stand_in("gateway", mailboxes: 2),
      running("dash", mailboxes: 2),
      stand_in("engine"),
    ],
    messages: [
      TestMessage {
        name: "ask",
        priority: 30,
        sender: "dash",
        deadline_us: 2000,
        queued: true,
        subscribers: ["gateway"],
      },
      TestMessage {
        name: "relay",
        priority: 20,
        sender: "gateway",
        max_bytes: 4,
        deadline_us: 2000,
        after: "ask",
        lag_us: 800,
        payload: "0a0b",
        subscribers: ["engine"],
      },
      TestMessage {
        name: "reply",
        priority: 10,
        sender: "engine",
        deadline_us: 2000,
        after: "relay",
      },
      TestMessage { name: "beep", priority: 40, sender: "dash", deadline_us: 2000 },
    ],
  }

  stdout = """
        0.000 ms  accepted   ask
        0.000 ms  accepted   ask
        0.000 ms  started    ask
        0.200 ms  delivered  ask
        0.200 ms  started    ask
        0.400 ms  delivered  ask
        1.000 ms  accepted   relay 0a0b
        1.000 ms  accepted   beep
        1.000 ms  started    relay 0a0b
        1.200 ms  delivered  relay 0a0b
        1.200 ms  accepted   relay 0a0b
        1.200 ms  accepted   reply
        1.200 ms  started    reply
        1.400 ms  delivered  reply
        1.400 ms  started    relay 0a0b
        1.600 ms  delivered  relay 0a0b
        1.600 ms  accepted   reply
        1.600 ms  started    reply
        1.800 ms  delivered  reply
        1.800 ms  started    beep
        2.000 ms  delivered  beep

    message  priority  offered  delivered  overwritten  refused  waiting  deadline  worst delay  missed
    reply          10        2          2            0        0        0  2.000 ms     0.200 ms       0
    relay          20        2          2            0        0        0  2.000 ms     0.400 ms       0
    ask            30        2          2            0        0        0  2.000 ms     0.400 ms       0
    beep           40        1          1            0        0        0  2.000 ms     1.000 ms       0

    Stand-ins: gateway, engine
    0 deadlines missed in 3.000 ms. The wire was busy 46.7% of the time.

    """
  with_bus(bus, () => {
    script("dash", 3, [(0, "offer ask"), (0, "offer ask"), (1, "offer beep")])
    expect run_command("bus.json --for 3ms --trace") == CommandResult { exit_code: 0, stdout }
  })
}

test "--only puts the others on their schedules, and one that runs ignores its own" {
  bus = TestBus {
    timing: timing(frame_us: 500),
    controllers: [
      running("radio"),
      running("engine"),
      Controller { ..running("brakes"), command: ["./not-built"] },
    ],
    messages: [
      TestMessage {
        name: "skid",
        priority: 10,
        sender: "brakes",
        deadline_us: 2000,
        every_us: 2000,
        first_us: 1250,
      },
      TestMessage {
        name: "torque",
        priority: 20,
        sender: "engine",
        deadline_us: 1000,
        every_us: 500,
      },
      TestMessage { name: "song", priority: 90, sender: "radio", every_us: 3000, first_us: 900 },
    ],
  }

  stdout = """
    MISSED torque: offered at 1.000 ms, delivered after 1.400 ms, deadline 1.000 ms
        0.500 ms  outranked by skid (1 frame)
        0.500 ms  sending torque itself (1 frame)
        0.400 ms  blocked by song (1 frame)

    message  priority  offered  delivered  overwritten  refused  waiting  deadline  worst delay  missed
    skid           10        2          2            0        0        0  2.000 ms     0.650 ms       0
    torque         20        1          1            0        0        0  1.000 ms     1.400 ms       1
    song           90        2          1            0        0        1  5.000 ms     0.500 ms       0

    torque was crowded out by skid (0.500 ms), song (0.400 ms)

    Stand-ins: radio, brakes
    1 deadline missed in 4.000 ms. The wire was busy 52.5% of the time.

    """
  with_bus(bus, () => {
    script("engine", 4, [(1, "offer torque")])
    expect run_command("bus.json --for 4ms --only engine") == CommandResult { exit_code: 1, stdout }
    expect Exec.calls == [["engine"]]
  })
}

test "a running subscriber receives a stand-in's message with its next tick" {
  bus = TestBus {
    timing: timing(frame_us: 300),
    controllers: [stand_in("brakes"), running("engine")],
    messages: [
      TestMessage {
        name: "skid",
        priority: 10,
        sender: "brakes",
        max_bytes: 1,
        deadline_us: 1000,
        every_us: 2000,
        first_us: 700,
        payload: "7f",
        subscribers: ["engine"],
      },
      TestMessage { name: "cut", priority: 20, sender: "engine", deadline_us: 1000 },
    ],
  }

  stdout = """
        0.700 ms  accepted   skid 7f
        0.700 ms  started    skid 7f
        1.000 ms  delivered  skid 7f
        1.000 ms  accepted   cut
        1.000 ms  started    cut
        1.300 ms  delivered  cut
        2.700 ms  accepted   skid 7f
        2.700 ms  started    skid 7f
        3.000 ms  delivered  skid 7f
        3.000 ms  accepted   cut
        3.000 ms  started    cut
        3.300 ms  delivered  cut

    message  priority  offered  delivered  overwritten  refused  waiting  deadline  worst delay  missed
    skid           10        2          2            0        0        0  1.000 ms     0.300 ms       0
    cut            20        2          2            0        0        0  1.000 ms     0.300 ms       0

    Stand-ins: brakes
    0 deadlines missed in 4.000 ms. The wire was busy 30.0% of the time.

    """
  with_bus(bus, () => {
    script("engine", 4, [(1, "offer cut"), (3, "offer cut")])
    expect run_command("bus.json --for 4ms --trace") == CommandResult { exit_code: 0, stdout }
    expect Exec.stdin_of(0) == """
      tick 0
      received 1000 skid 7f
      tick 1000
      accepted 1000 cut
      sent 1300 cut
      tick 2000
      received 3000 skid 7f
      tick 3000
      accepted 3000 cut
      sent 3300 cut
      stop 4000

      """
  })
}

test "a bad schedule is refused even if its sender runs" {
  bus = TestBus {
    timing: timing(frame_us: 300),
    controllers: [running("dash"), running("gateway")],
    messages: [
      TestMessage { name: "ask", priority: 10, sender: "dash", deadline_us: 1000 },
      TestMessage {
        name: "relay",
        priority: 20,
        sender: "gateway",
        deadline_us: 1000,
        after: "ask",
      },
    ],
  }

  with_bus(bus, () => {
    expect run_command("bus.json --for 1ms") == CommandResult {
      exit_code: 2,
      stderr: "pretendbus: bus.json: relay comes after ask, which gateway doesn't subscribe to\n",
    }
  })
}

test "a stand-in retries as a mailbox comes free, most urgent first" {
  bus = TestBus {
    timing: timing(frame_us: 300),
    controllers: [stand_in("body")],
    messages: [
      TestMessage { name: "seat", priority: 30, sender: "body", deadline_us: 1000, every_us: 5000 },
      TestMessage { name: "lamp", priority: 20, sender: "body", deadline_us: 1000, every_us: 5000 },
      TestMessage { name: "door", priority: 10, sender: "body", deadline_us: 1000, every_us: 600 },
    ],
  }

  stdout = """
        0.000 ms  accepted   door
        0.000 ms  refused    lamp
        0.000 ms  refused    seat
        0.000 ms  started    door
        0.300 ms  delivered  door
        0.300 ms  accepted   lamp
        0.300 ms  started    lamp
        0.600 ms  delivered  lamp
        0.600 ms  accepted   door
        0.600 ms  started    door
        0.900 ms  delivered  door
        0.900 ms  accepted   seat
        0.900 ms  started    seat
        1.200 ms  delivered  seat
    MISSED seat: offered at 0.000 ms, delivered after 1.200 ms, deadline 1.000 ms
        0.600 ms  outranked by door (2 frames)
        0.300 ms  outranked by lamp (1 frame)
        0.300 ms  sending seat itself (1 frame)
        refused 1 time, first when body's mailboxes held 1 door
        1.200 ms  accepted   door
        1.200 ms  started    door
        1.500 ms  delivered  door
        1.800 ms  accepted   door
        1.800 ms  started    door

    message  priority  offered  delivered  overwritten  refused  waiting  deadline  worst delay  missed
    door           10        4          3            0        0        1  1.000 ms     0.300 ms       0
    lamp           20        2          1            0        1        0  1.000 ms     0.600 ms       0
    seat           30        2          1            0        1        0  1.000 ms     1.200 ms       1

    seat was crowded out by door (0.600 ms), lamp (0.300 ms)

    Stand-ins: body
    1 deadline missed in 2.000 ms. The wire was busy 85.0% of the time.

    """
  with_bus(bus, () => {
    expect run_command("bus.json --for 2ms --trace") == CommandResult { exit_code: 1, stdout }
  })
}

test "a stand-in's offers overwrite and queue, and an accepted one settles the refusals" {
  bus = TestBus {
    timing: timing(frame_us: 700),
    controllers: [stand_in("camera", mailboxes: 2), stand_in("logger")],
    messages: [
      TestMessage {
        name: "frame",
        priority: 10,
        sender: "camera",
        deadline_us: 2000,
        every_us: 300,
        first_us: 100,
      },
      TestMessage {
        name: "log",
        priority: 20,
        sender: "logger",
        deadline_us: 1500,
        every_us: 400,
        queued: true,
      },
    ],
  }

  stdout = """
        0.000 ms  accepted   log
        0.000 ms  started    log
        0.100 ms  accepted   frame
        0.400 ms  overwrote  frame
        0.400 ms  refused    log
        0.700 ms  delivered  log
        0.700 ms  overwrote  frame
        0.700 ms  accepted   log
        0.700 ms  started    frame
        0.800 ms  refused    log
        1.000 ms  accepted   frame
        1.200 ms  refused    log
        1.300 ms  overwrote  frame
        1.400 ms  delivered  frame
        1.400 ms  started    frame
        1.600 ms  accepted   frame
        1.600 ms  refused    log
        1.900 ms  overwrote  frame
    MISSED log: offered at 0.400 ms, still undelivered after 1.600 ms, deadline 1.500 ms
        1.300 ms  outranked by frame (2 frames)
        0.300 ms  sending log itself (1 frame)
        refused 1 time, first when logger's mailboxes held 1 log

    message  priority  offered  delivered  overwritten  refused  waiting  deadline  worst delay  missed
    frame          10        7          1            4        0        2  2.000 ms     1.300 ms       0
    log            20        6          1            0        4        1  1.500 ms    >1.600 ms       1

    log was crowded out by frame (1.300 ms)

    Stand-ins: camera, logger
    1 deadline missed in 2.000 ms. The wire was busy 100.0% of the time.

    """
  with_bus(bus, () => {
    expect run_command("bus.json --for 2ms --trace") == CommandResult { exit_code: 1, stdout }
  })
}

test "a tick that's paused on the way gives the same report as short ones" {
  bus = TestBus {
    timing: timing(frame_us: 3),
    controllers: [stand_in("engine"), running("radio")],
    messages: [
      TestMessage { ..torque, every_us: 7, deadline_us: 4, subscribers: ["engine", "radio"] },
      TestMessage { ..rpm, lag_us: each(0, 6, 20), queued: true },
    ],
  }

  with_bus(bus, () => {
    var results = List<CommandResult>()
    for tick_us in [500, 5000] {
      TestBus { ..bus, timing: Timing { ..bus.timing, tick_us } }.save()
      answers = List.filled_by(10_000 / tick_us, tick => "done {tick * tick_us}\n")
      Exec.register_once("radio", Script { steps: [:stdout(answers.join("")), :read_to_end] })
      results.push(run_command("bus.json --for 10ms --trace --max-offers 1"))
    }

    expect results[0].stderr == "" and results[0].stdout.lines().size > 8000
    expect results[1] == results[0]

    // The radio is asked only at its ticks, and hears of every delivery.
    news = [0, 1].map(
      run => Exec.stdin_of(run).lines().filter(line => line.contains("torque")).join("\n")
    )
    expect news[1] == news[0] and news[0].count("received") == 1429
    expect Exec.stdin_of(1).count("tick") == 2
  })
}

test "a schedule may reach to the end of the longest run" {
  (first_us, lag_us, torques, rpms) = each(
    (0, max_time - 2, 1, 1),
    (0, max_time - 1, 1, 0),
    (max_time - 1, max_time, 1, 0),
    (max_time, 0, 0, 0),
  )

  bus = TestBus {
    timing: timing(frame_us: 1, tick_us: max_time),
    controllers: [stand_in("engine")],
    messages: [
      TestMessage { ..torque, every_us: max_time, first_us },
      TestMessage { ..rpm, lag_us },
    ],
  }

  with_bus(bus, () => {
    result = run_command("bus.json --for {max_time}us")
    rows = without_layout(result.stdout)
    expect result.exit_code == 0
    expect rows[1].starts_with("torque 1 {torques} {torques} 0 0 0 ")
    expect rows[2].starts_with("rpm 2 {rpms} {rpms} 0 0 0 ")
  })
}

test "an hour of short ticks takes no time if no controller runs" {
  bus = TestBus {
    timing: timing(frame_us: 400, tick_us: 5),
    controllers: [stand_in("engine"), stand_in("brakes")],
    messages: [
      TestMessage {
        name: "wheel",
        priority: 10,
        sender: "brakes",
        deadline_us: 1000,
        subscribers: ["engine"],
        every_us: 1000000000,
        first_us: 7,
      },
      TestMessage {
        name: "torque",
        priority: 30,
        sender: "engine",
        max_bytes: 1,
        deadline_us: 2000,
        after: "wheel",
        lag_us: 203,
      },
    ],
  }

  stdout = """
    message  priority  offered  delivered  overwritten  refused  waiting  deadline  worst delay  missed
    wheel          10        4          4            0        0        0  1.000 ms     0.400 ms       0
    torque         30        4          4            0        0        0  2.000 ms     0.400 ms       0

    Stand-ins: engine, brakes
    0 deadlines missed in 3600000.000 ms. The wire was busy 0.0% of the time.

    """
  with_bus(bus, () => {
    expect run_command("bus.json --for 1h") == CommandResult { exit_code: 0, stdout }
  })
}
