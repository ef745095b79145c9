// A controller that takes its offers back.
import server/scenarios { CommandResult, run_command }
import ./rig { TestBus, TestMessage, running, script, stand_in, timing, with_bus }

with scenarios

const skid = TestMessage { name: "skid", priority: 10, sender: "brakes", deadline_us: 2000 }

const wheel = TestMessage {
  name: "wheel",
  priority: 10,
  sender: "brakes",
  max_bytes: 1,
  every_us: 10_000,
}

const torque = TestMessage {
  name: "torque",
  priority: 30,
  sender: "engine",
  max_bytes: 1,
  deadline_us: 2000,
}

const log = TestMessage { name: "log", priority: 90, sender: "engine", max_bytes: 1, queued: true }

test "a withdrawal makes room for the very next line" {
  bus = TestBus {
    timing: timing(frame_us: 1500),
    controllers: [running("engine", mailboxes: 3)],
    messages: [torque, TestMessage { ..log, deadline_us: 6000 }],
  }

  stdout = """
        0.000 ms  accepted   log 01
        0.000 ms  accepted   log 02
        0.000 ms  accepted   log 03
        0.000 ms  started    log 01
        1.000 ms  withdrawn  log 03
        1.000 ms  accepted   torque c8
        1.500 ms  delivered  log 01
        1.500 ms  started    torque c8
        2.000 ms  accepted   log 03
        3.000 ms  delivered  torque c8
        3.000 ms  started    log 02
        4.500 ms  delivered  log 02
        4.500 ms  started    log 03
        6.000 ms  delivered  log 03

    message  priority  offered  delivered  overwritten  refused  waiting  deadline  worst delay  missed
    torque         30        1          1            0        0        0  2.000 ms     2.000 ms       0
    log            90        4          3            0        1        0  6.000 ms     6.000 ms       0

    0 deadlines missed in 7.000 ms. The wire was busy 85.7% of the time.

    """
  with_bus(bus, () => {
    script("engine", 7, [
      (0, "offer log 01"),
      (0, "offer log 02"),
      (0, "offer log 03"),
      (1, "withdraw log"),
      (1, "offer torque c8"),
      (2, "offer log 03"),
    ])
    expect run_command("bus.json --for 7ms --trace") == CommandResult { exit_code: 0, stdout }
  })
}

test "a withdrawn offer keeps its clock, and is blamed as after a refusal" {
  bus = TestBus {
    timing: timing(frame_us: 1500),
    controllers: [running("engine", mailboxes: 2)],
    messages: [torque, log],
  }

  stdout = """
        0.000 ms  accepted   log 01
        0.000 ms  accepted   log 02
        0.000 ms  refused    torque c8
        0.000 ms  started    log 01
        1.000 ms  withdrawn  log 02
        1.000 ms  accepted   torque c8
        1.500 ms  delivered  log 01
        1.500 ms  started    torque c8
        3.000 ms  delivered  torque c8
    MISSED torque: offered at 0.000 ms, delivered after 3.000 ms, deadline 2.000 ms
        1.500 ms  sending torque itself (1 frame)
        1.500 ms  blocked by log (1 frame)
        refused 1 time, first when engine's mailboxes held 2 log
        4.000 ms  accepted   log 02
        4.000 ms  started    log 02
        5.500 ms  delivered  log 02
    MISSED log: offered at 0.000 ms, delivered after 5.500 ms, deadline 5.000 ms
        3.000 ms  sending log itself (2 frames)
        2.500 ms  no retry after a refusal, though a mailbox was free
        withdrawn 1 time

    message  priority  offered  delivered  overwritten  refused  waiting  deadline  worst delay  missed
    torque         30        2          1            0        1        0  2.000 ms     3.000 ms       1
    log            90        3          2            0        1        0  5.000 ms     5.500 ms       1

    torque was crowded out by log (1.500 ms)

    2 deadlines missed in 6.000 ms. The wire was busy 75.0% of the time.

    """
  with_bus(bus, () => {
    script("engine", 6, [
      (0, "offer log 01"),
      (0, "offer log 02"),
      (0, "offer torque c8"),
      (1, "withdraw log"),
      (1, "offer torque c8"),
      (4, "offer log 02"),
    ])
    expect run_command("bus.json --for 6ms --trace") == CommandResult { exit_code: 1, stdout }
  })
}

test "with nothing to take back, a withdrawal does nothing" {
  bus = TestBus {
    timing: timing(frame_us: 400),
    controllers: [running("engine")],
    messages: [torque, log],
  }

  stdout = """
        0.000 ms  accepted   log 01
        0.000 ms  refused    torque c8
        0.000 ms  started    log 01
        0.400 ms  delivered  log 01
    MISSED torque: offered at 0.000 ms, still undelivered after 2.000 ms, deadline 2.000 ms
        1.600 ms  no retry after a refusal, though a mailbox was free
        0.400 ms  blocked by log (1 frame)
        refused 1 time, first when engine's mailboxes held 1 log

    message  priority  offered  delivered  overwritten  refused  waiting  deadline  worst delay  missed
    torque         30        1          0            0        1        0  2.000 ms    >2.000 ms       1
    log            90        1          1            0        0        0  5.000 ms     0.400 ms       0

    torque was crowded out by log (0.400 ms)

    1 deadline missed in 2.000 ms. The wire was busy 20.0% of the time.

    """
  with_bus(bus, () => {
    script("engine", 2, [
      (0, "withdraw torque"),
      (0, "offer log 01"),
      (0, "offer torque c8"),
      (0, "withdraw torque"),
      (1, "withdraw log"),
    ])
    expect run_command("bus.json --for 2ms --trace") == CommandResult { exit_code: 1, stdout }
    expect not Exec.stdin_of(0).contains("withdraw")
  })
}

test "a queued message's withdrawn and refused offers each keep a wait" {
  bus = TestBus {
    timing: timing(frame_us: 1500),
    controllers: [running("engine", mailboxes: 2), stand_in("brakes")],
    messages: [wheel, TestMessage { ..log, deadline_us: 3000 }],
  }

  stdout = """
        0.000 ms  accepted   log 01
        0.000 ms  accepted   wheel 00
        0.000 ms  started    wheel 00
        1.000 ms  accepted   log 02
        1.000 ms  refused    log 03
        1.000 ms  withdrawn  log 02
        1.000 ms  withdrawn  log 01
        1.500 ms  delivered  wheel 00
        2.000 ms  accepted   log 01
        2.000 ms  started    log 01
        3.500 ms  delivered  log 01
    MISSED log: offered at 0.000 ms, delivered after 3.500 ms, deadline 3.000 ms
        1.500 ms  sending log itself (1 frame)
        1.000 ms  outranked by wheel (1 frame)
        1.000 ms  no retry after a refusal, though a mailbox was free
        withdrawn 1 time
    MISSED log: offered at 1.000 ms, still undelivered after 3.000 ms, deadline 3.000 ms
        3.000 ms  no retry after a refusal, though a mailbox was free
        withdrawn 1 time
    MISSED log: offered at 1.000 ms, still undelivered after 3.000 ms, deadline 3.000 ms
        3.000 ms  no retry after a refusal, though a mailbox was free
        refused 1 time, first when engine's mailboxes held 2 log

    message  priority  offered  delivered  overwritten  refused  waiting  deadline  worst delay  missed
    wheel          10        1          1            0        0        0  5.000 ms     1.500 ms       0
    log            90        4          1            0        3        0  3.000 ms     3.500 ms       3

    log was crowded out by wheel (1.000 ms)

    Stand-ins: brakes
    3 deadlines missed in 4.000 ms. The wire was busy 75.0% of the time.

    """
  with_bus(bus, () => {
    script("engine", 4, [
      (0, "offer log 01"),
      (1, "offer log 02"),
      (1, "offer log 03"),
      (1, "withdraw log"),
      (1, "withdraw log"),
      (2, "offer log 01"),
    ])
    expect run_command("bus.json --for 4ms --trace") == CommandResult { exit_code: 1, stdout }
  })
}

test "two blocks that are withdrawn and offered again both keep their clocks" {
  bus = TestBus {
    timing: timing(frame_us: 400),
    controllers: [running("engine", mailboxes: 3)],
    messages: [TestMessage { ..log, deadline_us: 1500 }],
  }

  stdout = """
        0.000 ms  accepted   log 01
        0.000 ms  accepted   log 02
        0.000 ms  withdrawn  log 02
        0.000 ms  withdrawn  log 01
        1.000 ms  accepted   log 01
        1.000 ms  accepted   log 02
        1.000 ms  started    log 01
        1.400 ms  delivered  log 01
        1.400 ms  started    log 02
        1.800 ms  delivered  log 02
    MISSED log: offered at 0.000 ms, delivered after 1.800 ms, deadline 1.500 ms
        1.000 ms  no retry after a refusal, though a mailbox was free
        0.800 ms  sending log itself (2 frames)
        withdrawn 1 time

    message  priority  offered  delivered  overwritten  refused  waiting  deadline  worst delay  missed
    log            90        4          2            0        2        0  1.500 ms     1.800 ms       1

    1 deadline missed in 5.000 ms. The wire was busy 16.0% of the time.

    """
  with_bus(bus, () => {
    script("engine", 5, [
      (0, "offer log 01"),
      (0, "offer log 02"),
      (0, "withdraw log"),
      (0, "withdraw log"),
      (1, "offer log 01"),
      (1, "offer log 02"),
    ])
    expect run_command("bus.json --for 5ms --trace") == CommandResult { exit_code: 1, stdout }
  })
}

test "a withdrawn block that's never offered again is a miss, though another one was" {
  bus = TestBus {
    timing: timing(frame_us: 400),
    controllers: [running("engine", mailboxes: 3)],
    messages: [TestMessage { ..log, deadline_us: 1500 }],
  }

  stdout = """
    MISSED log: offered at 0.000 ms, still undelivered after 5.000 ms, deadline 1.500 ms
        5.000 ms  no retry after a refusal, though a mailbox was free
        withdrawn 1 time

    message  priority  offered  delivered  overwritten  refused  waiting  deadline  worst delay  missed
    log            90        3          1            0        2        0  1.500 ms    >5.000 ms       1

    1 deadline missed in 5.000 ms. The wire was busy 8.0% of the time.

    """
  with_bus(bus, () => {
    script("engine", 5, [
      (0, "offer log 01"),
      (0, "offer log 02"),
      (0, "withdraw log"),
      (0, "withdraw log"),
      (1, "offer log 01"),
    ])
    expect run_command("bus.json --for 5ms") == CommandResult { exit_code: 1, stdout }
  })
}

test "three late blocks that are withdrawn at `stop` are still three misses" {
  bus = TestBus {
    timing: timing(frame_us: 400),
    controllers: [running("engine", mailboxes: 3), stand_in("brakes")],
    messages: [
      TestMessage { ..wheel, max_bytes: 0, deadline_us: 1000, every_us: 400 },
      TestMessage { ..log, deadline_us: 1500 },
    ],
  }

  stdout = """
    MISSED log: offered at 0.000 ms, still undelivered after 5.000 ms, deadline 1.500 ms
        5.000 ms  outranked by wheel (13 frames)
        withdrawn 1 time
    MISSED log: offered at 0.000 ms, still undelivered after 5.000 ms, deadline 1.500 ms
        5.000 ms  outranked by wheel (13 frames)
        withdrawn 1 time
    MISSED log: offered at 0.000 ms, still undelivered after 5.000 ms, deadline 1.500 ms
        5.000 ms  outranked by wheel (13 frames)
        withdrawn 1 time

    message  priority  offered  delivered  overwritten  refused  waiting  deadline  worst delay  missed
    wheel          10       13         12            0        0        1  1.000 ms     0.400 ms       0
    log            90        3          0            0        3        0  1.500 ms    >5.000 ms       3

    log was crowded out by wheel (15.000 ms)

    Stand-ins: brakes
    3 deadlines missed in 5.000 ms. The wire was busy 100.0% of the time.

    """
  with_bus(bus, () => {
    script("engine", 5, [
      (0, "offer log 01"),
      (0, "offer log 02"),
      (0, "offer log 03"),
      (5, "withdraw log"),
      (5, "withdraw log"),
      (5, "withdraw log"),
    ])
    expect run_command("bus.json --for 5ms") == CommandResult { exit_code: 1, stdout }
  })
}

test "a refused offer joins the first wait that has no mailbox" {
  bus = TestBus {
    timing: timing(frame_us: 1500),
    controllers: [running("engine", mailboxes: 2)],
    messages: [torque, TestMessage { ..log, deadline_us: 4000 }],
  }

  stdout = """
        0.000 ms  accepted   log 01
        0.000 ms  accepted   log 02
        0.000 ms  refused    log 03
        0.000 ms  started    log 01
        1.000 ms  withdrawn  log 02
        1.000 ms  accepted   torque c8
        1.000 ms  refused    log 02
        1.500 ms  delivered  log 01
        1.500 ms  started    torque c8
        2.000 ms  accepted   log 02
        3.000 ms  delivered  torque c8
        3.000 ms  started    log 02
        4.000 ms  accepted   log 03
        4.500 ms  delivered  log 02
    MISSED log: offered at 0.000 ms, delivered after 4.500 ms, deadline 4.000 ms
        3.000 ms  sending log itself (2 frames)
        1.000 ms  outranked by torque (1 frame)
        0.500 ms  no retry after a refusal, though a mailbox was free
        refused 1 time, first when engine's mailboxes held 1 torque, 1 log
        withdrawn 1 time
        4.500 ms  started    log 03
        6.000 ms  delivered  log 03
    MISSED log: offered at 0.000 ms, delivered after 6.000 ms, deadline 4.000 ms
        3.500 ms  sending log itself (3 frames)
        1.500 ms  no retry after a refusal, though a mailbox was free
        1.000 ms  outranked by torque (1 frame)
        refused 1 time, first when engine's mailboxes held 2 log

    message  priority  offered  delivered  overwritten  refused  waiting  deadline  worst delay  missed
    torque         30        1          1            0        0        0  2.000 ms     2.000 ms       0
    log            90        6          3            0        3        0  4.000 ms     6.000 ms       2

    log was crowded out by torque (2.000 ms)

    2 deadlines missed in 7.000 ms. The wire was busy 85.7% of the time.

    """
  with_bus(bus, () => {
    script("engine", 7, [
      (0, "offer log 01"),
      (0, "offer log 02"),
      (0, "offer log 03"),
      (1, "withdraw log"),
      (1, "offer torque c8"),
      (1, "offer log 02"),
      (2, "offer log 02"),
      (4, "offer log 03"),
    ])
    expect run_command("bus.json --for 7ms --trace") == CommandResult { exit_code: 1, stdout }
  })
}

test "a new block takes over a withdrawn one's wait, since payloads play no part" {
  bus = TestBus {
    timing: timing(frame_us: 400),
    controllers: [running("engine", mailboxes: 3)],
    messages: [TestMessage { ..log, deadline_us: 1500 }],
  }

  stdout = """
    message  priority  offered  delivered  overwritten  refused  waiting  deadline  worst delay  missed
    log            90        3          2            0        1        0  1.500 ms     1.400 ms       0

    0 deadlines missed in 5.000 ms. The wire was busy 16.0% of the time.

    """
  with_bus(bus, () => {
    script("engine", 5, [
      (0, "offer log 01"),
      (0, "withdraw log"),
      (1, "offer log 02"),
      (4, "offer log 01"),
    ])
    expect run_command("bus.json --for 5ms") == CommandResult { exit_code: 0, stdout }
  })
}

test "a controller reads what it withdrew, with the newest payload" {
  bus = TestBus {
    timing: timing(frame_us: 1500),
    controllers: [running("engine"), stand_in("brakes")],
    messages: [wheel, TestMessage { ..torque, deadline_us: 3000 }],
  }

  stdout = """
        0.000 ms  accepted   torque 01
        0.000 ms  overwrote  torque 02
        0.000 ms  accepted   wheel 00
        0.000 ms  started    wheel 00
        1.000 ms  withdrawn  torque 02
        1.500 ms  delivered  wheel 00
        2.000 ms  accepted   torque 02
        2.000 ms  started    torque 02
        3.500 ms  delivered  torque 02
    MISSED torque: offered at 0.000 ms, delivered after 3.500 ms, deadline 3.000 ms
        1.500 ms  sending torque itself (1 frame)
        1.000 ms  outranked by wheel (1 frame)
        1.000 ms  no retry after a refusal, though a mailbox was free
        overwritten 1 time
        withdrawn 1 time

    message  priority  offered  delivered  overwritten  refused  waiting  deadline  worst delay  missed
    wheel          10        1          1            0        0        0  5.000 ms     1.500 ms       0
    torque         30        3          1            1        1        0  3.000 ms     3.500 ms       1

    torque was crowded out by wheel (1.000 ms)

    Stand-ins: brakes
    1 deadline missed in 4.000 ms. The wire was busy 75.0% of the time.

    """
  with_bus(bus, () => {
    script("engine", 4, [
      (0, "offer torque 01"),
      (0, "offer torque 02"),
      (1, "withdraw torque"),
      (2, "offer torque 02"),
    ])
    expect run_command("bus.json --for 4ms --trace") == CommandResult { exit_code: 1, stdout }
    expect Exec.stdin_of(0).contains("tick 1000\nwithdrawn 1000 torque 02\ntick 2000\n")
  })
}

test "a controller may withdraw in its answer to `stop`" {
  bus = TestBus {
    timing: timing(frame_us: 1500),
    controllers: [running("engine", mailboxes: 2)],
    messages: [torque, log],
  }

  stdout = """
        0.000 ms  accepted   log 01
        0.000 ms  accepted   log 02
        0.000 ms  started    log 01
        1.000 ms  withdrawn  log 02
        1.000 ms  accepted   torque c8

    message  priority  offered  delivered  overwritten  refused  waiting  deadline  worst delay  missed
    torque         30        1          0            0        0        1  2.000 ms    >0.000 ms       0
    log            90        2          0            0        1        1  5.000 ms    >1.000 ms       0

    0 deadlines missed in 1.000 ms. The wire was busy 100.0% of the time.

    """
  with_bus(bus, () => {
    script("engine", 1, [
      (0, "offer log 01"),
      (0, "offer log 02"),
      (1, "withdraw log"),
      (1, "offer torque c8"),
    ])
    expect run_command("bus.json --for 1ms --trace") == CommandResult { exit_code: 0, stdout }
  })
}

test "withdrawing another's message is a bad line, and that tick's withdrawals have no effect" {
  bus = TestBus {
    timing: timing(frame_us: 1500),
    controllers: [running("engine", mailboxes: 2), stand_in("brakes")],
    messages: [skid, log],
  }

  stdout = """
    message  priority  offered  delivered  overwritten  refused  waiting  deadline  worst delay  missed
    skid           10        0          0            0        0        0  2.000 ms            -       0
    log            90        2          0            0        0        2  5.000 ms    >1.000 ms       0

    Stand-ins: brakes
    0 deadlines missed in 1.000 ms. The wire was busy 100.0% of the time.

    """
  with_bus(bus, () => {
    script("engine", 3, [
      (0, "offer log 01"),
      (0, "offer log 02"),
      (1, "withdraw log"),
      (1, "withdraw skid"),
    ])
    fault = `wrote "withdraw skid", but it isn't the sender of any message of that name`
    stderr = "pretendbus: stopped at 1.000 ms: engine {fault}\n"
    expect run_command("bus.json --for 3ms") == CommandResult { exit_code: 3, stdout, stderr }
  })
}

test "each withdrawal counts toward --max-offers" {
  bus = TestBus {
    timing: timing(frame_us: 400),
    controllers: [running("engine", mailboxes: 2)],
    messages: [torque, log],
  }

  stdout = """
    message  priority  offered  delivered  overwritten  refused  waiting  deadline  worst delay  missed
    torque         30        0          0            0        0        0  2.000 ms            -       0
    log            90        1          1            0        0        0  5.000 ms     0.400 ms       0

    0 deadlines missed in 1.000 ms. The wire was busy 40.0% of the time.

    """
  with_bus(bus, () => {
    script("engine", 3, [
      (0, "offer log 01"),
      (0, "withdraw torque"),
      (1, "offer log 02"),
      (1, "withdraw torque"),
      (1, "withdraw torque"),
    ])
    fault = "made too many offers in one tick (see --max-offers)"
    stderr = "pretendbus: stopped at 1.000 ms: engine {fault}\n"
    expect run_command("bus.json --for 3ms --max-offers 2")
      == CommandResult { exit_code: 3, stdout, stderr }
  })
}

test "a frame counts once, though withdrawals split its blame" {
  picture = TestMessage {
    name: "picture",
    priority: 10,
    sender: "camera",
    max_bytes: 3,
    every_us: 6000,
  }

  bus = TestBus {
    timing: timing(frame_us: 500, byte_us: 1000),
    controllers: [running("engine"), stand_in("camera")],
    messages: [picture, TestMessage { ..torque, max_bytes: 0, deadline_us: 5000 }],
  }

  stdout = """
    MISSED torque: offered at 0.000 ms, delivered after 10.000 ms, deadline 5.000 ms
        5.000 ms  no retry after a refusal, though a mailbox was free
        4.500 ms  outranked by picture (2 frames)
        0.500 ms  sending torque itself (1 frame)
        withdrawn 2 times

    message  priority  offered  delivered  overwritten  refused  waiting  deadline  worst delay  missed
    picture        10        2          2            0        0        0  5.000 ms     3.500 ms       0
    torque         30        3          1            0        2        0  5.000 ms    10.000 ms       1

    torque was crowded out by picture (4.500 ms)

    Stand-ins: camera
    1 deadline missed in 11.000 ms. The wire was busy 68.2% of the time.

    """
  with_bus(bus, () => {
    script("engine", 11, [
      (0, "offer torque"),
      (1, "withdraw torque"),
      (2, "offer torque"),
      (3, "withdraw torque"),
      (7, "offer torque"),
    ])
    expect run_command("bus.json --for 11ms") == CommandResult { exit_code: 1, stdout }
  })
}
