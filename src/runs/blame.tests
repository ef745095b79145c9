// Which traffic a report blames for a miss.
import server/scenarios { CommandResult, run_command }
import /src/network { max_time }
import ./rig { TestBus, TestMessage, running, script, stand_in, timing, with_bus }

with scenarios

const skid = TestMessage { name: "skid", priority: 0, sender: "brakes" }
const torque = TestMessage { name: "torque", priority: 1, sender: "engine" }
const rpm = TestMessage { name: "rpm", priority: 2, sender: "engine" }
const song = TestMessage { name: "song", priority: 9, sender: "radio" }

test "traffic that passes while a refused message has a free mailbox isn't blamed" {
  bus = TestBus {
    timing: timing(frame_us: 600),
    controllers: [running("engine"), running("radio")],
    messages: [torque, rpm, song],
  }

  miss = """
    MISSED torque: offered at 0.000 ms, delivered after 20.600 ms, deadline 5.000 ms
       19.400 ms  no retry after a refusal, though a mailbox was free
        0.600 ms  sending torque itself (1 frame)
        0.600 ms  blocked by rpm (1 frame)
        refused 1 time, first when engine's mailboxes held 1 rpm

    """
  silent_totals = """
    message  priority  offered  delivered  overwritten  refused  waiting  deadline  worst delay  missed
    torque          1        2          1            0        1        0  5.000 ms    20.600 ms       1
    rpm             2        1          1            0        0        0  5.000 ms     0.600 ms       0
    song            9        0          0            0        0        0  5.000 ms            -       0

    torque was crowded out by rpm (0.600 ms)

    1 deadline missed in 25.000 ms. The wire was busy 4.8% of the time.

    """
  totals = """
    message  priority  offered  delivered  overwritten  refused  waiting  deadline  worst delay  missed
    torque          1        2          1            0        1        0  5.000 ms    20.600 ms       1
    rpm             2        1          1            0        0        0  5.000 ms     0.600 ms       0
    song            9       18         18            0        0        0  5.000 ms     0.600 ms       0

    torque was crowded out by rpm (0.600 ms)

    1 deadline missed in 25.000 ms. The wire was busy 48.0% of the time.

    """
  (songs, options, stdout) = each(
    (0, "", miss + "\n" + silent_totals),
    (18, "", miss + "\n" + totals),
    (18, "--quiet", totals),
  )

  with_bus(bus, () => {
    script("engine", 25, [(0, "offer rpm"), (0, "offer torque"), (20, "offer torque")])
    script("radio", 25, List.filled_by(songs, played => (2 + played, "offer song")))
    expect run_command("bus.json --for 25ms {options}") == CommandResult { exit_code: 1, stdout }
  })
}

test "another controller's traffic is blamed while it keeps the mailboxes full" {
  bus = TestBus {
    timing: timing(frame_us: 1000),
    controllers: [running("engine"), running("brakes")],
    messages: [skid, torque, rpm],
  }

  stdout = """
    MISSED torque: offered at 0.000 ms, delivered after 8.000 ms, deadline 5.000 ms
        3.000 ms  outranked by skid (3 frames)
        3.000 ms  no retry after a refusal, though a mailbox was free
        1.000 ms  sending torque itself (1 frame)
        1.000 ms  blocked by rpm (1 frame)
        refused 2 times, first when engine's mailboxes held 1 rpm

    message  priority  offered  delivered  overwritten  refused  waiting  deadline  worst delay  missed
    skid            0        5          5            0        0        0  5.000 ms     1.000 ms       0
    torque          1        3          1            0        2        0  5.000 ms     8.000 ms       1
    rpm             2        1          1            0        0        0  5.000 ms     4.000 ms       0

    torque was crowded out by skid (3.000 ms), rpm (1.000 ms)

    1 deadline missed in 10.000 ms. The wire was busy 70.0% of the time.

    """
  with_bus(bus, () => {
    script("engine", 10, [
      (0, "offer rpm"),
      (0, "offer torque"),
      (2, "offer torque"),
      (7, "offer torque"),
    ])
    script("brakes", 10, [
      (0, "offer skid"),
      (1, "offer skid"),
      (2, "offer skid"),
      (5, "offer skid"),
      (6, "offer skid"),
    ])
    expect run_command("bus.json --for 10ms") == CommandResult { exit_code: 1, stdout }
  })
}

test "blame resumes when the mailboxes fill up again, even in the middle of a frame" {
  bus = TestBus {
    timing: timing(frame_us: 1500),
    controllers: [running("engine"), running("radio")],
    messages: [torque, rpm, song],
  }

  stdout = """
    MISSED torque: offered at 0.000 ms, delivered after 11.000 ms, deadline 5.000 ms
        5.500 ms  no retry after a refusal, though a mailbox was free
        3.000 ms  blocked by rpm (2 frames)
        1.500 ms  sending torque itself (1 frame)
        1.000 ms  blocked by song (2 frames)
        refused 1 time, first when engine's mailboxes held 1 rpm

    message  priority  offered  delivered  overwritten  refused  waiting  deadline  worst delay  missed
    torque          1        2          1            0        1        0  5.000 ms    11.000 ms       1
    rpm             2        2          2            0        0        0  5.000 ms     2.000 ms       0
    song            9        3          3            0        0        0  5.000 ms     1.500 ms       0

    torque was crowded out by rpm (3.000 ms), song (1.000 ms)

    1 deadline missed in 12.000 ms. The wire was busy 75.0% of the time.

    """
  with_bus(bus, () => {
    script("engine", 12, [
      (0, "offer rpm"),
      (0, "offer torque"),
      (3, "offer rpm"),
      (9, "offer torque"),
    ])
    script("radio", 12, [(2, "offer song"), (6, "offer song"), (8, "offer song")])
    expect run_command("bus.json --for 12ms") == CommandResult { exit_code: 1, stdout }
  })
}

test "a message that only its own frame kept out was crowded out by nothing" {
  bus = TestBus {
    timing: timing(frame_us: 1500),
    controllers: [running("engine"), running("radio")],
    messages: [torque, song],
  }

  stdout = """
    MISSED torque: offered at 1.000 ms, still undelivered after 7.000 ms, deadline 5.000 ms
        6.500 ms  no retry after a refusal, though a mailbox was free
        0.500 ms  sending torque itself (1 frame)
        refused 1 time, first when engine's mailboxes held 1 torque

    message  priority  offered  delivered  overwritten  refused  waiting  deadline  worst delay  missed
    torque          1        2          1            0        1        0  5.000 ms    >7.000 ms       1
    song            9        3          2            0        0        1  5.000 ms     1.500 ms       0

    1 deadline missed in 8.000 ms. The wire was busy 68.8% of the time.

    """
  with_bus(bus, () => {
    script("engine", 8, [(0, "offer torque"), (1, "offer torque")])
    script("radio", 8, [(2, "offer song"), (4, "offer song"), (7, "offer song")])
    expect run_command("bus.json --for 8ms") == CommandResult { exit_code: 1, stdout }
  })
}

test "a refusal doesn't excuse the traffic that held up earlier offers in the queue" {
  log = TestMessage { name: "log", priority: 5, sender: "engine", deadline_us: 3000, queued: true }
  bus = TestBus {
    timing: timing(frame_us: 1000),
    controllers: [running("engine", mailboxes: 2), running("brakes")],
    messages: [skid, log],
  }

  stdout = """
    MISSED log: offered at 0.000 ms, delivered after 5.000 ms, deadline 3.000 ms
        3.000 ms  outranked by skid (3 frames)
        2.000 ms  sending log itself (2 frames)
    MISSED log: offered at 0.000 ms, delivered after 7.000 ms, deadline 3.000 ms
        5.000 ms  no retry after a refusal, though a mailbox was free
        2.000 ms  sending log itself (2 frames)
        refused 1 time, first when engine's mailboxes held 2 log

    message  priority  offered  delivered  overwritten  refused  waiting  deadline  worst delay  missed
    skid            0        3          3            0        0        0  5.000 ms     1.000 ms       0
    log             5        4          3            0        1        0  3.000 ms     7.000 ms       2

    log was crowded out by skid (3.000 ms)

    2 deadlines missed in 8.000 ms. The wire was busy 75.0% of the time.

    """
  with_bus(bus, () => {
    script("engine", 8, [(0, "offer log"), (0, "offer log"), (0, "offer log"), (6, "offer log")])
    script("brakes", 8, [(1, "offer skid"), (2, "offer skid"), (3, "offer skid")])
    expect run_command("bus.json --for 8ms") == CommandResult { exit_code: 1, stdout }
  })
}

test "a long queue that's starved for the longest run is still reported" {
  bus = TestBus {
    timing: timing(frame_us: max_time, tick_us: max_time),
    controllers: [running("engine", mailboxes: 10_001)],
    messages: [torque, TestMessage { ..rpm, queued: true }],
  }

  with_bus(bus, () => {
    script("engine", 1, [(0, "offer torque")] + List.filled(10_000, (0, "offer rpm")))
    result = run_command("bus.json --for {max_time}us --quiet")
    expect result.exit_code == 1
    expect result.stdout.contains("rpm was crowded out by torque (10000000000000000.000 ms)\n")
  })
}

test "the three largest rivals are named, and the more urgent comes first in a tie" {
  body = TestMessage { name: "", priority: 0, sender: "body", deadline_us: 2000, every_us: 5000 }
  bus = TestBus {
    timing: timing(frame_us: 100, byte_us: 100),
    controllers: [stand_in("body", mailboxes: 6)],
    messages: [
      TestMessage { ..body, name: "door", priority: 1, max_bytes: 1 },
      TestMessage { ..body, name: "lamp", priority: 2, max_bytes: 3 },
      TestMessage { ..body, name: "seat", priority: 3, max_bytes: 3 },
      TestMessage { ..body, name: "horn", priority: 4 },
      TestMessage { ..body, name: "fan", priority: 5, max_bytes: 2 },
      TestMessage { ..body, name: "wiper", priority: 9, deadline_us: 1000 },
    ],
  }

  stdout = """
    MISSED wiper: offered at 0.000 ms, delivered after 1.500 ms, deadline 1.000 ms
        0.400 ms  outranked by lamp (1 frame)
        0.400 ms  outranked by seat (1 frame)
        0.300 ms  outranked by fan (1 frame)
        0.200 ms  outranked by door (1 frame)
        0.100 ms  outranked by horn (1 frame)
        0.100 ms  sending wiper itself (1 frame)

    message  priority  offered  delivered  overwritten  refused  waiting  deadline  worst delay  missed
    door            1        1          1            0        0        0  2.000 ms     0.200 ms       0
    lamp            2        1          1            0        0        0  2.000 ms     0.600 ms       0
    seat            3        1          1            0        0        0  2.000 ms     1.000 ms       0
    horn            4        1          1            0        0        0  2.000 ms     1.100 ms       0
    fan             5        1          1            0        0        0  2.000 ms     1.400 ms       0
    wiper           9        1          1            0        0        0  1.000 ms     1.500 ms       1

    wiper was crowded out by lamp (0.400 ms), seat (0.400 ms), fan (0.300 ms) and 2 more

    Stand-ins: body
    1 deadline missed in 2.500 ms. The wire was busy 60.0% of the time.

    """
  with_bus(TestBus { ..bus, messages: each(bus.messages, bus.messages.reversed()) }, () => {
    expect run_command("bus.json --for 2500us") == CommandResult { exit_code: 1, stdout }
  })
}
