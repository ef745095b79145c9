// The command's options, exit codes and signals. The other tests of whole runs are in runs/.
import unix { SignalKind }
import server/scenarios { CommandResult, run_command, start_command, write_file }
import ./runs/rig { car, script, stand_in, with_bus }

with scenarios

// Plays the scene on a simulated machine that has the real main installed.
pub fn with_tool(scene: fn()) { scenarios.run(main, autostart: false, scene: scene) }

test "a missed deadline is explained, and exits with 1" {
  with_bus(car(), () => {
    script("front", 3, [(1, "offer brake 0102030405060708")])
    script("rear", 3, [(0, "offer block 0102030405060708"), (1, "offer speed")])
    misses = """
      MISSED brake: offered at 1.000 ms, delivered after 1.400 ms, deadline 1.200 ms
          1.200 ms  sending brake itself (1 frame)
          0.200 ms  blocked by block (1 frame)
      MISSED speed: offered at 1.000 ms, still undelivered after 2.000 ms, deadline 1.000 ms
          1.800 ms  no retry after a refusal, though a mailbox was free
          0.200 ms  blocked by block (1 frame)
          refused 1 time, first when rear's mailboxes held 1 block

      """
    totals = """
      message  priority  offered  delivered  overwritten  refused  waiting  deadline  worst delay  missed
      brake           1        1          1            0        0        0  1.200 ms     1.400 ms       1
      speed           2        1          0            0        1        0  1.000 ms    >2.000 ms       1
      block           3        1          1            0        0        0  2.000 ms     1.200 ms       0

      brake was crowded out by block (0.200 ms)
      speed was crowded out by block (0.200 ms)

      2 deadlines missed in 3.000 ms. The wire was busy 80.0% of the time.

      """
    is_quiet = each(false, true)
    stdout: Text = if is_quiet { totals } else { "{misses}\n{totals}" }
    expect run_command(if is_quiet { "bus.json --for 3ms --quiet" } else { "bus.json --for 3ms" })
      == CommandResult { exit_code: 1, stdout }
  })
}

test "a bad option, bus file or program exits with 2" {
  with_bus(car(), () => {
    expect run_command("x --for 1s")
      == CommandResult { exit_code: 2, stderr: "pretendbus: x: no such file or folder\n" }
    expect run_command("bus.json --for 0s").exit_code == 2

    write_file("bad.json", "[]")
    bad = run_command("bad.json --for 1s")
    expect bad.exit_code == 2 and bad.stderr.starts_with("pretendbus: bad.json: ")

    Exec.only_scripts = true
    expect run_command("bus.json --for 1s") == CommandResult {
      exit_code: 2,
      stderr: "pretendbus: rear couldn't start: rear: no such file or folder\n",
    }
  })
}

test "two messages with one priority exit with 2" {
  var bus = car()
  for edit message in bus.messages[..2] { message.priority = 30 }
  with_bus(bus, () => {
    stderr = "pretendbus: bus.json: two messages have priority 30\n"
    expect run_command("bus.json --for 1ms") == CommandResult { exit_code: 2, stderr }
  })
}

test "--only runs just the controllers that it names" {
  with_bus(car(), () => {
    script("front", 1)
    alone = run_command("bus.json --for 1ms --only {each("front", "front,front")}")
    expect alone.exit_code == 0 and alone.stdout.contains("\nStand-ins: rear\n")
    expect Exec.calls == [["front"]]

    for name in ["front", "rear"] { script(name, 1) }
    both = run_command("bus.json --for 1ms --only {each("front,rear", "front --only rear")}")
    expect both.exit_code == 0 and not both.stdout.contains("Stand-ins")
    expect Exec.calls == [["front"], ["rear", "-v"], ["front"]]
  })
}

test "--only can't name a controller that's unknown or has no command" {
  var bus = car()
  bus.controllers[0] = stand_in("rear")
  with_bus(bus, () => {
    (option, reason) = each(
      ("--only front,rear", "rear has no command"),
      ("--only front,radio", `"radio" isn't a controller`),
      ("--only front,", `"" isn't a controller`),
      ("--only=", `"" isn't a controller`),
    )

    expect run_command("bus.json --for 1ms {option}")
      == CommandResult { exit_code: 2, stderr: "pretendbus: --only: {reason}\n" }
    expect Exec.calls.is_empty()
  })
}

test "a signal ends the controllers, and reports the ticks that were completed" {
  with_bus(car(), () => {
    script("front", 2, [(0, "offer brake"), (1, "offer brake")], pause: 2s)
    script("rear", 2, [(1, "offer speed")])
    process = start_command("bus.json --for 2ms")
    scenarios.wait(3s)
    (signal, code) = each((SignalKind.int, 130), (SignalKind.term, 143), (SignalKind.hup, 129))
    process.signal(signal)
    expect process.wait_for_exit(10s) == code
    expect process.stderr() == "pretendbus: stopped at 1.000 ms: interrupted\n"
    expect process.stdout().ends_with("in 1.000 ms. The wire was busy 40.0% of the time.\n")
    expect Exec.signals.count(sent => sent is :term) == 2
  })
}

test "a run whose report is lost exits with 3, though no deadline was missed" {
  with_bus(car(), () => {
    script("front", 1, [(0, "offer brake")], pause: 1s)
    script("rear", 1)
    process = start_command(each("bus.json --for 1ms", "bus.json --for 1ms --trace"))
    process.close_output()
    expect process.wait_for_exit(10s) == 3
    expect process.stderr().starts_with("pretendbus: stopped at 1.000 ms: output was lost: ")
  })
}
