// These tests run the real main on a simulated machine.
import server/scenarios { CommandResult, run_command }

test "a missing or invalid bus file exits with 2" with scenarios {
  scenarios.run(main, autostart: false, files: [("bad.json", "[]")], () => {
    expect run_command("x")
      == CommandResult { exit_code: 2, stderr: "pretendbus: x: no such file or folder\n" }
    bad = run_command("bad.json")
    expect bad.exit_code == 2 and bad.stderr.starts_with("pretendbus: bad.json: ")
  })
}
