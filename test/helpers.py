#!/usr/bin/env python3
"""Runs the built program, $PROGRAM, on controllers that have several processes.

What a command leaves running carries on for it, and only the command's own exit code counts. No
launcher, filter or helper may change the report, or outlive the run.
"""
import signal

from harness import ECU, Rig, check_all, counts, ecu_bus, eventually, finish

# It takes $0 seconds over each tick.
SLOW_ECU = """
while read -r verb time _; do
  if [ "$verb" = tick ]; then sleep "$0"; echo 'offer m'; echo "done $time"; fi
done
"""
LAUNCHERS = ["{} <&3 &", "setsid {} <&3 &", "{} <&3 | cat &", "{} <&3 & sleep 0.7;"]
HELPERS = ["", "sleep 60 &", "sleep 60 > /dev/null &", "setsid sleep 60 <&3 &"]
ENDINGS = {
    "exit 0": "exited with code 0",
    "exit 7": "exited with code 7",
    "kill -KILL $$": "was killed by signal 9",
}
SILENCE = ", and what it left running didn't respond in time (see --timeout)"

# The news of this first answer is more than a pipe holds.
FILL_INPUT = "yes 'offer m' | head -n 50000; echo done 0;"

# Bash functions for a controller that also offers after `stop`, and for a slow filter.
FUNCTIONS = """
ecu() {
  while read -r verb time _; do
    case $verb in
      sent | stop) echo 'offer m' ;;
      tick) echo 'offer m'; echo "done $time" ;;
    esac
  done
}
lag() { while read -r line; do sleep "$1"; echo "$line"; done; }
"""
WRAPPERS = ["ecu | {}", "exec > >({}); ecu", "exec > >({} | cat); ecu", "ecu <&0 > >({}) & wait $!"]
FILTERS = ["tee log", "lag 0.01", "lag 0.1"]


def run(command, timeout="60s", length="3ms"):
    return Rig(ecu_bus(command)).run(f"--for {length} --trace --timeout {timeout}")


def run_in_bash(script, timeout="10s"):
    return run(["bash", "-c", FUNCTIONS + script], timeout, length="2ms")


def expect_fault(result, fault, at=""):
    assert result.returncode == 3 and result.stderr.endswith(f"{at}: ecu {fault}\n"), result


def shell(script, *arguments):
    """Descriptor 3 is its input too, since `&` would give a process /dev/null."""
    return ["sh", "-c", f"exec 3<&0; {script}", *arguments]


def check_setsid(pause):
    result = run(["setsid", "sh", "-c", SLOW_ECU + "exit 7", pause])
    assert (result.returncode, result.stdout, result.stderr) == (0, bare.stdout, ""), result


def check_launcher(launcher, ending, pause):
    """However slow it is, what was launched runs to the end, and the launcher's exit is judged."""
    result = run(shell(launcher.format(f'sh -c "$0" {pause}') + ending, SLOW_ECU))
    if ending == "exit 0":
        assert (result.returncode, result.stdout, result.stderr) == (0, bare.stdout, ""), result
    else:
        expect_fault(result, ENDINGS[ending])


def check_exit_in_tick(helper, ending, timeout):
    """It's named by its exit, and at once unless a helper could be about to answer for it."""
    may_answer = ending == "exit 0" and helper and "/dev/null" not in helper
    if may_answer and timeout == "60s":
        timeout = "3s"
    slow = SILENCE if may_answer else ""
    expect_fault(run(shell(f"read -r _; {helper} {ending}"), timeout), ENDINGS[ending] + slow)


def check_exit_at_stop(helper, ending):
    result = run(shell(f"{ECU} {helper} {ending}"))
    assert result.stdout == bare.stdout and ("killed," in result.stderr) == bool(helper), result
    if ending == "exit 0":
        assert result.returncode == 0, result
    else:
        expect_fault(result, ENDINGS[ending])


def check_killed_after_stop(last_words):
    """It doesn't matter how far the launched controller had got when its second was up."""
    result = run(["setsid", "sh", "-c", f"{ECU} printf '{last_words}'; sleep 60"])
    assert (result.returncode, result.stdout) == (0, bare.stdout), result


def check_killed_before_reading_stop():
    """Its last news is more than a pipe holds."""
    answers = "yes 'offer m' | head -n 50000; echo done 2000"
    script = f"echo done 0; echo done 1000; {answers}; sleep 60"
    result = run(["setsid", "sh", "-c", script])
    assert result.returncode == 0 and "killed," in result.stderr, result.stderr


def check_slow_to_start():
    """What was launched may take longer than a helper's second, and its own exit isn't seen."""
    result = run(shell('{ sleep 2; sh -c "$0"; exit 7; } <&3 & exit 0', ECU))
    assert (result.returncode, result.stdout, result.stderr) == (0, bare.stdout, ""), result


def check_failed_launcher_fails_at_stop():
    result = run(shell('sh -c "$0" <&3 & exit 7', ECU))
    assert result.stdout == bare.stdout, result
    expect_fault(result, "exited with code 7", at="3.000 ms")


def check_silent_after_one_tick():
    result = run(shell("read -r _; echo 'done 0'; read -r _; sleep 20 & exit 0"), timeout="2s")
    assert counts(result.stdout) == [0, 0, 0, 0, 0] and " in 1.000 ms." in result.stdout, result
    expect_fault(result, ENDINGS["exit 0"] + SILENCE, at="1.000 ms")


def check_failed_launcher_of_replay():
    """A tick that was answered counts, though the helper is killed with its news unread."""
    answers = f"{FILL_INPUT} printf 'done 1000\\ndone 2000\\n'; sleep 60"
    result = run(shell(f"{{ {answers}; }} <&3 & exit 7"))
    assert "killed," in result.stderr, result.stderr
    expect_fault(result, "exited with code 7", at="2.000 ms")


def check_cut_line_with_news_unread(last_steps):
    """Its exit is judged first, whether that waits for the rest of the news or leaves it unread."""
    result = run(shell(f"{FILL_INPUT} sleep 0.3; printf 'offer m 0'; exec >&-; {last_steps}"))
    fault = 'wrote "offer m 0", but a payload has to be pairs of hex digits'
    expect_fault(result, fault, at="1.000 ms")


def check_wrapped(wrapper, each_filter):
    result = run_in_bash(wrapper.format(each_filter))
    assert (result.returncode, result.stdout) == (0, unwrapped.stdout), result


def check_idle_helper():
    """Its second after `stop` doesn't count against a shorter --timeout."""
    result = run_in_bash("sleep 60 & ecu", timeout="900ms")
    assert (result.returncode, result.stdout) == (0, unwrapped.stdout), result


def check_last_offer_in_logger():
    """The offer is still passing through the helper when the command exits, and is counted."""
    script = """
    mkfifo logged
    while read -r line; do sleep 0.1; echo "$line" | tee -a log; done < logged &
    exec > logged
    echo 'done 0'; cat > /dev/null; echo 'offer m'
    """
    result = Rig(ecu_bus(shell(script))).run("--for 1ms")
    assert result.returncode == 0 and counts(result.stdout) == [1, 0, 0, 0, 1], result


def rig_with_helper(script):
    """The helper has left the controller's process group, and ignores SIGTERM if that does."""
    return Rig(ecu_bus(shell(script.format("setsid sleep 60 & echo $$ $! > pids;"))))


def check_none_left_at_end():
    rig = rig_with_helper("{}" + ECU)
    assert rig.run("--for 5ms").returncode == 0
    rig.expect_none_left()


def check_none_left_once_reader_goes():
    rig = rig_with_helper("{}" + ECU)
    process = rig.start("--for 1h --trace")
    process.stdout.readline()
    process.stdout.close()
    process.wait(30)
    rig.expect_none_left()


def check_none_left_after_signal(kind):
    rig = rig_with_helper("trap '' TERM; {} wait")
    process = rig.start("--for 1s --timeout 60s")
    eventually(rig.pids)
    process.send_signal(kind)
    result = finish(process)
    assert result.returncode == -kind, result
    assert kind == signal.SIGKILL or "interrupted" in result.stderr, result
    rig.expect_none_left()


bare = run(["sh", "-c", ECU])
assert bare.returncode == 0 and "0 deadlines missed in 3.000 ms" in bare.stdout, bare
unwrapped = run_in_bash("ecu")
assert unwrapped.returncode == 0, unwrapped

kinds = [
    (check_setsid, ["0", "0.6", "1.5"]),
    (check_launcher, LAUNCHERS, ENDINGS, ["0", "1.5"]),
    (check_exit_in_tick, HELPERS, ENDINGS, ["500ms", "60s"]),
    (check_exit_at_stop, HELPERS, ENDINGS),
    (check_killed_after_stop, ["", "off", "offer m 0", "done 30"]),
    (check_killed_before_reading_stop,),
    (check_slow_to_start,),
    (check_failed_launcher_fails_at_stop,),
    (check_silent_after_one_tick,),
    (check_failed_launcher_of_replay,),
    (check_cut_line_with_news_unread, ["grep -q '^tick 1000'", "sleep 60 <&3 &"]),
    (check_wrapped, WRAPPERS, FILTERS),
    (check_idle_helper,),
    (check_last_offer_in_logger,),
    (check_none_left_at_end,),
    (check_none_left_once_reader_goes,),
    (check_none_left_after_signal, [signal.SIGTERM, signal.SIGKILL]),
]
check_all(kinds, at_once=12)
