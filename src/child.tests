import exec { FakeExec, FakeStreams, Script, ScriptStep, Scripts }
import system { FakeDisk }
import ./bus { Offer }
import ./faults { Fault }
import ./samples { block, speed }

with Exec, Scripts = FakeExec.new(), Net = FakeStreams.new()
with Fs, Disk, FileInfo, FileControl = FakeDisk.new()

// Starts `rear`, which takes these steps once it has read its first tick.
fn rear(steps: List<ScriptStep>, code: Int = 0) -> Child {
  Exec.register("rear", Script { code, steps: [ScriptStep.read_until("tick 0\n")] + steps })
  Child.start(samples.car(), 1, ".", Patience { timeout: 10s, max_requests: 2 })
}

test "a controller gets its news with each tick, and may answer in pieces" {
  var child = rear([
    :stdout("offer block 01\noffer sp"),
    :sleep(9s),
    :stdout("eed\r\ndone 0\n"),
    :read_to_end,
  ])
  child.tell("first\n")
  expect child.ask(:tick, 0) == [
    :offer(Offer { message: block, payload: [1] }),
    :offer(Offer { message: speed, payload: [] }),
  ]
  child.tell("last\n")
  expect child.ask(:stop, 1000).is_empty()
  expect Exec.stdin_of(0) == "first\ntick 0\nlast\nstop 1000\n"
}

fn fault_at_tick(steps: List<ScriptStep>, code: Int = 0) -> Fault? {
  var child = rear(steps, code)
  _ = child.ask(:tick, 0) catch fault { return fault }
  none
}

test "a controller that doesn't answer properly is at fault" {
  expect fault_at_tick([:sleep(11s), :stdout("done 0\n")]) == :no_answer
  expect fault_at_tick([:stdout("offer speed\n")]) == :exited(0)
  expect fault_at_tick([], code: 7) == :exited(7)
  expect fault_at_tick([:stdout("offer brake\n")]) == :bad_line("offer brake", :not_its_own)
  expect fault_at_tick([:stdout("x".repeat(2000)), :read_to_end]) == :long_line
  expect fault_at_tick([:stdout("offer speed\n".repeat(3)), :read_to_end]) == :too_many_requests
}

fn fault_at_stop(steps: List<ScriptStep>, code: Int = 0) -> Fault? {
  var child = rear([ScriptStep.stdout("done 0\n")] + steps, code)
  _ = child.ask(:tick, 0)
  _ = child.ask(:stop, 1000) catch fault { return fault }
  none
}

test "a controller has to end quietly, promptly and with 0" {
  expect fault_at_stop([]) is none
  expect fault_at_stop([:read_to_end, :stdout("done 1000\n")]) is none
  expect fault_at_stop([:stdout("done 1000\noffer speed\n"), :read_to_end]) == :wrote_after_stop
  expect fault_at_stop([:read_to_end], code: 1) == :exited(1)
  expect fault_at_stop([:read_to_end, :sleep(10.9s)]) is none
  expect fault_at_stop([:read_to_end, :sleep(11.1s)]) == :no_answer
  expect fault_at_stop([:read_to_end, :sleep(1h)]) == :no_answer
}

test "a program that can't be run is named" {
  Exec.register("front", Script { runnable: false })
  expect Child.start(samples.car(), 0, ".", Patience {
    timeout: 1s,
    max_requests: 1,
  }) fails :cannot_start("front: not a program")
}

test "a line may be 1,024 bytes longer than the longest name and payload" {
  var network = samples.car()
  network.messages[speed].max_bytes = 3000
  extra = each(1024, 1025)
  line = "offer speed {"ab".repeat(3000)}".pad_end("speed".size + 6000 + extra - 1) + "\n"
  Exec.register("rear", Script { steps: [:stdout("{line}done 0\n"), :read_to_end] })
  var child = Child.start(network, 1, ".", Patience { timeout: 10s, max_requests: 1 })
  if extra == 1024 {
    expect child.ask(:tick, 0)
      == [:offer(Offer { message: speed, payload: List.filled(3000, u8(0xab)) })]
  } else {
    expect child.ask(:tick, 0) fails :long_line
  }
}

test "whether a line is too long doesn't depend on how it arrives" {
  longest = "speed".size + 16 + 1024
  size = each(longest - 1, longest, longest + 1)
  ending = each("\n", "\r\n")
  output = "offer speed".pad_end(size - ending.size) + ending + "done 0\n"
  cut = size + each(-3..=1)
  fault = fault_at_tick([:stdout(output[..cut]), :sleep(1s), :stdout(output[cut..]), :read_to_end])
  expect fault == if size > longest { Fault.long_line } else { none }
}

test "a last offer that has no newline isn't lost" {
  var child = rear([:stdout("done 0\n"), :read_to_end, :stdout("offer speed 07")])
  _ = child.ask(:tick, 0)
  expect child.ask(:stop, 1000) == [:offer(Offer { message: speed, payload: [7] })]
}

test "a controller that fails is reported by how it ended, wherever its output was cut off" {
  is_at_stop = each(false, true)
  answer = "offer block 0102\r\noffer speed\ndone {if is_at_stop { 1000 } else { 0 }}"
  steps: List<ScriptStep> = [:stdout(answer[..each(0..answer.size)])]
  fault = if is_at_stop { fault_at_stop(steps, code: 7) } else { fault_at_tick(steps, code: 7) }
  expect fault == :exited(7)
}

test "a bad line that no failure cut off is still named" {
  expect fault_at_tick([:stdout("oops\n")], code: 7) == :bad_line("oops", :unknown_line)
  expect fault_at_stop([:stdout("oops")]) == :bad_line("oops", :unknown_line)
}

test "when time runs out, the fault is the thing that the controller left undone" {
  is_at_stop = each(false, true)
  answers = each(false, true)
  reads = each(false, true)
  news_lines = each(0, 100, 100_000)  // The last is more than a pipe holds.

  var steps: List<ScriptStep> = [:stdout("done 0\noffer speed\n"), :sleep(each(0s, 9s))]
  if answers { steps.push(:stdout("done 1000\n")) }
  if reads { steps.push(:read_to_end) }
  var child = rear(steps + [ScriptStep.sleep(1h)])
  _ = child.ask(:tick, 0)
  child.tell("news\n".repeat(news_lines))
  var complaint: Text? = none
  _ = child.ask(if is_at_stop { :stop } else { :tick }, 1000) catch fault {
    complaint = fault.describe()
  }

  if answers and not reads and news_lines == 100_000 {
    expect complaint == "didn't read its input"
  } else if is_at_stop or not answers {
    expect complaint == "didn't respond in time (see --timeout)"
  } else {
    expect complaint is none
  }
}
