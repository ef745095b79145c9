// One controller's process, and the pipes to it.
import exec
import net
import streams
import tasks
import ./bus { Request }
import ./faults { Fault }
import ./network { ControllerId, Network }
import ./process { Probe, Process, grace }
import ./protocol { Line, Prompt, Vocabulary }

// What's tolerated at each tick before a controller counts as stuck. Going over a limit ends the
// run. It never skips the controller, since the computer's load would then decide who wins.
pub data Patience { timeout: Duration, max_offers: Int }

// A line of a controller's output, as the proofs remember it.
type RawLine { bytes: List<u8> }

fn RawLine.meaning(self, vocabulary: Vocabulary, now: Int) -> Line? {
  vocabulary.parse(@bytes, now) catch _ { return none }
}

// A controller's command, with all the processes that it starts.
pub type Child {
  process: Process,
  input: net.ConnId,
  output: net.ConnId,
  lines: streams.LineReader,
  vocabulary: Vocabulary,
  patience: Patience,
  pub readonly news: Text = "",  // The lines to send with the next tick.
  lines_read: ProofOnly<List<RawLine>> = proof_only([]),
  pub readonly latest_answer: ProofOnly<List<Request>> = proof_only([]),
}

// Whether the lines that were read from position `first` on are just these requests, and then a
// `done` or nothing.
pub spec fn Child.wrote(self, requests: [Request], first: Int, now: Int) -> Bool {
  0 <= first
    and first + requests.size <= @lines_read.size <= first + requests.size + 1
    and every at in first..@lines_read.size {
      line = @lines_read[at].meaning(@vocabulary, now)
      if at - first < requests.size {
        line == Line.request(requests[at - first])
      } else {
        line == Line.done
      }
    }
}

pub fn Child.start(
  network: Network,
  id: ControllerId,
  folder: Path,
  patience: Patience,
  errors: exec.Stdio = :inherit,
) -> Child {
  controller = network.controllers[id]
  command = controller.command else panic("a stand-in is never started")
  process = Process.start(controller.name, command, folder, errors)
  (input, output) = (process.input, process.output)
  vocabulary = Vocabulary(network, id)
  lines = streams.LineReader.new_fail_fast(vocabulary.max_line_bytes)
  Child { process, input, output, lines, vocabulary, patience }
}

pub fn Child.tell(edit self, lines: Str) { @news.add(lines) }

// Sends the news and the prompt, and returns the controller's requests in the order it made them.
// After `stop` its input is closed, and it has to exit cleanly.
pub fn Child.ask(edit self, prompt: Prompt, now: Int) -> List<Request> {
  // No request is dropped, repeated or moved, and a tick is only answered by a `done`.
  claim if succeeds { @wrote(result, old @lines_read.size, now) }
  claim if succeeds and prompt is :tick {
    @lines_read.size == old @lines_read.size + result.size + 1
  }

  claim @latest_answer == if succeeds { result } else { old @latest_answer }

  // All of the news is sent, just once.
  claim before send(to, text) {
    line = if prompt is :tick { "tick {now}\n".bytes } else { "stop {now}\n".bytes }
    to == old @input and text.bytes == (old @news).bytes + line
  }

  claim if succeeds {
    send.calls.size == 1 and send returned true and @news.is_empty()
  }

  text = replace(edit @news, "") + prompt.line(now)
  input = @input
  is_last = prompt is :stop
  timeout = if is_last { @patience.timeout + grace } else { @patience.timeout }
  requests = @watchdog().watch(timeout, is_last, () => {
    // Writing first could deadlock with a controller that offers as it reads, once both pipes fill.
    (answer, is_sent) = tasks.all(
      () => @read_answer(now),
      () => {
        was_sent = send(input, text)
        if is_last { Net.close(input) }
        was_sent
      },
    )

    if not is_last and not answer.has_done_line { fail @ending() }
    if not is_sent { fail Fault.unread_input }
    if is_last {
      if answer.has_done_line and @next_line() { fail Fault.wrote_after_stop }
      @check_clean_exit()
    }

    answer.requests
  })

  @latest_answer = proof_only(requests)
  requests
}

pub fn Child.terminate(self) { @process.terminate() }

// Looks after a controller's processes during an exchange.
data Watchdog { probe: Probe, input: net.ConnId, output: net.ConnId }

fn Child.watchdog(self) -> Watchdog {
  Watchdog { probe: @process.probe(), input: @input, output: @output }
}

const min_steps = 20
const max_step = 100ms

// Cancels the waits of an exchange that takes too long, or that the terminal has frozen.
inline fn Watchdog.watch(
  self,
  timeout: Duration,
  is_last: Bool,
  exchange: fn() -> List<Request> fails Fault,
) -> List<Request> {
  var finding: Fault? = none
  requests = tasks.cancel_when_with(
    edit finding,
    exchange,
    (edit found) => found = @count_down(timeout, is_last),
  ) catch fault {
    has_exited = fault is :no_answer and @probe.progress() is :succeeded
    fail finding else if has_exited { Fault.no_answer_after_exit } else { fault }
  }

  if finding is some(fault) { fail fault }
  requests
}

// A plain deadline would pass while this program is suspended, as by Ctrl-Z. Here a pause of any
// length uses up just one step.
fn Watchdog.count_down(self, timeout: Duration, is_last: Bool) -> Fault? {
  steps = max(min_steps, timeout / max_step)
  step = timeout / steps
  var step_began = Clock.monotonic(), time_over = 0s
  for steps_left in reverse 0..steps {
    if tasks.sleep(step_began + step - Clock.monotonic()) is not :woke { break }
    step_began = Clock.monotonic()
    if @probe.is_stopped_by_terminal() { return :used_terminal }
    if not @is_over(is_last) { continue }
    if time_over >= grace or steps_left == 0 {
      @kill_helpers()
      break
    }

    time_over += step
  }

  none
}

// A command that exits with 0 may be a launcher, so its helpers carry on while they can still
// answer.
fn Watchdog.is_over(self, is_last: Bool) -> Bool {
  match @probe.progress() {
    :running | :stopped => false
    :succeeded => is_last or not Net.is_open(@output)
    :failed => true
  }
}

// The exchange then ends by itself, with the command's exit.
fn Watchdog.kill_helpers(self) {
  Net.close(@input)
  Net.close(@output)
  @probe.kill_helpers()
  _ = tasks.sleep(forever)
}

// Returns false if time ran out. A closed pipe isn't a fault, since it's a race whether a write
// comes before or after the controller's exit. What it wrote, and how it exited, decide that.
fn send(input: net.ConnId, text: Str) -> Bool {
  input.add(text) catch e { return e.cause is :gone }
  true
}

data Answer { requests: List<Request>, has_done_line: Bool }

// Reads up to a `done`, or else to the end of the output.
fn Child.read_answer(edit self, now: Int) -> Answer {
  claim if succeeds { @wrote(result.requests, old @lines_read.size, now) }

  var requests = List<Request>()
  while @next_line() {
    invariant @lines_read.size == old @lines_read.size + requests.size

    line = @vocabulary.parse(@lines.line(), now) catch mistake {
      // If the output ended partway through the line, a crash may have cut it off.
      if not @lines.line_with_ending().ends_with("\n") { @check_clean_exit() }
      fail Fault.bad_line(@lines.line().utf8_lossy(), mistake)
    }

    :request(request) = line else return Answer { requests, has_done_line: true }
    if requests.size == @patience.max_offers { fail Fault.too_many_offers }
    requests.push(request)
  }

  Answer { requests, has_done_line: false }
}

// Returns false at the end of the controller's output.
fn Child.next_line(edit self) -> Bool {
  has_line = @output.next_line(edit @lines, allow_unfinished_line: true) catch e {
    match e.cause {
      :gone => false
      :long_line(..) => fail Fault.long_line
      else => fail Fault.no_answer
    }
  }

  // The Watchdog may have cut the output off in the middle of a line.
  if not has_line or not Net.is_open(@output) { return false }
  @lines_read = proof_only(@lines_read + [RawLine { bytes: @lines.line() }])
  true
}

fn Child.check_clean_exit(self) {
  ending = @ending()
  if ending is not :exited(0) { fail ending }
}

// Waits for a controller whose output has ended.
fn Child.ending(self) -> Fault {
  Net.close(@output)  // The Watchdog sees this, and knows that no helper is going to answer.
  match @process.wait() {
    some(:exited(code)) => :exited(code)
    some(:killed(signal)) => :killed(signal)
    none => :hung_up
  }
}
