// The exchange of lines with one controller. This knows nothing of processes or time limits.
import net
import streams
import tasks
import ./bus { Request }
import ./faults { Fault, AnswerState }
import ./protocol { Line, Prompt, Vocabulary }

// Tells the watchdog, which is in another task, that there's no answer left to wait for.
pub shared port Listening = Listener { stop, has_stopped }

pub data Listener { is_stopped: Bool = false }

fn Listener.stop(edit self) { @is_stopped = true }
fn Listener.has_stopped(self) -> Bool { @is_stopped }

// A line of a controller's output, as the proofs remember it.
type RawLine { bytes: List<u8> }

fn RawLine.meaning(self, vocabulary: Vocabulary, now: Int) -> Line? {
  vocabulary.parse(@bytes, now) catch _ { return none }
}

pub type Pipes {
  pub readonly input: net.ConnId,
  output: net.ConnId,
  lines: streams.LineReader,
  vocabulary: Vocabulary,
  max_requests: Int,
  lines_read: ProofOnly<List<RawLine>> = proof_only([]),
}

pub data Answer { requests: List<Request>, state: AnswerState }

pub spec fn Pipes.line_count(self) -> Int { @lines_read.size }

// Whether the lines that were read from position `first` on are just these requests, and then a
// `done` or nothing.
pub spec fn Pipes.wrote(self, requests: [Request], first: Int, now: Int) -> Bool {
  0 <= first
    and first + requests.size <= @lines_read.size <= first + requests.size + 1
    and every at in first..@lines_read.size {
      line = @lines_read[at].meaning(@vocabulary, now)
      if at - first < requests.size {
        line == Line.request(requests[at - first])
      } else {
        line == Line.done
      }
    }
}

pub fn Pipes.new(
  input: net.ConnId,
  output: net.ConnId,
  vocabulary: Vocabulary,
  max_requests: Int,
) -> Pipes {
  lines = streams.LineReader.new_fail_fast(vocabulary.max_line_bytes)
  Pipes { input, output, lines, vocabulary, max_requests }
}

// Sends the news and the prompt, and reads the answer. After `stop`, it also closes the input and
// reads to the end of the output.
pub fn Pipes.exchange(edit self, take news: Text, prompt: Prompt, now: Int) -> Answer {
  claim if result.state is not :mistake(_) | :cut_line(_) {
    @wrote(result.requests, old @lines_read.size, now)
  }

  claim if prompt is :tick and result.state is :done | :unread {
    @lines_read.size == old @lines_read.size + result.requests.size + 1
  }

  text = news + prompt.line(now)
  input = @input

  // Writing first could deadlock with a controller that offers as it reads, once both pipes fill.
  var (answer, is_sent) = tasks.all(
    () => {
      heard = @read_answer(now)
      if heard.state is :mistake(_) { tasks.cancel_siblings() }
      if heard.state is :cut_line(_) { Listening.stop() }
      heard
    },
    () => {
      was_sent = send(input, text)
      if prompt is :stop { Net.close(input) }
      was_sent
    },
  )

  answer.state = match (prompt, answer.state) {
    (_, :done) | (:stop, :ended) if not is_sent => :unread
    (:stop, :done) => @read_line() else :mistake(:wrote_after_stop)
    (_, state) => state
  }

  if answer.state is :ended { Listening.stop() }
  answer
}

// Returns false if it was canceled. A closed pipe isn't a fault, since it's a race whether a write
// comes before or after the controller's exit. What it wrote, and how it exited, decide that.
pub fn send(input: net.ConnId, text: Str) -> Bool {
  input.add(text) catch e { return e.cause is :gone }
  true
}

// Reads up to a `done`, or as far as it can.
fn Pipes.read_answer(edit self, now: Int) -> Answer {
  claim if result.state is not :mistake(_) | :cut_line(_) {
    @wrote(result.requests, old @lines_read.size, now)
  }

  var requests = List<Request>()
  loop {
    invariant @lines_read.size == old @lines_read.size + requests.size

    if @read_line() is some(state) { return Answer { requests, state } }
    line = @vocabulary.parse(@lines.line(), now) catch mistake {
      fault = Fault.bad_line(@lines.line().utf8_lossy(), mistake)
      is_whole = @lines.line_with_ending().ends_with("\n")
      return Answer { requests, state: if is_whole { :mistake(fault) } else { :cut_line(fault) } }
    }

    :request(request) = line else return Answer { requests, state: :done }
    if requests.size == @max_requests {
      return Answer { requests, state: :mistake(:too_many_requests) }
    }

    requests.push(request)
  }
}

// Moves `lines` to the next line, or else returns why there isn't one.
fn Pipes.read_line(edit self) -> AnswerState? {
  has_line = @output.next_line(edit @lines, allow_unfinished_line: true) catch e {
    return match e.cause {
      :gone => :ended
      :long_line(..) => :mistake(:long_line)
      else => :silent
    }
  }

  if not has_line { return :ended }
  @lines_read = proof_only(@lines_read + [RawLine { bytes: @lines.line() }])
  none
}

// Drops what hasn't been read, which may end in part of a line. A later exchange finds the output
// ended.
pub fn Pipes.close(edit self) {
  Net.close(@input)
  Net.close(@output)
  @lines = streams.LineReader.new_fail_fast(@vocabulary.max_line_bytes)
}
