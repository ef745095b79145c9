// The ways in which a controller can fail the run, and which of them an exchange comes to.
import ./protocol { Mistake, Prompt }

pub type Fault =
  | cannot_start(Text)
  | bad_line(Text, Mistake)
  | long_line
  | too_many_requests
  | no_answer
  | no_answer_after_exit
  | unread_input
  | used_terminal
  | hung_up
  | wrote_after_stop
  | exited(Int)
  | killed(Int)

pub fn Fault.describe(self) -> Text {
  match self {
    :cannot_start(reason) => "couldn't start: {reason}"
    :bad_line(line, mistake) => "wrote \"{line}\", but {mistake.text}"
    :long_line => "wrote a line that's too long to be an offer"
    :too_many_requests => "made too many offers in one tick (see --max-offers)"
    :no_answer => "didn't respond in time (see --timeout)"
    :no_answer_after_exit =>
      "exited with code 0, and what it left running didn't respond in time (see --timeout)"
    :unread_input => "didn't read its input"
    :used_terminal =>
      "tried to use the terminal, which only pretendbus may (run a debugger in another one)"
    :hung_up => "closed its output but didn't exit"
    :wrote_after_stop => "wrote more after its last `done`"
    :exited(code) => "exited with code {code}"
    :killed(signal) => "was killed by signal {signal}"
  }
}

// How far the exchange of lines got.
pub type AnswerState =
  | done             // It answered a tick, and all of its news was sent.
  | ended            // Its output ended, as it should after `stop`.
  | cut_line(Fault)  // Its output ended in part of a line, which may be the work of a crash.
  | mistake(Fault)   // It wrote something that's a fault, however it ends.
  | unread           // It answered, but the exchange was canceled before its news was sent.
  | silent           // The exchange was canceled while its next line was awaited.

// Why the watchdog canceled an exchange.
pub type Alarm =
  | out_of_time
  | out_of_time_after_exit  // The command has exited with 0, and what it left might have answered.
  | stopped_by_terminal
  | helpers_overdue  // The controller is over, and what it left running has had its time.

// How a controller's command ended.
pub type ExitStatus = exited(Int) | killed(Int)

// Whether it can't be judged until the command's exit is known.
pub fn AnswerState.needs_exit(self) -> Bool { self is :ended | :cut_line(_) }

// Killing a controller's helpers ends its output, and leaves nobody to read its news. A tick that
// they had answered still counts.
pub fn AnswerState.after_kill(self, prompt: Prompt) -> AnswerState {
  match self {
    :unread => if prompt is :tick { :done } else { :ended }
    :silent => :ended
    :done | :ended | :cut_line(_) | :mistake(_) => self
  }
}

// `exit` is none if it wasn't needed, or didn't come in time.
pub fn judge(prompt: Prompt, state: AnswerState, alarm: Alarm?, exit: ExitStatus?) -> Fault? {
  if alarm is some(:stopped_by_terminal) { return :used_terminal }
  match state {
    :done => none
    :ended => unclean(exit) else if prompt is :tick { Fault.exited(0) } else { none }
    :cut_line(fault) => unclean(exit) else fault
    :mistake(fault) => fault
    :unread => :unread_input
    :silent => if alarm is some(:out_of_time_after_exit) {
      :no_answer_after_exit
    } else {
      :no_answer
    }
  }
}

fn unclean(exit: ExitStatus?) -> Fault? {
  match exit {
    some(:exited(0)) => none
    some(:exited(code)) => :exited(code)
    some(:killed(signal)) => :killed(signal)
    none => :hung_up
  }
}
