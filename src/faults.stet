// The ways in which a controller can fail the run.
import ./protocol { Mistake }

pub type Fault =
  | cannot_start(Text)
  | bad_line(Text, Mistake)
  | long_line
  | too_many_offers
  | no_answer
  | no_answer_after_exit
  | unread_input
  | used_terminal
  | hung_up
  | wrote_after_stop
  | exited(Int)
  | killed(Int)

pub fn Fault.describe(self) -> Text {
  match self {
    :cannot_start(reason) => "couldn't start: {reason}"
    :bad_line(line, mistake) => "wrote \"{line}\", but {mistake.text}"
    :long_line => "wrote a line that's too long to be an offer"
    :too_many_offers => "made too many offers in one tick (see --max-offers)"
    :no_answer => "didn't respond in time (see --timeout)"
    :no_answer_after_exit =>
      "exited with code 0, and what it left running didn't respond in time (see --timeout)"
    :unread_input => "didn't read its input"
    :used_terminal =>
      "tried to use the terminal, which only pretendbus may (run a debugger in another one)"
    :hung_up => "closed its output but didn't exit"
    :wrote_after_stop => "wrote more after its last `done`"
    :exited(code) => "exited with code {code}"
    :killed(signal) => "was killed by signal {signal}"
  }
}

// How a controller's command ended.
pub type Exit = exited(Int) | killed(Int)
