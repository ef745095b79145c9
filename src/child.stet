// One controller that runs. To ask it something, Pipes exchanges the lines while the watchdog looks
// on, Process waits for its exit if its output ends, and `judge` says which fault that comes to.
import exec
import tasks
import ./bus { Request }
import ./faults { Alarm, ExitStatus, judge }
import ./network { ControllerId, Network }
import ./pipes { Listener, Listening, Pipes, send }
import ./process { Process }
import ./protocol { Prompt, Vocabulary }
import ./watchdog { wait_for_alarm }

// What's tolerated at each tick before a controller counts as stuck. Going over a limit ends the
// run. It never skips the controller, since the computer's load would then decide who wins.
pub data Patience { timeout: Duration, max_requests: Int }

pub type Child {
  process: Process,
  pipes: Pipes,
  timeout: Duration,
  pub readonly news: Text = "",  // The lines to send with the next prompt.
  pub readonly latest_answer: ProofOnly<List<Request>> = proof_only([]),
}

pub fn Child.start(
  network: Network,
  id: ControllerId,
  folder: Path,
  patience: Patience,
  errors: exec.Stdio = :inherit,
) -> Child {
  controller = network.controllers[id]
  command = controller.command else panic("a stand-in is never started")
  process = Process.start(controller.name, command, folder, errors)
  pipes = Pipes(process.input, process.output, Vocabulary(network, id), patience.max_requests)
  Child { process, pipes, timeout: patience.timeout }
}

pub fn Child.tell(edit self, lines: Str) { @news.add(lines) }

// Sends the news and the prompt, and returns the controller's requests in the order it made them.
// After `stop` its input is closed, and it has to exit cleanly.
pub fn Child.ask(edit self, prompt: Prompt, now: Int) -> List<Request> {
  // No request is dropped, repeated or moved, and a tick is only answered by a `done`.
  claim if succeeds { @pipes.wrote(result, (old @pipes).line_count(), now) }
  claim if succeeds and prompt is :tick {
    @pipes.line_count() == (old @pipes).line_count() + result.size + 1
  }

  claim @latest_answer == if succeeds { result } else { old @latest_answer }

  // All of the news is sent, just once, unless nobody is left to read it.
  claim before send(to, text) {
    line = if prompt is :tick { "tick {now}\n".bytes } else { "stop {now}\n".bytes }
    to == old @pipes.input and text.bytes == (old @news).bytes + line
  }

  claim if succeeds {
    send.calls.size == 1 and @news.is_empty() and (send returned true or Pipes.close called)
  }

  news = replace(edit @news, "")
  (probe, timeout) = (@process.probe(), @timeout)
  var alarm: Alarm? = none, exit: ExitStatus? = none

  // An alarm cancels the waits of the exchange.
  var answer = with Listening = Listener {} {
    tasks.cancel_when_with(
      edit alarm,
      () => {
        heard = @pipes.exchange(news, prompt, now)
        if heard.state.needs_exit() { exit = @process.wait() }
        heard
      },
      (edit raised) => raised = wait_for_alarm(probe, prompt, timeout),
    )
  }

  if alarm is some(:helpers_overdue) {
    @pipes.close()
    @process.kill_helpers()
    answer.state = answer.state.after_kill(prompt)
    if answer.state.needs_exit() and exit is none { exit = @process.wait() }
  }

  if judge(prompt, answer.state, alarm, exit) is some(fault) { fail fault }
  @latest_answer = proof_only(answer.requests)
  answer.requests
}

pub fn Child.terminate(self) { @process.terminate() }
