// Starts, watches and ends a controller's command, with all the processes that it starts.
import exec
import io
import net
import tasks
import ./faults { ExitStatus, Fault }
import ./network { CommandLine, Name }
import ./procfs { Progress }

// How long a controller has to clean up, between SIGTERM and SIGKILL. Its helpers have as long
// once it's over, since its last requests may still be passing through them.
pub const grace = 1s

pub type Process {
  name: Name,
  tree: exec.Child,
  pub readonly input: net.ConnId,
  pub readonly output: net.ConnId,
}

pub fn Process.start(
  name: Name,
  command: CommandLine,
  folder: Path,
  errors: exec.Stdio,
) -> Process {
  options = exec.Start {
    input: :pipe,
    output: :pipe,
    error: errors,
    folder,
    // What the command leaves running carries on, until it's killed.
    group: :tree(forever),
  }

  tree = match exec.start(exec.any_program(command[0], command[1..]), options) {
    :started(started) => started
    :not_runnable => fail Fault.cannot_start("{command[0]}: not a program")
    :failed(cause) => fail Fault.cannot_start("{command[0]}: {cause}")
  }

  input = Exec.stream(tree, :input) else panic("the input is a pipe")
  output = Exec.stream(tree, :output) else panic("the output is a pipe")
  Process { name, tree, input, output }
}

// Waits until the command and its helpers are all gone. Returns none if that wait is canceled.
pub fn Process.wait(self) -> ExitStatus? {
  if exec.wait_and_kill_leftovers(@tree) == true {
    io.print_error(
      "pretendbus: what {@name} left running was killed, and may have had more to write"
    )
  }

  match exec.wait_for_end(@tree) {
    :exited(code) => :exited(code)
    :killed(signal) => :killed(signal)
    :timed_out => none
    :gone => panic("nothing is asked of a controller after its end")
  }
}

pub fn Process.kill_helpers(self) { _ = Exec.signal(@tree, :kill, group: true) }

pub fn Process.terminate(self) { _ = exec.stop(@tree, :term, grace) }

// Lets another task see what the processes are doing.
pub type Probe { tree: exec.ChildId }

pub fn Process.probe(self) -> Probe { Probe { tree: @tree.id() } }

// How far the command itself has got.
pub fn Probe.progress(self) -> Progress { procfs.progress(Exec.pid(@tree)) }

pub fn Probe.is_stopped_by_terminal(self) -> Bool {
  if @progress() is :stopped and @take_stop_signal() is some(signal) {
    return procfs.is_terminal_signal(signal)
  }

  procfs.has_helper_stopped_by_terminal(Exec.pid(@tree))
}

// Calls `Exec.wait` only when it has a stop to report, since an exit is for `Process.wait` to take.
fn Probe.take_stop_signal(self) -> Int? {
  tasks.limit_waits(1ms, () => {
    has_news = Exec.wait_for_any([:child(@tree)]) is :ready(_)
    if has_news and not Exec.has_ended(@tree) and Exec.wait(@tree) is :stopped(signal) {
      signal
    } else {
      none
    }
  })
}
