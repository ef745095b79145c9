// Looks at a controller's processes at short intervals during an exchange, and raises the alarm if
// the exchange shouldn't go on. It only reports, and leaves it to Child to act.
import tasks
import ./faults { Alarm }
import ./pipes { Listening }
import ./process { Probe, grace }
import ./protocol { Prompt }

const min_steps = 20
const max_step = 100ms

// Returns none if it's canceled first.
pub fn wait_for_alarm(probe: Probe, prompt: Prompt, timeout: Duration) -> Alarm? {
  // A plain deadline would pass while this program is suspended, as by Ctrl-Z. Here a pause of any
  // length uses up just one step.
  limit = if prompt is :stop { timeout + grace } else { timeout }
  steps = max(min_steps, limit / max_step)
  step = limit / steps
  var step_began = Clock.monotonic(), time_over = 0s
  for steps_left in reverse 0..steps {
    if tasks.sleep(step_began + step - Clock.monotonic()) is not :woke { return none }
    step_began = Clock.monotonic()
    if probe.is_stopped_by_terminal() { return :stopped_by_terminal }
    if is_over(probe, prompt) {
      if time_over >= grace or steps_left == 0 { return :helpers_overdue }
      time_over += step
    }
  }

  if probe.progress() is :succeeded { :out_of_time_after_exit } else { :out_of_time }
}

// Whether only helpers are left, and the run has no more use for them. A command that exits with 0
// may be a launcher, so its helpers carry on while they can still answer a tick.
fn is_over(probe: Probe, prompt: Prompt) -> Bool {
  match probe.progress() {
    :running | :stopped => false
    :succeeded => prompt is :stop or Listening.has_stopped()
    :failed => true
  }
}
