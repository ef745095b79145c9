// Where the controllers' standard error goes.
import exec
import net
import tasks

const chunk_bytes = 65_536

// Calls `run` with the stream to give them, which is usually this program's own. But after `stty
// tostop` a terminal stops a background process that writes to it, so then this writes for them.
pub fn with_error_output(run: fn(exec.Stdio) -> u8) -> u8 {
  if not stops_background_writers() { return run(:inherit) }
  :ok(reader, writer) = Exec.pipe() else return run(:inherit)

  exit_code = tasks.cancel_when(
    () => run(:conn(writer.id())),
    () => {
      var bytes = List<u8>()
      while Net.read(reader, edit bytes, chunk_bytes) is :ok(_) { pass_on(edit bytes) }
    },
  )

  var rest = List<u8>()
  while Net.read_some(reader, edit rest, chunk_bytes) is :ok(count) and count > 0 {
    pass_on(edit rest)
  }

  exit_code
}

fn stops_background_writers() -> Bool {
  Terminal.is_terminal(:error)
    and Exec.standard_stream(:error) is :ok(terminal)
    and Exec.modes(terminal) is :ok(modes)
    and modes.has(:tostop)
}

// If the terminal has gone, there's nowhere to say so.
fn pass_on(edit bytes: List<u8>) {
  _ = Stderr.write(bytes)
  bytes.clear()
}
