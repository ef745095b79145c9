// pretendbus BUS_FILE
import cli
import io
import system
import ./network

// Runs control programs as though they shared one slow priority wire.
data Options { bus_file: cli.File }

Options is cli.Cli { bus_file as "BUS_FILE" }

table Exit  | code: u8 {
  on_time   | 0
  bad_setup | 2
}

fn complain(exit: Exit, message: Str) -> u8 {
  io.report(exit.code, "pretendbus: {system.unquoted_line(message)}")
}

fn main() -> u8 {
  options = cli.read<Options>("pretendbus") catch e { return cli.report(e) }
  text = io.read(options.bus_file.path()) catch e { return complain(:bad_setup, "{e.unquoted()}") }
  _ = network.parse(text) catch e {
    return complain(:bad_setup, "{options.bus_file.text()}: {e.reason}")
  }

  Exit.on_time.code
}
