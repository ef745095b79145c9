// pretendbus BUS_FILE --for DURATION
import cli
import exec
import io
import sockets
import system
import tasks
import ./child { Patience }
import ./error_output { with_error_output }
import ./findings { Detail, Findings }
import ./network { Network, max_time, parse }
import ./printer { OutputLost, Printer }
import ./process { grace }
import ./report
import ./simulation { ControllerFailed, Simulation }
import ./summary

// Runs control programs as though they shared one slow priority wire.
data Options {
  bus_file: cli.File,
  length: RunLength,                 // how much simulated time to run
  only: List<Text>,                  // run just these controllers, and let the others stand in
  quiet: Bool,                       // don't explain each missed deadline
  trace: Bool,                       // print every offer and transmission
  timeout: Timeout = 10s,            // the real time that a controller may take over one tick
  max_offers: OfferLimit = 100_000,  // the most offers that a controller may make in one tick
}

Options is cli.Cli {
  bus_file as "BUS_FILE"
  length as "--for DURATION"
  only as "--only NAME,..."
  timeout as "--timeout DURATION"
}

type RunLength = Duration where 1 <= it.micros() <= max_time, "must be from 1us to about 31 years"
type Timeout = Duration where it > 0s, "must be more than 0"
type OfferLimit = Int where it >= 1

table Exit   | code: u8 {
  on_time    | 0
  missed     | 1
  bad_setup  | 2
  incomplete | 3
}

fn complain(exit: Exit, message: Str) -> u8 {
  io.report(exit.code, "pretendbus: {system.unquoted_line(message)}")
}

data Interrupted {}

fn play(edit simulation: Simulation, edit findings: Findings, edit printer: Printer, end: Int) {
  proved require findings.has_seen(simulation.bus.history) and simulation.bus.meter.now <= end

  // However the run ends, no event of the bus is left out of the findings.
  claim findings.has_seen(simulation.bus.history)
  claim if succeeds {
    simulation.bus.meter.now == end and Simulation.finish returned _
  }

  claim after Findings.observe(_, _) returned text { Printer.print(_, text) called }

  while simulation.bus.meter.now < end {
    // With no controller to ask, nothing else would wait, and so notice a signal.
    if not tasks.yield_now() { fail Interrupted {} }
    printer.print(findings.observe(simulation.advance(end)))
  }

  printer.print(findings.observe(simulation.finish()))
}

fn run(network: Network, folder: Path, options: Options, errors: exec.Stdio) -> u8 {
  // A run that's completed and printed exits with 1 if a deadline was missed, and with 0 if none
  // was. No other run exits with either.
  claim (result <= 1) == (play returned _ and Printer.print never failed)
  claim if result <= 1 {
    any Findings.conclude(_, bus) returned _ {
      bus.follows(network)
        and bus.meter.now == options.length.micros()
        and (result == 1) == bus.has_miss()
    }
  }

  // The bus that was run is the one that's summarized, even if it stopped early.
  claim not play called or summary.summarize called
  claim before summary.summarize(bus, _, _) {
    any play(played, _, _) returned _ { identical(played.bus, bus) }
      or any play(played, _, _) failed _ { identical(played.bus, bus) }
  }

  claim after Findings.conclude(_, _) returned text { Printer.print(_, text) called }
  claim after play(_, _, _, _) failed _ { Simulation.terminate called }

  patience = Patience { timeout: options.timeout, max_requests: options.max_offers }
  var simulation = Simulation.start(network, folder, patience, errors) catch e {
    return complain(:bad_setup, e.describe())
  }

  detail = Detail { shows_misses: not options.quiet, shows_events: options.trace }
  var findings = Findings(network, detail), printer = Printer()
  var trouble: Text? = none
  play(edit simulation, edit findings, edit printer, options.length.micros()) catch e {
    trouble = match e {
      // A signal makes every wait fail, which is no fault of whoever was being waited for.
      _ if tasks.is_canceled() => "interrupted"
      Interrupted(_) => "interrupted"
      ControllerFailed(failure) => failure.describe()
      OutputLost(loss) => loss.describe()
    }

    simulation.terminate()
  }

  // A run that stopped early is still reported, as far as it got.
  conclusion = findings.conclude(simulation.bus)
  as_cleanup(() => printer.print(conclusion)) catch e { trouble = trouble else e.describe() }

  if trouble is some(reason) {
    return complain(:incomplete, "stopped at {report.ms(simulation.bus.meter.now)}: {reason}")
  }

  if findings.has_miss() { Exit.missed.code } else { Exit.on_time.code }
}

fn choose_controllers(take network: Network, only: [Text]) -> Network {
  claim if only.is_empty() { succeeds and result == old network }

  if not only.is_empty() { network.run_only(only.join(",").split(',').list()) }
  network
}

fn main() -> u8 {
  claim every run returned code { result == code }
  claim if result <= 1 { run returned _ or cli.read failed _ }  // The second is for --help.
  claim after parse(_) returned parsed { choose_controllers(parsed, _) called }
  claim after choose_controllers(_, _) returned chosen { run(chosen, _, _, _) called }

  options = cli.read<Options>("pretendbus") catch e { return cli.report(e) }
  text = io.read(options.bus_file.path()) catch e { return complain(:bad_setup, "{e.unquoted()}") }
  parsed = parse(text) catch e {
    return complain(:bad_setup, "{options.bus_file.text()}: {e.reason}")
  }

  network = choose_controllers(parsed, options.only) catch e {
    return complain(:bad_setup, "--only: {e.reason}")
  }

  folder: Path = "{options.bus_file.setting().parent_folder()}"

  with_error_output(errors => {
    // After a signal, the run needs time to end its controllers and print what it has found.
    (exit_code, received) = sockets.until_signal(
      [:int, :term, :hup],
      grace + 4s,
      () => run(network, folder, options, errors),
    )
    if received is some(signal) { Signals.exit_with_signal(signal) }
    exit_code
  })
}
