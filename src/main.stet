// The command that drives the simulation. Only this module reads or writes anything.
import cli
import io
import system
import ./county { Positive }
import ./history
import ./invent
import ./night
import ./parser
import ./report

// Simulates an election night on which ballot batches move between scanners.
type Command =
  | run(file: cli.FileOrDash, Run)  // simulate a scenario, and print the central node's report
  | invent(Invent)                  // print a scenario for a made-up county

data Run {
  seed: Int = 1,          // decides the ballots' marks and the network's luck
  until: Duration = 12h,  // stop at this time, if the night isn't over
  log: Bool,              // first print all that happened
  ancestry: Bool,         // also print each batch's parts and scans
}

data Invent {
  seed: Int = 1,           // decides the county and its troubles
  scanners: Positive = 4,  // how many scanners it has
  batches: Positive = 30,  // how many batches it has
}

Command is cli.Cli
Run is cli.Cli
Invent is cli.Cli

fn run(file: cli.FileOrDash, options: Run) -> u8 {
  input = io.reader_or_stdin(file.path()).read_all() catch e { return io.report(2, "ballots: {e}") }
  scenario = parser.parse(input) catch e {
    return io.report(2, "ballots: line {e.line}: {system.unquoted_line(e.reason)}")
  }

  finished = night.simulate_night(scenario, options.seed, options.until)
  var text = if options.log { "{history.log(finished)}\n" } else { "" }
  text.add(report.summary(finished))
  if options.ancestry { text.add(history.ancestry(finished.central)) }
  print(text)
}

fn print(text: Str) -> u8 {
  io.with_stdout(add => add(text)) catch e { return io.report(3, "ballots: output was lost: {e}") }
  0
}

fn main() -> u8 {
  command = cli.read<Command>("ballots") catch e { return cli.report(e) }
  match command {
    :run(file, options) => run(file, options)
    :invent(options) => print(invent.invent(options.seed, options.scanners, options.batches))
  }
}
