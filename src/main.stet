// sweater watch FACTORY [--settle DURATION]
// sweater once FACTORY
// sweater status FACTORY
// sweater garments FACTORY
import cli
import io
import printf
import sockets
import ./factory { Factory }
import ./line { Line }
import ./machine { Machine }
import ./records { Records }
import ./report { Report }
import ./watcher

// A program only goes into place there, where its machine has to be idle.
claim never uses io.rename except [Machine.replace_program]

// Nothing else writes a file, so new code can't go round the claims on these.
claim never uses files except [
  files.read,
  io.File.lock,
  Factory.lock,
  Records.save,
  Records.keep_program,
  Machine.stage,
  Machine.clear_staged,
  Machine.replace_program,
  Machine.record_newest,
  Machine.issue_ticket,
  Machine.withdraw_ticket,
  Machine.withdraw_foreign_ticket,
]

// Delivers revised knitting programs so that all panels of a garment match.
data Options { command: Command }

type Command =
  | watch(factory: cli.File, Watching)  // deliver revisions until a signal stops it
  | once(factory: cli.File)  // deliver what can be delivered now, report, and exit
  | status(factory: cli.File)  // report on each style, and change nothing
  | garments(factory: cli.File)  // list the open garments and what they lack, and change nothing

data Watching {
  settle: Duration = 10s,  // how long a design folder is left alone before its edits are grouped
}

Options is cli.Cli { command as "COMMAND" }
Watching is cli.Cli { settle as "--settle DURATION" }

fn print_reports(mill: Factory, make_report: fn(edit Line) -> Report) -> u8 {
  var exit_code: u8 = 0
  for style in mill.styles {
    var line = Line.new(mill, style, settle: 0s)
    outcome = make_report(edit line)
    for text in outcome.lines { Console.print(printf.replace_control_chars(text)) }
    if outcome.has_failed { exit_code = 1 }
  }

  exit_code
}

fn run(command: Command) -> u8 {
  match command {
    :watch(top, watching) => {
      mill = Factory.open(top.path())
      _lock = mill.lock()
      sockets.receive_signals([:int, :term, :hup], signals => {
        watcher.run(mill, watching.settle, signals)
      })

      0
    }
    :once(top) => {
      mill = Factory.open(top.path())
      _lock = mill.lock()
      print_reports(mill, (edit line) => line.run_round())
    }
    :status(top) => print_reports(Factory.open(top.path()), (edit line) => line.survey(:machines))
    :garments(top) => print_reports(Factory.open(top.path()), (edit line) => line.survey(:garments))
  }
}

pub fn main() -> u8 {
  options = cli.read<Options>("sweater") catch e { return cli.report(e) }
  run(options.command) catch e { io.report(2, "sweater: {e}") }
}
