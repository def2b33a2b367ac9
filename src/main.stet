// sweater status FACTORY
import cli
import io
import ./factory { Factory }
import ./follower { Follower }
import ./machine { Machine }
import ./report

// Delivers revised knitting programs so that all panels of a garment match.
data Options { command: Command }

type Command =
  | status(factory: cli.File)  // report on each style, and change nothing

Options is cli.Cli { command as "COMMAND" }

fn print_status(top: Path) -> u8 {
  mill = Factory.open(top)
  for style in mill.styles {
    for panel in style.panels {
      var follower = Follower.new(style.name)
      machine = Machine.visit(mill.machine_folder(panel), edit follower)
      place = report.describe_reading(machine.reading)
      Console.print("{style.name}: {panel.name} on {panel.machine}: {place}")
    }
  }

  0
}

fn run(command: Command) -> u8 {
  match command {
    :status(top) => print_status(top.path())
  }
}

pub fn main() -> u8 {
  options = cli.read<Options>("sweater") catch e { return cli.report(e) }
  run(options.command) catch e { io.report(2, "sweater: {e}") }
}
