// Runs a round whenever a log, a design or a list of closed garments changes, until a signal says
// to stop.
import file_watch { TreeWatch }
import printf
import sockets { SignalQueue }
import tasks
import time
import unix { Change }
import ./factory { Factory }
import ./line { Line }

// The kernel reports nothing that another computer writes to a network disk, or that's below a new
// mount, so there's a round this often in any case. It also ends a design's wait to settle.
const poll_interval = 1s

type WatchedLine { line: Line, printed: List<Text> = [] }

// Signals are only taken between rounds, so that stopping leaves no machine without its ticket.
pub fn run(mill: Factory, settle: Duration, signals: SignalQueue) {
  var lines = mill.styles.map(style => WatchedLine { line: Line.new(mill, style, settle) })
  var tree = start_watch(mill)
  while not tasks.is_canceled() {
    for edit watched in lines { watched.run_round() }
    (_, signal) = tasks.race(() => wait_for_change(edit tree), () => signals.next(poll_interval))
    if signal is not none { return }
  }
}

// Prints only the lines of the report that are new since the last round.
fn WatchedLine.run_round(edit self) {
  outcome = @line.run_round()
  for text in outcome.lines {
    if @printed.has(text) { continue }
    Console.print("{time.format_ms(Clock.now())} {printf.replace_control_chars(text)}")
  }

  @printed = outcome.lines
}

fn start_watch(mill: Factory) -> TreeWatch? {
  file_watch.watch_tree(mill.top, ["/records", "staged"]) catch e {
    Log.line("sweater: can't watch for changes, so it will poll: {e}")
    none
  }
}

fn wait_for_change(edit tree: TreeWatch?) {
  if edit tree is some(watch) {
    wait_for_input(edit watch) catch e {
      Log.line("sweater: can't watch for changes, so it will poll: {e}")
      tree = none
    }
  } else {
    _ = tasks.sleep(forever)
  }
}

fn wait_for_input(edit watch: TreeWatch) {
  while watch.next() is some(changes) and not changes.any(is_input) {}
}

// The watcher's own writes mustn't wake it, or a round that keeps failing would spin. Nor does each
// write of a large design that's being copied in.
fn is_input(change: Change) -> Bool {
  if change.kind is :events_lost { return true }
  if change.name.starts_with("designs/") { return change.kind is not :written }
  change.name.ends_with("/log") or change.name.starts_with("closed/")
}
