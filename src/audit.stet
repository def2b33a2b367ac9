// Finds the panels that a machine began with the wrong program, because it ignored its ticket.
// Each round audits before it replaces anything, so the panels that are new in the log were all
// begun with the program that's now in the machine's folder.
import ./panel_log { Garment, Run }

pub data Audit {
  checked: Run?,  // the log's last run at the last audit, if it had one
  mismatched: Set<Garment> = Set(),
  suspected: Set<Garment> = Set(),  // found while the position was unknown, and not yet listed
}

// What a log held when it was first seen can't be audited.
pub fn Audit.new(runs: [Run]) -> Audit { Audit { checked: copy runs.last() } }

pub fn Audit.catch_up(
  edit self,
  runs: [Run],
  is_knitting: Bool,
  has_right_program: fn(Garment) -> Bool,
) {
  @mismatched.add_all(replace(edit @suspected, Set()))
  var stretches = new_panels(runs, @checked)

  // Whatever became of the log, the panel in progress was begun with the program that's there now.
  if is_knitting and runs.last() is some(run) and run != @checked {
    stretches.push((run.last, run.last))
  }

  for (first, last) in stretches {
    for garment in first..=last {
      if has_right_program(garment) {
        _ = @mismatched.swap_remove(garment)
      } else {
        @mismatched.add(garment)
      }
    }
  }

  @checked = runs.last()
}

// There's no audit while the position is unknown. But the log's panels already count as made, and
// it may be started afresh before the next audit, which then lists the wrong ones that this found.
pub fn Audit.look_ahead(edit self, runs: [Run], has_right_program: fn(Garment) -> Bool) {
  for (first, last) in new_panels(runs, @checked) {
    for garment in first..=last {
      if not has_right_program(garment) { @suspected.add(garment) }
    }
  }
}

// Returns the first and last garment of each stretch that was started after `checked`.
fn new_panels(runs: [Run], checked: Run?) -> List<(Garment, Garment)> {
  seen = checked else return runs.map(run => (run.first, run.last))
  if runs.is_empty() { return [] }

  // In a log that was rotated or trimmed, only the end of the last run is surely new.
  at = runs.find_last_where(run => run.line == seen.line and run.first == seen.first)
    else runs.size - 1
  [(max(runs[at].first, seen.last + 1), runs[at].last)]
    + runs[at + 1..].map(run => (run.first, run.last))
}
