// A line is the machines that knit one style. Each round looks at all of them with their logs
// locked, and this puts its steps in order: check the ledger against their folders (ledger_check),
// credit their logs (bookkeeping), make a revision (scheduling), deliver (delivery) and report.
import io
import ./bookkeeping { note_progress, update_ledger }
import ./closed { ClosedList }
import ./delivery { are_foreign_tickets_withdrawn, deliver_all, withdraw_foreign_tickets }
import ./design_folder { DesignFolder }
import ./factory { Factory, Style }
import ./garments { Garments }
import ./ledger { Ledger }
import ./ledger_check { load_ledger }
import ./machine { Machine, Station, positions_of }
import ./records { Records }
import ./report { Report }
import ./scheduling { begin_changeover }
import ./stock
import ./trouble { Outdated }

pub type Line {
  style: Style,
  designs: DesignFolder,
  stations: List<Station>,
  records: Records,
  closed_list: ClosedList,
}

// Edits become a revision once the design folder has been left alone for `settle`.
pub fn Line.new(mill: Factory, style: Style, settle: Duration) -> Line {
  Line {
    style,
    designs: DesignFolder.new(mill.design_folder(style), style.panels, settle),
    stations: style.panels.map(panel => Station.new(style.name, panel, mill.machine_folder(panel))),
    records: Records.new(mill.records_folder(style)),
    closed_list: ClosedList.new(style.name, mill.closed_path(style)),
  }
}

pub type Subject = machines | garments

// Reports on the line, and changes nothing. If garments can't be listed for sure, the report is on
// the machines, which says why.
pub fn Line.survey(edit self, subject: Subject) -> Report {
  claim never uses files except [files.read, io.File.lock]

  var outcome = Report.new(@style.name)
  closed = @read_closed(edit outcome)
  @designs.refresh()

  // A watcher may accept a new machine just after its old log is read here. A ledger that can't
  // be loaded is reported below.
  earlier = @records.load() catch _ { none }
  var machines = @visit_machines()
  var ledger = load_ledger(@records, machines) catch e {
    return outcome.stopped_by("{e}", machines)
  }

  @disown_logs(edit machines, earlier)
  @disown_logs(edit machines, ledger)
  if edit ledger is some(known) { note_progress(edit known, machines) }
  is_certain = not outcome.has_failed and positions_of(machines) is not none
  if subject is :garments and is_certain and ledger is some(known) {
    outcome.add_garments(stock.stretches(known, closed, @style.panels))
  } else {
    @describe(edit outcome, ledger, closed, machines)
  }

  outcome
}

pub fn Line.run_round(edit self) -> Report {
  // Each of these is only reached through the function that checks the positions.
  claim never uses Ledger.schedule except [begin_changeover]
  claim never uses Machine.replace_program except [deliver_all]
  claim never uses Machine.issue_ticket except [deliver_all]
  claim never uses Machine.record_newest except [deliver_all]
  claim never uses Records.save except [update_ledger, begin_changeover]

  // Deliveries come last, and go by the ledger that the round has saved.
  claim before deliver_all(_, used, _, _) {
    last Records.save(_, saved) returned _ and identical(saved, used)
  }

  claim before Records.save(_, _) { deliver_all never called }

  // However the round ends, it leaves no other style's ticket without reporting an error.
  claim Line.visit_machines called
  claim after Line.visit_machines(_) returned found {
    result.has_failed or are_foreign_tickets_withdrawn(found)
  }

  var outcome = Report.new(@style.name)
  closed = @read_closed(edit outcome)
  @designs.refresh()
  var machines = @visit_machines()
  withdraw_foreign_tickets(edit machines, edit outcome)
  ledger = @advance(edit machines, edit outcome) catch e {
    return outcome.stopped_by("{e}", machines)
  }

  @describe(edit outcome, ledger, closed, machines)
  outcome
}

// Takes the steps that go by the ledger, and returns it as it was saved. Fails if it can't be
// loaded or saved, and only reports any other failure.
fn Line.advance(edit self, edit machines: List<Machine>, edit outcome: Report) -> Ledger? {
  claim if old outcome.has_failed { outcome.has_failed }

  loaded = load_ledger(@records, machines)
  @disown_logs(edit machines, loaded)
  (begin_changeover(edit machines, @designs, edit @records) catch Outdated {}) catch e {
    outcome.add_failure("{e}")
  }

  // This reads the ledger again if a save failed, since the save may still have taken effect.
  ledger = try update_ledger(edit @records, machines)
  deliver_all(edit machines, ledger, @records, edit outcome)
  ledger
}

// Only the report goes by this list, so one that can't be used stops nothing.
fn Line.read_closed(edit self, edit outcome: Report) -> Garments {
  @closed_list.read() catch e {
    outcome.add_failure("{e}")
    Garments.new()
  }
}

fn Line.describe(
  self,
  edit outcome: Report,
  ledger: Ledger?,
  closed: Garments,
  machines: [Machine],
) {
  claim if ledger is some(saved) { outcome.counts_old_panels(saved, closed, machines) }
  claim outcome.has_failed == old outcome.has_failed

  outcome.add_machines(ledger, closed, machines)
  outcome.add_flaws(@designs.flaws())
  known = ledger else return
  outcome.add_edits(known, @designs.group_edits(known.newest().programs))
  outcome.add_mismatches(known, closed)
}

fn Line.visit_machines(edit self) -> List<Machine> {
  var machines = List<Machine>()
  for edit station in @stations { machines.push(station.visit()) }
  machines
}

// Sets aside the logs of the machines that are new to their panels.
fn Line.disown_logs(edit self, edit machines: List<Machine>, ledger: Ledger?) {
  known = ledger else return
  for at, edit machine in machines {
    if known.awaits_handover(machine.panel) { @stations[at].disown_log(edit machine) }
  }
}
