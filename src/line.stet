// A line is the machines that knit one style. Each round looks at all of them with their logs
// locked, and brings each one's program, ticket and `newest` into agreement with the ledger.
import io
import ./bookkeeping { note_progress, update_ledger }
import ./closed { ClosedList }
import ./delivery { deliver_all, withdraw_foreign_tickets }
import ./design { Grouping }
import ./design_folder { DesignFolder }
import ./factory { Factory, Style }
import ./garments { Garments }
import ./ledger { Ledger }
import ./ledger_check { has_recorded_revisions, load_ledger }
import ./machine { Machine, Station, is_confirmed, is_withdrawn, positions_of }
import ./records { Records }
import ./report { Report }
import ./stock
import ./trouble { Outdated }

pub type Line {
  style: Style,
  designs: DesignFolder,
  stations: List<Station>,
  records: Records,
  closed_list: ClosedList,
}

// Edits become a revision once the design folder has been left alone for `settle`.
pub fn Line.new(mill: Factory, style: Style, settle: Duration) -> Line {
  Line {
    style,
    designs: DesignFolder.new(mill.design_folder(style), style.panels, settle),
    stations: style.panels.map(panel => Station.new(style.name, panel, mill.machine_folder(panel))),
    records: Records.new(mill.records_folder(style)),
    closed_list: ClosedList.new(style.name, mill.closed_path(style)),
  }
}

pub type Subject = machines | garments

// Reports on the line, and changes nothing. If garments can't be listed for sure, the report is on
// the machines, which says why.
pub fn Line.survey(edit self, subject: Subject) -> Report {
  claim never uses files except [files.read, io.File.lock]

  var outcome = Report.new(@style.name)
  closed = @read_closed(edit outcome)
  @designs.refresh()

  // A watcher may accept a new machine just after its old log is read here. A ledger that can't
  // be loaded is reported below.
  earlier = @records.load() catch _ { none }
  var machines = @visit_machines()
  var ledger = load_ledger(@records, machines) catch e {
    return outcome.stopped_by("{e}", machines)
  }

  @disown_logs(edit machines, earlier)
  @disown_logs(edit machines, ledger)
  if edit ledger is some(known) { note_progress(edit known, machines) }
  is_certain = not outcome.has_failed and positions_of(machines) is not none
  if subject is :garments and is_certain and ledger is some(known) {
    outcome.add_garments(stock.stretches(known, closed, @style.panels))
  } else {
    @describe(edit outcome, ledger, closed, machines)
  }

  outcome
}

pub fn Line.run_round(edit self) -> Report {
  // Each of these is only reached through the function that checks the positions.
  claim never uses Ledger.schedule except [Line.begin_changeover]
  claim never uses Machine.replace_program except [deliver_all]
  claim never uses Machine.issue_ticket except [deliver_all]
  claim never uses Machine.record_newest except [deliver_all]
  claim never uses Records.save except [update_ledger, Line.begin_changeover]

  // Deliveries come last, and go by the ledger that the round has saved.
  claim before deliver_all(_, used, _, _) {
    last Records.save(_, saved) returned _ and identical(saved, used)
  }

  claim before Records.save(_, _) { deliver_all never called }

  // However the round ends, it leaves no other style's ticket without reporting an error.
  claim Line.visit_machines called
  claim after Line.visit_machines(_) returned found {
    result.has_failed
      or every machine in found { machine.foreign_heading() is none or is_withdrawn(machine) }
  }

  var outcome = Report.new(@style.name)
  closed = @read_closed(edit outcome)
  @designs.refresh()
  var machines = @visit_machines()
  spec visited = machines
  withdraw_foreign_tickets(edit machines, edit outcome)
  spec is_cleared = every machine in visited {
    machine.foreign_heading() is none or is_withdrawn(machine)
  }

  prove outcome.has_failed or is_cleared
  loaded = load_ledger(@records, machines) catch e { return outcome.stopped_by("{e}", machines) }
  @disown_logs(edit machines, loaded)
  (@begin_changeover(edit machines) catch Outdated {}) catch e { outcome.add_failure("{e}") }

  // This reads the ledger again if a save failed, since the save may still have taken effect.
  ledger = update_ledger(edit @records, @style.panels, machines) catch e {
    return outcome.stopped_by("{e}", machines)
  }

  if ledger is some(saved) { deliver_all(edit machines, saved, @records, edit outcome) }
  @describe(edit outcome, ledger, closed, machines)
  prove outcome.has_failed or is_cleared

  outcome
}

// Only the report goes by this list, so one that can't be used stops nothing.
fn Line.read_closed(edit self, edit outcome: Report) -> Garments {
  @closed_list.read() catch e {
    outcome.add_failure("{e}")
    Garments.new()
  }
}

fn Line.describe(
  self,
  edit outcome: Report,
  ledger: Ledger?,
  closed: Garments,
  machines: [Machine],
) {
  claim if ledger is some(saved) { outcome.counts_old_panels(saved, closed, machines) }
  claim outcome.has_failed == old outcome.has_failed

  outcome.add_machines(ledger, closed, machines)
  outcome.add_flaws(@designs.flaws())
  known = ledger else return
  outcome.add_edits(known, @group_edits(known))
  outcome.add_mismatches(known, closed)
}

fn Line.group_edits(self, ledger: Ledger) -> Grouping {
  drafts = @designs.drafts() else return Grouping { programs: none, conflicts: [] }
  design.group(@style.panels.map(panel => panel.name), ledger.newest().programs, drafts)
}

// Makes a revision of the edits that are ready, if there are any, and stages its programs.
fn Line.begin_changeover(edit self, edit machines: List<Machine>) {
  claim if (old machines).any(machine => machine.reading is :unknown(_)) {
    Ledger.schedule never called and Machine.stage never called
  }

  // Every ticket is withdrawn, then every log is looked at again, and only then is the revision
  // scheduled. So no machine can start a garment that the ledger takes to be free.
  claim before Machine.confirm_position(_) {
    every machine in old machines { is_withdrawn(machine) }
  }

  claim before Ledger.schedule(_, _, _) {
    every machine in old machines { is_withdrawn(machine) and is_confirmed(machine) }
  }

  // It's scheduled for where the machines are, and after all that their logs have named.
  claim before Ledger.schedule(ledger, _, positions) {
    positions.size == (old machines).size and every i, machine in old machines {
      machine.reading == :known(positions[i]) and machine.begun <= ledger.begun
    }
  }

  // Nothing is staged or scheduled from a ledger that a folder shows to be old.
  claim before Machine.stage(_, _, _) {
    last update_ledger(_, _, _) returned some(ledger)
      and has_recorded_revisions(ledger, old machines)
  }

  claim before Ledger.schedule(ledger, _, _) { has_recorded_revisions(ledger, old machines) }

  // A revision that's scheduled is saved, or else this fails.
  claim after Ledger.schedule(scheduled, _, _) returned _ {
    fails or last Records.save(_, saved) returned _ and identical(saved, scheduled)
  }

  if not @designs.is_settled { return }
  positions = positions_of(machines) else return
  var ledger = update_ledger(edit @records, @style.panels, machines) else return
  programs = @group_edits(ledger).programs else return
  if @designs.is_being_written(ledger.newest().programs) { return }

  // A folder that can't take its program stops the changeover here, before anyone depends on it.
  for machine in machines {
    digest = programs[machine.panel.name].digest
    is_edited = ledger.newest().programs.get(machine.panel.name)?.digest != digest
    if is_edited {
      @records.keep_program(@designs.read_draft(machine.panel, digest))
    }

    if is_edited or machine.program != digest {
      machine.stage(ledger.revisions.size, @records.program(digest))
    }
  }

  // The tickets have no end yet. If one outlived the save, and the watcher then died, its machine
  // would knit past the changeover with the old program.
  for edit machine in machines { machine.withdraw_ticket() }
  prove every machine in old machines { is_withdrawn(machine) }
  for machine in machines { machine.confirm_position() }
  ledger.schedule(programs, positions)
  @records.save(ledger)
}

fn Line.visit_machines(edit self) -> List<Machine> {
  var machines = List<Machine>()
  for edit station in @stations { machines.push(station.visit()) }
  machines
}

// Sets aside the logs of the machines that are new to their panels.
fn Line.disown_logs(edit self, edit machines: List<Machine>, ledger: Ledger?) {
  known = ledger else return
  for at, edit machine in machines {
    if known.awaits_handover(machine.panel) { @stations[at].disown_log(edit machine) }
  }
}
