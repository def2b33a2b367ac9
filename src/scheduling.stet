// Begins a changeover, at a garment that no machine can start before the ledger is saved.
import ./bookkeeping { update_ledger }
import ./design_folder { DesignFolder }
import ./ledger { Ledger }
import ./ledger_check { has_recorded_revisions }
import ./machine { Machine, is_confirmed, is_withdrawn, positions_of }
import ./records { Records }

// Makes a revision of the edits that are ready, if there are any, and stages its programs.
pub fn begin_changeover(
  edit machines: List<Machine>,
  designs: DesignFolder,
  edit records: Records,
) {
  claim if (old machines).any(machine => machine.reading is :unknown(_)) {
    Ledger.schedule never called and Machine.stage never called
  }

  // Every ticket is withdrawn, then every log is looked at again, and only then is the revision
  // scheduled. So no machine can start a garment that the ledger takes to be free.
  claim before Machine.confirm_position(_) {
    every machine in old machines { is_withdrawn(machine) }
  }

  claim before Ledger.schedule(_, _, _) {
    every machine in old machines { is_withdrawn(machine) and is_confirmed(machine) }
  }

  // It's scheduled for where the machines are, and after all that their logs have named.
  claim before Ledger.schedule(ledger, _, positions) {
    positions.size == (old machines).size and every i, machine in old machines {
      machine.reading == :known(positions[i]) and machine.begun <= ledger.begun
    }
  }

  // Nothing is staged or scheduled from a ledger that a folder shows to be old.
  claim before Machine.stage(_, _, _) {
    last update_ledger(_, _) returned some(ledger) and has_recorded_revisions(ledger, old machines)
  }

  claim before Ledger.schedule(ledger, _, _) { has_recorded_revisions(ledger, old machines) }

  // A revision that's scheduled is saved, or else this fails.
  claim after Ledger.schedule(scheduled, _, _) returned _ {
    fails or last Records.save(_, saved) returned _ and identical(saved, scheduled)
  }

  if not designs.is_settled { return }
  positions = positions_of(machines) else return
  var ledger = update_ledger(edit records, machines) else return
  programs = designs.group_edits(ledger.newest().programs).programs else return
  if designs.is_being_written(ledger.newest().programs) { return }

  // A folder that can't take its program stops the changeover here, before anyone depends on it.
  for machine in machines {
    digest = programs[machine.panel.name].digest
    is_edited = ledger.newest().programs.get(machine.panel.name)?.digest != digest
    if is_edited {
      records.keep_program(designs.read_draft(machine.panel, digest))
    }

    if is_edited or machine.program != digest {
      machine.stage(ledger.revisions.size, records.program(digest))
    }
  }

  // The tickets have no end yet. If one outlived the save, and the watcher then died, its machine
  // would knit past the changeover with the old program.
  for edit machine in machines { machine.withdraw_ticket() }
  prove every machine in old machines { is_withdrawn(machine) }
  for machine in machines { machine.confirm_position() }
  ledger.schedule(programs, positions)
  records.save(ledger)
}
