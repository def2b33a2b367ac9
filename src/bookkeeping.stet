// Begins a style's ledger, and credits it with what the machines' logs say.
import ./design { Program, Programs, digest_of }
import ./ledger { Ledger }
import ./ledger_check { has_recorded_revisions, load_ledger }
import ./machine { Machine, positions_of }
import ./panel_log { Garment }
import ./records { Records }
import ./trouble { Trouble }

// Saves how far the machines have got. There's no ledger until all of them have been found.
pub fn update_ledger(edit records: Records, machines: [Machine]) -> Ledger? {
  claim if succeeds and result is some(updated) {
    every machine in machines { machine.begun <= updated.begun }
  }

  claim if succeeds and result is some(updated) { has_recorded_revisions(updated, machines) }

  // No ledger is begun while a folder records a revision.
  claim before adopt_programs(_, _) {
    every machine in machines { machine.newest is not :revision(_) }
  }

  // What's saved carries on from what was loaded, so a ledger is never begun a second time.
  claim before Records.save(_, now) {
    last Records.load(_) returned loaded
      and if loaded is some(was) {
        identical(now.revisions, was.revisions) and was.begun <= now.begun
      }
  }

  var ledger = load_ledger(records, machines) else {
    if positions_of(machines) is none { return none }
    Ledger.new(adopt_programs(records, machines), machines.map(machine => machine.panel))
  }

  note_progress(edit ledger, machines)
  records.save(ledger)
  ledger
}

// Keeps a copy of each program that a machine came with, and returns them for revision 0.
fn adopt_programs(records: Records, machines: [Machine]) -> Programs {
  // A program is only adopted from a folder that has no sign of another style.
  claim before Machine.read_program(machine) {
    not machine.has_foreign_ticket() and machine.newest is not :other_style
  }

  var programs = Programs()
  for machine in machines {
    // This style has issued no ticket yet. So any at all, even one that names no style, shows that
    // the program was put there for some other work.
    if machine.ticket is not :missing or machine.newest is :other_style { continue }
    source = machine.read_program() else continue
    terms = design.read_terms(source) catch e {
      fail Trouble {
        message: "line {e.line_number} of {machine.panel.machine}'s program is a bad ;;Match",
      }
    }

    records.keep_program(source)
    programs[machine.panel.name] = Program { digest: digest_of(source), terms }
  }

  programs
}

// Adds what the logs say to the ledger, without saving it.
pub fn note_progress(edit ledger: Ledger, machines: [Machine]) {
  claim identical(ledger.revisions, old ledger.revisions) and ledger.begun >= old ledger.begun
  claim every machine in machines { machine.begun <= ledger.begun }
  claim ledger.begun == old ledger.begun
    or any machine in machines { machine.begun == ledger.begun }

  for machine in machines {
    ledger.note_begun(machine.begun)
    ledger.note_started(machine.tally.started)
    credit_log(edit ledger, machine)
  }
}

// Notes the panels that the machine has made, and audits them.
fn credit_log(edit ledger: Ledger, machine: Machine) {
  claim identical(ledger.revisions, old ledger.revisions) and ledger.begun == old ledger.begun

  // A log from before the machine had its panel is neither credited nor blamed.
  claim if (old ledger).awaits_handover(machine.panel) and machine.panel_entries is not :absent {
    identical(ledger, old ledger)
  } else {
    every garment: Garment {
      ledger.has_made(garment, machine.panel.name)
        == machine.tally.leaves(garment, (old ledger).has_made(garment, machine.panel.name))
    }
  }

  // Whatever the log held before, a panel that's in progress with the wrong program is listed.
  claim if not (old ledger).awaits_handover(machine.panel)
      and machine.reading is :known(at)
      and at.is_knitting
      and ledger.digest_for(at.garment, machine.panel.name) is some(assigned)
      and machine.program != assigned {
    ledger.is_mismatched(at.garment, machine.panel.name)
  }

  if ledger.awaits_handover(machine.panel) and machine.panel_entries is not :absent { return }
  ledger.accept_machine(machine.panel)
  ledger.audit_panel(machine.panel.name, machine.history, machine.reading, machine.program)
  ledger.note_panels(machine.panel, machine.tally)
}
