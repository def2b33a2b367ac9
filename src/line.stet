// A line is the machines that knit one style. Each round looks at all of them with their logs
// locked, and brings each one's program and ticket into agreement with the ledger.
import ./design { Program, Programs }
import ./factory { Factory, Style }
import ./ledger { Ledger, known_positions }
import ./machine { Machine, Station }
import ./program_file { digest_of }
import ./records { Records }
import ./report { Report }
import ./trouble { Trouble }

pub type Line { style: Text, stations: List<Station>, records: Records }

pub fn Line.new(mill: Factory, style: Style) -> Line {
  Line {
    style: style.name,
    stations: style.panels.map(panel => Station.new(style.name, panel, mill.machine_folder(panel))),
    records: Records.new(mill.records_folder(style)),
  }
}

// Reports on the line, and changes nothing.
pub fn Line.survey(edit self) -> Report {
  claim never uses files except [files.read, Station.visit]

  machines = @visit_machines()
  var found = Report.new(@style)
  ledger = @load_ledger(machines) catch e {
    found.add_failure("{e}")
    none
  }

  found.add_machines(ledger, machines)
  found
}

pub fn Line.run_round(edit self) -> Report {
  var machines = @visit_machines(), outcome = Report.new(@style)
  ledger = @update_ledger(machines) catch e {
    outcome.add_failure("{e}")
    none
  }

  if ledger is some(saved) and are_all_known(machines) {
    for edit machine in machines {
      deliver(edit machine, saved, @records) catch e { outcome.add_failure("{e}") }
    }
  }

  outcome.add_machines(ledger, machines)
  outcome
}

fn Line.visit_machines(edit self) -> List<Machine> {
  var machines = List<Machine>()
  for edit station in @stations { machines.push(station.visit()) }
  machines
}

fn are_all_known(machines: [Machine]) -> Bool {
  known_positions(machines.map(machine => machine.reading)) is not none
}

// A ticket for a revision that the ledger lacks means that the ledger was lost, or restored from a
// backup. Carrying on would assign garments a second time.
fn Line.load_ledger(self, machines: [Machine]) -> Ledger? {
  ledger = @records.load()
  for machine in machines {
    number = machine.ticketed_revision() else continue
    if ledger is some(known) and number < known.revisions.size { continue }
    fail Trouble {
      message: "{machine.panel.machine} has a ticket for revision {number}, which the ledger lacks",
    }
  }

  ledger
}

// Saves how far the machines have got. There's no ledger until all of them have been found.
fn Line.update_ledger(edit self, machines: [Machine]) -> Ledger? {
  var ledger = @load_ledger(machines) else {
    if not are_all_known(machines) { return none }
    Ledger.new(@adopt_programs(machines))
  }

  for machine in machines { ledger.note_begun(machine.begun) }
  @records.save(ledger)
  ledger
}

fn Line.adopt_programs(self, machines: [Machine]) -> Programs {
  var programs = Programs()
  for machine in machines {
    if machine.ticket is not none { continue }  // Its program is another style's.
    source = machine.read_program() else continue
    terms = design.read_terms(source) catch e {
      fail Trouble {
        message: "line {e.line_number} of {machine.panel.machine}'s program is a bad ;;Match",
      }
    }

    @records.keep_program(source)
    programs[machine.panel.name] = Program { digest: digest_of(source), terms }
  }

  programs
}

// Gives the machine the program that its garment is assigned, and the ticket that goes with it. If
// it can't have that program now, it's left with no ticket.
fn deliver(edit machine: Machine, ledger: Ledger, records: Records) {
  :known(position) = copy machine.reading else return
  ticket = ledger.ticket_for(position.garment)
  assigned = ledger.digest_for(position.garment, machine.panel.name)
  if assigned is none or assigned != machine.program {
    if machine.ticket is not none { machine.withdraw_ticket() }
    digest = assigned else return
    if position.is_knitting { return }
    if not machine.has_staged(ticket.revision, digest) {
      machine.stage(ticket.revision, records.program(digest))
    }

    machine.replace_program(ticket.revision, digest)
  }

  if not machine.has_ticket(ticket) { machine.issue_ticket(ticket) }
}
