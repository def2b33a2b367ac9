// Brings each machine's program, ticket and `newest` into agreement with the ledger.
import ./design { all_match, digest_of }
import ./ledger { Ledger }
import ./ledger_check { has_recorded_revisions }
import ./machine { Machine, is_withdrawn, positions_of }
import ./panel_log { Garment }
import ./records { Records }
import ./report { Report }
import ./ticket { revision_allowed }
import ./trouble { Outdated }

pub spec fn are_foreign_tickets_withdrawn(machines: [Machine]) -> Bool {
  every machine in machines { not machine.has_foreign_ticket() or is_withdrawn(machine) }
}

// This can't wait for a ledger, since a machine would go on with garments that its old style's
// ledger takes to be free.
pub fn withdraw_foreign_tickets(edit machines: List<Machine>, edit outcome: Report) {
  claim outcome.has_failed or are_foreign_tickets_withdrawn(old machines)

  for edit machine in machines {
    machine.withdraw_foreign_ticket() catch e { outcome.add_failure("{e}") }
  }
}

// Nothing is swapped or issued while any position is unknown. A failure at one machine is reported,
// and doesn't hold up the others.
pub fn deliver_all(
  edit machines: List<Machine>,
  ledger: Ledger,
  records: Records,
  edit outcome: Report,
) {
  proved require has_recorded_revisions(ledger, machines)
  claim if old outcome.has_failed { outcome.has_failed }
  claim before Machine.record_newest(_, number) { number == ledger.revisions.size - 1 }
  claim before Machine.issue_ticket(holder, _) {
    holder.newest == :revision(ledger.revisions.size - 1)
  }

  claim if (old machines).any(machine => machine.reading is :unknown(_)) {
    Machine.replace_program never called and Machine.issue_ticket never called
  }

  is_paused = positions_of(machines) is none
  newest = ledger.revisions.size - 1
  for edit machine in machines {
    machine.record_newest(newest) catch e { outcome.add_failure("{e}") }
    {
      if is_paused or machine.newest != :revision(newest) {
        withdraw_unfit_ticket(edit machine, ledger)
      } else {
        deliver(edit machine, ledger, records) catch Outdated {}
      }
    } catch e {
      outcome.add_failure("{e}")
    }
  }
}

// This can't wait for every position, since the machine would go on knitting the wrong program.
fn withdraw_unfit_ticket(edit machine: Machine, ledger: Ledger) {
  // A ticket that's left only lets the machine knit garments whose program it has.
  claim if succeeds and machine.ticket is :present(text) {
    every garment: Garment {
      if revision_allowed(text, machine.style, garment) is some(number) {
        ledger.assigns(garment, number)
          and machine.program is not none
          and machine.program == ledger.revisions[number].usable_program(machine.panel.name)
      }
    }
  }

  if machine.ticket is :present(_) and not has_fit_ticket(machine, ledger) {
    machine.withdraw_ticket()
  }
}

// Whether its ticket is one that the ledger gives, and it has that revision's program.
fn has_fit_ticket(machine: Machine, ledger: Ledger) -> Bool {
  some(:this_style(number, _)) = machine.ticket_wording() else return false
  revision = ledger.revisions.get(number) else return false
  ticket = ledger.ticket_for(revision.first_garment)
  usable = ledger.revisions[ticket.revision].usable_program(machine.panel.name)
  machine.has_ticket(ticket) and usable is not none and usable == machine.program
}

// Gives the machine the program that its garment is assigned, and the ticket that goes with it. If
// it can't have that program now, it's left with no ticket.
fn deliver(edit machine: Machine, ledger: Ledger, records: Records) {
  // A ticket only goes to a machine that has the program for every garment that it covers.
  claim before Machine.issue_ticket(holder, issued) {
    holder.program is not none and every garment: Garment {
      if issued.covers(garment) {
        ledger.assigns(garment, issued.revision)
          and holder.program
            == ledger.revisions[issued.revision].programs.get(holder.panel.name)?.digest
      }
    }
  }

  // No ticket is for programs that disagree, and no such program is moved into place.
  claim before Machine.issue_ticket(_, issued) {
    ledger.revisions.get(issued.revision) is some(revision) and all_match(revision.programs)
  }

  claim before Machine.replace_program(_, number, _) {
    ledger.revisions.get(number) is some(revision) and all_match(revision.programs)
  }

  // What's moved into place was just found, or just staged, with the digest that it should have.
  claim before Machine.replace_program(_, number, digest) {
    last Machine.has_staged(_, number, digest) returned true
      or last Machine.stage(_, number, source) returned _ and digest_of(source) == digest
  }

  // No other ticket is left behind, and an idle machine gets its own if there's a program for it.
  claim if succeeds and (old machine).reading is :known(at) {
    due = ledger.ticket_for(at.garment)
    usable = ledger.revisions[due.revision].usable_program(machine.panel.name)
    if usable is not none and (not at.is_knitting or usable == (old machine).program) {
      machine.program == usable and machine.has_ticket(due)
    } else {
      machine.ticket is :missing
    }
  }

  :known(position) = copy machine.reading else return
  ticket = ledger.ticket_for(position.garment)
  assigned = ledger.revisions[ticket.revision].usable_program(machine.panel.name)
  if assigned is none or assigned != machine.program {
    if machine.ticket is not :missing { machine.withdraw_ticket() }
    digest = assigned else return
    if position.is_knitting { return }
    if not machine.has_staged(ticket.revision, digest) {
      machine.stage(ticket.revision, records.program(digest))
    }

    machine.replace_program(ticket.revision, digest)
  }

  if machine.has_ticket(ticket) { return }
  machine.issue_ticket(ticket)
  machine.clear_staged(ticket.revision)
}
