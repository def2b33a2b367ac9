// Checks a ledger against the machines' folders, which give away one that was lost or is too old.
import ./ledger { Ledger }
import ./machine { Machine }
import ./records { Records }
import ./trouble { Trouble }

// The ledger has every revision that the machines' folders record.
pub spec fn has_recorded_revisions(ledger: Ledger, machines: [Machine]) -> Bool {
  every machine in machines {
    if machine.newest is :revision(number) { number < ledger.revisions.size }
  }
}

// A ticket or a `newest` that names a revision which the ledger lacks, or a ticket that ends where
// one begins, means that the ledger was lost, or restored from a backup. Carrying on would assign
// garments a second time.
pub fn load_ledger(records: Records, machines: [Machine]) -> Ledger? {
  ledger = records.load()
  newest = (ledger?.revisions.size else 0) - 1
  for machine in machines {
    some(:this_style(number, has_end)) = machine.ticket_wording() else continue
    lacking = if ledger is none or number > newest {
      "for revision {number}"
    } else if number == newest and has_end {
      "that ends at a changeover"
    } else {
      continue
    }

    fail Trouble {
      message: "{machine.panel.machine} has a ticket {lacking}, which the ledger lacks",
    }
  }

  for machine in machines {
    if machine.newest is :revision(number) and (ledger is none or number > newest) {
      name = machine.panel.machine
      fail Trouble { message: "{name}'s folder records revision {number}, which the ledger lacks" }
    }
  }

  ledger
}
