// Which of the panels that garments need are missing.
import ./garments { Garments, Span }
import ./ledger { Ledger }
import ./panel_log { Garment }

pub spec fn is_open(ledger: Ledger, closed: Garments, garment: Int) -> Bool {
  ledger.started.has(garment) and not closed.has(garment)
}

// The garment needs the panel, and it doesn't exist or has to be knitted again.
pub spec fn lacks(ledger: Ledger, garment: Garment, panel: Str) -> Bool {
  ledger.needs(ledger.revision_for(garment), panel)
    and (not ledger.has_made(garment, panel) or ledger.is_mismatched(garment, panel))
}

// Returns the open garments that lack the panel.
fn lacking(ledger: Ledger, closed: Garments, panel: Str) -> Garments {
  claim every garment: Garment {
    result.has(garment) == (is_open(ledger, closed, garment) and lacks(ledger, garment, panel))
  }

  ledger.started.without(closed).without(exempt(ledger, panel)).without(usable(ledger, panel))
}

// Returns the garments whose revisions were made before the panel was added.
fn exempt(ledger: Ledger, panel: Str) -> Garments {
  claim every garment: Garment {
    result.has(garment) != ledger.needs(ledger.revision_for(garment), panel)
  }

  var spans = List<Span>()
  for number, revision in ledger.revisions {
    last = ledger.last_garment(number)
    if revision.first_garment <= last and not ledger.needs(number, panel) {
      spans.push(Span { first: revision.first_garment, last })
    }
  }

  Garments.of(spans)
}

fn usable(ledger: Ledger, panel: Str) -> Garments {
  claim every garment: Garment {
    result.has(garment)
      == (ledger.has_made(garment, panel) and not ledger.is_mismatched(garment, panel))
  }

  record = ledger.panels.get(panel) else return Garments.new()
  audit = ledger.audits.get(panel) else return record.made
  record.made.without(Garments.of(audit.mismatched.keys().map(Span.only)))
}

// Counts the open garments that lack the panel, below the newest revision's first.
pub fn old_panels(ledger: Ledger, closed: Garments, panel: Str) -> Int {
  claim result == range_list(1, ledger.newest().first_garment).count(garment => {
    is_open(ledger, closed, garment) and lacks(ledger, garment, panel)
  })

  lacking(ledger, closed, panel).count_below(ledger.newest().first_garment)
}
