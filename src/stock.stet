// Which of the panels that garments need are missing, and so which garments are whole.
import ./design { all_match, first_conflict }
import ./factory { Panel }
import ./garments { Garments, Span, covers }
import ./ledger { Ledger }
import ./panel_log { Garment }

pub spec fn is_open(ledger: Ledger, closed: Garments, garment: Int) -> Bool {
  ledger.started.has(garment) and not closed.has(garment)
}

// The garment needs the panel, and it doesn't exist or has to be knitted again.
pub spec fn lacks(ledger: Ledger, garment: Garment, panel: Str) -> Bool {
  ledger.needs(ledger.revision_for(garment), panel)
    and (not ledger.has_made(garment, panel) or ledger.is_mismatched(garment, panel))
}

// Returns the open garments that lack the panel.
fn lacking(ledger: Ledger, closed: Garments, panel: Str) -> Garments {
  claim every garment: Garment {
    result.has(garment) == (is_open(ledger, closed, garment) and lacks(ledger, garment, panel))
  }

  ledger.started.without(closed).without(exempt(ledger, panel)).without(usable(ledger, panel))
}

// Returns the garments whose revisions were made before the panel was added.
fn exempt(ledger: Ledger, panel: Str) -> Garments {
  claim every garment: Garment {
    result.has(garment) != ledger.needs(ledger.revision_for(garment), panel)
  }

  var spans = List<Span>()
  for number, revision in ledger.revisions {
    invariant every garment: Garment {
      covers(spans, garment)
        == (ledger.revision_for(garment) < number
          and not ledger.needs(ledger.revision_for(garment), panel))
    }

    last = ledger.last_garment(number)
    if revision.first_garment <= last and not ledger.needs(number, panel) {
      spans.push(Span { first: revision.first_garment, last })
    }
  }

  Garments.of(spans)
}

fn usable(ledger: Ledger, panel: Str) -> Garments {
  claim every garment: Garment {
    result.has(garment)
      == (ledger.has_made(garment, panel) and not ledger.is_mismatched(garment, panel))
  }

  record = ledger.panels.get(panel) else return Garments.new()
  record.made.without(mismatched(ledger, panel))
}

fn mismatched(ledger: Ledger, panel: Str) -> Garments {
  claim every garment: Garment { result.has(garment) == ledger.is_mismatched(garment, panel) }

  audit = ledger.audits.get(panel) else return Garments.new()
  Garments.of(audit.mismatched.keys().map(Span.only))
}

// Returns the garments whose panel had the wrong program, unless they're closed.
pub fn to_knit_again(ledger: Ledger, closed: Garments, panel: Str) -> Garments {
  claim every garment: Garment {
    result.has(garment) == (ledger.is_mismatched(garment, panel) and not closed.has(garment))
  }

  mismatched(ledger, panel).without(closed)
}

// Counts the open garments that lack the panel, below the newest revision's first.
pub fn old_panels(ledger: Ledger, closed: Garments, panel: Str) -> Int {
  claim result == range_list(1, ledger.newest().first_garment).count(garment => {
    is_open(ledger, closed, garment) and lacks(ledger, garment, panel)
  })

  lacking(ledger, closed, panel).count_below(ledger.newest().first_garment)
}

pub type Verdict = whole | missing(panels: List<Text>) | programs_disagree

// Consecutive open garments of which the same is true.
pub data Stretch { span: Span, revision: Size, verdict: Verdict }

spec fn is_true_of(stretch: Stretch, garment: Garment, ledger: Ledger, panels: [Panel]) -> Bool {
  do_agree = all_match(ledger.revisions[ledger.revision_for(garment)].programs)
  stretch.revision == ledger.revision_for(garment) and match stretch.verdict {
    :programs_disagree => not do_agree
    :whole => do_agree and every panel in panels { not lacks(ledger, garment, panel.name) }
    :missing(names) => {
      do_agree
        and names.size > 0
        and (every name in names { lacks(ledger, garment, name) })
        and every panel in panels { names.has(panel.name) == lacks(ledger, garment, panel.name) }
    }
  }
}

spec fn lists(stretches: [Stretch], garment: Int) -> Bool {
  any stretch in stretches { stretch.span.first <= garment <= stretch.span.last }
}

// Lists the open garments in order.
pub fn stretches(ledger: Ledger, closed: Garments, panels: [Panel]) -> List<Stretch> {
  claim every stretch in result {
    every garment in stretch.span.first..=stretch.span.last {
      is_open(ledger, closed, garment) and is_true_of(stretch, garment, ledger, panels)
    }
  }

  // Every open garment is listed, and none twice.
  claim every garment: Garment {
    if is_open(ledger, closed, garment) { lists(result, garment) }
  }

  claim every i in 1..result.size { result[i - 1].span.last < result[i].span.first }

  gaps = panels.map(panel => lacking(ledger, closed, panel.name))
  var found = List<Stretch>()
  open = ledger.started.without(closed)
  for at, span in open.spans {
    invariant every garment: Garment {
      if covers(open.spans[..at], garment) { lists(found, garment) }
    }

    var done = span.first - 1
    while done < span.last {
      invariant done <= span.last and if found.last() is some(latest) { latest.span.last <= done }

      stretch = stretch_from(Span { first: done + 1, last: span.last }, ledger, panels, gaps)
      done = stretch.span.last
      found.push(stretch)
    }
  }

  found
}

// Returns the stretch that `open` begins with. `gaps` has the garments that lack each panel.
fn stretch_from(open: Span, ledger: Ledger, panels: [Panel], gaps: [Garments]) -> Stretch {
  proved require gaps.size == panels.size
  proved require every at, panel in panels {
    every garment in open.first..=open.last {
      gaps[at].has(garment) == lacks(ledger, garment, panel.name)
    }
  }

  claim result.span.first == open.first and result.span.last <= open.last
  claim every garment in result.span.first..=result.span.last {
    is_true_of(result, garment, ledger, panels)
  }

  revision = ledger.revision_for(open.first)
  var last = min(open.last, ledger.last_garment(revision))
  if first_conflict(ledger.revisions[revision].programs) is not none {
    return Stretch { span: Span { first: open.first, last }, revision, verdict: :programs_disagree }
  }

  var missing = List<Text>()
  for at, panel in panels {
    invariant open.first <= last <= min(open.last, ledger.last_garment(revision))
    invariant every name in missing {
      every garment in open.first..=last { lacks(ledger, garment, name) }
    }

    invariant every earlier in panels[..at] {
      missing.has(earlier.name)
        or every garment in open.first..=last { not lacks(ledger, garment, earlier.name) }
    }

    (is_missing, until) = gaps[at].look_up(open.first)
    if is_missing { missing.push(panel.name) }
    last = min(last, until)
  }

  verdict: Verdict = if missing.is_empty() { :whole } else { :missing(missing) }
  Stretch { span: Span { first: open.first, last }, revision, verdict }
}
