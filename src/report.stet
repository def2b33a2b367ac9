// What a round found and did, in lines that each make sense alone.
import ./design { Conflict, Grouping, first_conflict }
import ./design_folder { Flaw }
import ./garments { Garments, Span }
import ./ledger { Ledger }
import ./machine { Machine }
import ./panel_log { Doubt, Position }
import ./stock { Stretch, old_panels, to_knit_again }

pub type Report {
  style: Text,
  pub readonly lines: List<Text> = [],
  pub readonly has_failed: Bool = false,
}

pub fn Report.new(style: Str) -> Report { Report { style } }

fn Report.add(edit self, line: Str) { @lines.push_unique("{@style}: {line}") }

pub fn Report.add_failure(edit self, message: Str) {
  @add("error: {message}")
  @has_failed = true
}

// Ends a report that has no ledger to go by.
pub fn Report.stopped_by(take self, message: Str, machines: [Machine]) -> Report {
  @add_failure(message)
  @add_machines(none, Garments.new(), machines)
  self
}

pub fn Report.add_flaws(edit self, flaws: [(Text, Flaw)]) {
  for (file, flaw) in flaws {
    problem = match flaw {
      :missing => "is missing"
      :empty => "is empty"
      :bad_term(line_number) => "has a bad ;;Match on line {line_number}"
      :unreadable(reason) => "can't be read ({reason})"
    }

    @add("all edits held back: {file} {problem}")
  }
}

fn describe_conflict(conflict: Conflict) -> Text {
  Conflict { term, panel, value, other_panel, other_value } = conflict
  "{term} is {value} in the {panel}, but {other_value else "not yet named"} in the {other_panel}"
}

pub fn Report.add_edits(edit self, ledger: Ledger, grouping: Grouping) {
  for conflict in grouping.conflicts { @add("held back: {describe_conflict(conflict)}") }

  if grouping.programs is some(programs) {
    current = ledger.newest().programs
    edited = programs.keys().filter(panel => current.get(panel) != programs[panel])
    waiting = if edited.is_empty() { programs.keys() } else { edited }
    @add("edits are waiting to become a revision: {waiting.join(", ")}")
  }
}

fn noun_for(spans: [Span]) -> Str {
  if spans is [span] and span.first == span.last { "garment" } else { "garments" }
}

fn describe_range(span: Span) -> Text {
  if span.first == span.last { "{span.first}" } else { "{span.first}-{span.last}" }
}

pub fn Report.add_mismatches(edit self, ledger: Ledger, closed: Garments) {
  for panel, _ in ledger.audits {
    wrong = to_knit_again(ledger, closed, panel)
    if wrong.spans.is_empty() { continue }
    ranges = wrong.spans.map(describe_range).join(", ")
    @add("knit again: the {panel} had the wrong program for {noun_for(wrong.spans)} {ranges}")
  }
}

// These lines all differ, and may be too many for `add` to compare.
pub fn Report.add_garments(edit self, stretches: [Stretch]) {
  var whole = 0, open = 0
  for stretch in stretches {
    noun = noun_for([stretch.span])
    range = describe_range(stretch.span)
    words = match stretch.verdict {
      :whole => "whole"
      :missing(panels) => "missing {panels.join(", ")}"
      :programs_disagree => "programs disagree"
    }

    @lines.push("{@style}: {noun} {range}, revision {stretch.revision}: {words}")
    count = stretch.span.last - stretch.span.first + 1
    open += count
    if stretch.verdict is :whole { whole += count }
  }

  @add("whole garments: {whole} of {open}")
}

// The old panels of the machines whose positions are known.
spec fn old_panels_known(ledger: Ledger, closed: Garments, machines: [Machine]) -> Int {
  machines.sum(machine => {
    if machine.reading is :known(_) { old_panels(ledger, closed, machine.panel.name) } else { 0 }
  })
}

// Such as "6", or "at least 3" while a position is unknown.
fn describe_total(ledger: Ledger, closed: Garments, machines: [Machine]) -> Text {
  claim if machines.all(machine => machine.reading is :known(_)) {
    result == signed_decimal(old_panels_known(ledger, closed, machines))
  } else {
    result == "at least " + signed_decimal(old_panels_known(ledger, closed, machines))
  }

  var total: i128 = 0, is_exact = true
  for machine in machines {
    match machine.reading {
      :known(_) => total += old_panels(ledger, closed, machine.panel.name)
      :unknown(_) => is_exact = false
    }
  }

  if is_exact { "{total}" } else { "at least {total}" }
}

// Such as " (back 3, sleeves unknown)".
fn describe_shares(ledger: Ledger, closed: Garments, machines: [Machine]) -> Text {
  claim result == "" or result.starts_with(" (")

  var shares = List<Text>()
  for machine in machines {
    match machine.reading {
      :known(_) => {
        count = old_panels(ledger, closed, machine.panel.name)
        if count > 0 { shares.push("{machine.panel.name} {count}") }
      }
      :unknown(_) => shares.push("{machine.panel.name} unknown")
    }
  }

  if shares.is_empty() { "" } else { " ({shares.join(", ")})" }
}

fn describe_changeover(ledger: Ledger, closed: Garments, machines: [Machine]) -> Text {
  claim if ledger.revisions.size > 1 {
    result.ends_with(
      "; old panels still needed: "
        + describe_total(ledger, closed, machines)
        + describe_shares(ledger, closed, machines)
    )
  } else {
    old_panels_known(ledger, closed, machines) == 0
  }

  if ledger.revisions.size == 1 {
    return "revision 0, which the machines came with, is the newest"
  }

  start = "revision {ledger.revisions.size - 1} starts at garment {ledger.newest().first_garment}"
  total = describe_total(ledger, closed, machines)
  "{start}; old panels still needed: {total}{describe_shares(ledger, closed, machines)}"
}

pub spec fn Report.counts_old_panels(
  self,
  ledger: Ledger,
  closed: Garments,
  machines: [Machine],
) -> Bool {
  any line in @lines {
    line == @style + ": " + describe_changeover(ledger, closed, machines)
  }
}

pub fn Report.add_machines(edit self, ledger: Ledger?, closed: Garments, machines: [Machine]) {
  claim if ledger is some(saved) { @counts_old_panels(saved, closed, machines) }

  if ledger is some(known) { @add(describe_changeover(known, closed, machines)) }
  for machine in machines {
    state = match machine.reading {
      :unknown(doubt) => "position unknown ({describe_doubt(doubt)}), so changeovers wait"
      :known(position) => {
        verb = if position.is_knitting { "knitting" } else { "next is" }
        supply = ledger.map(known => describe_supply(known, machine, position)) else ""
        "{verb} garment {position.garment}{supply}"
      }
    }

    @add("{machine.panel.name} on {machine.panel.machine}: {state}")
  }
}

fn describe_doubt(doubt: Doubt) -> Text {
  match doubt {
    :no_entries => "its log is empty"
    :unreadable_line(number) => "line {number} of its log isn't an entry"
    :other_style(number) => "line {number} of its log is for another style"
    :not_in_progress(number) => "line {number} of its log ends a panel that wasn't in progress"
    :unfinished_line => "its log stops in the middle of a line"
    :unreadable_newest => "its file newest doesn't give a style and a revision"
    :inherited_log => "its log is from before it had this panel"
    :unavailable(reason) => reason
  }
}

fn describe_supply(ledger: Ledger, machine: Machine, position: Position) -> Text {
  ticket = ledger.ticket_for(position.garment)
  if first_conflict(ledger.revisions[ticket.revision].programs) is some(conflict) {
    return ", but revision {ticket.revision}'s programs disagree: {describe_conflict(conflict)}"
  }

  assigned = ledger.digest_for(position.garment, machine.panel.name)
    else return ", but revision {ticket.revision} has no program for this panel"

  has_program = machine.program == assigned
  if position.is_knitting and not has_program {
    ", but its program isn't revision {ticket.revision}'s"
  } else if position.is_knitting or (has_program and machine.has_ticket(ticket)) {
    ", on revision {ticket.revision}"
  } else {
    ", waiting for revision {ticket.revision}"
  }
}
