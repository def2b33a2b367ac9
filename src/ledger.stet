// Which revision each garment of a style is assigned. The answer depends only on the garment's
// number, so it's the same for all of its panels. The ledger also keeps what the logs have said of
// those panels.
import json { Json }
import ./audit { Audit }
import ./design { Digest, Programs, all_match, first_conflict }
import ./factory { Panel }
import ./garments { Garments }
import ./history { History }
import ./panel_log { Begun, Garment, Position, Reading }
import ./tally { Tally }
import ./ticket { Ticket, revision_allowed }

// A revision's number is its place in the ledger. It lasts until the next one's first garment, so
// one that's overtaken before anyone begins it has no garments at all.
pub data Revision { first_garment: Garment, programs: Programs }

pub data PanelRecord {
  machine: Text?,     // whose log counts, unless that machine has gone on to another panel
  is_original: Bool,  // It was in factory.json when revision 0 was made.
  made: Garments,     // finished, and not started again or spoiled since
}

pub type Ledger {
  pub readonly begun: Begun,  // This is saved so that it outlasts a log that's started afresh.
  pub readonly revisions: List<Revision>,
  pub readonly audits: Map<Text, Audit> = Map(),    // by panel
  pub readonly started: Garments = Garments.new(),  // by any machine
  pub readonly panels: Map<Text, PanelRecord> = Map(),
}
  claim @revisions.size > 0 and @revisions[0].first_garment == 1
  claim every i in 1..@revisions.size {
    @revisions[i - 1].first_garment <= @revisions[i].first_garment
  }
  claim every revision in @revisions { revision.first_garment - 1 <= @begun }
  claim every method { keeps_what_is_begun(old self, self) }

pub Ledger is Json { is_saved = true }

pub spec fn Ledger.assigns(self, garment: Int, number: Int) -> Bool {
  0 <= number < @revisions.size
    and @revisions[number].first_garment <= garment
    and every later in number + 1..@revisions.size { garment < @revisions[later].first_garment }
}

// A garment that has been begun stays begun, and keeps its revision and that revision's programs.
spec fn keeps_what_is_begun(was: Ledger, now: Ledger) -> Bool {
  was.begun <= now.begun
    and was.revisions.size <= now.revisions.size
    and (every i in 0..was.revisions.size { identical(now.revisions[i], was.revisions[i]) })
    and every i in was.revisions.size..now.revisions.size {
      now.revisions[i].first_garment > was.begun
    }
}

// Returns the program that a machine may knit this panel with. If the revision's programs disagree,
// as those that the machines came with may, there's none for any panel.
pub fn Revision.usable_program(self, panel: Str) -> Digest? {
  claim result == if all_match(@programs) { @programs.get(panel)?.digest } else { none }

  if first_conflict(@programs) is not none { return none }
  @programs.get(panel)?.digest
}

// Revision 0 is whatever the machines had when they were first seen.
pub fn Ledger.new(take found: Programs, panels: [Panel]) -> Ledger {
  claim every panel in panels { result.needs(0, panel.name) }

  Ledger {
    begun: 0,
    revisions: [Revision { first_garment: 1, programs: found }],
    panels: Map.of(panels, panel => {
      (panel.name, PanelRecord { machine: panel.machine, is_original: true, made: Garments.new() })
    }),
  }
}

pub fn Ledger.newest(self) -> read Revision { @revisions[@revisions.size - 1] }

pub fn Ledger.revision_for(self, garment: Garment) -> Size {
  claim @assigns(garment, result)

  @revisions.find_last_where(revision => revision.first_garment <= garment)
    else panic("revision 0 starts at garment 1")
}

// Returns none if the garment's revision has no program for that panel.
pub fn Ledger.digest_for(self, garment: Garment, panel: Str) -> Digest? {
  @revisions[@revision_for(garment)].programs.get(panel)?.digest
}

pub fn Ledger.ticket_for(self, garment: Garment) -> Ticket {
  claim result.covers(garment)
  claim every other: Garment { result.covers(other) == @assigns(other, result.revision) }

  number = @revision_for(garment)
  Ticket {
    revision: number,
    first: @revisions[number].first_garment,
    last: @revisions.get(number + 1).map(next => next.first_garment - 1),
  }
}

// Whatever garments two machines have reached, their tickets can't disagree about any garment.
pub proof fn tickets_agree(ledger: Ledger, here: Garment, there: Garment, garment: Garment) {
  claim if ledger.ticket_for(here).covers(garment) and ledger.ticket_for(there).covers(garment) {
    ledger.ticket_for(here).revision == ledger.ticket_for(there).revision
  }
}

// Wherever a machine was when it got its ticket, the text only lets it knit a garment with that
// garment's one revision.
pub proof fn text_keeps_to_ledger(ledger: Ledger, style: Str, reached: Garment, garment: Garment) {
  claim if revision_allowed(ledger.ticket_for(reached).line(style), style, garment)
      is some(number) {
    number == ledger.revision_for(garment)
  }
}

// This is below its first garment if the revision was overtaken.
pub fn Ledger.last_garment(self, number: Size) -> Int {
  proved require number < @revisions.size
  claim every garment: Garment {
    (@revision_for(garment) == number) == (@revisions[number].first_garment <= garment <= result)
  }

  @revisions.get(number + 1).map(next => next.first_garment - 1) else Int.max_value()
}

// Whether the panel was in factory.json when the revision was made. Only revision 0 can lack a
// program for such a panel.
pub fn Ledger.needs(self, number: Size, panel: Str) -> Bool {
  @revisions[number].programs.has(panel)
    or (number == 0 and @panels.get(panel)?.is_original == true)
}

pub spec fn Ledger.has_made(self, garment: Garment, panel: Str) -> Bool {
  @panels.get(panel) is some(record) and record.made.has(garment)
}

pub spec fn Ledger.is_mismatched(self, garment: Garment, panel: Str) -> Bool {
  @audits.get(panel) is some(audit) and audit.mismatched.has(garment)
}

pub fn Ledger.note_begun(edit self, begun: Begun) {
  claim @begun == max(old @begun, begun)
  claim identical(@revisions, old @revisions)

  @begun = max(@begun, begun)
}

// Whether factory.json gives the panel a machine whose log doesn't count for it yet.
pub fn Ledger.awaits_handover(self, panel: Panel) -> Bool {
  @panels.get(panel.name) is some(record) and record.machine != panel.machine
}

// From now on, the log of the panel's machine counts for it, and for no other panel.
pub fn Ledger.accept_machine(edit self, panel: Panel) {
  claim identical(@revisions, old @revisions) and @begun == old @begun
  claim @panels.has(panel.name) and not @awaits_handover(panel)
  claim every garment: Garment {
    @has_made(garment, panel.name) == (old self).has_made(garment, panel.name)
      and @is_mismatched(garment, panel.name) == (old self).is_mismatched(garment, panel.name)
  }

  if @awaits_handover(panel) {
    @audits.get_or_insert(panel.name, Audit.new()).forget_log()
  } else if @panels.has(panel.name) {
    return
  }

  for _, edit record in @panels {
    if record.machine == panel.machine { record.machine = none }
  }

  is_original = @seems_original(panel.name)
  blank = PanelRecord { machine: none, is_original, made: Garments.new() }
  @panels.get_or_insert(panel.name, blank).machine = panel.machine
}

pub fn Ledger.note_started(edit self, started: Garments) {
  claim identical(@revisions, old @revisions) and @begun == old @begun
  claim every garment: Garment {
    @started.has(garment) == ((old @started).has(garment) or started.has(garment))
  }

  @started = @started.union(started)
}

// `tally` is from the logs of the panel's machine.
pub fn Ledger.note_panels(edit self, panel: Panel, tally: Tally) {
  proved require @panels.has(panel.name) and not @awaits_handover(panel)
  claim identical(@revisions, old @revisions) and @begun == old @begun
  claim every garment: Garment {
    @has_made(garment, panel.name)
      == tally.leaves(garment, (old self).has_made(garment, panel.name))
  }

  edit record = @panels[panel.name]
  record.made = tally.apply(record.made)
}

// Earlier releases kept no record of a panel but its audit. If they knew it by revision 1, they may
// have from the start, and taking it so never calls a garment whole that isn't.
fn Ledger.seems_original(self, panel: Str) -> Bool {
  @audits.has(panel) and @revisions.get(1)?.programs.has(panel) != false
}

// `reading` and `program` are those of the machine that has this log. A panel's audit begins once
// its position is known.
pub fn Ledger.audit_panel(edit self, panel: Str, log: History, reading: Reading, program: Digest?) {
  if reading is :unknown(_) and not @audits.has(panel) { return }
  var findings = copy @audits.get(panel) else Audit.starting_after(log)
  if @panels.get(panel) is some(record) { findings.recall_starts(record.made) }
  findings.examine(log, reading, program is not none, garment => {
    @is_right_program(program, garment, panel)
  })

  @audits[panel] = findings
}

fn Ledger.is_right_program(self, program: Digest?, garment: Garment, panel: Str) -> Bool {
  assigned = @digest_for(garment, panel) else return true
  program == assigned
}

// Adds a revision at the first garment that no machine has begun.
pub fn Ledger.schedule(edit self, take programs: Programs, positions: [Position]) {
  proved require all_match(programs)
  claim @revisions.size == old @revisions.size + 1
  claim identical(@newest().programs, old programs)
  claim @newest().first_garment == @begun + 1
  claim every position in positions { position.last_begun() <= @begun }
  claim @begun == old @begun or any position in positions { position.last_begun() == @begun }

  // No garment that a machine has reached changes its revision.
  claim every position in positions {
    every garment: Garment {
      if garment < position.garment or (garment == position.garment and position.is_knitting) {
        @revision_for(garment) == (old self).revision_for(garment)
      }
    }
  }

  @begun = max(@begun, positions.map(position => position.last_begun()).max() else 0)
  @revisions.push(Revision { first_garment: @begun + 1, programs })
}

// A changeover needs every machine's position.
pub fn known_positions(readings: [Reading]) -> List<Position>? {
  claim (result is none) == readings.any(reading => reading is :unknown(_))
  claim if result is some(positions) {
    positions.size == readings.size
      and every i in 0..readings.size { readings[i] == :known(positions[i]) }
  }

  var positions = List<Position>()
  for reading in readings {
    :known(position) = reading else return none
    positions.push(position)
  }

  positions
}
