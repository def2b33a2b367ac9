// The `knit again` rule, which finds the panels that a machine began with the wrong program. Each
// round audits before it replaces anything, so the starts that are new in the log were all made
// with the program that's now in the machine's folder. `examine` is the whole of a round's part,
// and `new_starts` has README.md's three clauses on which starts count as new.
import json { Json }
import ./garments { Garments, Span }
import ./history { Bookmark, History, count_starts }
import ./panel_log { Garment, Reading, Run }

part audit_upgrade

// What's known of one panel. A garment has at most one verdict that waits to be published, so it's
// never in both `suspected` and `cleared`.
pub type Audit {
  pub readonly mismatched: Set<Garment> = Set(),  // listed under `knit again`
  suspected: Set<Garment> = Set(),  // judged wrong while the position was unknown, so not listed
  cleared: Set<Garment> = Set(),  // judged right while it was unknown, so still listed
  ever_started: Garments = Garments.new(),  // on any machine that has had the panel
  bookmark: Bookmark? = none,  // of the entries that were last read
  was_emptied: Bool = false,  // A round has reported the log as empty since.
  before_cut: Checkpoint? = none,
  checked: Run? = none,  // the log's last run, which only an earlier release saves
}

pub Audit is Json

pub fn Audit.new() -> Audit { Audit {} }

// What a log held when it was first seen can't be audited.
pub fn Audit.starting_after(log: History) -> Audit {
  var audit = Audit {}
  audit.mark_as_read(log)
  audit
}

// The panel has a new machine, all of whose starts are new.
pub fn Audit.forget_log(edit self) {
  @checked = none
  @bookmark = none
  @before_cut = none
}

// Takes in what a round found at the panel's machine. What's found while its position is unknown
// is only listed or cleared once that's known.
pub fn Audit.examine(
  edit self,
  log: History,
  reading: Reading,
  was_program_read: Bool,
  has_right_program: fn(Garment) -> Bool,
) {
  if reading is :unknown(:no_entries) { @was_emptied = true }

  // A program that couldn't be read may be the right one, so its starts are left for later.
  if reading is :known(_) or was_program_read { @judge(log, has_right_program) }
  :known(position) = reading else return
  @publish()

  // Its start needn't be new, since a program may be read at any time during the panel.
  if position.is_knitting and not has_right_program(position.garment) {
    @mismatched.add(position.garment)
  }
}

fn Audit.judge(edit self, log: History, has_right_program: fn(Garment) -> Bool) {
  @allow_for_half_saved(log)
  for span in @new_starts(log).spans {
    for garment in span.first..=span.last { @set_verdict(garment, has_right_program(garment)) }
  }

  @mark_as_read(log)
}

fn Audit.new_starts(self, log: History) -> Garments {
  // 1. The log begins with the entries that were last read, so the later starts are new.
  if @count_read_starts(log) is some(count) { return log.started_after(count) }

  // 2. A round has since reported it as empty, so they all are.
  if @was_emptied { return log.started_after(0) }

  // 3. Otherwise a garment's first start is new, and so is the one in progress. But an edit to
  // earlier lines doesn't start that panel again, so it mustn't clear it.
  first_starts = log.started_after(0).without(@ever_started)
  garment = log.in_progress else return first_starts
  if log.bookmark()?.start_in_progress == @bookmark?.start_in_progress { return first_starts }
  first_starts.union(Garments.of([Span.only(garment)]))
}

// If the log begins with the entries that were last read, returns how many of those are starts.
fn Audit.count_read_starts(self, log: History) -> Size? {
  if @bookmark is some(earlier) {
    return if log.begins_with(earlier) { earlier.starts } else { none }
  }

  if @checked is some(run) { count_checked_starts(log, run) } else { 0 }
}

// A later verdict replaces one that's still waiting. `publish` would list a garment that was left
// in both sets, but a ledger that's saved meanwhile would call it cleared.
fn Audit.set_verdict(edit self, garment: Garment, is_right: Bool) {
  if is_right {
    _ = @suspected.swap_remove(garment)
    if @mismatched.has(garment) { @cleared.add(garment) }
  } else {
    _ = @cleared.swap_remove(garment)
    @suspected.add(garment)
  }
}

fn Audit.publish(edit self) {
  for garment in replace(edit @cleared, Set()) { _ = @mismatched.swap_remove(garment) }
  @mismatched.add_all(replace(edit @suspected, Set()))
}

// A log with no entries leaves the bookmark where it was, since its lines may be put back.
fn Audit.mark_as_read(edit self, log: History) {
  bookmark = log.bookmark() else return
  @was_emptied = false
  if @bookmark == bookmark { return }
  @bookmark = bookmark
  @checked = none
  @ever_started = @ever_started.union(log.started_after(0))
}

// A round may catch a log while an editor is saving it. If the lost entries then come back, it's as
// if they had never gone. The position was unknown meanwhile, so nothing was published.
fn Audit.allow_for_half_saved(edit self, log: History) {
  if @before_cut.take() is some(earlier) {
    if log.begins_with(earlier.bookmark) {
      @go_back_to(earlier)
    } else if log.is_cut_short or log.bookmark() is none {
      @before_cut = earlier  // The save may still be under way.
    }
  } else if log.is_cut_short and @bookmark is some(bookmark) and not log.begins_with(bookmark) {
    @before_cut = Checkpoint { bookmark, suspected: @suspected, cleared: @cleared }
  }
}

// The fields of an Audit that judging a half-saved log has to be able to undo. They can't be one
// record that both share, since ledger.json has them in another order here, and requires them all.
data Checkpoint { bookmark: Bookmark, suspected: Set<Garment>, cleared: Set<Garment> }

fn Audit.go_back_to(edit self, take earlier: Checkpoint) {
  Checkpoint { bookmark, suspected, cleared } = take earlier
  (@bookmark, @suspected, @cleared) = (bookmark, suspected, cleared)
}
