// Finds the panels that a machine began with the wrong program, because it ignored its ticket.
// Each round audits before it replaces anything, so the starts that are new in the log were all
// made with the program that's now in the machine's folder. README.md says which count as new.
import ./garments { Garments, Span }
import ./history { Bookmark, History, count_starts }
import ./panel_log { Garment, Run }

part audit_upgrade

pub data Audit {
  mismatched: Set<Garment> = Set(),
  suspected: Set<Garment> = Set(),  // judged wrong while the position was unknown, so not listed
  cleared: Set<Garment> = Set(),  // judged right while it was unknown, so still listed
  ever_started: Garments = Garments.new(),  // on any machine that has had the panel
  bookmark: Bookmark? = none,  // of the entries that were last read
  was_emptied: Bool = false,  // A round has reported the log as empty since.
  before_cut: Checkpoint? = none,
  checked: Run? = none,  // the log's last run, which only an earlier release saves
}

// How things stood before the log lost entries and stopped in the middle of a line.
pub data Checkpoint { bookmark: Bookmark, suspected: Set<Garment>, cleared: Set<Garment> }

// What a log held when it was first seen can't be audited.
pub fn Audit.new(log: History) -> Audit {
  var audit = Audit {}
  audit.mark_as_read(log)
  audit
}

// The panel has a new machine, all of whose starts are new.
pub fn Audit.forget_log(edit self) {
  @checked = none
  @bookmark = none
  @before_cut = none
}

// Judges the starts that count as new. The verdicts wait for `publish`.
pub fn Audit.judge(edit self, log: History, has_right_program: fn(Garment) -> Bool) {
  @allow_for_half_saved(log)
  for span in @new_starts(log).spans {
    for garment in span.first..=span.last {
      if has_right_program(garment) {
        _ = @suspected.swap_remove(garment)
        if @mismatched.has(garment) { @cleared.add(garment) }
      } else {
        _ = @cleared.swap_remove(garment)
        @suspected.add(garment)
      }
    }
  }

  @mark_as_read(log)
}

pub fn Audit.publish(edit self) {
  for garment in replace(edit @cleared, Set()) { _ = @mismatched.swap_remove(garment) }
  @mismatched.add_all(replace(edit @suspected, Set()))
}

// A round may catch a log while an editor is saving it. If the lost entries then come back, it's as
// if they had never gone. The position was unknown meanwhile, so nothing was published.
fn Audit.allow_for_half_saved(edit self, log: History) {
  if @before_cut.take() is some(earlier) {
    if log.begins_with(earlier.bookmark) {
      (@bookmark, @suspected, @cleared) = (earlier.bookmark, earlier.suspected, earlier.cleared)
    } else if log.is_cut_short or log.bookmark() is none {
      @before_cut = earlier
    }
  } else if log.is_cut_short and @bookmark is some(bookmark) and not log.begins_with(bookmark) {
    @before_cut = Checkpoint { bookmark, suspected: @suspected, cleared: @cleared }
  }
}

fn Audit.new_starts(self, log: History) -> Garments {
  if @count_read_starts(log) is some(count) { return log.started_after(count) }
  if @was_emptied { return log.started_after(0) }
  first_starts = log.started_after(0).without(@ever_started)
  garment = log.in_progress else return first_starts

  // An edit to earlier lines doesn't start the panel in progress again, so it mustn't clear it.
  if log.bookmark()?.start_in_progress == @bookmark?.start_in_progress { return first_starts }
  first_starts.union(Garments.of([Span.only(garment)]))
}

// If the log begins with the entries that were last read, returns how many of those are starts.
fn Audit.count_read_starts(self, log: History) -> Size? {
  if @bookmark is some(earlier) {
    return if log.begins_with(earlier) { earlier.starts } else { none }
  }

  if @checked is some(run) { count_checked_starts(log, run) } else { 0 }
}

// A log with no entries leaves the bookmark where it was, since its lines may be put back.
fn Audit.mark_as_read(edit self, log: History) {
  bookmark = log.bookmark() else return
  @was_emptied = false
  if @bookmark == bookmark { return }
  @bookmark = bookmark
  @checked = none
  @ever_started = @ever_started.union(log.started_after(0))
}
