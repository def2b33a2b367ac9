// Carries on from an earlier release's audit, which has no `bookmark` and no `ever_started`. It has
// `checked` instead, until a round finds an entry in the log.
part of audit

// Fills in `ever_started` with the garments that the panel must have been started for.
pub fn Audit.recall_starts(edit self, made: Garments) {
  if @bookmark is not none { return }
  var spans = (@mismatched.keys() + @suspected.keys()).map(Span.only)
  if @checked is some(run) and run.first <= run.last {
    spans.push(Span { first: run.first, last: run.last })
  }

  @ever_started = @ever_started.union(made).union(Garments.of(spans))
}

// Returns how many starts the log has up to the end of the run that was checked, or none if it no
// longer has that run. Notes may since have pushed the run down to a later line.
fn count_checked_starts(log: History, checked: Run) -> Size? {
  at = try log.runs.find_where(run => {
    run.line >= checked.line and run.first == checked.first <= checked.last <= run.last
  })

  count_starts(log.runs[..at]) + count_starts([checked])
}
