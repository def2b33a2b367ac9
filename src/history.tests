import ./panel_log { PanelLog }

fn history_of(lines: [Text]) -> History {
  var log = PanelLog.new("aran")
  for line in lines { log.add_line(line) }
  log.history()
}

fn bookmark_of(lines: [Text]) -> Bookmark {
  history_of(lines).bookmark() else panic("it has an entry")
}

test "a log begins with the same entries, whatever its notes, spaces and bad lines" {
  earlier = bookmark_of(["06:00 ready aran 1", "started aran 1 # slow"])
  between = each("", "# oiled", "06:01 # oiled", "needle broke")
  lines: List<Text> = [between, "06:00  ready aran 1 # cone 7", between, "started aran 1\r"]
  expect bookmark_of(lines) == earlier
  expect history_of(lines + ["finished aran 1"]).begins_with(earlier)
}

test "a log doesn't begin with entries that differ in any word, or that it lacks" {
  earlier = bookmark_of(["06:00 ready aran 1", "started aran 1"])
  first = each(
    "",
    "ready aran 1",
    "06:01 ready aran 1",
    "06: 00 ready aran 1",
    "06:00 spoiled aran 1",
    "06:00 ready polo 1",
    "06:00 ready aran 2",
  )
  expect not history_of([first, "started aran 1"]).begins_with(earlier)
}

test "a log with no entries has no bookmark" {
  expect history_of(["# oiled", "needle broke"]).bookmark() is none
}

type Near = Int where 1 <= it <= 6

test "the starts after a bookmark are those that were added" (
  earlier: List<Near>,
  later: List<Near>,
) {
  lines: List<Text> = ["ready aran 1"] + earlier.map(garment => "started aran {garment}")
  log = history_of(lines + later.map(garment => "started aran {garment}"))
  expect log.started_after(bookmark_of(lines).starts) == Garments.of(later.map(Span.only))
}
