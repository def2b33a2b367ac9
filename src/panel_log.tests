fn replay(text: Str) -> PanelLog {
  var log = PanelLog.new("aran")
  for line in text.split('\n') { log.add_line(line) }
  log
}

fn idle(garment: Garment) -> Reading { :known(Position { garment, is_knitting: false }) }
fn knitting(garment: Garment) -> Reading { :known(Position { garment, is_knitting: true }) }

test "each entry moves the machine" {
  expect replay("ready aran 7").reading == idle(7)
  expect replay("started aran 7").reading == knitting(7)
  expect replay("started aran 7\nfinished aran 7").reading == idle(8)
  expect replay("started aran 7\naborted aran 7").reading == idle(7)
}

test "a time, CR LF and blank lines are allowed" {
  expect replay("2027-01-08T09:00:00Z started aran 7\r\n\r\n\n").reading == knitting(7)
}

test "a time may be written in any of the usual ways" {
  time = each("09:00", "[09:00:00.123]", "1799485200", "09/Jan/2027:09:00", "@4000000060")
  expect replay("{time} started aran 7").reading == knitting(7)
}

test "a time may be two words" {
  time = each("2027-01-09 06:00:00", "[09/Jan/2027\t06:00]", "06:00 +0100", "#1 #2")
  expect replay("{time} started aran 7").reading == knitting(7)
}

test "a time has at most two words, each of which is text with a digit in it" {
  time = each("Sat 06:00", "06:00 am", "2027-01-09 06:00:00 +0100")
  expect replay("{time} started aran 7").reading == :unknown(:unreadable_line(1))

  var log = PanelLog.new("aran")
  log.add_line(concat([each("", "2027-01-09 "), "06:00", [0xff], " started aran 7"]))
  expect log.reading == :unknown(:unreadable_line(1))
}

test "a time alone isn't an entry" {
  expect replay(each("06:00", "2027-01-09 06:00")).reading == :unknown(:unreadable_line(1))
}

test "an entry that's part of a remark says nothing" (remark: Text, event: Event, is_before: Bool) {
  words = remark.bytes.filter(byte => not byte.is_digit() and byte != '\n')
  if words.trim().is_empty() or words.words().first() == "#" { return }  // That would be a note.
  entry = "{event.name} aran 7"
  var log = replay("started aran 7")
  log.add_line(if is_before { concat([words, " ", entry]) } else { concat([entry, " ", words]) })
  expect log.reading == :unknown(:unreadable_line(2))
}

test "an empty log says nothing" { expect replay("").reading == :unknown(:no_entries) }

test "a line that can't be read loses the position, until the machine gives it again" {
  line = each(
    "finished aran",
    "finished aran 0",
    "finished aran -7",
    "finished aran 9223372036854775807",
    "finished aran 99999999999999999999",
    "finished aran 7 09:0started aran 8",
    "paused aran 7",
  )
  expect replay("started aran 7\n{line}").reading == :unknown(:unreadable_line(2))
  expect replay("started aran 7\n{line}\nready aran 8").reading == idle(8)
  expect replay("started aran 7\n{line}\nstarted aran 8").reading == knitting(8)
}

test "only the panel in progress can end" {
  event = each("finished", "aborted")
  expect replay("started aran 7\n{event} aran 6").reading == :unknown(:not_in_progress(2))
  expect replay("ready aran 7\n{event} aran 7").reading == :unknown(:not_in_progress(2))
}

test "another style's garments aren't ours" {
  log = replay("ready aran 3\nstarted polo 90")
  expect log.reading == :unknown(:other_style(2)) and log.begun == 2
}

test "a garment stays begun when it's aborted, or the machine goes back" {
  expect replay("started aran 7\naborted aran 7").begun == 7
  expect replay("started aran 7\nfinished aran 7\nready aran 2").begun == 7
}

test "any bytes can be read" (lines: List<List<u8>>) {
  var log = PanelLog.new("aran")
  for line in lines { log.add_line(line) }
  expect log.line_count == lines.size
}

test "a spoiled panel changes neither the position nor what's begun" {
  text = each("", "ready aran 7", "started aran 7", "started aran 7\nneedle broke")
  log = replay("{text}\n06:15 spoiled aran {each(3, 7, 90)}")
  expect (log.reading, log.begun, log.runs)
    == (replay(text).reading, replay(text).begun, replay(text).runs)
}

fn leaves_panel(events: [Text]) -> Bool {
  var log = replay(events.map(event => "{event} aran 7").join("\n"))
  log.take_tally().made.spans == [Span.only(7)]
}

test "a panel exists once it's finished while in progress, until it's started or spoiled" {
  expect leaves_panel(["started", "finished"])
  expect leaves_panel(["started", "spoiled", "finished"])
  expect leaves_panel(["started", "finished", "spoiled", "started", "finished"])
  expect leaves_panel(["started", "finished", each("ready", "aborted", "finished", "garbled")])
  expect not leaves_panel(["started", "finished", each("started", "spoiled")])
  expect not leaves_panel(["started", "finished", "started", "aborted"])
  expect not leaves_panel(["started", each("ready", "aborted", "garbled"), "finished"])
  expect not leaves_panel(["finished"])
}

test "another style's spoiled panel isn't ours" {
  var log = replay("started aran 7\nfinished aran 7\nspoiled polo 7")
  expect log.reading == :unknown(:other_style(3)) and log.take_tally().made.spans == [Span.only(7)]
}

fn PanelLog.facts(self) -> (Reading, Begun, List<Run>, Bool, Map<LoggedGarment, Bool>) {
  (@reading, @begun, @runs, @has_panels, @news)
}

fn some_log() -> Text {
  each("", "ready aran 7", "started aran 7", "started aran 7\nfinished aran 7", "needle broke")
}

fn some_time() -> Text { each("", "06:00 ", "2027-01-09 06:00:00 ") }

test "a note on a line of its own changes nothing" {
  text = some_log()
  note = each(
    "#",
    " #\t\r",
    "# yarn break at needle 14",
    "# # #",
    "# restarted needle 14",
    "# started aran 8 too fast",
    "# started aran sleeves",
    "# ready aran 9",
    "# finished aran 7",
    "# aborted aran 7",
    "# spoiled aran 7",
    "# spoiled aran 7 # hole",
  )
  expect replay("{text}\n{some_time()}{note}").facts() == replay(text).facts()
}

test "an entry that has a note counts as usual" {
  text = "{some_log()}\n{some_time()}{each(Event.all).name} {each("aran", "polo")} 7"
  expect replay("{text} {each("#", "# dropped stitch")}").facts() == replay(text).facts()
}

test "a remark may be any bytes" (remark: List<u8>, follows_entry: Bool) {
  // This byte isn't UTF-8. Before each # and at the end, it keeps a remark from ending like an
  // entry.
  ending = concat([remark.replace("#", [0xff, ' ', '#']), [0xff]])
  var log = replay("started aran 7")
  log.add_line(concat([if follows_entry { "spoiled aran 3 # " } else { "# " }, ending]))
  log.add_line("finished aran 7")
  expect log.reading == idle(8) and log.take_tally().made.spans == [Span.only(7)]
}

test "any other line isn't an entry, and notes count in its number" {
  line = each(
    "#oiled",
    "## oiled",
    "06:00# oiled",
    "oiled # today",
    "Sat 06:00 # oiled",
    "2027-01-09 06:00:00 +0100 # oiled",
    "finished aran # 7",
    "finished aran 7 OK",
    "finished aran 7 OK # cone 7",
    "finished aran 7 #cone",
    "finished aran 7# cone",
  )
  expect replay("# oiled\nstarted aran 7\n#\n{line}\n#").reading == :unknown(:unreadable_line(4))
}

test "a style that's named # begins no note" {
  var log = PanelLog.new("#")
  log.add_line("started # 7{each("", " # slow")}")
  expect log.reading == knitting(7) and replay("started # 7").reading == :unknown(:other_style(1))
}

test "a start isn't taken for a time and a note, if its style is named #" {
  var log = PanelLog.new("#")
  for line in ["ready # 7", "06:0started # 7"] { log.add_line(line) }
  expect log.reading == :unknown(:unreadable_line(2))
}

test "a start isn't missed, wherever the line before it was cut short" {
  line = "{some_time()}{each("", "finished aran 7 ")}# yarn break at needle 14"
  start = "{some_time()}started aran 8{each("", "\r", " # slow speed")}"
  event = each("ready", "started")
  for size in 0..=line.size {
    reading = replay("{event} aran 7\n{line[..size]}{start}").reading
    expect reading is :unknown(_) or reading == knitting(8)
  }
}

test "a remark that may hide a start or a spoiled panel loses the position, and nothing else" {
  text = "started aran 7\n{each("finished aran 7\n", "finished aran 7 ")}"
  hidden = each("started aran 8", "restarted aran 7", "holespoiled aran 7", "06:15 spoiled aran 7")
  var expected = replay(text)
  expected.reading = :unknown(:unreadable_line(expected.line_count))
  expect replay("{text}# {hidden}").facts() == expected.facts()
}

test "a remark hides nothing if it starts the panel in progress, or the position is unknown" {
  text = each("started aran 7", "", "needle broke")
  expect replay("{text}\n# restarted aran 7").facts() == replay(text).facts()
}
