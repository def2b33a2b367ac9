// Machines that ignore their tickets.
import server/scenarios { write_file }
import ./mill {
  closed_path, knit, knit_all, log, once, program, report_of, save_design, start_log_afresh, ticket,
  with_mill,
}

with scenarios

// The front's program changes at garment 6.
fn with_changeover(scene: fn()) {
  with_mill(() => {
    knit_all("m1", 1, 5)
    once()
    log("m1", "ready aran 5\nstarted aran 5")
    save_design("front", "front 1")
    once()
    log("m1", "finished aran 5")
    scene()
  })
}

fn mismatches(command: Str) -> List<Text> {
  report_of(command).filter(line => line.starts_with("knit again"))
}

test "panels that overran the changeover are listed until they're knitted again" {
  with_changeover(() => {
    knit_all("m1", 6, 7)
    log("m1", "started aran 8\naborted aran 8\nstarted aran 8")
    listed: List<Text> = ["knit again: the front had the wrong program for garments 6-8"]
    expect mismatches("status") == listed and mismatches("once") == listed
    expect program("m1") == "front 0" and ticket("m1") is none

    log("m1", "finished aran 8")
    expect mismatches("once") == listed and program("m1") == "front 1"

    for garment in [9, 7] { knit("m1", garment) }
    expect mismatches("once") == ["knit again: the front had the wrong program for garments 6, 8"]
    for garment in [6, 8] { knit("m1", garment) }
    expect mismatches("once") == []
  })
}

test "an old panel that's knitted with the new program is listed" {
  with_changeover(() => {
    once()
    knit("m1", 2)
    expect mismatches("once") == ["knit again: the front had the wrong program for garment 2"]
  })
}

test "a panel whose program didn't change is never wrong" {
  with_changeover(() => {
    knit_all("m2", 1, 9)
    expect mismatches("once") == []
  })
}

test "old entries in a log that's trimmed aren't taken for new ones" {
  with_changeover(() => {
    once()
    write_file("mill/machines/m1/log", "")
    knit_all("m1", 3, 7)
    expect mismatches("once") == []
  })
}

test "panels that are knitted again are audited in a log that was started afresh" {
  with_changeover(() => {
    knit("m1", 6)
    knit("m1", 7)
    expect mismatches("once") == ["knit again: the front had the wrong program for garments 6-7"]

    start_log_afresh("m1", "ready aran 6")
    if each(true, false) {
      once()
      knit("m1", 6)
    } else {
      log("m1", "started aran 6")
    }

    expect mismatches("once") == ["knit again: the front had the wrong program for garment 7"]
  })
}

test "an overrun isn't called whole because its log was garbled and then started afresh" {
  with_changeover(() => {
    for machine in ["m1", "m2", "m3"] { knit(machine, 6) }
    log("m1", "needle broke")
    expect mismatches("once") == []

    start_log_afresh("m1", "ready aran 6")
    expect mismatches("once") == ["knit again: the front had the wrong program for garment 6"]
    expect report_of("garments").has("garment 6, revision 1: missing front")

    knit("m1", 6)
    expect mismatches("once") == [] and report_of("garments").has("garment 6, revision 1: whole")
  })
}

test "a scrapped garment isn't listed, until it's reopened" {
  with_changeover(() => {
    knit("m1", 6)
    listed: List<Text> = ["knit again: the front had the wrong program for garment 6"]
    expect mismatches("once") == listed
    write_file(closed_path, "6\n")
    expect mismatches("once") == []
    write_file(closed_path, "")
    expect mismatches("once") == listed
  })
}

test "just the wrong panels of open garments are listed, whichever are closed" {
  with_changeover(() => {
    for garment in [6, 7, 8, 10] { knit("m1", garment) }
    once()
    is_closed = [6, 7, 8, 9, 10].map(garment => (garment, each(false, true)))
    write_file(closed_path, is_closed.filter(row => row.1).map(row => "{row.0}\n").join(""))
    open = is_closed.filter(row => not row.1 and row.0 != 9).map(row => row.0)
    noun = if open.size == 1 { "garment" } else { "garments" }
    ranges = open
      .map(garment => "{garment}")
      .join(", ")
      .replace("6, 7, 8", "6-8")
      .replace("6, 7", "6-7")
      .replace("7, 8", "7-8")
    line = "knit again: the front had the wrong program for {noun} {ranges}"
    for command in ["status", "once"] {
      expect mismatches(command).first() == if open.is_empty() { none } else { some(line) }
    }
  })
}

test "a wrong panel in progress is listed, though its fresh log repeats the last start" {
  with_changeover(() => {
    start_log_afresh("m1", "ready aran 5\nstarted aran 5\nfinished aran 5")
    once()
    start_log_afresh("m1", "ready aran 5\nstarted aran 5")
    lines = report_of("once")
    expect lines.has("front on m1: knitting garment 5, but its program isn't revision 0's")
    expect lines.has("knit again: the front had the wrong program for garment 5")

    for machine in ["m2", "m3"] { knit(machine, 5) }
    log("m1", "finished aran 5")
    expect report_of("garments").has("garment 5, revision 0: missing front")
  })
}

test "a panel whose program is changed in progress stays listed, though it's changed back" {
  with_changeover(() => {
    log("m2", "started aran 1")
    once()
    listed: List<Text> = ["knit again: the back had the wrong program for garment 1"]
    for source in ["tweaked", "back 0"] {
      write_file("mill/machines/m2/program", source)
      expect mismatches("once") == listed
    }

    log("m2", "finished aran 1")
    expect mismatches("once") == listed
    knit("m2", 1)
    expect mismatches("once") == []
  })
}
