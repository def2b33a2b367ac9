// Machines that ignore their tickets.
import server/scenarios { write_file }
import ./mill {
  closed_path, knit, knit_again, knit_again_in, knit_all, log, once, program, report_of,
  save_design, start_log_afresh, ticket, with_mill,
}

with scenarios

// The front's program changes at garment 6.
fn with_front_at_changeover(scene: fn()) {
  with_mill(() => {
    knit_all("m1", 1, 5)
    once()
    log("m1", "ready aran 5\nstarted aran 5")
    save_design("front", "front 1")
    once()
    log("m1", "finished aran 5")
    scene()
  })
}

test "panels that overran the changeover are listed until they're knitted again" {
  with_front_at_changeover(() => {
    knit_all("m1", 6, 7)
    log("m1", "started aran 8\naborted aran 8\nstarted aran 8")
    listed: List<Text> = ["front: garments 6-8"]
    expect knit_again("status") == listed and knit_again("once") == listed
    expect program("m1") == "front 0" and ticket("m1") is none

    log("m1", "finished aran 8")
    expect knit_again("once") == listed and program("m1") == "front 1"

    for garment in [9, 7] { knit("m1", garment) }
    expect knit_again("once") == ["front: garments 6, 8"]
    for garment in [6, 8] { knit("m1", garment) }
    expect knit_again("once") == []
  })
}

test "an old panel that's knitted with the new program is listed" {
  with_front_at_changeover(() => {
    once()
    knit("m1", 2)
    expect knit_again("once") == ["front: garment 2"]
  })
}

test "a panel whose program didn't change is never wrong" {
  with_front_at_changeover(() => {
    knit_all("m2", 1, 9)
    expect knit_again("once") == []
  })
}

test "old entries in a log that's trimmed aren't taken for new ones" {
  with_front_at_changeover(() => {
    once()
    write_file("mill/machines/m1/log", "")
    knit_all("m1", 3, 7)
    expect knit_again("once") == []
  })
}

test "panels that are knitted again are audited in a log that was started afresh" {
  with_front_at_changeover(() => {
    knit("m1", 6)
    knit("m1", 7)
    expect knit_again("once") == ["front: garments 6-7"]

    start_log_afresh("m1", "ready aran 6")
    if each(true, false) {
      once()
      knit("m1", 6)
    } else {
      log("m1", "started aran 6")
    }

    expect knit_again("once") == ["front: garment 7"]
  })
}

test "an overrun isn't called whole because its log was garbled and then started afresh" {
  with_front_at_changeover(() => {
    for machine in ["m1", "m2", "m3"] { knit(machine, 6) }
    log("m1", "needle broke")
    expect knit_again("once") == []

    start_log_afresh("m1", "ready aran 6")
    expect knit_again("once") == ["front: garment 6"]
    expect report_of("garments").has("garment 6, revision 1: missing front")

    knit("m1", 6)
    expect knit_again("once") == [] and report_of("garments").has("garment 6, revision 1: whole")
  })
}

test "a scrapped garment isn't listed, until it's reopened" {
  with_front_at_changeover(() => {
    knit("m1", 6)
    listed: List<Text> = ["front: garment 6"]
    expect knit_again("once") == listed
    write_file(closed_path, "6\n")
    expect knit_again("once") == []
    write_file(closed_path, "")
    expect knit_again("once") == listed
  })
}

test "just the wrong panels of open garments are listed, whichever are closed" {
  with_front_at_changeover(() => {
    for garment in [6, 7, 8, 10] { knit("m1", garment) }
    once()
    is_closed = [6, 7, 8, 9, 10].map(garment => (garment, each(false, true)))
    write_file(closed_path, is_closed.filter(row => row.1).map(row => "{row.0}\n").join(""))
    open = is_closed.filter(row => not row.1 and row.0 != 9).map(row => row.0)
    noun = if open.size == 1 { "garment" } else { "garments" }
    ranges = open
      .map(garment => "{garment}")
      .join(", ")
      .replace("6, 7, 8", "6-8")
      .replace("6, 7", "6-7")
      .replace("7, 8", "7-8")
    line = "front: {noun} {ranges}"
    for command in ["status", "once"] {
      expect knit_again(command).first() == if open.is_empty() { none } else { some(line) }
    }
  })
}

test "a wrong panel in progress is listed, though its fresh log repeats the last start" {
  with_front_at_changeover(() => {
    start_log_afresh("m1", "ready aran 5\nstarted aran 5\nfinished aran 5")
    once()
    start_log_afresh("m1", "ready aran 5\nstarted aran 5")
    lines = report_of("once")
    expect lines.has("front on m1: knitting garment 5, but its program isn't revision 0's")
    expect knit_again_in(lines) == ["front: garment 5"]

    for machine in ["m2", "m3"] { knit(machine, 5) }
    log("m1", "finished aran 5")
    expect report_of("garments").has("garment 5, revision 0: missing front")
  })
}

test "a panel whose program is changed in progress stays listed, though it's changed back" {
  with_front_at_changeover(() => {
    log("m2", "started aran 1")
    once()
    listed: List<Text> = ["back: garment 1"]
    for source in ["tweaked", "back 0"] {
      write_file("mill/machines/m2/program", source)
      expect knit_again("once") == listed
    }

    log("m2", "finished aran 1")
    expect knit_again("once") == listed
    knit("m2", 1)
    expect knit_again("once") == []
  })
}
