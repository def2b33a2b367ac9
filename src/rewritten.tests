// What `knit again` lists after a log is emptied, edited or put back, through the real main.
import server/scenarios { read_file, write_file }
import ./mill {
  allow_all, closed_path, deny, drop_sleeves, edit_config, install, knit, knit_again, knit_all, log,
  once, report_of, save_design, start_log_afresh, with_mill,
}
import ./old_ledger { drop_bookmarks }

with scenarios

const back_log = "mill/machines/m2/log"

// Revision 1 starts at garment 4. The back has knitted garment 1, and has revision 0's program.
fn with_back_behind(scene: fn()) {
  with_mill(() => {
    drop_sleeves()
    for (machine, file) in [("m1", "front"), ("m2", "back")] {
      install(machine, file, ";;Match armhole: 84\n{file}\n")
      save_design(file, ";;Match armhole: 90\n{file}\n")
    }

    knit_all("m1", 1, 3)
    knit("m2", 1)
    once()
    scene()
  })
}

fn back_lines() -> Text { read_file(back_log) else panic("the back has a log") }

test "putting old lines back changes no verdict" {
  with_back_behind(() => {
    knit("m1", 4)
    knit_all("m2", 2, 4)
    expect knit_again("once") == ["back: garment 4"]
    old_lines = back_lines()
    start_log_afresh("m2", "ready aran 5")
    once()
    write_file(back_log, old_lines + back_lines())
    expect knit_again("once") == ["back: garment 4"]
    expect report_of("garments")[..2]
      == ["garments 1-3, revision 0: whole", "garment 4, revision 1: missing back"]
  })
}

test "correcting a mistyped garment blames no good panel" {
  with_back_behind(() => {
    knit_all("m2", 2, 3)
    once()
    knit("m2", 4)
    lines = back_lines()
    log("m2", "started aran 1")
    expect knit_again("once") == ["back: garment 1"]
    write_file(back_log, "{lines}started aran 5\n")
    expect knit_again("once") == ["back: garment 1"]
  })
}

test "notes above earlier lines blame no good panel" {
  with_back_behind(() => {
    log("m2", "started aran 2\naborted aran 2\nstarted aran 2\naborted aran 2")
    knit_all("m2", 2, 3)
    once()
    write_file(back_log, "# oiled\n# new needles\n{back_lines()}")
    expect knit_again("once") == []
  })
}

test "a wrong panel is listed in a log that a round found empty" {
  with_back_behind(() => {
    knit_all("m2", 2, 3)
    once()
    write_file(back_log, each("", "# new shift\n"))
    once()
    log("m2", "ready aran 2")
    knit("m2", 2)
    expect knit_again("once") == ["back: garment 2"]
  })
}

fn overrun_under_a_note() {
  knit_all("m1", 4, 5)
  knit_all("m2", 2, 4)
  log("m2", "started aran 5\naborted aran 5")
  knit("m2", 5)
  write_file(back_log, "# new needles\n{back_lines()}")
  expect report_of("once") == [
    "revision 1 starts at garment 4; old panels still needed: 0",
    "front on m1: next is garment 6, on revision 1",
    "back on m2: next is garment 6, on revision 1",
    "knit again: the back had the wrong program for garments 4-5",
  ]
}

fn empty_logs_and_put_them_back() {
  old_lines = back_lines()
  write_file("mill/machines/m1/log", "")
  start_log_afresh("m2", "ready aran 6")
  write_file(closed_path, "5\n")
  expect knit_again("once") == ["back: garment 4"]

  log("m1", "ready aran 1")
  knit_all("m1", 1, 5)
  write_file(back_log, old_lines + back_lines())
  write_file(closed_path, "")
  expect report_of("garments") == [
    "garments 1-3, revision 0: whole",
    "garments 4-5, revision 1: missing back",
    "whole garments: 3 of 5",
  ]
}

fn knit_again_in_emptied_logs() {
  write_file("mill/machines/m1/log", "")
  start_log_afresh("m2", "# new shift")
  expect knit_again("once") == ["back: garments 4-5"]

  log("m1", "ready aran 2")
  knit("m1", 2)
  log("m2", "ready aran 4\nstarted aran 4\nfinished aran 4\nready aran 2")
  expect report_of("once") == [
    "revision 1 starts at garment 4; old panels still needed: 1 (front 1)",
    "front on m1: next is garment 3, on revision 0",
    "back on m2: next is garment 2, on revision 0",
    "knit again: the front had the wrong program for garment 2",
    "knit again: the back had the wrong program for garment 5",
  ]

  start_log_afresh("m1", "ready aran 2\nstarted aran 2")
  start_log_afresh("m2", "# new shift\nready aran 4\nstarted aran 4")
  expect report_of("once") == [
    "revision 1 starts at garment 4; old panels still needed: 1 (front 1)",
    "front on m1: knitting garment 2, on revision 0",
    "back on m2: knitting garment 4, but its program isn't revision 1's",
    "knit again: the back had the wrong program for garments 4-5",
  ]
}

test "a day of overruns in logs that get notes, are emptied and are put back" {
  with_back_behind(() => {
    overrun_under_a_note()
    empty_logs_and_put_them_back()
    knit_again_in_emptied_logs()
  })
}

test "an edit to earlier lines doesn't clear the panel in progress, but a new start does" {
  with_back_behind(() => {
    knit_all("m2", 2, 4)
    log("m2", "started aran 5")
    expect knit_again("once") == ["back: garments 4-5"]
    write_file("mill/machines/m2/program", ";;Match armhole: 90\nback\n")
    write_file(back_log, back_lines().trim_prefix("ready aran 1\n"))
    expect knit_again("once") == ["back: garments 4-5"]
    start_log_afresh("m2", "ready aran 5\nstarted aran 5")
    expect knit_again("once") == ["back: garment 4"]
  })
}

test "a note that lacks its newline changes no verdict on the entry that it follows" {
  with_back_behind(() => {
    knit_all("m2", 2, 3)
    once()
    write_file(back_log, "{back_lines().trim_end()} # cone 7")
    once()
    log("m2", "")
    expect knit_again("once") == []
  })
}

test "starts wait to be judged while the program can't be read" {
  with_back_behind(() => {
    knit_all("m2", 2, 4)
    deny("mill/machines/m2/program")
    once()
    allow_all()
    expect knit_again("once") == ["back: garment 4"]
  })
}

test "an earlier release's ledger carries on from where it had read, despite notes" {
  with_back_behind(() => {
    log("m2", "started aran 2\naborted aran 2\nstarted aran 2\naborted aran 2")
    knit_all("m2", 2, 4)
    expect knit_again("once") == ["back: garment 4"]
    drop_bookmarks(line: 8, first: 2, last: 4)
    write_file(back_log, "# oiled\n".repeat(each(0..5)) + back_lines())
    expect knit_again("status") == ["back: garment 4"]
    for garment in [4, 1] { knit("m2", garment) }
    expect knit_again("once") == ["back: garment 1"]
  })
}

test "an earlier release's ledger knows which starts in a rewritten log are old" {
  with_back_behind(() => {
    knit_all("m2", 2, 4)
    once()
    old_lines = back_lines()
    start_log_afresh("m2", "started aran 5\nfinished aran 5")
    once()
    drop_bookmarks(line: 1, first: 5, last: 5)
    write_file(back_log, old_lines + back_lines())
    expect knit_again("once") == ["back: garment 4"]
  })
}

test "a note changes no verdict, in whichever line a round catches the log being saved" {
  set_time_limit(120s)
  with_back_behind(() => {
    knit_all("m2", 2, 4)
    expect knit_again("once") == ["back: garment 4"]
    text = "# oiled\n{back_lines()}"
    size = each(1..text.size)
    if text[size - 1] == '\n' { return }  // That can't be told from a fresh log.
    for saved in [text[..each(0, 1)], text[..size], text[..text.size - 1], text] {
      write_file(back_log, saved)
      expect knit_again("once") == ["back: garment 4"]
    }
  })
}

test "a fresh log that a round catches in the middle of a line counts as read" {
  with_back_behind(() => {
    knit_all("m2", 2, 3)
    once()
    write_file(back_log, "ready aran 2\nstarted ar")
    once()
    log("m2", "an 2\nfinished aran 2")
    expect knit_again("once") == ["back: garment 2"]
  })
}

// Every machine has knitted garment 1 with revision 0, and has since changed over.
fn change_over_after_one_garment() {
  edit_config("sleeves", "sleeve")
  for (machine, file) in [("m1", "front"), ("m2", "back"), ("m3", "sleeve")] {
    install(machine, file, ";;Match armhole: 84\n{file}\n")
    save_design(file, ";;Match armhole: 90\n{file}\n")
    knit(machine, 1)
  }

  expect report_of("once") == [
    "revision 1 starts at garment 2; old panels still needed: 0",
    "front on m1: next is garment 2, on revision 1",
    "back on m2: next is garment 2, on revision 1",
    "sleeve on m3: next is garment 2, on revision 1",
  ]
}

fn catch_every_log_half_saved() {
  write_file("mill/machines/m1/log", "# oiled\nready aran 1\nstarted ar")
  write_file(back_log, "ready aran 1\nstarted aran 1\nfini")
  write_file("mill/machines/m3/log", "started aran 1\nfini")
  doubt = "position unknown (its log stops in the middle of a line), so changeovers wait"
  expect report_of("once") == [
    "revision 1 starts at garment 2; old panels still needed: at least 0 "
      + "(front unknown, back unknown, sleeve unknown)",
    "front on m1: {doubt}",
    "back on m2: {doubt}",
    "sleeve on m3: {doubt}",
  ]
}

// The sleeve's start wasn't in progress while its log was cut short, so it was never judged again.
fn empty_the_front_and_move_the_back() {
  edit_config("m2", "m7")
  for machine in ["m1", "m7"] { write_file("mill/machines/{machine}/log", "") }
  write_file("mill/machines/m7/program", "something else\n")
  start_log_afresh("m3", "started aran 1\nfinished aran 1")
  expect report_of("once") == [
    "revision 1 starts at garment 2; old panels still needed: at least 0 "
      + "(front unknown, back unknown)",
    "front on m1: position unknown (its log is empty), so changeovers wait",
    "back on m7: position unknown (its log is empty), so changeovers wait",
    "sleeve on m3: next is garment 2, on revision 1",
  ]
}

// The front's entries are its old ones. The back's are new, though its last machine had the same.
fn fill_both_logs() {
  log("m1", "# oiled")
  for machine in ["m1", "m7"] {
    log(machine, "ready aran 1")
    knit(machine, 1)
  }

  expect report_of("once") == [
    "revision 1 starts at garment 2; old panels still needed: 1 (back 1)",
    "front on m1: next is garment 2, on revision 1",
    "back on m7: next is garment 2, on revision 1",
    "sleeve on m3: next is garment 2, on revision 1",
    "knit again: the back had the wrong program for garment 1",
  ]
}

test "half-saved logs blame no old start, and hide none on a new machine" {
  with_mill(() => {
    change_over_after_one_garment()
    catch_every_log_half_saved()
    empty_the_front_and_move_the_back()
    fill_both_logs()

    write_file("mill/machines/m7/ticket", "aran revision 1 from 2 to 5\n")
    expect report_of("once", 1) == [
      "error: m7 has a ticket that ends at a changeover, which the ledger lacks",
      "front on m1: next is garment 2",
      "back on m7: next is garment 2",
      "sleeve on m3: next is garment 2",
    ]
  })
}
