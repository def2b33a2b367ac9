// Logs with notes and dates, through the real main.
import server/scenarios { read_file, start_command, wait, write_file }
import ./mill {
  drop_sleeves, edit_config, install, knit, log, machines, once, program, report_of, save_design,
  start_log_afresh, ticket, with_mill,
}

with scenarios

fn unknown(reason: Str) -> Text { "position unknown ({reason}), so changeovers wait" }

fn play_first_panels() {
  drop_sleeves()
  install("m1", "front", ";;Match armhole: 84\nfront\n")
  install("m2", "back", ";;Match armhole: 84\nback\n")
  start_log_afresh("m1", "2027-01-09 06:00:00 ready aran 1")
  start_log_afresh("m2", "# new needles\n06:00 ready aran 1\n#")
  expect report_of("once") == [
    "revision 0, which the machines came with, is the newest",
    "front on m1: next is garment 1, on revision 0",
    "back on m2: next is garment 1, on revision 0",
  ]

  log(
    "m1",
    """
      2027-01-09 06:01:00 started aran 1
      2027-01-09 06:09:30 # yarn break at needle 14
      2027-01-09 06:25:00 finished aran 1
      2027-01-09 06:26:00 started aran 2
      2027-01-09 06:46:00 finished aran 2 # cone 7
      # end of shift
      """,
  )
  log("m2", "06:05 started aran 1 # slow speed\n06:10 # tension checked")
  for file in ["front", "back"] { save_design(file, ";;Match armhole: 90\n{file}\n") }
  expect report_of("once") == [
    "revision 1 starts at garment 3; old panels still needed: 2 (back 2)",
    "front on m1: next is garment 3, on revision 1",
    "back on m2: knitting garment 1, on revision 0",
  ]
}

fn play_troubles() {
  log("m1", "spoiled aran 2 # hole near the hem")
  log("m2", "06:35 finished aran 1\n06:36 started aran 2\n06:40 aborted aran 2 # dropped stitch")
  expect report_of("garments") == [
    "garment 1, revision 0: whole",
    "garment 2, revision 0: missing front, back",
    "whole garments: 1 of 2",
  ]

  log("m2", "2027-01-09 06:50:00 +0100 started aran 2\n# all fine now")
  expect report_of("once") == [
    "revision 1 starts at garment 3; old panels still needed: at least 1 (front 1, back unknown)",
    "front on m1: next is garment 3, on revision 1",
    "back on m2: {unknown("line 9 of its log isn't an entry")}",
  ]

  edit_config("m2", "m9")
  log("m9", "2027-01-09 07:00:00 # takes over the back")
  log("m9", "2027-01-09 07:05:00 ready aran 2 # cleaned and oiled")
  expect report_of("once") == [
    "revision 1 starts at garment 3; old panels still needed: 2 (front 1, back 1)",
    "front on m1: next is garment 3, on revision 1",
    "back on m9: next is garment 2, on revision 0",
  ]
}

test "a shift with dates and notes, a bad line and a new machine" {
  with_mill(() => {
    play_first_panels()
    play_troubles()
  })
}

test "a log of notes is empty, and a line that's nearly a note or an entry is neither" {
  with_mill(() => {
    edit_config(
      `"sleeve.k"}`,
      `"sleeve.k"}, {"name": "collar", "machine": "m4", "file": "front.k"}`,
    )
    start_log_afresh("m1", "# oiled\n06:00 # needle 14 changed")
    log("m2", "# oiled\n#oiled")
    log("m3", "started aran 1\nfinished aran 1 OK")
    log("m4", "Sat 06:00 ready aran 1")
    expect report_of("status") == [
      "front on m1: {unknown("its log is empty")}",
      "back on m2: {unknown("line 3 of its log isn't an entry")}",
      "sleeves on m3: {unknown("line 3 of its log isn't an entry")}",
      "collar on m4: {unknown("line 1 of its log isn't an entry")}",
    ]
  })
}

test "a new machine is accepted with only notes in its log" {
  with_mill(() => {
    once()
    edit_config("m2", "m7")
    log("m7", "# oiled\n# finished aran 1")
    once()
    log("m7", "started aran 1")
    expect report_of("status")[2].starts_with("back on m7: knitting garment 1")
  })
}

// Writes a note with no newline, so that the log's next line joins it.
fn jot_unended(machine: Str, note: Str) {
  path = "mill/machines/{machine}/log"
  write_file(path, "{read_file(path) else panic("the machine has a log")}{note}")
}

test "a start that a note swallows keeps its program and its revision" {
  with_mill(() => {
    _watcher = start_command("watch mill --settle 500ms")
    wait(2s)
    jot_unended("m1", each("# ", "# yarn br", "ready aran 1 # cone 7"))
    log("m1", "{each("", "2027-01-09 06:01:00 ")}started aran 1")
    save_design("front", "front 1")
    wait(3s)
    expect program("m1") == "front 0" and ticket("m2") == "aran revision 0 from 1"
    expect report_of("status")[1] == "front on m1: {unknown("line 2 of its log isn't an entry")}"

    log("m1", "finished aran 1\nready aran 2")
    wait(3s)
    expect program("m1") == "front 1" and ticket("m2") == "aran revision 0 from 1 to 1"
  })
}

test "a reject that a note swallows is reported" {
  with_mill(() => {
    for machine in machines { knit(machine, 1) }
    once()
    jot_unended("m1", "# oiled")
    log("m1", "{each("", "06:15 ")}spoiled aran 1")
    expect report_of("garments")[1] == "front on m1: {unknown("line 4 of its log isn't an entry")}"
  })
}
