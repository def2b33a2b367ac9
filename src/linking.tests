// The linking room's view of a troubled day, through the real main.
import server/scenarios { write_file }
import ./mill {
  closed_path, edit_config, install, knit, knit_all, log, report_of, save_design, start_log_afresh,
  with_mill,
}

with scenarios

const wrong_sleeve = "knit again: the sleeve had the wrong program for garment 5"

fn play_morning() {
  edit_config("sleeves", "sleeve")
  for (machine, file) in [("m1", "front"), ("m2", "back"), ("m3", "sleeve")] {
    install(machine, file, ";;Match armhole: 84\n{file} A\n")
    save_design(file, ";;Match armhole: 90\n{file} B\n")
  }

  knit_all("m1", 1, 4)
  log("m1", "ready aran 2\n06:15 spoiled aran 2")
  knit_all("m2", 1, 2)
  log("m2", "ready aran 4\nstarted aran 4\nspoiled aran 9")
  knit_all("m3", 1, 3)
  log("m3", "started aran 4\naborted aran 4")
  expect report_of("once") == [
    "revision 1 starts at garment 5; old panels still needed: 4 (front 1, back 2, sleeve 1)",
    "front on m1: next is garment 2, on revision 0",
    "back on m2: knitting garment 4, on revision 0",
    "sleeve on m3: next is garment 4, on revision 0",
  ]
  expect report_of("garments") == [
    "garment 1, revision 0: whole",
    "garment 2, revision 0: missing front",
    "garment 3, revision 0: missing back",
    "garment 4, revision 0: missing back, sleeve",
    "whole garments: 1 of 4",
  ]

  start_log_afresh("m1", "ready aran 2\nstarted aran 2\nfinished aran 2\nready aran 5")
  start_log_afresh("m2", "started aran 4\nfinished aran 4\nspoiled aran 1")
  knit_all("m3", 4, 5)
  expect report_of("once") == [
    "revision 1 starts at garment 5; old panels still needed: 2 (back 2)",
    "front on m1: next is garment 5, on revision 1",
    "back on m2: next is garment 5, on revision 1",
    "sleeve on m3: next is garment 6, on revision 1",
    wrong_sleeve,
  ]
}

fn play_afternoon() {
  knit_all("m1", 5, 7)
  log("m1", "started aran 8")
  knit("m2", 5)
  write_file(closed_path, "3\n\n900-1000000000000\n")
  expect report_of("garments") == [
    "garment 1, revision 0: missing back",
    "garment 2, revision 0: whole",
    "garment 4, revision 0: whole",
    "garment 5, revision 1: missing sleeve",
    "garments 6-7, revision 1: missing back, sleeve",
    "garment 8, revision 1: missing front, back, sleeve",
    "whole garments: 2 of 7",
  ]

  log("m2", "ready aran 1")
  write_file(closed_path, "3\n9-3\n")
  expect report_of("once", 1) == [
    "error: line 2 of closed/aran isn't a garment or a range",
    "revision 1 starts at garment 5; old panels still needed: 2 (back 2)",
    "front on m1: knitting garment 8, on revision 1",
    "back on m2: next is garment 1, on revision 0",
    "sleeve on m3: next is garment 6, on revision 1",
    wrong_sleeve,
  ]
}

fn play_evening() {
  edit_config("m3", "m4")
  knit("m4", 4)
  write_file(closed_path, "3\n")
  expect report_of("garments") == [
    "revision 1 starts at garment 5; old panels still needed: at least 1 (back 1, sleeve unknown)",
    "front on m1: knitting garment 8, on revision 1",
    "back on m2: next is garment 1, on revision 0",
    "sleeve on m4: position unknown (its log is from before it had this panel), "
      + "so changeovers wait",
    wrong_sleeve,
  ]

  edit_config(`"sleeve.k"}`, `"sleeve.k"}, {"name": "collar", "machine": "m5", "file": "collar.k"}`)
  save_design("collar", "collar A\n")
  start_log_afresh("m4", "ready aran 5")
  log("m5", "ready aran 9")
  expect report_of("once") == [
    "revision 2 starts at garment 9; old panels still needed: 9 (front 1, back 4, sleeve 4)",
    "front on m1: knitting garment 8, on revision 1",
    "back on m2: next is garment 1, on revision 0",
    "sleeve on m4: next is garment 5, on revision 1",
    "collar on m5: next is garment 9, on revision 2",
    wrong_sleeve,
  ]
}

test "a day of rejects, fresh logs, an overrun, closed garments and new machines" {
  with_mill(() => {
    play_morning()
    play_afternoon()
    play_evening()
  })
}
