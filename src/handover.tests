// Panels that factory.json gives another machine, through the real main.
import io
import server/scenarios { main_host, remove_file, start_command, wait, write_file }
import ./mill {
  edit_config, knit, knit_all, log, machines, once, program, report_of, restore_config, save_design,
  start_log_afresh, still_needed, ticket, with_mill,
}

with scenarios

const doubt = "position unknown (its log is from before it had this panel), so changeovers wait"

const as_before: List<Text> = [
  "garment 1, revision 0: whole",
  "garment 2, revision 0: missing back",
  "whole garments: 1 of 2",
]

// Only garment 2's back is missing, and revision 1 starts at garment 3.
fn with_back_missing(scene: fn()) {
  with_mill(() => {
    for machine in machines { knit(machine, 1) }
    for machine in ["m1", "m3"] { knit(machine, 2) }
    save_design("front", "front 1")
    once()
    scene()
  })
}

fn with_back_on_m7(scene: fn()) {
  with_back_missing(() => {
    edit_config("m2", "m7")
    scene()
  })
}

test "a new machine's old log is neither credited nor blamed" {
  with_back_on_m7(() => {
    write_file("mill/machines/m7/program", "something else")
    old_log =
      each("started aran 2\nfinished aran 2", "started aran 1", "spoiled aran 1", "aborted aran 1")
    log("m7", "{old_log}\n{each("ready aran 2", "needle broke")}")
    for command in ["garments", "once", "once"] {
      expect report_of(command) == [
        "revision 1 starts at garment 3; old panels still needed: at least 0 (back unknown)",
        "front on m1: next is garment 3, on revision 1",
        "back on m7: {doubt}",
        "sleeves on m3: next is garment 3, on revision 1",
      ]
    }

    expect program("m7") == "something else" and ticket("m7") is none
    start_log_afresh("m7", "ready aran 2")
    once()
    expect report_of("garments") == as_before and program("m7") == "back 0"
    knit("m7", 2)
    expect still_needed("once") == "0"
  })
}

test "a watcher forgets what a new machine's old log said, but for the garments it opened" {
  with_back_on_m7(() => {
    log("m7", "spoiled aran 1")
    knit_all("m7", 2, 3)
    _watcher = start_command("watch mill")
    wait(2s)
    start_log_afresh("m7", "ready aran 2")
    wait(5s)
    expect report_of("garments") == [
      "garment 1, revision 0: whole",
      "garment 2, revision 0: missing back",
      "garment 3, revision 1: missing front, back, sleeves",
      "whole garments: 1 of 3",
    ]
  })
}

test "a new machine is accepted by a round that reads all of its log and finds no panel" {
  with_back_on_m7(() => {
    (text, is_accepted): (Text?, Bool) = each(
      (some(""), true),
      (some("started polo 2\nneedle broke\nready aran 2\n"), true),
      (some("ready aran 2\nstarted ar"), false),
      (none, false),
    )
    if text is some(lines) { write_file("mill/machines/m7/log", lines) }
    once()
    start_log_afresh("m7", "started aran 2")
    expect report_of("once").has("back on m7: {doubt}") != is_accepted
  })
}

test "status accepts no machine for good" {
  with_back_on_m7(() => {
    log("m7", "ready aran 2")
    expect report_of("garments") == as_before
    knit("m7", 2)
    expect report_of("once").has("back on m7: {doubt}")
  })
}

test "all of a new machine's starts are audited, and the old machine's stay listed" {
  with_back_missing(() => {
    knit("m1", 1)
    once()
    edit_config("m1", "m7")
    write_file("mill/machines/m7/log", "")
    once()
    for garment in [2, 4] { knit("m7", garment) }
    expect report_of("once").last()
      == "knit again: the front had the wrong program for garments 1-2, 4"
  })
}

test "two machines that trade panels are both in doubt" {
  with_back_missing(() => {
    for (was, now) in [("m1", "m0"), ("m2", "m1"), ("m0", "m2")] { edit_config(was, now) }
    expect report_of("once")[1..3] == ["front on m2: {doubt}", "back on m1: {doubt}"]
    for machine in ["m1", "m2"] { start_log_afresh(machine, "ready aran 3") }
    once()
    expect report_of("garments") == as_before and program("m2") == "front 1"
  })
}

test "a machine gets its panel back with its log if nothing was accepted meanwhile" {
  with_back_on_m7(() => {
    once()
    restore_config()
    expect still_needed("once") == "1 (back 1)"
  })
}

test "a machine that has had another panel meanwhile is in doubt when it gets its own back" {
  with_back_on_m7(() => {
    edit_config("m3", "m2")
    start_log_afresh("m2", "ready aran 2")
    once()
    knit("m2", 2)
    once()
    restore_config()
    expect report_of("once").has("back on m2: {doubt}")
  })
}

test "garments doesn't credit an old log that goes, and is accepted, while it's being read" {
  with_back_on_m7(() => main_host().run_function(() => {
    knit("m7", 2)
    lock = io.lock("mill/machines/m3/log")
    listing = start_command("garments mill")
    wait(120ms)
    listing.signal(:stop)
    _ = take lock
    remove_file("mill/machines/m7/log")
    log("m7", "ready aran 2")
    once()
    listing.signal(:cont)
    expect listing.wait_for_exit(5s) == 0 and listing.stdout().contains("back on m7: {doubt}")
  }))
}
