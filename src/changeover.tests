// Changeovers, from the edit to the last machine, through the real main.
import io
import server/scenarios { main_host, remove_file, write_file }
import ./design { digest_of }
import ./mill {
  deny, edit_config, knit, knit_all, ledger_path, log, machines, once, program, report_of,
  save_design, saved_ledger, staged, start_log_afresh, ticket, with_mill, with_two_edits,
}

with scenarios

test "each machine changes over at the first garment that none has begun" {
  with_two_edits(() => {
    once()
    expect machines.all(machine => ticket(machine) == "aran revision 0 from 1 to 5")
    expect (staged("m1", 1), staged("m2", 1), staged("m3", 1)) == ("front 1", "back 1", none)
    expect (program("m1"), program("m2")) == ("front 0", "back 0")

    log("m1", "finished aran 5")
    log("m2", "finished aran 3")
    once()
    expect (program("m1"), ticket("m1")) == ("front 1", "aran revision 1 from 6")
    expect (program("m2"), ticket("m2")) == ("back 0", "aran revision 0 from 1 to 5")

    for machine in ["m2", "m3"] { knit_all(machine, 4, 5) }

    once()
    expect (program("m2"), program("m3")) == ("back 1", "sleeve 0")
    expect machines.all(m => ticket(m) == "aran revision 1 from 6" and staged(m, 1) is none)
  })
}

test "the report counts down the old panels, including those in progress" {
  with_two_edits(() => {
    start = "revision 1 starts at garment 6; old panels still needed:"
    expect report_of("once") == [
      "{start} 5 (front 2, back 2, sleeves 1)",
      "front on m1: knitting garment 5, on revision 0",
      "back on m2: knitting garment 3, on revision 0",
      "sleeves on m3: next is garment 4, on revision 0",
    ]

    log("m1", "finished aran 5")
    log("m2", "aborted aran 3")
    expect report_of("status")[0] == "{start} 4 (front 1, back 2, sleeves 1)"

    log("m3", "needle broke")
    expect report_of("status")[0] == "{start} at least 3 (front 1, back 2, sleeves unknown)"

    for machine in ["m2", "m3"] { knit(machine, 5) }
    expect report_of("status")[0] == "{start} 2 (front 1, back 1)"

    for machine in ["m1", "m2"] { knit(machine, 3) }
    expect report_of("once")[0] == "{start} 0"
  })
}

test "the largest garment numbers are counted exactly" {
  with_mill(() => {
    log("m1", "started aran 9223372036854775806")
    save_design("front", "front 1")
    expect report_of("once")[0].ends_with("still needed: 3 (front 1, back 1, sleeves 1)")

    // No log is long enough to start them all.
    saved = saved_ledger()
    write_file(ledger_path, saved.replace(`"first": 9223372036854775806`, `"first": 1`))
    expect report_of("once")[0]
      .contains("still needed: 27670116110564327418 (front 9223372036854775806, ")
    log("m1", "finished aran 9223372036854775806")
    once()
    expect ticket("m1") == "aran revision 1 from 9223372036854775807"
  })
}

test "no changeover is chosen while a position is unknown" {
  with_two_edits(() => {
    match each(0..4) {
      0 => remove_file("mill/machines/m3/log")
      1 => write_file("mill/machines/m3/log", "")
      2 => write_file("mill/machines/m3/log", "ready aran 4\nstarted ar")
      else => log("m3", "needle broke")
    }

    lines = report_of("once")
    expect lines.any(line => line.starts_with("sleeves on m3: position unknown"))
    expect lines.has("edits are waiting to become a revision: front, back")
    expect machines.all(m => ticket(m) == "aran revision 0 from 1" and staged(m, 1) is none)

    log("m3", "\nready aran 9")
    once()
    expect ticket("m1") == "aran revision 0 from 1 to 8"
  })
}

test "a changeover that's under way waits while a position is unknown" {
  with_two_edits(() => {
    once()
    log("m1", "finished aran 5")
    log("m3", "needle broke")
    expect report_of("once").has("front on m1: next is garment 6, waiting for revision 1")
    expect program("m1") == "front 0"

    log("m3", "ready aran 4")
    once()
    expect program("m1") == "front 1"
  })
}

test "a machine that says it's not finished keeps its program" {
  with_two_edits(() => {
    once()
    log("m1", "not finished aran 5")
    expect report_of("once").any(line => line.starts_with("front on m1: position unknown"))
    expect program("m1") == "front 0"
  })
}

test "a panel that's knitted again gets its garment's revision" {
  with_two_edits(() => {
    once()
    log("m1", "finished aran 5")
    once()
    log("m1", "ready aran 2")
    once()
    expect (program("m1"), ticket("m1")) == ("front 0", "aran revision 0 from 1 to 5")

    log("m1", "ready aran 6")
    once()
    expect (program("m1"), ticket("m1")) == ("front 1", "aran revision 1 from 6")
  })
}

test "what was begun is remembered when a log is started afresh" {
  with_mill(() => {
    knit("m1", 50)
    once()
    start_log_afresh("m1", "ready aran 17")
    save_design("back", "back 1")
    once()
    expect ticket("m2") == "aran revision 0 from 1 to 50"
  })
}

test "a revision that nobody has begun gives way to the next" {
  with_two_edits(() => {
    once()
    save_design("front", "front 2")
    once()
    expect staged("m2", 2) == "back 1"
    log("m1", "finished aran 5")
    once()
    expect (program("m1"), ticket("m1")) == ("front 2", "aran revision 2 from 6")
    expect staged("m1", 1) is none
  })
}

test "a staged program that's damaged or gone is staged again" {
  with_two_edits(() => {
    once()
    path = "mill/machines/m1/staged/revision-1"
    if each(true, false) { write_file(path, "fro") } else { remove_file(path) }
    save_design("front", "")
    log("m1", "finished aran 5")
    expect report_of("once").has("all edits held back: front.k is empty")
    expect program("m1") == "front 1"
  })
}

test "a copy that's damaged in the records never goes to a machine" {
  with_two_edits(() => {
    once()
    copy_path = "mill/records/aran/programs/{digest_of("front 1")}"
    write_file(copy_path, "fro")
    remove_file("mill/machines/m1/staged/revision-1")
    log("m1", "finished aran 5")
    expect report_of("once", 1)[0] == "error: {copy_path} is damaged"
    expect program("m1") == "front 0" and staged("m1", 1) is none and ticket("m1") is none

    write_file(copy_path, "front 1")
    once()
    expect (program("m1"), ticket("m1")) == ("front 1", "aran revision 1 from 6")
  })
}

test "a file that can't be used holds back the edits that were made with it" {
  with_two_edits(() => {
    path = "mill/designs/aran/front.k"
    match each(0..4) {
      0 => remove_file(path)
      1 => write_file(path, "")
      2 => write_file(path, ";;Match armhole")
      else => deny(path)
    }

    expect report_of("once").any(line => line.starts_with("all edits held back: front.k "))
    expect machines.all(machine => ticket(machine) == "aran revision 0 from 1")
  })
}

test "a wider armhole waits for its sleeve" {
  with_mill(() => {
    save_design("front", ";;Match armhole: 84")
    save_design("sleeve", ";;Match armhole: 84")
    once()
    save_design("front", ";;Match armhole: 90")
    expect report_of("once").has("held back: armhole is 90 in the front, but 84 in the sleeves")
    expect program("m1") == ";;Match armhole: 84"

    save_design("sleeve", ";;Match armhole: 90")
    once()
    expect program("m1") == ";;Match armhole: 90" and program("m3") == ";;Match armhole: 90"
  })
}

test "two panels that share a file are held back together" {
  with_mill(() => {
    edit_config("back.k", "sleeve.k")
    once()
    save_design("front", ";;Match cuff: 1")
    save_design("sleeve", ";;Match cuff: 2")
    once()
    expect machines.map(machine => program(machine) else "") == ["front 0", "sleeve 0", "sleeve 0"]
  })
}

test "edits that are tied by a new ;;Match go out together" {
  with_mill(() => {
    save_design("front", ";;Match armhole: 84")
    save_design("sleeve", ";;Match armhole: 84")
    once()
    save_design("front", ";;Match armhole: 90\n;;Match yoke: cabled")
    save_design("back", ";;Match yoke: cabled")
    lines = report_of("once")
    expect (program("m1"), program("m2")) == (";;Match armhole: 84", "back 0")
    expect lines.has("held back: yoke is cabled in the back, but not yet named in the front")

    save_design("sleeve", ";;Match armhole: 90")
    once()
    expect ["m1", "m2"].all(machine => program(machine)?.ends_with("yoke: cabled") == true)
  })
}

test "a folder that can't take its program stops the changeover, and not the knitting" {
  with_two_edits(() => {
    write_file("mill/machines/m2/staged", "a file in the way")
    expect report_of("once", 1)[0].starts_with("error: ")
    expect machines.all(machine => ticket(machine) == "aran revision 0 from 1")
  })
}

test "a machine that keeps its log locked has no known position" {
  with_two_edits(() => main_host().run_function(() => {
    _lock = io.lock("mill/machines/m2/log")
    expect report_of("once").any(line => line.starts_with("back on m2: position unknown"))
    expect machines.all(machine => ticket(machine) == "aran revision 0 from 1")
  }))
}

test "one style's unknown machine doesn't hold up another style" {
  with_mill(() => {
    polo = `{"name": "polo", "panels": [{"name": "front", "machine": "m9", "file": "front.k"}]}`
    aran = polo.replace("polo", "aran").replace("m9", "m1")
    write_file("mill/factory.json", "\{\"styles\": [{polo}, {aran}]}")
    save_design("front", "front 1")
    expect report_of("once")[0].starts_with("polo: front on m9: position unknown")
    expect program("m1") == "front 1"
  })
}

test "a machine that takes over a panel gets its garment's revision" {
  with_two_edits(() => {
    once()
    edit_config("m2", "m7")
    log("m7", "ready aran 3")
    once()
    expect (program("m7"), ticket("m7")) == ("back 0", "aran revision 0 from 1 to 5")
  })
}
