// Ledgers that are lost, or restored from a backup, through the real main.
import file_details
import server/scenarios { main_host, read_file, remove_file, start_command, wait, write_file }
import ./mill {
  drop_sleeves, edit_config, install, knit, knit_all, ledger_path, log, machines, newest, once,
  program, replace_with_folder, report_of, save_design, saved_ledger, start_log_afresh, ticket,
  with_mill, with_two_edits,
}

with scenarios

test "a ledger that's lost or damaged stops deliveries" {
  with_mill(() => {
    once()
    remove_file(ledger_path)
    expect report_of("once", 1)[0]
      == "error: m1 has a ticket for revision 0, which the ledger lacks"

    write_file(ledger_path, "[")
    expect report_of(each("once", "status"), 1)[0].contains("ledger.json is damaged")
    expect read_file(ledger_path) == "["
  })
}

test "a ticket gives away a lost ledger, even if no log can be read" {
  with_mill(() => {
    once()
    for machine in machines { remove_file("mill/machines/{machine}/log") }
    remove_file(ledger_path)
    expect report_of("once", 1)[0]
      == "error: m1 has a ticket for revision 0, which the ledger lacks"
  })
}

test "a ledger that's restored from before the newest revision stops deliveries" {
  with_two_edits(() => {
    backup = saved_ledger()
    once()
    log("m1", "finished aran 5")
    once()
    log("m1", "started aran 6\nfinished aran 6")

    // A machine that goes back leaves no ticket that names revision 1, though garment 6 has it.
    has_gone_back = each(false, true)
    if has_gone_back { log("m1", "ready aran 2") }
    once()
    tickets = machines.map(machine => ticket(machine))
    write_file(ledger_path, backup)
    expect report_of("once", 1)[0]
      == if has_gone_back {
        "error: m1 has a ticket that ends at a changeover, which the ledger lacks"
      } else {
        "error: m1 has a ticket for revision 1, which the ledger lacks"
      }

    expect machines.map(machine => ticket(machine)) == tickets and read_file(ledger_path) == backup
  })
}

// Revision 1 starts at garment 3 and revision 2 at 5. The front has knitted garment 5 and gone back
// to 1, so no ticket names revision 2. The scene is given a backup from revision 1.
fn with_backup(scene: fn(Str)) {
  with_mill(() => {
    knit("m1", 2)
    save_design("front", "front 1")
    once()
    backup = saved_ledger()

    knit("m1", 4)
    for file in ["front", "back"] { save_design(file, "{file} 2") }
    once()
    knit("m1", 5)
    log("m1", "ready aran 1")
    once()
    scene(backup)
  })
}

fn remove_tickets() {
  for machine in machines { remove_file("mill/machines/{machine}/ticket") }
}

test "an old ledger is refused, though no ticket gives it away" {
  with_backup(backup => {
    if each(false, true) { remove_tickets() }
    tickets = machines.map(machine => ticket(machine))
    write_file(ledger_path, backup)
    expect report_of(each("once", "status"), 1) == [
      "error: m1's folder records revision 2, which the ledger lacks",
      "front on m1: next is garment 1",
      "back on m2: next is garment 1",
      "sleeves on m3: next is garment 1",
    ]
    expect machines.map(machine => ticket(machine)) == tickets and program("m1") == "front 0"
    expect read_file(ledger_path) == backup
    expect machines.all(machine => newest(machine) == "aran revision 2\n")
  })
}

// The machines came with armholes of 84, and the design has 90.
fn with_two_panels(scene: fn()) {
  with_mill(() => {
    drop_sleeves()
    for (machine, file) in [("m1", "front"), ("m2", "back")] {
      install(machine, file, ";;Match armhole: 84\n{file} A\n")
      save_design(file, ";;Match armhole: 90\n{file} B\n")
    }

    scene()
  })
}

test "a backup is refused by folders that were first another style's, or had no newest" {
  with_two_panels(() => {
    knit_all("m1", 1, 2)
    write_file("mill/machines/m2/newest", "cable revision 7\n")
    expect report_of("once") == [
      "revision 1 starts at garment 3; old panels still needed: 2 (back 2)",
      "front on m1: next is garment 3, on revision 1",
      "back on m2: next is garment 1, but revision 0 has no program for this panel",
    ]

    backup = saved_ledger()
    for file in ["front", "back"] { save_design(file, ";;Match armhole: 96\n{file} C\n") }
    knit_all("m1", 3, 4)
    log("m1", "ready aran 1")
    expect report_of("once") == [
      "revision 2 starts at garment 5; old panels still needed: 4 (back 4)",
      "front on m1: next is garment 1, on revision 0",
      "back on m2: next is garment 1, but revision 0 has no program for this panel",
    ]

    write_file(ledger_path, backup)
    expect report_of("once", 1) == [
      "error: m1's folder records revision 2, which the ledger lacks",
      "front on m1: next is garment 1",
      "back on m2: next is garment 1",
    ]
  })
}

test "status reports a lost ledger in the middle of a changeover" {
  with_two_panels(() => {
    install("m1", "front", ";;Match armhole: 90\nfront B\n")
    knit_all("m1", 1, 3)
    write_file("mill/machines/m2/newest", "aran revision 1\n")
    expect report_of("status", 1) == [
      "error: m2's folder records revision 1, which the ledger lacks",
      "front on m1: next is garment 4",
      "back on m2: next is garment 1",
    ]
  })
}

test "watch refuses an old ledger, until the newest is restored" {
  with_backup(backup => {
    latest = saved_ledger()
    write_file(ledger_path, backup)
    log("m2", "ready aran 5")
    watcher = start_command("watch mill --settle 1s")
    wait(5s)
    expect watcher.stdout()
      .contains(" aran: error: m1's folder records revision 2, which the ledger lacks\n")
    expect program("m2") == "back 0"

    write_file(ledger_path, latest)
    wait(5s)
    expect (program("m2"), ticket("m2")) == ("back 2", "aran revision 2 from 5")
  })
}

test "the first folder that gives a ledger away is named, whatever else can't be read there" {
  with_backup(backup => {
    write_file(ledger_path, backup)
    remove_file("mill/machines/m1/newest")
    write_file("mill/machines/m3/newest", "aran revision 3\n")
    replace_with_folder("mill/machines/m2/{each("staged/x", "log", "ticket", "program")}")
    expect report_of("once", 1)[0]
      == "error: m2's folder records revision 2, which the ledger lacks"
    expect newest("m1") is none
  })
}

test "a later machine's ticket is reported before an earlier machine's newest" {
  with_backup(backup => {
    log("m3", "ready aran 5")
    once()
    write_file(ledger_path, backup)
    expect report_of("once", 1).filter(line => line.starts_with("error"))
      == ["error: m3 has a ticket for revision 2, which the ledger lacks"]
  })
}

test "no ledger is begun while a folder records a revision" {
  with_mill(() => {
    number = each(0, 1)
    write_file("mill/machines/m2/newest", "aran revision {number}\n")
    expect report_of(each("once", "status"), 1)[0]
      == "error: m2's folder records revision {number}, which the ledger lacks"
    expect read_file(ledger_path) is none and machines.all(machine => ticket(machine) is none)
  })
}

test "a newest that's missing, behind or another style's is written afresh, but not by status" {
  with_backup(_ => {
    was: Text? = each(none, some("aran revision 1\n"), some("cable revision 7\n"))
    path = "mill/machines/m2/newest"
    if was is some(text) { write_file(path, text) } else { remove_file(path) }
    match each(0..4) {
      0 => {}
      1 => log("m1", "needle broke")
      2 => log("m2", "needle broke")
      else => remove_file("mill/machines/m2/log")
    }

    lines = report_of("status")
    expect newest("m2") == was
    expect report_of("once") == lines and newest("m2") == "aran revision 2\n"
    expect ticket("m2") == "aran revision 0 from 1 to 2"
  })
}

test "a newest that can't be read or understood is left, and makes its position unknown" {
  with_backup(_ => {
    path = "mill/machines/m2/newest"
    was: Text? = each(none, some(""), some("aran revision two\n"))
    if was is some(text) { write_file(path, text) } else { replace_with_folder(path) }
    log("m1", "ready aran 5")
    save_design("back", "back 3")
    why = if was is none {
      "{path}: it's a folder"
    } else {
      "its file newest doesn't give a style and a revision"
    }

    expect report_of("once").has("back on m2: position unknown ({why}), so changeovers wait")
    expect newest("m2") == was and newest("m1") == "aran revision 2\n"
    expect program("m1") == "front 0" and ticket("m2") == "aran revision 0 from 1 to 2"
  })
}

fn set_mode(path: Path, mode: Int) {
  main_host().run_function(() => file_details.chmod(path, mode))
}

test "a machine gets no ticket until its newest can be written, and the others go on" {
  with_mill(() => {
    once()
    set_mode("mill/machines/m2/newest", 0o444)
    save_design("back", "back 1")
    expect report_of("once", 1)[0].starts_with("error: \"mill/machines/m2/newest\": ")
    expect (program("m2"), ticket("m2")) == ("back 0", none)
    expect ticket("m1") == "aran revision 1 from 1" and ticket("m3") == "aran revision 1 from 1"

    set_mode("mill/machines/m2/newest", 0o644)
    once()
    expect (program("m2"), ticket("m2")) == ("back 1", "aran revision 1 from 1")
  })
}

test "a newest that can't be written leaves a right ticket, and not a wrong one" {
  with_backup(_ => {
    write_file("mill/machines/m2/newest", "aran revision 1\n")
    set_mode("mill/machines/m2/newest", 0o444)
    _ = report_of("once", 1)
    expect ticket("m2") == "aran revision 0 from 1 to 2"

    write_file("mill/machines/m2/program", "tweaked")
    _ = report_of("once", 1)
    expect ticket("m2") is none
  })
}

test "a machine whose folder is missing is no error" {
  with_backup(_ => {
    edit_config("m2", "m7")
    expect report_of("once").any(line => line.starts_with("back on m7: position unknown"))
    expect newest("m7") is none
  })
}

test "a backup forgets the panels of logs that have gone, and is mended as README.md says" {
  with_mill(() => {
    for machine in machines { knit(machine, 1) }
    once()
    backup = saved_ledger()
    for machine in machines { knit(machine, 2) }
    log("m2", "spoiled aran 1")
    once()
    listed = report_of("garments")

    write_file(ledger_path, backup)
    expect report_of("garments") == listed
    for machine in machines { start_log_afresh(machine, "ready aran 1") }
    expect report_of("garments") == ["garment 1, revision 0: whole", "whole garments: 1 of 1"]

    mended = backup.replace(`"begun": 1`, `"begun": 2`).replace(`"last": 1`, `"last": 2`)
    write_file(ledger_path, mended)
    log("m2", "spoiled aran 1")
    expect report_of("garments") == listed
    save_design("front", "front 1")
    expect report_of("once")[0].starts_with("revision 1 starts at garment 3;")
  })
}

test "a style's records are started afresh as README.md says" {
  with_backup(_ => {
    remove_file(ledger_path)
    remove_tickets()
    for machine in machines {
      remove_file("mill/machines/{machine}/newest")
      log(machine, "ready aran 6")
    }

    expect report_of("once")[0].starts_with("revision 1 starts at garment 6;")
    expect (program("m2"), ticket("m2")) == ("back 2", "aran revision 1 from 6")
    expect machines.all(machine => newest(machine) == "aran revision 1\n")
  })
}
