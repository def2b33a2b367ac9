// These tests run the real main on a simulated machine.
import server/scenarios { CommandResult, read_file, remove_file, run_command, write_file }
import ./mill {
  allowed_revision, edit_config, install, ledger_path, log, machines, once, program, report_of,
  restore_config, save_design, start_log_afresh, ticket, with_mill,
}

with scenarios

test "status says where each machine is, and changes nothing" {
  with_mill(() => {
    log("m1", "started aran 4")
    log("m2", "started aran 2\nfinished aran 2")
    remove_file("mill/machines/m3/log")
    expect report_of("status") == [
      "front on m1: knitting garment 4",
      "back on m2: next is garment 3",
      "sleeves on m3: position unknown (mill/machines/m3/log: no such file or folder), "
        + "so changeovers wait",
    ]

    log("m3", "ready aran 1")
    _ = report_of("status")
    expect ticket("m1") is none and read_file(ledger_path) is none
  })
}

test "status says what's wrong with each machine and each design file" {
  with_mill(() => {
    edit_config("sleeves", "sleeve")
    log("m1", "started cable 1")
    start_log_afresh("m2", "started aran 2\nfinished aran 1")
    write_file("mill/machines/m3/newest", "aran revision two\n")
    remove_file("mill/designs/aran/front.k")
    save_design("back", "back\n;;Match armhole 90\n")
    expect report_of("status") == [
      "front on m1: position unknown (line 2 of its log is for another style), so changeovers wait",
      "back on m2: position unknown (line 2 of its log ends a panel that wasn't in progress), "
        + "so changeovers wait",
      "sleeve on m3: position unknown (its file newest doesn't give a style and a revision), "
        + "so changeovers wait",
      "all edits held back: front.k is missing",
      "all edits held back: back.k has a bad ;;Match on line 2",
    ]
  })
}

test "the programs that the machines came with are revision 0" {
  with_mill(() => {
    log("m1", "started aran 4")
    expect report_of("once") == [
      "revision 0, which the machines came with, is the newest",
      "front on m1: knitting garment 4, on revision 0",
      "back on m2: next is garment 1, on revision 0",
      "sleeves on m3: next is garment 1, on revision 0",
    ]
    expect machines.all(machine => ticket(machine) == "aran revision 0 from 1")
  })
}

test "a program that was changed at the machine is put back, but not during a panel" {
  with_mill(() => {
    once()
    log("m1", "started aran 1")
    once()
    write_file("mill/machines/m1/program", "tweaked")
    expect report_of("once")
      .has("front on m1: knitting garment 1, but its program isn't revision 0's")
    expect program("m1") == "tweaked" and ticket("m1") is none

    log("m1", "finished aran 1")
    once()
    expect program("m1") == "front 0" and ticket("m1") == "aran revision 0 from 1"
  })
}

test "a program that was changed at the machine loses its ticket while a position is unknown" {
  with_mill(() => {
    once()
    log(each("m1", "m3"), "needle broke")
    write_file("mill/machines/m1/program", "tweaked")
    once()
    expect program("m1") == "tweaked" and ticket("m1") is none
    expect ticket("m2") == "aran revision 0 from 1" and ticket("m3") == "aran revision 0 from 1"
  })
}

test "a program that was changed at the machine loses its ticket while its log is missing" {
  with_mill(() => {
    once()
    remove_file("mill/machines/m1/log")
    write_file("mill/machines/m1/program", "tweaked")
    once()
    expect ticket("m1") is none
  })
}

test "a machine that missed a changeover loses its ticket while a position is unknown" {
  with_mill(() => {
    once()
    edit_config("m2", "m7")
    log("m7", "ready aran 6")
    save_design("back", "back 1")
    once()

    restore_config()
    log("m3", "needle broke")
    once()
    expect allowed_revision("m2", 6) is none
  })
}

test "a program that came with another style's ticket isn't adopted" {
  with_mill(() => {
    log("m2", "ready aran 3")
    write_file("mill/machines/m1/ticket", "polo revision 4 from 9\n")
    expect report_of("once")
      .has("front on m1: next is garment 1, but revision 0 has no program for this panel")
    expect ticket("m1") is none
  })
}

test "any ticket keeps a program from being adopted, even one that names no style" {
  with_mill(() => {
    edit_config("sleeves", "sleeve")
    for (machine, file) in [("m1", "front"), ("m2", "back"), ("m3", "sleeve")] {
      install(machine, file, ";;Match armhole: 84\n{file}\n")
    }

    start_log_afresh("m3", "ready aran 3")
    write_file("mill/machines/m1/ticket", "hello\n")
    write_file("mill/machines/m2/ticket", "polo revision 4 from 9 to 12\n")
    expect report_of("once") == [
      "revision 1 starts at garment 3; old panels still needed: 0",
      "front on m1: next is garment 1, but revision 0 has no program for this panel",
      "back on m2: next is garment 1, but revision 0 has no program for this panel",
      "sleeve on m3: next is garment 3, on revision 1",
    ]
  })
}

test "a factory.json that's missing or wrong is refused" {
  with_mill(() => {
    expect run_command("status nowhere") == CommandResult {
      exit_code: 2,
      stderr: "sweater: nowhere/factory.json: no such file or folder\n",
    }

    write_file("mill/factory.json", `{"styles": [], "stiles": []}`)
    outcome = run_command("status mill")
    expect outcome.exit_code == 2 and outcome.stderr.contains("stiles")
  })
}

test "a factory.json that gives a machine two panels is refused" {
  with_mill(() => {
    edit_config("m3", "m1")
    expect run_command("once mill") == CommandResult {
      exit_code: 2,
      stderr: "sweater: factory.json: machine m1 is listed twice\n",
    }
  })
}
