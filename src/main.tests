// These tests run the real main on a simulated machine.
import server/scenarios { CommandResult, read_file, remove_file, run_command, write_file }
import ./mill {
  allowed_revision, log, machines, once, program, report_of, save_design, ticket, with_mill,
}

with scenarios

test "status says where each machine is, and changes nothing" {
  with_mill(() => {
    log("m1", "started aran 4")
    log("m2", "started aran 2\nfinished aran 2")
    remove_file("mill/machines/m3/log")
    expect report_of("status") == [
      "front on m1: knitting garment 4",
      "back on m2: next is garment 3",
      "sleeves on m3: position unknown (mill/machines/m3/log: no such file or folder), "
        + "so changeovers wait",
    ]

    log("m3", "ready aran 1")
    _ = report_of("status")
    expect ticket("m1") is none and read_file("mill/records/aran/ledger.json") is none
  })
}

test "the programs that the machines came with are revision 0" {
  with_mill(() => {
    log("m1", "started aran 4")
    expect report_of("once") == [
      "revision 0, which the machines came with, is the newest",
      "front on m1: knitting garment 4, on revision 0",
      "back on m2: next is garment 1, on revision 0",
      "sleeves on m3: next is garment 1, on revision 0",
    ]
    expect machines.all(machine => ticket(machine) == "aran revision 0 from 1")
  })
}

test "a program that was changed at the machine is put back, but not during a panel" {
  with_mill(() => {
    once()
    log("m1", "started aran 1")
    once()
    write_file("mill/machines/m1/program", "tweaked")
    expect report_of("once")
      .has("front on m1: knitting garment 1, but its program isn't revision 0's")
    expect program("m1") == "tweaked" and ticket("m1") is none

    log("m1", "finished aran 1")
    once()
    expect program("m1") == "front 0" and ticket("m1") == "aran revision 0 from 1"
  })
}

test "a program that was changed at the machine loses its ticket while a position is unknown" {
  with_mill(() => {
    once()
    log(each("m1", "m3"), "needle broke")
    write_file("mill/machines/m1/program", "tweaked")
    once()
    expect program("m1") == "tweaked" and ticket("m1") is none
    expect ticket("m2") == "aran revision 0 from 1" and ticket("m3") == "aran revision 0 from 1"
  })
}

test "a program that was changed at the machine loses its ticket while its log is missing" {
  with_mill(() => {
    once()
    remove_file("mill/machines/m1/log")
    write_file("mill/machines/m1/program", "tweaked")
    once()
    expect ticket("m1") is none
  })
}

test "a machine that missed a changeover loses its ticket while a position is unknown" {
  with_mill(() => {
    once()
    config = read_file("mill/factory.json") else panic("the mill has one")
    write_file("mill/factory.json", config.replace("m2", "m7"))
    log("m7", "ready aran 6")
    save_design("back", "back 1")
    once()

    write_file("mill/factory.json", config)
    log("m3", "needle broke")
    once()
    expect allowed_revision("m2", 6) is none
  })
}

test "a program that came with another style's ticket isn't adopted" {
  with_mill(() => {
    log("m2", "ready aran 3")
    write_file("mill/machines/m1/ticket", "polo revision 4 from 9\n")
    expect report_of("once")
      .has("front on m1: next is garment 1, but revision 0 has no program for this panel")
    expect ticket("m1") is none
  })
}

test "a ledger that's lost or damaged stops deliveries" {
  with_mill(() => {
    once()
    remove_file("mill/records/aran/ledger.json")
    expect report_of("once", 1)[0]
      == "error: m1 has a ticket for revision 0, which the ledger lacks"

    write_file("mill/records/aran/ledger.json", "[")
    expect report_of(each("once", "status"), 1)[0].contains("ledger.json is damaged")
    expect read_file("mill/records/aran/ledger.json") == "["
  })
}

test "a factory.json that's missing or wrong is refused" {
  with_mill(() => {
    expect run_command("status nowhere") == CommandResult {
      exit_code: 2,
      stderr: "sweater: nowhere/factory.json: no such file or folder\n",
    }

    write_file("mill/factory.json", `{"styles": [], "stiles": []}`)
    outcome = run_command("status mill")
    expect outcome.exit_code == 2 and outcome.stderr.contains("stiles")
  })
}
