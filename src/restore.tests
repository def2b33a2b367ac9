// Ledgers that are lost, or restored from a backup, through the real main.
import server/scenarios { read_file, remove_file, write_file }
import ./mill {
  knit, ledger_path, log, machines, once, program, report_of, save_design, ticket, with_mill,
}

with scenarios

// Revision 1 starts at garment 3 and revision 2 at 5. The front has knitted garment 5 and gone back
// to 1, so no ticket names revision 2. The scene is given a backup from revision 1.
fn with_backup(scene: fn(Str)) {
  with_mill(() => {
    knit("m1", 2)
    save_design("front", "front 1")
    once()
    backup = read_file(ledger_path) else panic("the first round saved a ledger")

    knit("m1", 4)
    for file in ["front", "back"] { save_design(file, "{file} 2") }
    once()
    knit("m1", 5)
    log("m1", "ready aran 1")
    once()
    scene(backup)
  })
}

fn remove_tickets() {
  for machine in machines { remove_file("mill/machines/{machine}/ticket") }
}

test "an old ledger is refused, though no ticket gives it away" {
  with_backup(backup => {
    if each(false, true) { remove_tickets() }
    tickets = machines.map(machine => ticket(machine))
    write_file(ledger_path, backup)
    expect report_of(each("once", "status"), 1) == [
      "error: m1's folder records revision 2, which the ledger lacks",
      "front on m1: next is garment 1",
      "back on m2: next is garment 1",
      "sleeves on m3: next is garment 1",
    ]
    expect machines.map(machine => ticket(machine)) == tickets and program("m1") == "front 0"
    expect read_file(ledger_path) == backup
  })
}
