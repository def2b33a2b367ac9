// A machine that factory.json moves to another style, through the real main.
import server/scenarios { remove_file, write_file }
import ./mill { edit_config, log, once, report_of, start_log_afresh, ticket, with_mill }

with scenarios

const no_program =
  "cable: body on m1: next is garment 1, but revision 0 has no program for this panel"

// The front goes to m5, and m1 to cable, which has no ledger yet.
fn with_m1_moved(scene: fn()) {
  with_mill(() => {
    once()
    edit_config("m1", "m5")
    edit_config(
      "]}]}",
      `]}, {"name": "cable", "panels": [{"name": "body", "machine": "m1", "file": "body.k"}]}]}`,
    )
    log("m5", "ready aran 1")
    write_file("mill/designs/cable/body.k", "")
    scene()
  })
}

test "a moved machine loses its ticket at once, and its program isn't the new style's" {
  with_m1_moved(() => {
    expect report_of("status").any(line => line.starts_with("cable: body on m1: position unknown"))
    expect ticket("m1") == "aran revision 0 from 1"
    once()
    expect ticket("m1") is none

    start_log_afresh("m1", "ready cable 1")
    expect report_of("once").has(no_program) and ticket("m1") is none
  })
}

test "a program that came with another style's newest isn't adopted" {
  with_m1_moved(() => {
    remove_file("mill/machines/m1/ticket")
    start_log_afresh("m1", "ready cable 1")
    expect report_of("once").filter(line => line.starts_with("cable")) == [
      "cable: revision 0, which the machines came with, is the newest",
      no_program,
      "cable: all edits held back: body.k is empty",
    ]
  })
}
