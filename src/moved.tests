// A machine that factory.json moves to another style, through the real main.
import server/scenarios { power_loss, remove_file, run_command, write_file }
import ./mill {
  allow_all, deny, edit_config, log, once, replace_with_folder, report_of, start_log_afresh, ticket,
  with_mill,
}

with scenarios

const no_program =
  "cable: body on m1: next is garment 1, but revision 0 has no program for this panel"

// The front goes to m5, and m1 to cable, which has no ledger yet.
fn with_m1_moved(scene: fn()) {
  with_mill(() => {
    once()
    edit_config("m1", "m5")
    edit_config(
      "]}]}",
      `]}, {"name": "cable", "panels": [{"name": "body", "machine": "m1", "file": "body.k"}]}]}`,
    )
    log("m5", "ready aran 1")
    write_file("mill/designs/cable/body.k", "")
    scene()
  })
}

test "a moved machine loses its ticket at once, and its program isn't the new style's" {
  with_m1_moved(() => {
    expect report_of("status").any(line => line.starts_with("cable: body on m1: position unknown"))
    expect ticket("m1") == "aran revision 0 from 1"
    once()
    expect ticket("m1") is none

    start_log_afresh("m1", "ready cable 1")
    expect report_of("once").has(no_program) and ticket("m1") is none
  })
}

test "a program that came with another style's newest isn't adopted" {
  with_m1_moved(() => {
    remove_file("mill/machines/m1/ticket")
    start_log_afresh("m1", "ready cable 1")
    expect report_of("once").filter(line => line.starts_with("cable")) == [
      "cable: revision 0, which the machines came with, is the newest",
      no_program,
      "cable: all edits held back: body.k is empty",
    ]
  })
}

const cable_ledger = "mill/records/cable/ledger.json"

type Obstacle = no_ledger | damaged_ledger | no_log | bad_program | denied_log | denied_ticket

test "whatever is in its way, a round withdraws another style's ticket or reports an error" {
  with_m1_moved(() => {
    if each(false, true) { remove_file("mill/machines/m1/newest") }
    obstacle = each(Obstacle.all)
    match obstacle {
      :no_ledger => {}
      :damaged_ledger => write_file(cable_ledger, "[")
      :no_log => remove_file("mill/machines/m1/log")
      :bad_program => replace_with_folder("mill/machines/m1/program")
      :denied_log => deny("mill/machines/m1/log")
      :denied_ticket => deny("mill/machines/m1/ticket")
    }

    _ = report_of("once", if obstacle is :damaged_ledger | :denied_ticket { 1 } else { 0 })
    allow_all()
    expect (ticket("m1") is none) == (obstacle is not :denied_ticket)

    if obstacle is :bad_program { return }
    if obstacle is :damaged_ledger { remove_file(cable_ledger) }
    start_log_afresh("m1", "ready cable 1")
    expect report_of("once").has(no_program)
  })
}

test "whatever fails, a moved machine's program never becomes the new style's" {
  set_time_limit(120s)
  with_m1_moved(() => {
    remove_file("mill/machines/m1/newest")
    outcome = simulate(() => run_command("once mill"))
    if outcome.exit_code == 0 { expect ticket("m1") is none }
    power_loss()
    start_log_afresh("m1", "ready cable 1")
    expect report_of("once").has(no_program) and ticket("m1") is none
  })
}

test "a ticket isn't withdrawn without a trace because a missing newest couldn't be read" {
  with_m1_moved(() => {
    remove_file("mill/machines/m1/newest")
    deny("mill/machines/m1/newest")
    _ = report_of("once", 1)
    allow_all()
    start_log_afresh("m1", "ready cable 1")
    expect report_of("once").has(no_program) and ticket("m1") is none
  })
}
