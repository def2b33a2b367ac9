// The panels that exist and those that are missing, through the real main.
import server/scenarios { read_file, remove_file, start_command, wait, write_file }
import ./mill {
  closed_path, drop_sleeves, install, knit, knit_all, ledger_path, log, machines, once, report_of,
  restore_config, save_design, saved_ledger, start_log_afresh, still_needed, with_mill,
}
import ./old_ledger { drop_panel_records }

with scenarios

// Garments 1 to 3 are whole, and the front has a new program from garment 4.
fn with_three_whole(scene: fn()) {
  with_mill(() => {
    for machine in machines { knit_all(machine, 1, 3) }

    save_design("front", "front 1")
    expect still_needed("once") == "0"
    scene()
  })
}

test "a spoiled panel is needed until it's finished again, wherever its machine is" {
  with_three_whole(() => {
    log("m1", "spoiled aran 2")
    expect still_needed("once") == "1 (front 1)"
    log("m1", "ready aran 2")
    expect still_needed("once") == "1 (front 1)"
    knit("m1", 2)
    expect still_needed("once") == "0"
    log("m1", "started aran 3")
    expect still_needed("once") == "1 (front 1)"
  })
}

test "a panel that's listed under knit again is missing" {
  with_three_whole(() => {
    knit("m1", 2)
    expect still_needed("status") == "1 (front 1)" and still_needed("once") == "1 (front 1)"
  })
}

test "what a round has read outlasts a fresh log, even if the position was unknown" {
  with_three_whole(() => {
    log("m2", "spoiled aran 1\nspoiled aran 2")
    knit("m2", 2)
    if each(false, true) { log(each("m1", "m2"), "needle broke") }
    once()
    for machine in machines { start_log_afresh(machine, "ready aran 4") }
    expect still_needed("once") == "1 (back 1)"
  })
}

test "a log that no round read counts for nothing" {
  with_three_whole(() => {
    log("m2", "spoiled aran 1")
    expect still_needed("status") == "1 (back 1)"
    start_log_afresh("m2", "ready aran 4")
    expect still_needed("once") == "0"
  })
}

test "a watcher remembers a spoiled panel if its log goes before the ledger can be saved" {
  with_three_whole(() => {
    backup = saved_ledger()
    write_file(ledger_path, "[")
    watcher = start_command("watch mill")
    log("m2", "spoiled aran 1")
    wait(2s)
    if each(true, false) {
      start_log_afresh("m2", "ready aran 4")
    } else {
      remove_file("mill/machines/m2/log")
    }

    wait(2s)
    write_file(ledger_path, backup)
    wait(2s)
    watcher.signal(:term)
    expect watcher.wait_for_exit(2s) == 0

    log("m2", "ready aran 4")
    expect still_needed("once") == "1 (back 1)"
  })
}

test "a panel whose machine came with no program is still needed" {
  with_mill(() => {
    remove_file("mill/machines/m3/program")
    for machine in ["m1", "m2"] { knit(machine, 1) }
    expect still_needed("once") == "1 (sleeves 1)"
    if each(false, true) { drop_panel_records() }
    expect still_needed("once") == "1 (sleeves 1)"
  })
}

test "a panel isn't needed by the revisions from before it was added" {
  with_mill(() => {
    drop_sleeves()
    knit("m1", 1)
    once()
    is_ledger_old = each(false, true)
    if each(false, true) {
      save_design("back", "back 1")
      once()
      restore_config()
      once()
      if is_ledger_old { drop_panel_records() }
    } else {
      if is_ledger_old { drop_panel_records() }
      restore_config()
    }

    expect still_needed("once") == "1 (back 1)"
  })
}

test "a panel that's taken out isn't needed, and keeps what it had if it's put back" {
  with_three_whole(() => {
    log("m3", "spoiled aran 1")
    once()
    drop_sleeves()
    expect report_of("once")[0].ends_with("needed: 0")
    restore_config()
    start_log_afresh("m3", "ready aran 4")
    expect still_needed("once") == "1 (sleeves 1)"
  })
}

test "garments reads the logs as they are now, and changes nothing" {
  with_three_whole(() => {
    saved = read_file(ledger_path)
    log("m1", "spoiled aran 3\nready aran 9")
    log("m3", "started aran 4\naborted aran 4\nspoiled aran 7")
    expect report_of("garments") == [
      "garments 1-2, revision 0: whole",
      "garment 3, revision 0: missing front",
      "garment 4, revision 1: missing front, back, sleeves",
      "whole garments: 2 of 4",
    ]
    expect read_file(ledger_path) == saved
  })
}

test "garments prints what status does if it can't be sure" {
  with_three_whole(() => {
    trouble = each(0..4)
    match trouble {
      0 => log("m2", "needle broke")
      1 => {
        remove_file(ledger_path)
        for machine in machines {
          for file in ["ticket", "newest"] { remove_file("mill/machines/{machine}/{file}") }
        }
      }
      2 => write_file(ledger_path, "[")
      else => write_file(closed_path, "9-3")
    }

    exit_code = if trouble < 2 { 0 } else { 1 }
    expect report_of("garments", exit_code) == report_of("status", exit_code)
  })
}

test "a design that's held back doesn't hide the garments" {
  with_three_whole(() => {
    save_design("back", "")
    expect report_of("garments") == ["garments 1-3, revision 0: whole", "whole garments: 3 of 3"]
  })
}

test "garments whose programs disagree say only that, whatever panels they have" {
  with_mill(() => {
    install("m1", "front", ";;Match armhole: 84")
    install("m2", "back", ";;Match armhole: 85")
    for machine in machines { knit(machine, 1) }
    knit("m1", 2)
    once()
    expect report_of("garments")
      == ["garments 1-2, revision 0: programs disagree", "whole garments: 0 of 2"]
  })
}

test "the largest garment can be listed" {
  with_mill(() => {
    once()
    expect report_of("garments") == ["whole garments: 0 of 0"]
    for machine in machines { knit(machine, 9223372036854775806) }
    expect report_of("garments")[0] == "garment 9223372036854775806, revision 0: whole"
  })
}
