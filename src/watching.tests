// The watch command, through the real main.
import io
import server/scenarios {
  CommandResult, HostProcess, becomes_true, consistently, main_host, remove_file, run_command,
  start_command, wait, write_file,
}
import ./mill {
  knit, ledger_path, log, machines, once, program, save_design, saved_ledger, start_log_afresh,
  ticket, with_mill,
}

with scenarios

fn with_watcher(scene: fn(HostProcess)) {
  with_mill(() => {
    watcher = start_command("watch mill --settle 10s")
    wait(15s)
    scene(watcher)
    watcher.signal(:term)
    expect watcher.wait_for_exit(2s) == 0 and watcher.stderr() == ""
  })
}

test "edits that follow each other closely make one revision" {
  with_watcher(_ => {
    for file in ["front", "back", "sleeve"] {
      save_design(file, "{file} 1")
      expect consistently(8s, () => ticket("m1") == "aran revision 0 from 1")
    }

    wait(4s)
    expect machines.map(machine => program(machine) else "") == ["front 1", "back 1", "sleeve 1"]
    expect machines.all(machine => ticket(machine) == "aran revision 1 from 1")
  })
}

test "a program is replaced as soon as its panel is finished, and not before" {
  with_watcher(_ => {
    log("m1", "started aran 1")
    save_design("front", "front 1")
    expect consistently(1m, () => program("m1") == "front 0")
    log("m1", "finished aran 1")
    expect becomes_true(1100ms, () => program("m1") == "front 1")
  })
}

test "a watcher that the kernel gives no watches polls" {
  with_mill(() => {
    main_host().edit_disk(disk => disk.max_watches = 0)
    watcher = start_command("watch mill --settle 1s")
    wait(5s)
    save_design("front", "front 1")
    expect becomes_true(4s, () => program("m1") == "front 1")
    expect watcher.stderr().contains("so it will poll")
  })
}

test "a garment stays begun if its log goes before the ledger can be saved" {
  with_mill(() => {
    once()
    backup = saved_ledger()
    write_file(ledger_path, "[")
    watcher = start_command("watch mill")
    knit("m1", 50)
    wait(2s)

    if each(true, false) {
      start_log_afresh("m1", "ready aran 17")
    } else {
      remove_file("mill/machines/m1/log")
    }

    wait(2s)
    write_file(ledger_path, backup)
    wait(2s)
    watcher.signal(:term)
    expect watcher.wait_for_exit(2s) == 0

    log("m1", "ready aran 17")
    save_design("back", "back 1")
    once()
    expect ticket("m2") == "aran revision 0 from 1 to 50"
  })
}

test "each line is printed when it changes" {
  with_watcher(watcher => {
    before = watcher.stdout().size
    log("m2", "started aran 1")
    wait(1m)
    expect watcher.stdout()[before..].cut(' ').1
      == "aran: back on m2: knitting garment 1, on revision 0\n"
  })
}

test "a file that's still open for writing isn't taken" {
  with_watcher(_ => {
    main_host().run_function(() => {
      file = io.open_to_write("mill/designs/aran/front.k")
      file.add(" and the first half of more")
      expect consistently(30s, () => program("m1") == "front 0")
      file.close()
    })

    expect becomes_true(2s, () => program("m1") != "front 0")
  })
}

test "only one process delivers at a time, and status works beside it" {
  with_watcher(_ => {
    expect run_command(each("once mill", "watch mill"))
      == CommandResult { exit_code: 2, stderr: "sweater: another watcher is using mill\n" }
    expect run_command("status mill").exit_code == 0
  })
}
