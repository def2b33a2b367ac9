// Machines that come with programs that disagree about a seam.
import server/scenarios { remove_file, start_command, wait, write_file }
import ./mill {
  drop_sleeves, install, knit, log, machines, once, program, report_of, save_design, ticket,
  with_mill,
}

with scenarios

const disagreement =
  "revision 0's programs disagree: armhole is 84 in the front, but 85 in the back"

// The design folder has the same files as the machines.
fn with_three_armholes(scene: fn()) {
  with_mill(() => {
    for (machine, file, rows) in [("m1", "front", 84), ("m2", "back", 85), ("m3", "sleeve", 86)] {
      install(machine, file, ";;Match armhole: {rows}")
    }

    scene()
  })
}

fn mend_design() {
  for file in ["back", "sleeve"] { save_design(file, ";;Match armhole: 84") }
}

test "programs that were found in conflict get no tickets until the design is mended" {
  with_three_armholes(() => {
    expect report_of("once") == [
      "revision 0, which the machines came with, is the newest",
      "front on m1: next is garment 1, but {disagreement}",
      "back on m2: next is garment 1, but {disagreement}",
      "sleeves on m3: next is garment 1, but {disagreement}",
      "held back: armhole is 84 in the front, but 85 in the back",
    ]
    expect machines.all(machine => ticket(machine) is none)

    mend_design()
    once()
    expect machines.all(machine => program(machine) == ";;Match armhole: 84")
    expect machines.all(machine => ticket(machine) == "aran revision 1 from 1")
  })
}

test "garments that were begun with programs in conflict are neither continued nor reassigned" {
  with_three_armholes(() => {
    knit("m1", 3)
    log("m2", "started aran 2")
    mend_design()
    expect report_of("once").has("back on m2: knitting garment 2, but {disagreement}")
    expect machines.map(machine => ticket(machine)) == [some("aran revision 1 from 4"), none, none]
    expect program("m2") == ";;Match armhole: 85"

    log("m2", "finished aran 2\nready aran 4")
    once()
    expect (program("m2"), ticket("m2")) == (";;Match armhole: 84", "aran revision 1 from 4")
  })
}

test "tickets that an earlier release gave to programs in conflict are withdrawn" {
  with_three_armholes(() => {
    once()
    for machine in machines {
      write_file("mill/machines/{machine}/ticket", "aran revision 0 from 1\n")
    }

    if each(false, true) { log("m3", "needle broke") }
    once()
    expect machines.all(machine => ticket(machine) is none)
  })
}

test "a program whose ;;Match can't be read isn't taken to agree with the others" {
  with_mill(() => {
    write_file("mill/machines/m2/program", "back 0\n;;Match armhole 85")
    expect report_of("once", 1)[0] == "error: line 2 of m2's program is a bad ;;Match"
    expect machines.all(machine => ticket(machine) is none)
  })
}

test "a wider armhole is held back, however its ;;Match was typed or saved" {
  with_mill(() => {
    for file in ["front", "sleeve"] { save_design(file, ";;Match armhole: 84") }
    once()
    wider: List<u8> = match each(0..3) {
      0 => copy ";;Match: armhole: 90".bytes
      1 => copy ";!knitout-2\r;;Match armhole: 90\r".bytes
      else => concat([[0xff, 0xfe], ";;Match armhole: 90".bytes.flat_map(byte => [byte, 0])])
    }

    write_file("mill/designs/aran/front.k", wider)
    expect report_of("once").any(line => line.contains("held back: "))
    expect program("m1") == ";;Match armhole: 84"
  })
}

test "values that only differ in case disagree" {
  with_mill(() => {
    drop_sleeves()
    install("m1", "front", ";;Match yarn: merino\nfront A\n")
    install("m2", "back", ";;Match yarn: merino\nback A\n")
    save_design("front", ";;Match yarn: Merino\nfront B\n")
    expect report_of("once") == [
      "revision 0, which the machines came with, is the newest",
      "front on m1: next is garment 1, on revision 0",
      "back on m2: next is garment 1, on revision 0",
      "held back: yarn is Merino in the front, but merino in the back",
    ]
  })
}

// The front and back agree, and the sleeve that didn't has been taken out of factory.json.
fn with_odd_sleeve_dropped(scene: fn()) {
  with_mill(() => {
    install("m1", "front", ";;Match armhole: 84\nfront A\n")
    install("m2", "back", ";;Match armhole: 84\nback A\n")
    install("m3", "sleeve", ";;Match armhole: 90\nsleeve A\n")
    conflict = "armhole is 84 in the front, but 90 in the sleeves"
    expect report_of("once") == [
      "revision 0, which the machines came with, is the newest",
      "front on m1: next is garment 1, but revision 0's programs disagree: {conflict}",
      "back on m2: next is garment 1, but revision 0's programs disagree: {conflict}",
      "sleeves on m3: next is garment 1, but revision 0's programs disagree: {conflict}",
      "held back: {conflict}",
    ]

    drop_sleeves()
    scene()
  })
}

test "the panels that are left become one revision once the odd one is taken out" {
  with_odd_sleeve_dropped(() => {
    expect report_of("status").last() == "edits are waiting to become a revision: front, back"
    for _ in 0..2 {
      expect report_of("once") == [
        "revision 1 starts at garment 1; old panels still needed: 0",
        "front on m1: next is garment 1, on revision 1",
        "back on m2: next is garment 1, on revision 1",
      ]
    }
  })
}

test "the panels that are left wait for what any revision waits for" {
  with_odd_sleeve_dropped(() => {
    expected = if each(true, false) {
      log("m2", "needle broke")
      "edits are waiting to become a revision: front, back"
    } else {
      remove_file("mill/designs/aran/back.k")
      "all edits held back: back.k is missing"
    }

    expect report_of("once").last() == expected and ticket("m1") is none
  })
}

test "the panels that are left wait to settle, and start after what was begun" {
  with_odd_sleeve_dropped(() => {
    knit("m1", 3)
    _watcher = start_command("watch mill --settle 10s")
    wait(8s)
    expect ticket("m1") is none
    wait(4s)
    expect ticket("m1") == "aran revision 1 from 4" and ticket("m2") is none
  })
}

test "of the panels that are left, only an edited one is listed as waiting" {
  with_odd_sleeve_dropped(() => {
    save_design("back", ";;Match armhole: 84\nback B\n")
    expect report_of("status").last() == "edits are waiting to become a revision: back"
  })
}

test "an edit that's held back doesn't keep the panels that are left stuck" {
  with_odd_sleeve_dropped(() => {
    save_design("back", ";;Match armhole: 85\nback B\n")
    expect report_of("once").last() == "held back: armhole is 84 in the front, but 85 in the back"
    expect (program("m2"), ticket("m2"))
      == (";;Match armhole: 84\nback A\n", "aran revision 1 from 1")
  })
}

test "taking a panel out makes no revision if the programs agreed, or the rest still don't" {
  with_mill(() => {
    install("m1", "front", ";;Match armhole: 84")
    install("m2", "back", ";;Match armhole: {each(84, 85)}")
    once()
    drop_sleeves()
    lines = report_of("once")
    expect lines[0] == "revision 0, which the machines came with, is the newest"
    expect not lines.any(line => line.starts_with("edits are waiting"))
  })
}
