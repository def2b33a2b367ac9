// Logs and designs that change while a round is under way, through the real main.
import io
import server/scenarios { main_host, remove_file, start_command, wait }
import ./design { digest_of }
import ./mill { deny, log, machines, once, program, save_design, ticket, with_mill }

with scenarios

// Runs a round that has read the designs and the other logs, and waits for m3's lock meanwhile.
fn once_with(meanwhile: fn(), exit_code: Int = 0) -> List<Text> {
  main_host().run_function(() => {
    lock = io.lock("mill/machines/m3/log")
    round = start_command("once mill")
    wait(120ms)
    meanwhile()
    _ = take lock
    expect round.wait_for_exit(5s) == exit_code and round.stderr() == ""
    round.stdout().lines().map(line => copy line.trim_prefix("aran: "))
  })
}

// The front is knitting garment 1, and its design is edited.
fn with_front_edited(scene: fn()) {
  with_mill(() => {
    once()
    log("m1", "started aran 1")
    save_design("front", "front 1")
    scene()
  })
}

test "a revision waits, with no error, if its log or design changes or goes" {
  with_front_edited(() => {
    change = each(0..4)
    lines = once_with(() => match change {
      0 => log("m1", "finished aran 1")
      1 => remove_file("mill/machines/m1/log")
      2 => save_design("front", "front 2")
      else => remove_file("mill/designs/aran/front.k")
    })

    expect lines == [
      "revision 0, which the machines came with, is the newest",
      "front on m1: knitting garment 1, on revision 0",
      "back on m2: next is garment 1, on revision 0",
      "sleeves on m3: next is garment 1, on revision 0",
      "edits are waiting to become a revision: front",
    ]
    expect machines.all(machine => ticket(machine) == "aran revision 0 from 1")

    log("m1", "ready aran 2")
    save_design("front", "front 2")
    once()
    expect (program("m1"), ticket("m1")) == ("front 2", "aran revision 1 from 2")
  })
}

test "a swap waits, with no error, if its log changes or goes" {
  with_front_edited(() => {
    once()
    log("m1", "finished aran 1")
    is_gone = each(false, true)
    lines = once_with(() => {
      if is_gone { remove_file("mill/machines/m1/log") } else { log("m1", "started aran 2") }
    })

    expect lines == [
      "revision 1 starts at garment 2; old panels still needed: 2 (back 1, sleeves 1)",
      "front on m1: next is garment 2, waiting for revision 1",
      "back on m2: next is garment 1, on revision 0",
      "sleeves on m3: next is garment 1, on revision 0",
    ]
    expect (program("m1"), ticket("m1")) == ("front 0", none)

    log("m1", "ready aran 2")
    once()
    expect (program("m1"), ticket("m1")) == ("front 1", "aran revision 1 from 2")
  })
}

test "a log or design that can no longer be looked at is an error" {
  with_front_edited(() => {
    path = each("mill/machines/m1/log", "mill/designs/aran/front.k")
    lines = once_with(() => deny(path), exit_code: 1)
    expect lines[0].starts_with("error: \"{path}\": ") and ticket("m2") == "aran revision 0 from 1"
  })
}

test "a copy in the records that goes is an error" {
  with_front_edited(() => {
    once()
    log("m1", "finished aran 1")
    path = "mill/records/aran/programs/{digest_of("front 1")}"
    remove_file("mill/machines/m1/staged/revision-1")
    expect once_with(() => remove_file(path), exit_code: 1)[0].starts_with("error: \"{path}\": ")
  })
}
