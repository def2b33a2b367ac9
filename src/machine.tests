// A machine's folder through power cuts and races, and after a run that died before it synced.
import system { FakeDisk }

with Fs, Disk, FileInfo, FileControl = FakeDisk.new()

const old_ticket = "aran revision 0 from 1 to 5\n"

fn visit() -> Machine {
  var station = Station.new("aran", Panel { name: "front", machine: "m1", file: "front.k" }, "m1")
  station.visit()
}

fn file(name: Str) -> Text? {
  read_if_present("m1/{name}").map(bytes => bytes.utf8_lossy())
}

// The machine has reached the changeover, and its new program is staged.
fn set_up_folder() {
  io.make_folders("m1/staged")
  io.save("m1/log", "ready aran 6\n")
  io.save("m1/program", "front 0")
  io.save("m1/ticket", old_ticket)
  io.save("m1/staged/revision-1", "front 1")
}

// Cuts the power at each of the step's changes in turn, and after the last, and tries several ways
// to lose what wasn't synced. Returns whether the step was finished.
fn cut_power_during(step: fn(edit Machine) fails io.Error | Outdated) -> Bool {
  last_cut = 30
  var machine = visit(), is_finished = true
  cut = each(0..=last_cut)
  Disk.power_loss_after = cut
  step(edit machine) catch _ { is_finished = false }
  expect is_finished or cut < last_cut  // So no change was left out.
  Disk.restart(each(0..16))
  is_finished
}

test "a new ticket never outlasts the program that it's for" {
  set_up_folder()
  io.remove("m1/ticket")
  io.rename("m1/staged/revision-1", "m1/program", durable: false)
  is_issued = cut_power_during((edit machine) => {
    machine.issue_ticket(Ticket { revision: 1, first: 6, last: none })
  })

  if is_issued or file("ticket") is not none {
    expect (file("program"), file("ticket")) == ("front 1", "aran revision 1 from 6\n")
  }
}

test "a new ticket never outlasts the newest that came before it" {
  set_up_folder()
  io.remove("m1/ticket")
  io.save("m1/newest", "aran revision 0\n")
  if each(false, true) {
    io.save("m1/unfinished", "aran revision 1\n")
    io.rename("m1/unfinished", "m1/newest", durable: false)
  }

  is_issued = cut_power_during((edit machine) => {
    machine.record_newest(1)
    machine.issue_ticket(Ticket { revision: 0, first: 1, last: 5 })
  })

  if is_issued or file("ticket") is not none { expect file("newest") == "aran revision 1\n" }
  expect file("newest") is some("aran revision 0\n" | "aran revision 1\n")
}

test "a ticket that was withdrawn doesn't come back" {
  set_up_folder()
  if each(false, true) { io.remove("m1/ticket", durable: false) }
  if cut_power_during((edit machine) => machine.withdraw_ticket()) { expect file("ticket") is none }
}

test "an old ticket is never left beside the new program" {
  set_up_folder()
  if each(false, true) { io.remove("m1/ticket", durable: false) }
  is_replaced = cut_power_during((edit machine) => machine.replace_program(1, digest_of("front 1")))
  if is_replaced or file("program") != "front 0" {
    expect file("program") == "front 1" and file("ticket") is none
  }
}

test "a program stays if its log grew or was replaced after the visit" {
  set_up_folder()
  var machine = visit()
  if each(true, false) {
    file_details.append("m1/log", "started aran 6\n", 0o644)
  } else {
    io.save("m1/log", "started aran 6\n")
  }

  expect machine.replace_program(1, digest_of("front 1")) fails Outdated {}
  expect file("program") == "front 0"
}

test "a newest that appeared after the visit isn't overwritten" {
  var machine = visit()
  set_up_folder()
  io.save("m1/newest", "aran revision 2\n")
  machine.record_newest(1)
  expect file("newest") == "aran revision 2\n" and machine.newest is :unrecorded
}
