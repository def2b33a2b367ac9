// Crashes, a failing disk and races, with machines that keep to their tickets.
import io
import sim
import server/scenarios {
  check_concurrent, main_host, power_loss, read_file, remove_file, run_command, write_file,
}
import ./mill {
  allowed_revision, edit_config, knit, ledger_path, log, machines, newest, once, program,
  replace_with_folder, report_of, save_design, start_log_afresh, ticket, with_mill,
}

with scenarios

const last_operation = 550  // A round makes fewer file operations than this.

// Whatever the machines do next, even with no watcher, no garment can come out mixed. A program's
// text ends with its revision's number.
fn expect_tickets_agree() {
  for garment in 1..=9 {
    var revisions = Set<Text>()
    for machine in machines {
      revision = allowed_revision(machine, garment) else continue
      expect program(machine) is some(text) and text.ends_with(" {revision}")
      expect garment > 5 or revision == "0"
      revisions.add(revision)
    }

    expect revisions.size <= 1
  }
}

// A folder with a ticket would give an older ledger away, and none accuses the one that's there.
fn expect_newest_is_recorded() {
  count = read_file(ledger_path)?.count("first_garment") else 0
  for machine in machines {
    if ticket(machine) is not none { expect newest(machine) == "aran revision {count - 1}\n" }
    if newest(machine) is some(text) {
      expect text.words().last()?.to_int() is some(number) and number < count
    }
  }
}

// The front has finished garment 5 and the back is knitting it, and every program is edited.
fn with_all_edited(scene: fn()) {
  with_mill(() => {
    once()
    knit("m1", 5)
    log("m2", "started aran 5")
    knit("m3", 5)
    for file in ["front", "back", "sleeve"] { save_design(file, "{file} 1") }
    scene()
  })
}

test "no garment can be mixed, whatever fails during a changeover" {
  set_time_limit(120s)
  with_all_edited(() => {
    _ = simulate(() => run_command("once mill"))
    expect_tickets_agree()
    expect_newest_is_recorded()
    expect program("m2") == "back 0"

    // A machine that's allowed to carries on before the watcher is back.
    revision = allowed_revision("m3", 6)
    if revision is not none { log("m3", "started aran 6") }
    once()
    power_loss()
    expect_tickets_agree()
    expect_newest_is_recorded()

    once()  // The power cut may have lost a ticket whose sync had failed.
    expect report_of("status")[0]
      .starts_with("revision 1 starts at garment {if revision == "0" { 7 } else { 6 }};")
    expect allowed_revision("m3", 6) == (revision else "1")
    expect program("m2") == "back 0" and allowed_revision("m2", 5) == "0"
  })
}

test "the machines' own programs survive whatever fails in the first round" {
  set_time_limit(120s)
  with_mill(() => {
    knit("m1", 5)
    save_design("front", "front 1")
    _ = simulate(() => run_command("once mill"))
    expect_newest_is_recorded()
    once()
    power_loss()
    expect_newest_is_recorded()
    log("m1", "ready aran 5")
    once()
    expect program("m1") == "front 0" and ticket("m1") == "aran revision 0 from 1 to 5"
  })
}

test "no panel is wrongly counted, whatever fails in a round that reads the logs again" {
  set_time_limit(120s)
  with_mill(() => {
    for machine in machines { knit(machine, 1) }
    log("m1", "spoiled aran 1")
    once()
    knit("m2", 2)
    edit_config("m3", "m7")
    knit("m7", 2)
    _ = simulate(() => run_command("once mill"))
    start_log_afresh("m7", "ready aran 2")
    once()
    power_loss()

    for machine in ["m1", "m2", "m7"] { start_log_afresh(machine, "ready aran 3") }
    expect report_of("garments") == [
      "garment 1, revision 0: missing front",
      "garment 2, revision 0: missing front, sleeves",
      "whole garments: 0 of 2",
    ]
  })
}

// Starts a panel as a machine should, and returns the program that it loaded.
fn try_to_start(machine: Str, garment: Int) -> Text? {
  main_host()
    .run_function(
      () => {
        file = io.open_to_write("mill/machines/{machine}/log")
        file.lock(0s) catch io.Error { reason: :busy, .. } { return none }
        _ = try allowed_revision(machine, garment)
        log(machine, "started aran {garment}")
        program(machine)
      } catch e {
        panic("the machine couldn't open its log: {e}")
      }
    )
}

test "a machine that starts a panel at any point of a round keeps its program" {
  set_time_limit(120s)
  with_all_edited(() => {
    operation = each(1..=last_operation)
    (_, turn) = sim.pause_at_file_operation(
      operation,
      1m,
      () => run_command("once mill"),
      _ => try_to_start("m3", 6),
    )

    if operation == last_operation { expect turn is none }  // So no operation was left out.
    expect_tickets_agree()
    if turn is some(some(loaded)) {
      expect program("m3") == loaded
      expect allowed_revision("m1", 6) == loaded.last_bytes(1)
    }
  })
}

// Locks the log and reads the ticket, as a machine does before it writes `started`.
fn lock_and_read_ticket(machine: Str, garment: Int) -> (io.File, Text, Text?)? {
  file = io.open_to_write("mill/machines/{machine}/log")
  file.lock(0s) catch io.Error { reason: :busy, .. } { return none }
  (file, try allowed_revision(machine, garment), program(machine))
}

test "a machine that's slow to log its start keeps the program and revision that it saw" {
  set_time_limit(120s)
  with_all_edited(() => {
    operation = each(1..=last_operation)
    (_, turn) = sim.pause_at_file_operation(
      operation,
      1m,
      () => run_command("once mill"),
      _ => main_host().run_function(() => lock_and_read_ticket("m3", 6) catch e {
        panic("the machine couldn't open its log: {e}")
      }),
    )

    if operation == last_operation { expect turn is none }
    if turn is some(some((_locked_log, revision, loaded))) {
      expect program("m3") == loaded and allowed_revision("m1", 6) == revision
    }
  })
}

test "a machine that ignores the lock but starts on a ticket keeps its program and revision" {
  set_time_limit(120s)
  with_all_edited(() => {
    operation = each(1..=last_operation)
    (_, turn) = sim.pause_at_file_operation(
      operation,
      1m,
      () => run_command("once mill"),
      _ => {
        log("m3", "started aran 6")
        (program("m3"), ticket("m3"), allowed_revision("m3", 6))
      },
    )

    if operation == last_operation { expect turn is none }
    if turn is some((loaded, some(_), _)) { expect program("m3") == loaded }
    if turn is some((_, _, some(revision))) { expect allowed_revision("m1", 6) == revision }
  })
}

type Disturbance = extended | emptied | removed | made_folder

fn Disturbance.apply(self, path: Str) {
  match self {
    :extended => write_file(path, "{read_file(path) else ""}ready aran 6\n")
    :emptied => write_file(path, "")
    :removed => remove_file(path)
    :made_folder => replace_with_folder(path)
  }
}

// The round schedules a revision, and swaps the sleeves' program.
fn expect_no_error_from_disturbing(path: Str) {
  with_all_edited(() => {
    disturbance = each(Disturbance.all)
    operation = each(1..=last_operation)
    (outcome, turn) = sim.pause_at_file_operation(
      operation,
      1m,
      () => run_command("once mill"),
      _ => disturbance.apply(path),
    )

    if operation == last_operation { expect turn is none }
    expect outcome.exit_code == 0 and outcome.stderr == "" and not outcome.stdout.contains("error")
    expect program("m2") == "back 0"
  })
}

test "whatever becomes of a log at any point of a round is no error" {
  set_time_limit(240s)
  expect_no_error_from_disturbing("mill/machines/m3/log")
}

test "whatever becomes of a design at any point of a round is no error" {
  set_time_limit(240s)
  expect_no_error_from_disturbing("mill/designs/aran/sleeve.k")
}

test "two rounds at once act as if one ran after the other" {
  set_time_limit(120s)
  with_all_edited(() => check_concurrent("once mill", "once mill", busy: ["another watcher"]))
}
