// Runs the real main beside a plain model of the rules in NOTES.md, on generated working days.
import random
import server/scenarios { power_loss, read_file, remove_file, start_command, wait, write_file }
import ./mill {
  allowed_revision, closed_path, install, ledger_path, log, newest, once, program, report_of,
  save_design, saved_ledger, start_log_afresh, ticket, with_mill,
}

with scenarios

table Part | machine: Str | panel: Str {
  front    | "m1"         | "front"
  back     | "m2"         | "back"
  sleeve   | "m3"         | "sleeves"
}

type Step =
  | work(Part)  // Finish the panel in progress, or else start one if the ticket allows it.
  | abort(Part)
  | move_to(Part, Near)  // Say `ready`.
  | spoil(Part, Near)
  | close(Near, Near)   // Make this range the list of closed garments.
  | start_afresh(Part)  // Begin a fresh log that says where the machine is.
  | garble(Part)        // Write a line that isn't an entry.
  | jot(Part)           // Write a note on a line of its own.
  | switch_form         // Begin or stop writing entries with a date, a time and a note.
  | restyle(Part)       // Edit a design file, and keep its armhole.
  | reshape(Part)       // Change one file's armhole.
  | reshape_all
  | cut_power

type Near = Int where 1 <= it <= 6
type Steps = List<Step> where it.size <= 24

data Source { is_wide: Bool = false, edition: Int = 0 }
data ModelRevision { first: Int, sources: List<Source> }

data ModelMachine {
  garment: Int = 1,
  is_knitting: Bool = false,
  is_known: Bool = true,
  source: Source = Source {},
}

// What the logs have said of the panels, and the owner of the garments.
data Stock { started: Set<Int> = Set(), made: Set<(Part, Int)> = Set(), closed: List<Int> = [] }

fn Stock.open(self) -> List<Int> {
  @started.keys().filter(garment => not @closed.has(garment)).sorted()
}

data Model {
  drafts: List<Source>,
  machines: List<ModelMachine>,
  revisions: List<ModelRevision>,
  begun: Int = 0,
  stock: Stock = Stock {},
  has_unread_lines: Bool = false,
  is_verbose: Bool = false,
  knitted_with: Map<Int, Text> = Map(),  // the revision on the ticket that first began each garment
}

fn Source.text(self, part: Part) -> Text {
  ";;Match armhole: {if @is_wide { 90 } else { 84 }}\n{part.name} {@edition}"
}

fn Model.revision_of(self, garment: Int) -> Int {
  @revisions.count(revision => revision.first <= garment) - 1
}

// What a round should do.
fn Model.run_round(edit self) {
  @has_unread_lines = false
  if not @machines.all(machine => machine.is_known) { return }

  current = copy @revisions[@revisions.size - 1].sources
  do_all_agree = @drafts.all(draft => draft.is_wide == @drafts[0].is_wide)
  sources = List.filled_by(3, i => {
    if do_all_agree or @drafts[i].is_wide == current[i].is_wide { @drafts[i] } else { current[i] }
  })

  if sources != current {
    @revisions.push(ModelRevision { first: @begun + 1, sources })
  }

  for i in 0..3 {
    if @machines[i].is_knitting { continue }
    @machines[i].source = @revisions[@revision_of(@machines[i].garment)].sources[i]
  }
}

fn Model.ticket_for(self, garment: Int) -> Text {
  number = @revision_of(garment)
  end = if @revisions.get(number + 1) is some(next) { " to {next.first - 1}" } else { "" }
  "aran revision {number} from {@revisions[number].first}{end}"
}

// Counts the old panels one at a time.
fn Model.headline(self) -> Text {
  newest = @revisions.size - 1
  if newest == 0 {
    return "revision 0, which the machines came with, is the newest"
  }

  var total = 0
  for part in Part.all.filter(part => @machines[Int(part)].is_known) {
    for garment in @stock.open() {
      if @revision_of(garment) != newest and not @stock.made.has((part, garment)) { total += 1 }
    }
  }

  bound = if @machines.all(machine => machine.is_known) { "" } else { "at least " }
  "revision {newest} starts at garment {@revisions[newest].first}; old panels still needed: {bound}{total}"
}

// Looks at the garments one at a time.
fn Model.garment_lines(self) -> List<Text> {
  var rows = List<(Int, Int, Text)>(), whole = 0
  for garment in @stock.open() {
    missing = Part.all.filter(part => not @stock.made.has((part, garment))).map(part => part.panel)
    if missing.is_empty() { whole += 1 }
    state = if missing.is_empty() { "whole" } else { "missing {missing.join(", ")}" }
    words = "revision {@revision_of(garment)}: {state}"
    if edit rows.last() is some(row) and row.1 == garment - 1 and row.2 == words {
      row.1 = garment
    } else {
      rows.push((garment, garment, words))
    }
  }

  var lines = rows.map(((first, last, words)) => {
    if first == last { "garment {first}, {words}" } else { "garments {first}-{last}, {words}" }
  })

  lines.push("whole garments: {whole} of {@stock.open().size}")
  lines
}

fn Model.expect_same(self) {
  status = report_of("status")
  is_certain = @machines.all(machine => machine.is_known)
  expect report_of("garments") == if is_certain { @garment_lines() } else { status }
  expect status[0].cut_text(" (").0 == @headline()
  for i, machine in @machines {
    expect program(Part.all[i].machine) == machine.source.text(Part.all[i])
    expect newest(Part.all[i].machine) == "aran revision {@revisions.size - 1}\n"
    if @machines.all(other => other.is_known) {
      expect ticket(Part.all[i].machine) == @ticket_for(machine.garment)
    }
  }
}

fn Model.log_entry(self, part: Part, entry: Str) {
  log(part.machine, if @is_verbose { "2027-01-09 06:00:00 {entry} # cone 7" } else { entry })
}

// The machine goes by its real ticket. Whatever the model says, no garment may come out mixed.
fn Model.try_to_start(edit self, i: Int) {
  garment = @machines[i].garment
  revision = allowed_revision(Part.all[i].machine, garment) else return
  expect @knitted_with.get_or_insert(garment, revision) == revision
  expect program(Part.all[i].machine)
    == @revisions[@revision_of(garment)].sources[i].text(Part.all[i])
  @log_entry(Part.all[i], "started aran {garment}")
  @machines[i] = ModelMachine { ..@machines[i], is_knitting: true, is_known: true }
  @begun = max(@begun, garment)
  @stock.started.add(garment)
  _ = @stock.made.swap_remove((Part.all[i], garment))
}

fn Model.end_panel(edit self, i: Int, event: Str) {
  if not @machines[i].is_knitting { return }
  @log_entry(Part.all[i], "{event} aran {@machines[i].garment}")
  edit machine = @machines[i]
  machine.is_knitting = false
  if event != "finished" { return }
  if machine.is_known { @stock.made.add((Part.all[i], machine.garment)) }
  machine.garment += 1
}

fn Model.save_draft(edit self, part: Part, is_wide: Bool) {
  edit draft = @drafts[Int(part)]
  draft = Source { is_wide, edition: draft.edition + 1 }
  save_design(part.name, draft.text(part))
}

fn Model.take_step(edit self, step: Step) {
  match step {
    :work(part) if @machines[Int(part)].is_knitting => @end_panel(Int(part), "finished")
    :work(part) => @try_to_start(Int(part))
    :abort(part) => @end_panel(Int(part), "aborted")
    :move_to(part, garment) => {
      @log_entry(part, "ready aran {garment}")
      @machines[Int(part)] = ModelMachine { garment, source: @machines[Int(part)].source }
      @begun = max(@begun, garment - 1)
    }
    :spoil(part, garment) => {
      @log_entry(part, "spoiled aran {garment}")
      _ = @stock.made.swap_remove((part, garment))
    }
    :close(one, other) => {
      write_file(closed_path, "{min(one, other)}-{max(one, other)}\n")
      @stock.closed = List.filled_by((one - other).abs() + 1, i => min(one, other) + i)
    }
    :start_afresh(part) => {
      machine = copy @machines[Int(part)]
      if @has_unread_lines or machine.is_knitting { return }
      start_log_afresh(part.machine, "ready aran {machine.garment}")
      @machines[Int(part)].is_known = true
      @begun = max(@begun, machine.garment - 1)
    }
    :garble(part) => {
      log(part.machine, "needle broke")
      @machines[Int(part)].is_known = false
    }
    :jot(part) => log(part.machine, "06:09 # yarn break at needle 14")
    :switch_form => @is_verbose = not @is_verbose
    :restyle(part) => @save_draft(part, @drafts[Int(part)].is_wide)
    :reshape(part) => @save_draft(part, not @drafts[Int(part)].is_wide)
    :reshape_all => {
      is_wide = not @drafts[0].is_wide
      for part in Part.all { @save_draft(part, is_wide) }
    }
    :cut_power => power_loss()
  }

  @has_unread_lines = true
}

fn with_model(scene: fn(edit Model)) {
  with_mill(() => {
    for part in Part.all { install(part.machine, part.name, Source {}.text(part)) }
    once()
    var model = Model {
      drafts: List.filled(3, Source {}),
      machines: List.filled(3, ModelMachine {}),
      revisions: [ModelRevision { first: 1, sources: List.filled(3, Source {}) }],
    }

    scene(edit model)
  })
}

// `has_round` says whether the watcher gets to run before the next step.
data Turn { step: Step, has_round: Bool }
type Turns = List<Turn> where it.size <= 24

fn Model.play_with_once(edit self, turns: [Turn]) {
  for turn in turns {
    @take_step(turn.step)
    if not turn.has_round { continue }
    once()
    @run_round()
    @expect_same()
  }
}

fn Model.play_with_watch(edit self, steps: [Step]) {
  var watcher = start_command("watch mill --settle 500ms")
  wait(1s)  // A signal would kill a process that hasn't begun to run.
  for step in steps {
    @take_step(step)
    if step is :cut_power { watcher = start_command("watch mill --settle 500ms") }
    wait(3s)
    @run_round()
    @expect_same()
  }

  watcher.signal(:term)
  expect watcher.wait_for_exit(2s) == 0 and watcher.stderr() == ""
}

// Generated lists are short, and have little knitting in them. This one is mostly knitting.
fn long_day(seed: Int) -> List<Turn> {
  var rng = random.new(seed)
  List.filled_by(150, _ => {
    part = Part.all[rng.below(3)]
    step: Step = match rng.below(50) {
      0 => :abort(part)
      1 => :garble(part)
      2 | 3 => :move_to(part, 1 + rng.below(6))
      4..=6 => :restyle(part)
      7 => :reshape(part)
      8 | 9 => :reshape_all
      10 => :cut_power
      11..=13 => :spoil(part, 1 + rng.below(6))
      14 => :start_afresh(part)
      15 => :close(1 + rng.below(6), 1 + rng.below(6))
      16..=18 => :jot(part)
      19 => :switch_form
      else => :work(part)
    }

    Turn { step, has_round: rng.below(2) == 0 }
  })
}

test "once agrees with the model, however many steps come between rounds" (turns: Turns) {
  set_time_limit(120s)
  with_model((edit model) => model.play_with_once(turns))
}

test "watch agrees with the model" (steps: Steps) {
  set_time_limit(120s)
  with_model((edit model) => model.play_with_watch(steps))
}

test "both agree with the model through a long day" {
  set_time_limit(120s)
  turns = long_day(each(1..=8))
  with_model((edit model) => {
    if each(true, false) {
      model.play_with_once(turns)
    } else {
      model.play_with_watch(turns.map(turn => turn.step))
    }

    expect model.revisions.size > 3 and model.knitted_with.size > 5
  })
}

fn deliveries() -> List<(Text?, Text?, Text?)> {
  Part.all.map(part => (program(part.machine), ticket(part.machine), newest(part.machine)))
}

// Restores the ledger from between the two lists of turns. Returns whether it was out of date.
fn Model.restore_backup(edit self, earlier: [Turn], later: [Turn], has_tickets: Bool) -> Bool {
  @play_with_once(earlier)
  backup = saved_ledger()
  backed_up = @revisions.size
  @play_with_once(later)
  if not has_tickets {
    for part in Part.all { remove_file("mill/machines/{part.machine}/ticket") }
  }

  write_file(ledger_path, backup)
  if @revisions.size == backed_up {
    once()
    return false
  }

  delivered = deliveries()
  expect report_of("once", 1)[0].ends_with(", which the ledger lacks")
  expect deliveries() == delivered and read_file(ledger_path) == backup
  true
}

test "a restored ledger is refused just if it lacks a revision" (
  earlier: Turns,
  later: Turns,
  has_tickets: Bool,
) {
  set_time_limit(120s)
  with_model((edit model) => { _ = model.restore_backup(earlier, later, has_tickets) })
}

test "a ledger from the morning of a long day is refused" {
  set_time_limit(120s)
  turns = long_day(each(1..=4))
  with_model((edit model) => {
    expect model.restore_backup(turns[..10], turns[10..], has_tickets: each(true, false))
  })
}
