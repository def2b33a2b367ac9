// Compares `knit again` with a plain model of README.md's rule on which starts are judged, while
// the front's log is rewritten in every way and its machine ignores its tickets.
import random
import server/scenarios { start_command, wait, write_file }
import ./mill { knit, knit_again_in, log, once, program, report_of, save_design, with_mill }

with scenarios

type Near = Int where 1 <= it <= 5
type Place = Int where 0 <= it < 20

type Step =
  | start(Near)
  | knit(Near)
  | ready(Near)
  | spoil(Near)
  | garble
  | tick         // Entries have a later time from now on.
  | empty        // Empty the log, and keep its lines aside.
  | put_back     // Put those in front.
  | cut(Place)   // Keep only the lines before this one.
  | trim(Place)  // Keep only the lines from this one on.
  | correct(Place, Near)
  | jot(Place)       // Add a note above this line.
  | annotate(Place)  // Add a note to this line.
  | install(Bool)    // Give the machine the new program or the old one, by hand.
  | round

type Steps = List<Step> where it.size <= 30

data Entry { time: Int, event: Text, garment: Int }
data Line { entry: Entry? = none, text: Text = "" }

data Model {
  lines: List<Line>,
  aside: List<Line> = [],
  time: Int = 0,
  last_read: List<Entry>,
  last_in_progress: List<Entry> = [],  // that start, and the entry before it
  was_emptied: Bool = false,
  started: Set<Int> = Set(),
  wrong: Set<Int> = Set(),
  listed: Set<Int> = Set(),  // what was wrong when the position was last known
}

fn Line.written(self) -> Text {
  entry = @entry else return "{@text}\n"
  time = if entry.time == 0 { "" } else { "06:{entry.time} " }
  "{time}{entry.event} aran {entry.garment}{@text}\n"
}

fn Model.log(edit self, event: Str, garment: Int) {
  @lines.push(Line { entry: Entry { time: @time, event, garment } })
}

fn Model.take_step(edit self, step: Step) {
  size = @lines.size
  match step {
    :start(garment) => @log("started", garment)
    :knit(garment) => for event in ["started", "finished"] { @log(event, garment) }
    :ready(garment) => @log("ready", garment)
    :spoil(garment) => @log("spoiled", garment)
    :garble => @lines.push(Line { text: "needle broke" })
    :tick => @time += 1
    :empty => @aside = replace(edit @lines, [])
    :put_back => @lines = replace(edit @aside, []) + @lines
    :cut(at) => @lines.truncate(at % (size + 1))
    :trim(at) => @lines.remove_range(0, at % (size + 1))
    :correct(at, garment) if size > 0 => {
      if edit @lines[at % size].entry is some(entry) { entry.garment = garment }
    }
    :jot(at) => @lines.insert(at % (size + 1), Line { text: "06:00 # oiled" })
    :annotate(at) if size > 0 => @lines[at % size].text.add(" # cone 7")
    :install(is_new) => write_file("mill/machines/m1/program", "front {if is_new { 1 } else { 0 }}")
    else => {}
  }
}

fn starts_in(entries: [Entry]) -> List<Int> {
  entries.filter(entry => entry.event == "started").map(entry => entry.garment)
}

// Returns the garments whose starts a round should judge.
fn Model.starts_to_judge(self, entries: [Entry], in_progress: [Entry]) -> List<Int> {
  if entries.first_items(@last_read.size) == @last_read {
    return starts_in(entries[@last_read.size..])
  }

  if @was_emptied { return starts_in(entries) }
  var garments = starts_in(entries).filter(garment => not @started.has(garment))
  if in_progress != @last_in_progress and in_progress.last() is some(start) {
    garments.push(start.garment)
  }

  garments
}

// `state` is what the round said of the machine, and `source` is the program that it found there.
fn Model.run_round(edit self, state: Str, source: Str) {
  entries = @lines.filter_map(line => copy line.entry)
  var in_progress = List<Entry>()
  if state.starts_with("knitting") {
    at = entries.find_last_where(entry => entry.event == "started") else panic("it has a start")
    in_progress = copy entries[..at + 1].last_items(2)
  }

  for garment in @starts_to_judge(entries, in_progress) {
    if source == if garment < 3 { "front 0" } else { "front 1" } {
      _ = @wrong.swap_remove(garment)
    } else {
      @wrong.add(garment)
    }
  }

  if state.contains("its program isn't") { @wrong.add(in_progress[in_progress.size - 1].garment) }
  if not state.contains("position unknown") { @listed = @wrong }
  if state.contains("its log is empty") { @was_emptied = true }
  if entries.is_empty() { return }
  @started.extend(starts_in(entries))
  @last_read = entries
  @last_in_progress = in_progress
  @was_emptied = false
}

// Reads the numbers from lines such as "front: garments 1-2, 4".
fn garments_in(listed: [Text]) -> Set<Int> {
  var garments = Set<Int>()
  for line in listed {
    expect line.starts_with("front: ")
    for range in line.words().list()[2..] {
      ends = range.trim_suffix(",").split('-').map(end => end.to_int() else panic("it's a number"))
      for garment in ends[0]..=ends[ends.size - 1] { garments.add(garment) }
    }
  }

  garments
}

// The front's program changes at garment 3.
fn play(steps: [Step], is_watched: Bool) {
  with_mill(() => {
    knit("m2", 2)
    save_design("front", "front 1")
    once()
    first = Entry { time: 0, event: "ready", garment: 1 }
    var model = Model { lines: [Line { entry: first }], last_read: [first] }
    _watcher = if is_watched { some(start_command("watch mill")) } else { none }
    for step in steps {
      if is_watched { wait(100ms) }
      model.take_step(step)
      if step is not :round and not is_watched { continue }
      source = program("m1") else panic("it has one")
      write_file("mill/machines/m1/log", model.lines.map(line => line.written()).join(""))
      if is_watched { wait(2s) }
      lines = report_of(if is_watched { "status" } else { "once" })
      state = lines[1].strip_prefix("front on m1: ") else panic("it follows the headline")
      model.run_round(state, source)
      expect garments_in(knit_again_in(lines)) == model.listed
    }
  })
}

// Generated lists are short, and have few rounds in them.
fn long_day(seed: Int) -> List<Step> {
  var rng = random.new(seed)
  List.filled_by(150, _ => {
    garment = 1 + rng.below(5)
    at = rng.below(20)
    match rng.below(32) {
      0..=2 => :start(garment)
      3..=6 => :knit(garment)
      7 => :ready(garment)
      8 => :spoil(garment)
      9 => :garble
      10 => :tick
      11..=13 => :empty
      14 | 15 => :put_back
      16 => :cut(at)
      17 => :trim(at)
      18 => :correct(at, garment)
      19 => :jot(at)
      20 => :annotate(at)
      21 => :install(garment > 2)
      else => :round
    }
  })
}

test "once lists what the model does, whatever is done to a log" (steps: Steps) {
  set_time_limit(120s)
  play(steps + [:round], is_watched: false)
}

test "once and watch list what the model does through a long day" {
  set_time_limit(120s)
  play(long_day(each(1..=12)), is_watched: each(false, true))
}
