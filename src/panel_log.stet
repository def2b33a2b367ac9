// Works out where a machine is from the lines of its log, such as `started aran 41`.
import ./garments { Garments, Span }
import ./history { Fingerprints, History }
import ./tally { Tally }

const max_time_words = 2  // a date, and a time of day
const entry_words = 3     // an event, a style and a garment

pub type Garment = Int where 1 <= it

// Garments up to this number count as begun. There's always a number for the one after it.
pub type Begun = Int where 0 <= it < Int.max_value()

// The garment whose panel is in progress, or else the one that the machine will start next.
pub data Position { garment: Garment, is_knitting: Bool }

// Why a machine's position is unknown.
pub type Doubt =
  | no_entries
  | unreadable_line(number: Int)
  | other_style(number: Int)
  | not_in_progress(number: Int)
  | unfinished_line
  | unreadable_newest
  | inherited_log
  | unavailable(reason: Text)

pub type Reading = known(Position) | unknown(Doubt)

// Consecutive garments that a machine started, one after another, from this line of its log on.
// Only audit_upgrade.stet reads `line`, to find where an earlier release had got to.
pub data Run { line: Int, first: LoggedGarment, last: LoggedGarment }

type Event = ready | started | finished | aborted | spoiled
pub type LoggedGarment = Int where 1 <= it < Int.max_value()
data Entry { event: Event, style: Str, garment: LoggedGarment }

pub type PanelLog {
  style: Text,
  line_count: Int = 0,
  pub readonly reading: Reading = :unknown(:no_entries),
  pub readonly runs: List<Run> = [],
  fingerprints: Fingerprints = Fingerprints.new(),
  pub readonly begun: Begun = 0,  // It stays put when the machine goes back to an earlier garment.
  pub readonly has_panels: Bool = false,  // It has an entry for this style other than `ready`.
  news: Map<LoggedGarment, Bool> = Map(),  // whether each panel exists, if it's not yet in a tally
}
  claim if @reading is :known(position) { position.last_begun() <= @begun }

pub fn Position.last_begun(self) -> Begun {
  if @is_knitting { @garment } else { @garment - 1 }
}

pub fn PanelLog.new(style: Str) -> PanelLog { PanelLog { style } }

pub fn PanelLog.history(self) -> History {
  in_progress = if @reading is :known(at) and at.is_knitting { some(at.garment) } else { none }
  History { runs: @runs, fingerprints: @fingerprints, in_progress }
}

// A time may begin a line, but not a word such as `not`.
fn is_part_of_time(word: [u8]) -> Bool {
  word.any(byte => byte.is_digit()) and word.utf8() is not none
}

fn count_time_words(words: [[u8]]) -> Size {
  time = words.first_items(max_time_words)
  time.find_where(word => not is_part_of_time(word)) else time.size
}

fn parse_garment(word: [u8]) -> LoggedGarment? { LoggedGarment.of(try word.parse_digits(10)) }

// Only a note may follow an entry, or a line that a crash cut short could swallow a `started` that
// was written after it.
fn parse_entry(words: [[u8]]) -> Entry? {
  [event, style, number, ..] = words else return none
  if words.size > entry_words and words[entry_words] != "#" { return none }
  Entry {
    event: try Event.from_name(try event.utf8()),
    style: try style.utf8(),
    garment: try parse_garment(number),
  }
}

// Nothing has changed, except that the position may have been lost.
spec fn adds_only_doubt(was: PanelLog, now: PanelLog) -> Bool {
  now.begun == was.begun
    and now.has_panels == was.has_panels
    and identical(now.runs, was.runs)
    and identical(now.fingerprints, was.fingerprints)
    and identical(now.news, was.news)
    and (now.reading == was.reading or (was.reading is :known(_) and now.reading is :unknown(_)))
}

// A # comes first, or just after a time of one word or two.
spec fn is_lone_note(words: [[u8]]) -> Bool {
  any at in 0..min(3, words.size) {
    words[at] == "#" and every earlier in 0..at { is_part_of_time(words[earlier]) }
  }
}

// If the words end as a machine's `started` does, whatever is before it, that panel is in progress.
spec fn shows_any_start(position: Position, words: [[u8]], style: Str) -> Bool {
  if words.size >= 3
      and words[words.size - 3].ends_with("started")
      and words[words.size - 2] == style
      and words[words.size - 1].parse_digits(10) is some(garment)
      and 1 <= garment < Int.max_value() {
    position.is_knitting and position.garment == garment
  }
}

pub fn PanelLog.add_line(edit self, line: [u8]) {
  claim @begun >= old @begun

  @line_count += 1
  @add_words(line.words().list())
}

fn PanelLog.add_words(edit self, words: [[u8]]) {
  claim @begun >= old @begun
  claim if is_lone_note(words) { adds_only_doubt(old self, self) }

  // A note that doesn't name the style leaves the position as it was.
  claim if is_lone_note(words) and every word in words { word != old @style } {
    @reading == old @reading
  }

  // No note can hide a start. The machine is never taken to be idle, or on another garment.
  claim if @reading is :known(position) { shows_any_start(position, words, old @style) }

  if words.is_empty() { return }
  time_words = count_time_words(words)
  body = words[time_words..]
  if body is ["#", ..] { return @check_note(words) }
  entry = parse_entry(body) else {
    @reading = :unknown(:unreadable_line(@line_count))
    return
  }

  // The time helps to tell one log's entries from another's, but adding a note mustn't.
  note_start = time_words + entry_words
  is_start = entry.event is :started and entry.style == @style
  @fingerprints.add(words[..note_start], is_start)
  @add_entry(entry)
  if note_start < words.size { @check_note(words[note_start..]) }
}

fn PanelLog.add_entry(edit self, entry: Entry) {
  if entry.style != @style {
    @reading = :unknown(:other_style(@line_count))
    return
  }

  if entry.event is not :ready { @has_panels = true }
  if entry.event is :started { @add_to_runs(entry.garment) }
  @apply(entry.event, entry.garment)
}

// A note that lacks its newline swallows the next line, as in `# yarn brstarted aran 8`. That can't
// be told from a remark, so it doesn't count as an entry, but the position can't be trusted either.
fn PanelLog.check_note(edit self, words: [[u8]]) {
  claim adds_only_doubt(old self, self)
  claim if every word in words { word != old @style } { @reading == old @reading }
  claim if @reading is :known(position) { shows_any_start(position, words, old @style) }

  :known(position) = copy @reading else return
  for at in 0..words.size - 2 {
    if may_hide_entry(words, at, @style, position) {
      @reading = :unknown(:unreadable_line(@line_count))
      return
    }
  }
}

// Whether the words from `at` on could end a line that it would be unsafe to miss. Missing a
// `ready`, a `finished` or an `aborted` only holds the machine up.
fn may_hide_entry(words: [[u8]], at: Size, style: Str, position: Position) -> Bool {
  if words[at + 1] != style or (at + 3 < words.size and words[at + 3] != "#") { return false }
  garment = parse_garment(words[at + 2]) else return false
  event = words[at]
  if event.ends_with("started") { return position != Position { garment, is_knitting: true } }
  is_commented_out = event == "spoiled" and at > 0 and words[at - 1] == "#"
  event.ends_with("spoiled") and not is_commented_out
}

// Returns what the lines since the last call say of the panels, with all the starts so far.
pub fn PanelLog.take_tally(edit self) -> Tally {
  var made = List<Span>(), lost = List<Span>()
  for garment, exists in replace(edit @news, Map()) {
    if exists { made.push(Span.only(garment)) } else { lost.push(Span.only(garment)) }
  }

  Tally {
    started: Garments.of(@runs.map(run => Span { first: run.first, last: run.last })),
    lost: Garments.of(lost),
    made: Garments.of(made),
  }
}

fn PanelLog.add_to_runs(edit self, garment: LoggedGarment) {
  if edit @runs.last() is some(run) and run.last + 1 == garment {
    run.last = garment
  } else {
    @runs.push(Run { line: @line_count, first: garment, last: garment })
  }
}

fn PanelLog.apply(edit self, event: Event, garment: LoggedGarment) {
  claim if event is :spoiled {
    @reading == old @reading and @begun == old @begun
  } else {
    @begun == max(old @begun, if event is :ready { garment - 1 } else { garment })
  }

  claim if event is :started { @reading == :known(Position { garment, is_knitting: true }) }

  // A machine is only taken to be idle if it says so, or ends the very panel that it started.
  claim if event is not :spoiled and @reading is :known(now) and not now.is_knitting {
    event is :ready or old @reading == :known(Position { garment, is_knitting: true })
  }

  // A panel exists once it's finished while in progress, until it's started again or spoiled.
  claim every other: LoggedGarment {
    @news.get(other)
      == if other != garment {
        (old @news).get(other)
      } else if event is :started | :spoiled {
        some(false)
      } else if event is :finished
          and old @reading == :known(Position { garment, is_knitting: true }) {
            some(true)
          } else {
            (old @news).get(other)
          }
  }

  is_in_progress = @reading == :known(Position { garment, is_knitting: true })
  if event is :started | :spoiled { @news[garment] = false }
  if event is :finished and is_in_progress { @news[garment] = true }
  @reading = match event {
    :started => :known(Position { garment, is_knitting: true })
    :finished | :aborted if not is_in_progress => :unknown(:not_in_progress(@line_count))
    :finished => :known(Position { garment: garment + 1, is_knitting: false })
    :ready | :aborted => :known(Position { garment, is_knitting: false })
    :spoiled => @reading  // A reject may be logged at any time, wherever the machine is.
  }

  if event is not :spoiled {
    @begun = max(@begun, if event is :ready { garment - 1 } else { garment })
  }
}
