// What an audit needs of a log: its starts, and a way to tell whether it begins with the entries
// that were read before. Notes, and lines that aren't entries, leave no trace here.
import xxh
import ./garments { Garments, Span }
import ./panel_log { Garment, Run }

// Hashes of a log's entries, times included.
pub type Fingerprints {
  // Of the first entry, the first two, and so on. It's long, and each round takes a copy.
  prefixes: Frozen<List<u64>> = Frozen.of([]),
  last_entry: u64 = 0,
  last_start: u64 = 0,  // together with the entry before it
}

pub fn Fingerprints.new() -> Fingerprints { Fingerprints {} }

pub fn Fingerprints.add(edit self, words: [[u8]], is_start: Bool) {
  var entry: u64 = 0
  for word in words { entry = xxh.xxh64(word, entry) }
  prefix = xxh.xxh64(entry.le_bytes(), @prefixes.last() else 0)
  @prefixes.edit_value(prefixes => prefixes.push(prefix))
  if is_start { @last_start = xxh.xxh64(entry.le_bytes(), @last_entry) }
  @last_entry = entry
}

pub data History {
  runs: List<Run> = [],
  fingerprints: Fingerprints = Fingerprints.new(),
  in_progress: Garment? = none,
  is_cut_short: Bool = false,  // It stops in the middle of a line.
}

// How far a log had got when it was read.
pub data Bookmark {
  entries: Size,
  starts: Size,
  fingerprint: Text,
  start_in_progress: Text?,  // its fingerprint, together with the entry before it
}

pub fn count_starts(runs: [Run]) -> Size { runs.sum(run => run.last - run.first + 1) }

// Returns none if the log has no entries.
pub fn History.bookmark(self) -> Bookmark? {
  Bookmark {
    entries: @fingerprints.prefixes.size,
    starts: count_starts(@runs),
    fingerprint: (try @fingerprints.prefixes.last()).hex(16),
    start_in_progress: @in_progress.map(_ => @fingerprints.last_start.hex(16)),
  }
}

pub fn History.begins_with(self, earlier: Bookmark) -> Bool {
  @fingerprints.prefixes.get(earlier.entries - 1)?.hex(16) == earlier.fingerprint
}

// Returns the garments of all its starts but the first `count`.
pub fn History.started_after(self, count: Size) -> Garments {
  var spans = List<Span>(), to_skip = count
  for run in @runs {
    skipped = min(to_skip, run.last - run.first + 1)
    to_skip -= skipped
    if run.first + skipped <= run.last {
      spans.push(Span { first: run.first + skipped, last: run.last })
    }
  }

  Garments.of(spans)
}
