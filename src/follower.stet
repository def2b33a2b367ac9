// Follows a machine's log as it grows, and starts over if it's replaced, cut or edited.
import io
import ./history { History }
import ./panel_log { Begun, PanelLog, Reading }
import ./tally { Tally }

// How much of what was last read is compared with the file, to tell that it has only grown.
const overlap = 4096

// Whether a log has an entry for its style other than `ready`. To be sure that it has none takes
// all of it.
pub type PanelEntries = present | absent | uncertain

pub type Follower {
  style: Text,
  log: PanelLog,
  begun_earlier: Begun = 0,   // by the logs before this one, which may not have reached the ledger
  pub readonly tally: Tally,  // of this log and those before it
  seen: io.Stat? = none,
  offset: Size = 0,
  tail: List<u8> = [],          // the bytes just before `offset`
  partial_line: List<u8> = [],  // what follows the last newline
}

pub fn Follower.new(style: Str) -> Follower {
  Follower { style, log: PanelLog.new(style), tally: Tally.new() }
}

// Half a line may turn out to be a `started`, so it leaves the position unknown.
pub fn Follower.reading(self) -> Reading {
  if @partial_line.is_empty() { @log.reading } else { :unknown(:unfinished_line) }
}

pub fn Follower.begun(self) -> Begun { max(@begun_earlier, @log.begun) }

// Half a line may turn out to be a panel's, too.
pub fn Follower.panel_entries(self) -> PanelEntries {
  if @log.has_panels { :present } else if @partial_line.is_empty() { :absent } else { :uncertain }
}

// Half a line may turn out to end the panel in progress.
pub fn Follower.history(self) -> History {
  if @partial_line.is_empty() { return @log.history() }
  History { ..@log.history(), in_progress: none, is_cut_short: true }
}

pub fn Follower.forget_panels(edit self) { @tally = @tally.starts_only() }

// Reads what's new in the log, and returns its state on the disk from before that.
pub fn Follower.catch_up(edit self, file: io.File) -> io.Stat {
  claim @begun() >= (old self).begun()  // This holds whatever became of the log.

  // The part of a log that wasn't read may spoil the panels in the part that was.
  claim if fails { @tally == old @tally }

  stat = file.stat()
  if not @is_continued_by(file, stat) {
    self = Follower { ..Follower.new(@style), begun_earlier: @begun(), tally: @tally }
  }

  @seen = none  // If the read fails, the next one starts over.
  file.read_with(at: @offset, max_bytes: stat.size - @offset, chunk => @add(chunk))
  @tally = @tally.followed_by(@log.take_tally())
  @seen = stat
  stat
}

// The bytes are compared even if the stat is the same, since a rewrite can keep the size and time.
fn Follower.is_continued_by(self, file: io.File, stat: io.Stat) -> Bool {
  seen = @seen else return false
  (stat == seen or (stat.is_same_file(seen) and stat.size > @offset))
    and file.read_exact(@offset - @tail.size, @tail.size) == @tail
}

fn Follower.add(edit self, chunk: [u8]) {
  @offset += chunk.size
  @tail.extend(chunk.last_items(overlap))
  @tail = copy @tail.last_items(overlap)

  var rest = chunk
  while rest.cut('\n') is (line, some(after)) {
    @partial_line.extend(line)
    @log.add_line(@partial_line)
    @partial_line.clear()
    rest = after
  }

  @partial_line.extend(rest)
}
