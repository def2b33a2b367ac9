// Reads a file that may be missing, or may not be a regular file at all, and can remember what was
// made of it while it stays the same.
import file_details
import io
import system { FileTime }

// A file that changed this recently could change again and keep its times. FAT's tick is 2 s.
const clock_tick = 2s

data Stamp { stat: io.Stat, changed: FileTime }

pub type Cache<T> { entry: (Stamp, T)? }

pub fn Cache.new() -> Cache<T> { Cache { entry: none } }

// Unlike `io.read`, this doesn't hang on a named pipe.
pub fn read_if_present(path: Path) -> List<u8>? {
  file = open_if_present(path) else return none
  file.read_all()
}

fn open_if_present(path: Path) -> io.File? {
  file_details.open_regular_file(path) catch io.Error { reason: :missing, .. } { none }
}

// Returns what `summarize` makes of the file's bytes, or none if there's no file.
pub fn summary<T: Copy + Owned>(edit cache: Cache<T>, path: Path, summarize: fn([u8]) -> T) -> T? {
  now = Clock.now()
  file = open_if_present(path) else return none
  stamp = Stamp { stat: file.stat(), changed: file_details.metadata_of(file).changed }
  if cache.entry is some((seen, known)) and seen == stamp { return known }

  fresh = summarize(file.read_all())
  cache.entry = if stamp.changed < FileTime.of(now - clock_tick) { (stamp, fresh) } else { none }
  fresh
}
