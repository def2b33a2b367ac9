// A machine's folder. Machines lock their log to start a panel, so while a Machine holds that lock,
// what was read from the log stays true.
import file_details
import io
import ./follower { Follower }
import ./panel_log { Begun, Reading }

// A machine only needs the lock for a moment, and the style's other machines wait meanwhile.
const lock_wait = 250ms

pub type Machine {
  folder: Path,
  locked_log: LockedLog?,
  pub readonly reading: Reading,
  pub readonly begun: Begun,
}

type LockedLog { file: io.File, stat: io.Stat }

// Locks and reads the machine's log. If that fails, its position is unknown.
pub fn Machine.visit(folder: Path, edit follower: Follower) -> Machine {
  locked_log = lock_and_read("{folder}/log", edit follower) catch e {
    reading = Reading.unknown(:unavailable("{e.reason}"))
    return Machine { folder, locked_log: none, reading, begun: follower.begun() }
  }

  Machine { folder, locked_log, reading: follower.reading(), begun: follower.begun() }
}

fn lock_and_read(path: Path, edit follower: Follower) -> LockedLog {
  file = file_details.open_regular_file(path)
  file.lock(lock_wait, shared: true)
  stat = follower.catch_up(file)
  LockedLog { file, stat }
}
