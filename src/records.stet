// What the watcher keeps for a style: its ledger, and a copy of each program that the ledger names.
import io
import json
import ./design { Digest, digest_of }
import ./disk_file { read_if_present }
import ./ledger { Ledger }
import ./trouble { Trouble }

// `saved` is the ledger that's known to be on the disk for good.
pub type Records { folder: Path, saved: Ledger? = none }

pub fn Records.new(folder: Path) -> Records { Records { folder } }

fn Records.ledger_path(self) -> Path { "{@folder}/ledger.json" }
fn Records.program_path(self, digest: Digest) -> Path { "{@folder}/programs/{digest}" }

pub fn Records.load(self) -> Ledger? {
  if @saved is some(saved) { return saved }
  source = read_if_present(@ledger_path()) else return none
  json.decode_saved<Ledger>(source) catch e {
    fail Trouble { message: "{@ledger_path().display()} is damaged: {e}" }
  }
}

// A ledger that was only loaded is saved again, since the run that wrote it may have died before it
// was synced.
pub fn Records.save(edit self, ledger: Ledger) {
  // A save that fails may still have taken effect, so nothing is remembered after it.
  claim if succeeds { @saved == ledger } else { @saved is none }
  claim if succeeds {
    old @saved == ledger or io.save(@ledger_path(), _, true) returned _
  }

  if @saved == ledger { return }
  @saved = none
  io.make_folders(@folder)
  io.save(@ledger_path(), json.pretty(json.encode(ledger)) + "\n")
  @saved = ledger
}

pub fn Records.keep_program(self, source: [u8]) {
  io.make_folders("{@folder}/programs")
  io.save(@program_path(digest_of(source)), source)
}

pub fn Records.program(self, digest: Digest) -> List<u8> {
  claim if succeeds { digest_of(result) == digest }

  path = @program_path(digest)
  source = io.read(path)
  if digest_of(source) != digest { fail Trouble { message: "{path.display()} is damaged" } }
  source
}
