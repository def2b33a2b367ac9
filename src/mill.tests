// A small factory on a simulated disk, for the tests that run the real main.
import server/scenarios { main_host, read_file, remove_file, run_command, write_file }
import ./main

const config = """
  \{"styles": [\{"name": "aran", "panels": [
    \{"name": "front", "machine": "m1", "file": "front.k"},
    \{"name": "back", "machine": "m2", "file": "back.k"},
    \{"name": "sleeves", "machine": "m3", "file": "sleeve.k"}
  ]}]}
  """

const config_without_sleeves = """
  \{"styles": [\{"name": "aran", "panels": [
    \{"name": "front", "machine": "m1", "file": "front.k"},
    \{"name": "back", "machine": "m2", "file": "back.k"}
  ]}]}
  """

pub const machines: List<Text> = ["m1", "m2", "m3"]
pub const ledger_path = "mill/records/aran/ledger.json"
pub const closed_path = "mill/closed/aran"

// The machines start out idle at garment 1, and have the same programs as the design folder.
pub fn with_mill(scene: fn()) {
  scenarios.run(main.main, autostart: false, files: [("mill/factory.json", config)], () => {
    for machine in machines { start_log_afresh(machine, "ready aran 1") }
    for (machine, file) in [("m1", "front"), ("m2", "back"), ("m3", "sleeve")] {
      install(machine, file, "{file} 0")
    }

    scene()
  })
}

// The front is at garment 5, the back at 3 and the sleeves at 4. Then two programs are edited.
pub fn with_two_edits(scene: fn()) {
  with_mill(() => {
    once()
    log("m1", "started aran 5")
    log("m2", "started aran 3")
    knit("m3", 3)
    save_design("front", "front 1")
    save_design("back", "back 1")
    scene()
  })
}

// Takes the sleeves out of factory.json.
pub fn drop_sleeves() { write_file("mill/factory.json", config_without_sleeves) }

// The machine comes with this program, and its design file is the same.
pub fn install(machine: Str, file: Str, source: Str) {
  write_file("mill/machines/{machine}/program", source)
  save_design(file, source)
}

// Puts a folder where a file should be.
pub fn replace_with_folder(path: Str) {
  remove_file(path)
  write_file("{path}/stray", "x\n")
}

// Access to the file is refused until `allow_all`.
pub fn deny(path: Str) { main_host().edit_disk(disk => disk.denied.push(path)) }
pub fn allow_all() { main_host().edit_disk(disk => disk.denied = []) }

pub fn report_of(command: Str, exit_code: Int = 0) -> List<Text> {
  outcome = run_command("{command} mill")
  expect (outcome.exit_code, outcome.stderr) == (exit_code, "")
  outcome.stdout.lines().map(line => copy line.trim_prefix("aran: "))
}

pub fn once() { _ = report_of("once") }

pub fn log(machine: Str, entry: Str) {
  path = "mill/machines/{machine}/log"
  write_file(path, "{read_file(path) else ""}{entry}\n")
}

pub fn program(machine: Str) -> Text? { read_file("mill/machines/{machine}/program") }

pub fn ticket(machine: Str) -> Text? {
  read_file("mill/machines/{machine}/ticket").map(text => copy text.trim())
}

pub fn newest(machine: Str) -> Text? { read_file("mill/machines/{machine}/newest") }

// Returns the revision that the machine's ticket lets it knit this garment with.
pub fn allowed_revision(machine: Str, garment: Int) -> Text? {
  text = try ticket(machine)
  words = text.words().list()
  first = try words[4].to_int()
  last = words.get(6)?.to_int() else garment
  if first <= garment <= last { words[2] } else { none }
}

pub fn knit(machine: Str, garment: Int) {
  log(machine, "started aran {garment}\nfinished aran {garment}")
}

pub fn knit_all(machine: Str, first: Int, last: Int) {
  for garment in first..=last { knit(machine, garment) }
}

pub fn save_design(file: Str, source: Str) { write_file("mill/designs/aran/{file}.k", source) }

pub fn staged(machine: Str, revision: Int) -> Text? {
  read_file("mill/machines/{machine}/staged/revision-{revision}")
}

// Changes a part of factory.json.
pub fn edit_config(was: Str, now: Str) {
  config_text = read_file("mill/factory.json") else panic("the mill has one")
  expect config_text.contains(was)
  write_file("mill/factory.json", config_text.replace(was, now))
}

pub fn restore_config() { write_file("mill/factory.json", config) }

pub fn start_log_afresh(machine: Str, entry: Str) {
  write_file("mill/machines/{machine}/log", "{entry}\n")
}

pub fn saved_ledger() -> Text { read_file(ledger_path) else panic("a round saved a ledger") }

// Returns what a report lists under `knit again`, such as ["back: garments 4-5"].
pub fn knit_again_in(report: [Text]) -> List<Text> {
  report.filter(line => line.starts_with("knit again")).map(line => {
    rest = line.strip_prefix("knit again: the ") else panic("it names a panel")
    (panel, some(garments)) =
      rest.cut_text(" had the wrong program for ") else panic("it names the garments")
    "{panel}: {garments}"
  })
}

pub fn knit_again(command: Str) -> List<Text> { knit_again_in(report_of(command)) }

// Returns the report's count of old panels, such as "2 (back 2)".
pub fn still_needed(command: Str) -> Text {
  report_of(command)[0].cut_text("old panels still needed: ").1 else panic("there's no count")
}
