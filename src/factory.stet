// What the factory knits and on which machines, as factory.json says, and where its files are.
import io
import json { Json }
import ./trouble { Trouble }

// A name is used for a folder, and as one word of a log or a ticket.
pub type Name = Text where is_name(it), "must be one word with no slash, and not begin with a dot"
pub type FileName = Text where is_file_name(it), "must be a file's name, with no slash"

// One part of a garment. Its program is the design folder's `file`, which panels may share.
pub data Panel { name: Name, machine: Name, file: FileName }
pub data Style { name: Name, panels: Panels }
type Panels = List<Panel> where it.size > 0, "must list at least one panel"

data Config { styles: List<Style> }

Config is Json

pub type Factory { pub readonly top: Path, pub readonly styles: List<Style> }

fn is_file_name(text: Str) -> Bool {
  text is not "" | "." | ".." and text.chars.all(c => c != '/' and not c.is_unsafe_to_print())
}

fn is_name(text: Str) -> Bool {
  is_file_name(text) and not text.starts_with(".") and not text.chars.any(c => c.is_space())
}

// Whether a file's first word is the style's name. An editor may have put a byte order mark first.
pub fn is_this_style(word: Str, style: Str) -> Bool { word == style or word == "\u{feff}{style}" }

pub fn is_other_style(word: Str, style: Str) -> Bool {
  is_name(word) and not is_this_style(word, style)
}

pub fn Factory.open(top: Path) -> Factory {
  source = io.read("{top}/factory.json") catch e { fail Trouble { message: e.unquoted() } }
  Factory { top, styles: parse_styles(source) }
}

fn parse_styles(source: [u8]) -> List<Style> {
  config = json.decode_strict<Config>(source) catch e {
    fail Trouble { message: "factory.json: {e}" }
  }

  refuse_repeats("style", config.styles.map(style => style.name))
  refuse_repeats("machine", config.styles.flat_map(style => style.panels.map(p => p.machine)))
  for style in config.styles {
    refuse_repeats("panel", style.panels.map(panel => panel.name))
  }

  take config.styles
}

fn refuse_repeats(kind: Str, names: [Name]) {
  var seen = Set<Text>()
  for name in names {
    if seen.has(name) {
      fail Trouble { message: "factory.json: {kind} {name} is listed twice" }
    }

    seen.add(name)
  }
}

pub fn Factory.design_folder(self, style: Style) -> Path { "{@top}/designs/{style.name}" }
pub fn Factory.machine_folder(self, panel: Panel) -> Path { "{@top}/machines/{panel.machine}" }
pub fn Factory.records_folder(self, style: Style) -> Path { "{@top}/records/{style.name}" }
pub fn Factory.closed_path(self, style: Style) -> Path { "{@top}/closed/{style.name}" }

// Only one process delivers to a factory at a time. The system releases the lock however it ends.
pub fn Factory.lock(self) -> io.Lock {
  io.make_folders("{@top}/records")
  io.lock("{@top}/records/.lock", 0s) catch io.Error { reason: :busy, .. } {
    fail Trouble { message: "another watcher is using {@top.display()}" }
  }
}
