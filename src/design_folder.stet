// A style's design folder, where programmers save their edits.
import io
import ./design { Digest, Grouping, Program, Programs, digest_of }
import ./disk_file { Cache }
import ./factory { Panel }
import ./trouble { Outdated }

// Why a file in the design folder can't be used.
pub type Flaw = missing | empty | bad_term(line_number: Int) | unreadable(reason: Text)

type Draft = usable(Program) | flawed(Flaw)
type Source { cache: Cache<Draft>, draft: Draft = :flawed(:missing) }

// `sources` is by file, so that panels that share one always see the same draft of it.
pub type DesignFolder {
  folder: Path,
  panels: List<Panel>,
  sources: Map<Text, Source>,
  settle: Duration,
  last_edit: MonotonicTime,
  pub readonly is_settled: Bool = false,  // No file has changed for `settle`, as of the last look.
}

pub fn DesignFolder.new(folder: Path, panels: [Panel], settle: Duration) -> DesignFolder {
  var sources = Map<Text, Source>()
  for panel in panels { sources[panel.file] = Source { cache: Cache.new() } }
  DesignFolder { folder, panels, sources, settle, last_edit: Clock.monotonic() }
}

fn parse_draft(source: [u8]) -> Draft {
  if source.is_empty() { return :flawed(:empty) }
  terms = design.read_terms(source) catch e { return :flawed(:bad_term(e.line_number)) }
  :usable(Program { digest: digest_of(source), terms })
}

fn load_draft(edit cache: Cache<Draft>, path: Path) -> Draft {
  draft = disk_file.summary(edit cache, path, parse_draft) catch e {
    return :flawed(:unreadable("{e.reason}"))
  }

  draft else :flawed(:missing)
}

// Edits are timed from when they're seen, since a file's own times may come from another clock.
pub fn DesignFolder.refresh(edit self) {
  for file, edit source in @sources {
    draft = load_draft(edit source.cache, "{@folder}/{file}")
    if draft != source.draft { @last_edit = Clock.monotonic() }
    source.draft = draft
  }

  @is_settled = Clock.monotonic() - @last_edit >= @settle
}

// Returns none if any file can't be used, since it may hold the other half of an edit.
fn DesignFolder.drafts(self) -> Programs? {
  var programs = Programs()
  for panel in @panels {
    :usable(program) = @sources[panel.file].draft else return none
    programs[panel.name] = program
  }

  programs
}

// Groups the drafts that can replace the `current` programs together.
pub fn DesignFolder.group_edits(self, current: Programs) -> Grouping {
  drafts = @drafts() else return Grouping { programs: none, conflicts: [] }
  design.group(@panels.map(panel => panel.name), current, drafts)
}

// Lists the files that can't be used, by name.
pub fn DesignFolder.flaws(self) -> List<(Text, Flaw)> {
  var found = List<(Text, Flaw)>()
  for file, source in @sources {
    if source.draft is :flawed(flaw) { found.push((file, flaw)) }
  }

  found
}

// Whether a file that differs from its current program is still open for writing. Linux can't
// always tell, as on a network disk, and then it counts as closed.
pub fn DesignFolder.is_being_written(self, current: Programs) -> Bool {
  @panels.any(panel => {
    @sources[panel.file].draft is :usable(program)
      and current.get(panel.name) != program
      and io.is_open_for_writing("{@folder}/{panel.file}") == true
  })
}

// Fails if the file is no longer the draft that was checked.
pub fn DesignFolder.read_draft(self, panel: Panel, digest: Digest) -> List<u8> {
  claim if succeeds { digest_of(result) == digest }

  found = disk_file.read_if_present("{@folder}/{panel.file}") catch e {
    // It keeps being rewritten, or something else has taken its place.
    if e.reason is :changed | :is_folder | :not_file | :not_folder { fail Outdated {} }
    fail e
  }

  source = found else fail Outdated {}
  if digest_of(source) != digest { fail Outdated {} }
  source
}
