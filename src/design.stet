// What a knitting program has to match, and which edits can go into a revision together.
import codec
import sha256
import unicode

// A program is known by the SHA-256 of its bytes, in hex.
pub type Digest = Text where it.size == 64

pub fn digest_of(source: [u8]) -> Digest { codec.hex(sha256.sha256(source)) }

// `terms` are what it has to agree on with the other panels, such as "armhole" and "84 rows".
pub data Program { digest: Digest, terms: Map<Text, Text> }

// The programs for a garment, by the name of their panel.
pub type Programs = Map<Text, Program>

// `other_value` is none if only the other panel's draft names the term, and that's held back.
pub data Conflict { term: Text, panel: Text, value: Text, other_panel: Text, other_value: Text? }

// `programs` is none unless the edits that weren't held back make a new, whole and matching design.
pub data Grouping { programs: Programs?, conflicts: List<Conflict> }

const keyword = "match"

pub data BadTerm { line_number: Int }

// Reads the lines of the form `;;Match armhole: 84 rows`, which knitout takes for comments. A line
// that can't be read, or that contradicts an earlier one, fails, since skipping it would let a
// mismatch through.
pub fn read_terms(source: [u8]) -> Map<Text, Text> {
  match source {
    [0xef, 0xbb, 0xbf, ..] => read_utf8_terms(source[3..])
    [0xff, 0xfe, ..] => read_utf8_terms(from_utf16(source[2..], unit => unit.le16(0)))
    [0xfe, 0xff, ..] => read_utf8_terms(from_utf16(source[2..], unit => unit.be16(0)))
    else => read_utf8_terms(source)
  }
}

fn from_utf16(source: [u8], read_unit: fn([u8]) -> u16?) -> Text {
  Text.from_utf16(source.chunks(2).filter_map(read_unit))
}

fn read_utf8_terms(source: [u8]) -> Map<Text, Text> {
  var terms = Map<Text, Text>(), line_number = 0

  // A line ends with LF, CR LF or CR.
  for lines in source.split('\n') {
    for line in (lines.strip_suffix("\r") else lines).split('\r') {
      line_number += 1
      declaration = after_keyword(line) else continue
      (name, value) = parse_term(declaration) else fail BadTerm { line_number }
      if terms.get(name) is some(earlier) and earlier != value { fail BadTerm { line_number } }
      terms[name] = value
    }
  }

  terms
}

// Returns what follows `;;Match`, unless that's the start of a longer word.
fn after_keyword(line: [u8]) -> [u8]? {
  comment = (try line.trim().strip_prefix(";;")).trim()
  if not comment.first_items(keyword.size).equals_no_case_ascii(keyword) { return none }
  rest = comment[keyword.size..]
  if rest.first()?.is_letter() == true { none } else { rest }
}

fn parse_term(declaration: [u8]) -> (Text, Text)? {
  if not (try declaration.first()).is_space() { return none }
  (name, some(value)) = (try declaration.utf8()).cut(':') else return none
  if unicode.trim(name).is_empty() or unicode.trim(value).is_empty() { return none }
  (unicode.name_key(unicode.words(name).join(" ")), unicode.words(value).join(" "))
}

pub spec fn all_match(programs: Programs) -> Bool {
  every _, one in programs {
    every _, other in programs {
      every term, value in one.terms {
        if other.terms.get(term) is some(theirs) { theirs == value }
      }
    }
  }
}

pub fn first_conflict(programs: Programs) -> Conflict? {
  claim (result is none) == all_match(programs)

  for panel, program in programs {
    for other_panel, other in programs {
      for term, value in program.terms {
        if other.terms.get(term) is some(other_value) and other_value != value {
          return Conflict { term, panel, value, other_panel, other_value }
        }
      }
    }
  }

  none
}

spec fn goes_out_everywhere(term: Text, programs: Programs, drafts: Programs) -> Bool {
  every panel, program in programs {
    if drafts.get(panel) is some(draft) and draft.terms.has(term) { program.terms.has(term) }
  }
}

// A term only gets a new value if every panel whose draft names it goes out naming it.
spec fn changes_together(programs: Programs, current: Programs, drafts: Programs) -> Bool {
  every panel, program in programs {
    every term, value in program.terms {
      current.get(panel)?.terms.get(term) == value or goes_out_everywhere(term, programs, drafts)
    }
  }
}

// Finds a panel whose draft names the term, and whose program in this design doesn't.
fn panel_left_behind(term: Text, programs: Programs, drafts: Programs) -> Text? {
  claim (result is none) == goes_out_everywhere(term, programs, drafts)

  for panel, program in programs {
    draft = drafts.get(panel) else continue
    if draft.terms.has(term) and not program.terms.has(term) { return panel }
  }

  none
}

// Finds an edit that would change a term without a draft that names it too.
fn first_left_alone(programs: Programs, current: Programs, drafts: Programs) -> Conflict? {
  claim (result is none) == changes_together(programs, current, drafts)

  for panel, program in programs {
    for term, value in program.terms {
      if current.get(panel)?.terms.get(term) == value { continue }
      other_panel = panel_left_behind(term, programs, drafts) else continue
      return Conflict { term, panel, value, other_panel, other_value: none }
    }
  }

  none
}

// Groups the drafts that agree into a new design. Of two that conflict, each one that changed the
// term goes back to its current program, which may in turn hold back others that depend on it.
pub fn group(panels: [Text], current: Programs, drafts: Programs) -> Grouping {
  claim if result.programs is some(programs) {
    all_match(programs) and every panel in panels { programs.has(panel) }
  }

  claim if result.programs is some(programs) { changes_together(programs, current, drafts) }

  // Nothing is held back if the drafts all agree.
  claim if all_match(drafts) and every panel in panels { drafts.has(panel) } {
    result.conflicts.is_empty() and every panel in panels {
      if result.programs is some(programs) {
        programs.get(panel) == drafts.get(panel)
      } else {
        current.get(panel)?.digest == drafts.get(panel)?.digest
      }
    }
  }

  // A design that agrees is never stuck behind programs that don't.
  claim if all_match(drafts) and every panel in panels { drafts.has(panel) } {
    all_match(current) or result.programs is not none
  }

  // Programs that agree are only replaced for an edit, so taking a panel out makes no revision.
  claim if all_match(current) and result.programs is some(programs) {
    any panel, program in programs { current.get(panel)?.digest != program.digest }
  }

  var programs = Programs(), conflicts = List<Conflict>()
  spec do_agree = all_match(drafts) and every panel in panels { drafts.has(panel) }
  for at, panel in panels {
    invariant if do_agree {
      every name, program in programs { identical(drafts.get(name), some(program)) }
    }

    invariant if do_agree {
      every name in panels[..at] { programs.has(name) }
    }

    if (drafts.get(panel) else current.get(panel)) is some(program) { programs[panel] = program }
  }

  prove if do_agree { all_match(programs) }
  spec chosen = programs
  while (first_conflict(programs) else first_left_alone(programs, current, drafts))
      is some(conflict) {
    invariant if do_agree { conflicts.is_empty() and identical(programs, chosen) }

    conflicts.push(conflict)
    culprits = [conflict.panel, conflict.other_panel].filter(panel => {
      programs[panel].terms.get(conflict.term) != current.get(panel)?.terms.get(conflict.term)
    })

    // With no culprit, the programs that the machines came with are in conflict.
    if culprits.is_empty() { return Grouping { programs: none, conflicts } }
    for panel in culprits {
      programs[panel] = current.get(panel) else return Grouping { programs: none, conflicts }
    }
  }

  is_whole = panels.all(panel => programs.has(panel))
  is_edited = programs.any((panel, program) => current.get(panel)?.digest != program.digest)

  // If these agree and the current ones don't, it's new even with no edit: a panel was taken out.
  is_new = is_edited or first_conflict(current) is not none
  Grouping { programs: if is_whole and is_new { programs } else { none }, conflicts }
}
