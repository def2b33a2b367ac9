import codec
import sha256

fn program(source: Str) -> Program {
  Program { digest: codec.hex(sha256.sha256(source)), terms: read_terms(source) }
}

// Each source is a few terms and then a note, such as "side=1 arm=1 striped".
fn design(sources: [(Str, Str)]) -> Programs {
  Map.of(sources, ((panel, source)) => {
    lines = source.words().map(word => {
      if word.cut('=') is (term, some(value)) { ";;Match {term}: {value}" } else { "{word}" }
    })

    ("{panel}", program(lines.join("\n")))
  })
}

const panels: List<Text> = ["front", "back", "sleeve"]

fn original() -> Programs {
  design([("front", "side=1 arm=1"), ("back", "side=1"), ("sleeve", "arm=1")])
}

// Returns the panels whose edits are taken.
fn taken(edits: [(Str, Str)]) -> List<Text> {
  current = original()
  programs = group(panels, current, design(edits)).programs else return []
  panels.filter(panel => programs[panel] != current[panel])
}

test "terms are read wherever they are, whatever their spacing or the case of their names" {
  source = "\u{feff};;Match Gauge: 12\r\nknit + f1 3\n  ;; match  arm  hole :  84  rows \n;;Yarn: x"
  expect read_terms(source) == Map.of_pairs([("gauge", "12"), ("arm hole", "84 rows")])
  expect read_terms([0, 255, 10, 59, 59, 255]).is_empty()
}

test "names that only differ in case or spacing are one term, in any alphabet" {
  name = each("ÄRMEL loch", "A\u{308}rmel loch", "ärmel\u{a0}loch", "ärmel loch\u{a0}")
  expect read_terms(";;Match {name}: 84\u{a0}rows") == read_terms(";;Match ärmel loch: 84 rows")
}

test "a term's value keeps its case, in any alphabet" {
  value = each("Merino", "merino", "12 GG", "Écru", "Straße")
  expect read_terms(";;Match YARN: {value}")["yarn"] == value
}

test "a term that can't be read isn't skipped" {
  line = each(";;Match side 3", ";;Match side:", ";;Match : 3", ";;Match", ";;Match gauge: 7")
  expect read_terms(";;Match gauge: 12\n{line}") fails BadTerm { line_number: 2 }
}

// The ways that an editor may save a text.
type Encoding = utf8 | utf8_with_mark | utf16_little | utf16_big

fn Encoding.save(self, text: Str) -> List<u8> {
  var units = List<u16>()
  units.extend_utf16("\u{feff}{text}")
  match self {
    :utf8 => copy text.bytes
    :utf8_with_mark => concat(["\u{feff}", text])
    :utf16_little => units.flat_map(unit => unit.le_bytes())
    :utf16_big => units.flat_map(unit => unit.be_bytes())
  }
}

test "a file has the same terms and the same bad line, however it's saved" {
  encoding = each(Encoding.all)
  end = each("\n", "\r\n", "\r")
  text = ";;Match gauge: 7{end}{end};;Matches the back{end};;Match yarn: écru{end}"
  expect read_terms(encoding.save(text)) == Map.of_pairs([("gauge", "7"), ("yarn", "écru")])
  expect read_terms(encoding.save("{text};;Match{end}")) fails BadTerm { line_number: 5 }
}

test "a ;;Match is read or refused, whatever follows the word" (gap: Char, encoding: Encoding) {
  if gap is 'a'..='z' | 'A'..='Z' { return }  // That's another word.
  terms = read_terms(encoding.save(";;Match{gap}armhole: 90")) catch _ { return }
  expect terms == Map.of_pairs([("armhole", "90")])
}

test "edits that agree go together" {
  expect taken([("back", "side=1 striped")]) == ["back"]
  expect taken([("front", "side=1 arm=2"), ("sleeve", "arm=2")]) == ["front", "sleeve"]
}

test "an edit waits for the panels that it's sewn to, and holds up no others" {
  expect taken([("front", "side=1 arm=2")]) == []
  expect taken([("front", "side=1 arm=2"), ("back", "side=1 striped")]) == ["back"]
  expect taken([("front", "side=1 arm=2"), ("sleeve", "arm=1 ribbed")]) == ["sleeve"]
}

test "an edit that depends on one that's held back waits too" {
  expect taken([("front", "side=2 arm=2"), ("back", "side=2")]) == []
}

test "a design that hasn't changed isn't a revision" {
  expect group(panels, original(), original()) == Grouping { programs: none, conflicts: [] }
}

test "the first revision needs a program for every panel" {
  expect group(panels, Programs(), design([("front", "a"), ("back", "b")])).programs is none
  expect group(panels, Programs(), original()).programs == original()
}

test "a new panel that disagrees with the others makes no revision" {
  found = design([("front", "side=1 arm=1"), ("back", "side=1")])
  expect group(panels, found, design([("sleeve", "arm=2")])).programs is none
  expect group(panels, found, design([("sleeve", "arm=1")])).programs is not none
}

test "programs that were found in conflict make no revision until they're mended" {
  found = design([("front", "side=1"), ("back", "side=2"), ("sleeve", "plain")])
  expect group(panels, found, design([("sleeve", "ribbed")])).programs is none
  expect group(panels, found, design([("back", "side=1")])).programs is not none
}

const choices: List<Text> = [
  "x", "side=1", "side=2", "arm=2", "side=1 arm=1 x", "side=2 arm=2", "hem=1", "hem=2",
]

test "every small design gives matching programs, each a draft or the current one" {
  for front in choices {
    for back in choices {
      for sleeve in choices {
        drafts = design([("front", front), ("back", back), ("sleeve", sleeve)])
        grouping = group(panels, original(), drafts)
        programs = grouping.programs else original()
        expect panels.all(p => programs[p] == drafts[p] or programs[p] == original()[p])

        // An edit is only held back for a reason that's reported.
        for panel in panels {
          expect programs[panel] == drafts[panel]
            or grouping.conflicts.any(c => c.panel == panel or c.other_panel == panel)
        }

        for term in ["side", "arm", "hem"] {
          expect Set.of(panels.filter_map(p => copy programs[p].terms.get(term))).size <= 1
        }
      }
    }
  }
}

test "a pair of sleeves that share a file never part, whatever else is edited" {
  current =
    design([("front", "side=1 arm=1"), ("left", "arm=1"), ("back", "x"), ("right", "arm=1")])
  order = current.keys()
  for front in choices {
    for back in choices {
      for sleeve in choices {
        drafts = design([("front", front), ("left", sleeve), ("back", back), ("right", sleeve)])
        programs = group(order, current, drafts).programs else continue
        expect programs["left"] == programs["right"]
      }
    }
  }
}
