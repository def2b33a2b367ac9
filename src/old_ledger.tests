// Fakes the ledgers that earlier releases saved.
import server/scenarios { write_file }
import ./design { digest_of }
import ./mill {
  edit_config, install, knit_all, ledger_path, report_of, saved_ledger, start_log_afresh, with_mill,
}

with scenarios

// Leaves the ledger as it was before panels and open garments were kept.
pub fn drop_panel_records() {
  write_file(ledger_path, "{saved_ledger().cut_text(",\n  \"started\"").0}}")
  expect not saved_ledger().contains("is_original")
}

// Leaves the back's audit as it was before bookmarks were kept, with garment 4 listed. It has the
// last run that was checked instead.
pub fn drop_bookmarks(line: Int, first: Int, last: Int) {
  ledger = saved_ledger()
  rest = ledger.cut_text("\n  \"started\"").1 else panic("it has that field")
  run = "\{\"line\": {line}, \"first\": {first}, \"last\": {last}}"
  audits = "\"audits\": \{\"back\": \{\"checked\": {run}, \"mismatched\": [4]}}"
  write_file(ledger_path, "{ledger.cut_text("\"audits\"").0}{audits}, \"started\"{rest}")
}

fn saved_program(source: Str, terms: Str) -> Text {
  "\{\"digest\": \"{digest_of(source)}\", \"terms\": \{{terms}}}"
}

fn saved_revision(first: Int, edition: Str, front_rows: Int, back_rows: Int) -> Text {
  programs = [("front", front_rows), ("back", back_rows)].map(((panel, rows)) => {
    source = ";;Match armhole: {rows}\n{panel} {edition}\n"
    "\"{panel}\": {saved_program(source, "\"armhole\": \"{rows}\"")}"
  })

  "\{\"first_garment\": {first}, \"programs\": \{{programs.join(", ")}}}"
}

test "an earlier release's ledgers give garments, from the logs that are there" {
  with_mill(() => {
    edit_config(
      ",\n  \{\"name\": \"sleeves\", \"machine\": \"m3\", \"file\": \"sleeve.k\"}",
      `]}, {"name": "cable", "panels": [{"name": "scarf", "machine": "m3", "file": "scarf.k"}`,
    )

    for (machine, file) in [("m1", "front"), ("m2", "back")] {
      install(machine, file, ";;Match armhole: 90\n{file} B\n")
      write_file("mill/machines/{machine}/log", "")
      knit_all(machine, 1, 4)
      write_file("mill/machines/{machine}/newest", "aran revision 1\n")
      write_file("mill/machines/{machine}/ticket", "aran revision 1 from 3\n")
    }

    audit = `{"checked": {"line": 1, "first": 1, "last": 4}, "mismatched": []}`
    write_file(ledger_path, """
      \{"begun": 4, "audits": \{"front": {audit}, "back": {audit}},
      "revisions": [{saved_revision(1, "A", 84, 85)}, {saved_revision(3, "B", 90, 90)}]}
      """)

    start_log_afresh("m3", "ready cable 41")
    write_file(
      "mill/records/cable/ledger.json",
      """
        \{"begun": 40, "audits": \{"scarf": \{"mismatched": []}},
        "revisions": [\{"first_garment": 1, "programs": \{"scarf": {saved_program("sleeve 0", "")}}}]}
        """,
    )

    expect report_of("garments") == [
      "garments 1-2, revision 0: programs disagree",
      "garments 3-4, revision 1: whole",
      "whole garments: 2 of 4",
      "cable: whole garments: 0 of 0",
    ]
  })
}
