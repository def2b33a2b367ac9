import server/scenarios { becomes_true, remove_file, start_command, wait, write_file }
import ./mill {
  closed_path, deny, knit_all, ledger_path, program, replace_with_folder, report_of, save_design,
  still_needed, ticket, with_mill,
}

with scenarios

test "blank lines, overlaps, any order and an editor's marks are fine" {
  :listed(garments) = parse_listing("\u{feff}9\r\n\n 2-5\t\n  \n4-7\n20-9223372036854775807")
    else panic("it's a good list")
  expect garments.spans
    == [Span { first: 2, last: 7 }, Span.only(9), Span { first: 20, last: Int.max_value() }]
  expect parse_listing("3-3") == parse_listing("3\n")
}

test "the first line that isn't a garment or a range is named" {
  line = each(
    "9-3",
    "0",
    "0-4",
    "-4",
    "4-",
    "-",
    "+4",
    "1-2-3",
    "1 - 4",
    "1 4",
    "1,4",
    "# sewn",
    "4x",
    "9223372036854775808",
  )
  expect parse_listing("1\n\n{line}\nnor this") == :bad_line(3)
}

// Only the front has knitted garments 1 to 3, and it's due a new program.
fn with_three_fronts(scene: fn()) {
  with_mill(() => {
    knit_all("m1", 1, 3)
    save_design("front", "front 1")
    scene()
  })
}

test "a garment is closed just while it's listed" {
  with_three_fronts(() => {
    write_file(closed_path, "1-2\n4-90\n")
    expect still_needed("once") == "2 (back 1, sleeves 1)"
    expect ticket("m2") == "aran revision 0 from 1 to 3"
    remove_file(closed_path)
    expect still_needed(each("once", "status")) == "6 (back 3, sleeves 3)"
  })
}

test "a list that's wrong or unreadable closes nothing, and deliveries go on" {
  with_three_fronts(() => {
    write_file(closed_path, "1\n9-3\n")
    problem = match each(0..3) {
      0 => "line 2 of closed/aran isn't a garment or a range"
      1 => {
        replace_with_folder(closed_path)
        "closed/aran can't be read (it's a folder)"
      }
      else => {
        deny(closed_path)
        "closed/aran can't be read (access is denied)"
      }
    }

    for command in ["once", "status"] {
      lines = report_of(command, 1)
      expect lines[0] == "error: {problem}" and lines[1].ends_with(": 6 (back 3, sleeves 3)")
    }

    expect (program("m1"), ticket("m1")) == ("front 1", "aran revision 1 from 4")
  })
}

test "a bad list comes before any other error" {
  with_three_fronts(() => {
    write_file(closed_path, "x")
    write_file(ledger_path, "[")
    lines = report_of(each("once", "status"), 1)
    expect lines[0].starts_with("error: line 1 of closed/aran") and lines[1].contains("is damaged")
  })
}

test "a running watcher notices each change to the list" {
  with_three_fronts(() => {
    watcher = start_command("watch mill --settle 1s")
    for (list, needed) in [("1", 4), ("1-3", 0), ("2", 4)] {
      wait(5s)
      before = watcher.stdout().size
      write_file(closed_path, list)
      expect becomes_true(1100ms, () => watcher.stdout()[before..].contains("needed: {needed}"))
    }
  })
}
