// The owner's list of a style's garments that are sewn up or scrapped.
import ./disk_file { Cache }
import ./garments { Garments, Span }
import ./panel_log { Garment }
import ./trouble { Trouble }

type Listing = listed(Garments) | bad_line(number: Int)

pub type ClosedList { style: Text, path: Path, cache: Cache<Listing> }

pub fn ClosedList.new(style: Str, path: Path) -> ClosedList {
  ClosedList { style, path, cache: Cache.new() }
}

// Returns the garments that are listed now. A missing file lists none.
pub fn ClosedList.read(edit self) -> Garments {
  listing = disk_file.summary(edit @cache, @path, parse_listing) catch e {
    fail Trouble { message: "closed/{@style} can't be read ({e.reason})" }
  }

  match listing else :listed(Garments.new()) {
    :listed(garments) => garments
    :bad_line(number) => {
      fail Trouble { message: "line {number} of closed/{@style} isn't a garment or a range" }
    }
  }
}

fn parse_listing(source: [u8]) -> Listing {
  var spans = List<Span>(), line_number = 0
  for line in (source.strip_prefix("\u{feff}") else source).split('\n') {
    line_number += 1
    if line.trim().is_empty() { continue }
    spans.push(parse_span(line.trim()) else return :bad_line(line_number))
  }

  :listed(Garments.of(spans))
}

// Reads `7` or `1-40`.
fn parse_span(line: [u8]) -> Span? {
  (start, end) = line.cut('-')
  first = try Garment.of(try start.parse_digits(10))
  last = try Garment.of(try (end else start).parse_digits(10))
  if first <= last { Span { first, last } } else { none }
}
