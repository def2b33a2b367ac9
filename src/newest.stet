// The line in a machine's `newest` file, such as `aran revision 2`. It's kept apart from the
// ledger, so that it gives away one that was lost, or restored from a backup.
import ./factory { is_other_style, is_this_style }

// What the file says of a style. It's `unrecorded` if it's missing.
pub type Newest = revision(Int) | unrecorded | other_style | unreadable

pub fn newest_line(style: Str, number: Size) -> Text { "{style} revision {number}\n" }

pub fn parse_newest(source: [u8], style: Str) -> Newest {
  text = source.utf8() else return :unreadable
  if text.trim().has('\n') { return :unreadable }
  [name, "revision", digits] = text.words().list() else return :unreadable
  number = digits.parse_digits(10) else return :unreadable
  if is_this_style(name, style) { return :revision(number) }
  if is_other_style(name, style) { :other_style } else { :unreadable }
}
