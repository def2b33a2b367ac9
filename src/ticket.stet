// A ticket, and the line of text that a machine goes by.
import ./factory { is_other_style }
import ./panel_log { Garment }

part ticket_lemmas

// The garments that a revision's programs may be used for. The newest revision has no last one.
pub data Ticket { revision: Size, first: Garment, last: Int? }

pub spec fn Ticket.covers(self, garment: Int) -> Bool {
  @first <= garment and if @last is some(last) { garment <= last } else { true }
}

// How a machine reads `aran revision 1 from 1 to 5`, as README.md tells it to. This is the revision
// that the text lets it knit the garment with, if any.
pub spec fn revision_allowed(text: [u8], style: [u8], garment: Int) -> Int? {
  words = (try (try text.strip_suffix("\n")).strip_prefix(style + " revision ")).parts(' ')
  if words.size != 3 and words.size != 5 { return none }
  if words[1] != "from" or garment < try parsed_int(words[2]) { return none }
  if words.size == 5 and (words[3] != "to" or garment > try parsed_int(words[4])) { return none }
  parsed_int(words[0])
}

// A machine that reads the text may knit just the ticket's garments, with just its revision.
pub spec fn Ticket.is_said_by(self, text: [u8], style: [u8]) -> Bool {
  every garment: Garment {
    if @covers(garment) {
      revision_allowed(text, style, garment) is some(number) and number == @revision
    } else {
      revision_allowed(text, style, garment) is none
    }
  }
}

pub fn Ticket.line(self, style: Str) -> Text {
  claim @is_said_by(result, style)
  claim result == style + " revision " + body(self) + "\n"

  end = if @last is some(last) { " to {last}" } else { "" }
  text = "{style} revision {@revision} from {@first}{end}\n"
  proof body_is_read(self, style)
  text
}

// What the watcher makes of a ticket that it finds, which anyone may have written.
pub type Wording =
  | this_style(revision: Int, has_end: Bool)
  | other_style(heading: Text)  // its first three words, as a line for `newest`
  | unrecognized

// It only counts as this style's if it's spaced as `Ticket.line` writes it. Another style's counts
// however it's spaced, since a machine may still knit by it.
pub fn parse_ticket(text: Str, style: Str) -> Wording {
  if text.strip_prefix("{style} revision ") is some(rest) {
    revision = rest.cut(' ').0.to_int() else return :unrecognized
    return :this_style(revision, rest.contains(" to "))
  }

  [name, "revision", digits, ..] = text.words().list() else return :unrecognized
  if digits.parse_digits(10) is none or not is_other_style(name, style) { return :unrecognized }
  :other_style("{name} revision {digits}\n")
}

// The watcher reads its own tickets back, which is how it notices a ledger that was lost.
pub proof fn revision_reads_back(ticket: Ticket, style: Str) {
  claim parse_ticket(ticket.line(style), style) is :this_style(revision, _)
    and revision == ticket.revision

  cut_join(signed_decimal(ticket.revision), ' ', range_text(ticket) + "\n")
}
