// A ticket, and the line of text that a machine goes by.
import ./panel_log { Garment }

part ticket_lemmas

// The garments that a revision's programs may be used for. The newest revision has no last one.
pub data Ticket { revision: Size, first: Garment, last: Int? }

pub spec fn Ticket.covers(self, garment: Int) -> Bool {
  @first <= garment and if @last is some(last) { garment <= last } else { true }
}

// How a machine reads `aran revision 1 from 1 to 5`, as README.md tells it to. This is the revision
// that the text lets it knit the garment with, if any.
pub spec fn revision_allowed(text: [u8], style: [u8], garment: Int) -> Int? {
  words = (try (try text.strip_suffix("\n")).strip_prefix(style + " revision ")).parts(' ')
  if words.size != 3 and words.size != 5 { return none }
  if words[1] != "from" or garment < try parsed_int(words[2]) { return none }
  if words.size == 5 and (words[3] != "to" or garment > try parsed_int(words[4])) { return none }
  parsed_int(words[0])
}

// A machine that reads the text may knit just the ticket's garments, with just its revision.
pub spec fn Ticket.is_said_by(self, text: [u8], style: [u8]) -> Bool {
  every garment: Garment {
    if @covers(garment) {
      revision_allowed(text, style, garment) is some(number) and number == @revision
    } else {
      revision_allowed(text, style, garment) is none
    }
  }
}

pub fn Ticket.line(self, style: Str) -> Text {
  claim @is_said_by(result, style)
  claim result == style + " revision " + body(self) + "\n"

  end = if @last is some(last) { " to {last}" } else { "" }
  text = "{style} revision {@revision} from {@first}{end}\n"
  proof body_is_read(self, style)
  text
}

// Returns the revision that a ticket's text names, if it's for this style.
pub fn named_revision(text: Str, style: Str) -> Int? {
  rest = try text.strip_prefix("{style} revision ")
  rest.cut(' ').0.to_int()
}

// The watcher reads its own tickets back, which is how it notices a ledger that was lost.
pub proof fn revision_reads_back(ticket: Ticket, style: Str) {
  claim named_revision(ticket.line(style), style) == ticket.revision

  cut_join(signed_decimal(ticket.revision), ' ', range_text(ticket) + "\n")
}
