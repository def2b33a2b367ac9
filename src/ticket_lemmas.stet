// Why a ticket's text reads back. Its `body` is what comes between `revision ` and the newline.
part of ticket

spec fn range_text(ticket: Ticket) -> [u8] {
  start = "from" + [' '] + signed_decimal(ticket.first)
  if ticket.last is some(last) {
    start + [' '] + ("to" + [' '] + signed_decimal(last))
  } else {
    start
  }
}

spec fn body(ticket: Ticket) -> [u8] {
  signed_decimal(ticket.revision) + [' '] + range_text(ticket)
}

proof fn number_is_a_word(n: Int) {
  claim not signed_decimal(n).has(' ') and parsed_int(signed_decimal(n)) == some(n)
}

proof fn body_has_words(ticket: Ticket) {
  claim body(ticket).parts(' ')
    == if ticket.last is some(last) {
      [
        signed_decimal(ticket.revision),
        "from",
        signed_decimal(ticket.first),
        "to",
        signed_decimal(last),
      ]
    } else {
      [signed_decimal(ticket.revision), "from", signed_decimal(ticket.first)]
    }

  number_is_a_word(ticket.revision)
  number_is_a_word(ticket.first)
  parts_join(signed_decimal(ticket.revision), ' ', range_text(ticket))
  parts_join("from", ' ', signed_decimal(ticket.first))
  if ticket.last is some(last) {
    number_is_a_word(last)
    parts_join("to", ' ', signed_decimal(last))
    parts_join(
      "from" + [' '] + signed_decimal(ticket.first),
      ' ',
      "to" + [' '] + signed_decimal(last),
    )
  }
}

proof fn body_is_read(ticket: Ticket, style: [u8]) {
  claim ticket.is_said_by(style + " revision " + body(ticket) + "\n", style)

  body_has_words(ticket)
}
