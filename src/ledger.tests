fn idle(garment: Garment) -> Position { Position { garment, is_knitting: false } }
fn knitting(garment: Garment) -> Position { Position { garment, is_knitting: true } }

fn Ledger.revise(edit self, positions: [Position]) -> Garment {
  @schedule(Programs(), positions)
  @newest().first_garment
}

test "the machine that's furthest ahead sets the changeover" {
  var ledger = Ledger.new(Programs(), [])
  expect ledger.revise([idle(1), idle(1)]) == 1
  expect ledger.revise([idle(3), knitting(7), knitting(5)]) == 8
  expect ledger.revise([idle(9), knitting(7), idle(9)]) == 9
  expect ledger.ticket_for(7) == Ticket { revision: 1, first: 1, last: 7 }
  expect ledger.ticket_for(8) == Ticket { revision: 2, first: 8, last: 8 }
  expect ledger.ticket_for(1_000_000) == Ticket { revision: 3, first: 9, last: none }
}

test "a revision that nobody has begun is overtaken by the next" {
  var ledger = Ledger.new(Programs(), [])
  expect ledger.revise([knitting(4)]) == 5 and ledger.revise([idle(5)]) == 5
  expect ledger.revision_for(4) == 0 and ledger.revision_for(5) == 2
}

test "a machine that goes back doesn't take the changeover with it" {
  var ledger = Ledger.new(Programs(), [])
  ledger.note_begun(50)
  expect ledger.revise([idle(17), knitting(30)]) == 51
}

test "a saved ledger that breaks the rules is refused" {
  revisions = each(
    `[]`,
    `[{"first_garment": 2, "programs": {}}]`,
    `[{"first_garment": 1, "programs": {}}, {"first_garment": 11, "programs": {}}]`,
  )
  expect json.try_decode<Ledger>("\{\"begun\": 9, \"revisions\": {revisions}}") is none
}
