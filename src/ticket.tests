test "a ticket is written as README.md shows it" {
  expect Ticket { revision: 1, first: 1, last: 5 }.line("aran") == "aran revision 1 from 1 to 5\n"
  expect Ticket { revision: 2, first: 6, last: none }.line("aran") == "aran revision 2 from 6\n"
}

test named_revision {
  "aran revision 12 from 6\n", "aran"  => 12
  "arans revision 12 from 6\n", "aran" => none
  "aran revision x from 6\n", "aran"   => none
  "", "aran"                           => none
}
