test "a ticket is written as README.md shows it" {
  expect Ticket { revision: 1, first: 1, last: 5 }.line("aran") == "aran revision 1 from 1 to 5\n"
  expect Ticket { revision: 2, first: 6, last: none }.line("aran") == "aran revision 2 from 6\n"
}

test parse_ticket {
  "aran revision 12 from 6\n", "aran"        => :this_style(12, false)
  "aran revision 12 from 6 to 9\n", "aran"   => :this_style(12, true)
  "to revision 12 from 6\n", "to"            => :this_style(12, false)
  "arans revision 12 from 6\n", "aran"       => :other_style("arans revision 12\n")
  " polo  revision\n007", "aran"             => :other_style("polo revision 007\n")
  "aran revision x from 6\n", "aran"         => :unrecognized
  "aran  revision 12 from 6\n", "aran"       => :unrecognized
  "\u{feff}aran revision 1 from 6\n", "aran" => :unrecognized
  "polo revision x from 6\n", "aran"         => :unrecognized
  "a/b revision 1 from 6\n", "aran"          => :unrecognized
  "hello\n", "aran"                          => :unrecognized
  "", "aran"                                 => :unrecognized
}
