test parse_newest {
  "aran revision 2\n", "aran"                    => :revision(2)
  "aran revision 0", "aran"                      => :revision(0)
  "\u{feff}aran  revision 12 \r\n", "aran"       => :revision(12)
  "cable revision 7\n", "aran"                   => :other_style
  "arans revision 7\n", "aran"                   => :other_style
  "", "aran"                                     => :unreadable
  "aran revision\n", "aran"                      => :unreadable
  "aran revision -1\n", "aran"                   => :unreadable
  "aran revision 99999999999999999999\n", "aran" => :unreadable
  "aran version 2\n", "aran"                     => :unreadable
  "aran revision 2 from 5\n", "aran"             => :unreadable
  "aran revision 1\naran revision 2\n", "aran"   => :unreadable
  "aran\nrevision 2\n", "aran"                   => :unreadable
  "cable revision x\n", "aran"                   => :unreadable
  "\0\0an revision 2\n", "aran"                  => :unreadable
}

test "a line reads back, whatever the style is called" (name: Text, number: Size) {
  style = factory.Name.of(name) else return
  expect parse_newest(newest_line(style, number), style) == :revision(number)
}

test "a style's name may begin with what looks like a byte order mark" {
  style = "\u{feff}aran"
  expect parse_newest(newest_line(style, 2), style) == :revision(2)
}
