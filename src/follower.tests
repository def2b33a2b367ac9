import file_details
import system { FakeDisk }
import ./garments { Span }
import ./panel_log { Position }

with Fs, Disk, FileInfo, FileControl = FakeDisk.new()

fn Follower.look(edit self) -> Reading {
  _ = @catch_up(io.open("log"))
  @reading()
}

fn append(text: [u8]) { file_details.append("log", text, 0o644) }

fn overwrite(text: Str) {
  file = io.open_to_write("log")
  file.resize(0)
  file.write_at(0, text)
}

test "a log that arrives in pieces is unknown in the middle of a line" (cuts: List<u8>) {
  text = "ready aran 1\nstarted aran 1\nfinished aran 1\nstarted aran 2\n"
  var follower = Follower.new("aran"), written = 0
  for cut in cuts {
    end = min(written + 1 + Int(cut) % 20, text.size)
    append(text[written..end])
    written = end
    expect (follower.look() is :known(_)) == text[..end].ends_with("\n")
  }

  append(text[written..])
  expect follower.look() == :known(Position { garment: 2, is_knitting: true })
}

test "a log that's replaced or rewritten is read from its start" {
  var follower = Follower.new("aran")
  append("ready aran 10\n")
  _ = follower.look()

  // These are shorter than the old log, as long, and longer with a line that starts at its end.
  text = each("started aran 2\n", "ready aran 2\n", "ready aran 02\n", "started aran 2\n\n")
  if each(true, false) { io.save("log", text) } else { overwrite(text) }
  expect follower.look() is :known(position) and position.garment == 2
}

test "a long log is followed past the part that's compared" {
  var follower = Follower.new("aran")
  for garment in 1..=400 {
    append("started aran {garment}\nfinished aran {garment}\n")
    if garment % 150 == 0 { _ = follower.look() }
  }

  expect follower.look() == :known(Position { garment: 401, is_knitting: false })
  expect follower.begun() == 400
}

test "a log that's replaced is read from its start, even if it ends as the old one did" {
  var follower = Follower.new("aran")
  ending = "ready aran 2\n".repeat(400)
  append("started aran 1\n{ending}")
  _ = follower.look()

  io.save("log", "started aran 9\n{ending}ready aran 3\n")
  _ = follower.look()
  expect follower.begun() == 9
}

test "a tally carries on from one look to the next, and from one log to the next" {
  var follower = Follower.new("aran")
  for garment in 1..=3 {
    for event in ["started", "finished"] {
      append("{event} aran {garment}\n")
      _ = follower.look()
    }
  }

  text = "spoiled aran 2\nstarted aran 4\nready aran 9\n"
  if each(true, false) { append(text) } else { io.save("log", text) }
  _ = follower.look()
  expect follower.tally.made.spans == [Span.only(1), Span.only(3)]
  expect follower.tally.started.spans == [Span { first: 1, last: 4 }]
}
