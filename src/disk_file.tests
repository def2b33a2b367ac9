import system { FakeDisk }
import tasks

with Fs, Disk, FileInfo, FileControl = FakeDisk.new()

fn look(edit cache: Cache<Text>) -> Text? {
  summary(edit cache, "file", bytes => bytes.utf8_lossy())
}

// This keeps the file's size and times, as a second write within a tick of the disk's clock does.
fn rewrite_unnoticed(text: Str) { Fs.files["file"] = copy text.bytes }

test "a file that changed within the last tick is read again, though its times are the same" {
  var cache = Cache<Text>.new()
  Fs.files["file"] = copy "old".bytes
  _ = tasks.sleep(each(0s, 1s, 1900ms))
  expect look(edit cache) == "old"

  before = file_details.metadata("file", follow: true)
  rewrite_unnoticed("new")
  expect file_details.metadata("file", follow: true) == before
  _ = tasks.sleep(1m)
  expect look(edit cache) == "new"
}

test "a file that has been left alone is only read once, until it's written or removed" {
  var cache = Cache<Text>.new()
  io.save("file", "old")
  _ = tasks.sleep(3s)
  expect look(edit cache) == "old"
  expect summary(edit cache, "file", _ => "read again") == "old"

  io.open_to_write("file").write_at(0, "new")
  expect look(edit cache) == "new"
  io.remove("file")
  expect look(edit cache) is none
}

test "a file that's rewritten with its old size and time, as by cp -p, is read again" {
  var cache = Cache<Text>.new()
  io.save("file", "old")
  before = io.open("file").stat()
  _ = tasks.sleep(3s)
  expect look(edit cache) == "old"

  io.open_to_write("file").write_at(0, "new")
  file_details.set_times("file", before.modified, before.modified)
  expect io.stat("file") == before and look(edit cache) == "new"
}
