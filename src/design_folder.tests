import system { FakeDisk }

with Fs, Disk, FileInfo, FileControl = FakeDisk.new()

test "a draft that changes after it was checked isn't read" {
  panel = Panel { name: "front", machine: "m1", file: "front.k" }
  var designs = DesignFolder.new(".", [panel], settle: 0s)
  io.save("front.k", ";;Match armhole: 84")
  designs.refresh()
  digest = (designs.drafts() else panic("the draft is usable"))["front"].digest
  expect designs.read_draft(panel, digest) == ";;Match armhole: 84".bytes

  io.save("front.k", ";;Match armhole: 90")
  expect designs.read_draft(panel, digest) fails Outdated {}
}
