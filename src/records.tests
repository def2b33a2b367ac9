import system { FakeDisk }
import ./design { Programs }

with Fs, Disk, FileInfo, FileControl = FakeDisk.new()

fn with_revision(take ledger: Ledger) -> Ledger {
  ledger.schedule(Programs(), [])
  ledger
}

fn load_afresh() -> Ledger? { Records.new("records").load() }

test "after a save that fails, the ledger that's loaded is the one on the disk" {
  last_failure = 20
  var records = Records.new("records"), is_saved = true
  first = Ledger.new(Programs(), [])
  records.save(first)

  failure = each(0..=last_failure)
  Fs.failing_changes = [failure]
  records.save(with_revision(first)) catch _ { is_saved = false }
  Fs.failing_changes = []
  expect is_saved or failure < last_failure  // So no change was left out.
  expect records.load() == load_afresh()

  // A round saves what it loaded before it relies on it.
  loaded = records.load() else panic("a ledger was saved")
  records.save(loaded)
  Disk.restart(each(0..8))
  expect load_afresh() == loaded
}

test "a ledger that a run wrote and died before it synced is made to last" {
  Records.new("records").save(Ledger.new(Programs(), []))
  io.save("records/new", json.encode(with_revision(Ledger.new(Programs(), []))))
  io.rename("records/new", "records/ledger.json", durable: false)

  var records = Records.new("records")
  loaded = records.load() else panic("a ledger was saved")
  records.save(loaded)
  Disk.restart(each(0..8))
  expect loaded.revisions.size == 2 and load_afresh() == loaded
}
