import file_details
import system { Disks, FakeDisk }
import unix { FakeWatch }

const a = FolderId(1)
const b = FolderId(2)

fn sample_disk() -> FakeDisk {
  var fake = FakeDisk.new()
  for path in ["a/one", "b/two"] { fake.files[path] = [] }
  fake
}

with Fs, Disk, Disks, FileInfo, FileControl = sample_disk(), Watch = FakeWatch.new()

test "a watch beyond the allowance has to wait for a removal" {
  var watches = Watches.open(1)
  expect watches.add(a, "a") and not watches.add(b, "b")
  expect Watch.add.calls.size == 1
  watches.remove(a)
  expect watches.add(b, "b") and Fs.watch_count_() == 1
}

test "an allowance of 0 asks nothing of the kernel" {
  var watches = Watches.open(0)
  expect not watches.add(a, "a") and watches.read(1s) is none
  expect Watch.open never called
}

test "when the system runs out first, its limit stands until refusals are forgotten" {
  Fs.max_watches = 1
  var watches = Watches.open(5)
  expect watches.add(a, "a") and not watches.add(b, "b") and not watches.has_room()
  Fs.max_watches = none
  watches.forget_refusals()
  expect watches.add(b, "b")
}

test "a second path to a watched folder doesn't share its watch, and is refused only while that lasts" {
  var watches = Watches.open(5)
  expect watches.add(a, "a")
  io.rename("a", "moved")
  expect not watches.add(b, "moved") and watches.was_refused(b)
  expect watches.refused_for(b) == a
  watches.remove(a)
  expect not watches.was_refused(b) and watches.add(b, "moved")
}

test "the kernel's queue counts as heard unless a read may have left something in it" {
  var watches = Watches.open(5)
  expect watches.add(a, "a") and watches.read(1s) is none
  quiet_until = watches.heard_until
  _ = tasks.sleep(1s)
  for number in 0..240 { _ = Fs.write("a/{number}", "") }
  expect watches.read(1s) is not none and watches.heard_until == quiet_until
  expect watches.read(1s) is none and watches.heard_until >= quiet_until + 2s
}

test "events become notices about folders" {
  var watches = Watches.open(5)
  expect watches.add(a, "a") and watches.add(b, "b")
  io.remove("b/two")
  watches.remove(b)
  io.remove("a/one")
  file_details.chmod("a", 0o700)
  io.remove("a")
  expect watches.read(1s) == [:entry(a, "one"), :itself(a), :ended(a)]
  expect watches.read(1s) is none
  watches.remove(a)
  expect watches.holders.is_empty()
}
