// What the kernel says is followed up, and what it fails to say is made up for.
import io
import sim
import system { Disks, FakeStdout }
import unix { FakeWatch }
import ../reader { LateReader }

with Fs, Disk, Disks, FileInfo, FileControl = sample_disk(),
  Watch = FakeWatch.new(),
  Stdout, Console = FakeStdout.new()

// Too many events, or none

test "a change that the kernel dropped is still reported" {
  var monitor = start(watches: 99)
  monitor.pass(3s)
  Fs.files["t/b/unheard"] = []
  match each(0..2) {
    0 => overflow_queue()
    else => Watch.read.answer_next(:malformed)
  }

  expect monitor.told_within(1s) == "+b/unheard" and monitor.watched() == ". a a/deep b c"
}

test "a backlog of hints holds up neither the rounds nor the output" with FileInfo = SlowDisk {} {
  sim.set_max_delay(0ms)
  make_empty("t", numbered("c", 200))
  var monitor = start(watches: 999, polls: 1000)
  monitor.pass(3s)
  for number in 0..2000 { _ = Fs.write("t/c/{number % 200}/{number}", "") }
  monitor.pass(100ms)
  monitor.unwatch(tree.top)
  Fs.files["t/unheard"] = []
  expect monitor.told_within(1s).words().has("+unheard") and monitor.hints.size() > 0

  // New events wait in the kernel's queue, whose size is limited.
  before = Watch.read.calls.size
  monitor.pass(1s)
  expect Watch.read.calls.size == before
}

test "when the inotify handle fails, the changes that were found are still written" {
  var monitor = start(watches: 99)
  io.save("t/b/new", "")
  while not monitor.tree.folders.any((_, folder) => folder.entries.stamps.has("new")) {
    sleep(10ms)
    monitor.scan_some()
  }

  Watch.read.answer_next(:failed(:denied))
  expect monitor.run() fails io.Error { reason: :denied, .. }
  expect summary(take_lines()) == "+b/new"
}

// A disk that ignores case

test "a rename that only changes case removes the old name in a watched folder too" {
  Fs.ignores_case = true
  var monitor = start(watches: 99, pins: [each("b", "c")])
  monitor.pass(3s)
  io.rename("t/b/three", "t/b/THREE")
  told = monitor.told_within(1s)
  expect told.words().has("-b/three") and told.words().has("+b/THREE")
}

test "on a disk that ignores case, two quick renames don't leave the first name behind" {
  Fs.ignores_case = true
  io.save("t/b/née", "")
  var monitor = start(watches: each(3, 99)), follower = LateReader()
  monitor.pass(1s)
  io.rename("t/b/née", "t/b/other")
  monitor.pass(1ms * each(15..35))
  sleep(each(0s, 10ms))
  io.rename("t/b/other", "t/b/Née")
  monitor.pass(3s)
  follower.follow(take_lines())
  follower.expect_up_to_date()
}

table Spelling | text: Str {
  lower        | "née"
  title        | "Née"
  upper        | "NÉE"
  other        | "other"
}

test "on a disk that ignores case, a reader ends up with each name as it's now spelled" (
  allowance: Allowance,
  is_folder: Bool,
  renames: List<(Spelling, Pause)>,
) {
  Fs.ignores_case = true
  var name = Spelling.lower
  if is_folder { io.make_folders("t/b/{name.text}/in") } else { io.save("t/b/{name.text}", "") }
  var monitor = start(allowance), follower = LateReader()
  monitor.skip_audits()
  monitor.pass(1s)
  for (next, pause) in renames {
    io.rename("t/b/{name.text}", "t/b/{next.text}")
    name = next
    monitor.pass(pause.length)
  }

  monitor.pass(3s)
  follower.follow(take_lines())
  follower.expect_up_to_date()
}
