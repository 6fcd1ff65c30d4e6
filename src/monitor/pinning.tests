// Pinned folders get their watches first, and keep them.
import file_details
import io
import sim
import system { Disks, FakeStdout }
import unix { FakeWatch }

with Fs, Disk, Disks, FileInfo, FileControl = sample_disk(),
  Watch = FakeWatch.new(),
  Stdout, Console = FakeStdout.new()

// At the start

test "pinned folders are watched from the start, however few scans are allowed" {
  sim.set_max_delay(0ms)
  make_empty("t", numbered("c", 50))
  var monitor = start(watches: 60, polls: 1, pins: ["c"])
  expect Fs.list.calls.size == 55
  expect monitor.delays_now()["c"] == areas.Area { area: "c", worst_delay_ms: 85, watched: 51 }
  for number in 0..50 { _ = Fs.write("t/c/{number}/new", "") }
  expect monitor.told_within(100ms).words().count() == 50
}

test "a pinned folder that the inventory can't all read is polled" {
  Fs.denied = ["t/b/three"]
  var monitor = start(watches: 1, pins: ["b"])
  expect monitor.watched() == "" and monitor.told_within(3s) == "?b"
  Fs.denied = []
  expect monitor.told_within(3s) == "+b/three" and monitor.watched() == "b"
}

test "with too few watches for the pinned folders, those written last have them from ready on" {
  sim.set_max_delay(0ms)
  folders = numbered("b", 9)
  make_with_files("t", folders)
  sleep(1h)
  first = each(0..7)
  make_with_files("t", folders[first..first + 3])
  var monitor = start(watches: 3, pins: ["b"])
  at_ready = monitor.watched()
  monitor.pass(5s)
  expect monitor.watched() == folders[first..first + 3].join(" ")
  expect monitor.watched() == at_ready
}

test "a pinned folder whose watch is in doubt in the inventory still has one at ready" {
  var monitor = with Watch = SwappingWatch { folder: "t/a", other: "t/c", calls: [1] } {
    start(watches: 9, pins: ["a"])
  }

  expect monitor.watched() == "a a/deep"
  monitor.pass(1s)
  io.make_folders("t/a/new")
  expect monitor.told_within(100ms) == "+a/new"
}

// Early watches

test "a pinned folder is watched as soon as it's found, even if the system's limit is the lower" {
  Fs.max_watches = 4
  var monitor = with_pin_and_long_rounds(watches: each(4, 99))
  for name in ["x", "y", "z"] { io.make_folders("t/b/{name}") }
  expect monitor.told_within(100ms) == "+b/x +b/y +b/z" and monitor.watched() == "b b/x b/y b/z"
  expect monitor.delays_now()["b"] is areas.Area { watched: 4, polled: 0, .. }
  io.make_folders("t/b/z/new")
  expect monitor.told_within(100ms) == "+b/z/new"
}

test "a watch that comes free goes to a pinned folder that's waiting" {
  for name in ["x", "y"] { io.make_folders("t/b/{name}") }
  var monitor = with_pin_and_long_rounds(watches: 2)
  expect monitor.watched() == "b b/y"
  io.remove("t/b/y")
  expect monitor.told_within(100ms) == "-b/y" and monitor.watched() == "b b/x"
}

test "a pinned folder that was away for a moment gets its watch back at its scan" {
  var monitor = with_pin_and_long_rounds(watches: 2)
  io.rename("t/b", "away")
  monitor.pass(1ms)
  expect Watch.add.calls.last()?.result is some(:failed(:missing))
  io.rename("away", "t/b")
  expect monitor.told_within(5s) == "" and monitor.is_watching("b")
}

test "a pinned folder is watched as soon as it's found to be readable" {
  file_details.chmod("t/b", 0)
  var monitor = start(watches: 1, polls: 1, pins: ["b"])
  expect monitor.told_within(10s) == "?b"
  file_details.chmod("t/b", 0o755)
  while not monitor.told_within(100ms).contains("+b/three") {}
  expect monitor.watched() == "b"
}

test "a pinned folder that the system refuses is polled, and isn't asked for at every scan" {
  // It's asked for in the inventory, after it and at its first scan, and each of the others once.
  for _ in 0..7 { Watch.add.answer_next(:failed(:denied)) }
  var monitor = start(watches: 1, pins: ["a/deep"])
  monitor.pass(3s)
  io.save("t/a/deep/new", "")
  expect monitor.told_within(30s) == "+a/deep/new" and Watch.add.calls.size == 7
}

test "an early watch on the wrong folder doesn't hide the right one's changes" {
  var monitor = with_pin_and_long_rounds(watches: 9, pins: ["b", "a/new"])
  io.make_folders("t/a/new")
  monitor.follow(monitor.id_of("a"), ["new"])

  // The watch isn't told when the folder above it is moved.
  io.rename("t/a", "away")
  io.make_folders("t/a/new")
  monitor.give_early_watches(Clock.monotonic())
  expect monitor.is_watching("a/new")
  io.rename("t/a", "wrong")
  io.rename("away", "t/a")
  expect monitor.told_within(20s) == "+a/new"
  io.make_folders("t/a/new/inner")
  expect monitor.told_within(100ms) == "+a/new/inner"
}

test "a new pinned folder's scan doesn't wait behind a crowd of other new folders" {
  sim.set_max_delay(0ms)
  var monitor = start(watches: 9, polls: 20, pins: ["b"])
  monitor.pass(3s)
  make_empty("t", numbered("c", 200))
  monitor.pass(2s)
  io.make_folders("t/b/x/y/z")
  expect monitor.told_within(1s).ends_with("+b/x +b/x/y +b/x/y/z")
}

// Folders that are moved or mounted

test "a folder that's moved to a pinned path gets the watch that its old path still has" {
  sim.set_max_delay(0ms)
  make_empty("t", numbered("c", 95))
  sleep(1h)
  for folder in ["0", "1"] { io.save("t/c/{folder}/new", "") }
  sleep(1s)
  io.save("t/a/deep/two", "newest")
  var monitor = start(watches: 4, polls: 1, pins: ["b", each("b", "a/deep")])
  monitor.pass(10s)
  expect monitor.watched() == "a/deep b c/0 c/1"

  // The watch of a/deep hears nothing of this.
  io.rename("t/a", "t/b/a")
  while not monitor.told_within(100ms).contains("+b/a/deep") {}
  expect monitor.watched().contains("b b/a b/a/deep") and not monitor.watched().starts_with("a")
}

test "of two paths to one folder, the watch stays with a pinned one" {
  sim.set_max_delay(0ms)
  var monitor = start(watches: 9, pins: ["b"])
  monitor.pass(3s)
  held = monitor.watches.holders.keys()[0]
  expect monitor.watches.holders[held] == monitor.id_of("b")
  folder = each("a", "b")
  io.make_folders("t/{folder}/mount")

  // A pinned folder is asked for before its scan too.
  for _ in 0..if folder == "b" { 2 } else { 1 } { Watch.add.answer_next(:ok(held)) }
  expect monitor.told_within(3s) == "+{folder}/mount" and monitor.watched() == ". a a/deep b c"
  expect Watch.remove never called
}

// Floods and overflows

test "whatever work a busy folder makes, the pinned ones keep their watches" {
  var monitor = start(watches: 3, half_life: 100ms, pins: ["b", "c"])
  flood = each(Flood.hints, Flood.overflows, Flood.audits)
  for number in 0..60 {
    io.make_folders("t/a/new{number}")
    monitor.withstand(flood, 50ms)
    expect ["b", "c"].all(folder => monitor.is_watching(folder))
  }
}

test "when the queue overflows, a pinned folder keeps its watch, and what was dropped is found" {
  var monitor = with_pin_and_long_rounds(watches: 2)
  Fs.files["t/b/unheard"] = []
  overflow_queue()
  monitor.pass(1ms)
  expect monitor.watched() == "b" and monitor.delays_now()["b"].worst_delay_ms > 1000
  io.make_folders("t/b/heard")
  expect monitor.told_within(100ms) == "+b/heard"
  expect monitor.told_within(20s) == "+b/unheard"
}

test "a pinned folder is watched afresh if the end of its watch was dropped" {
  var monitor = with_pin_and_long_rounds(watches: 2)
  io.remove_tree("t/b")
  io.make_folders("t/b")
  _ = monitor.watches.read(1s)
  overflow_queue()
  expect monitor.told_within(20s) == "-b/three"
  io.make_folders("t/b/new")
  expect monitor.told_within(100ms) == "+b/new"
}

// Too few watches for all the pinned folders

test "with too few watches for the pinned folders, they follow the work among those alone" {
  sleep(1h)
  var monitor = start(watches: 1, pins: ["a", "b"])
  for (folder, watched) in [("a", "a"), ("c", "a"), ("b", "b")] {
    monitor.work_in(folder, 30)
    expect monitor.watched() == watched and Fs.watch_count_() == 1
    expect summary(take_lines()).contains("+{folder}/work")
  }
}

test "an install in a pin leaves the sources their watches, and work in it then earns one" {
  sim.set_max_delay(0ms)
  sources = numbered("app/src", 5)
  make_with_files("m", sources + numbered("cold", 500))
  Fs.max_watches = 10
  var monitor = start(watches: 10, polls: 100, half_life: 1s, top: "m", pins: ["app"])
  monitor.pass(4s)
  installed = numbered("app/deps", 30)
  make_with_files("m", installed)
  expect monitor.told_within(10s).count("+") == 61
  expect monitor.delays_now()["app"] is areas.Area { watched: 10, polled: 28, .. }
  for folder in sources + ["app", "app/src"] { expect monitor.is_watching(folder) }
  make_with_files("m", sources)
  expect monitor.told_within(1s).count("~") == 5

  busy =
    installed.first_where(folder => not monitor.is_watching(folder)) else panic("28 are polled")
  for _ in 0..100 {
    make_with_files("m", [busy])
    monitor.pass(200ms)
  }

  expect monitor.is_watching(busy)
  expect not Watch.add.calls.any(call => call.result is :failed(:full))
}

// Each way in which the folder b/it can come to have things in it.
type Arrival = made | made_full | moved_in | moved_within | filled | filled_while_stopped

test "a pinned folder takes another's watch after changes in three seconds, and never sooner" {
  sim.set_max_delay(0ms)
  arrival = each(Arrival.all)
  if arrival is :filled | :filled_while_stopped { io.make_folders("t/b/it") }
  make_with_files("t", ["b/other"])
  make_with_files(".", ["outside"])
  _ = catch_up()
  if arrival is :filled_while_stopped { make_with_files("t", ["b/it"]) }

  // The watches start on the pinned folders a, a/deep and b, which then lie idle.
  sleep(24h)
  make_with_files("t", ["a", "a/deep", "b"])
  var monitor = start(3, half_life: each(100ms, 1s, 1m), state: "s", pins: ["a", "b"])
  monitor.pass(3m)
  expect monitor.watched() == "a a/deep b"
  removals = Watch.remove.calls.size
  match arrival {
    :made => io.make_folders("t/b/it")
    :made_full => make_with_files("t", numbered("b/it", 9))
    :moved_in => io.rename("outside", "t/b/it")
    :moved_within => io.rename("t/b/other", "t/b/it")
    :filled => write_files("t", numbered("b/it", 99))
    :filled_while_stopped => {}
  }

  // Only a folder that had had its scan has been seen to change by now.
  for _ in 0..if arrival is :filled { 2 } else { 3 } {
    monitor.pass(3s)
    expect monitor.watched() == "a a/deep b" and Watch.remove.calls.size == removals
    make_with_files("t", ["b/it"])
  }

  monitor.pass(3s)
  expect monitor.is_watching("b/it")
}
