// The watches go to the busiest folders, and each ends up on the folder that it's meant for.
import file_details
import io
import sim
import system { Disks, FakeStdout, FileTime }
import unix { FakeWatch }

with Fs, Disk, Disks, FileInfo, FileControl = sample_disk(),
  Watch = FakeWatch.new(),
  Stdout, Console = FakeStdout.new()

// Following the work

test "the watches start in the folders that were written last" {
  for folder in ["c", "a", "b"] {
    sleep(1h)
    io.save("t/{folder}/new", "")
  }

  var monitor = start(watches: 2)
  monitor.pass(3s)
  expect monitor.watched() == "a b"
}

test "the watch follows the work, and changes then come at once" {
  var monitor = start(watches: 1, polls: 2)
  monitor.pass(1m)
  for folder in ["b", "c", "a", "b"] {
    for count in 0..20 {
      io.save("t/{folder}/work", "{count}")
      monitor.pass(2s)
    }

    expect monitor.watched() == folder
    _ = take_lines()
    io.save("t/{folder}/work", "last")
    expect monitor.told_within(50ms) == "~{folder}/work"
  }
}

test "the watches still follow the work after a watched folder is removed" {
  var monitor = start(watches: 1)
  monitor.work_in("a/deep", 10)

  // The watch hears nothing of this.
  expect monitor.watched() == "a/deep"
  io.rename("t/a", "a")
  for folder in ["c", "b"] {
    monitor.work_in(folder, 30)
    expect monitor.watched() == folder
  }
}

test "a file dated far in the future doesn't keep a watch for ever" {
  future = FileTime.of(Clock.now() + 8760h)
  file_details.set_times("t/b/three", future, future)
  var monitor = start(watches: 1)
  monitor.work_in("c", 10)
  expect monitor.watched() == "c"
}

test "a new folder takes the watch of an idle one" {
  sleep(1h)
  var monitor = start(watches: 2)
  monitor.pass(3s)
  io.make_folders("t/b/new")
  monitor.pass(3s)
  expect monitor.watched() == "b b/new"
}

// Trials, when rounds are long

test "a busy folder takes the watch of a mildly busy one, when a round is about a half-life" {
  var load = Workload()
  load.add_writer("src", 250ms)
  load.expect_watch_within(30s, "src")
  load.expect_watch_for(1m, "src")
}

test "neither one edit nor a folder that's just as busy takes the watch" {
  var load = Workload()
  load.pass(500ms * each(0..6))
  load.add_writer("src", each(3s, 1h))
  load.expect_watch_for(1m, "log")
}

test "at any pace, a much busier folder wins the watch, even in a crowd of mildly busy ones" {
  set_time_limit(120s)
  pace = each(Pace.all)
  crowd = each(0, 3, 30)
  var load = Workload(pace)
  for number in 0..crowd {
    load.add_writer("{number}", pace.mild)
    load.pass(70ms)
  }

  // A score that halves between two writes is at times outside the margin, even among equals.
  lead_in = pace.half_life * each(1..5) / 3
  if pace.mild < pace.half_life {
    load.expect_watch_for(lead_in, "log")
  } else {
    load.pass(lead_in)
  }

  load.add_writer("src", pace.busy)

  // It has two rounds to be noticed, and three half-lives to earn its score. Telling each of the
  // crowd from it may take four extra scans, which are one scan in four.
  load.expect_watch_within(1s * (200 + crowd * 16) / pace.polls + pace.half_life * 3, "src")
  load.expect_watch_for(pace.half_life * 3, "src")
}

test "a folder that's too slow to scan for a trial doesn't keep another from winning the watch"
    with FileInfo = SlowDisk {} {
  io.make_folders("w/0")
  write_files("w", numbered("0", 500))
  var load = Workload()
  load.add_writer("0", 250ms)
  load.pass(10s)
  load.add_writer("src", 250ms)
  load.expect_watch_within(30s, "src")
}

// Refusals

test "a folder that the system refuses isn't asked for at every scan" {
  Watch.add.answer_next(:failed(:denied))
  var monitor = start(watches: 99)
  monitor.pass(30s)
  expect Watch.add.calls.size == 5 and monitor.watches.holders.size == 4
}

test "folders that the system won't watch are polled, and watched once it will" {
  Fs.max_watches = 1
  var monitor = start(watches: 99)
  monitor.pass(3s)
  for folder in ["a", "b", "c"] {
    io.save("t/{folder}/new", "")
    expect monitor.told_within(3s) == "+{folder}/new"
  }

  Fs.max_watches = none
  expect monitor.told_within(1m) == "" and monitor.watched() == ". a a/deep b c"
}

// Folders that are moved

test "writes are told at once in a folder that was moved with its watch" {
  set_time_limit(120s)
  sim.set_max_delay(0ms)
  make_with_files("m", numbered("cold", 2000))
  sleep(8760h)
  make_with_files("m", ["old/pkg/src"])
  io.make_folders("m/new")
  io.save("m/new/x", "")
  var monitor = start(watches: 10, polls: 100, half_life: 1m, top: "m")
  monitor.pass(3s)
  io.rename("m/old/pkg", "m/new/pkg")
  var early = monitor.told_within(1s)
  for count in 0..116 {
    _ = Fs.write("m/new/pkg/src/f", "{count}")
    told = monitor.told_within(250ms)
    if count < 16 { early += " {told}" } else { expect told == "~new/pkg/src/f" }
  }

  expect early.words().filter(word => word != "~new/pkg/src/f").sorted().join(" ")
    == "+new/pkg +new/pkg/src +new/pkg/src/f -old/pkg -old/pkg/src -old/pkg/src/f"
}

test "a folder that I work in gets its watch, whatever was moved, watched or pinned" {
  run_as_written()
  set_time_limit(120s)
  sim.set_max_delay(0ms)
  make_with_files("m", numbered("cold", 40))
  sleep(1h)
  io.make_folders("m/old/pkg/src")
  io.make_folders("m/new")

  // Any of these may start with a watch, and idle folders have enough for all that the move stirs.
  newest = ["old", "old/pkg", "old/pkg/src", "new"].filter(_ => each(false, true))
  make_with_files("m", newest.map(folder => copy folder))
  pins = ["old/pkg/src", "new"].filter(_ => each(false, true))
  var monitor = start(newest.size + 9, polls: 20, top: "m", pins: pins.map(pin => copy pin))
  monitor.pass(3s)
  (moved, folder) =
    each(("old", "new/it/pkg/src"), ("old/pkg", "new/it/src"), ("old/pkg/src", "new/it"))
  top = io.Folder.open_to_edit("m")
  top.rename(moved, "new/it")

  // I go straight on working there, or else come back once it has had time for its first scan.
  is_working = each(false, true)
  while not monitor.told_within(250ms).words().has("+{folder}") {
    if is_working { top.save("{folder}/f", "{Clock.now()}") }
  }

  monitor.pass(if is_working { 0s } else { 1s })
  for count in 0..8 {
    top.save("{folder}/f", "{count}")
    monitor.pass(250ms)
  }

  expect monitor.is_watching(folder)
}

// Watches that are in doubt

test "a folder that's swapped away and back leaves none of its folders slow" {
  sim.set_max_delay(0ms)
  make_empty(".", numbered("m/a", 200) + numbered("other", 200))
  var monitor = start(watches: 1000, polls: 1000, top: "m")
  with Watch = SwappingWatch { folder: "m/a", other: "other", calls: [3, 50, 51, 120, 199] } {
    monitor.pass(5s)
  }

  area = monitor.delays_now()["a"]
  expect area.watched == 201 and area.worst_delay_ms < 100
  make_with_files("m", numbered("a", 200))
  expect monitor.told_within(100ms).count("+") == 200
}

test "whatever is away while a watch is asked for, each folder then gets a watch that hears it" {
  set_time_limit(120s)
  run_as_written()
  sim.set_max_delay(0ms)
  folders: List<Text> = ["a", "a/b", "a/b/c", "twin", "twin/b", "twin/b/c"]
  make_with_files("m", folders + numbered("cold", 9))
  make_with_files("outside", ["a/b/c"])
  sleep(each(0s, 1h))
  inner = each("", "/b", "/b/c")
  other = each("outside/a", "m/twin", "nowhere")
  var meddler = SwappingWatch {
    folder: "m/a{inner}",
    other: if other == "nowhere" { other } else { "{other}{inner}" },
    calls: List.filled_by(each(1, 6, 30), at => at + 1),
  }

  pins: List<Text> = [each("none", "", "a/b/c", "twin")]
  var monitor = with Watch = edit meddler { start(watches: 99, top: "m", pins: pins) }
  with Watch = edit meddler { monitor.pass(5s) }
  monitor.pass(2s)  // The meddling may have gone on until now.
  expect monitor.delays_now().all((_, area) => area.polled == 0 and area.worst_delay_ms < 100)
  _ = take_lines()
  for folder in folders {
    make_with_files("m", [folder])
    expect monitor.told_within(100ms) == "~{folder}/f"
  }
}

test "a watch that's asked for during a swap isn't relied on, when it's the only one" {
  sim.set_max_delay(0ms)
  make_with_files("m", numbered("cold", 99))
  make_with_files("outside", ["m/a/b/c"])
  sleep(1h)
  make_with_files("m", ["a/b/c"])
  sleep(1h)
  folder = each("m", "m/a", "m/a/b", "m/a/b/c")
  var monitor = with Watch = SwappingWatch { folder, other: "outside/{folder}", calls: [1, 2] } {
    var started = start(1, polls: 20, area_depth: 3, top: "m", pins: [each("none", "a/b/c")])
    started.pass(2s)
    started
  }

  make_with_files("m", ["a/b/c"])
  expect monitor.told_within(100ms) == "~a/b/c/f"
}

test "a watch below folders that never rest costs few scans, and is relied on once they do" {
  sim.set_max_delay(0ms)
  make_with_files("m", ["a/b"])
  var monitor = start(watches: 9, polls: 1000, top: "m", pins: [each("none", "a")])
  monitor.pass(3s)
  io.make_folders("m/a/b/new")
  listings = Fs.list.calls.size
  for count in 0..500 {
    for folder in ["a", "a/b"] { io.Folder.open_to_edit("m").save("{folder}/f", "{count}") }
    monitor.pass(10ms)
  }

  expect monitor.is_watching("a/b/new") and Fs.list.calls.size - listings <= 10
  _ = monitor.told_within(100ms)
  make_with_files("m", ["a/b/new"])
  expect monitor.told_within(100ms) == "+a/b/new/f"
  monitor.pass(1s)
  expect monitor.delays_now()["a"] is areas.Area { watched: 3, worst_delay_ms: 0..100, .. }
}
