// A change comes within the delay that's given for its area.
import io
import sim
import system { Disks, FakeStdout }
import unix { FakeWatch }

with Fs, Disk, Disks, FileInfo, FileControl = sample_disk(),
  Watch = FakeWatch.new(),
  Stdout, Console = FakeStdout.new()

// Polled areas

test "a watched area's delay is short, and a polled one's is about a round" {
  sim.set_max_delay(0ms)  // The delays include the time that scans take.
  make_empty("t", numbered("c", 95))
  sleep(1h)
  io.save("t/b/three", "newest")
  var monitor = start(watches: 1, polls: 10)
  monitor.pass(25s)
  delays = monitor.delays_now()
  expect delays["b"] == areas.Area { area: "b", worst_delay_ms: 85, watched: 1 }

  // A round of 99 folders takes 10 s, or a third more if every extra scan is used.
  expect delays["c"].polled == 96 and 10_000 < delays["c"].worst_delay_ms < 14_000
}

// The delay that a report would now give for an area.
fn Monitor.promised(self, area: Str) -> Duration {
  Duration.from_ms(@delays_now()[area].worst_delay_ms)
}

// How long a new file's line took, the shortest delay that was given for it, and all that was told.
data Wait { taken: Duration, promised: Duration, told: Text }

// Makes a file, and lets the monitor stall. Then it asks for the delay of the file's area every
// millisecond until the change is found.
fn Monitor.time_new_file(edit self, path: Str, stall: Duration = 0s) -> Wait {
  (area, _) = path.cut('/')
  (folder, some(name)) = path.cut_last('/') else panic("it's in a folder")
  made_at = Clock.monotonic()
  _ = Fs.write(below(@top, path), "")
  sleep(stall)
  var promised = forever, told = summary(take_lines())
  while not told.words().has("+{path}") {
    // A report covers the folders that are known, and comes after the lines that have been found.
    if @tree.find(folder) is some(id) and not @tree.folders[id].entries.stamps.has(name) {
      promised = min(promised, @promised(area))
    }

    told = "{told} {@told_within(1ms)}".trim()
  }

  expect promised != forever
  Wait { taken: Clock.monotonic() - made_at, promised, told }
}

test "a polled area's delay holds in every report until the change is found" {
  sim.set_max_delay(0ms)
  var monitor = start(watches: 0, polls: each(2, 100))
  monitor.pass(3s + 300ms * each(0..4))
  wait = monitor.time_new_file("b/quiet", stall: each(0s, 5s))
  expect wait.taken <= wait.promised
}

test "the delays allow for large folders on a slow disk" with FileInfo = SlowDisk {} {
  sim.set_max_delay(0ms)
  for number in 0..300 { _ = Fs.write("t/{["a", "b", "c"][number % 3]}/{number}", "") }
  var monitor = start(watches: 0)
  monitor.pass(3s + 250ms * each(0..4))
  wait = monitor.time_new_file("b/quiet")
  expect wait.taken <= wait.promised
}

// Watched areas

test "a watched area's delay covers the time that the program was held up" {
  sim.set_max_delay(0ms)
  var monitor = start(watches: 99)
  monitor.pass(3s)
  wait = monitor.time_new_file("b/quiet", stall: 5s)
  expect wait.taken <= wait.promised <= wait.taken + 100ms
}

test "a watched area's delay allows for a long scan of another" with FileInfo = SlowDisk {} {
  sim.set_max_delay(0ms)
  write_files("t", numbered("c", 200))
  var monitor = start(watches: 99)
  monitor.pass(3s)
  monitor.begin_audit()
  wait = monitor.time_new_file("b/quiet")
  expect 400ms <= wait.taken <= wait.promised
}

test "a watched area's delay covers the hints that are ahead of a change"
    with FileInfo = SlowDisk {} {
  sim.set_max_delay(0ms)
  make_empty("t", numbered("c", 20))
  var monitor = start(watches: 99)
  monitor.pass(3s)
  for number in 0..200 { _ = Fs.write("t/c/{number % 20}/{number}", "") }
  monitor.pass(1ms)
  wait = monitor.time_new_file("b/quiet")
  expect 400ms <= wait.taken <= wait.promised
}

test "a watched area's delay grows when the disk slows down" {
  sim.set_max_delay(0ms)
  make_empty("t", numbered("c", 20))
  var monitor = start(watches: 99)
  monitor.pass(3s)
  for number in 0..400 { _ = Fs.write("t/c/{number % 20}/{number}", "") }
  with FileInfo = SlowDisk {} {
    monitor.pass(200ms)
    promised = monitor.promised("c")
    monitor.pass(promised - 200ms)
  }

  expect summary(take_lines()).words().count() == 400
}

test "a watched area's delay stays short when it's idle, and when events never stop" {
  sim.set_max_delay(0ms)
  var monitor = start(watches: 99)
  monitor.pass(9s)
  for number in 0..100 {
    _ = Fs.write("t/b/three", "{number}")
    sleep(10ms)
    monitor.step()
    expect monitor.delays_now()["b"].worst_delay_ms <= 250
  }
}

test "an event that ends a long wait isn't taken for an old one" {
  sim.set_max_delay(0ms)
  var monitor = start(watches: 99)
  monitor.pass(3s)
  Watch.after(5s, :created, "t/b/late")
  while monitor.hints.size() == 0 { monitor.step() }
  expect monitor.delays_now()["b"].worst_delay_ms <= 250
}

// Folders that are new, or have just lost or gained a watch

test "the time that a change has waited still counts when its folder is new, or loses its watch" {
  sim.set_max_delay(0ms)
  var monitor = start(watches: 99, polls: 2)
  monitor.pass(5s)
  is_new = each(true, false)
  if is_new {
    for name in ["first", "new"] { io.make_folders("t/b/{name}") }
  } else {
    overflow_queue()
  }

  wait = monitor.time_new_file(if is_new { "b/new/quiet" } else { "b/quiet" }, stall: 5s)
  expect wait.taken <= wait.promised
}

test "a folder that loses its watch isn't counted as unseen for the time that it had it" {
  sim.set_max_delay(0ms)
  var monitor = start(watches: 99)
  monitor.pass(30s)
  monitor.distrust_all()
  expect monitor.delays_now()["b"].worst_delay_ms < 500
}

test "what was in a pinned folder before its watch is reported within its delay" {
  var monitor = with_pin_and_long_rounds(watches: 9)
  for name in ["first", "new"] { io.make_folders("t/b/{name}") }
  wait = monitor.time_new_file("b/new/quiet")
  expect 1s < wait.taken <= wait.promised
}

// What only a folder above can find

test "a watched area's delay allows for a move of the polled folder above it" {
  sim.set_max_delay(0ms)
  sleep(1h)
  io.save("t/a/deep/two", "newest")
  var monitor = start(watches: 1, area_depth: 2)
  monitor.pass(3500ms)
  expect monitor.watched() == "a/deep"
  io.rename("t/a", "away")
  promised = monitor.promised("a/deep")
  expect monitor.told_within(promised).words().has("-a/deep/two")
}

// A line of folders, each in the one before. The second is the top.
const chain: List<Text> = ["p", "p/t", "p/t/a", "p/t/a/b", "p/t/a/b/c"]

fn in_chain(level: Int) -> Path { below("chain", chain[level]) }

test "whichever folder on a file's path is moved, its removal comes within its area's delay" {
  sim.set_max_delay(0ms)
  io.make_folders(in_chain(4))
  io.save("{in_chain(4)}/file", "")
  sleep(1h)
  io.save("{in_chain(each(1..5))}/newest", "")
  area_depth = each(0..4)
  var monitor = start(watches: each(0..5), area_depth: area_depth, top: "chain/p/t")
  monitor.pass(2500ms)
  io.rename(in_chain(each(0..5)), "away")
  area = monitor.delays_now()[[".", "a", "a/b", "a/b/c"][area_depth]]
  monitor.pass(Duration.from_ms(area.worst_delay_ms)) catch TopIsGone(_) { monitor.stream.finish() }
  expect summary(take_lines()).words().has("-a/b/c/file")
}

test "a pinned folder that's replaced while it's in use is told within its delay" {
  sim.set_max_delay(0ms)
  make_with_files("m", numbered("cold", 500) + ["work/a"])
  var monitor = start(watches: 10, polls: 20, top: "m", pins: ["work"])
  monitor.pass(2s)
  area = monitor.delays_now()["work"]
  expect area.watched == 2 and area.polled == 0 and area.worst_delay_ms < 1000
  io.remove_tree("m/work/a")
  expect monitor.told_within(500ms) == "-work/a/f -work/a"

  // Even a report that's made just before the change, and written just after, has to cover it.
  top = io.Folder.open_to_edit("m")
  in_use = top.subfolder("work")
  promised_before = monitor.promised("work")
  top.remove("work")
  top.make_folders("work")
  wait = monitor.time_new_file("work/f")
  expect wait.told == "-work +work +work/f"
  expect wait.taken <= min(promised_before, wait.promised) and wait.taken < 1s
  _ = take in_use
}

test "whichever folder is removed while it's in use, that's told within its area's delay" {
  set_time_limit(120s)
  run_as_written()
  sim.set_max_delay(0ms)
  make_with_files("m", numbered("cold", 40))
  sleep(1h)
  names = [".", "a", "a/b"]
  depth = each(1, 2)
  folder = names[depth]
  make_with_files("m", [folder])
  sleep(1h)
  top = io.Folder.open_to_edit("m")
  in_use = top.subfolder(folder)
  top.save("{folder}/f", "newest")
  area_depth = each(0..3)
  pins: List<Text> = [each("none", "", "a", "a/b")]
  var monitor = start(each(0, 1, 2, 99), polls: 20, area_depth: area_depth, top: "m", pins: pins)
  monitor.pass(3s)
  top.remove("{folder}/f")
  monitor.pass(each(0s, 500ms))
  top.remove(folder)
  if each(false, true) { top.make_folders(folder) }
  promised = monitor.promised(names[min(depth, area_depth)])
  expect monitor.told_within(promised).words().has("-{folder}")
  _ = take in_use
}

// Other areas that are busy

test "a change comes within its area's delay, however busy the other areas are" (
  allowance: Allowance,
  lead_in: u8,
  target: u8,
) {
  sim.set_max_delay(0ms)  // The forecast goes by how long scans have taken.
  make_empty("t", numbered("c", 20))
  var monitor = start(allowance, polls: 20)
  monitor.pass(10ms * Int(lead_in))

  // After the report, new folders flood in and take every extra scan.
  io.save("t/c/{target % 20}/quiet", "")
  promised = monitor.promised("c")
  deadline = Clock.monotonic() + promised
  var count = 0
  while Clock.monotonic() < deadline {
    count += 1
    for folder in ["a", "b"] { io.make_folders("t/{folder}/new{count}/inner") }
    monitor.pass(min(100ms, deadline - Clock.monotonic()))
  }

  expect summary(take_lines()).words().has("+c/{target % 20}/quiet")
}

// Returns a monitor that has its one watch on t/a, which is large, and polls 100 folders in t/b.
fn with_large_folder() -> Monitor {
  for number in 0..100 { io.make_folders("t/b/{number / 10}/{number}") }
  sleep(1h)
  rewrite_large_folder()
  var monitor = start(watches: 1, polls: 50)
  monitor.pass(3s)
  expect monitor.watched() == "a"
  monitor
}

test "a large folder that's always being rewritten doesn't make a polled area late"
    with FileInfo = SlowDisk {} {
  sim.set_max_delay(0ms)
  var monitor = with_large_folder()
  for number in 0..100 { _ = Fs.write("t/b/{number / 10}/{number}/quiet", "") }
  deadline = Clock.monotonic() + monitor.promised("b")
  while Clock.monotonic() < deadline {
    rewrite_large_folder()
    monitor.pass(50ms)
  }

  expect summary(take_lines()).count("/quiet") == 100
}

test "whatever work a busy folder makes, every polled folder is scanned within its delay"
    with FileInfo = SlowDisk {} {
  sim.set_max_delay(0ms)
  var monitor = with_large_folder()
  for number in 0..100 { _ = Fs.write("t/b/{number / 10}/{number}/quiet", "") }
  monitor.withstand(each(Flood.all), monitor.promised("b"))
  expect summary(take_lines()).count("/quiet") == 100
}

test "whatever work a pinned folder makes, every polled folder is scanned within its delay"
    with FileInfo = SlowDisk {} {
  sim.set_max_delay(0ms)
  for number in 0..100 { io.make_folders("t/b/{number / 10}/{number}") }
  rewrite_large_folder()
  var monitor = start(watches: each(1, 9), polls: 50, pins: ["a"])
  monitor.pass(3s)
  for number in 0..100 { _ = Fs.write("t/b/{number / 10}/{number}/quiet", "") }
  monitor.withstand(each(Flood.all), monitor.promised("b"))
  expect summary(take_lines()).count("/quiet") == 100
}

test "the trials of large folders don't make a polled area late" with FileInfo = SlowDisk {} {
  var load = Workload()
  for folder in 0..5 {
    write_files("w", numbered("{folder}", 100))
    load.add_writer("{folder}", 250ms)
  }

  load.pass(7s)
  expect load.monitor.tree.folders.any((id, _) => load.monitor.schedule.has_rescan(id))
  for folder in 5..97 { _ = Fs.write("w/{folder}/quiet", "") }
  made_at = Clock.monotonic()
  var told = ""
  for area in load.monitor.delays_now().values().sorted_by(area => area.worst_delay_ms) {
    load.pass(made_at + Duration.from_ms(area.worst_delay_ms) - Clock.monotonic())
    told += summary(take_lines())
    if area.area.to_int() is some(5..97) { expect told.contains("+{area.area}/quiet") }
  }
}
