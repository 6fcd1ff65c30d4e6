// The scans keep to their allowance, and leave no folder and no change behind.
import file_details
import io
import sim
import system { At, Disks, FakeStdout }
import unix { FakeWatch, Watcher }

with Fs, Disk, Disks, FileInfo, FileControl = sample_disk(),
  Watch = FakeWatch.new(),
  Stdout, Console = FakeStdout.new()

// Rounds and the polling allowance

test "the disk sees as many listings as are allowed and no more, whatever calls for them" {
  sim.set_max_delay(0ms)
  make_empty("t", numbered("c", 30))
  var monitor = start(watches: each(0, 3, 99), polls: 10)
  var counts: List<Int> = [Fs.list.calls.size]
  for number in 0..50 {
    io.make_folders("t/a/new{number}/inner")
    io.save("t/b/busy", "{number}")
    if number == 20 { monitor.begin_audit() }
    if number == 30 { overflow_queue() }
    monitor.pass(100ms)
    counts.push(Fs.list.calls.size)
  }

  for first in 0..=40 { expect 9 <= counts[first + 10] - counts[first] <= 10 }
}

test "under a flood, each quiet folder is scanned once a round, and the allowance is kept" {
  sim.set_max_delay(0ms)  // Each step then makes at most one scan, at the step's start.
  for number in 0..20 { io.make_folders("t/c/quiet{number}") }
  var monitor = start(watches: 2, polls: 20)
  quiet = monitor.tree.folders.filter((_, folder) => folder.path.contains("quiet")).keys()

  var turns = List<(Int, FolderId)>(), scan_times = List<MonotonicTime>(), count = 0
  while monitor.schedule.rounds.number <= 4 {
    count += 1
    sleep(10ms)
    io.save("t/b/busy", "{count}")
    if count % 10 == 0 { io.make_folders("t/a/new{count}") }

    began = Clock.monotonic()
    before = Map.of(monitor.statuses.keys(), id => (id, monitor.statuses[id].known_until))
    monitor.step()
    for id, was in before {
      if monitor.statuses[id].known_until == was or monitor.statuses[id].known_until < began {
        continue
      }

      scan_times.push(began)
      turns.push((monitor.schedule.rounds.number, id))
    }
  }

  for round in 1..=4 {
    for id in quiet { expect turns.count(turn => turn == (round, id)) == 1 }
  }

  for first in 0..scan_times.size - 20 { expect scan_times[first + 20] - scan_times[first] >= 1s }
}

data Scan { path: Text, round: Int, time: MonotonicTime }

test "when 50 folders are busy, one wins the watch, and the allowances and the rounds are kept" {
  var load = Workload()
  Fs.max_watches = 1
  for number in 0..50 { load.add_writer("{number}", 250ms) }

  var scans = List<Scan>()
  listings = Fs.list.calls.size
  for _ in 0..1000 {
    polled = load.monitor.statuses.filter((id, _) => load.monitor.schedule.is_polled(id))
    load.pass(40ms)  // That's too short for two scans.
    for id, was in polled {
      time = load.monitor.statuses[id].known_until
      if time != was.known_until {
        path = load.monitor.tree.folders[id].path
        round = load.monitor.schedule.rounds.number
        scans.push(Scan { path, round, time })
      }
    }
  }

  expect load.monitor.watched().to_int() is some(0..50)
  expect not Watch.add.calls.any(call => call.result is :failed(:full))
  expect scans.size == Fs.list.calls.size - listings
  for first in 0..scans.size - 20 { expect scans[first + 20].time - scans[first].time >= 1s }
  for quiet in 50..97 {
    turns = scans.filter(scan => scan.path == "{quiet}")
    expect turns.size >= 5
    for at in 1..turns.size {
      expect turns[at].time - turns[at - 1].time < 8s and turns[at].round == turns[at - 1].round + 1
    }
  }
}

// Extra scans

// Returns a monitor whose rounds take 20 s, and whose one watch is on a folder that's long idle.
fn with_long_rounds() -> Monitor {
  make_empty("t", numbered("c", 195))
  sleep(1h)
  var monitor = start(watches: 1, polls: 10)
  monitor.pass(30s)
  monitor
}

test "a folder that's found busy gets its watch without waiting for its next turn" {
  var monitor = with_long_rounds()
  io.save("t/c/7/new", "")
  while monitor.told_within(100ms) == "" {}
  monitor.pass(1s)
  expect monitor.watched() == "c/7"
}

test "a new folder is scanned and watched without waiting for the next round" {
  var monitor = with_long_rounds()
  io.make_folders("t/c/7/new/inner")
  while monitor.told_within(100ms) == "" {}
  expect monitor.told_within(2s) == "+c/7/new/inner"
}

test "a folder that loses its watch is scanned without waiting for the next round" {
  var monitor = with_long_rounds()
  folder = monitor.watched()
  Fs.files["t/{folder}/unheard"] = []
  overflow_queue()
  expect monitor.told_within(1s) == "+{folder}/unheard"
}

// Audits of watched folders

test "a change that the kernel never mentions is found within about a minute" {
  var monitor = start(watches: 99)
  monitor.pass(3s)
  Fs.files["t/b/unheard"] = []
  expect monitor.told_within(50s) == ""
  expect monitor.told_within(10s) == "+b/unheard"
  Fs.files["t/b/again"] = []
  expect monitor.told_within(1m) == "+b/again"
}

test "a stream of new folders doesn't hide a change that the kernel never mentions" {
  var monitor = start(watches: 999, polls: 5)
  monitor.pass(55s)
  Fs.files["t/b/unheard"] = []

  // Some 25 folders are watched when the audit begins, and it gets one scan in 16.
  for number in 0..800 {
    io.make_folders("t/a/new{number}")
    monitor.pass(150ms)
  }

  expect summary(take_lines()).words().has("+b/unheard")
}

// Changes in the middle of a switch between watching and polling

// Stands for another program with the worst possible timing. It makes a new file in t/b just before
// and just after a call.
fn meddling<T>(call: fn() -> T) -> T {
  add_file()
  answer = call()
  add_file()
  answer
}

fn add_file() {
  {
    folder = io.Folder.open_to_edit("t/b")
    var number = 0
    while file_details.metadata_in(folder, "new{number}") is not none { number += 1 }
    _ = folder.open_to_write("new{number}")
  } catch e {
    panic("{e}")
  }
}

type MeddledWatch {}

MeddledWatch is Watch {
  forward open, add_tree, read, close

  fn add(self, watcher: Watcher, path: Path) -> Watch.add {
    meddling(() => Watch.add(watcher, path))
  }

  fn remove(self, watcher: Watcher, id: Int) -> Watch.remove {
    meddling(() => Watch.remove(watcher, id))
  }
}

type MeddledFs {}

MeddledFs is Fs {
  forward begin,
    read,
    write,
    list_with_stat,
    stat_path,
    prefetch,
    mkdir,
    mkdir_above,
    rename,
    remove

  fn list(self, at: At) -> Fs.list { meddling(() => Fs.list(at)) }
}

// Runs for a while, with a change around each listing and each watch that's taken or given up.
// Expects a line for each of them, well before an audit could cover up a loss.
fn Monitor.withstand_meddling(edit self) {
  before = io.list_names("t/b")
  with Watch = MeddledWatch {} {
    with Fs = MeddledFs {} { @pass(2s) }
  }

  made = io.list_names("t/b").filter(name => not before.has(name))
  expect not made.is_empty()
  expect @told_within(2s).words().list().sorted().join(" ")
    == made.map(name => "+b/{name}").join(" ")
}

test "a change at any moment of a switch to watching is reported once" {
  var monitor = start(watches: each(1, 99))
  monitor.withstand_meddling()
  expect monitor.is_watching("b")
}

test "a change at any moment of a switch to polling and back is reported once" {
  var monitor = start(watches: 99)
  monitor.pass(3s)
  overflow_queue()
  monitor.withstand_meddling()
  expect Watch.remove.calls.size == 5 and monitor.is_watching("b")
}

test "a change at any moment of a pinned folder's inventory is counted, or else reported once" {
  var monitor = with Watch = MeddledWatch {} {
    with Fs = MeddledFs {} { start(watches: 1, pins: ["b"]) }
  }

  expect monitor.watched() == "b"
  listed = monitor.tree.folders[monitor.watches.folders()[0]].entries.stamps.keys()
  missed = io.list_names("t/b").filter(name => not listed.has(name))
  expect not missed.is_empty()
  expect monitor.told_within(1s).words().list().sorted().join(" ")
    == missed.map(name => "+b/{name}").join(" ")
}

test "a change at any moment of a pinned folder's scan after an overflow is reported once" {
  var monitor = start(watches: each(1, 99), pins: ["b"])
  monitor.pass(3s)
  overflow_queue()
  monitor.withstand_meddling()
  expect monitor.is_watching("b")
}
