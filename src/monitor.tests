// What the tests in src/monitor/ share. They run the monitor on a fake disk, in simulated time.
import io
import json
import sim
import system { At, Disks, FakeDisk, FakeStdout }
import unix { FakeWatch, Watcher }

fn sample_disk() -> FakeDisk {
  var fake = FakeDisk.new()
  for path in ["t/a/one", "t/a/deep/two", "t/b/three", "t/c/four"] { fake.files[path] = [] }
  fake
}

with Fs, Disk, Disks, FileInfo, FileControl = sample_disk(),
  Watch = FakeWatch.new(),
  Stdout, Console = FakeStdout.new()

// Changing the disk

fn sleep(time: Duration) { _ = tasks.sleep(time) }

fn below(top: Path, path: Str) -> Path { top.inside(path) else panic("it's a relative path") }

fn numbered(parent: Str, count: Int) -> List<Text> {
  List.filled_by(count, number => "{parent}/{number}")
}

fn make_empty(top: Path, folders: [Text]) {
  for folder in folders { io.make_folders(below(top, folder)) }
}

// Makes folders with a file f in each, or writes to those files again.
fn make_with_files(top: Path, folders: [Text]) {
  for folder in folders {
    io.make_folders(below(top, folder))
    _ = Fs.write("{below(top, folder)}/f", "")
  }
}

fn write_files(top: Path, files: [Text]) {
  for file in files { _ = Fs.write(below(top, file), "") }
}

// Has the kernel say that it has dropped some events.
fn overflow_queue() { Watch.emit(-1, :events_lost, false, 0, []) }

// Running a monitor, and asking what it has

fn start(
  watches: Size,
  polls: PerSecond = 100,
  half_life: HalfLife = 10s,
  area_depth: Size = 1,
  top: Path = "t",
  state: Path? = none,
  pins: [Text] = [],
) -> Monitor {
  Monitor.start(top, Settings {
    watches,
    polls,
    half_life,
    settle: 20ms,
    report_every: 10s,
    area_depth,
    pins: Set.of(pins),
    state,
  })
}

fn Monitor.watched(self) -> Text {
  @watches.folders().map(id => copy @tree.folders[id].shown_path()).sorted().join(" ")
}

fn Monitor.is_watching(self, folder: Str) -> Bool { @watched().words().has(folder) }

fn Monitor.id_of(self, path: Str) -> FolderId { @tree.find(path) else panic("it's known") }

fn Monitor.delays_now(self) -> Map<Text, areas.Area> {
  Map.of(@delays(Clock.monotonic()).areas, area => (area.area, area))
}

// An audit could cover up a loss.
fn Monitor.skip_audits(edit self) { @next_audit_at = MonotonicTime.distant_future() }

// Takes the lines that have been written since the last call.
fn take_lines() -> List<Line> {
  output = Stdout.out.utf8_lossy()
  Stdout.out = []
  output.lines().map(line => json.decode<Line>(line))
}

fn summary(lines: [Line]) -> Text {
  lines
    .filter_map(line => match line {
      :ready(_) | :caught_up(_) | :delays(_) => none
      :created(entry) => "+{entry.path}"
      :modified(entry) => "~{entry.path}"
      :removed(entry) => "-{entry.path}"
      :unreadable(problem) => "?{problem.path}"
    })
    .join(" ")
}

fn Monitor.pass(edit self, time: Duration) {
  tasks.limit_waits(time, () => {
    while not tasks.is_canceled() { @step() }
  })
}

// Runs for a while, and returns what has been reported.
fn Monitor.told_within(edit self, time: Duration) -> Text {
  @pass(time)
  summary(take_lines())
}

// Writes in a folder every second, for this many seconds.
fn Monitor.work_in(edit self, folder: Str, seconds: Int) {
  for count in 0..seconds {
    io.save("{below("t", folder)}/work", "{count}")
    @pass(1s)
  }
}

fn start_with_state(watches: Size = 99) -> Monitor { start(watches, half_life: 100ms, state: "s") }

// Returns the lines of a run that stops as soon as it has caught up.
fn catch_up() -> List<Line> {
  var monitor = start_with_state()
  monitor.stream.finish()
  take_lines()
}

// Returns a monitor whose rounds take 100 s or so, and in which t/b is pinned and watched.
fn with_pin_and_long_rounds(watches: Size, pins: [Text] = ["b"]) -> Monitor {
  sim.set_max_delay(0ms)
  make_empty("t", numbered("c", 95))
  var monitor = start(watches, polls: 1, pins: pins)
  monitor.pass(10s)
  expect monitor.is_watching("b")
  monitor
}

// Steady work, and floods

// The file f in a folder, which is next written `at` that time.
data Writer { folder: Text, period: Duration, at: MonotonicTime }

// A monitor of 100 folders, and the programs that write in them.
type Workload { monitor: Monitor, writers: List<Writer> = [] }

// In each of these a round is about a half-life or longer. The last two columns are the times
// between writes in a folder that's mildly busy, and in one that's over twice as busy.
table Pace    | polls: PerSecond | half_life: HalfLife | mild: Duration | busy: Duration {
  usual       | 20               | 6s                  | 3s             | 250ms
  each_second | 20               | 6s                  | 3s             | 1s
  forgetful   | 20               | 2s                  | 3s             | 250ms
  long_rounds | 5                | 6s                  | 3s             | 250ms
  by_hand     | 5                | 20s                 | 12s            | 3500ms
}

// The one watch is on `log`, which is mildly busy. The other folders are `src` and 0 to 96.
fn Workload.new(pace: Pace = :usual) -> Workload {
  sim.set_max_delay(0ms)  // The scores depend on when a change is seen.
  make_empty(".", numbered("w", 97))
  for folder in ["src", "log"] {
    sleep(1h)
    make_with_files("w", [folder])
  }

  var load = Workload { monitor: start(1, pace.polls, pace.half_life, top: "w") }
  load.add_writer("log", pace.mild)
  load.pass(pace.half_life * 2)
  expect load.monitor.watched() == "log"
  load
}

fn Workload.add_writer(edit self, folder: Str, period: Duration) {
  @writers.push(Writer { folder, period, at: Clock.monotonic() })
}

fn Workload.pass(edit self, time: Duration) {
  end = Clock.monotonic() + time
  while Clock.monotonic() < end {
    var next = end
    for edit writer in @writers {
      if writer.at <= Clock.monotonic() {
        _ = Fs.write("w/{writer.folder}/f", "{Clock.now()}")
        writer.at += writer.period
      }

      next = min(next, writer.at)
    }

    @monitor.pass(next - Clock.monotonic())
  }
}

fn Workload.expect_watch_within(edit self, time: Duration, folder: Str) {
  deadline = Clock.monotonic() + time
  while @monitor.watched() != folder {
    expect Clock.monotonic() < deadline
    @pass(250ms)
  }
}

// Expects that the watch isn't given up, even for a moment.
fn Workload.expect_watch_for(edit self, time: Duration, folder: Str) {
  removals = Watch.remove.calls.size
  @pass(time)
  expect @monitor.watched() == folder and Watch.remove.calls.size == removals
}

fn rewrite_large_folder() { write_files("t", numbered("a", 100)) }

// Each way in which a busy folder can ask for work.
type Flood = hints | overflows | audits | new_folders | moves

// Keeps t/a busy for a while.
fn Monitor.withstand(edit self, flood: Flood, time: Duration) {
  if flood is :moves {
    io.make_folders("t/a/moved0")
    write_files("t", numbered("a/moved0", 100))
  }

  deadline = Clock.monotonic() + time
  var count = 0
  while Clock.monotonic() < deadline {
    match flood {
      :hints => rewrite_large_folder()
      :overflows => overflow_queue()
      :audits => @begin_audit()
      :new_folders => io.make_folders("t/a/new{count}")
      :moves => io.rename("t/a/moved{count}", "t/a/moved{count + 1}")
    }

    count += 1
    @pass(50ms)
  }
}

// The steps of generated histories

// Few places, so that steps often meet. Each can hold a file or a folder.
table Place  | path: Str {
  a          | "a"
  b          | "b"
  c          | "c"
  a_one      | "a/one"
  a_deep     | "a/deep"
  a_deep_two | "a/deep/two"
  b_deep     | "b/deep"
  b_deep_two | "b/deep/two"
  c_four     | "c/four"
}

table Pause | length: Duration {
  instant   | 1ms
  short     | 25ms
  medium    | 300ms
  long      | 1500ms
}

type Step =
  | write(Place)
  | save(Place)
  | make_folder(Place)
  | remove(Place)
  | move(Place, Place)
  | renew(Place)
  | overflow
  | pause(Pause)

fn Place.on_disk(self) -> Path { below("t", @path) }

// A step that the disk refuses, such as a write to a folder, just changes nothing.
fn perform<E>(step: Step, number: Int, wait: fn(Duration) fails E) {
  contents = number.zero_pad(9)  // A file's size doesn't give a write away.
  match step {
    :write(place) => _ = Fs.write(place.on_disk(), contents)
    :save(place) => io.save(place.on_disk(), contents) catch _ {}
    :make_folder(place) => io.make_folders(place.on_disk()) catch _ {}
    :remove(place) => io.remove_tree(place.on_disk()) catch _ {}
    :move(from, to) => io.rename(from.on_disk(), to.on_disk()) catch _ {}
    :renew(place) => renew(place.on_disk(), "was{number}") catch _ {}
    :overflow => overflow_queue()
    :pause(pause) => wait(pause.length)
  }
}

// Replaces a folder with a new one, and moves into that all that the old one had.
fn renew(folder: Path, was: Path) {
  names = io.list_names(folder)
  io.rename(folder, was)
  io.make_folders(folder)
  for name in names { io.rename("{was}/{name}", "{folder}/{name}") }
}

type Allowance = Int where 0 <= it <= 6

// Disks and kernels that are harder to work with

// A disk on which each name takes 2 ms to examine.
type SlowDisk {}

SlowDisk is FileInfo {
  forward stat_of,
    id_of,
    open_parent,
    read_folder,
    read_names,
    read_link_in,
    disk_space,
    get_attribute,
    read_attributes,
    check_access,
    has_writer_in,
    real_path_of,
    take_cause,
    forget_causes,
    are_new_files_private

  fn stat(self, at: At, follow: Bool) -> FileInfo.stat {
    Sim.delay(2)
    FileInfo.stat(at, follow)
  }
}

// Stands for another program that has a folder somewhere else for just as long as it takes to ask
// for some of the watches. If `other` is there, the two are swapped.
type SwappingWatch { folder: Text, other: Text, calls: List<Int>, count: Int = 0 }

SwappingWatch is Watch {
  forward open, add_tree, remove, read, close

  fn add(edit self, watcher: Watcher, path: Path) -> Watch.add {
    @count += 1
    if not @calls.has(@count) { return Watch.add(watcher, path) }
    swap_or_move(@folder, @other)
    answer = Watch.add(watcher, path)
    swap_or_move(@other, @folder)
    answer
  }
}

fn swap_or_move(from: Str, to: Str) {
  {
    here = io.Folder.open_to_edit(".")
    here.with_parent(from, (source, name) => here.with_parent(to, (target, other) => {
      if here.exists(to) {
        expect FileControl.swap_in(source.handle, name, target.handle, other) is :done
      } else {
        expect FileControl.rename_new_in(source.handle, name, target.handle, other) is :done
      }
    }))
  } catch e {
    panic("{e}")
  }
}
