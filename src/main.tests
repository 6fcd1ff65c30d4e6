// These tests run the real main on a simulated machine.
import file_details
import json
import sim
import sockets { FakeSignals }
import system { Disks, FakeDisk, FakeEnv, FakeStdout }
import tasks
import unix { FakeWatch, SignalKind }
import ./areas { Area }
import ./stream { Delays, Line }
import server/scenarios {
  CommandResult, DiskFault, HostProcess, main_host, run_command, start_command, write_file,
}

const one_file: List<Text> = ["t/a/one"]
const two_files: List<Text> = ["t/a/f", "t/b/g"]

// Plays a scene on a machine that starts with these empty files.
fn with_files(paths: [Text], scene: fn()) {
  scenarios.run(main, autostart: false, () => {
    for path in paths { write_file(path, "") }
    scene()
  })
}

fn do_nothing() {}

fn make_folder(path: Path) {
  main_host()
    .edit_disk(disk => with Fs = edit disk { expect Fs.mkdir(:path(path), :default) is :done })
}

fn rename(from: Path, to: Path) {
  main_host()
    .edit_disk(disk => with Fs = edit disk { expect Fs.rename(:path(from), :path(to)) is :done })
}

fn make_link(target: Path, at: Path) {
  main_host().edit_disk(disk => with Fs, Disk, FileInfo, FileControl = edit disk {
    expect file_details.make_symlink(target, at) succeeds
  })
}

// The changes are all the lines that name a path, and the reports are the `delays` lines.
type Wanted = changes | reports | all_but_reports

fn lines_of(process: HostProcess, wanted: Wanted) -> List<Text> {
  process.stdout().lines().map(line => copy line).filter(line => match wanted {
    :changes => line.contains(`"path"`)
    :reports => line.contains(`"delays"`)
    :all_but_reports => not line.contains(`"delays"`)
  })
}

fn latest_report(process: HostProcess) -> Text {
  lines_of(process, :reports).last() else panic("it has begun")
}

fn delays_in(report: Str) -> Delays {
  :delays(delays) = json.decode<Line>(report) else panic("it's a report")
  delays
}

fn latest_area(process: HostProcess, name: Str) -> Area {
  areas = delays_in(latest_report(process)).areas
  areas.first_where(area => area.area == name) else panic("it's an area")
}

// The delay that the latest report gives for an area.
fn promised(process: HostProcess, name: Str) -> Duration {
  Duration.from_ms(latest_area(process, name).worst_delay_ms)
}

// How many of an area's folders are watched, and how many are polled.
fn coverage(process: HostProcess, name: Str) -> (Int, Int) {
  area = latest_area(process, name)
  (area.watched, area.polled)
}

// Acts, and returns the changes that are told in the next 3 s.
fn told_after(process: HostProcess, act: fn()) -> List<Text> {
  before = lines_of(process, :changes).size
  act()
  _ = tasks.sleep(3s)
  copy lines_of(process, :changes)[before..]
}

// Changes, options and exits

test "it reports changes until a signal stops it" with scenarios {
  sim.set_max_delay(0ms)  // The delays include the time that scans take.
  with_files(one_file, () => {
    process = start_command("t")
    _ = tasks.sleep(1s)
    write_file("t/a/two", "2")
    _ = tasks.sleep(2s)
    process.signal(:term)
    expect process.wait_for_exit(1s) == 143
    expect process.stdout().lines() == [
      `{"event":"ready","folders":2,"entries":2}`,
      `{"event":"delays","round":1,"watches":1,"areas":[`
        + `{"area":".","worst_delay_ms":68,"watched":0,"polled":1,"unreadable":0},`
        + `{"area":"a","worst_delay_ms":85,"watched":1,"polled":0,"unreadable":0}]}`,
      `{"event":"created","path":"a/two","kind":"file"}`,
    ]
  })
}

test "each signal leaves time to write what was found, and no line is written early"
    with scenarios {
  (signal, exit_code) = each((SignalKind.int, 130), (SignalKind.term, 143), (SignalKind.hup, 129))
  with_files(one_file, () => {
    process = start_command("t --watches 0 --settle 10s")
    _ = tasks.sleep(15s)
    write_file("t/a/two", "2")
    _ = tasks.sleep(2s)
    process.signal(signal)
    _ = tasks.sleep(7s)
    expect lines_of(process, :changes).is_empty()
    expect process.wait_for_exit(4s) == exit_code
    expect lines_of(process, :changes) == [`{"event":"created","path":"a/two","kind":"file"}`]
  })
}

test "a name that's skipped is never reported, watched or not" with scenarios {
  with_files(one_file, () => {
    process = start_command("t --skip a --skip log --watches {each(0, 9)}")
    _ = tasks.sleep(1s)
    for name in ["a/two", "log", "seen"] { write_file("t/{name}", "2") }
    _ = tasks.sleep(2s)
    expect lines_of(process, :all_but_reports) == [
      `{"event":"ready","folders":1,"entries":0}`,
      `{"event":"created","path":"seen","kind":"file"}`,
    ]
  })
}

test "a folder that's renamed to a skipped name is removed, and created when it's renamed back"
    with scenarios {
  with_files(["t/a/x/f"], () => {
    process = start_command("t --skip .git {each("", "--watches 0")}")
    _ = tasks.sleep(1s)
    expect told_after(process, () => rename("t/a/x", "t/a/.git")) == [
      `{"event":"removed","path":"a/x/f","kind":"file"}`,
      `{"event":"removed","path":"a/x","kind":"folder"}`,
    ]

    expect told_after(process, () => write_file("t/a/.git/g", "")).is_empty()
    back = told_after(process, () => rename("t/a/.git", "t/a/x"))
    expect back[0] == `{"event":"created","path":"a/x","kind":"folder"}`
    expect back[1..].sorted() == [
      `{"event":"created","path":"a/x/f","kind":"file"}`,
      `{"event":"created","path":"a/x/g","kind":"file"}`,
    ]
  })
}

test "a link is told when it's made or switched, and what it leads to never is" with scenarios {
  with_files([], () => {
    for folder in ["t", "one", "two"] { make_folder("./{folder}") }
    process = start_command("t {each("", "--watches 0")}")
    _ = tasks.sleep(1s)
    expect told_after(process, () => make_link("../one", "t/way"))
      == [`{"event":"created","path":"way","kind":"link"}`]
    expect told_after(process, () => write_file("one/f", "")).is_empty()
    make_link("../two", "next")
    expect told_after(process, () => rename("next", "t/way"))
      == [`{"event":"modified","path":"way","kind":"link"}`]
    expect told_after(process, do_nothing).is_empty()
  })
}

test "the options for areas and reports take effect" with scenarios {
  with_files(one_file, () => {
    process = start_command("t --area-depth 0 --report-every 1s")
    _ = tasks.sleep(3500ms)
    reports = lines_of(process, :reports)
    expect reports.size == 4 and reports.all(line => line.count(`"area":`) == 1)
  })
}

test "a short half-life lets the watch move on sooner" with scenarios {
  (half_life, has_moved) = each(("100ms", true), ("1h", false))
  with_files(one_file, () => {
    write_file("t/b/work", "")
    process = start_command("t --watches 1 --half-life {half_life} --report-every 1s")
    for count in 0..15 {
      write_file("t/{if count < 10 { "a" } else { "b" }}/work", "{count}")
      _ = tasks.sleep(1s)
    }

    expect latest_report(process).ends_with(`"watched":1,"polled":0,"unreadable":0}]}`) == has_moved
  })
}

test "when the top goes, it reports what was in it and exits with 1" with scenarios {
  with_files(one_file, () => {
    process = start_command("t")
    _ = tasks.sleep(1s)
    rename("t", "u")
    expect process.wait_for_exit(2s) == 1
    expect lines_of(process, :changes) == [
      `{"event":"removed","path":"a/one","kind":"file"}`,
      `{"event":"removed","path":"a","kind":"folder"}`,
    ]
  })
}

test "it refuses a bad folder or option" with scenarios {
  with_files(one_file, () => {
    expect run_command("x")
      == CommandResult { exit_code: 2, stderr: "watchbudget: \"x\": no such file or folder\n" }
    for arguments in [
      "", "t/a/one", "t --polls 0", "t --skip a/one", "t --watches -1", "t --settle 0s",
    ] {
      expect run_command(arguments).exit_code == 2
    }
  })
}

test "a reader that goes away ends it with 141" with scenarios {
  with_files(one_file, () => {
    process = start_command("t")
    process.close_output()
    expect process.wait_for_exit(1m) == 141
  })
}

// A reader that makes a file when it's told `ready`, and pauses before it takes a change.
type SlowReader { pause: Duration }

SlowReader is Stdout {
  forward write, flush

  fn write_unbuffered(self, data: [u8], more_ms: Int) -> Stdout.write_unbuffered {
    if data.contains(`"ready"`) { _ = Fs.write("t/new", "") }
    if data.contains(`"path"`) and tasks.sleep(@pause) is not :woke { return :torn(1) }
    Stdout.write_unbuffered(data, more_ms)
  }
}

test "after any signal, what was found is written, however long the reader takes"
    with Fs, Disk, Disks, FileInfo, FileControl = FakeDisk.new(),
      Watch = FakeWatch.new(),
      Env = FakeEnv { arguments: ["t", "--settle", "2s"], trusts_arguments: true },
      Signals = FakeSignals.new(),
      Stdout, Console = FakeStdout.new() {
  io.make_folders("t")

  // The file is made after 2 s and found after 4 s, and its line is held for 2 s more.
  signal = each(SignalKind.int, SignalKind.term, SignalKind.hup)
  Signals.after(each(5s, 7s), signal)
  pause = each(1ms, 8s, 1h, 8760h)
  with Stdout = SlowReader { pause } { _ = main() }
  expect Stdout.out.ends_with(`{"event":"created","path":"new","kind":"file"}` + "\n")
  expect Signals.exit_signal == signal
}

// Going on from the last run, with `--state`

// Lets a run catch up, acts, and stops it 3 s later. Returns its lines, apart from the delays.
fn stopped_run(arguments: Str = "t --state s", act: fn() = do_nothing) -> List<Text> {
  process = start_command(arguments)
  expect scenarios.becomes_true(10s, () => process.stdout().contains("caught_up"))
  act()
  _ = tasks.sleep(3s)
  process.signal(:term)
  expect process.wait_for_exit(1s) == 143
  expect process.stdout().cut_text(`"delays"`) is (before, some(_)) and before.contains("caught_up")
  lines_of(process, :all_but_reports)
}

fn ready(folders: Int, entries: Int, resumed: Bool) -> Text {
  `{"event":"ready",` + "\"folders\":{folders},\"entries\":{entries},\"resumed\":{resumed}}"
}

fn told(seq: Int, event: Str, kind: Str, path: Str) -> Text {
  "\{\"event\":\"{event}\",\"path\":\"{path}\",\"kind\":\"{kind}\",\"seq\":{seq}}"
}

fn caught_up(seq: Int) -> Text { "\{\"event\":\"caught_up\",\"seq\":{seq}}" }

test "the numbers go on from run to run, and what changed meanwhile is told" with scenarios {
  with_files(two_files, () => {
    expect stopped_run("t --state s", () => write_file("t/a/f", "1")) == [
      `{"event":"ready","folders":3,"entries":4,"resumed":false}`,
      `{"event":"caught_up","seq":0}`,
      `{"event":"modified","path":"a/f","kind":"file","seq":1}`,
    ]

    expect stopped_run() == [ready(3, 4, true), caught_up(1)]
    for path in ["t/c/d/h", "t/a/tmp"] { write_file(path, "") }
    rename("t/b", "away")
    scenarios.remove_file("t/a/tmp")
    expect stopped_run() == [
      ready(4, 5, true),
      told(2, "removed", "file", "b/g"),
      told(3, "removed", "folder", "b"),
      told(4, "created", "folder", "c"),
      told(5, "created", "folder", "c/d"),
      told(6, "created", "file", "c/d/h"),
      caught_up(6),
    ]
  })
}

test "a name that's newly skipped is removed, and created once it isn't" with scenarios {
  with_files(two_files, () => {
    _ = stopped_run()
    expect stopped_run("t --state s --skip b") == [
      ready(2, 2, true),
      told(1, "removed", "file", "b/g"),
      told(2, "removed", "folder", "b"),
      caught_up(2),
    ]

    expect stopped_run() == [
      ready(3, 4, true),
      told(3, "created", "folder", "b"),
      told(4, "created", "file", "b/g"),
      caught_up(4),
    ]
  })
}

test "a state folder in the tree is left out" with scenarios {
  arguments = "t --state t/.state --watches {each(0, 9)}"
  with_files(two_files, () => {
    expect stopped_run(arguments, () => write_file("t/a/f", "1"))
      == [ready(3, 4, false), caught_up(0), told(1, "modified", "file", "a/f")]
    expect stopped_run(arguments) == [ready(3, 4, true), caught_up(1)]
  })
}

test "changes that a stopped run hadn't reached are told by the next, whatever --polls is"
    with scenarios {
  set_time_limit(120s)
  sim.set_max_delay(0ms)  // Or else the inventory takes 2 ms for each call to the disk.
  arguments = "t --state s --watches 0 --polls 1"
  paths = List.filled_by(1000, number => "{number}/f")
  with_files(paths.map(path => "t/{path}"), () => {
    first = stopped_run(arguments, () => for path in paths { write_file("t/{path}", "1") })
    second = stopped_run(arguments)
    expect second.last() == caught_up(1000)
    lines = first[2..] + second[1..second.size - 1]
    told_paths = lines.map(line => copy (line.split('"').get(7) else ""))
    expect told_paths.sorted() == paths.sorted()
    for at, path in told_paths { expect lines[at] == told(at + 1, "modified", "file", path) }
  })
}

test "a file that was told just before a kill, and removed after it, is told as removed"
    with scenarios {
  with_files(two_files, () => {
    process = start_command("t --state s")
    _ = tasks.sleep(1s)
    write_file("t/a/new", "")
    while lines_of(process, :changes).is_empty() { _ = tasks.sleep(1ms) }
    process.signal(:kill)
    expect lines_of(process, :changes) == [told(1, "created", "file", "a/new")]
    scenarios.remove_file("t/a/new")
    var lines = stopped_run()
    if lines[1] == lines_of(process, :changes)[0] { _ = lines.remove(1) }  // It may be repeated.
    expect lines == [ready(3, 4, true), told(2, "removed", "file", "a/new"), caught_up(2)]
  })
}

test "a line that the reader left before is told by the next run, even if it was undone"
    with scenarios {
  with_files(two_files, () => {
    process = start_command("t --state s")
    _ = tasks.sleep(1s)
    process.close_output()
    write_file("t/a/new", "")
    expect process.wait_for_exit(3s) == 141
    scenarios.remove_file("t/a/new")
    expect stopped_run() == [
      ready(3, 4, true),
      told(1, "created", "file", "a/new"),
      told(2, "removed", "file", "a/new"),
      caught_up(2),
    ]
  })
}

test "after exit 1 nothing is repeated, even if the state folder was moved with the top"
    with scenarios {
  arguments = "t --state {each("s", "t/.state")}"
  with_files(two_files, () => {
    process = start_command(arguments)
    _ = tasks.sleep(1s)
    rename("t", "away")
    expect process.wait_for_exit(2s) == 1 and lines_of(process, :changes).size == 4
    rename("away", "t")
    lines = stopped_run(arguments)
    expect lines.size == 6 and lines[5] == caught_up(8)
    expect lines[1..5].all(line => line.contains("created"))
  })
}

test "if a save fails it exits with 3, even after a signal, and the next run loses nothing"
    with scenarios {
  is_signaled = each(false, true)
  with_files(two_files, () => {
    process = start_command("t --state s --watches 0 --settle 3s")
    _ = tasks.sleep(4s)
    write_file("t/a/f", "1")
    scenarios.set_disk_fault(each(DiskFault.full, DiskFault.error))
    _ = tasks.sleep(2s)
    if is_signaled { process.signal(:term) }
    expect process.wait_for_exit(5s) == 3 and lines_of(process, :changes).is_empty()
    expect process.stderr().starts_with(`watchbudget: "s/`)
    scenarios.set_disk_fault(:ok)
    expect stopped_run() == [ready(3, 4, true), told(1, "modified", "file", "a/f"), caught_up(1)]
  })
}

const state_file = "s/watchbudget.state"

fn expect_refusal(arguments: Str, message: Str) {
  before = scenarios.read_file_bytes(state_file)
  expect run_command(arguments)
    == CommandResult { exit_code: 2, stderr: "watchbudget: {message}\n" }
  expect scenarios.read_file_bytes(state_file) == before
}

test "a second run is refused, and the first goes on unharmed" with scenarios {
  with_files(two_files, () => {
    lines = stopped_run("t --state s", () => {
      expect_refusal("t --state s", "s: it's in use by another run")
      write_file("t/a/f", "1")
    })

    expect lines == [ready(3, 4, false), caught_up(0), told(1, "modified", "file", "a/f")]
  })
}

test "a state that can't be used is refused, and left as it was" with scenarios {
  with_files(two_files, () => {
    _ = stopped_run()
    expect_refusal("t/a --state s", "s: it belongs to another top folder")
    expect_refusal("s --state s", "s: it's the top folder itself")
    expect_refusal("t --state t/a", "t/a: it holds other files")
    expect_refusal("t --state t/a/f", `"t/a/f": it isn't a folder`)
    scenarios.set_disk_fault(:full)
    expect_refusal("t --state s", `"s/watchbudget.state.new": the disk is full`)
    scenarios.set_disk_fault(:ok)
    write_file(state_file, "junk")
    expect_refusal("t --state s", "s: the state is damaged")
  })
}

// Keeps t/a busy, and with it the saves, until the condition holds.
fn keep_busy(is_done: fn() -> Bool) {
  while not is_done() {
    write_file("t/a/f", "{Clock.now()}")
    _ = tasks.sleep(10ms)
  }
}

test "on a disk that's slow to save, a change comes within its delay, and the rounds go on"
    with scenarios {
  set_time_limit(120s)
  sim.set_max_delay(0ms)
  (watches, lead_in) = (each(1, 999), each(0s, 700ms))
  with_files(two_files, () => {
    for number in 0..100 { write_file("t/b/{number}/f", "") }
    _ = tasks.sleep(1h)
    write_file("t/a/f", "newest")
    scenarios.set_disk_fault(:slow(100ms))
    process = start_command("t --state s --watches {watches} --polls 100 --report-every 500ms")
    _ = tasks.sleep(4s)
    began = Clock.monotonic()
    keep_busy(() => Clock.monotonic() >= began + lead_in)

    delay = promised(process, "b")
    deadline = Clock.monotonic() + delay
    for number in 0..100 { write_file("t/b/{number}/f", "1") }
    keep_busy(() => Clock.monotonic() >= deadline)
    expect process.stdout().count(`"path":"b/`) == 100 and delay < 5s
  })
}

// Pinning, with `--pin`

// The folders work and workshop have been idle for a year, and the 500 in cold are new.
fn with_cold_folders(scene: fn()) {
  sim.set_max_delay(0ms)  // Or else the inventory takes 2 ms for each call to the disk.
  with_files(["t/work/a/f", "t/work/b/g", "t/workshop/h"], () => {
    _ = tasks.sleep(8760h)
    for number in 0..500 { write_file("t/cold/{number}/f", "") }
    scene()
  })
}

// Returns a run that has been ready for 2 s.
fn pinned_run(options: Str, polls: Int = 20) -> HostProcess {
  process =
    start_command("t --watches 10 --polls {polls} --half-life 1s --report-every 1s {options}")
  expect scenarios.becomes_true(10s, () => process.stdout().contains("ready"))
  _ = tasks.sleep(2s)
  process
}

// Leaves out the changes in cold, and gives each of the others as its event and its path.
fn outside_cold(changes: [Text]) -> List<Text> {
  changes.filter(line => not line.contains("cold/")).map(line => {
    parts = line.split('"').list()
    "{parts[3]} {parts[7]}"
  })
}

// Writes in 20 of the cold folders five times a second, and calls `check` after each time.
fn keep_cold_busy(time: Duration, check: fn() = do_nothing) {
  for _ in 0..time / 200ms {
    for number in 0..20 { write_file("t/cold/{number}/f", "{Clock.now()}") }
    _ = tasks.sleep(200ms)
    check()
  }
}

test "a pinned folder and those below it are watched, however long they've been idle"
    with scenarios {
  with_cold_folders(() => {
    process = pinned_run("--pin work")
    expect lines_of(process, :all_but_reports) == [`{"event":"ready","folders":506,"entries":1008}`]
    expect coverage(process, "work") == (3, 0) and promised(process, "work") < 1s
    expect coverage(process, "workshop") == (0, 1)
    write_file("t/work/a/f", "1")
    _ = tasks.sleep(1s)
    expect outside_cold(lines_of(process, :changes)) == ["modified work/a/f"]
  })
}

test "pinned folders keep their watches while others are busy" with scenarios {
  with_cold_folders(() => {
    process = pinned_run("--pin work", polls: 1000)
    keep_cold_busy(5s, () => { expect coverage(process, "work") == (3, 0) })
    write_file("t/work/b/g", "1")
    keep_cold_busy(1s, () => { expect coverage(process, "work") == (3, 0) })
    expect outside_cold(lines_of(process, :changes)) == ["modified work/b/g"]
      and coverage(process, "cold").0 == 7
  })
}

test "folders that are made in a pinned one are pinned too" with scenarios {
  with_cold_folders(() => {
    process = pinned_run("--pin work")
    make_folder("t/work/c")
    make_folder("t/work/c/d")
    _ = tasks.sleep(3s)
    expect outside_cold(lines_of(process, :changes)) == ["created work/c", "created work/c/d"]
    _ = tasks.sleep(2s)
    expect coverage(process, "work") == (5, 0)
    write_file("t/work/c/d/new", "")
    _ = tasks.sleep(1s)
    expect outside_cold(lines_of(process, :changes))[2..] == ["created work/c/d/new"]
  })
}

test "pins may overlap, and one on a file or on what's skipped does nothing" with scenarios {
  (options, counts, work, workshop) = each(
    ("", `506,"entries":1008`, (0, 3), (0, 1)),
    ("--pin ./work/a/ --pin work/a --pin workshop", `506,"entries":1008`, (1, 2), (1, 0)),
    ("--pin work --skip a", `505,"entries":1006`, (2, 0), (0, 1)),
    ("--pin work/a --skip a", `505,"entries":1006`, (0, 2), (0, 1)),
    ("--pin work/a/f", `506,"entries":1008`, (0, 3), (0, 1)),
  )

  with_cold_folders(() => {
    process = pinned_run(options)
    expect lines_of(process, :all_but_reports) == [`{"event":"ready","folders":` + counts + "}"]
    expect coverage(process, "work") == work and coverage(process, "workshop") == workshop
  })
}

// The lines for all of the work folder, under this name.
fn all_of_work(event: Str, name: Str) -> List<Text> {
  ["", "/a", "/a/f", "/b", "/b/g"].map(below => "{event} {name}{below}")
}

test "a pin stays with its path, which needn't exist yet" with scenarios {
  with_cold_folders(() => {
    process = pinned_run("--pin later", polls: 1000)
    rename("t/work", "t/later")
    keep_cold_busy(8s)
    expect coverage(process, "later") == (3, 0)
    expect outside_cold(lines_of(process, :changes)).sorted()
      == all_of_work("created", "later") + all_of_work("removed", "work")
    rename("t/later", "t/work")
    keep_cold_busy(8s)
    expect coverage(process, "work") == (0, 3)
    expect outside_cold(lines_of(process, :changes))[10..].sorted()
      == all_of_work("created", "work") + all_of_work("removed", "later")
  })
}

test "with no watches, pinned folders are polled like the others" with scenarios {
  with_files(["t/a/b/c/f", "t/a/d/f", "t/e/f"], () => {
    process = start_command("t --watches 0 --pin a --area-depth 2 --report-every 1s")
    _ = tasks.sleep(1s)
    expect lines_of(process, :all_but_reports) == [`{"event":"ready","folders":6,"entries":8}`]
    expect told_after(process, () => write_file("t/a/b/c/g", ""))
      == [`{"event":"created","path":"a/b/c/g","kind":"file"}`]

    reports = lines_of(process, :reports).map(report => delays_in(report))
    expect reports.size >= 3
    for report in reports {
      expect report.watches == 0 and report.areas.all(area => area.watched == 0)
      expect report.areas.map(area => "{area.area} {area.polled}")
        == [". 1", "a 1", "a/b 2", "a/d 1", "e 1"]
    }
  })
}

test "a pin that's empty or absolute, or has .. in it, is refused" with scenarios {
  with_files(one_file, () => {
    for path in [`""`, "/work", "work/../cold"] {
      refusal = run_command("t --pin {path}")
      expect refusal.exit_code == 2 and refusal.stdout == "" and refusal.stderr.contains("--pin")
    }
  })
}

test "the state doesn't remember pins" with scenarios {
  with_cold_folders(() => {
    first = pinned_run("--pin work --state s")
    _ = tasks.sleep(1s)
    first.signal(:term)
    expect first.wait_for_exit(1s) == 143 and coverage(first, "work") == (3, 0)
    second = pinned_run("--state s")
    expect lines_of(second, :all_but_reports) == [ready(506, 1008, true), caught_up(0)]
    expect coverage(second, "work") == (0, 3)
  })
}
