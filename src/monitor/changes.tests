// Each lasting change is told once, and nothing else is told.
import file_details
import io
import system { At, Disks, FakeStdout }
import unix { FakeWatch }
import ../reader { LateReader, Reader, Witness, whole_tree }

with Fs, Disk, Disks, FileInfo, FileControl = sample_disk(),
  Watch = FakeWatch.new(),
  Stdout, Console = FakeStdout.new()

// Kinds of change

test "each kind of change is reported once, with any number of watches" {
  var monitor = start(watches: each(0, 2, 99))
  expect monitor.told_within(3s) == ""
  io.save("t/a/one", "new")
  expect monitor.told_within(3s) == "~a/one"
  io.make_folders("t/b/x/y")
  io.save("t/b/x/y/z", "")
  expect monitor.told_within(3s) == "+b/x +b/x/y +b/x/y/z"
  io.rename("t/a/deep", "t/a/moved")
  expect monitor.told_within(3s) == "-a/deep/two -a/deep +a/moved +a/moved/two"
  expect monitor.told_within(3s) == ""
}

test "a change of mode alone is reported, at once if the folder itself is watched" {
  sleep(1h)
  io.save("t/b/three", "newest")
  var monitor = start(watches: 1)
  monitor.pass(2500ms)
  expect monitor.watched() == "b"
  file_details.chmod("t/b/three", 0o600)
  file_details.chmod("t/b", 0o700)
  expect monitor.told_within(100ms) == "~b/three ~b"
}

test "a deep tree that's moved in is found in the end, even at a few scans a second" {
  var monitor = start(watches: 1, polls: 5)
  io.make_folders("outside/1/2/3/4/5/6/7")
  io.rename("outside/1", "t/1")
  expect monitor.told_within(20s)
    == "+1 +1/2 +1/2/3 +1/2/3/4 +1/2/3/4/5 +1/2/3/4/5/6 +1/2/3/4/5/6/7"
}

// Folders that go, or are replaced

test "when the top goes, all that was in it is reported as removed" {
  var monitor = start(watches: each(0, 2, 99))
  io.rename("t", "u")
  expect monitor.run() fails TopIsGone {}
  expect summary(take_lines()) == "-a/deep/two -a/deep -a/one -a -b/three -b -c/four -c"
}

test "a folder that's made again under the same inode has only its lasting changes reported" {
  var monitor = start(watches: each(0, 99))
  monitor.pass(3s)
  before = file_details.metadata("t/b", false)?.inode
  io.remove_tree("t/b")
  io.make_folders("t/b")
  expect file_details.metadata("t/b", false)?.inode == before
  expect monitor.told_within(3s) == "-b/three"
  io.save("t/b/new", "")
  expect monitor.told_within(3s) == "+b/new"
}

test "a name that's made after a folder above it was replaced is told once" {
  make_with_files("m", ["app/data"])
  io.rename("m/app/data/f", "m/app/data/old")
  (watches, pin, has_state) = each((0, "none", false), (1, "app/data", false), (0, "none", true))
  state: Path? = if has_state { "s" } else { none }
  var monitor = start(watches, polls: 1000, top: "m", state: state, pins: [pin])
  monitor.pass(1400ms)
  io.rename("m/app", "was")
  io.make_folders("m/app")
  io.rename("was/data", "m/app/data")
  _ = Fs.write("m/app/data/new", "")
  monitor.pass(5s)
  lines = take_lines()
  expect summary(lines) == "-app/data/old -app/data -app +app +app/data +app/data/new +app/data/old"
  if has_state {
    expect lines.filter_map(line => line.seq()) == [1, 2, 3, 4, 5, 6, 7]
  }
}

// Folders that can't be read

test "an unreadable folder is reported once, and its changes when it can be read again" {
  var monitor = start(watches: each(0, 2, 99))
  io.remove("t/b/three")
  file_details.chmod("t/b", 0)

  // The mode is seen in the parent, which may be scanned before or after the folder itself.
  expect monitor.told_within(5s).words().list().sorted() == ["?b", "~b"]
  file_details.chmod("t/b", 0o755)
  expect monitor.told_within(5s).words().list().sorted() == ["-b/three", "~b"]
}

test "a folder that's unreadable from the start is reported, and counted apart" {
  file_details.chmod("t/b", 0)
  var monitor = start(watches: 99)
  monitor.stream.finish()
  expect summary(take_lines()) == "?b"
  expect monitor.told_within(3s) == "" and monitor.watched() == ". a a/deep c"
  expect monitor.delays_now()["b"] == areas.Area { area: "b", unreadable: 1 }
  expect Watch.add.calls.size == 4
}

test "a change that a watch points to is still reported if the first look at it fails" {
  var monitor = start(watches: 99)
  monitor.pass(3s)
  io.save("t/b/new", "")
  Fs.denied = ["t/b/new"]
  expect monitor.told_within(3s) == "?b"
  Fs.denied = []
  expect monitor.told_within(3s) == "+b/new"
}

test "no change is lost or repeated, whichever call to the disk fails" {
  var monitor = start(watches: each(0, 2, 99), pins: [each("none", "", "b")])
  monitor.pass(3s)
  io.make_folders("t/b/x")
  io.save("t/b/x/y", "")
  io.remove_tree("t/a/deep")
  Fs.failing_calls = [each(0..40)]
  told = monitor.told_within(5s)
  expect told.words().filter(word => not word.starts_with("?")).sorted().join(" ")
    == "+b/x +b/x/y -a/deep -a/deep/two"
}

test "a request to stop doesn't make a folder look unreadable" {
  var monitor = start(watches: 0)
  tasks.limit_waits(0s, () => monitor.step())
  expect monitor.told_within(3s) == ""
}

// Generated histories

// Passes on all that has been found so far, and returns whether there was any change in it.
fn Monitor.tell(edit self, edit follower: Reader, edit witness: Witness) -> Bool {
  for id, folder in @tree.folders {
    is_pinned = @settings.pins.any(pin => pin == "" or "{folder.path}/".starts_with("{pin}/"))
    expect @scores.is_pinned(id) == is_pinned
    may_be_both = is_pinned or @statuses[id].doubt is not none
    expect @watches.has(id) != @schedule.is_polled(id) or (may_be_both and @watches.has(id))
  }

  expect Set.of(@statuses.keys()) == Set.of(@tree.folders.keys())
  @stream.finish()
  lines = take_lines()
  follower.follow(lines)
  witness.follow(lines)
  not summary(lines).is_empty()
}

fn expect_each_change_once(allowance: Allowance, is_slow: Bool, steps: [Step], pins: [Text] = []) {
  // The short half-life makes the watches change hands all the time.
  polls = if is_slow { 5 } else { 200 }
  var monitor = start(allowance, polls, half_life: 100ms, pins: pins)
  var follower = Reader(), witness = Witness()
  Fs.max_watches = allowance
  monitor.stream.finish()
  monitor.skip_audits()
  for number, step in steps {
    perform(step, number, time => monitor.pass(time))
    _ = monitor.tell(edit follower, edit witness)
  }

  // Each level of a new tree waits for its own scan, so this goes on until a whole round has no
  // news.
  var last_news = monitor.schedule.rounds.number
  loop {
    monitor.pass(1s)
    if monitor.tell(edit follower, edit witness) {
      last_news = monitor.schedule.rounds.number
    } else if monitor.schedule.rounds.number >= last_news + 2
        or monitor.schedule.rounds.polled.is_empty() {
      break
    }
  }

  expect follower.known == whole_tree()
  expect not Watch.add.calls.any(call => call.result is :failed(:full))

  // No watch lies idle while a folder is polled.
  expect monitor.watches.holders.size == min(monitor.tree.folders.size, allowance)

  // The pinned folders have as many watches as there are for them.
  pinned = monitor.tree.folders.keys().filter(id => monitor.scores.is_pinned(id))
  expect pinned.count(id => monitor.watches.has(id)) == min(pinned.size, allowance)
}

test "whatever happens, a reader hears of each lasting change once" (
  allowance: Allowance,
  is_slow: Bool,
  steps: List<Step>,
) {
  expect_each_change_once(allowance, is_slow, steps)
}

// A pin with no place is on the top.
fn paths_of(pins: [Place?]) -> List<Text> { pins.map(pin => copy (pin?.path else "")) }

test "whatever is pinned, a reader hears of each lasting change once" (
  allowance: Allowance,
  is_slow: Bool,
  pins: (Place?, Place?),
  steps: List<Step>,
) {
  expect_each_change_once(allowance, is_slow, steps, paths_of([pins.0, pins.1]))
}

// A disk whose listings are slow, so that other changes come before them and after them.
type SlowListings {}

SlowListings is Fs {
  forward begin,
    read,
    write,
    list_with_stat,
    stat_path,
    prefetch,
    mkdir,
    mkdir_above,
    rename,
    remove

  fn list(self, at: At) -> Fs.list {
    sleep(20ms)
    names = Fs.list(at)
    sleep(20ms)
    names
  }
}

fn perform_and_follow(steps: [Step]) -> LateReader {
  var follower = LateReader()
  for number, step in steps {
    sleep(15ms)
    follower.follow(take_lines())
    perform(step, number, sleep)
  }

  follower
}

fn expect_none_lost_in_scans(allowance: Allowance, steps: [Step], pins: [Text] = []) {
  var monitor = start(allowance, half_life: 100ms, pins: pins)
  monitor.skip_audits()
  pauses = steps.sum(step => if step is :pause(pause) { pause.length.ms() } else { 0 })
  var follower = tasks.all(
    () => with Fs = SlowListings {} { monitor.pass(1ms * pauses + 15ms * steps.size) },
    () => perform_and_follow(steps),
  ).1

  monitor.pass(5s)
  follower.follow(take_lines())
  follower.expect_up_to_date()
}

test "a reader ends up knowing the tree, even if it changes in the middle of scans" (
  allowance: Allowance,
  steps: List<Step>,
) {
  expect_none_lost_in_scans(allowance, steps)
}

test "whatever is pinned, no change is lost in the middle of a scan" (
  allowance: Allowance,
  pins: (Place?, Place?),
  steps: List<Step>,
) {
  expect_none_lost_in_scans(allowance, steps, paths_of([pins.0, pins.1]))
}

// Leaving the log out

// Makes a file standard output. Its second name, outside the tree, stands for the open handle.
fn redirect_output(file: Path) {
  file_details.make_hard_link(file, "output")
  io.make_folders("/dev")
  file_details.make_symlink("/here/output", "/dev/stdout")
}

test "wherever the log's names go, a reader hears of every change but the log's" (
  allowance: Allowance,
  is_slow: Bool,
  steps: List<Step>,
) {
  redirect_output("t/a/one")
  file_details.make_hard_link("t/a/one", "t/b/deep")
  expect_each_change_once(allowance, is_slow, steps)
}

test "the log isn't counted, and earns its folder no points, at the start or later" {
  sleep(1h)
  io.save("t/c/four", "newest but for the log")
  sleep(1h)
  redirect_output("t/b/three")
  _ = Fs.write("output", "")
  var monitor = start(watches: 1)
  monitor.stream.finish()
  expect take_lines() == [:ready(Inventory { folders: 5, entries: 7 })]
  for count in 0..10 {
    _ = Fs.write("output", "{count}")
    expect monitor.told_within(1s) == "" and monitor.watched() == "c"
  }
}
