// These tests run the monitor on a fake disk, in simulated time.
import file_details
import io
import json
import system { Disks, FakeDisk, FakeStdout }
import unix { FakeWatch }

fn sample_disk() -> FakeDisk {
  var fake = FakeDisk.new()
  for path in ["t/a/one", "t/a/deep/two", "t/b/three", "t/c/four"] { fake.files[path] = [] }
  fake
}

with Fs, Disk, Disks, FileInfo, FileControl = sample_disk(), Stdout, Console = FakeStdout.new()

fn start(polls: PerSecond = 100) -> Monitor { Monitor.start("t", Settings { polls, settle: 20ms }) }

// Takes the lines that have been written since the last call.
fn take_lines() -> List<Line> {
  output = Stdout.out.utf8_lossy()
  Stdout.out = []
  output.lines().map(line => json.decode<Line>(line))
}

fn summary(lines: [Line]) -> Text {
  lines
    .filter_map(line => match line {
      :ready(_) => none
      :created(entry) => "+{entry.path}"
      :modified(entry) => "~{entry.path}"
      :removed(entry) => "-{entry.path}"
      :unreadable(problem) => "?{problem.path}"
    })
    .join(" ")
}

fn Monitor.pass(edit self, time: Duration) {
  tasks.limit_waits(time, () => {
    while not tasks.is_canceled() { @step() }
  })
}

// Runs for a while, and returns what has been reported.
fn Monitor.told_within(edit self, time: Duration) -> Text {
  @pass(time)
  summary(take_lines())
}

test "polling reports each kind of change once" {
  var monitor = start()
  expect monitor.told_within(3s) == ""
  io.save("t/a/one", "new")
  expect monitor.told_within(3s) == "~a/one"
  io.make_folders("t/b/x/y")
  io.save("t/b/x/y/z", "")
  expect monitor.told_within(3s) == "+b/x +b/x/y +b/x/y/z"
  io.rename("t/a/deep", "t/a/moved")
  expect monitor.told_within(3s) == "-a/deep/two -a/deep +a/moved +a/moved/two"
  expect monitor.told_within(3s) == ""
}

test "an unreadable folder is reported once, and its changes when it can be read again" {
  var monitor = start()
  io.remove("t/b/three")
  file_details.chmod("t/b", 0)
  expect monitor.told_within(5s) == "~b ?b"
  file_details.chmod("t/b", 0o755)
  expect Set.of(monitor.told_within(5s).words().list()) == Set.of(["~b", "-b/three"])
}

test "when the top goes, all that was in it is reported as removed" {
  var monitor = start()
  io.rename("t", "u")
  expect monitor.run() fails TopIsGone {}
  expect summary(take_lines()) == "-a/deep/two -a/deep -a/one -a -b/three -b -c/four -c"
}
