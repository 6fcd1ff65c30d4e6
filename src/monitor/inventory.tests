// With `--state`, the inventory goes on from the last run, however that ended.
import file_details
import io
import system { At, Disks, FakeStdout, OpenFile }
import unix { FakeWatch, Metadata }
import ../reader { LateReader, Numbers, Reader, whole_tree }

with Fs, Disk, Disks, FileInfo, FileControl = sample_disk(),
  Watch = FakeWatch.new(),
  Stdout, Console = FakeStdout.new()

// What changed between runs

test "whatever happens in runs and between them, a reader hears of each lasting change once" (
  runs: List<(Allowance, List<Step>, List<Step>)>,
) {
  _ = catch_up()
  var follower = Reader(), numbers = Numbers(), count = 0
  for (allowance, before, during) in runs {
    for step in before {
      count += 1
      sleep(15ms)
      perform(step, count, sleep)
    }

    var monitor = start_with_state(allowance)
    for step in [Step.pause(:instant)] + during {
      count += 1
      perform(step, count, time => monitor.pass(time))
      monitor.stream.finish()
      lines = take_lines()
      expect numbers.drop_repeats(lines).size == lines.count(line => line.seq() is not none)
      follower.follow(lines)
      if lines.any(line => line is :caught_up(_)) { expect follower.known == whole_tree() }
    }
  }

  follower.follow(numbers.drop_repeats(catch_up()))
  expect follower.known == whole_tree()
}

// The same disk, after a reboot has given it another number.
type RenumberedDisk {}

fn renumbered(metadata: Metadata) -> Metadata {
  Metadata { ..metadata, device: metadata.device + 7 }
}

RenumberedDisk is FileInfo {
  forward id_of,
    open_parent,
    read_folder,
    read_names,
    read_link_in,
    disk_space,
    get_attribute,
    read_attributes,
    check_access,
    has_writer_in,
    real_path_of,
    take_cause,
    forget_causes,
    are_new_files_private

  fn stat(self, at: At, follow: Bool) -> FileInfo.stat {
    answer = FileInfo.stat(at, follow)
    if answer is :ok(metadata) { :ok(renumbered(metadata)) } else { answer }
  }

  fn stat_of(self, file: OpenFile) -> FileInfo.stat_of {
    answer = FileInfo.stat_of(file)
    if answer is :ok(metadata) { :ok(renumbered(metadata)) } else { answer }
  }
}

test "a disk's new device number is no change" {
  _ = catch_up()
  io.save("t/b/three", "while stopped")
  with FileInfo = RenumberedDisk {} {
    var monitor = start_with_state(each(0, 99))
    expect monitor.told_within(3s) == "~b/three"
  }
}

test "what was in an unreadable folder is kept from run to run, and its changes follow" {
  io.save("t/a/gone", "")
  _ = catch_up()
  io.remove("t/a/gone")
  file_details.chmod("t/a", 0)
  with FileInfo = RenumberedDisk {} {
    lines = catch_up()
    expect lines[0] == :ready(Inventory { folders: 4, entries: 5, resumed: true })
    expect summary(lines) == "~a ?a ?a/deep"

    var monitor = start_with_state(each(0, 99))
    expect monitor.told_within(3s) == "?a ?a/deep"
    file_details.chmod("t/a", 0o755)
    expect monitor.told_within(5s).words().list().sorted() == ["-a/gone", "~a"]
  }
}

test "a top that was replaced while it was stopped is compared by what's in it" {
  _ = catch_up()
  io.rename("t", "old")
  io.make_folders("t")
  for name in ["a", "b"] { io.rename("old/{name}", "t/{name}") }
  expect summary(catch_up()) == "-c/four -c"
}

// Runs that end badly

// A reader that takes this many bytes, and then leaves.
type LeavingReader { room: Int }

LeavingReader is Stdout {
  forward write, flush

  fn write_unbuffered(edit self, data: [u8], more_ms: Int) -> Stdout.write_unbuffered {
    count = min(data.size, @room)
    @room -= count
    _ = Stdout.write_unbuffered(data[..count], more_ms)
    if count == data.size { :done } else { :failed(:closed) }
  }
}

// Like `take_lines`, but drops a line that's cut off.
fn take_whole_lines() -> List<Line> {
  Stdout.out.truncate(if Stdout.out.find_last('\n') is some(at) { at + 1 } else { 0 })
  take_lines()
}

// A run is killed after its last step, unless one of these has ended it.
type Fault = nothing | reader_leaves(lines: Allowance, bytes: u8) | disk_fails(changes: Few)
type Few = Int where 0 <= it <= 15

// It has no monitor once it has failed.
type FaultyRun { monitor: Monitor?, reader: LeavingReader, failing_changes: List<Int> }

fn FaultyRun.new(allowance: Allowance, fault: Fault) -> FaultyRun {
  if fault is :disk_fails(changes) { Fs.failing_changes = [changes] }
  monitor: Monitor? = start_with_state(allowance) catch io.Error(_) { none }
  room = if fault is :reader_leaves(lines, bytes) { lines * 100 + bytes } else { 1_000_000 }
  failing_changes = replace(edit Fs.failing_changes, [])
  FaultyRun { monitor, reader: LeavingReader { room }, failing_changes }
}

// The disk fails only for the program, and not for the test's own changes.
fn FaultyRun.pass(edit self, time: Duration) {
  edit monitor = @monitor else return
  Fs.failing_changes = @failing_changes
  with Stdout = edit @reader { monitor.pass(time) } catch io.Error(_) { @monitor = none }
  @failing_changes = replace(edit Fs.failing_changes, [])
}

test "however runs end, a reader who drops repeated numbers ends up knowing the tree" (
  runs: List<(Allowance, Fault, List<Step>)>,
) {
  _ = catch_up()
  var follower = LateReader(), numbers = Numbers(), count = 0
  for (allowance, fault, steps) in runs {
    var run = FaultyRun(allowance, fault)
    for step in steps {
      count += 1
      sleep(15ms)
      perform(step, count, time => run.pass(time))
      run.pass(15ms)
      follower.follow(numbers.drop_repeats(take_whole_lines()))
    }
  }

  follower.follow(numbers.drop_repeats(catch_up()))
  follower.expect_up_to_date()
  expect summary(catch_up()) == ""
}

test "a power cut at any moment of a run loses no change, and gives no number a second meaning" {
  _ = catch_up()
  io.save("t/a/one", "while stopped")
  var numbers = Numbers()
  Disk.power_loss_after = each(0..25)
  {
    var monitor = start_with_state()
    monitor.pass(100ms)
    io.make_folders("t/c/new")
    monitor.pass(100ms)
  } catch _ {}

  _ = numbers.drop_repeats(take_lines())
  Disk.restart(each(0..5))
  io.remove("t/c/new")
  io.make_folders("t/late")
  _ = numbers.drop_repeats(catch_up())

  // The folder that didn't last may never have been saved.
  expect summary(numbers.heard).words().list().sorted().join(" ") is "+late ~a/one"
    | "+c/new +late -c/new ~a/one"
}

test "of a long burst, only the lines around the one that was cut off are repeated" {
  write_files("t", numbered("b", 3000))
  _ = catch_up()
  io.rename("t/b", "away")
  var monitor = start_with_state()
  with Stdout = LeavingReader { room: 150_000 } {
    expect monitor.run() fails io.Error { reason: :closed, .. }
  }

  _ = take monitor
  var numbers = Numbers()
  expect numbers.drop_repeats(take_whole_lines()).size > 2000
  lines = catch_up()
  _ = numbers.drop_repeats(lines)
  expect numbers.heard.size == 3002 and lines.size < 1000
}

// The size of the state

fn state_size() -> Int { io.list("s").sum(entry => entry.stat.size) }

test "the state doesn't grow with the number of changes, and a rewrite loses and repeats none" {
  var monitor = start_with_state(), numbers = Numbers(), follower = LateReader()
  for count in 0..150 {
    for number in 0..20 { _ = Fs.write("t/b/{number}", "{count}") }
    monitor.pass(30ms)  // Some lines are always being held.
    follower.follow(numbers.drop_repeats(take_lines()))
    expect state_size() < 40_000
  }

  expect numbers.heard.size > 1000
  _ = take monitor
  lines = catch_up()
  expect numbers.drop_repeats(lines).size == summary(lines).words().count()
  follower.follow(lines)
  follower.expect_up_to_date()
}

test "the state shrinks with the tree, in a run or between two" {
  write_files("t", numbered("b", 1000))
  is_running = each(true, false)
  if not is_running { _ = catch_up() }
  if not is_running { io.rename("t/b", "away") }
  var monitor = start_with_state()
  expect state_size() > 40_000
  if is_running { io.rename("t/b", "away") }
  expect monitor.told_within(3s).words().count() == 1002 and state_size() < 1000
}
