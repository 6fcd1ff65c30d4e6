import system { FakeDisk }

fn sample_disk() -> FakeDisk {
  var fake = FakeDisk.new()
  fake.files["t/file"] = []
  fake
}

with Fs, Disk, FileInfo, FileControl = sample_disk()

const saved_path = "s/watchbudget.state"

// What the next run would find.
fn reopened() -> Text {
  var state = StateFolder.open("s", "t")
  records = state.load() else return "nothing"
  "{records.utf8_lossy()} {state.told()}"
}

// What the next run may find after each number of the steps in `use_folder`.
const stages: List<Text> = ["nothing", "a 0", "abc 0", "abc 2", "d 2", "de 2"]

// Counts the steps that succeed.
fn use_folder(edit steps: Int) {
  var state = StateFolder.open("s", "t")
  records = state.load()
  expect records is none
  for step in 0..5 {
    match step {
      0 => _ = state.replace("a")
      1 => state.append("bc")
      2 => state.mark_told(2)
      3 => _ = state.replace("d")
      else => state.append("e")
    }

    steps += 1
  }
}

fn save_sample() {
  var steps = 0
  use_folder(edit steps)
}

test "what was saved is read back" {
  expect reopened() == "nothing"
  save_sample()
  expect reopened() == "de 2" and io.list_names("s") == [file_name]
}

test "a power cut at any moment leaves the step done or not done, and can only undo a mark" {
  Disk.power_loss_after = each(0..30)
  var steps = 0
  use_folder(edit steps) catch _ {}
  Disk.restart(each(0..10))
  found = reopened()
  expect found == stages[steps] or found == stages.get(steps + 1) or steps == 3 and found == "abc 0"
}

test "whichever call to the disk fails, the step is done or not done" {
  Fs.failing_calls = [each(0..80)]
  var steps = 0
  use_folder(edit steps) catch _ {}
  Fs.failing_calls = []
  found = reopened()
  expect found == stages[steps] or found == stages.get(steps + 1)
}

test "a folder that can't take its first save is left missing, or empty if it was" {
  was_there = each(true, false)
  if was_there { io.make_folders("s") }
  var state = StateFolder.open("s", "t")
  Fs.free_bytes = 1
  expect state.replace("a") fails io.Error { reason: :full, .. }
  expect if was_there { io.list_names("s").is_empty() } else { not io.exists("s") }
}

test "what a kill leaves half written is ignored" {
  io.make_folders("s")
  io.save("s/{draft_name}", "half")
  expect reopened() == "nothing"
  save_sample()
  io.save("s/{draft_name}", "half")
  Fs.files[saved_path].extend("half")
  expect reopened() == "de 2"
}

test "a file that's cut short or altered at any byte is refused" {
  save_sample()
  at = each(0..header_size + 2)
  if each(true, false) { Fs.files[saved_path].truncate(at) } else { Fs.files[saved_path][at] ^= 1 }
  expect reopened() fails Refusal.damaged
}

test "a folder with anything else in it is refused" {
  if each(true, false) { save_sample() }
  if each(true, false) { Fs.files["s/.notes"] = [] } else { io.make_folders("s/{draft_name}") }
  expect reopened() fails Refusal.other_files
}

test "the top is refused, and so is a folder that's in use" {
  expect StateFolder.open("./t/", "t") fails Refusal.is_top
  _first = StateFolder.open("s", "t")
  expect reopened() fails Refusal.in_use
}

test "a save fails once the folder has been removed" {
  var state = StateFolder.open("s", "t")
  _ = state.replace("a")
  io.remove_tree("s")
  expect state.append("b") fails io.Error { reason: :missing, .. }
}
