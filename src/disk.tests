import system { FakeDisk }
import ./tree { Tree }

fn sample_disk() -> FakeDisk {
  var disk = FakeDisk.new()
  for path in ["t/a/one", "t/a/two", "elsewhere/secret"] { disk.files[path] = [] }
  disk
}

with Fs, Disk, FileInfo, FileControl = sample_disk()

// Returns the folder t/a, as it's known after a scan.
fn known_folder() -> Folder {
  var known = Tree(identify("t"))
  :found(in_top) = scan("t", known.folders[tree.top], LeftOut {}) else panic("the top is there")
  id = known.observe(tree.top, in_top.sightings).added[0]
  :found(in_a) = scan("t", known.folders[id], LeftOut {}) else panic("a is there")
  _ = known.observe(id, in_a.sightings)
  known.folders[id]
}

fn Look.summary(self) -> Text {
  :found(findings) = self else return "gone"
  var parts = findings.sightings.map(seen => {
    if seen.stamp is some(stamp) { "{stamp.kind} {seen.name}" } else { "no {seen.name}" }
  })

  if findings.problem is some(problem) { parts.push("{problem.name}") }
  parts.join(", ")
}

test "a scan sees old, missing and new names, and a check only those that it's given" {
  folder = known_folder()
  io.remove("t/a/one")
  file_details.make_symlink("../../elsewhere", "t/a/way")
  expect scan("t", folder, LeftOut {}).summary() == "no one, file two, link way"
  expect check("t", folder, ["two", "three"], LeftOut {}).summary() == "file two, no three"
}

test "a folder is gone if anything else has its name, even a link to it" {
  folder = known_folder()
  io.rename("t/a", "t/b")
  match each(0..4) {
    0 => {}
    1 => io.make_folders("t/a")
    2 => io.save("t/a", "a file")
    else => file_details.make_symlink("b", "t/a")
  }

  expect scan("t", folder, LeftOut {}).summary() == "gone"
}

test "a name that one listing leaves out isn't taken for missing" {
  folder = known_folder()
  Fs.list.answer_next(:ok([]))
  expect scan("t", folder, LeftOut {}).summary() == "file one, file two"
}

test "a rename that only changes case removes the old name, on a disk that ignores case" {
  Fs.ignores_case = true
  folder = known_folder()
  io.rename("t/a/one", "t/a/ONE")
  expect scan("t", folder, LeftOut {}).summary() == "no one, file ONE, file two"
}

test "what can't be examined isn't taken for missing" {
  folder = known_folder()
  Fs.denied = ["t/a/one"]
  expect scan("t", folder, LeftOut {}).summary() == "file two, denied"
  file_details.chmod("t/a", 0)
  expect scan("t", folder, LeftOut {}).summary() == "denied"
}

test "a known name that's left out is seen as missing, even if it can't be examined" {
  folder = known_folder()
  Fs.denied = ["t/a/one"]
  left_out = LeftOut { names: Set.of(["one"]), identities: [folder.entries.stamps["two"].identity] }
  expect scan("t", folder, left_out).summary() == "no one, no two"
  expect check("t", folder, ["one", "two"], left_out).summary() == "no one, no two"
}
