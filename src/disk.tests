import system { FakeDisk }

fn sample_disk() -> FakeDisk {
  var disk = FakeDisk.new()
  for path in ["t/a/one", "t/a/two", "elsewhere/secret"] { disk.files[path] = [] }
  disk
}

with Fs, Disk, FileInfo, FileControl = sample_disk()

// Returns the tree as it's known after its scans, and the last folder that they found, such as t/a.
fn known_tree() -> (Tree, FolderId) {
  var known = Tree(identify("t")), id = tree.top
  loop {
    :found(findings) = scan("t", known, id, LeftOut {}) else panic("it's there")
    id = known.observe(id, findings.sightings).added.first() else return (known, id)
  }
}

fn Look.summary(self) -> Text {
  :found(findings) = self else return "gone"
  var parts = findings.sightings.map(seen => {
    if seen.stamp is some(stamp) { "{stamp.kind} {seen.name}" } else { "no {seen.name}" }
  })

  if findings.problem is some(problem) { parts.push("{problem.name}") }
  parts.join(", ")
}

test "a scan sees old, missing and new names, and a check only those that it's given" {
  (known, id) = known_tree()
  io.remove("t/a/one")
  file_details.make_symlink("../../elsewhere", "t/a/way")
  expect scan("t", known, id, LeftOut {}).summary() == "no one, file two, link way"
  expect check("t", known, id, ["two", "three"], LeftOut {}).summary() == "file two, no three"
}

test "a folder is gone if anything else has its name, even a link to it" {
  (known, id) = known_tree()
  io.rename("t/a", "t/b")
  match each(0..4) {
    0 => {}
    1 => io.make_folders("t/a")
    2 => io.save("t/a", "a file")
    else => file_details.make_symlink("b", "t/a")
  }

  expect scan("t", known, id, LeftOut {}).summary() == "gone" and has_gone("t", known, id)
}

test "a name that one listing leaves out isn't taken for missing" {
  (known, id) = known_tree()
  Fs.list.answer_next(:ok([]))
  expect scan("t", known, id, LeftOut {}).summary() == "file one, file two"
}

test "a rename that only changes case removes the old name, on a disk that ignores case" {
  Fs.ignores_case = true
  (known, id) = known_tree()
  io.rename("t/a/one", "t/a/ONE")
  expect scan("t", known, id, LeftOut {}).summary() == "no one, file ONE, file two"
}

test "what can't be examined isn't taken for missing" {
  (known, id) = known_tree()
  Fs.denied = ["t/a/one"]
  expect scan("t", known, id, LeftOut {}).summary() == "file two, denied"
  file_details.chmod("t/a", 0)
  expect scan("t", known, id, LeftOut {}).summary() == "denied" and not has_gone("t", known, id)
}

test "a known name that's left out is seen as missing, even if it can't be examined" {
  (known, id) = known_tree()
  Fs.denied = ["t/a/one"]
  left_out = LeftOut {
    names: Set.of(["one"]),
    identities: [known.folders[id].entries.stamps["two"].identity],
  }

  expect scan("t", known, id, left_out).summary() == "no one, no two"
  expect check("t", known, id, ["one", "two"], left_out).summary() == "no one, no two"
}

test "what a folder has gained isn't found under a folder above it that has been replaced" {
  io.make_folders("t/a/b/c")
  began = Clock.now()
  (known, id) = known_tree()
  here = io.Folder.open_to_edit(".")
  (above, child) = each(("t", "a"), ("t/a", "b"), ("t/a/b", "c"))
  here.rename(above, "was")
  here.make_folders(above)
  here.rename("was/{child}", "{above}/{child}")
  here.save("t/a/b/c/new", "")
  expect scan("t", known, id, LeftOut {}).summary() == "gone"
  expect survey("t", known, id, LeftOut {}, began).summary() == "gone"
  expect check("t", known, id, ["new"], LeftOut {}).summary() == "gone"
  expect has_gone("t", known, id)
}

test "a folder is still looked at below one that can only be passed through" {
  io.make_folders("t/a/b/c")
  (known, id) = known_tree()
  io.save("t/a/b/c/new", "")
  file_details.chmod("t/a", 0o111)
  expect scan("t", known, id, LeftOut {}).summary() == "file new"
}
