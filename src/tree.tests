import ./samples { file, folder, without_device }

fn Tree.see(edit self, id: FolderId, name: Str, stamp: Stamp?) -> Outcome {
  @learn_devices(id, [Sighting { name, stamp }])
  @observe(id, [Sighting { name, stamp }])
}

fn Outcome.told(self) -> Text {
  @changes.map(change => "{change.action} {change.stamp.kind} {change.path}").join(", ")
}

// Returns a tree that holds the file a/b/c, and the ids of a and b.
fn nested() -> (Tree, FolderId, FolderId) {
  var tree = Tree(folder(1).identity)
  a = tree.see(top, "a", folder(2)).added[0]
  b = tree.see(a, "b", folder(3)).added[0]
  expect tree.see(b, "c", file(4)).told() == "created file a/b/c"
  (tree, a, b)
}

test "a folder knows its name and its parent" {
  (tree, a, b) = nested()
  expect tree.folders[a].name() == "a" and tree.folders[a].parent == top
  expect tree.folders[b].name() == "b" and tree.folders[b].parent == a
}

test "removing a folder removes what's in it first" {
  var tree = nested().0
  outcome = tree.see(top, "a", none)
  expect outcome.told() == "removed file a/b/c, removed folder a/b, removed folder a"
  expect outcome.dropped.size == 2 and tree.folders.keys() == [top]
}

test "a folder that takes another's name starts empty, under a new id" {
  (before, a, b) = nested()
  var tree = copy before
  outcome = tree.see(a, "b", folder(9))
  expect outcome.told() == "removed file a/b/c, removed folder a/b, created folder a/b"
  expect outcome.dropped == [b] and outcome.added.size == 1 and outcome.added[0] != b
  expect tree.folders[outcome.added[0]].entries.stamps.is_empty()
}

test "a folder whose mode changes keeps what's in it" {
  var tree = nested().0
  expect tree.see(top, "a", folder(2, mode: 0o700)).told() == "modified folder a"
  expect tree.folders.size == 3
}

test "a device that wasn't known is no change, and hides no other" {
  var tree = Tree(folder(1).identity)
  a = tree.see(top, "a", without_device(folder(2))).added[0]
  for name in ["same", "edited"] { _ = tree.see(a, name, without_device(file(3))) }
  expect tree.see(top, "a", folder(2)).told() == ""
  expect tree.folders[a].identity == folder(2).identity
  expect tree.see(a, "same", file(3)).told() == ""
  expect tree.see(a, "edited", file(3, size: 1)).told() == "modified file a/edited"

  // Once it's known, it counts as before.
  elsewhere = Stamp { ..file(3), identity: Identity { device: 2, inode: 3 } }
  expect tree.see(a, "same", elsewhere).told() == "modified file a/same"
}
