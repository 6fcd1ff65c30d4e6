import ./samples { file, folder }

test "each change to a name is told once" {
  var entries = Entries()
  expect entries.observe("a", file(1)) == :created(file(1))
  expect entries.observe("a", file(1)) == :same
  expect entries.observe("a", file(1, size: 5)) == :modified(file(1, size: 5))
  expect entries.observe("a", file(1, size: 5)) == :same
  expect entries.observe("a", none) == :removed(file(1, size: 5))
  expect entries.observe("a", none) == :same
}

// A file that's saved by a rename is modified, and so is a folder whose mode changes.
expect difference(file(1), file(2)) == :modified(file(2))
expect difference(folder(1), folder(1, mode: 0o700)) == :modified(folder(1, mode: 0o700))

// Another folder, or another kind of thing, replaces what had the name.
expect difference(folder(1), folder(2)) == :replaced(folder(1), folder(2))
expect difference(file(1), folder(1)) == :replaced(file(1), folder(1))
expect difference(folder(1), file(1)) == :replaced(folder(1), file(1))
