// The paths that `--pin` names. A folder is pinned if it's at one of them, or in a pinned folder.
//
// A folder's path never changes, since a move is a removal and a creation. So whether it's pinned
// is settled once, when it's found.

pub type PinPath = Text
  where not it.is_empty() and not it.starts_with("/") and not it.split('/').has(".."),
    "has to be a path from the top folder, with no .. in it"

// Spells a path as the tree does, in which the top's is empty.
pub fn folder_path(pin: PinPath) -> Text {
  pin.split('/').filter(name => name != "" and name != ".").join("/")
}

expect folder_path(each("a/b", "./a/b/", "a//b", "a/./b/.")) == "a/b"
expect folder_path(each(".", "./", ".//.")) == ""
expect folder_path(".a/..b/...") == ".a/..b/..."
expect PinPath.of(each("", "/", "/a", "..", "../a", "a/..", "a/../b")) is none
