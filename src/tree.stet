// The whole tree as it has been reported so far. It turns what a look found into changes, and knows
// nothing of when or why anybody looks.
import system { FileKind }
import ./entries { Entries, Identity, Stamp }

// An id is never used again, so one that's left in a queue can't name a newer folder.
pub type FolderId = distinct Int

pub const top = FolderId(0)

pub type Folder {
  pub readonly path: Text,  // relative to the top, whose own path is empty
  pub readonly identity: Identity,
  pub readonly parent: FolderId?,
  pub readonly entries: Entries = Entries(),
  children: Map<Text, FolderId> = Map(),
  key: ProofOnly<Text> = proof_only(""),  // its name among its parent's children
}

pub fn Folder.name(self) -> Str {
  (before, after) = @path.cut_last('/')
  after else before
}

pub fn Folder.shown_path(self) -> Str {
  if @path.is_empty() { "." } else { @path }
}

fn Folder.path_of(self, name: Str) -> Text {
  if @path.is_empty() { name } else { "{@path}/{name}" }
}

// What a look at one name found. `stamp` is none if nothing has that name.
pub data Sighting { name: Text, stamp: Stamp? }

pub type Action = created | modified | removed
pub data Change { action: Action, path: Text, kind: FileKind }

// What some sightings led to. An added folder counts as empty until it has been looked at.
pub data Outcome {
  changes: List<Change> = [],
  added: List<FolderId> = [],
  dropped: List<FolderId> = [],
}

type Folders = Map<FolderId, Folder>

pub type Tree { pub readonly folders: Folders, last_id: Int = 0 }
  claim is_linked(@folders)
  claim @last_id >= 0 and every id, _ in @folders { Int(id) <= @last_id }

  // A name has a folder of its own here exactly as long as it stands reported as a folder.
  claim every _, folder in @folders {
    every name: Text {
      folder.children.has(name) == is_folder(folder.entries.stamps.get(name))
    }
  }

spec fn is_folder(stamp: Stamp?) -> Bool { stamp is some(known) and known.kind is :folder }

// Parents and children agree, so every folder can be reached from the top, and by one way only.
spec fn is_linked(folders: Folders) -> Bool {
  folders.has(top) and every id, folder in folders {
    is_attached(folders, id, folder) and has_children(folders, id, folder)
  }
}

spec fn is_attached(folders: Folders, id: FolderId, folder: Folder) -> Bool {
  match folder.parent {
    none => id == top
    some(parent) => Int(parent) < Int(id)
      and id != top
      and folders.get(parent) is some(above)
      and above.children.get(folder.key) == id
  }
}

spec fn has_children(folders: Folders, id: FolderId, folder: Folder) -> Bool {
  every name, child in folder.children {
    folders.get(child) is some(below) and below.parent == id and below.key == name
  }
}

pub fn Tree.new(identity: Identity) -> Tree {
  claim every id: FolderId { result.folders.has(id) == (id == top) }

  Tree { folders: Map.of_pairs([(top, Folder { path: "", identity, parent: none })]) }
}

// Records what was seen in a folder. Each name may be given only once.
pub fn Tree.observe(edit self, id: FolderId, sightings: [Sighting]) -> Outcome {
  var outcome = Outcome {}
  for Sighting { name, stamp } in sightings { @observe_name(id, name, stamp, edit outcome) }
  outcome
}

fn Tree.observe_name(edit self, id: FolderId, name: Str, stamp: Stamp?, edit outcome: Outcome) {
  told = @folders[id].entries.observe(name, stamp)
  if told is :modified(new) {
    outcome.changes.push(@folders[id].change(:modified, name, new))
  }

  if told is :removed(gone) | :replaced(gone, _) {
    if gone.kind is :folder { drop_child(edit @folders, id, name, edit outcome) }
    outcome.changes.push(@folders[id].change(:removed, name, gone))
  }

  if told is :created(new) | :replaced(_, new) {
    outcome.changes.push(@folders[id].change(:created, name, new))
    if new.kind is :folder {
      @last_id += 1
      add_child(edit @folders, id, name, FolderId(@last_id), new.identity)
      outcome.added.push(FolderId(@last_id))
    }
  }
}

fn Folder.change(self, action: Action, name: Str, stamp: Stamp) -> Change {
  Change { action, path: @path_of(name), kind: stamp.kind }
}

// Whether these are the same folder with the same entries. Their children may differ.
spec fn is_unchanged(before: Folder, after: Folder) -> Bool {
  identical(after, Folder { ..before, children: after.children })
}

fn add_child(edit folders: Folders, parent: FolderId, name: Str, id: FolderId, identity: Identity) {
  proved require is_linked(folders) and Int(parent) < Int(id) and not folders.has(id)
  proved require folders.get(parent) is some(above) and not above.children.has(name)

  claim is_linked(folders)
  claim every other: FolderId {
    other == id or other == parent or identical(folders.get(other), (old folders).get(other))
  }

  claim folders.has(parent) and is_unchanged((old folders)[parent], folders[parent])
  claim every other: Text {
    folders[parent].children.get(other)
      == if other == name { some(id) } else { (old folders)[parent].children.get(other) }
  }

  claim folders.get(id) is some(added)
    and added.entries.stamps.is_empty()
    and added.children.is_empty()

  path = folders[parent].path_of(name)
  folders[id] = Folder { path, identity, parent, key: proof_only(name) }
  folders[parent].children[name] = id
}

// Everything below a folder is reported as removed too, and before the folder itself.
fn drop_child(edit folders: Folders, parent: FolderId, name: Str, edit outcome: Outcome) {
  proved require is_linked(folders)
  proved require folders.get(parent) is some(above) and above.children.has(name)

  claim is_linked(folders)
  claim every other, folder in folders {
    other == parent or identical(some(folder), (old folders).get(other))
  }

  claim folders.has(parent) and is_unchanged((old folders)[parent], folders[parent])
  claim every other: Text {
    folders[parent].children.get(other)
      == if other == name { none } else { (old folders)[parent].children.get(other) }
  }

  doomed = with_descendants(folders, folders[parent].children[name])
  for at, id in reverse doomed {
    invariant every other: FolderId {
      identical(
        folders.get(other),
        if doomed[at..].has(other) { none } else { (old folders).get(other) },
      )
    }

    folder = folders.swap_remove(id) else panic("a child is in the tree")
    for inner_name, inner in folder.entries.stamps {
      outcome.changes.push(folder.change(:removed, inner_name, inner))
    }

    outcome.dropped.push(id)
  }

  folders[parent].children.swap_remove(name)
}

// Lists a folder and all those below it, each after its parent.
fn with_descendants(folders: Folders, root: FolderId) -> List<FolderId> {
  proved require is_linked(folders) and folders.has(root)

  claim result.has(root)
  claim every id in result { is_within(folders, id, root, result) }
  claim every id in result {
    every _, child in folders[id].children { result.has(child) }
  }

  var found: List<FolderId> = [root], done = 0
  while done < found.size {
    invariant found.has(root)
    invariant every id in found { is_within(folders, id, root, found) }
    invariant every id in found[..done] {
      every _, child in folders[id].children { found.has(child) }
    }

    found.append(folders[found[done]].children.values())
    done += 1
  }

  found
}

spec fn is_within(folders: Folders, id: FolderId, root: FolderId, found: [FolderId]) -> Bool {
  Int(id) >= Int(root)
    and folders.get(id) is some(folder)
    and (id == root or folder.parent is some(parent) and found.has(parent))
}
