// The terms that the claims in tree.stet are written in. None of this is built.
part of tree

spec fn joined(path: [u8], name: [u8]) -> [u8] {
  if path.is_empty() { name } else { path + ['/'] + name }
}

spec fn is_folder(stamp: Stamp?) -> Bool { stamp is some(known) and known.kind is :folder }

// Parents and children agree, so every folder can be reached from the top, and by one way only.
spec fn is_linked(folders: Folders) -> Bool {
  folders.has(top) and every id, folder in folders {
    is_attached(folders, id, folder) and has_children(folders, id, folder)
  }
}

spec fn is_attached(folders: Folders, id: FolderId, folder: Folder) -> Bool {
  match folder.parent {
    none => id == top
    some(parent) => Int(parent) < Int(id)
      and id != top
      and folders.get(parent) is some(above)
      and above.children.get(folder.key) == id
  }
}

spec fn has_children(folders: Folders, id: FolderId, folder: Folder) -> Bool {
  every name, child in folder.children {
    folders.get(child) is some(below)
      and below.parent == id
      and below.key == name
      and below.path.bytes == joined(folder.path.bytes, name.bytes)
  }
}

pub spec fn has_no_name_twice(sightings: [Sighting]) -> Bool {
  every j in 0..sightings.size {
    every i in 0..j { sightings[i].name != sightings[j].name }
  }
}

spec fn Folder.stamp(self, name: Str) -> Stamp? { @entries.stamps.get(name) }

// Whether there's a line with this action for a name in this folder.
spec fn has_line(
  changes: [Change],
  action: Action,
  folder: [u8],
  name: [u8],
  stamp: Stamp,
) -> Bool {
  any change in changes {
    change.action == action and change.stamp == stamp and change.path.bytes == joined(folder, name)
  }
}

// Whether a reader has to forget the old entry, and not just look at it again.
spec fn is_replaced(known: Stamp, found: Stamp) -> Bool {
  known.kind != found.kind or (known.kind is :folder and known.identity != found.identity)
}

// Whether the lines tell all that differs between what a folder had under a name and what was
// found.
spec fn tells(changes: [Change], folder: Folder, name: Str, found: Stamp?) -> Bool {
  path = folder.path.bytes
  match (folder.stamp(name), found) {
    (none, none) => true
    (none, some(new)) => has_line(changes, :created, path, name.bytes, new)
    (some(known), none) => has_line(changes, :removed, path, name.bytes, known)
    (some(known), some(new)) if is_replaced(known, new) => {
      has_line(changes, :removed, path, name.bytes, known)
        and has_line(changes, :created, path, name.bytes, new)
    }
    (some(known), some(new)) => known == new or has_line(changes, :modified, path, name.bytes, new)
  }
}

spec fn tells_removal(changes: [Change], folder: Folder) -> Bool {
  every name, stamp in folder.entries.stamps {
    has_line(changes, :removed, folder.path.bytes, name.bytes, stamp)
  }
}

spec fn lines_for_name(known: Stamp?, found: Stamp?) -> Int {
  if known == found { return 0 }
  if known is some(was) and found is some(new) and is_replaced(was, new) { 2 } else { 1 }
}

spec fn lines_for_names(folder: Folder, sightings: [Sighting]) -> Int {
  sightings.sum(seen => lines_for_name(folder.stamp(seen.name), seen.stamp))
}

spec fn lines_for_folders(folders: Folders, ids: [FolderId]) -> Int {
  ids.sum(id => if folders.get(id) is some(folder) { folder.entries.stamps.size } else { 0 })
}

spec fn keeps_the_rest(
  before: Folders,
  after: Folders,
  id: FolderId,
  sightings: [Sighting],
) -> Bool {
  every other, was in before {
    if after.get(other) is some(now) {
      if other == id {
        every name: Text {
          sightings.any(seen => seen.name == name) or now.stamp(name) == was.stamp(name)
        }
      } else {
        identical(now, was)
      }
    }
  }
}

spec fn only_gain_devices(before: Folders, after: Folders) -> Bool {
  (every id: FolderId { after.has(id) == before.has(id) }) and every id, was in before {
    after[id].path == was.path
      and every name: Text { only_gains_device(was.stamp(name), after[id].stamp(name)) }
  }
}

pub spec fn accounts_for(outcome: Outcome, before: Folders, after: Folders) -> Bool {
  every id: FolderId {
    outcome.added.has(id) == (after.has(id) and not before.has(id))
      and outcome.dropped.has(id) == (before.has(id) and not after.has(id))
  }
}

// The rest is only for the claims of helpers.

// Whether the parent now has this child under the name, and is otherwise as it was.
spec fn has_child_set(
  before: Folders,
  after: Folders,
  parent: FolderId,
  name: Str,
  child: FolderId?,
) -> Bool {
  before.get(parent) is some(was)
    and after.get(parent) is some(now)
    and identical(now, Folder { ..was, children: now.children })
    and every other: Text {
      now.children.get(other) == if other == name { child } else { was.children.get(other) }
    }
}

// Whether the folder itself has stayed, and so have its children under other names.
spec fn drops_only_below(before: Folders, after: Folders, id: FolderId, name: Str) -> Bool {
  every other, was in before {
    after.has(other) or (Int(other) > Int(id) and (was.parent != id or was.key == name))
  }
}

// Whether the outcome has grown by the folders that have gone, and by lines for all that was in
// them.
spec fn tells_drops(earlier: Outcome, later: Outcome, before: Folders, after: Folders) -> Bool {
  earlier.changes.is_prefix_of(later.changes)
    and earlier.dropped.is_prefix_of(later.dropped)
    and every id: FolderId {
      later.dropped[earlier.dropped.size..].has(id) == (before.has(id) and not after.has(id))
    }
    and every id, was in before { after.has(id) or tells_removal(later.changes, was) }
}

// How many lines the outcome has gained, besides those for what was in the folders that have gone.
spec fn other_lines(earlier: Outcome, later: Outcome, before: Folders) -> Int {
  if later.dropped.size < earlier.dropped.size { return -1 }
  gone = later.dropped[earlier.dropped.size..]
  later.changes.size - earlier.changes.size - lines_for_folders(before, gone)
}

spec fn is_within(folders: Folders, id: FolderId, root: FolderId, found: [FolderId]) -> Bool {
  Int(id) >= Int(root)
    and folders.get(id) is some(folder)
    and (id == root or folder.parent is some(parent) and found.has(parent))
}
