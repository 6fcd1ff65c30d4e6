// The whole tree as it has been reported so far. It turns what a look found into changes, and knows
// nothing of when or why anybody looks.
part tree_terms

import ./entries { Entries, Identity, Stamp, only_gains_device }

// An id is never used again, so one that's left in a queue can't name a newer folder.
pub type FolderId = distinct Int

pub const top = FolderId(0)

pub type Folder {
  pub readonly path: Text,  // relative to the top, whose own path is empty
  pub readonly identity: Identity,
  pub readonly parent: FolderId?,
  pub readonly entries: Entries = Entries(),
  children: Map<Text, FolderId> = Map(),
  key: ProofOnly<Text> = proof_only(""),  // its name among its parent's children
}

pub fn Folder.name(self) -> Str {
  (before, after) = @path.cut_last('/')
  after else before
}

pub fn Folder.shown_path(self) -> Str {
  if @path.is_empty() { "." } else { @path }
}

pub fn Folder.subfolders(self) -> List<FolderId> { @children.values() }

fn Folder.path_of(self, name: Str) -> Text {
  claim result.bytes == joined(@path.bytes, name.bytes)

  if @path.is_empty() { name } else { "{@path}/{name}" }
}

// What a look at one name found. `stamp` is none if nothing has that name.
pub data Sighting { name: Text, stamp: Stamp? }

pub type Action = created | modified | removed

// The stamp of a removal is that of what has gone.
pub data Change { action: Action, path: Text, stamp: Stamp }

// What some sightings led to. An added folder counts as empty until it has been looked at.
pub data Outcome {
  changes: List<Change> = [],
  added: List<FolderId> = [],
  dropped: List<FolderId> = [],
}

type Folders = Map<FolderId, Folder>

pub type Tree { pub readonly folders: Folders, last_id: Int = 0 }
  claim is_linked(@folders)
  claim @last_id >= 0 and every id, _ in @folders { Int(id) <= @last_id }

  // A name has a folder of its own here exactly as long as it stands reported as a folder.
  claim every _, folder in @folders {
    every name: Text { folder.children.has(name) == is_folder(folder.stamp(name)) }
  }

pub fn Tree.new(identity: Identity) -> Tree {
  claim every id: FolderId { result.folders.has(id) == (id == top) }

  Tree { folders: Map.of_pairs([(top, Folder { path: "", identity, parent: none })]) }
}

pub fn Tree.find(self, path: Str) -> FolderId? {
  var id = top
  if path.is_empty() { return id }
  for name in path.split('/') { id = try @folders[id].children.get(name) }
  id
}

// The folders on the way down to this one, with itself and without the top.
pub fn Tree.lineage(self, id: FolderId) -> List<FolderId> {
  var found = List<FolderId>(), below = id
  while @folders[below].parent is some(parent) {
    found.push(below)
    below = parent
  }

  found.reversed()
}

// Takes the names from an earlier run to have been on the devices where they're now seen.
pub fn Tree.learn_devices(edit self, id: FolderId, sightings: [Sighting]) {
  require @folders.has(id)

  // This hides no other change.
  claim only_gain_devices(old @folders, @folders)

  for seen in sightings {
    invariant only_gain_devices(old @folders, @folders)

    stamp = seen.stamp else continue
    if not @folders[id].entries.learn_device(seen.name, stamp.identity.device) { continue }
    child = @folders[id].children.get(seen.name) else continue
    @folders[child].identity.device = stamp.identity.device
  }
}

// Records what was seen in a folder.
pub fn Tree.observe(edit self, id: FolderId, sightings: [Sighting]) -> Outcome {
  require @folders.has(id)
  proved require has_no_name_twice(sightings)

  spec before = old @folders

  // What was seen is remembered, and no other entry changes in a folder that stays.
  claim @folders.has(id)
  claim every seen in sightings { @folders[id].stamp(seen.name) == seen.stamp }
  claim keeps_the_rest(before, @folders, id, sightings)

  // No change is lost. Each name has its lines, and so does all that was in a dropped folder.
  claim every seen in sightings { tells(result.changes, before[id], seen.name, seen.stamp) }
  claim every other in result.dropped { tells_removal(result.changes, before[other]) }

  // No change is told twice, since there are no more lines than those.
  claim result.changes.size
    == lines_for_names(before[id], sightings) + lines_for_folders(before, result.dropped)

  // The outcome lists just the folders that have come and gone.
  claim accounts_for(result, before, @folders)

  var outcome = Outcome {}
  for at, seen in sightings {
    invariant @folders.has(id) and @folders[id].path == before[id].path
    invariant every done in sightings[..at] { @folders[id].stamp(done.name) == done.stamp }
    invariant keeps_the_rest(before, @folders, id, sightings[..at])
    invariant accounts_for(outcome, before, @folders)
    invariant every other in outcome.dropped { Int(id) < Int(other) <= old @last_id }
    invariant @last_id >= old @last_id
    invariant every new in outcome.added {
      Int(new) > old @last_id
        and @folders[new].parent == id
        and sightings[..at].any(done => done.name == @folders[new].key)
    }

    invariant every done in sightings[..at] {
      tells(outcome.changes, before[id], done.name, done.stamp)
    }

    invariant outcome.changes.size
      == lines_for_names(before[id], sightings[..at]) + lines_for_folders(before, outcome.dropped)

    spec earlier = outcome
    spec midway = @folders
    @observe_name(id, seen.name, seen.stamp, edit outcome)

    // The count grows by this name's lines, and by those of the folders that it has dropped.
    spec gone = outcome.dropped[earlier.dropped.size..]
    prove midway[id].stamp(seen.name) == before[id].stamp(seen.name)
    prove every other in gone { identical(midway.get(other), before.get(other)) }
    prove lines_for_folders(midway, gone) == lines_for_folders(before, gone)
    prove lines_for_folders(before, outcome.dropped)
      == lines_for_folders(before, earlier.dropped) + lines_for_folders(before, gone)
  }

  outcome
}

fn Tree.observe_name(edit self, id: FolderId, name: Str, stamp: Stamp?, edit outcome: Outcome) {
  proved require @folders.has(id)

  spec before = old @folders
  spec earlier = old outcome

  claim @folders.has(id) and @folders[id].path == before[id].path and @last_id >= old @last_id
  claim every other: Text {
    @folders[id].stamp(other) == if other == name { stamp } else { before[id].stamp(other) }
  }

  claim every other, was in before {
    other == id or not @folders.has(other) or identical(@folders[other], was)
  }

  claim every other, folder in @folders {
    before.has(other) or (Int(other) > old @last_id and folder.parent == id and folder.key == name)
  }

  claim every other: FolderId {
    outcome.added.has(other)
      == (earlier.added.has(other) or (@folders.has(other) and not before.has(other)))
  }

  claim drops_only_below(before, @folders, id, name)
    and tells_drops(earlier, outcome, before, @folders)
  claim tells(outcome.changes, before[id], name, stamp)
  claim other_lines(earlier, outcome, before) == lines_for_name(before[id].stamp(name), stamp)

  told = @folders[id].entries.observe(name, stamp)
  if told is :modified(new) {
    outcome.changes.push(@folders[id].change(:modified, name, new))
  }

  if told is :removed(gone) | :replaced(gone, _) {
    if gone.kind is :folder { drop_child(edit @folders, id, name, edit outcome) }
    outcome.changes.push(@folders[id].change(:removed, name, gone))
  }

  if told is :created(new) | :replaced(_, new) {
    outcome.changes.push(@folders[id].change(:created, name, new))
    if new.kind is :folder {
      @last_id += 1
      add_child(edit @folders, id, name, FolderId(@last_id), new.identity)
      outcome.added.push(FolderId(@last_id))
    }
  }
}

fn Folder.change(self, action: Action, name: Str, stamp: Stamp) -> Change {
  Change { action, path: @path_of(name), stamp }
}

fn add_child(edit folders: Folders, parent: FolderId, name: Str, id: FolderId, identity: Identity) {
  proved require is_linked(folders) and Int(parent) < Int(id) and not folders.has(id)
  proved require folders.get(parent) is some(above) and not above.children.has(name)

  claim is_linked(folders) and has_child_set(old folders, folders, parent, name, id)
  claim every other: FolderId {
    other == id or other == parent or identical(folders.get(other), (old folders).get(other))
  }

  claim folders.get(id) is some(added)
    and added.entries.stamps.is_empty()
    and added.children.is_empty()

  path = folders[parent].path_of(name)
  folders[id] = Folder { path, identity, parent, key: proof_only(name) }
  folders[parent].children[name] = id
}

// Everything below a folder is reported as removed too, and before the folder itself.
fn drop_child(edit folders: Folders, parent: FolderId, name: Str, edit outcome: Outcome) {
  proved require is_linked(folders)
  proved require folders.get(parent) is some(above) and above.children.has(name)

  spec before = old folders
  spec earlier = old outcome

  claim is_linked(folders) and has_child_set(before, folders, parent, name, none)
  claim every other, folder in folders {
    other == parent or identical(some(folder), before.get(other))
  }

  claim drops_only_below(before, folders, parent, name)
    and tells_drops(earlier, outcome, before, folders)
  claim other_lines(earlier, outcome, before) == 0 and outcome.added == earlier.added

  doomed = with_descendants(folders, folders[parent].children[name])
  for at, id in reverse doomed {
    invariant every other: FolderId {
      identical(folders.get(other), if doomed[at..].has(other) { none } else { before.get(other) })
    }

    invariant tells_drops(earlier, outcome, before, folders)
    invariant other_lines(earlier, outcome, before) == 0

    folder = folders.swap_remove(id) else panic("a child is in the tree")
    folder.add_removals(edit outcome.changes)
    outcome.dropped.push(id)
  }

  folders[parent].children.swap_remove(name)
}

fn Folder.add_removals(self, edit changes: List<Change>) {
  claim (old changes).is_prefix_of(changes)
    and changes.size == old changes.size + @entries.stamps.size
  claim tells_removal(changes, self)

  for name, stamp in @entries.stamps { changes.push(@change(:removed, name, stamp)) }
}

// Lists a folder and all those below it, each after its parent.
fn with_descendants(folders: Folders, root: FolderId) -> List<FolderId> {
  proved require is_linked(folders) and folders.has(root)

  claim result.has(root)
  claim every id in result { is_within(folders, id, root, result) }
  claim every id in result {
    every _, child in folders[id].children { result.has(child) }
  }

  var found: List<FolderId> = [root], done = 0
  while done < found.size {
    invariant every id in found { is_within(folders, id, root, found) }

    found.append(folders[found[done]].children.values())
    done += 1
  }

  found
}
