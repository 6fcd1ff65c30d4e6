// The whole tree as it has been reported so far. It turns what a look found into changes, and knows
// nothing of when or why anybody looks.
import system { FileKind }
import ./entries { Entries, Identity, Stamp }

// An id is never used again, so one that's left in a queue can't name a newer folder.
pub type FolderId = distinct Int

pub const top = FolderId(0)

pub type Folder {
  pub readonly path: Text,  // relative to the top, whose own path is empty
  pub readonly identity: Identity,
  pub readonly parent: FolderId?,
  pub readonly entries: Entries = Entries(),
  children: Map<Text, FolderId> = Map(),
}

pub fn Folder.name(self) -> Str {
  (before, after) = @path.cut_last('/')
  after else before
}

pub fn Folder.shown_path(self) -> Str {
  if @path.is_empty() { "." } else { @path }
}

fn Folder.path_of(self, name: Str) -> Text {
  if @path.is_empty() { name } else { "{@path}/{name}" }
}

// What a look at one name found. `stamp` is none if nothing has that name.
pub data Sighting { name: Text, stamp: Stamp? }

pub type Action = created | modified | removed
pub data Change { action: Action, path: Text, kind: FileKind }

// What some sightings led to. An added folder counts as empty until it has been looked at.
pub data Outcome {
  changes: List<Change> = [],
  added: List<FolderId> = [],
  dropped: List<FolderId> = [],
}

pub type Tree { pub readonly folders: Map<FolderId, Folder>, last_id: Int = 0 }

pub fn Tree.new(identity: Identity) -> Tree {
  Tree { folders: Map.of_pairs([(top, Folder { path: "", identity, parent: none })]) }
}

// Records what was seen in a folder. Each name may be given only once.
pub fn Tree.observe(edit self, id: FolderId, sightings: [Sighting]) -> Outcome {
  var outcome = Outcome {}
  for Sighting { name, stamp } in sightings {
    match @folders[id].entries.observe(name, stamp) {
      :same => {}
      :created(new) => @add(id, name, new, edit outcome)
      :modified(new) => outcome.changes.push(@folders[id].change(:modified, name, new))
      :removed(gone) => @remove(id, name, gone, edit outcome)
      :replaced(gone, new) => {
        @remove(id, name, gone, edit outcome)
        @add(id, name, new, edit outcome)
      }
    }
  }

  outcome
}

fn Folder.change(self, action: Action, name: Str, stamp: Stamp) -> Change {
  Change { action, path: @path_of(name), kind: stamp.kind }
}

fn Tree.add(edit self, parent: FolderId, name: Str, stamp: Stamp, edit outcome: Outcome) {
  outcome.changes.push(@folders[parent].change(:created, name, stamp))
  if stamp.kind is not :folder { return }

  @last_id += 1
  id = FolderId(@last_id)
  path = @folders[parent].path_of(name)
  @folders[id] = Folder { path, identity: stamp.identity, parent }
  @folders[parent].children[name] = id
  outcome.added.push(id)
}

// Everything below a folder is reported as removed too, and before the folder itself.
fn Tree.remove(edit self, parent: FolderId, name: Str, stamp: Stamp, edit outcome: Outcome) {
  if @folders[parent].children.swap_remove(name) is some(child) {
    for id in reverse @with_descendants(child) {
      folder = @folders.swap_remove(id) else panic("a child is in the tree")
      for inner_name, inner in folder.entries.stamps {
        outcome.changes.push(folder.change(:removed, inner_name, inner))
      }

      outcome.dropped.push(id)
    }
  }

  outcome.changes.push(@folders[parent].change(:removed, name, stamp))
}

// Lists a folder and all those below it, each after its parent.
fn Tree.with_descendants(self, id: FolderId) -> List<FolderId> {
  var found: List<FolderId> = [id], done = 0
  while done < found.size {
    found.append(@folders[found[done]].children.values())
    done += 1
  }

  found
}
