// What was last reported about the names in one folder.
//
// Every reported change is a difference between this record and a fresh look at the disk. A kernel
// event only says where to look. So it doesn't matter whether a scan or a watch gets there first:
// the first look reports the change, and the second finds no difference.
import bytes { Bytes }
import system { FileKind, FileTime }
import unicode

// Tells a file or a folder from another that has taken its name. A reboot may renumber the disks,
// so what comes from an earlier run has no device until it's seen again.
pub data Identity { device: Int?, inode: Int }

pub Identity is Bytes { skip device }

pub fn Identity.could_be(self, found: Identity) -> Bool {
  @inode == found.inode and (@device is none or @device == found.device)
}

// The metadata whose change is worth reporting. A folder's size and times are left out, since they
// only repeat what's reported about its entries. A file's `changed` covers its mode and owner.
pub type Version =
  | of_folder(mode: Int, user: Int, group: Int)
  | of_file(size: Int, modified: FileTime, changed: FileTime)

pub data Stamp { kind: FileKind, identity: Identity, version: Version }

// How a name differs from what was last reported. The stamps of `replaced` are the old and the new.
pub type Difference =
  | same
  | created(Stamp)
  | modified(Stamp)
  | removed(Stamp)
  | replaced(Stamp, Stamp)

pub type Entries { pub readonly stamps: Map<Text, Stamp> = Map() }

pub fn Entries.new() -> Entries { Entries {} }

// Whether one entry has answered to two of these spellings. Only a listing can tell which it has
// now.
pub fn Entries.has_aliases(self, names: Set<Text>) -> Bool {
  keys = names.filter_map(name => ((try @stamps.get(name)).identity, unicode.lower(name)))
  Set.of(keys).size < keys.size
}

// Editors save by renaming a new file over the old one, so that counts as the same entry. Another
// folder under the same name doesn't, because nothing below it is known.
fn is_same_entry(before: Stamp, after: Stamp) -> Bool {
  before.kind == after.kind and (before.kind is not :folder or before.identity == after.identity)
}

fn difference(before: Stamp?, after: Stamp?) -> Difference {
  match (before, after) {
    (none, none) => :same
    (none, some(new)) => :created(new)
    (some(gone), none) => :removed(gone)
    (some(known), some(new)) if known == new => :same
    (some(known), some(new)) if is_same_entry(known, new) => :modified(new)
    (some(gone), some(new)) => :replaced(gone, new)
  }
}

// Whether being told this takes a reader who believed `before` to believing `after`.
spec fn leads(told: Difference, before: Stamp?, after: Stamp?) -> Bool {
  match told {
    :same => before == after
    :created(new) => before is none and after == new
    :modified(new) => before is some(known) and known.kind == new.kind and after == new
    :removed(gone) => before == gone and after is none
    :replaced(gone, new) => before == gone and after == new
  }
}

// Whether a stamp is as it was, apart from a device that wasn't known.
pub spec fn only_gains_device(before: Stamp?, after: Stamp?) -> Bool {
  match (before, after) {
    (some(was), some(now)) => {
      was.kind == now.kind and was.version == now.version and was.identity.could_be(now.identity)
    }
    else => before == after
  }
}

// Returns whether the name is known and had no device.
pub fn Entries.learn_device(edit self, name: Str, device: Int?) -> Bool {
  claim every other: Text {
    only_gains_device((old @stamps).get(other), @stamps.get(other))
  }

  edit known = @stamps.get(name) else return false
  if known.identity.device is not none { return false }
  known.identity.device = device
  true
}

// Records what a look at `name` found, which is none if nothing has that name.
pub fn Entries.observe(edit self, name: Str, found: Stamp?) -> Difference {
  // Nothing is lost: what's returned accounts for all that differs.
  claim leads(result, (old @stamps).get(name), found)

  // Nothing is told twice: what was found is remembered, and what's remembered isn't a change.
  claim @stamps.get(name) == found
  claim (result is :same) == ((old @stamps).get(name) == found)

  claim every other: Text {
    other == name or @stamps.get(other) == (old @stamps).get(other)
  }

  told = difference(@stamps.get(name), found)
  if told is :same { return told }
  if found is some(stamp) { @stamps[name] = stamp } else { @stamps.swap_remove(name) }
  told
}
