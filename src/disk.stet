// Looks at the real tree. No link below the top is followed, and no file is opened.
import file_details
import io
import system { FileTime, FsError }
import unix { Metadata }
import ./entries { Identity, Stamp }
import ./tree { Folder, FolderId, Sighting, Tree, has_no_name_twice }

// What's seen as missing wherever it is. So it's never reported, and anything that was known under
// its name is reported as removed.
pub data LeftOut {
  names: Set<Text> = Set(),
  identities: List<Identity> = [],  // such as the log, the file that standard output goes to
}

// What was found in a folder. If `problem` is set, some or all of its names couldn't be examined.
// They have no sighting, since a name that can't be examined may well still be there.
pub data Findings { sightings: List<Sighting> = [], problem: FsError? = none }

// `gone` means that the folder's path now leads to something else or to nothing, or that a folder
// on the way has been replaced.
pub type Look = found(Findings) | gone

pub spec fn Look.has_no_name_twice(self) -> Bool {
  if self is :found(findings) { has_no_name_twice(findings.sightings) }
}

// Whether the name has a sighting, or else the look says that it's incomplete.
spec fn Look.covers(self, name: Str) -> Bool {
  if self is :found(findings) { findings.covers(name) }
}

spec fn Findings.covers(self, name: Str) -> Bool {
  @problem is not none or @sightings.any(seen => seen.name == name)
}

spec fn Look.leaves_out(self, left_out: LeftOut) -> Bool {
  if self is :found(findings) { findings.leaves_out(left_out) }
}

spec fn Findings.leaves_out(self, left_out: LeftOut) -> Bool {
  every seen in @sightings {
    if seen.stamp is some(stamp) {
      not left_out.names.has(seen.name) and not left_out.identities.has(stamp.identity)
    }
  }
}

pub spec fn are_distinct(names: [Text]) -> Bool {
  every j in 0..names.size {
    every i in 0..j { names[i] != names[j] }
  }
}

pub fn identity_of(metadata: Metadata) -> Identity {
  Identity { device: metadata.device, inode: metadata.inode }
}

fn stamp_of(metadata: Metadata) -> Stamp {
  Stamp {
    kind: metadata.kind,
    identity: identity_of(metadata),
    version: if metadata.kind is :folder {
      :of_folder(metadata.mode, metadata.user, metadata.group)
    } else {
      :of_file(metadata.size, metadata.modified, metadata.changed)
    },
  }
}

// Nothing that NOTES.md counts as a modification can leave a stamp as it was.
pub proof fn stamps_miss_no_change(a: Metadata, b: Metadata) {
  require stamp_of(a) == stamp_of(b)

  claim a.kind == b.kind and a.device == b.device and a.inode == b.inode
  claim if a.kind is :folder {
    a.mode == b.mode and a.user == b.user and a.group == b.group
  } else {
    a.size == b.size and a.modified == b.modified and a.changed == b.changed
  }
}

pub fn identify(top: Path) -> Identity {
  identity_of(file_details.metadata_of(io.Folder.open_to_read(top)))
}

// Returns none unless standard output is known to be a regular file. A system that won't say, such
// as a sandbox with no /proc, is no reason not to run.
pub fn identify_log() -> Identity? {
  output = file_details.metadata("/dev/stdout", follow: true) catch _ { none }
  if output is some(metadata) and metadata.kind is :file { identity_of(metadata) } else { none }
}

pub fn path_of(top: Path, folder: Folder) -> Path {
  if folder.path.is_empty() { return top }
  top.inside(folder.path) else panic("a folder's path is made of names from listings")
}

// Looks at every name in a folder, apart from those that are left out.
pub fn scan(top: Path, known: Tree, id: FolderId, left_out: LeftOut) -> Look {
  claim result.has_no_name_twice()
  claim result.leaves_out(left_out)

  // It lists one folder, and at most twice.
  claim never uses Fs.list except [io.Folder.list_names]
  claim io.Folder.list_names.calls.size <= 2
  claim before io.Folder.list_names(opened, below) {
    below == "" and every io.Folder.list_names(first, _) returned _ { first.name == opened.name }
  }

  // It passes over no name that was known, and none that its listing gave.
  claim every name, _ in known.folders[id].entries.stamps { result.covers(name) }
  claim result is :gone | :found(Findings { problem: some(_), .. })
    or any io.Folder.list_names(_, _) returned listed {
      every name in listed { left_out.names.has(name) or result.covers(name) }
    }

  folder = known.folders[id]
  findings = {
    opened = open(top, folder) else return :gone
    examine_all(opened, folder, left_out)
  } catch e {
    return failed_look(e.reason)
  }

  // Most scans find nothing new, and are spared the walk from the top.
  has_news = findings.sightings.any(seen => seen.stamp != folder.entries.stamps.get(seen.name))
  if has_news { confirm(top, known, id, :found(findings)) } else { :found(findings) }
}

// Scans a folder for the inventory, to which every name may be new. So it's the folder's own time
// that says whether it has changed since the inventory `began`, and needs the walk from the top.
pub fn survey(top: Path, known: Tree, id: FolderId, left_out: LeftOut, began: Moment) -> Look {
  // It lists and sees just as `scan` does.
  claim result.has_no_name_twice()
  claim result.leaves_out(left_out)
  claim never uses Fs.list except [io.Folder.list_names]
  claim io.Folder.list_names.calls.size <= 2
  claim before io.Folder.list_names(opened, below) {
    below == "" and every io.Folder.list_names(first, _) returned _ { first.name == opened.name }
  }

  claim every name, _ in known.folders[id].entries.stamps { result.covers(name) }
  claim result is :gone | :found(Findings { problem: some(_), .. })
    or any io.Folder.list_names(_, _) returned listed {
      every name in listed { left_out.names.has(name) or result.covers(name) }
    }

  folder = known.folders[id]
  (findings, changed) = {
    opened = open(top, folder) else return :gone
    (examine_all(opened, folder, left_out), file_details.metadata_of(opened).changed)
  } catch e {
    return failed_look(e.reason)
  }

  if changed.moment() >= began {
    confirm(top, known, id, :found(findings))
  } else {
    :found(findings)
  }
}

fn examine_all(opened: io.Folder, folder: Folder, left_out: LeftOut) -> Findings {
  claim if succeeds {
    has_no_name_twice(result.sightings) and result.leaves_out(left_out)
  }

  claim if succeeds {
    every name, _ in folder.entries.stamps { result.covers(name) }
  }

  claim if succeeds {
    any io.Folder.list_names(_, _) returned listed {
      every name in listed { left_out.names.has(name) or result.covers(name) }
    }
  }

  var names = Set.of(opened.list_names().filter(name => not left_out.names.has(name)))
  unlisted = folder.entries.stamps.keys().filter(name => not names.has(name))

  // A listing may leave out a name that's being replaced, so such names are examined too.
  var findings = examine(opened, unlisted + names.keys(), left_out)

  // But on a disk that ignores case, a file still answers to the name that it was renamed from.
  if findings.sightings.any(seen => seen.stamp is not none and not names.has(seen.name)) {
    names.extend(opened.list_names())
    for edit seen in findings.sightings {
      if not names.has(seen.name) { seen.stamp = none }
    }
  }

  findings
}

// Looks at just these names.
pub fn check(top: Path, known: Tree, id: FolderId, names: [Text], left_out: LeftOut) -> Look {
  proved require are_distinct(names)

  claim result.has_no_name_twice()
  claim result.leaves_out(left_out)
  claim every name in names { result.covers(name) }

  look: Look = {
    opened = open(top, known.folders[id]) else return :gone
    :found(examine(opened, names, left_out))
  } catch e {
    failed_look(e.reason)
  }

  if look is :gone { look } else { confirm(top, known, id, look) }
}

// Whether a look at the folder would find it `gone`. One that can't be read may well be there.
pub fn has_gone(top: Path, known: Tree, id: FolderId) -> Bool {
  is_missing = (open(top, known.folders[id]) is none) catch e { means_gone(e.reason) }
  is_missing or ((not is_in_place(top, known, id)) catch e { means_gone(e.reason) })
}

// Returns none if the folder's path now leads to another. The top is opened again each time, since
// a handle that was kept would follow it if it moved, and would stop its disk from being unmounted.
fn open(top: Path, folder: Folder) -> io.Folder? {
  opened_top = io.Folder.open_to_read(top)
  opened = if folder.path.is_empty() { opened_top } else { opened_top.subfolder(folder.path) }
  metadata = file_details.metadata_of(opened)
  if not is_same(folder, metadata) { return none }

  // A removed folder can still be opened as ".". It has no links, but some disks never count any.
  if metadata.links == 0 and has_no_path(top) { return none }
  opened
}

fn means_gone(reason: FsError) -> Bool { reason is :missing | :not_folder | :link }

fn failed_look(reason: FsError) -> Look {
  if means_gone(reason) { :gone } else { :found(Findings { problem: reason }) }
}

// A folder can be at its old path inside a new one, and what it has gained then belongs under that.
// So the folders above it are checked, and after the look, to cover all that it saw.
fn confirm(top: Path, known: Tree, id: FolderId, take look: Look) -> Look {
  claim identical(result, look)
    or result is :gone
    or (result is :found(Findings { sightings, problem: some(_) }) and sightings.is_empty())

  is_there = is_in_place(top, known, id) catch e { return failed_look(e.reason) }
  if is_there { look } else { :gone }
}

// Whether each folder on the way down to this one is the one that's known there.
fn is_in_place(top: Path, known: Tree, id: FolderId) -> Bool {
  var descent = Descent(top)
  if descent.find(known.folders[tree.top]) is none { return false }
  for level in known.lineage(id) {
    if descent.find(known.folders[level]) is none { return false }
    if level != id { descent.enter(known.folders[level]) }
  }

  true
}

// The times on files are at most this far behind the clock, unless a disk keeps only whole seconds.
pub const tick = 20ms

// Whether the folder's path has surely led to it all the time since `asked_at`. A folder that was
// moved away and back shows it in its own times and in its parent's. So do two that are just busy.
pub fn has_stayed(
  top: Path,
  known: Tree,
  id: FolderId,
  asked_at: Moment,
  settle: Duration,
) -> Bool {
  {
    var descent = Descent(top)
    of_top = descent.find(known.folders[tree.top]) else return false

    // The top's parent is out of reach, but a move sets only one of a folder's two times.
    if may_be_since(of_top.changed, asked_at, settle) and of_top.changed != of_top.modified {
      return false
    }

    for level in known.lineage(id) {
      folder = known.folders[level]
      metadata = descent.find(folder) else return false
      if may_be_since(metadata.changed, asked_at, settle) {
        of_parent = descent.parent_of(folder) else return false
        if may_be_since(of_parent.changed, asked_at, settle) { return false }
      }

      if level != id { descent.enter(folder) }
    }

    true
  } catch _ {
    false
  }
}

// Whether a file's time may have been set between `since` and now.
fn may_be_since(time: FileTime, since: Moment, settle: Duration) -> Bool {
  lag = if time.subsecond_nanos == 0 { max(settle, tick) } else { tick }
  since - lag < time.moment() <= Clock.now() + lag
}

// A walk down from the top, a level at a time. `opened` is the last folder that it could enter, and
// `walked` is how much of a path below that one leads to it.
type Descent { opened: io.Folder, walked: Int = 0 }

fn Descent.new(top: Path) -> Descent { Descent { opened: io.Folder.open_to_read(top) } }

// Returns none unless what's at the folder's path is the folder that's known there.
fn Descent.find(self, folder: Folder) -> Metadata? {
  found = if folder.path.is_empty() {
    file_details.metadata_of(@opened)
  } else {
    try file_details.metadata_in(@opened, folder.path[@walked..])
  }

  if is_same(folder, found) { found } else { none }
}

// Examines the folder's parent afresh. Returns none if that couldn't be entered.
fn Descent.parent_of(self, folder: Folder) -> Metadata? {
  if folder.path[@walked..].has('/') { none } else { file_details.metadata_of(@opened) }
}

// A folder that can't be opened may still be passed through.
fn Descent.enter(edit self, folder: Folder) {
  @opened = @opened.subfolder(folder.path[@walked..]) catch io.Error { reason: :denied, .. } {
    return
  }

  @walked = folder.path.size + 1
}

fn is_same(folder: Folder, found: Metadata) -> Bool { folder.identity.could_be(identity_of(found)) }

fn has_no_path(top: Path) -> Bool {
  _ = io.real_path(top) catch e { return e.reason is :missing }
  false
}

fn examine(opened: io.Folder, names: [Text], left_out: LeftOut) -> Findings {
  proved require are_distinct(names)

  claim has_no_name_twice(result.sightings)
  claim result.leaves_out(left_out)
  claim every name in names { result.covers(name) }

  var findings = Findings {}
  for at, name in names {
    invariant every seen in findings.sightings { names[..at].has(seen.name) }

    if left_out.names.has(name) {
      findings.sightings.push(Sighting { name, stamp: none })
      continue
    }

    metadata = file_details.metadata_in(opened, name) catch e {
      findings.problem = e.reason
      continue
    }

    stamp = if metadata is some(found) and not left_out.identities.has(identity_of(found)) {
      stamp_of(found)
    } else {
      none
    }

    findings.sightings.push(Sighting { name, stamp })
  }

  findings
}
