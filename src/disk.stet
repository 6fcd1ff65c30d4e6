// Looks at the real tree. No link below the top is followed, and no file is opened.
import file_details
import io
import system { FileTime, FsError }
import unix { Metadata }
import ./entries { Identity, Stamp }
import ./tree { Folder, FolderId, Sighting, Tree, has_no_name_twice }

// What's seen as missing wherever it is. So it's never reported, and anything that was known under
// its name is reported as removed.
pub data LeftOut {
  names: Set<Text> = Set(),
  identities: List<Identity> = [],  // such as the log, the file that standard output goes to
}

// What was found in a folder. If `problem` is set, some or all of its names couldn't be examined.
// They have no sighting, since a name that can't be examined may well still be there.
pub data Findings { sightings: List<Sighting> = [], problem: FsError? = none }

// `gone` means that the folder's path now leads to something else or to nothing, or that a folder
// on the way has been replaced.
pub type Look = found(Findings) | gone

pub spec fn Look.has_no_name_twice(self) -> Bool {
  if self is :found(findings) { has_no_name_twice(findings.sightings) }
}

// Whether the name has a sighting, or else the look says that it's incomplete.
spec fn Look.covers(self, name: Str) -> Bool {
  if self is :found(findings) { findings.covers(name) }
}

spec fn Findings.covers(self, name: Str) -> Bool {
  @problem is not none or @sightings.any(seen => seen.name == name)
}

spec fn Look.leaves_out(self, left_out: LeftOut) -> Bool {
  if self is :found(findings) { findings.leaves_out(left_out) }
}

spec fn Findings.leaves_out(self, left_out: LeftOut) -> Bool {
  every seen in @sightings {
    if seen.stamp is some(stamp) {
      not left_out.names.has(seen.name) and not left_out.identities.has(stamp.identity)
    }
  }
}

pub spec fn are_distinct(names: [Text]) -> Bool {
  every j in 0..names.size {
    every i in 0..j { names[i] != names[j] }
  }
}

pub fn identity_of(metadata: Metadata) -> Identity {
  Identity { device: metadata.device, inode: metadata.inode }
}

fn stamp_of(metadata: Metadata) -> Stamp {
  Stamp {
    kind: metadata.kind,
    identity: identity_of(metadata),
    version: if metadata.kind is :folder {
      :of_folder(metadata.mode, metadata.user, metadata.group)
    } else {
      :of_file(metadata.size, metadata.modified, metadata.changed)
    },
  }
}

// Nothing that NOTES.md counts as a modification can leave a stamp as it was.
pub proof fn stamps_miss_no_change(a: Metadata, b: Metadata) {
  require stamp_of(a) == stamp_of(b)

  claim a.kind == b.kind and a.device == b.device and a.inode == b.inode
  claim if a.kind is :folder {
    a.mode == b.mode and a.user == b.user and a.group == b.group
  } else {
    a.size == b.size and a.modified == b.modified and a.changed == b.changed
  }
}

pub fn identify(top: Path) -> Identity {
  identity_of(file_details.metadata_of(io.Folder.open_to_read(top)))
}

// Returns none unless standard output is known to be a regular file. A system that won't say, such
// as a sandbox with no /proc, is no reason not to run.
pub fn identify_log() -> Identity? {
  output = file_details.metadata("/dev/stdout", follow: true) catch _ { none }
  if output is some(metadata) and metadata.kind is :file { identity_of(metadata) } else { none }
}

pub fn path_of(top: Path, folder: Folder) -> Path {
  if folder.path.is_empty() { return top }
  top.inside(folder.path) else panic("a folder's path is made of names from listings")
}

// Looks at every name in a folder, apart from those that are left out. An inventory, to which
// every name is new, gives the time when it began: only a folder that has changed `since` has news.
pub fn scan(
  top: Path,
  known: Tree,
  id: FolderId,
  left_out: LeftOut,
  since: Moment? = none,
) -> Look {
  claim result.has_no_name_twice()
  claim result.leaves_out(left_out)

  // It lists one folder, and at most twice.
  claim never uses Fs.list except [io.Folder.list_names]
  claim io.Folder.list_names.calls.size <= 2
  claim before io.Folder.list_names(opened, below) {
    below == "" and every io.Folder.list_names(first, _) returned _ { first.name == opened.name }
  }

  // It passes over no name that was known, and none that its listing gave.
  claim every name, _ in known.folders[id].entries.stamps { result.covers(name) }
  claim result is :gone | :found(Findings { problem: some(_), .. })
    or any io.Folder.list_names(_, _) returned listed {
      every name in listed { left_out.names.has(name) or result.covers(name) }
    }

  folder = known.folders[id]
  var has_news = false
  look = look_in(top, folder, opened => {
    findings = examine_all(opened, folder, left_out)
    has_news = match since {
      some(time) => file_details.metadata_of(opened).changed.moment() >= time
      none => findings.sightings.any(seen => seen.stamp != folder.entries.stamps.get(seen.name))
    }

    findings
  })

  // Most scans find nothing new, and are spared the walk from the top.
  if has_news { confirm(top, known, id, look) } else { look }
}

fn examine_all(opened: io.Folder, folder: Folder, left_out: LeftOut) -> Findings {
  claim if succeeds {
    has_no_name_twice(result.sightings) and result.leaves_out(left_out)
  }

  claim if succeeds {
    every name, _ in folder.entries.stamps { result.covers(name) }
  }

  claim if succeeds {
    any io.Folder.list_names(_, _) returned listed {
      every name in listed { left_out.names.has(name) or result.covers(name) }
    }
  }

  var names = Set.of(opened.list_names().filter(name => not left_out.names.has(name)))
  unlisted = folder.entries.stamps.keys().filter(name => not names.has(name))

  // A listing may leave out a name that's being replaced, so such names are examined too.
  var findings = examine(opened, unlisted + names.keys(), left_out)

  // But on a disk that ignores case, a file still answers to the name that it was renamed from.
  if findings.sightings.any(seen => seen.stamp is not none and not names.has(seen.name)) {
    names.extend(opened.list_names())
    for edit seen in findings.sightings {
      if not names.has(seen.name) { seen.stamp = none }
    }
  }

  findings
}

// Looks at just these names.
pub fn check(top: Path, known: Tree, id: FolderId, names: [Text], left_out: LeftOut) -> Look {
  proved require are_distinct(names)

  claim result.has_no_name_twice()
  claim result.leaves_out(left_out)
  claim every name in names { result.covers(name) }

  look = look_in(top, known.folders[id], opened => examine(opened, names, left_out))
  if look is :gone { look } else { confirm(top, known, id, look) }
}

// The top is opened again each time. A handle that was kept would follow it if it moved, and would
// stop its disk from being unmounted.
fn look_in(top: Path, folder: Folder, find: fn(io.Folder) -> Findings fails io.Error) -> Look {
  {
    opened_top = io.Folder.open_to_read(top)
    opened = if folder.path.is_empty() { opened_top } else { opened_top.subfolder(folder.path) }
    metadata = file_details.metadata_of(opened)
    if not is_same(folder, metadata) { return :gone }

    // A removed folder can still be opened as ".". It has no links, but some disks never count any.
    if metadata.links == 0 and has_no_path(top) { return :gone }
    :found(find(opened))
  } catch e {
    failed_look(e.reason)
  }
}

fn failed_look(reason: FsError) -> Look {
  if reason is :missing | :not_folder | :link { return :gone }
  :found(Findings { problem: reason })
}

// A folder can be at its old path inside a new one, and what it has gained then belongs under that.
// So the folders above it are checked, and after the look, to cover all that it saw.
fn confirm(top: Path, known: Tree, id: FolderId, take look: Look) -> Look {
  claim identical(result, look)
    or result is :gone
    or (result is :found(Findings { sightings, problem: some(_) }) and sightings.is_empty())

  is_there = is_in_place(top, known, id, _ => false) catch e { return failed_look(e.reason) }
  if is_there { look } else { :gone }
}

// The times on files are at most this far behind the clock, unless a disk keeps only whole seconds.
pub const tick = 20ms

// Whether the folder's path has surely led to it all the time since `asked_at`. A folder that was
// moved away and back shows it in its own times and in its parent's. So do two that are just busy.
pub fn has_stayed(
  top: Path,
  known: Tree,
  id: FolderId,
  asked_at: Moment,
  settle: Duration,
) -> Bool {
  is_in_place(top, known, id, time => {
    lag = if time.subsecond_nanos == 0 { max(settle, tick) } else { tick }
    asked_at - lag < time.moment() <= Clock.now() + lag
  }) catch _ {
    false
  }
}

// Whether each folder on the way down to this one is the one that's known there, with no recent
// sign of a move.
fn is_in_place(top: Path, known: Tree, id: FolderId, is_recent: fn(FileTime) -> Bool) -> Bool {
  var opened = io.Folder.open_to_read(top), walked = 0
  of_top = file_details.metadata_of(opened)
  if not is_same(known.folders[tree.top], of_top) { return false }

  // The top's parent is out of reach, but a move sets only one of a folder's two times.
  if is_recent(of_top.changed) and of_top.changed != of_top.modified { return false }
  for level in known.lineage(id) {
    folder = known.folders[level]
    rest = folder.path[walked..]
    metadata = file_details.metadata_in(opened, rest) else return false
    if not is_same(folder, metadata) { return false }
    if is_recent(metadata.changed) {
      is_parent_open = not rest.has('/')
      if not is_parent_open or is_recent(file_details.metadata_of(opened).changed) { return false }
    }

    if level == id { break }

    // A folder that can't be opened may still be passed through.
    opened = opened.subfolder(rest) catch io.Error { reason: :denied, .. } { continue }
    walked = folder.path.size + 1
  }

  true
}

fn is_same(folder: Folder, found: Metadata) -> Bool { folder.identity.could_be(identity_of(found)) }

fn has_no_path(top: Path) -> Bool {
  _ = io.real_path(top) catch e { return e.reason is :missing }
  false
}

fn examine(opened: io.Folder, names: [Text], left_out: LeftOut) -> Findings {
  proved require are_distinct(names)

  claim has_no_name_twice(result.sightings)
  claim result.leaves_out(left_out)
  claim every name in names { result.covers(name) }

  var findings = Findings {}
  for at, name in names {
    invariant every seen in findings.sightings { names[..at].has(seen.name) }

    if left_out.names.has(name) {
      findings.sightings.push(Sighting { name, stamp: none })
      continue
    }

    metadata = file_details.metadata_in(opened, name) catch e {
      findings.problem = e.reason
      continue
    }

    stamp = if metadata is some(found) and not left_out.identities.has(identity_of(found)) {
      stamp_of(found)
    } else {
      none
    }

    findings.sightings.push(Sighting { name, stamp })
  }

  findings
}
