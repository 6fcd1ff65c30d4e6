// Looks at the real tree. No link below the top is followed, and no file is opened.
import file_details
import io
import system { FsError }
import unix { Metadata }
import ./entries { Identity, Stamp }
import ./tree { Folder, Sighting }

// What was found in a folder. If `problem` is set, some or all of its names couldn't be examined.
// They have no sighting, since a name that can't be examined may well still be there.
pub data Findings { sightings: List<Sighting> = [], problem: FsError? = none }

// `gone` means that the folder's path now leads to something else, or to nothing.
pub type Look = found(Findings) | gone

fn identity_of(metadata: Metadata) -> Identity {
  Identity { device: metadata.device, inode: metadata.inode }
}

fn stamp_of(metadata: Metadata) -> Stamp {
  Stamp {
    kind: metadata.kind,
    identity: identity_of(metadata),
    version: if metadata.kind is :folder {
      :of_folder(metadata.mode, metadata.user, metadata.group)
    } else {
      :of_file(metadata.size, metadata.modified, metadata.changed)
    },
  }
}

pub fn identify(top: Path) -> Identity {
  identity_of(file_details.metadata_of(io.Folder.open_to_read(top)))
}

pub fn path_of(top: Path, folder: Folder) -> Path {
  if folder.path.is_empty() { return top }
  top.inside(folder.path) else panic("a folder's path is made of names from listings")
}

// Looks at every name in a folder, apart from those to skip.
pub fn scan(top: Path, folder: Folder, skip: Set<Text>) -> Look {
  look_in(top, folder, opened => {
    var names = Set.of(opened.list_names().filter(name => not skip.has(name)))
    unlisted = folder.entries.stamps.keys().filter(name => not names.has(name))

    // A listing may leave out a name that's being replaced, so such names are examined too.
    var findings = examine(opened, unlisted + names.keys())

    // But on a disk that ignores case, a file still answers to the name that it was renamed from.
    if findings.sightings.any(seen => seen.stamp is not none and not names.has(seen.name)) {
      names.extend(opened.list_names())
      for edit seen in findings.sightings {
        if not names.has(seen.name) { seen.stamp = none }
      }
    }

    findings
  })
}

// Looks at just these names.
pub fn check(top: Path, folder: Folder, names: [Text]) -> Look {
  look_in(top, folder, opened => examine(opened, names))
}

// The top is opened again each time. A handle that was kept would follow it if it moved, and would
// stop its disk from being unmounted.
fn look_in(top: Path, folder: Folder, find: fn(io.Folder) -> Findings fails io.Error) -> Look {
  {
    opened_top = io.Folder.open_to_read(top)
    opened = if folder.path.is_empty() { opened_top } else { opened_top.subfolder(folder.path) }
    if identity_of(file_details.metadata_of(opened)) != folder.identity { return :gone }
    :found(find(opened))
  } catch e {
    if e.reason is :missing | :not_folder | :link { return :gone }
    :found(Findings { problem: e.reason })
  }
}

fn examine(opened: io.Folder, names: [Text]) -> Findings {
  var findings = Findings {}
  for name in names {
    metadata = file_details.metadata_in(opened, name) catch e {
      findings.problem = e.reason
      continue
    }

    findings.sightings.push(Sighting { name, stamp: metadata.map(found => stamp_of(found)) })
  }

  findings
}
