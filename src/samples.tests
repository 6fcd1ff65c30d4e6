// Stamps for the tests of several modules.
import system { FileTime }
import ./entries { Identity, Stamp }

pub fn file(inode: Int, size: Int = 0) -> Stamp {
  time = FileTime.from_seconds(0)
  Stamp {
    kind: :file,
    identity: Identity { device: 1, inode },
    version: :of_file(size, time, time),
  }
}

pub fn folder(inode: Int, mode: Int = 0o755) -> Stamp {
  Stamp { kind: :folder, identity: Identity { device: 1, inode }, version: :of_folder(mode, 0, 0) }
}

// As it's read back from an earlier run.
pub fn without_device(stamp: Stamp) -> Stamp {
  Stamp { ..stamp, identity: Identity { ..stamp.identity, device: none } }
}
