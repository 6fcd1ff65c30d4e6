// The folder that `--state` names. It holds one file, which has a header and then the records of
// src/journal.stet.
//
// Records are added at the end, and count only once the header includes them. So what a kill leaves
// half written is ignored, while a file that has been cut short or altered is known to be damaged.
// The header is rewritten in place. It lies within one sector, so no kill or power cut tears it.
import crc
import file_details
import io
import ./disk
import ./entries { Identity }

const file_name = "watchbudget.state"

// The file's replacement has this name until it's whole. One that a kill has left is ignored.
const draft_name = "watchbudget.state.new"

const signature = "watchbudget state 1\n"

data Header {
  size: Int = 0,      // of the records
  checksum: u64 = 0,  // of the records
  told: Int = 0,      // the number of the last line that was wholly written
}

const header_size = signature.size + 4 * 8

fn Header.with_records(self, records: [u8]) -> Header {
  Header { ..self, size: @size + records.size, checksum: crc.crc64(@checksum, records) }
}

fn Header.encoded(self) -> List<u8> {
  var out = copy signature.bytes
  for field in [u64(@size), @checksum, u64(@told)] { out.put_le64(field) }
  out.put_le64(crc.crc64(0, out))
  out
}

// Returns none unless the header and all its records are intact.
fn Header.of(contents: [u8]) -> Header? {
  header = Header {
    size: try Size.of(try contents.le64(signature.size)),
    checksum: try contents.le64(signature.size + 8),
    told: try Size.of(try contents.le64(signature.size + 16)),
  }

  records = try contents.slice(header_size, header_size + header.size)
  if not contents.starts_with(header.encoded()) { return none }
  if crc.crc64(0, records) == header.checksum { header } else { none }
}

// Why a folder can't be used, besides what the disk itself says.
pub table Refusal | message: LogLine {
  damaged         | "the state is damaged"
  other_files     | "it holds other files"
  is_top          | "it's the top folder itself"
  other_top       | "it belongs to another top folder"
  in_use          | "it's in use by another run"
}

// The folder is held open, so that it's still found if it's moved along with the top.
pub type StateFolder {
  folder: io.Folder,
  lock: io.Lock,
  made: Path?,  // its path, if this run made it
  header: Header = Header {},
}

// Takes the folder for this run, and makes it if it's missing.
pub fn StateFolder.open(path: Path, top: Path) -> StateFolder {
  if io.is_same_file(path, top) { fail Refusal.is_top }
  made: Path? = if io.exists(path) { none } else { path }
  folder = io.Folder.open_or_create(path)
  lock = folder.lock(0s) catch io.Error { reason: :busy, .. } { fail Refusal.in_use }
  StateFolder { folder, lock, made }
}

pub fn StateFolder.identity(self) -> Identity {
  disk.identity_of(file_details.metadata_of(@folder))
}

pub fn StateFolder.told(self) -> Int { @header.told }

// Returns the records, or none if nothing has ever been saved.
pub fn StateFolder.load(edit self) -> List<u8>? {
  // A run starts afresh only in a folder that has nothing but an unfinished first save.
  claim if succeeds and result is none {
    any io.Folder.list_names(_, _) returned names {
      every name in names { name == draft_name }
    }
  }

  names = @folder.list_names()
  for name in names {
    is_ours = name == file_name or name == draft_name
    if not is_ours or @folder.stat(name)?.kind != :file { fail Refusal.other_files }
  }

  if not names.has(file_name) { return none }

  // A file that can only be read is refused now, and not at the first change.
  contents = @open_file().read_all()
  @header = Header.of(contents) else fail Refusal.damaged
  copy contents[header_size..header_size + @header.size]
}

// Puts these records in place of all that were there. Returns how long its last step took, which
// waits for the disk about as a short `append` does.
pub fn StateFolder.replace(edit self, records: [u8]) -> Duration {
  header = Header { told: @header.told }.with_records(records)
  {
    @folder.remove(draft_name, durable: false)
    draft = @folder.create_new(draft_name, replacing: file_name, mode: 0o600)
    draft.add(header.encoded())
    draft.add(records)
    draft.sync()
    began = Clock.monotonic()
    @folder.rename(draft_name, file_name)
    @header = header
    Clock.monotonic() - began
  } catch e {
    @folder.remove(draft_name, durable: false) catch _ {}
    if @made is some(path) {
      _ = io.remove_folder_if_empty(path) catch _ {}
    }

    fail e
  }
}

// Once this has returned, the records survive a kill or a power cut.
pub fn StateFolder.append(edit self, records: [u8]) {
  // The header never counts records that a power cut could lose.
  claim before StateFolder.write_header(_, _, _) { io.File.sync returned _ }

  file = @open_file()
  file.write_at(header_size + @header.size, records)
  file.sync()
  @write_header(file, @header.with_records(records))
  file.sync()
}

// This isn't synced, since losing it only has some lines repeated.
pub fn StateFolder.mark_told(edit self, seq: Int) {
  file = @open_file()
  @write_header(file, Header { ..@header, told: seq })
  file.close()
}

// A write that fails may have changed some bytes, so they're put back.
fn StateFolder.write_header(edit self, file: io.File, header: Header) {
  file.write_at(0, header.encoded()) catch e {
    file.write_at(0, @header.encoded()) catch _ {}
    fail e
  }

  @header = header
}

// The file is opened for each use. A handle that was kept would go on working after its removal.
fn StateFolder.open_file(self) -> io.File { @folder.open_to_write(file_name, create: false) }
