// A model of somebody who follows the stream. They read an entry again when a line names it, and
// never otherwise, so they end up knowing the tree only if no change was lost.
import file_details
import io
import ./stream { Line }

pub type Reader { pub readonly known: Map<Text, Text> }

pub fn Reader.new() -> Reader { Reader { known: whole_tree() } }

// Describes all that's below the folder t, by path, apart from the file that the output goes to.
pub fn whole_tree() -> Map<Text, Text> {
  var found = Map<Text, Text>(), folders: List<Text> = [""]
  top = io.Folder.open_to_read("t")
  output = file_details.metadata("output", false)
  while folders.pop() is some(folder) {
    for name in top.list_names(folder) {
      path: Text = if folder.is_empty() { name } else { "{folder}/{name}" }
      metadata = file_details.metadata_in(top, path) else panic("it was just listed")
      if output is some(log) and log.is_same_file(metadata) { continue }
      if metadata.kind is :folder {
        found[path] = "folder"
        folders.push(path)
      } else {
        found[path] = "file {metadata.inode} {metadata.changed} {top.read_text(path)}"
      }
    }
  }

  found
}

// Follows lines that were all found while the tree was as it is now. Each has to be news.
pub fn Reader.follow(edit self, lines: [Line]) {
  actual = whole_tree()
  for line in lines {
    match line {
      :created(entry) => {
        expect not @known.has(entry.path) and actual[entry.path].starts_with(entry.kind)
        if entry.path.cut_last('/') is (parent, some(_)) { expect @known.get(parent) == "folder" }
        @known[entry.path] = actual[entry.path]
      }
      :modified(entry) => {
        expect @known[entry.path] != actual[entry.path]
        @known[entry.path] = actual[entry.path]
      }
      :removed(entry) => {
        expect @known.swap_remove(entry.path) is some(was) and was.starts_with(entry.kind)
        expect not @known.any((path, _) => path.starts_with("{entry.path}/"))
      }
      :unreadable(problem) => panic("{problem.path} can be read")
      :ready(_) | :caught_up(_) | :delays(_) => {}
    }
  }
}

// Somebody who sees the tree after every step, and so knows which removals really happened.
// `intact` has each path that hasn't gone since its creation was told, with the inodes that then
// led to it.
pub type Witness { intact: Map<Text, Text> }

pub fn Witness.new() -> Witness { Witness { intact: inodes_by_path() } }

fn inodes_by_path() -> Map<Text, Text> {
  var found = Map<Text, Text>()
  top = io.Folder.open_to_read("t")
  for path, _ in whole_tree() {
    metadata = file_details.metadata_in(top, path) else panic("it was just listed")
    above: Text = if path.cut_last('/') is (parent, some(_)) { found[parent] } else { "" }
    found[path] = "{above}/{metadata.kind} {metadata.inode}"
  }

  found
}

// Follows lines that were all found while the tree was as it is now.
pub fn Witness.follow(edit self, lines: [Line]) {
  actual = inodes_by_path()
  @intact.retain((path, inodes) => actual.get(path) == inodes)
  for line in lines {
    if line is :created(entry) { @intact[entry.path] = actual[entry.path] }
    if line is :removed(entry) { expect not @intact.has(entry.path) }
  }
}

// A reader for lines whose entries may have changed again since. It can't check them against the
// disk, so it believes them, and notes when it last heard of each path.
pub type LateReader { heard: Map<Text, (Text, Moment)> }

pub fn LateReader.new() -> LateReader {
  var heard = Map<Text, (Text, Moment)>()
  for path, found in whole_tree() { heard[path] = (found.cut(' ').0, Clock.now()) }
  LateReader { heard }
}

// No line may repeat a creation or a removal.
pub fn LateReader.follow(edit self, lines: [Line]) {
  for line in lines {
    match line {
      :created(entry) | :modified(entry) => {
        expect @heard.has(entry.path) == (line is :modified(_))
        @heard[entry.path] = (entry.kind, Clock.now())
      }
      :removed(entry) => expect @heard.swap_remove(entry.path) is not none
      :unreadable(problem) => panic("{problem.path} can be read")
      :ready(_) | :caught_up(_) | :delays(_) => {}
    }
  }
}

// Expects it to know just the paths that there are, and to have heard of each file's last change.
pub fn LateReader.expect_up_to_date(self) {
  expect @heard.keys().sorted() == whole_tree().keys().sorted()
  top = io.Folder.open_to_read("t")
  for path, (kind, heard_at) in @heard {
    metadata = file_details.metadata_in(top, path) else panic("it was just listed")
    expect metadata.kind.name == kind
    expect metadata.kind is :folder or metadata.changed.moment() <= heard_at
  }
}

// What a reader does with the numbers. It keeps each line, to compare it with any repeat.
pub type Numbers { pub readonly heard: List<Line> = [] }

pub fn Numbers.new() -> Numbers { Numbers {} }

// Returns the changes whose numbers it hasn't had.
pub fn Numbers.drop_repeats(edit self, lines: [Line]) -> List<Line> {
  before = @heard.size
  for line in lines {
    if line is :caught_up(progress) { expect progress.seq == @heard.size }
    if line is not :created(_) | :modified(_) | :removed(_) { continue }
    seq = line.seq() else panic("every change has a number")
    if seq > @heard.size { @heard.push(line) }
    expect @heard.get(seq - 1) == line
  }

  copy @heard[before..]
}
