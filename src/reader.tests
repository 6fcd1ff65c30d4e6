// A model of somebody who follows the stream. They read an entry again when a line names it, and
// never otherwise, so they end up knowing the tree only if no change was lost.
import file_details
import io
import ./stream { Line }

pub type Reader { pub readonly known: Map<Text, Text> }

pub fn Reader.new() -> Reader { Reader { known: whole_tree() } }

// Describes all that's below the folder t, by path.
pub fn whole_tree() -> Map<Text, Text> {
  var found = Map<Text, Text>(), folders: List<Text> = [""]
  top = io.Folder.open_to_read("t")
  while folders.pop() is some(folder) {
    for name in top.list_names(folder) {
      path: Text = if folder.is_empty() { name } else { "{folder}/{name}" }
      metadata = file_details.metadata_in(top, path) else panic("it was just listed")
      if metadata.kind is :folder {
        found[path] = "folder"
        folders.push(path)
      } else {
        found[path] = "file {metadata.inode} {metadata.changed} {top.read_text(path)}"
      }
    }
  }

  found
}

// Follows lines that were all found while the tree was as it is now. Each has to be news.
pub fn Reader.follow(edit self, lines: [Line]) {
  actual = whole_tree()
  for line in lines {
    match line {
      :created(entry) => {
        expect not @known.has(entry.path) and actual[entry.path].starts_with(entry.kind)
        if entry.path.cut_last('/') is (parent, some(_)) { expect @known.get(parent) == "folder" }
        @known[entry.path] = actual[entry.path]
      }
      :modified(entry) => {
        expect @known[entry.path] != actual[entry.path]
        @known[entry.path] = actual[entry.path]
      }
      :removed(entry) => {
        expect @known.swap_remove(entry.path) is some(was) and was.starts_with(entry.kind)
        expect not @known.any((path, _) => path.starts_with("{entry.path}/"))
      }
      :unreadable(problem) => panic("{problem.path} can be read")
      :ready(_) | :delays(_) => {}
    }
  }
}
