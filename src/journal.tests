import file_details
import system { FakeDisk }
import ./samples { file, folder, without_device }

fn sample_disk() -> FakeDisk {
  var fake = FakeDisk.new()
  fake.files["t/a/file"] = []
  fake
}

with Fs, Disk, FileInfo, FileControl = sample_disk()

const top_identity = folder(1).identity

// Every entry by its path, without its device.
fn flattened(known: Tree) -> Map<Text, Stamp> {
  var found = Map<Text, Stamp>()
  for _, parent in known.folders {
    for name, stamp in parent.entries.stamps {
      found["{parent.path}/{name}"] = without_device(stamp)
    }
  }

  found
}

type Small = Int where 0 <= it <= 2

type Step =
  | see_file(folder: u8, name: Small, size: Small)
  | see_folder(folder: u8, name: Small, inode: Small)
  | see_nothing(folder: u8, name: Small)
  | tell(count: Small)
  | rewrite

// A run, with every change that it has numbered.
type Run { journal: Journal, known: Tree, changes: List<Change> = [], told: Int = 0 }

fn Run.see(edit self, folder_number: u8, name: Int, stamp: Stamp?) {
  id = @known.folders.keys()[Int(folder_number) % @known.folders.size]
  for change in @known.observe(id, [Sighting { name: "{name}", stamp }]).changes {
    @changes.push(Change { ..change, stamp: without_device(change.stamp) })
    expect @journal.add(change) == @changes.size
  }
}

// Returns the tree at the last save, the changes that were saved, and how many of them were told.
fn run_and_kill(steps: [Step]) -> (Tree, List<Change>, Int) {
  var run = Run { journal: Journal.open("s", "t"), known: Tree(top_identity) }
  expect run.journal.load(top_identity) is none
  run.journal.rewrite(run.known)
  var saved_tree = copy run.known, saved = 0
  for step in steps {
    match step {
      :see_file(id, name, size) => run.see(id, name, file(9, size))
      :see_folder(id, name, inode) => run.see(id, name, folder(inode))
      :see_nothing(id, name) => run.see(id, name, none)
      :tell(count) => {
        run.told = min(run.told + count, run.changes.size)
        run.journal.save_through(run.told)
        run.journal.mark_told(run.told)
      }
      :rewrite => run.journal.rewrite(run.known)
    }

    if step is :rewrite or run.told > saved { (saved_tree, saved) = (run.known, run.changes.size) }
  }

  (saved_tree, copy run.changes[..saved], run.told)
}

test "the next run has the tree as it was last saved, and the changes that weren't told" (
  steps: List<Step>,
) {
  (saved_tree, saved, told) = run_and_kill(steps)
  var journal = Journal.open("s", "t")
  past = journal.load(top_identity) else panic("it has been saved")
  expect flattened(past.known) == flattened(saved_tree)
  expect journal.last_seq() == told and past.untold == saved[told..]
}

test "a journal belongs to one top, however that's spelled" {
  _ = run_and_kill([])
  file_details.make_symlink("t", "link")
  (top, is_same) = each<(Path, Bool)>(("./t/", true), ("link", true), ("t/a", false))
  var journal = Journal.open("s", top)
  if is_same {
    expect journal.load(top_identity) is not none
  } else {
    expect journal.load(top_identity) fails Refusal.other_top
  }
}
