// What lasts from one run to the next: the tree as it has been reported, and the numbered changes.
//
// A change is saved before its line is written, and marked as told afterward. So however a run
// ends, the next one knows what each number stands for, and which lines may still be owed.
//
// The records are a Base, the folders as they were at the last rewrite, and then the changes in
// order. The folders already include the changes that were untold at that time. Applying those
// again does no harm, since each path ends up as its last change left it.
import bytes { Bytes }
import io
import ./entries { Identity, Stamp }
import ./save_speed { SaveSpeed }
import ./state_folder { Refusal, StateFolder }
import ./tree { Change, FolderId, Sighting, Tree }

// `top` is an absolute path, and `seq` is the number before that of the first change.
data Base { top: Text, seq: Size }

type Record = folder(Text, List<(Text, Stamp)>) | change(Change)

Base is Bytes { is_saved = true }
Record is Bytes { is_saved = true }

// What the earlier runs left. The tree includes the changes whose lines may not have been written.
pub data Past { known: Tree, untold: List<Change> }

pub type Journal {
  folder: StateFolder,
  top: Text,
  untold: Deque<Change> = Deque(),
  saved_seq: Int = 0,    // the number of the last change that's saved
  base_seq: Int = 0,     // the number of the last change that's no longer among the records
  entry_count: Int = 0,  // of the tree
  pub readonly speed: SaveSpeed = SaveSpeed(),
}

pub fn Journal.open(path: Path, top: Path) -> Journal {
  absolute = io.real_path(top)
  Journal { folder: StateFolder.open(path, top), top: absolute }
}

pub fn Journal.identity(self) -> Identity { @folder.identity() }

// The last number that has been given.
pub fn Journal.last_seq(self) -> Int { @folder.told() + @untold.size }

pub spec fn Journal.numbers_given(self) -> Int { @folder.told() + @untold.size }

// Each folder's stamps, by its path and then by name.
type Stamps = Map<Text, Map<Text, Stamp>>

// Returns none for a first run. Adding the untold changes again gives them their old numbers.
pub fn Journal.load(edit self, top_identity: Identity) -> Past? {
  claim if succeeds and result is none { StateFolder.load returned none }

  records = try @folder.load()
  var at = 0
  base = bytes.try_decode_at<Base>(records, edit at) else fail Refusal.damaged
  if base.top != @top { fail Refusal.other_top }

  var stamps = Stamps(), untold = List<Change>(), seq: Int = base.seq
  while at < records.size {
    record = bytes.try_decode_at<Record>(records, edit at) else fail Refusal.damaged
    match take record {
      :folder(path, named) => stamps[path] = Map.of_pairs(named)
      :change(change) => {
        apply(edit stamps, change)
        seq += 1
        if seq > @folder.told() { untold.push(change) }
      }
    }
  }

  if not base.seq <= @folder.told() <= seq { fail Refusal.damaged }
  Past { known: tree_of(stamps, top_identity), untold }
}

fn apply(edit stamps: Stamps, change: Change) {
  (folder, name) = match change.path.cut_last('/') {
    (above, some(last)) => (above, last)
    (only, none) => ("", only)
  }

  edit named = stamps.get_or_insert(folder, Map())
  if change.action is :removed { named.swap_remove(name) } else { named[name] = change.stamp }
}

fn tree_of(take stamps: Stamps, top_identity: Identity) -> Tree {
  var known = Tree(top_identity), waiting: List<FolderId> = [tree.top]
  while waiting.pop() is some(id) {
    named = stamps.swap_remove(known.folders[id].path) else continue
    sightings = named.keys().map(name => Sighting { name, stamp: named[name] })
    waiting.extend(known.observe(id, sightings).added)
  }

  known
}

// Gives the change the next number, and returns that.
pub fn Journal.add(edit self, change: Change) -> Int {
  claim result == @numbers_given() and result == (old self).numbers_given() + 1

  @untold.push_back(change)
  @entry_count += match change.action {
    :created => 1
    :modified => 0
    :removed => -1
  }

  @last_seq()
}

// A small tree isn't rewritten for every few changes.
const spare_changes = 200

// The records are kept in proportion to the tree, whether that grows, shrinks or only changes.
pub fn Journal.needs_rewrite(self) -> Bool {
  @folder.told() - @base_seq > @entry_count / 2 + spare_changes
}

// Saves the tree in place of all that has been told. It has to include just the changes so far.
pub fn Journal.rewrite(edit self, known: Tree) {
  began = Clock.monotonic()
  var records = bytes.encode(Base { top: @top, seq: @folder.told() })
  var entry_count = 0
  for _, folder in known.folders {
    entry_count += folder.entries.stamps.size
    named = folder.entries.stamps.map((name, stamp) => (copy name, stamp))
    bytes.encode_to(Record.folder(folder.path, named), edit records)
  }

  @encode_changes(@folder.told(), edit records)
  save_time = @folder.replace(records)
  (@base_seq, @saved_seq, @entry_count) = (@folder.told(), @last_seq(), entry_count)
  @speed.note_save(save_time, Clock.monotonic())
  @speed.note_rewrite(Clock.monotonic() - began)
}

// Makes sure that this change is saved. If it isn't, all are saved together, so that what's saved
// is always a tree that the program has had.
pub fn Journal.save_through(edit self, seq: Int) {
  claim if succeeds { seq <= old @saved_seq or StateFolder.append returned _ }
  claim @saved_seq == old @saved_seq or StateFolder.append returned _

  if seq <= @saved_seq { return }
  began = Clock.monotonic()
  var records = List<u8>()
  @encode_changes(@saved_seq, edit records)
  @folder.append(records)
  @saved_seq = @last_seq()
  @speed.note_save(Clock.monotonic() - began, Clock.monotonic())
}

fn Journal.encode_changes(self, after_seq: Int, edit records: List<u8>) {
  for at in after_seq - @folder.told()..@untold.size {
    bytes.encode_to(Record.change(@untold[at]), edit records)
  }
}

// Notes that the lines up to this one have been wholly written.
pub fn Journal.mark_told(edit self, seq: Int) {
  require @folder.told() <= seq <= @saved_seq

  count = seq - @folder.told()
  began = Clock.monotonic()
  @folder.mark_told(seq)
  @speed.note_mark(Clock.monotonic() - began)
  for _ in 0..count { _ = @untold.pop_front() }
}
