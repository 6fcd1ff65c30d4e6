// Names that the kernel has mentioned, waiting to be looked at. They wait a moment, so that the
// many events of one save cost one look and give one line.
import ./disk { are_distinct }
import ./tree { FolderId }

// None of the changes behind a folder's hints was made before `since`.
type Waiting { id: FolderId, since: MonotonicTime, ready_at: MonotonicTime }

pub type Hints {
  wait: Duration,
  names: Map<FolderId, Set<Text>> = Map(),
  queue: Deque<Waiting> = Deque(),
  taken_since: MonotonicTime? = none,  // of the hints that are being followed now
}
  // Every folder that has hints is in the queue.
  claim every id, _ in @names { @queue.items().any(waiting => waiting.id == id) }

pub spec fn Hints.has(self, id: FolderId, name: Str) -> Bool {
  @names.get(id) is some(names) and names.has(name)
}

pub spec fn Hints.includes(self, earlier: Hints) -> Bool {
  every id, names in earlier.names {
    every name in names { @has(id, name) }
  }
}

pub fn Hints.new(wait: Duration) -> Hints { Hints { wait } }

// A later hint doesn't put the look off, so a file that's always being written is still reported.
pub fn Hints.add(edit self, id: FolderId, name: Str, since: MonotonicTime, now: MonotonicTime) {
  claim @has(id, name) and @includes(old self)

  if not @names.has(id) {
    @queue.push_back(Waiting { id, since, ready_at: now + @wait })
  }

  @names.get_or_insert(id, Set()).add(name)
}

pub fn Hints.ready_at(self) -> MonotonicTime {
  @queue.first()?.ready_at else MonotonicTime.distant_future()
}

// The earliest that a change may have been made, of those that are waiting or being followed.
pub fn Hints.since(self) -> MonotonicTime {
  @taken_since else @queue.first()?.since else MonotonicTime.distant_future()
}

// How many folders and names there are to look at.
pub fn Hints.size(self) -> Int {
  var total = @names.size
  for _, names in @names { total += names.size }
  total
}

// Takes up to `most` names in one folder. If it has more, it stays at the front of the queue.
pub fn Hints.take_ready(edit self, now: MonotonicTime, most: Int) -> (FolderId, List<Text>)? {
  claim if result is some((_, names)) { are_distinct(names) }

  // A hint leaves only by being returned.
  claim every id, names in (old self).names {
    every name in names {
      @has(id, name) or (result is some((taken, given)) and taken == id and given.has(name))
    }
  }

  if now < @ready_at() { return none }
  Waiting { id, since, .. } = try @queue.first()
  @taken_since = since
  if @names[id].size > most { return (id, split_off(edit @names[id], most).into_list()) }
  _ = @queue.pop_front()
  names = @names.swap_remove(id) else panic("a queued folder has names")
  (id, names.into_list())
}

fn split_off(edit names: Set<Text>, count: Int) -> Set<Text> {
  claim every name in old names { names.has(name) or result.has(name) }

  var taken = Set<Text>()
  for _ in 0..count {
    name: Text = names.key_at(names.size - 1)
    names.swap_remove(name)
    taken.add(name)
  }

  taken
}

// Says that the hints that were taken have been followed.
pub fn Hints.mark_followed(edit self) { @taken_since = none }

test "a folder's hints are ready together, counting from the first" {
  start = Clock.monotonic()
  var hints = Hints(20ms)
  hints.add(tree.top, "a", start - 1s, start)
  for name in ["b", "a"] { hints.add(tree.top, name, start, start + 19ms) }
  expect hints.since() == start - 1s and hints.size() == 3
  expect hints.take_ready(start + 19ms, 9) is none
  expect hints.take_ready(start + 20ms, 9) is some((_, names)) and names == ["a", "b"]
  expect hints.take_ready(start + 1h, 9) is none and hints.since() == start - 1s
  hints.mark_followed()
  expect hints.since() == MonotonicTime.distant_future()
}

test "a folder's hints can be taken a few at a time" {
  now = Clock.monotonic()
  var hints = Hints(0s)
  for name in ["a", "b", "c"] { hints.add(tree.top, name, now, now) }
  expect hints.take_ready(now, 2) is some((_, first)) and first == ["c", "b"]
  expect hints.take_ready(now, 2) is some((_, rest)) and rest == ["a"]
  expect hints.take_ready(now, 2) is none
}
