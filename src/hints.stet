// Names that the kernel has mentioned, waiting to be looked at. They wait a moment, so that the
// many events of one save cost one look and give one line.
import ./disk { are_distinct }
import ./tree { FolderId }

pub type Hints {
  wait: Duration,
  names: Map<FolderId, Set<Text>> = Map(),
  queue: Deque<(MonotonicTime, FolderId)> = Deque(),  // each key of `names`, and when it's ready
}

pub fn Hints.new(wait: Duration) -> Hints { Hints { wait } }

// A later hint doesn't put the look off, so a file that's always being written is still reported.
pub fn Hints.add(edit self, id: FolderId, name: Str, now: MonotonicTime) {
  if not @names.has(id) { @queue.push_back((now + @wait, id)) }
  @names.get_or_insert(id, Set()).add(name)
}

pub fn Hints.ready_at(self) -> MonotonicTime {
  if @queue.first() is some((time, _)) { time } else { MonotonicTime.distant_future() }
}

pub fn Hints.take_ready(edit self, now: MonotonicTime) -> (FolderId, List<Text>)? {
  claim if result is some((_, names)) { are_distinct(names) }

  if now < @ready_at() { return none }
  (_, id) = try @queue.pop_front()
  names = @names.swap_remove(id) else panic("a queued folder has names")
  (id, names.into_list())
}

test "a folder's hints are ready together, counting from the first" {
  start = Clock.monotonic()
  var hints = Hints(20ms)
  hints.add(tree.top, "a", start)
  for name in ["b", "a"] { hints.add(tree.top, name, start + 19ms) }
  expect hints.take_ready(start + 19ms) is none
  expect hints.take_ready(start + 20ms) is some((_, names)) and names == ["a", "b"]
  expect hints.take_ready(start + 1h) is none
}
