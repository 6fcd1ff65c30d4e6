// The polled folders that are on trial for a watch. Each is scanned out of turn for as long as it
// keeps changing, so that it earns points about as fast as it would if it were watched.
//
// If there aren't enough scans for all, the oldest trial that's due goes first. With even shares,
// none of a crowd would be seen often enough to win.
import sorted { SortedMap }
import ./tree { FolderId }

// Trials are numbered in the order that they began.
type Trial { number: Int, scan_at: MonotonicTime }

pub type Trials {
  by_folder: Map<FolderId, Trial> = Map(),
  waiting: SortedMap<(MonotonicTime, Int), FolderId> = SortedMap(),  // by time, and then number
  due: SortedMap<Int, FolderId> = SortedMap(),                       // by number
  last_number: Int = 0,
}

pub fn Trials.new() -> Trials { Trials {} }

pub fn Trials.has(self, id: FolderId) -> Bool { @by_folder.has(id) }

// Sets the time of a folder's next scan, and begins its trial if it has none.
pub fn Trials.plan(edit self, id: FolderId, scan_at: MonotonicTime) {
  if not @has(id) { @last_number += 1 }
  number = @by_folder.get(id)?.number else @last_number
  @remove(id)
  @by_folder[id] = Trial { number, scan_at }
  _ = @waiting.put((scan_at, number), id)
}

pub fn Trials.remove(edit self, id: FolderId) {
  trial = @by_folder.swap_remove(id) else return
  _ = @waiting.remove((trial.scan_at, trial.number))
  _ = @due.remove(trial.number)
}

pub fn Trials.ready_at(self) -> MonotonicTime {
  if not @due.is_empty() { return MonotonicTime.distant_past() }
  first = @waiting.first() else return MonotonicTime.distant_future()
  first.key.0
}

// Returns a folder to scan. It keeps its place, but isn't due again until that's planned.
pub fn Trials.take_due(edit self, now: MonotonicTime) -> FolderId? {
  while @waiting.first() is some(first) and first.key.0 <= now {
    _ = @due.put(first.key.1, first.value)
    _ = @waiting.pop_first()
  }

  @due.pop_first()?.value
}

test "the oldest trial that's due goes first, and one that has ended loses its place" {
  now = Clock.monotonic()
  (a, b, c) = (FolderId(1), FolderId(2), FolderId(3))
  var trials = Trials()
  for id in [a, b, c] { trials.plan(id, now + 1s) }
  expect trials.take_due(now) is none and trials.ready_at() == now + 1s
  expect trials.take_due(now + 1s) == a
  trials.plan(a, now + 2s)
  expect trials.ready_at() <= now + 1s and trials.take_due(now + 1s) == b
  expect trials.take_due(now + 2s) == a
  trials.remove(a)
  trials.plan(a, now)
  expect trials.take_due(now + 2s) == c
  trials.remove(a)
  expect trials.take_due(now + 1h) is none and trials.ready_at() == MonotonicTime.distant_future()
}
