// The polled folders that have an extra scan planned for a set time. The monitor plans one for two
// reasons, and they share this queue:
// - A folder is on trial for a watch. It's scanned for as long as it keeps changing, so that it
//   earns points about as fast as it would if it were watched.
// - The kernel's answer about a folder's watch is in doubt, and it's asked again at each scan.
//
// If there aren't enough scans for all, the one that joined first goes first. With even shares,
// none of a crowd on trial would be seen often enough to win.
import sorted { SortedMap }
import ./tree { FolderId }

// Folders are numbered in the order that they joined.
type Rescan { number: Int, scan_at: MonotonicTime }

pub type Rescans {
  by_folder: Map<FolderId, Rescan> = Map(),
  waiting: SortedMap<(MonotonicTime, Int), FolderId> = SortedMap(),  // by time, and then number
  due: SortedMap<Int, FolderId> = SortedMap(),                       // by number
  last_number: Int = 0,
}

pub fn Rescans.new() -> Rescans { Rescans {} }

pub fn Rescans.has(self, id: FolderId) -> Bool { @by_folder.has(id) }

// Sets the time of a folder's next scan, and keeps its place if it has one.
pub fn Rescans.plan(edit self, id: FolderId, scan_at: MonotonicTime) {
  if not @has(id) { @last_number += 1 }
  number = @by_folder.get(id)?.number else @last_number
  @remove(id)
  @by_folder[id] = Rescan { number, scan_at }
  _ = @waiting.put((scan_at, number), id)
}

pub fn Rescans.remove(edit self, id: FolderId) {
  rescan = @by_folder.swap_remove(id) else return
  _ = @waiting.remove((rescan.scan_at, rescan.number))
  _ = @due.remove(rescan.number)
}

pub fn Rescans.ready_at(self) -> MonotonicTime {
  if not @due.is_empty() { return MonotonicTime.distant_past() }
  first = @waiting.first() else return MonotonicTime.distant_future()
  first.key.0
}

// Returns a folder to scan. It keeps its place, but isn't due again until that's planned.
pub fn Rescans.take_due(edit self, now: MonotonicTime) -> FolderId? {
  while @waiting.first() is some(first) and first.key.0 <= now {
    _ = @due.put(first.key.1, first.value)
    _ = @waiting.pop_first()
  }

  @due.pop_first()?.value
}

test "the oldest that's due goes first, and one that has left loses its place" {
  now = Clock.monotonic()
  (a, b, c) = (FolderId(1), FolderId(2), FolderId(3))
  var rescans = Rescans()
  for id in [a, b, c] { rescans.plan(id, now + 1s) }
  expect rescans.take_due(now) is none and rescans.ready_at() == now + 1s
  expect rescans.take_due(now + 1s) == a
  rescans.plan(a, now + 2s)
  expect rescans.ready_at() <= now + 1s and rescans.take_due(now + 1s) == b
  expect rescans.take_due(now + 2s) == a
  rescans.remove(a)
  rescans.plan(a, now)
  expect rescans.take_due(now + 2s) == c
  rescans.remove(a)
  expect rescans.take_due(now + 1h) is none and rescans.ready_at() == MonotonicTime.distant_future()
}
