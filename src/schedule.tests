fn polling(count: Int) -> Schedule {
  var schedule = Schedule()
  for id in 0..count { schedule.poll(FolderId(id)) }
  schedule
}

fn Schedule.run(edit self, now: MonotonicTime, scans: Int) -> List<Int> {
  var scanned = List<Int>()
  for _ in 0..scans { scanned.push(Int(@next(now) else break)) }
  scanned
}

test "a small round waits a second before it's repeated" {
  start = Clock.monotonic()
  var schedule = polling(2)
  expect schedule.run(start, 99) == [0, 1] and schedule.ready_at() == start + 1s
  expect schedule.run(start + 999ms, 99) == []
  expect schedule.run(start + 1s, 99) == [0, 1]
}

test "hurried folders get one scan in four, and all that a round doesn't need" {
  start = Clock.monotonic()
  var schedule = polling(8)
  expect schedule.run(start, 1) == [0]
  for id in [10, 11, 10, 12, 13, 14] { schedule.hurry(FolderId(id)) }
  schedule.stop_polling(FolderId(13))
  expect schedule.run(start, 99) == [1, 2, 10, 3, 4, 5, 11, 6, 7, 12, 14]
}

test "after a slow extra scan the round has three times as long, or until it's over" {
  start = Clock.monotonic()
  var schedule = polling(12)
  schedule.audit([FolderId(20), FolderId(21), FolderId(22)])
  expect schedule.run(start, 4) == [0, 1, 2, 22]
  schedule.note_scan(start, start + 1s)
  expect schedule.run(start + 3999ms, 5) == [3, 4, 5, 6, 7]
  expect schedule.run(start + 4s, 1) == [21]
  schedule.note_scan(start + 4s, start + 1h)
  expect schedule.run(start + 1h, 8) == [8, 9, 10, 11, 20, 0, 1, 2]
}

test "with nothing to poll there's nothing to wake for" {
  expect Schedule().ready_at() == MonotonicTime.distant_future()
}

test "audits come after hurried folders, and a forgotten folder has none" {
  var schedule = polling(4)
  schedule.audit([FolderId(20), FolderId(21)])
  schedule.hurry(FolderId(10))
  schedule.forget(FolderId(21))
  expect schedule.run(Clock.monotonic(), 99) == [0, 1, 2, 10, 3, 10, 20]
}

// Each item is the folders that are hurried before one scan.
test "no kind of scan waits for ever, whatever is hurried" (polled: u8, hurries: List<List<u8>>) {
  var schedule = polling(polled), scanned = List<Int>(), now = Clock.monotonic()
  schedule.hurry(FolderId(1000))
  schedule.audit([FolderId(2000), FolderId(2001)])
  schedule.plan_rescan(FolderId(3000), now)
  for count in 0..32 {
    for id in hurries.get(count % max(hurries.size, 1)) else [] { schedule.hurry(FolderId(id)) }
    now += 100ms
    scanned += schedule.run(now, 1)
  }

  expect [1000, 2000, 2001, 3000].all(id => scanned.has(id))
}

test "however many are on trial, the round, hurried folders and audits keep their shares" {
  now = Clock.monotonic()
  var schedule = polling(99)
  expect schedule.run(now, 1) == [0]
  for id in 100..200 { schedule.hurry(FolderId(id)) }
  for id in 200..300 { schedule.plan_rescan(FolderId(id), now) }
  schedule.audit(List.filled_by(100, at => FolderId(300 + at)))
  scanned = schedule.run(now, 64)
  expect [0, 1, 2, 3].map(kind => scanned.count(id => id / 100 == kind)) == [48, 9, 3, 4]
}

test "a trial's scan is woken for, unless its folder has got a watch or has gone" {
  now = Clock.monotonic()
  var schedule = polling(3)
  expect schedule.run(now, 99) == [0, 1, 2]
  for id in 0..3 { schedule.plan_rescan(FolderId(id), now + 500ms) }
  schedule.stop_polling(FolderId(0))
  schedule.forget(FolderId(1))
  expect schedule.ready_at() == now + 500ms and schedule.run(now + 500ms, 99) == [2]
}

test "pinned folders are hurried first, but the round and the other hurried folders keep a share" {
  now = Clock.monotonic()
  var schedule = polling(99)
  expect schedule.run(now, 1) == [0]
  for id in 100..200 { schedule.hurry(FolderId(id)) }
  for id in 200..206 { schedule.hurry(FolderId(id), is_pinned: true) }
  expect schedule.run(now, 36).filter(id => id >= 100)
    == [200, 201, 202, 100, 203, 204, 205, 101, 102]
}
