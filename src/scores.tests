const a = FolderId(1)
const b = FolderId(2)
const c = FolderId(3)

fn never_changed() -> Scores {
  var scores = Scores(1m)
  for id in [a, b, c] { scores.add(id, MonotonicTime.distant_past()) }
  scores
}

test "a score is the sum of its points, each halved for every half-life" (gaps: List<u8>) {
  var scores = never_changed(), now = Clock.monotonic(), times = List<MonotonicTime>()
  for gap in gaps {
    now += 1s * (Int(gap) + 1)
    scores.note_change(a, now)
    times.push(now)
  }

  later = now + 90s
  expected = times.sum(time => 0.5.pow((later - time).float_seconds() / 60.0))
  expect (scores.by_folder[a].points(later, 1m) - expected).abs() <= expected * 0.0001
}

test "a burst of changes earns one point" {
  now = Clock.monotonic()
  var scores = never_changed()
  for i in 0..1000 { scores.note_change(a, now + 1ms * i) }
  expect scores.by_folder[a].points(now, 1m) == 1.0
}

test "the weakest watched folder gives way, and only to one with over twice its score" {
  start = Clock.monotonic()
  var scores = never_changed()
  expect scores.outscored_by(c) is none
  for id in [a, b] { scores.mark_watched(id) }
  expect scores.outscored_by(c) is none

  for second in 0..4 { scores.note_change(a, start + 1s * second) }
  scores.note_change(b, start)
  for second in 0..2 { scores.note_change(c, start + 1s * second) }
  expect scores.highest_first([c, b, a]) == [a, c, b]
  expect scores.outscored_by(c) == b
  scores.remove(b)
  expect scores.outscored_by(c) is none

  // By now, a's four points have decayed to a quarter of one.
  scores.note_change(c, start + 4m)
  expect scores.outscored_by(c) == a
}

// The times of the looks at c after it has changed once, in milliseconds since then.
fn Scores.looks_after_one_change(edit self, start: MonotonicTime) -> List<Int> {
  @note_change(c, start)
  var looks = List<Int>(), now = start
  while @next_look(c, now, spacing: 0s) is some(time) {
    now = time
    looks.push((now - start).ms())
  }

  looks
}

test "one change brings a few more looks, and the fewer the harder a watch is to win" {
  start = Clock.monotonic()
  var scores = never_changed()
  expect scores.looks_after_one_change(start) == []

  scores.mark_watched(a)
  scores.note_change(a, start)
  expect scores.looks_after_one_change(start) == [1000, 2000, 4000, 8000, 16_000, 32_000, 60_000]

  for second in 0..120 { scores.note_change(a, start + 1s * second) }
  expect scores.looks_after_one_change(start + 2m) == [1000]
}

// The folders a and b are pinned, and c isn't.
fn with_two_pinned() -> Scores {
  var scores = Scores(1m)
  for id in [a, b, c] {
    scores.add(id, MonotonicTime.distant_past(), is_pinned: id != c)
  }

  scores
}

test "an idle pinned folder outranks a busy one that isn't, which gets no trial against it" {
  start = Clock.monotonic()
  var scores = with_two_pinned()
  for second in 0..99 { scores.note_change(c, start + 1s * second) }
  expect scores.highest_first([a, c]) == [a, c]
  for id in [a, c] { scores.mark_watched(id) }
  expect scores.outscored_by(b) == c
  scores.mark_unwatched(c)
  expect scores.outscored_by(c) is none and scores.looks_after_one_change(start + 2m) == []
}

test "pinned folders compete with each other by their scores" {
  now = Clock.monotonic()
  var scores = with_two_pinned()
  scores.mark_watched(a)
  expect scores.outscored_by(b) is none
  scores.note_change(b, now)
  expect scores.outscored_by(b) == a and scores.next_look(b, now, spacing: 0s) == now + 1s
}

test "a pinned folder that has been busy still needs over twice the other's score" {
  start = Clock.monotonic()
  var scores = with_two_pinned()
  scores.mark_watched(a)
  scores.mark_scanned(b)
  for second in 0..2 { scores.note_change(a, start + 1s * second) }
  for second in 0..4 {
    expect scores.displaced_by(b) is none
    scores.note_change(b, start + 1s * second)
  }

  expect scores.displaced_by(b) == a
}
