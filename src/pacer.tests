// Scans as often as the pacer lets it, waking every `step`, and returns how many scans it made.
fn scans_during(edit pacer: Pacer, start: MonotonicTime, length: Duration, step: Duration) -> Int {
  var count = 0
  for wake in 0..length / step {
    now = start + step * wake
    while pacer.is_ready(now) {
      pacer.spend(now)
      count += 1
    }
  }

  count
}

test "nearly all of the allowance can be used, even by a program that wakes every 10 ms" {
  allowance = each(1, 7, 1000, 20_000)
  start = Clock.monotonic()
  var pacer = Pacer(allowance, start)
  count = scans_during(edit pacer, start, 10s, 10ms)
  expect allowance * 97 / 10 <= count <= allowance * 10
}

test "a long pause isn't followed by a rush" {
  start = Clock.monotonic()
  var pacer = Pacer(1000, start)
  expect scans_during(edit pacer, start + 1h, 1ms, 1ms) == 20
}

test "it's ready at the time that it names, and no sooner" {
  start = Clock.monotonic()
  var pacer = Pacer(3, start)
  pacer.spend(start)
  expect pacer.ready_at() == start + pacer.interval()
  expect pacer.is_ready(pacer.ready_at()) and not pacer.is_ready(pacer.ready_at() - 1us)
}
