// How long it has lately taken to look at a folder or a name, for the forecast of delays.

pub type DiskSpeed { time: Duration = 0s, count: Int = 0 }

pub fn DiskSpeed.new() -> DiskSpeed { DiskSpeed {} }

// The looks so far count for half, once they add up to this much.
const memory = 200ms

// Notes a look at one folder and this many names in it.
pub fn DiskSpeed.note(edit self, time: Duration, names: Size) {
  if @time > memory { (@time, @count) = (@time / 2, @count / 2) }
  @time += time
  @count += 1 + names
}

pub fn DiskSpeed.time_for(self, count: Int) -> Duration { @time * count / max(@count, 1) }

pub fn DiskSpeed.count_within(self, time: Duration) -> Int { time * @count / max(@time, 1us) }

test "the forecast follows a disk that slows down" {
  var speed = DiskSpeed()
  expect speed.time_for(1000) == 0s
  for _ in 0..1000 { speed.note(100us, 9) }
  expect speed.time_for(1000) == 10ms
  for _ in 0..200 { speed.note(10ms, 9) }
  expect 990ms <= speed.time_for(1000) <= 1010ms
}
