// Sums folders up by area, for the report of delays. An area is a folder at the chosen depth with
// all that's below it. A folder above that depth is an area of its own.

pub type Coverage =
  | watched(Duration)  // with the longest that a change there may go unreported
  | polled(Duration)
  | unreadable

pub data Area {
  area: Text,
  worst_delay_ms: Int = 0,  // leaves out unreadable folders, whose delay has no limit
  watched: Int = 0,
  polled: Int = 0,
  unreadable: Int = 0,
}

pub type Areas { depth: Size, by_name: Map<Text, Area> = Map() }

pub fn Areas.new(depth: Size) -> Areas { Areas { depth } }

fn area_of(path: Str, depth: Size) -> Str {
  if path.is_empty() or depth == 0 { return "." }
  var slashes = 0
  for at, byte in path.bytes {
    if byte == '/' { slashes += 1 }
    if slashes == depth { return path[..at] }
  }

  path
}

pub fn Areas.add(edit self, path: Str, coverage: Coverage) {
  name = area_of(path, @depth)
  edit area = @by_name.get_or_insert_by(name, () => Area { area: name })
  match coverage {
    :watched(_) => area.watched += 1
    :polled(_) => area.polled += 1
    :unreadable => area.unreadable += 1
  }

  if coverage is :watched(delay) | :polled(delay) { area.raise(delay) }
}

// Makes the delay of this path's area at least that long.
pub fn Areas.raise(edit self, path: Str, delay: Duration) {
  @by_name[area_of(path, @depth)].raise(delay)
}

fn Area.raise(edit self, delay: Duration) {
  @worst_delay_ms = max(@worst_delay_ms, delay.micros().ceil_div(1000))
}

// Gives each area that has a watch at least the delay of each area between it and the top.
pub fn Areas.raise_watched_to_areas_above(edit self) {
  for index in 0..@by_name.size {
    area = @by_name.value_at(index)
    if area.watched == 0 { continue }
    var worst = area.worst_delay_ms
    for at, byte in area.area.bytes {
      if byte == '/' { worst = max(worst, @by_name[area.area[..at]].worst_delay_ms) }
    }

    @by_name.value_at(index).worst_delay_ms = worst
  }
}

pub fn Areas.sorted(self) -> List<Area> { @by_name.values().sorted_by(area => area.area[..]) }

expect ["", "a", "a/b/c"].map(path => area_of(path, 0)) == [".", ".", "."]
expect ["", "a", "a/b/c"].map(path => area_of(path, 1)) == [".", "a", "a"]
expect ["", "a", "a/b/c"].map(path => area_of(path, 2)) == [".", "a", "a/b"]

test "an area's delay is that of its slowest folder, rounded up" {
  var areas = Areas(1)
  areas.add("b/x", :polled(1500us))
  areas.add("b", :watched(1ms))
  areas.add("a", :unreadable)
  expect areas.sorted() == [
    Area { area: "a", unreadable: 1 },
    Area { area: "b", worst_delay_ms: 2, watched: 1, polled: 1 },
  ]
}

test "only an area with a watch is raised to the areas above it, and never to the top's" {
  var areas = Areas(3)
  for path in ["a/b/watched", "z"] { areas.add(path, :watched(1ms)) }
  for (path, delay) in [("", 9ms), ("a", 5ms), ("a/b", 3ms), ("a/b/polled", 2ms)] {
    areas.add(path, :polled(delay))
  }

  areas.raise_watched_to_areas_above()
  expect areas.sorted().map(area => "{area.area} {area.worst_delay_ms}")
    == [". 9", "a 5", "a/b 3", "a/b/polled 2", "a/b/watched 5", "z 1"]
}
