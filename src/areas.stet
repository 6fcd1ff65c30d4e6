// Sums folders up by area, for the report of delays. An area is a folder at the chosen depth with
// all that's below it. A folder above that depth is an area of its own.

pub type Coverage =
  | watched(Duration)  // with the longest that a change there may go unreported
  | polled(Duration)
  | unreadable

pub data Area {
  area: Text,
  worst_delay_ms: Int = 0,  // leaves out unreadable folders, whose delay has no limit
  watched: Int = 0,
  polled: Int = 0,
  unreadable: Int = 0,
}

pub type Areas { depth: Size, by_name: Map<Text, Area> = Map() }

pub fn Areas.new(depth: Size) -> Areas { Areas { depth } }

fn area_of(path: Str, depth: Size) -> Str {
  if path.is_empty() or depth == 0 { return "." }
  var slashes = 0
  for at, byte in path.bytes {
    if byte == '/' { slashes += 1 }
    if slashes == depth { return path[..at] }
  }

  path
}

pub fn Areas.add(edit self, path: Str, coverage: Coverage) {
  name = area_of(path, @depth)
  edit area = @by_name.get_or_insert_by(name, () => Area { area: name })
  match coverage {
    :watched(_) => area.watched += 1
    :polled(_) => area.polled += 1
    :unreadable => area.unreadable += 1
  }

  if coverage is :watched(delay) | :polled(delay) {
    area.worst_delay_ms = max(area.worst_delay_ms, delay.micros().ceil_div(1000))
  }
}

// The worst delay so far of the areas above this path's, apart from the top's. Each of those is one
// folder, which has to have been added.
pub fn Areas.worst_above(self, path: Str) -> Duration {
  name = area_of(path, @depth)
  var worst = 0
  for at, byte in name.bytes {
    if byte == '/' { worst = max(worst, @by_name[name[..at]].worst_delay_ms) }
  }

  Duration.from_ms(worst)
}

pub fn Areas.sorted(self) -> List<Area> { @by_name.values().sorted_by(area => area.area[..]) }

expect ["", "a", "a/b/c"].map(path => area_of(path, 0)) == [".", ".", "."]
expect ["", "a", "a/b/c"].map(path => area_of(path, 1)) == [".", "a", "a"]
expect ["", "a", "a/b/c"].map(path => area_of(path, 2)) == [".", "a", "a/b"]

test "an area's delay is that of its slowest folder, rounded up" {
  var areas = Areas(1)
  areas.add("b/x", :polled(1500us))
  areas.add("b", :watched(1ms))
  areas.add("a", :unreadable)
  expect areas.sorted() == [
    Area { area: "a", unreadable: 1 },
    Area { area: "b", worst_delay_ms: 2, watched: 1, polled: 1 },
  ]
}

test "the areas above a path are the folders on its way down, without the top" {
  var areas = Areas(3)
  for (path, delay) in [("", 9s), ("a", 2s), ("a/b", 1s), ("a/b/c", 8s), ("z", 7s)] {
    areas.add(path, :polled(delay))
  }

  expect ["", "a", "a/b", "a/b/c/d"].map(path => areas.worst_above(path)) == [0s, 0s, 2s, 2s]
}
