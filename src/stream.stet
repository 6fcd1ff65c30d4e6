// The one stream that the program writes: a line of JSON for each thing that it has to tell.
import io
import json { Json }
import tasks
import ./areas { Area }
import ./tree { Change }

pub type Line =
  | ready(Inventory)
  | created(Entry)
  | modified(Entry)
  | removed(Entry)
  | unreadable(Problem)
  | delays(Delays)

pub data Inventory { folders: Int, entries: Int }
pub data Entry { path: Text, kind: Text }
pub data Problem { path: Text, reason: Text }
pub data Delays { round: Int, watches: Int, areas: List<Area> }

pub Line is Json { tag = :member("event") }

pub fn Line.of(change: Change) -> Line {
  entry = Entry { path: change.path, kind: change.kind.name }
  match change.action {
    :created => :created(entry)
    :modified => :modified(entry)
    :removed => :removed(entry)
  }
}

// Lines are held for a moment before they're written. A file's times only advance in ticks, so a
// second write just after a look can leave its metadata the same, and would never be noticed. Once
// the tick is over, the line that's written stands for that write too.
pub type Stream { hold: Duration, held: Deque<Held> = Deque() }

type Held { until: MonotonicTime, text: Text }

pub fn Stream.new(hold: Duration) -> Stream { Stream { hold } }

pub fn Stream.add(edit self, line: Line) {
  @held.push_back(Held { until: Clock.monotonic() + @hold, text: json.encode(line) })
}

pub fn Stream.ready_at(self) -> MonotonicTime {
  @held.first()?.until else MonotonicTime.distant_future()
}

// Writes the lines that have been held long enough. It waits for a slow reader, and a request to
// stop doesn't cut a line short.
pub fn Stream.write_ready(edit self) {
  now = Clock.monotonic()
  var output = ""
  while @ready_at() <= now and @held.pop_front() is some(line) {
    output.add(line.text)
    output.push('\n')
  }

  if not output.is_empty() { tasks.uncanceled(forever, () => io.write_stdout(output)) }
}

// Writes all that's left, even after a request to stop.
pub fn Stream.finish(edit self) {
  if not @held.is_empty() { _ = tasks.uncanceled(forever, () => tasks.sleep(@hold)) }
  @write_ready()
}
