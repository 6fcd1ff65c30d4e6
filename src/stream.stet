// The one stream that the program writes: a line of JSON for each thing that it has to tell.
import io
import json { Json }
import tasks
import ./areas { Area }
import ./journal { Journal }
import ./tree { Change, Tree }

pub type Line =
  | ready(Inventory)
  | created(Entry)
  | modified(Entry)
  | removed(Entry)
  | unreadable(Problem)
  | caught_up(Progress)
  | delays(Delays)

// The optional fields are there only with `--state`.
pub data Inventory { folders: Int, entries: Int, resumed: Bool? = none }
pub data Entry { path: Text, kind: Text, seq: Int? = none }
pub data Progress { seq: Int }
pub data Problem { path: Text, reason: Text }
pub data Delays { round: Int, watches: Int, areas: List<Area> }

pub Line is Json { tag = :member("event") }

pub spec fn Line.tells(self, change: Change) -> Bool {
  match (self, change.action) {
    (:created(entry), :created) | (:modified(entry), :modified) | (:removed(entry), :removed) => {
      entry.path == change.path and entry.kind == change.stamp.kind.name
    }
    else => false
  }
}

pub fn Line.seq(self) -> Int? {
  if self is :created(entry) | :modified(entry) | :removed(entry) { entry.seq } else { none }
}

pub fn Line.of(change: Change, seq: Int? = none) -> Line {
  claim result.tells(change) and result.seq() == seq

  entry = Entry { path: change.path, kind: change.stamp.kind.name, seq }
  match change.action {
    :created => :created(entry)
    :modified => :modified(entry)
    :removed => :removed(entry)
  }
}

// Lines are held for a moment before they're written. A file's times only advance in ticks, so a
// second write just after a look can leave its metadata the same, and would never be noticed. Once
// the tick is over, the line that's written stands for that write too.
pub type Stream { hold: Duration, journal: Journal?, held: Deque<Held> = Deque() }

type Held { until: MonotonicTime, text: Text, seq: Int?, line: ProofOnly<Line> }
  claim json.spells(@text, @line) and @seq == @line.seq()

// Lines are written about this many bytes at a time, which is all that a kill can leave in doubt.
const batch_size = 65_536

pub fn Stream.new(hold: Duration, take journal: Journal? = none) -> Stream {
  Stream { hold, journal }
}

// The lines that have been added and not yet written.
pub spec fn Stream.waiting(self) -> [Line] { @held.items().map(held => held.line) }

spec fn as_output(lines: [Held]) -> [u8] { lines.flat_map(held => held.text.bytes + ['\n']) }

pub fn Stream.add(edit self, line: Line) {
  claim @waiting() == (old self).waiting() + [line]

  var until = Clock.monotonic() + @hold
  if @journal is some(journal) { until = max(until, journal.speed.next_save_at) }
  @held.push_back(Held { until, text: json.encode(line), seq: line.seq(), line: proof_only(line) })
}

// Whether it has gained a line for each of these changes, in order, and no other line of a change.
pub spec fn Stream.has_gained(self, before: [Line], changes: [Change]) -> Bool {
  lines = @waiting()
  end = before.size + changes.size
  before.is_prefix_of(lines)
    and end <= lines.size
    and every at, change in changes { lines[before.size + at].tells(change) }
    and every line in lines[end..] { line is :unreadable(_) }
}

spec fn Stream.seq_after(self, count: Int) -> Int? {
  if @journal is some(journal) { journal.numbers_given() + count } else { none }
}

spec fn Stream.has_numbered(self, before: Stream, count: Int) -> Bool {
  first = before.waiting().size
  @seq_after(0) == before.seq_after(count)
    and @waiting().size == first + count
    and every at in 0..count { @waiting()[first + at].seq() == before.seq_after(at + 1) }
}

pub fn Stream.add_changes(edit self, changes: [Change]) {
  claim @has_gained((old self).waiting(), changes)

  // The numbers rise by one from the last that was given, and there are none without a journal.
  claim @has_numbered(old self, changes.size)

  for at, change in changes {
    // Each change so far has one line.
    invariant @waiting().size == (old self).waiting().size + at
      and @has_gained((old self).waiting(), changes[..at])

    // Each change so far has taken one number.
    invariant @has_numbered(old self, at)

    seq: Int? = if edit @journal is some(journal) { journal.add(change) } else { none }
    @add(Line.of(change, seq))
  }
}

// Ends the lines of the first inventory, and saves the tree that they lead to.
pub fn Stream.catch_up(edit self, known: Tree) {
  edit journal = @journal else return
  journal.rewrite(known)
  seq = journal.last_seq()
  @add(:caught_up(Progress { seq }))
}

// Drops told changes from the journal, once there are enough of them.
pub fn Stream.trim_journal(edit self, known: Tree) {
  edit journal = @journal else return
  if journal.needs_rewrite() { tasks.uncanceled(forever, () => journal.rewrite(known)) }
}

// How long a wait may become, with the time spent on saving.
pub fn Stream.with_saving(self, wait: Duration) -> Duration {
  if @journal is some(journal) { wait + journal.speed.time_added(wait, @hold) } else { wait }
}

pub fn Stream.ready_at(self) -> MonotonicTime {
  @held.first()?.until else MonotonicTime.distant_future()
}

// Writes the lines that have been held long enough.
pub fn Stream.write_ready(edit self) { @write_until(Clock.monotonic()) }

// Writes all that's left, even after a request to stop.
pub fn Stream.finish(edit self) {
  claim if succeeds {
    @waiting().is_empty() and io.printed() == as_output((old @held).items())
  }

  if not @held.is_empty() { _ = tasks.uncanceled(forever, () => tasks.sleep(@hold)) }
  @write_until(MonotonicTime.distant_future())
}

// It waits for a slow reader, and a request to stop doesn't cut a line short.
fn Stream.write_until(edit self, time: MonotonicTime) {
  spec lines = (old @held).items()

  // The lines that leave the stream are just those that are written, each once and in order.
  claim lines == @gone_from(lines) + @held.items()
  claim if succeeds { io.printed() == as_output(@gone_from(lines)) }

  claim never uses Stdout except [Stream.write_batch]
  claim before Stream.write_batch(_, output, seq) {
    last Stream.take_batch returned batch and output == batch.0 and seq == batch.1
  }

  // No line is written early, and the first that's left isn't due yet.
  claim every held in @gone_from(lines) { held.until <= time }
  claim if succeeds { @held.is_empty() or @ready_at() > time }

  while not @held.is_empty() and @ready_at() <= time {
    invariant lines == @gone_from(lines) + @held.items()
    invariant io.printed() == as_output(@gone_from(lines))
    invariant every done in @gone_from(lines) { done.until <= time }

    (output, last_seq) = @take_batch(time)
    tasks.uncanceled(forever, () => @write_batch(output, last_seq))
  }
}

// Returns the text of some lines that are due, and the highest number among them.
fn Stream.take_batch(edit self, time: MonotonicTime) -> (Text, Int?) {
  spec lines = (old @held).items()

  claim lines == @gone_from(lines) + @held.items()
  claim result.0.bytes == as_output(@gone_from(lines))
  claim every held in @gone_from(lines) { held.until <= time }
  claim is_highest(result.1, @gone_from(lines))

  var output = "", last_seq: Int? = none
  while output.size < batch_size and @ready_at() <= time and @held.pop_front() is some(held) {
    invariant lines == @gone_from(lines) + @held.items()
    invariant output.bytes == as_output(@gone_from(lines))
    invariant every done in @gone_from(lines) { done.until <= time }
    invariant is_highest(last_seq, @gone_from(lines))

    output.add(held.text)
    output.push('\n')
    if held.seq is some(seq) { last_seq = max(seq, last_seq else seq) }
  }

  (output, last_seq)
}

fn Stream.write_batch(edit self, output: Str, last_seq: Int?) {
  // No numbered line is written until it's saved, or marked as told until it's written.
  claim before io.write_stdout(_) {
    if last_seq is some(seq) { Journal.save_through(_, seq) returned _ }
  }

  claim before Journal.mark_told(_, seq) { seq == last_seq and io.write_stdout returned _ }
  claim if succeeds and last_seq is some(seq) { Journal.mark_told(_, seq) returned _ }

  seq = last_seq else return io.write_stdout(output)
  edit journal = @journal else panic("only a journal gives numbers")
  journal.save_through(seq)
  io.write_stdout(output)
  journal.mark_told(seq)
}

spec fn is_highest(seq: Int?, lines: [Held]) -> Bool {
  match seq {
    none => every held in lines { held.seq is none }
    some(highest) => (any held in lines { held.seq == highest })
      and every held in lines { (held.seq else highest) <= highest }
  }
}

spec fn Stream.gone_from(self, earlier: [Held]) -> [Held] {
  earlier[..max(earlier.size - @held.size, 0)]
}
