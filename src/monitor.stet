// The event loop, which owns all the state. It takes an inventory, and then keeps it up to date.
import tasks
import ./disk { Findings, Look }
import ./pacer { Pacer, PerSecond }
import ./schedule { Schedule }
import ./stream { Inventory, Line, Problem, Stream }
import ./tree { FolderId, Outcome, Sighting, Tree }

pub data Settings { polls: PerSecond, settle: Duration }

// The top folder was removed, moved or replaced.
pub data TopIsGone {}

// Scans are made in batches, about this far apart and for no longer than this.
const scan_slice = 10ms

// Even when there's work to do, the loop waits this long, so that it hears about the outside world.
const shortest_wait = 100us

type Status { is_unreadable: Bool = false }

pub type Monitor {
  top: Path,
  tree: Tree,
  statuses: Map<FolderId, Status> = Map(),  // has the same keys as the tree
  schedule: Schedule = Schedule(),
  pacer: Pacer,
  stream: Stream,
  next_slice_at: MonotonicTime,
}

// Takes the inventory that later changes are measured against.
pub fn Monitor.start(top: Path, settings: Settings) -> Monitor {
  now = Clock.monotonic()
  var monitor = Monitor {
    top,
    tree: Tree(disk.identify(top)),
    pacer: Pacer(settings.polls, now),
    stream: Stream(settings.settle),
    next_slice_at: now,
  }

  monitor.take_inventory()
  monitor
}

fn Monitor.take_inventory(edit self) {
  var waiting: List<FolderId> = [tree.top], entry_count = 0
  var problems = List<(FolderId, Findings)>()
  while waiting.pop() is some(id) {
    @statuses[id] = Status {}
    @schedule.poll(id)

    // A folder that has just gone is dealt with at its turn.
    :found(findings) = disk.scan(@top, @tree.folders[id]) else continue
    outcome = @tree.observe(id, findings.sightings)
    entry_count += outcome.changes.size
    waiting.extend(outcome.added)
    if findings.problem is not none { problems.push((id, findings)) }
  }

  @stream.add(:ready(Inventory { folders: @tree.folders.size, entries: entry_count }))
  for (id, findings) in problems { @note_problem(id, findings) }
}

// Reports changes until the task is canceled.
pub fn Monitor.run(edit self) {
  while not tasks.is_canceled() {
    @step() catch TopIsGone(gone) {
      @stream.finish()
      fail gone
    }
  }

  @stream.finish()
}

fn Monitor.step(edit self) {
  @scan_some()
  @stream.write_ready()
  _ = tasks.sleep(max(@wake_at() - Clock.monotonic(), shortest_wait))
}

fn Monitor.wake_at(self) -> MonotonicTime {
  next_scan_at = max(@next_slice_at, max(@pacer.ready_at(), @schedule.ready_at()))
  min(next_scan_at, @stream.ready_at())
}

fn Monitor.scan_some(edit self) {
  @next_slice_at = Clock.monotonic() + scan_slice
  loop {
    now = Clock.monotonic()
    if now >= @next_slice_at or not @pacer.is_ready(now) { return }
    id = @schedule.next(now) else return
    @pacer.spend(now)
    @scan(id)
  }
}

fn Monitor.scan(edit self, id: FolderId) {
  look = disk.scan(@top, @tree.folders[id])
  if look is :found(Findings { problem: none, .. }) { @statuses[id].is_unreadable = false }
  @absorb(id, look)
}

fn Monitor.absorb(edit self, id: FolderId, look: Look) {
  match look {
    :found(findings) => @record(id, findings)
    :gone => @trace_loss(id)
  }
}

// A folder is no longer at its path. The change to report is in the nearest folder above it that
// is.
fn Monitor.trace_loss(edit self, id: FolderId) {
  var lost = id
  while @tree.folders[lost].parent is some(parent) {
    name: Text = @tree.folders[lost].name()
    if disk.check(@top, @tree.folders[parent], [name]) is :found(findings) {
      return @record(parent, findings)
    }

    lost = parent
  }

  names = @tree.folders[tree.top].entries.stamps.keys()
  @record(tree.top, Findings { sightings: names.map(name => Sighting { name, stamp: none }) })
  fail TopIsGone {}
}

// Every change that's reported passes through here.
fn Monitor.record(edit self, id: FolderId, findings: Findings) {
  Outcome { changes, added, dropped } = @tree.observe(id, findings.sightings)
  for change in changes { @stream.add(Line.of(change)) }
  for folder in dropped {
    @statuses.swap_remove(folder)
    @schedule.stop_polling(folder)
  }

  for folder in added {
    @statuses[folder] = Status {}
    @schedule.hurry(folder)
  }

  @note_problem(id, findings)
}

// A folder that can't be read is reported once, and not again until a scan of it has succeeded.
fn Monitor.note_problem(edit self, id: FolderId, findings: Findings) {
  problem = findings.problem else return
  if replace(edit @statuses[id].is_unreadable, true) { return }
  @stream.add(:unreadable(Problem { path: @tree.folders[id].shown_path(), reason: "{problem}" }))
}
