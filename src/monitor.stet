// The event loop, which owns all the state. Each of its jobs has a part in src/monitor/, with the
// tests of that subject beside it:
// - inventory: the first pass over the tree, and going on from the last run
// - events: hearing the kernel, and looking at the names that it mentions
// - scans: scanning folders, within the allowance
// - changes: turning what a look found into lines
// - watching: which folders have watches, and when one is relied on
// - pinning: what a pinned folder gets besides
// - forecast: the delays
part monitor/inventory, monitor/events, monitor/scans, monitor/changes
part monitor/watching, monitor/pinning, monitor/forecast

import tasks
import ./areas { Areas, Coverage }
import ./disk { Findings, LeftOut, Look }
import ./disk_speed { DiskSpeed }
import ./entries { Identity }
import ./hints { Hints }
import ./journal { Journal, Past }
import ./pacer { Pacer, PerSecond }
import ./schedule { Schedule, extra_spacing }
import ./scores { HalfLife, Scores }
import ./stream { Delays, Inventory, Line, Problem, Stream }
import ./tree { Change, Folder, FolderId, Outcome, Sighting, Tree }
import ./watches { Notice, Watches }

pub data Settings {
  watches: Size,
  polls: PerSecond,
  half_life: HalfLife,
  settle: Duration,
  report_every: Duration,
  area_depth: Size,
  skip: Set<Text> = Set(),  // names that are left out, at any depth
  pins: Set<Text> = Set(),  // the paths of the folders that are pinned, with all below them
  state: Path? = none,      // where to remember what has been told
}

// The top folder was removed, moved or replaced.
pub data TopIsGone {}

// Scans are made in batches, about this far apart and for no longer than this.
const scan_slice = 10ms

// Hints are followed up for no longer than this at a time, so that they can't crowd out the scans.
// Pinned folders are given their watches in what's left of it.
const hint_slice = 5ms

// An event has no time on it, so it's only known to be later than the end of the last wait. This
// keeps that from being long ago.
const longest_wait = 100ms

type Status {
  // Every change in the folder before this time has been noticed. While its watch is relied on,
  // this isn't kept up to date (see `Monitor.known_until`).
  known_until: MonotonicTime,
  scan_time: Duration = 0s,  // how long its last scan took
  is_unreadable: Bool = false,
  last_hints: List<Text> = [],  // the names that were last looked at, since its last scan
  doubt: Doubt? = none,         // while the kernel's last answer about its watch is in doubt
}

pub type Monitor {
  top: Path,
  left_out: LeftOut,
  settings: Settings,
  tree: Tree,
  statuses: Map<FolderId, Status>,  // has the same keys as the tree
  schedule: Schedule,
  pacer: Pacer,
  scores: Scores,
  watches: Watches,
  hints: Hints,
  stream: Stream,
  next_slice_at: MonotonicTime,
  next_audit_at: MonotonicTime,
  next_report_at: MonotonicTime,
  next_pin_check_at: MonotonicTime = MonotonicTime.distant_past(),
  disk_speed: DiskSpeed = DiskSpeed(),
  early_queue: Set<FolderId> = Set(),  // pinned folders that have no watch, the latest last
}
  // Every folder is watched or else in the rotation, and nothing is spent on one that has gone.
  claim every id: FolderId {
    @tree.folders.has(id) == (@watches.has(id) or @schedule.is_polled(id))
  }

  claim @watches.allowance == @settings.watches and @pacer.allowance == @settings.polls

// Reports changes until the task is canceled.
pub fn Monitor.run(edit self) {
  // No line that was found is left unwritten, unless the output or a save has failed.
  claim @stream.waiting().is_empty()
    or Stream.write_ready failed
    or Stream.finish failed
    or Stream.trim_journal failed
  claim if succeeds or fails TopIsGone { @stream.waiting().is_empty() }

  // Turns, watches and hints all go through the functions that have the claims on them.
  claim never uses Schedule.new
  claim never uses Schedule.next except [Monitor.scan_some]
  claim never uses Schedule.stop_polling except [Monitor.scan]
  claim never uses Schedule.forget except [Monitor.record]
  claim never uses Watches.add except [Monitor.scan, Monitor.give_early_watches]
  claim never uses Watches.add except [Monitor.give_watch]
  claim never uses Hints.new
  claim never uses Hints.take_ready except [Monitor.follow_hints]

  // The tree changes only where its changes become lines, and nothing else writes to the output.
  claim never uses Tree.new
  claim never uses Tree.observe except [Monitor.record]
  claim never uses Stream.new
  claim never uses Stream.add except [Monitor.record, Monitor.report_delays]
  claim never uses Stdout except [Stream.write_ready, Stream.finish]

  // Numbers are given and marked as told only by the functions that have the claims on them.
  claim never uses Journal.add except [Stream.add_changes]
  claim never uses Journal.mark_told except [Stream.write_batch]

  // No folder is listed, except by a scan that the pacer has granted.
  claim never uses Fs.list except [disk.scan]
  claim never uses disk.scan except [Monitor.scan_some]

  while not tasks.is_canceled() {
    @step() catch TopIsGone(gone) {
      @stream.finish()
      fail gone
    }
  }

  @stream.finish()
}

fn Monitor.step(edit self) {
  // However much else there is to do, each step has time for scans and for the output.
  claim if succeeds { Monitor.scan_some called and Stream.write_ready called }

  if Clock.monotonic() >= @next_audit_at { @begin_audit() }

  // A request to stop would make a look fail, as if its folder were unreadable.
  tasks.uncanceled(forever, () => {
    deadline = Clock.monotonic() + hint_slice
    @follow_hints(deadline)
    @give_early_watches(deadline)
    @scan_some()
    @check_top()
    if Clock.monotonic() >= @next_pin_check_at { @check_pins() }
  })

  if Clock.monotonic() >= @next_report_at { @report_delays() }
  @stream.write_ready()
  @stream.trim_journal(@tree)
  @listen() catch e {
    @stream.finish()
    fail e
  }
}

fn Monitor.wake_at(self) -> MonotonicTime {
  claim result <= max(@next_slice_at, max(@pacer.ready_at(), @schedule.ready_at()))

  next_scan_at = max(@next_slice_at, max(@pacer.ready_at(), @schedule.ready_at()))
  times = [next_scan_at, @next_audit_at, @next_report_at, @hints.ready_at(), @stream.ready_at()]
  times.min() else panic("there are several times")
}
