// The event loop, which owns all the state. It takes an inventory, and then keeps it up to date.
//
// Each folder is either watched or polled. It gets a watch just before a scan, and leaves the
// rotation only if that scan succeeds, so the watch hears of whatever the scan came too early for.
// A folder that loses its watch is polled again at once.
//
// A pinned folder doesn't wait for a scan to get its watch. It's then both watched and polled,
// until a scan has seen all of it. So is a folder whose watch may have landed on another, because
// its path was changing when that was asked for.
import tasks
import ./areas { Areas, Coverage }
import ./disk { Findings, LeftOut, Look }
import ./disk_speed { DiskSpeed }
import ./entries { Identity }
import ./hints { Hints }
import ./journal { Journal, Past }
import ./pacer { Pacer, PerSecond }
import ./schedule { Schedule, extra_spacing }
import ./scores { HalfLife, Scores }
import ./stream { Delays, Inventory, Line, Problem, Stream }
import ./tree { Change, Folder, FolderId, Outcome, Sighting, Tree }
import ./watches { Notice, Watches }

pub data Settings {
  watches: Size,
  polls: PerSecond,
  half_life: HalfLife,
  settle: Duration,
  report_every: Duration,
  area_depth: Size,
  skip: Set<Text> = Set(),  // names that are left out, at any depth
  pins: Set<Text> = Set(),  // the paths of the folders that are pinned, with all below them
  state: Path? = none,      // where to remember what has been told
}

// The top folder was removed, moved or replaced.
pub data TopIsGone {}

// Scans are made in batches, about this far apart and for no longer than this.
const scan_slice = 10ms

// Hints are followed up for no longer than this at a time, so that they can't crowd out the scans.
// Pinned folders are given their watches in what's left of it.
const hint_slice = 5ms

// A look is sized to fit that slice. The lower limit keeps the names of a rename together, and the
// upper one limits the overrun if the disk has suddenly slowed down.
const fewest_names_per_look = 4
const most_names_per_look = 200

// Even when there's work to do, the loop waits this long, so that it hears about the outside world.
const shortest_wait = 100us

// An event has no time on it, so it's only known to be later than the end of the last wait. This
// keeps that from being long ago.
const longest_wait = 100ms

// The kernel doesn't report a write through a memory map, through a hard link in another folder or
// from another machine, and nor a mount. So watched folders are scanned too, this often.
const audit_period = 1m

// How often a pin's own folder is checked, while it could be removed unheard.
const pin_check_period = 200ms

// A watch that's in doubt is asked for again after this long, and then after twice as long each
// time.
const first_retry = 100ms

type Retry { at: MonotonicTime, wait: Duration }

type Status {
  // Every change in the folder before this time has been noticed. While the folder is watched, this
  // isn't kept up to date (see `Monitor.known_until`).
  known_until: MonotonicTime,
  scan_time: Duration = 0s,  // how long its last scan took
  is_unreadable: Bool = false,
  last_hints: List<Text> = [],  // the names that were last looked at, since its last scan
  retry: Retry? = none,         // while the kernel's last answer about its watch is in doubt
}

pub type Monitor {
  top: Path,
  left_out: LeftOut,
  settings: Settings,
  tree: Tree,
  statuses: Map<FolderId, Status>,  // has the same keys as the tree
  schedule: Schedule,
  pacer: Pacer,
  scores: Scores,
  watches: Watches,
  hints: Hints,
  stream: Stream,
  next_slice_at: MonotonicTime,
  next_audit_at: MonotonicTime,
  next_report_at: MonotonicTime,
  next_pin_check_at: MonotonicTime = MonotonicTime.distant_past(),
  disk_speed: DiskSpeed = DiskSpeed(),
  awaiting_watch: Set<FolderId> = Set(),  // pinned folders that have none, the latest last
}
  // Every folder is watched or else in the rotation, and nothing is spent on one that has gone.
  claim every id: FolderId {
    @tree.folders.has(id) == (@watches.has(id) or @schedule.is_polled(id))
  }

  claim @watches.allowance == @settings.watches and @pacer.allowance == @settings.polls

// Takes the inventory that later changes are measured against. A run that resumes also has a line
// for each difference from what the earlier runs told.
pub fn Monitor.start(top: Path, settings: Settings) -> Monitor {
  // The state is only saved over once it has been read, or found to be empty.
  claim before Stream.catch_up(_, _) { settings.state is none or Journal.load returned _ }

  // Otherwise a tree that has only just been made would look as if it were being moved.
  if settings.watches > 0 { _ = tasks.sleep(disk.tick) }
  now = Clock.monotonic()
  identity = disk.identify(top)
  var left_out = LeftOut { names: settings.skip }
  if disk.identify_log() is some(log) { left_out.identities.push(log) }
  var watches = Watches.open(settings.watches)
  var journal: Journal? = none, past: Past? = none, resumed: Bool? = none
  if settings.state is some(path) {
    var opened = Journal.open(path, top)
    left_out.identities.push(opened.identity())
    past = opened.load(identity)
    resumed = past is not none
    journal = opened
  }

  Survey { known, statuses, scores, folder_count, entry_count, changes, problems } =
    take_inventory(top, identity, past, left_out, settings, edit watches)

  // The first folders to be scanned get the watches that the pins have left.
  var schedule = Schedule()
  ranked = scores.highest_first(known.folders.keys().filter(id => not watches.has(id)))
  for at, id in ranked {
    invariant every other: FolderId { schedule.is_polled(other) == ranked[..at].has(other) }

    schedule.poll(id)
  }

  var monitor = Monitor {
    top,
    left_out,
    settings,
    tree: known,
    statuses,
    schedule,
    pacer: Pacer(settings.polls, now),
    scores,
    watches,
    hints: Hints(settings.settle),
    stream: Stream(settings.settle, journal),
    next_slice_at: now,
    next_audit_at: now + audit_period,
    next_report_at: now,
  }

  monitor.stream.add(:ready(Inventory { folders: folder_count, entries: entry_count, resumed }))
  monitor.stream.add_changes(changes)
  for (id, findings) in problems { monitor.note_problem(id, findings) }
  monitor.share_out(ranked)
  for id in reverse ranked { monitor.await_watch(id) }
  monitor.stream.catch_up(monitor.tree)
  monitor
}

// The inventory gives pinned folders their watches in the order that it finds them, and keeps none
// that's in doubt. The rest get theirs now, while nobody has been told `ready`. If there are too
// few, those that were written last win.
fn Monitor.share_out(edit self, ranked: [FolderId]) {
  for id in ranked {
    if not @scores.is_pinned(id) { return }
    if not @could_watch(id) { continue }
    if not @watches.has_room() { @unwatch(@scores.outscored_by(id) else return) }
    @watch_early(id)
  }
}

// What the inventory has found. The counts are of what it saw, so they leave out what's only
// remembered of an unreadable folder.
type Survey {
  known: Tree,
  scores: Scores,
  statuses: Map<FolderId, Status> = Map(),
  folder_count: Int = 1,
  entry_count: Int = 0,
  changes: List<Change> = [],  // all that's still to be told, in order
  problems: List<(FolderId, Findings)> = [],
}

fn take_inventory(
  top: Path,
  identity: Identity,
  take past: Past?,
  left_out: LeftOut,
  settings: Settings,
  edit watches: Watches,
) -> Survey {
  proved require every id: FolderId { not watches.has(id) }

  claim every id: FolderId { not watches.has(id) or result.known.folders.has(id) }
  claim watches.allowance == old watches.allowance

  is_resumed = past is not none
  Past { known, untold } = (past else Past { known: Tree(identity), untold: [] })
  var survey = Survey { known, changes: untold, scores: Scores(settings.half_life) }
  var waiting: List<FolderId> = [tree.top]
  since = Clock.now() - settings.settle  // A disk's clock may be a tick behind.
  while waiting.pop() is some(id) {
    invariant every other: FolderId { not watches.has(other) or survey.known.folders.has(other) }

    // A pinned folder is watched from here on, so it needs no scan out of the allowance.
    is_pinned = is_under_pin(survey.known.folders[id], settings, survey.scores)
    if is_pinned {
      asked_at = Clock.now()
      if watches.add(id, disk.path_of(top, survey.known.folders[id]))
          and not disk.has_stayed(top, survey.known, id, asked_at, settings.settle) {
        watches.remove(id)
      }
    }

    began = Clock.monotonic()
    look = disk.survey(top, survey.known, id, left_out, since)
    is_whole = look is :found(Findings { problem: none, .. })
    if not is_whole { watches.remove(id) }
    findings = match take look {
      :found(found) => found
      :gone => Findings {}  // It's dealt with at its turn.
    }

    survey.statuses[id] = Status { known_until: began, scan_time: Clock.monotonic() - began }
    survey.scores.add(id, last_written(findings.sightings), is_pinned)
    if is_whole { survey.scores.mark_scanned(id) }
    if watches.has(id) { survey.scores.mark_watched(id) }
    survey.folder_count += findings.sightings.count(seen => seen.stamp?.kind == :folder)
    survey.entry_count += findings.sightings.count(seen => seen.stamp is not none)
    survey.known.learn_devices(id, findings.sightings)
    outcome = survey.known.observe(id, findings.sightings)

    // None of these has been scanned yet, so this only shows the prover that none keeps a watch.
    for at, folder in outcome.dropped {
      invariant every other: FolderId {
        not watches.has(other)
          or survey.known.folders.has(other)
          or outcome.dropped[at..].has(other)
      }

      watches.remove(folder)
    }

    if is_resumed { survey.changes.extend(outcome.changes) }
    waiting.extend(survey.known.folders[id].subfolders())
    if findings.problem is not none { survey.problems.push((id, findings)) }
  }

  survey
}

// The folder's parent has to be in `scores` already.
fn is_under_pin(folder: Folder, settings: Settings, scores: Scores) -> Bool {
  settings.pins.has(folder.path) or (folder.parent is some(parent) and scores.is_pinned(parent))
}

// When the newest of these files was written, which is the best guess at a folder's activity before
// any has been seen. A date in the future counts as now.
fn last_written(sightings: [Sighting]) -> MonotonicTime {
  times = sightings.filter_map(seen => {
    if seen.stamp?.version is some(:of_file(_, modified, _)) { modified } else { none }
  })

  newest = times.max() else return MonotonicTime.distant_past()
  Clock.monotonic() - max(Clock.now() - newest.moment(), 0s)
}

// Reports changes until the task is canceled.
pub fn Monitor.run(edit self) {
  // No line that was found is left unwritten, unless the output or a save has failed.
  claim @stream.waiting().is_empty()
    or Stream.write_ready failed
    or Stream.finish failed
    or Stream.trim_journal failed
  claim if succeeds or fails TopIsGone { @stream.waiting().is_empty() }

  // Turns, watches and hints all go through the functions that have the claims on them.
  claim never uses Schedule.new
  claim never uses Schedule.next except [Monitor.scan_some]
  claim never uses Schedule.stop_polling except [Monitor.scan]
  claim never uses Schedule.forget except [Monitor.record]
  claim never uses Watches.add except [Monitor.scan, Monitor.watch_pinned]
  claim never uses Watches.add except [Monitor.watch]
  claim never uses Hints.new
  claim never uses Hints.take_ready except [Monitor.follow_hints]

  // The tree changes only where its changes become lines, and nothing else writes to the output.
  claim never uses Tree.new
  claim never uses Tree.observe except [Monitor.record]
  claim never uses Stream.new
  claim never uses Stream.add except [Monitor.record, Monitor.report_delays]
  claim never uses Stdout except [Stream.write_ready, Stream.finish]

  // Numbers are given and marked as told only by the functions that have the claims on them.
  claim never uses Journal.add except [Stream.add_changes]
  claim never uses Journal.mark_told except [Stream.write_batch]

  // No folder is listed, except by a scan that the pacer has granted.
  claim never uses Fs.list except [disk.scan]
  claim never uses disk.scan except [Monitor.scan_some]

  while not tasks.is_canceled() {
    @step() catch TopIsGone(gone) {
      @stream.finish()
      fail gone
    }
  }

  @stream.finish()
}

fn Monitor.step(edit self) {
  // However much else there is to do, each step has time for scans and for the output.
  claim if succeeds { Monitor.scan_some called and Stream.write_ready called }

  if Clock.monotonic() >= @next_audit_at { @begin_audit() }

  // A request to stop would make a look fail, as if its folder were unreadable.
  tasks.uncanceled(forever, () => {
    deadline = Clock.monotonic() + hint_slice
    @follow_hints(deadline)
    @watch_pinned(deadline)
    @scan_some()
    @check_top()
    if Clock.monotonic() >= @next_pin_check_at { @check_pins() }
  })

  if Clock.monotonic() >= @next_report_at { @report_delays() }
  @stream.write_ready()
  @stream.trim_journal(@tree)
  @listen() catch e {
    @stream.finish()
    fail e
  }
}

// A watch stays with its folder and not with its path. It hears nothing when a folder above is
// moved or a link is switched, and nor of a removal while the folder is in use. Below the top, the
// parent finds those.
fn Monitor.check_top(edit self) {
  if disk.has_gone(@top, @tree, tree.top) { @trace_loss(tree.top) }
}

// The folder above a pin needn't be watched, so a pin's own folder may need checking as the top
// does.
fn Monitor.check_pins(edit self) {
  @next_pin_check_at = Clock.monotonic() + pin_check_period
  for pin in @settings.pins.keys() {
    id = @tree.find(pin) else continue
    if @may_go_unheard(id) and disk.has_gone(@top, @tree, id) { @trace_loss(id) }
  }
}

// Whether this folder could be removed while it's in use, with no watch hearing of that. One that
// holds something has to be emptied first, which its own watch hears.
fn Monitor.may_go_unheard(self, id: FolderId) -> Bool {
  folder = @tree.folders[id]
  @watches.has(id)
    and folder.entries.stamps.is_empty()
    and folder.parent is some(parent)
    and @schedule.is_polled(parent)
}

fn Monitor.listen(edit self) {
  claim every Watches.read(_, _) returned answer {
    if answer is some(notices) {
      every notice in notices { @has_heeded(notice) }
    }
  }

  // While hints are overdue, events are left in the kernel's queue, which has a limit.
  now = Clock.monotonic()
  if @hints.ready_at() <= now {
    _ = tasks.sleep(0s)
    return
  }

  since = @watches.heard_until
  notices = @watches.read(min(max(@wake_at() - now, shortest_wait), longest_wait)) else return
  for at, notice in notices {
    invariant every done in notices[..at] { @has_heeded(done) }

    @hear(notice, since)
  }
}

// A name that's mentioned waits for a look, and a watch that can't be trusted isn't relied on.
spec fn Monitor.has_heeded(self, notice: Notice) -> Bool {
  match notice {
    :entry(id, name) => @settings.skip.has(name) or @hints.has(id, name)
    :itself(_) => true  // That's only tested.
    :ended(id) => not @watches.has(id)
    :overflow => every id: FolderId { @is_distrusted(id) }
  }
}

// Whether the folder has no watch, or else is pinned and polled as well.
spec fn Monitor.is_distrusted(self, id: FolderId) -> Bool {
  not @watches.has(id) or (@scores.is_pinned(id) and @schedule.is_polled(id))
}

fn Monitor.wake_at(self) -> MonotonicTime {
  claim result <= max(@next_slice_at, max(@pacer.ready_at(), @schedule.ready_at()))

  next_scan_at = max(@next_slice_at, max(@pacer.ready_at(), @schedule.ready_at()))
  times = [next_scan_at, @next_audit_at, @next_report_at, @hints.ready_at(), @stream.ready_at()]
  times.min() else panic("there are several times")
}

fn Monitor.begin_audit(edit self) {
  @schedule.audit(@watches.folders())
  @watches.forget_refusals()
  @next_audit_at = Clock.monotonic() + audit_period
}

// The notice is of something that happened after `since`.
fn Monitor.hear(edit self, notice: Notice, since: MonotonicTime) {
  claim @has_heeded(notice)
  claim every other: Notice {
    if (old self).has_heeded(other) { @has_heeded(other) }
  }

  match notice {
    :entry(id, name) => if not @settings.skip.has(name) {
      @hints.add(id, name, since, Clock.monotonic())
    }
    :itself(id) => if @tree.folders[id].parent is some(parent) {
      @hints.add(parent, @tree.folders[id].name(), since, Clock.monotonic())
    }
    :ended(id) => @unwatch(id)
    // The end of any watch may be among what was lost, so none of them can be trusted.
    :overflow => @distrust_all()
  }
}

fn Monitor.distrust_all(edit self) {
  claim every id: FolderId { @is_distrusted(id) }

  // However busy the others are, an overflow costs no pinned folder its watch.
  claim every id: FolderId {
    if (old @scores).is_pinned(id) { @watches.has(id) == (old @watches).has(id) }
  }

  ranked = @scores.highest_first(@watches.folders())
  for at, id in ranked {
    invariant every other: FolderId { @is_distrusted(other) or ranked[at..].has(other) }
    invariant identical(@scores.pinned, old @scores.pinned)
    invariant every other: FolderId {
      if @scores.is_pinned(other) { @watches.has(other) == (old @watches).has(other) }
    }

    @distrust(id)
  }
}

// Asks for a scan of a folder whose watch may have missed something. Only a pinned one keeps it.
fn Monitor.distrust(edit self, id: FolderId) {
  claim @is_distrusted(id) and identical(@scores.pinned, old @scores.pinned)
  claim every other: FolderId {
    if (old self).is_distrusted(other) { @is_distrusted(other) }
  }

  claim every other: FolderId {
    if @scores.is_pinned(other) { @watches.has(other) == (old @watches).has(other) }
  }

  if not (@scores.is_pinned(id) and @watches.has(id)) { return @unwatch(id) }
  @statuses[id].known_until = @known_until(id)
  @schedule.hurry(id, @scores.is_pinned(id))
}

fn Monitor.follow_hints(edit self, deadline: MonotonicTime) {
  claim after Hints.take_ready(_, _, _) returned some((id, names)) {
    Monitor.follow(_, id, names) called
  }

  while Clock.monotonic() < deadline {
    most = @disk_speed.count_within(hint_slice).clamp(fewest_names_per_look, most_names_per_look)
    (id, names) = @hints.take_ready(Clock.monotonic(), most) else return
    @follow(id, names)
    @hints.mark_followed()
  }
}

fn Monitor.follow(edit self, id: FolderId, names: [Text]) {
  proved require disk.are_distinct(names)

  // The names are looked at unless their folder has gone, and what's found is taken in.
  claim if (old @tree).folders.has(id) {
    any disk.check(_, known, folder, given, _) returned _ {
      identical(known, old @tree) and folder == id and given == names
    }
  }

  claim before Monitor.absorb(_, folder, look) {
    folder == id and last disk.check returned found and identical(found, look)
  }

  claim if (old @tree).folders.has(id) { Monitor.absorb called }

  if not @tree.folders.has(id) { return }
  began = Clock.monotonic()
  look = disk.check(@top, @tree, id, names, @left_out)
  @absorb(id, look)
  if look is :found(_) { @check_spellings(id, names) }
  @disk_speed.note(Clock.monotonic() - began, names.size)
}

// A look may come between a rename and its hints, so two spellings may be in two looks.
fn Monitor.check_spellings(edit self, id: FolderId, names: [Text]) {
  var recent = Set.of(replace(edit @statuses[id].last_hints, copy names))
  recent.extend(names)
  if @tree.folders[id].entries.has_aliases(recent) { @distrust(id) }
}

fn Monitor.scan_some(edit self) {
  // Each scan has been paid for, at the time when it was begun.
  claim before Monitor.scan(_, _) { Pacer.spend.calls.size == Monitor.scan.calls.size + 1 }
  claim before disk.scan(_, _, _, _) { Pacer.spend.calls.size == disk.scan.calls.size + 1 }
  claim before Pacer.spend(_, time) { last Clock.monotonic returned now and time == now }

  // The folder whose turn it is gets scanned.
  claim after Schedule.next(_, _) returned some(id) { Monitor.scan(_, id) called }

  // It stops only when the slice is over, the allowance is spent or no scan is due.
  claim if succeeds {
    last Schedule.next returned none
      or last Clock.monotonic returned now and (now >= @next_slice_at or not @pacer.is_ready(now))
  }

  @next_slice_at = Clock.monotonic() + scan_slice
  loop {
    now = Clock.monotonic()
    if now >= @next_slice_at or not @pacer.is_ready(now) { return }
    id = @schedule.next(now) else return
    @pacer.spend(now)
    @scan(id)
    @schedule.note_scan(now, Clock.monotonic())
  }
}

fn Monitor.scan(edit self, id: FolderId) {
  claim disk.scan.calls.size == 1
  claim before disk.scan(top, known, folder, _) {
    top == old @top and identical(known, old @tree) and folder == id
  }

  claim after disk.scan(_, _, _, _) returned look { Monitor.absorb(_, id, look) called }

  // The watch comes first, so that no change can fall between the scan and the watch.
  claim before Watches.add(_, watched, _) { watched == id and disk.scan never called }

  // Polling stops only for a watched folder, and only once all of it has been seen.
  claim never uses Schedule.stop_polling except [Monitor.rely_on_watch]
  claim before Schedule.stop_polling(_, left) {
    left == id and last disk.scan returned :found(Findings { problem: none, .. })
  }

  // A watch that a polled folder already had isn't relied on, and nor is one that's in doubt.
  claim before Schedule.stop_polling(_, _) {
    not (old @schedule).is_polled(id)
      or (Watches.add(_, id, _) returned true and disk.has_stayed(_, _, id, _, _) returned true)
  }

  is_sure = @watch_for_scan(id)
  began = Clock.monotonic()
  look = disk.scan(@top, @tree, id, @left_out)
  @absorb(id, look)
  if look is :found(Findings { problem: none, sightings }) {
    scan_time = Clock.monotonic() - began
    @statuses[id] = Status { known_until: began, scan_time, retry: @statuses[id].retry }
    @disk_speed.note(scan_time, sightings.size)
    @scores.mark_scanned(id)
    if is_sure and @watches.has(id) { return @rely_on_watch(id) }
    if @watches.was_refused(id) { return }
  }

  @await_watch(id)
}

fn Monitor.rely_on_watch(edit self, id: FolderId) {
  proved require @watches.has(id)

  @schedule.stop_polling(id)
}

// A watch that came early or is in doubt is taken afresh, since its path may then have led to
// another folder. Returns false if that may be so this time too.
fn Monitor.watch_for_scan(edit self, id: FolderId) -> Bool {
  claim identical(@tree, old @tree)
  claim before Watches.add(_, watched, _) { watched == id }
  claim if result and (old @schedule).is_polled(id) and @watches.has(id) {
    Watches.add(_, id, _) returned true and disk.has_stayed(_, _, id, _, _) returned true
  }

  // The path is vouched for from before the watch was asked for until after.
  claim before Watches.add(_, _, _) { Clock.now called and disk.has_stayed never called }
  claim before disk.has_stayed(_, _, _, time, _) {
    every Clock.now returned now { time == now }
  }

  if @schedule.is_polled(id) and @watches.has(id) {
    @watches.remove(id)
    @scores.mark_unwatched(id)
  }

  last_retry = @statuses[id].retry.take()
  if not @deserves_watch(id) { return true }
  asked_at = Clock.now()
  @watch(id)
  if disk.has_stayed(@top, @tree, id, asked_at, @settings.settle) { return true }

  // The watch, or the refusal, may be another folder's.
  wait = if last_retry is some(retry) { retry.wait * 2 } else { first_retry }
  at = Clock.monotonic() + wait
  @statuses[id].retry = Retry { at, wait }
  @schedule.set_trial(id, at)
  @watches.forget_refusal(id)
  false
}

// Has `watch_pinned` try a folder, if it's pinned and has no watch. A refusal may only have meant
// that the folder was away or unreadable for a moment, so it stands only if a scan then succeeds.
fn Monitor.await_watch(edit self, id: FolderId) {
  claim identical(@tree, old @tree) and identical(@schedule, old @schedule)
  claim every other: FolderId { @watches.has(other) == (old @watches).has(other) }

  if not @scores.is_pinned(id) or @watches.has(id) { return }
  @watches.forget_refusal(id)
  @awaiting_watch.add(id)
}

// Gives pinned folders their watches ahead of their scans. It gets to one even if it has no time.
fn Monitor.watch_pinned(edit self, deadline: MonotonicTime) {
  while not @awaiting_watch.is_empty() {
    id = @awaiting_watch.key_at(@awaiting_watch.size - 1)
    if @could_watch(id) {
      if not @deserves_watch(id) { return }  // Pinned folders have all the watches.
      @watch_early(id)
    }

    // If the system has run out of watches, the folder stays, and next takes another's.
    if not @could_watch(id) { @awaiting_watch.swap_remove(id) }
    @watches.forget_refusal(id)
    if Clock.monotonic() >= deadline { return }
  }
}

fn Monitor.watch_early(edit self, id: FolderId) {
  @watch(id)
  if @watches.has(id) { @schedule.hurry(id, @scores.is_pinned(id)) }
}

fn Monitor.could_watch(self, id: FolderId) -> Bool {
  not (@watches.has(id) or @watches.was_refused(id) or @statuses[id].is_unreadable)
}

fn Monitor.deserves_watch(self, id: FolderId) -> Bool {
  @could_watch(id) and (@watches.has_room() or @scores.displaced_by(id) is not none)
}

fn Monitor.watch(edit self, id: FolderId) {
  claim identical(@tree, old @tree)
  claim if @watches.has(id) { Watches.add(_, id, _) returned true }
  claim before Watches.add(_, watched, _) { watched == id }

  // A pinned folder that's at its path loses its watch only to one that's pinned and has been busy.
  spec may_take = (old @scores).is_pinned(id) and (old @scores).has_been_busy(id)
  claim every other: FolderId {
    if (old @scores).is_pinned(other) and other != id and not may_take {
      @watches.has(other) == (old @watches).has(other) or disk.has_gone(_, _, other) returned true
    }
  }

  if not @watches.has_room() and @scores.displaced_by(id) is some(weakest) { @unwatch(weakest) }
  path = disk.path_of(@top, @tree.folders[id])
  if not @watches.add(id, path) {
    holder = @watches.refused_for(id) else return
    if not @takes_over(id, holder) { return }
    @unwatch(holder)
    @watches.forget_refusal(id)
    if not @watches.add(id, path) { return }
  }

  @scores.mark_watched(id)
  @awaiting_watch.swap_remove(id)
}

// A folder that's moved may bring a watch that's still held under its old path. But a mount can
// give a folder two paths at once, and then the first keeps it, unless only the second is pinned.
fn Monitor.takes_over(self, id: FolderId, holder: FolderId) -> Bool {
  (@scores.is_pinned(id) and not @scores.is_pinned(holder)) or disk.has_gone(@top, @tree, holder)
}

// The folder is scanned soon, since events that are still in the kernel's queue will be dropped.
fn Monitor.unwatch(edit self, id: FolderId) {
  claim every other: FolderId {
    @watches.has(other) == (other != id and (old @watches).has(other))
  }

  claim identical(@tree, old @tree) and identical(@scores.pinned, old @scores.pinned)
  claim every other: FolderId {
    @schedule.is_polled(other) or not (old @schedule).is_polled(other)
  }

  if not @watches.has(id) { return }
  @statuses[id].known_until = @known_until(id)
  @watches.remove(id)
  @scores.mark_unwatched(id)
  @schedule.hurry(id, @scores.is_pinned(id))
  @await_watch(id)
}

spec fn Monitor.has_no_new_watch(self, before: Monitor) -> Bool {
  every id: FolderId { not @watches.has(id) or before.watches.has(id) }
}

fn Monitor.absorb(edit self, id: FolderId, look: Look) {
  proved require look.has_no_name_twice()

  claim if look is :found(findings) { Monitor.record(_, id, findings) called }
  claim @has_no_new_watch(old self)

  match look {
    :found(findings) => @record(id, findings)
    :gone => @trace_loss(id)
  }
}

// A folder is no longer at its path. The change to report is in the nearest folder above it that
// is.
fn Monitor.trace_loss(edit self, id: FolderId) {
  // Its hints have been used up, so if it turns out to be back, only a scan can find their changes.
  claim if succeeds { Monitor.unwatch(_, id) called }
  claim @has_no_new_watch(old self)

  var lost = id
  while @tree.folders[lost].parent is some(parent) {
    invariant lost == id or Monitor.unwatch(_, id) called

    @unwatch(lost)
    name: Text = @tree.folders[lost].name()
    if disk.check(@top, @tree, parent, [name], @left_out) is :found(findings) {
      return @record(parent, findings)
    }

    lost = parent
  }

  names = @tree.folders[tree.top].entries.stamps.keys()
  @record(tree.top, Findings { sightings: names.map(name => Sighting { name, stamp: none }) })
  fail TopIsGone {}
}

// Every change that's reported passes through here.
fn Monitor.record(edit self, id: FolderId, findings: Findings) {
  proved require tree.has_no_name_twice(findings.sightings)

  // All that was seen is compared with this folder, and each change that results becomes one line.
  claim before Tree.observe(_, folder, seen) { folder == id and seen == findings.sightings }
  claim Tree.observe.calls.size == 1
  claim last Tree.observe returned outcome
    and @stream.has_gained((old @stream).waiting(), outcome.changes)

  // A folder that couldn't all be read is left to the scans.
  claim if findings.problem is not none { not @watches.has(id) }
  claim @has_no_new_watch(old self)

  known_until = @known_until(id)
  @tree.learn_devices(id, findings.sightings)
  Outcome { changes, added, dropped } = @tree.observe(id, findings.sightings)
  @stream.add_changes(changes)
  for at, folder in dropped {
    invariant every other: FolderId {
      (@watches.has(other) or @schedule.is_polled(other))
        == ((old @tree).folders.has(other) and not dropped[..at].has(other))
    }

    @statuses.swap_remove(folder)
    @schedule.forget(folder)
    @scores.remove(folder)
    @watches.remove(folder)
    @awaiting_watch.swap_remove(folder)
  }

  for at, folder in added {
    invariant every other: FolderId {
      (@watches.has(other) or @schedule.is_polled(other))
        == (@tree.folders.has(other) and ((old @tree).folders.has(other) or added[..at].has(other)))
    }

    @statuses[folder] = Status { known_until }
    is_pinned = is_under_pin(@tree.folders[folder], @settings, @scores)
    @scores.add(folder, Clock.monotonic(), is_pinned)
    @schedule.hurry(folder, is_pinned)
  }

  for folder in added { @await_watch(folder) }
  @note_problem(id, findings)
  if not changes.is_empty() {
    @scores.note_change(id, Clock.monotonic())
    if @deserves_watch(id) { @schedule.hurry(id, @scores.is_pinned(id)) }
  }

  // One point a round may never be enough for a watch, so a change begins a trial.
  if not changes.is_empty() or @schedule.is_on_trial(id) {
    @schedule.set_trial(id, @next_trial_scan(id))
  }
}

fn Monitor.next_trial_scan(self, id: FolderId) -> MonotonicTime? {
  if @statuses[id].retry is some(retry) { return retry.at }
  if not @could_watch(id) { return none }
  @scores.next_look(id, Clock.monotonic(), extra_spacing(@statuses[id].scan_time))
}

// A folder that can't be read is reported once, and then polled until a scan of it succeeds.
fn Monitor.note_problem(edit self, id: FolderId, findings: Findings) {
  claim if findings.problem is not none { not @watches.has(id) }
  claim identical(@tree, old @tree) and @has_no_new_watch(old self)
  claim @stream.has_gained((old @stream).waiting(), [])

  problem = findings.problem else return
  @unwatch(id)
  if replace(edit @statuses[id].is_unreadable, true) { return }
  @stream.add(:unreadable(Problem { path: @tree.folders[id].shown_path(), reason: "{problem}" }))
}

// A change in a watched folder may still be in the kernel's queue, or among the hints.
fn Monitor.known_until(self, id: FolderId) -> MonotonicTime {
  scanned = @statuses[id].known_until
  if @schedule.is_polled(id) {
    scanned
  } else {
    max(scanned, min(@watches.heard_until, @hints.since()))
  }
}

// An area's delay covers every change that has been made there so far, from when it was made to
// when its line is written.
fn Monitor.delays(self, now: MonotonicTime) -> Delays {
  var summary = Areas(@settings.area_depth)

  // A line is held for `settle`. The loop may also be in the middle of other work when a change can
  // be heard, looked at and written, and a scan of a huge folder overruns its slice.
  var longest_scan = 0s
  for _, status in @statuses { longest_scan = max(longest_scan, status.scan_time) }
  margin = @settings.settle + (scan_slice + hint_slice) * 3 + longest_scan

  var top_delay = 0s
  @schedule.forecast(
    now,
    @pacer.interval(),
    id => @statuses[id].scan_time,
    (id, wait) => {
      status = @statuses[id]
      delay = now - status.known_until + @stream.with_saving(wait + margin)
      if id == tree.top { top_delay = delay }
      coverage: Coverage = if @watches.has(id) { :watched(delay) } else { :polled(delay) }
      summary.add(@tree.folders[id].path, if status.is_unreadable { :unreadable } else { coverage })
    },
  )

  // All the hints may be ahead of a change, and they get one slice for each slice of scans.
  backlog = @disk_speed.time_for(@hints.size()) * ((hint_slice + scan_slice) / hint_slice)
  for id in @watches.folders() {
    if @schedule.is_polled(id) { continue }  // What came before its watch has to wait for a scan.
    folder = @tree.folders[id]
    var delay = now - @known_until(id) + @stream.with_saving(@settings.settle + backlog + margin)

    // An area allows for each folder above it but the top. What replaces this one needs a scan too.
    if folder.parent == tree.top and @may_go_unheard(id) {
      is_checked = @settings.pins.has(folder.path)
      delay = if is_checked {
        delay + pin_check_period + longest_wait
      } else {
        max(delay, top_delay)
      }

      delay += extra_spacing(@pacer.interval())
    }

    summary.add(folder.path, :watched(delay))
  }

  Delays { round: @schedule.rounds.number, watches: @watches.holders.size, areas: summary.sorted() }
}

fn Monitor.report_delays(edit self) {
  @stream.add(:delays(@delays(Clock.monotonic())))
  @next_report_at = Clock.monotonic() + @settings.report_every
}
