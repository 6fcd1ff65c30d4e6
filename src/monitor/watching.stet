// Gives watches to folders, and takes them away.
part of monitor

// A watch that's in doubt is asked for again after this long, and then after twice as long each
// time.
const first_retry = 100ms

type Retry { at: MonotonicTime, wait: Duration }

fn Monitor.could_watch(self, id: FolderId) -> Bool {
  not (@watches.has(id) or @watches.was_refused(id) or @statuses[id].is_unreadable)
}

fn Monitor.deserves_watch(self, id: FolderId) -> Bool {
  @could_watch(id) and (@watches.has_room() or @scores.displaced_by(id) is not none)
}

fn Monitor.watch(edit self, id: FolderId) {
  claim identical(@tree, old @tree)
  claim if @watches.has(id) { Watches.add(_, id, _) returned true }
  claim before Watches.add(_, watched, _) { watched == id }

  // A pinned folder that's at its path loses its watch only to one that's pinned and has been busy.
  spec may_take = (old @scores).is_pinned(id) and (old @scores).has_been_busy(id)
  claim every other: FolderId {
    if (old @scores).is_pinned(other) and other != id and not may_take {
      @watches.has(other) == (old @watches).has(other) or disk.has_gone(_, _, other) returned true
    }
  }

  if not @watches.has_room() and @scores.displaced_by(id) is some(weakest) { @unwatch(weakest) }
  path = disk.path_of(@top, @tree.folders[id])
  if not @watches.add(id, path) {
    holder = @watches.refused_for(id) else return
    if not @takes_over(id, holder) { return }
    @unwatch(holder)
    @watches.forget_refusal(id)
    if not @watches.add(id, path) { return }
  }

  @scores.mark_watched(id)
  @awaiting_watch.swap_remove(id)
}

// A folder that's moved may bring a watch that's still held under its old path. But a mount can
// give a folder two paths at once, and then the first keeps it, unless only the second is pinned.
fn Monitor.takes_over(self, id: FolderId, holder: FolderId) -> Bool {
  (@scores.is_pinned(id) and not @scores.is_pinned(holder)) or disk.has_gone(@top, @tree, holder)
}

// A watch that came early or is in doubt is taken afresh, since its path may then have led to
// another folder. Returns false if that may be so this time too.
fn Monitor.watch_for_scan(edit self, id: FolderId) -> Bool {
  claim identical(@tree, old @tree)
  claim before Watches.add(_, watched, _) { watched == id }
  claim if result and (old @schedule).is_polled(id) and @watches.has(id) {
    Watches.add(_, id, _) returned true and disk.has_stayed(_, _, id, _, _) returned true
  }

  // The path is vouched for from before the watch was asked for until after.
  claim before Watches.add(_, _, _) { Clock.now called and disk.has_stayed never called }
  claim before disk.has_stayed(_, _, _, time, _) {
    every Clock.now returned now { time == now }
  }

  if @schedule.is_polled(id) and @watches.has(id) {
    @watches.remove(id)
    @scores.mark_unwatched(id)
  }

  last_retry = @statuses[id].retry.take()
  if not @deserves_watch(id) { return true }
  asked_at = Clock.now()
  @watch(id)
  if disk.has_stayed(@top, @tree, id, asked_at, @settings.settle) { return true }

  // The watch, or the refusal, may be another folder's.
  wait = if last_retry is some(retry) { retry.wait * 2 } else { first_retry }
  at = Clock.monotonic() + wait
  @statuses[id].retry = Retry { at, wait }
  @schedule.plan_rescan(id, at)
  @watches.forget_refusal(id)
  false
}

fn Monitor.rely_on_watch(edit self, id: FolderId) {
  proved require @watches.has(id)

  @schedule.stop_polling(id)
}

// When to scan a folder out of turn: to settle a doubt about its watch, or else for its trial.
fn Monitor.next_rescan(self, id: FolderId) -> MonotonicTime? {
  if @statuses[id].retry is some(retry) { return retry.at }
  if not @could_watch(id) { return none }
  @scores.next_look(id, Clock.monotonic(), extra_spacing(@statuses[id].scan_time))
}

// The folder is scanned soon, since events that are still in the kernel's queue will be dropped.
fn Monitor.unwatch(edit self, id: FolderId) {
  claim every other: FolderId {
    @watches.has(other) == (other != id and (old @watches).has(other))
  }

  claim identical(@tree, old @tree) and identical(@scores.pinned, old @scores.pinned)
  claim every other: FolderId {
    @schedule.is_polled(other) or not (old @schedule).is_polled(other)
  }

  if not @watches.has(id) { return }
  @statuses[id].known_until = @known_until(id)
  @watches.remove(id)
  @scores.mark_unwatched(id)
  @schedule.hurry(id, @scores.is_pinned(id))
  @await_watch(id)
}
