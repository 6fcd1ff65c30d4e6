// Gives watches to folders, and takes them away. A folder goes through these states:
// 1. It's unwatched, and polled.
// 2. `give_watch` gives it a watch, which is provisional: the folder is still polled, since the
//    watch knows nothing of what came before it, and may have landed on another folder.
// 3. `give_watch_for_scan` asks for that watch just before a scan, and checks the folder's path. If
//    the check and the scan both succeed, `rely_on_watch` stops the polling.
// 4. `unwatch` takes the watch away, and the folder is polled again at once.
//
// Most folders go from 1 to 3 in one scan. One stays at 2 while its watch is in doubt, or if it's
// pinned and has got its watch early or kept it through an overflow.
//
// A refusal is treated as a watch is. It may only mean that the folder was away or unreadable for a
// moment, so it's doubted unless the path has passed that check. For a pinned folder, the scan has
// to succeed too.
part of monitor

type Watching = unwatched | provisional | relied_on

fn Monitor.watching(self, id: FolderId) -> Watching {
  if not @schedule.is_polled(id) { return :relied_on }
  if @watches.has(id) { :provisional } else { :unwatched }
}

// What the kernel said when it was asked for a folder's watch.
type Answer { id: FolderId, is_granted: Bool, asked_at: Moment }

fn ask_for_watch(edit watches: Watches, top: Path, known: Tree, id: FolderId) -> Answer {
  claim result.id == id
  claim every other: FolderId {
    watches.has(other) == if other == id { result.is_granted } else { (old watches).has(other) }
  }

  claim if result.is_granted { Watches.add(_, id, _) returned true }
  claim before Watches.add(_, watched, _) { watched == id }

  // The time is from before the kernel is asked.
  claim before Watches.add(_, _, _) { Clock.now called }
  claim every Clock.now returned now { result.asked_at == now }

  asked_at = Clock.now()
  Answer { id, is_granted: watches.add(id, disk.path_of(top, known.folders[id])), asked_at }
}

// The kernel is asked by path, so if that has been changing, it may have answered for another
// folder.
fn Answer.is_in_doubt(self, top: Path, known: Tree, settle: Duration) -> Bool {
  not disk.has_stayed(top, known, @id, @asked_at, settle)
}

// An answer that's in doubt is asked for again after this long, and then after twice as long each
// time.
const first_retry = 100ms

type Doubt { retry_at: MonotonicTime, wait: Duration }

fn Monitor.could_watch(self, id: FolderId) -> Bool {
  not (@watches.has(id) or @watches.was_refused(id) or @statuses[id].is_unreadable)
}

fn Monitor.deserves_watch(self, id: FolderId) -> Bool {
  @could_watch(id) and (@watches.has_room() or @scores.displaced_by(id) is not none)
}

// After the inventory, every watch is given here. If none is free, it's the weakest folder's.
fn Monitor.give_watch(edit self, id: FolderId) -> Answer {
  claim identical(@tree, old @tree)
  claim if @watches.has(id) { Watches.add(_, id, _) returned true }
  claim before Watches.add(_, watched, _) { watched == id }
  claim last ask_for_watch returned latest and result == latest
  claim result.id == id and result.is_granted == @watches.has(id)

  // A pinned folder that's at its path loses its watch only to one that's pinned and has been busy.
  spec may_take = (old @scores).is_pinned(id) and (old @scores).has_been_busy(id)
  claim every other: FolderId {
    if (old @scores).is_pinned(other) and other != id and not may_take {
      @watches.has(other) == (old @watches).has(other) or disk.has_gone(_, _, other) returned true
    }
  }

  if not @watches.has_room() and @scores.displaced_by(id) is some(weakest) { @unwatch(weakest) }
  var answer = ask_for_watch(edit @watches, @top, @tree, id)
  if not answer.is_granted
      and @watches.refused_for(id) is some(holder)
      and @takes_over(id, holder) {
    @unwatch(holder)
    answer = ask_for_watch(edit @watches, @top, @tree, id)
  }

  if answer.is_granted {
    @scores.mark_watched(id)
    @early_queue.swap_remove(id)
  }

  answer
}

// A folder that's moved may bring a watch that's still held under its old path. But a mount can
// give a folder two paths at once, and then the first keeps it, unless only the second is pinned.
fn Monitor.takes_over(self, id: FolderId, holder: FolderId) -> Bool {
  (@scores.is_pinned(id) and not @scores.is_pinned(holder)) or disk.has_gone(@top, @tree, holder)
}

// Returns whether it gave the folder a watch that's surely on that folder. A provisional watch is
// asked for afresh, since it may be on another.
fn Monitor.give_watch_for_scan(edit self, id: FolderId) -> Bool {
  claim identical(@tree, old @tree)
  claim before Watches.add(_, watched, _) { watched == id }
  claim if result {
    Watches.add(_, id, _) returned true and disk.has_stayed(_, _, id, _, _) returned true
  }

  // The path is vouched for from before the watch was asked for until after.
  claim before Watches.add(_, _, _) { disk.has_stayed never called }
  claim before disk.has_stayed(_, _, _, time, _) {
    last Monitor.give_watch returned answer and time == answer.asked_at
  }

  if @watching(id) is :provisional {
    @watches.remove(id)
    @scores.mark_unwatched(id)
  }

  last_doubt = @statuses[id].doubt.take()
  if not @deserves_watch(id) { return false }
  answer = @give_watch(id)
  if not answer.is_in_doubt(@top, @tree, @settings.settle) { return answer.is_granted }

  wait = if last_doubt is some(doubt) { doubt.wait * 2 } else { first_retry }
  retry_at = Clock.monotonic() + wait
  @statuses[id].doubt = Doubt { retry_at, wait }
  @schedule.plan_rescan(id, retry_at)
  @watches.doubt_refusal(id)
  false
}

fn Monitor.rely_on_watch(edit self, id: FolderId) {
  proved require @watches.has(id)

  @schedule.stop_polling(id)
}

// When to scan a folder out of turn: to settle a doubt about its watch, or else for its trial.
fn Monitor.next_rescan(self, id: FolderId) -> MonotonicTime? {
  if @statuses[id].doubt is some(doubt) { return doubt.retry_at }
  if not @could_watch(id) { return none }
  @scores.next_look(id, Clock.monotonic(), extra_spacing(@statuses[id].scan_time))
}

// The folder is scanned soon, since events that are still in the kernel's queue will be dropped.
fn Monitor.unwatch(edit self, id: FolderId) {
  claim every other: FolderId {
    @watches.has(other) == (other != id and (old @watches).has(other))
  }

  claim identical(@tree, old @tree) and identical(@scores.pinned, old @scores.pinned)
  claim every other: FolderId {
    @schedule.is_polled(other) or not (old @schedule).is_polled(other)
  }

  if not @watches.has(id) { return }
  @statuses[id].known_until = @known_until(id)
  @watches.remove(id)
  @scores.mark_unwatched(id)
  @schedule.hurry(id, @scores.is_pinned(id))
  @queue_for_early_watch(id)
}
