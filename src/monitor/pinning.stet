// What a pinned folder gets that others don't: an early watch, which comes ahead of its scan and is
// provisional until that, and checks of its own.
part of monitor

// How often a pin's own folder is checked, while it could be removed unheard.
const pin_check_period = 200ms

// The folder's parent has to be in `scores` already.
fn is_under_pin(folder: Folder, settings: Settings, scores: Scores) -> Bool {
  settings.pins.has(folder.path) or (folder.parent is some(parent) and scores.is_pinned(parent))
}

// A pinned folder that has no watch waits in the queue for `give_early_watches`.
fn Monitor.queue_for_early_watch(edit self, id: FolderId) {
  claim identical(@tree, old @tree) and identical(@schedule, old @schedule)
  claim every other: FolderId { @watches.has(other) == (old @watches).has(other) }

  if not @scores.is_pinned(id) or @watches.has(id) { return }
  @watches.doubt_refusal(id)
  @early_queue.add(id)
}

// Works through the queue until the deadline. It gets to one folder even if it has no time.
fn Monitor.give_early_watches(edit self, deadline: MonotonicTime) {
  while not @early_queue.is_empty() {
    id = @early_queue.key_at(@early_queue.size - 1)
    if @could_watch(id) {
      if not @deserves_watch(id) { return }  // Pinned folders have all the watches.
      @give_early_watch(id)
    }

    // If the system has run out of watches, the folder stays, and next takes another's.
    if not @could_watch(id) { @early_queue.swap_remove(id) }
    @watches.doubt_refusal(id)
    if Clock.monotonic() >= deadline { return }
  }
}

// The inventory gives pinned folders their watches in the order that it finds them, and keeps none
// that's in doubt. The rest get theirs now, while nobody has been told `ready`. If there are too
// few, those that were written last win.
fn Monitor.give_early_watches_by_score(edit self, ranked: [FolderId]) {
  for id in ranked {
    if not @scores.is_pinned(id) { return }
    if not @could_watch(id) { continue }
    if not @watches.has_room() { @unwatch(@scores.outscored_by(id) else return) }
    @give_early_watch(id)
  }
}

fn Monitor.give_early_watch(edit self, id: FolderId) {
  if @give_watch(id).is_granted { @schedule.hurry(id, @scores.is_pinned(id)) }
}

// The folder above a pin needn't be watched, so a pin's own folder may need checking as the top
// does.
fn Monitor.needs_pin_check(self, id: FolderId) -> Bool {
  @may_go_unheard(id) and @settings.pins.has(@tree.folders[id].path)
}

fn Monitor.check_pins(edit self) {
  @next_pin_check_at = Clock.monotonic() + pin_check_period
  for pin in @settings.pins.keys() {
    id = @tree.find(pin) else continue
    if @needs_pin_check(id) and disk.has_gone(@top, @tree, id) { @trace_loss(id) }
  }
}
