// Turns what a look found into lines, and keeps up with the folders that come and go.
part of monitor

spec fn Monitor.has_no_new_watch(self, before: Monitor) -> Bool {
  every id: FolderId { not @watches.has(id) or before.watches.has(id) }
}

fn Monitor.absorb(edit self, id: FolderId, look: Look) {
  proved require look.has_no_name_twice()

  claim if look is :found(findings) { Monitor.record(_, id, findings) called }
  claim @has_no_new_watch(old self)

  match look {
    :found(findings) => @record(id, findings)
    :gone => @trace_loss(id)
  }
}

// A watch stays with its folder and not with its path. It hears nothing when a folder above is
// moved or a link is switched, and nor of a removal while the folder is in use. Below the top, the
// parent finds those.
fn Monitor.check_top(edit self) {
  if disk.has_gone(@top, @tree, tree.top) { @trace_loss(tree.top) }
}

// A folder is no longer at its path. The change to report is in the nearest folder above it that
// is.
fn Monitor.trace_loss(edit self, id: FolderId) {
  // Its hints have been used up, so if it turns out to be back, only a scan can find their changes.
  claim if succeeds { Monitor.unwatch(_, id) called }
  claim @has_no_new_watch(old self)

  var lost = id
  while @tree.folders[lost].parent is some(parent) {
    invariant lost == id or Monitor.unwatch(_, id) called

    @unwatch(lost)
    name: Text = @tree.folders[lost].name()
    if disk.check(@top, @tree, parent, [name], @left_out) is :found(findings) {
      return @record(parent, findings)
    }

    lost = parent
  }

  names = @tree.folders[tree.top].entries.stamps.keys()
  @record(tree.top, Findings { sightings: names.map(name => Sighting { name, stamp: none }) })
  fail TopIsGone {}
}

// Every change that's reported passes through here.
fn Monitor.record(edit self, id: FolderId, findings: Findings) {
  proved require tree.has_no_name_twice(findings.sightings)

  // All that was seen is compared with this folder, and each change that results becomes one line.
  claim before Tree.observe(_, folder, seen) { folder == id and seen == findings.sightings }
  claim Tree.observe.calls.size == 1
  claim last Tree.observe returned outcome
    and @stream.has_gained((old @stream).waiting(), outcome.changes)

  // A folder that couldn't all be read is left to the scans.
  claim if findings.problem is not none { not @watches.has(id) }
  claim @has_no_new_watch(old self)

  known_until = @known_until(id)
  @tree.learn_devices(id, findings.sightings)
  Outcome { changes, added, dropped } = @tree.observe(id, findings.sightings)
  @stream.add_changes(changes)
  for at, folder in dropped {
    invariant every other: FolderId {
      (@watches.has(other) or @schedule.is_polled(other))
        == ((old @tree).folders.has(other) and not dropped[..at].has(other))
    }

    @statuses.swap_remove(folder)
    @schedule.forget(folder)
    @scores.remove(folder)
    @watches.remove(folder)
    @early_queue.swap_remove(folder)
  }

  for at, folder in added {
    invariant every other: FolderId {
      (@watches.has(other) or @schedule.is_polled(other))
        == (@tree.folders.has(other) and ((old @tree).folders.has(other) or added[..at].has(other)))
    }

    @statuses[folder] = Status { known_until }
    is_pinned = is_under_pin(@tree.folders[folder], @settings, @scores)
    @scores.add(folder, Clock.monotonic(), is_pinned)
    @schedule.hurry(folder, is_pinned)
  }

  for folder in added { @queue_for_early_watch(folder) }
  @note_problem(id, findings)
  if not changes.is_empty() {
    @scores.note_change(id, Clock.monotonic())
    if @deserves_watch(id) { @schedule.hurry(id, @scores.is_pinned(id)) }
  }

  // One point a round may never be enough for a watch, so a change begins a trial.
  if not changes.is_empty() or @schedule.has_rescan(id) {
    @schedule.plan_rescan(id, @next_rescan(id))
  }
}

// A folder that can't be read is reported once, and then polled until a scan of it succeeds.
fn Monitor.note_problem(edit self, id: FolderId, findings: Findings) {
  claim if findings.problem is not none { not @watches.has(id) }
  claim identical(@tree, old @tree) and @has_no_new_watch(old self)
  claim @stream.has_gained((old @stream).waiting(), [])

  problem = findings.problem else return
  @unwatch(id)
  if replace(edit @statuses[id].is_unreadable, true) { return }
  @stream.add(:unreadable(Problem { path: @tree.folders[id].shown_path(), reason: "{problem}" }))
}
