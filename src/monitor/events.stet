// Hears what the kernel says, and looks at the names that it mentions.
part of monitor

// A look is sized to fit that slice. The lower limit keeps the names of a rename together, and the
// upper one limits the overrun if the disk has suddenly slowed down.
const fewest_names_per_look = 4
const most_names_per_look = 200

// Even when there's work to do, the loop waits this long, so that it hears about the outside world.
const shortest_wait = 100us

fn Monitor.listen(edit self) {
  claim every Watches.read(_, _) returned answer {
    if answer is some(notices) {
      every notice in notices { @has_heeded(notice) }
    }
  }

  // While hints are overdue, events are left in the kernel's queue, which has a limit.
  now = Clock.monotonic()
  if @hints.ready_at() <= now {
    _ = tasks.sleep(0s)
    return
  }

  since = @watches.heard_until
  notices = @watches.read(min(max(@wake_at() - now, shortest_wait), longest_wait)) else return
  for at, notice in notices {
    invariant every done in notices[..at] { @has_heeded(done) }

    @hear(notice, since)
  }
}

// A name that's mentioned waits for a look, and a watch that can't be trusted isn't relied on.
spec fn Monitor.has_heeded(self, notice: Notice) -> Bool {
  match notice {
    :entry(id, name) => @settings.skip.has(name) or @hints.has(id, name)
    :itself(_) => true  // That's only tested.
    :ended(id) => not @watches.has(id)
    :overflow => every id: FolderId { @is_distrusted(id) }
  }
}

// Whether the folder has no watch, or else is pinned and polled as well.
spec fn Monitor.is_distrusted(self, id: FolderId) -> Bool {
  not @watches.has(id) or (@scores.is_pinned(id) and @schedule.is_polled(id))
}

// The notice is of something that happened after `since`.
fn Monitor.hear(edit self, notice: Notice, since: MonotonicTime) {
  claim @has_heeded(notice)
  claim every other: Notice {
    if (old self).has_heeded(other) { @has_heeded(other) }
  }

  match notice {
    :entry(id, name) => if not @settings.skip.has(name) {
      @hints.add(id, name, since, Clock.monotonic())
    }
    :itself(id) => if @tree.folders[id].parent is some(parent) {
      @hints.add(parent, @tree.folders[id].name(), since, Clock.monotonic())
    }
    :ended(id) => @unwatch(id)
    // The end of any watch may be among what was lost, so none of them can be trusted.
    :overflow => @distrust_all()
  }
}

fn Monitor.distrust_all(edit self) {
  claim every id: FolderId { @is_distrusted(id) }

  // However busy the others are, an overflow costs no pinned folder its watch.
  claim every id: FolderId {
    if (old @scores).is_pinned(id) { @watches.has(id) == (old @watches).has(id) }
  }

  ranked = @scores.highest_first(@watches.folders())
  for at, id in ranked {
    invariant every other: FolderId { @is_distrusted(other) or ranked[at..].has(other) }
    invariant identical(@scores.pinned, old @scores.pinned)
    invariant every other: FolderId {
      if @scores.is_pinned(other) { @watches.has(other) == (old @watches).has(other) }
    }

    @distrust(id)
  }
}

// Asks for a scan of a folder whose watch may have missed something. Only a pinned one keeps it, as
// a provisional one.
fn Monitor.distrust(edit self, id: FolderId) {
  claim @is_distrusted(id) and identical(@scores.pinned, old @scores.pinned)
  claim every other: FolderId {
    if (old self).is_distrusted(other) { @is_distrusted(other) }
  }

  claim every other: FolderId {
    if @scores.is_pinned(other) { @watches.has(other) == (old @watches).has(other) }
  }

  if not (@scores.is_pinned(id) and @watches.has(id)) { return @unwatch(id) }
  @statuses[id].known_until = @known_until(id)
  @schedule.hurry(id, @scores.is_pinned(id))
}

fn Monitor.follow_hints(edit self, deadline: MonotonicTime) {
  claim after Hints.take_ready(_, _, _) returned some((id, names)) {
    Monitor.follow(_, id, names) called
  }

  while Clock.monotonic() < deadline {
    most = @disk_speed.count_within(hint_slice).clamp(fewest_names_per_look, most_names_per_look)
    (id, names) = @hints.take_ready(Clock.monotonic(), most) else return
    @follow(id, names)
    @hints.mark_followed()
  }
}

fn Monitor.follow(edit self, id: FolderId, names: [Text]) {
  proved require disk.are_distinct(names)

  // The names are looked at unless their folder has gone, and what's found is taken in.
  claim if (old @tree).folders.has(id) {
    any disk.check(_, known, folder, given, _) returned _ {
      identical(known, old @tree) and folder == id and given == names
    }
  }

  claim before Monitor.absorb(_, folder, look) {
    folder == id and last disk.check returned found and identical(found, look)
  }

  claim if (old @tree).folders.has(id) { Monitor.absorb called }

  if not @tree.folders.has(id) { return }
  began = Clock.monotonic()
  look = disk.check(@top, @tree, id, names, @left_out)
  @absorb(id, look)
  if look is :found(_) { @check_spellings(id, names) }
  @disk_speed.note(Clock.monotonic() - began, names.size)
}

// A look may come between a rename and its hints, so two spellings may be in two looks.
fn Monitor.check_spellings(edit self, id: FolderId, names: [Text]) {
  var recent = Set.of(replace(edit @statuses[id].last_hints, copy names))
  recent.extend(names)
  if @tree.folders[id].entries.has_aliases(recent) { @distrust(id) }
}
