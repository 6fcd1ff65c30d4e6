// Forecasts the delays, for the report.
part of monitor

fn Monitor.report_delays(edit self) {
  @stream.add(:delays(@delays(Clock.monotonic())))
  @next_report_at = Clock.monotonic() + @settings.report_every
}

// An area's delay covers every change that has been made there so far, from when it was made to
// when its line is written.
fn Monitor.delays(self, now: MonotonicTime) -> Delays {
  var summary = Areas(@settings.area_depth)

  // A line is held for `settle`. The loop may also be in the middle of other work when a change can
  // be heard, looked at and written, and a scan of a huge folder overruns its slice.
  var longest_scan = 0s
  for _, status in @statuses { longest_scan = max(longest_scan, status.scan_time) }
  margin = @settings.settle + (scan_slice + hint_slice) * 3 + longest_scan

  // A folder whose watch is provisional has its turn like any other that's polled.
  var top_delay = 0s
  @schedule.forecast(
    now,
    @pacer.interval(),
    id => @statuses[id].scan_time,
    (id, wait) => {
      status = @statuses[id]
      delay = now - status.known_until + @stream.with_saving(wait + margin)
      if id == tree.top { top_delay = delay }
      coverage: Coverage = if @watches.has(id) { :watched(delay) } else { :polled(delay) }
      summary.add(@tree.folders[id].path, if status.is_unreadable { :unreadable } else { coverage })
    },
  )

  // All the hints may be ahead of a change, and they get one slice for each slice of scans.
  backlog = @disk_speed.time_for(@hints.size()) * ((hint_slice + scan_slice) / hint_slice)
  wait_for_hint = @stream.with_saving(@settings.settle + backlog + margin)
  var below_top = List<(FolderId, Duration)>()
  for id in @watches.folders() {
    if @watching(id) is :provisional { continue }
    folder = @tree.folders[id]
    delay = now - @known_until(id) + wait_for_hint
    summary.add(folder.path, :watched(delay))
    if folder.parent == tree.top { below_top.push((id, delay)) }
  }

  @allow_for_folders_above(edit summary, top_delay, below_top)
  Delays { round: @schedule.rounds.number, watches: @watches.holders.size, areas: summary.sorted() }
}

// Adds what the delays owe to the folders above. A watch hears neither of a move of one of those,
// nor of its own folder's removal while that's in use, so such news has to come from above.
// `below_top` has each folder directly below the top whose watch is relied on, with its own delay.
fn Monitor.allow_for_folders_above(
  self,
  edit summary: Areas,
  top_delay: Duration,
  below_top: [(FolderId, Duration)],
) {
  // The folders above that are in the same area count toward it already.
  summary.raise_watched_to_areas_above()

  // That leaves the top. Its move is checked for at every step, so only a removal waits for its
  // turn.
  for (id, own) in below_top {
    if not @may_go_unheard(id) { continue }

    // The loop doesn't wake for a pin's check, which can therefore be late by one wait.
    noticed = if @needs_pin_check(id) {
      own + pin_check_period + longest_wait
    } else {
      max(own, top_delay)
    }

    // What's in a folder that replaces this one then has to wait for an extra scan.
    summary.raise(@tree.folders[id].path, noticed + extra_spacing(@pacer.interval()))
  }
}

// A change in a watched folder may still be in the kernel's queue, or among the hints.
fn Monitor.known_until(self, id: FolderId) -> MonotonicTime {
  scanned = @statuses[id].known_until
  if @watching(id) is not :relied_on { return scanned }
  max(scanned, min(@watches.heard_until, @hints.since()))
}

// Whether this folder could be removed while it's in use, with no watch hearing of that. One that
// holds something has to be emptied first, which its own watch hears.
fn Monitor.may_go_unheard(self, id: FolderId) -> Bool {
  folder = @tree.folders[id]
  @watches.has(id)
    and folder.entries.stamps.is_empty()
    and folder.parent is some(parent)
    and @watching(parent) is not :relied_on
}
