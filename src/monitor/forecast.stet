// Forecasts the delays, for the report.
part of monitor

fn Monitor.report_delays(edit self) {
  @stream.add(:delays(@delays(Clock.monotonic())))
  @next_report_at = Clock.monotonic() + @settings.report_every
}

// An area's delay covers every change that has been made there so far, from when it was made to
// when its line is written.
fn Monitor.delays(self, now: MonotonicTime) -> Delays {
  var summary = Areas(@settings.area_depth)

  // A line is held for `settle`. The loop may also be in the middle of other work when a change can
  // be heard, looked at and written, and a scan of a huge folder overruns its slice.
  var longest_scan = 0s
  for _, status in @statuses { longest_scan = max(longest_scan, status.scan_time) }
  margin = @settings.settle + (scan_slice + hint_slice) * 3 + longest_scan

  var top_delay = 0s
  @schedule.forecast(
    now,
    @pacer.interval(),
    id => @statuses[id].scan_time,
    (id, wait) => {
      status = @statuses[id]
      delay = now - status.known_until + @stream.with_saving(wait + margin)
      if id == tree.top { top_delay = delay }
      coverage: Coverage = if @watches.has(id) { :watched(delay) } else { :polled(delay) }
      summary.add(@tree.folders[id].path, if status.is_unreadable { :unreadable } else { coverage })
    },
  )

  // All the hints may be ahead of a change, and they get one slice for each slice of scans.
  backlog = @disk_speed.time_for(@hints.size()) * ((hint_slice + scan_slice) / hint_slice)
  for id in @watches.folders() {
    if @watching(id) is :provisional { continue }  // It has the delay of a polled folder.
    folder = @tree.folders[id]
    var delay = now - @known_until(id) + @stream.with_saving(@settings.settle + backlog + margin)

    // An area allows for each folder above it but the top. What replaces this one needs a scan too.
    if folder.parent == tree.top and @may_go_unheard(id) {
      is_checked = @settings.pins.has(folder.path)
      delay = if is_checked {
        delay + pin_check_period + longest_wait
      } else {
        max(delay, top_delay)
      }

      delay += extra_spacing(@pacer.interval())
    }

    summary.add(folder.path, :watched(delay))
  }

  Delays { round: @schedule.rounds.number, watches: @watches.holders.size, areas: summary.sorted() }
}

// A change in a watched folder may still be in the kernel's queue, or among the hints.
fn Monitor.known_until(self, id: FolderId) -> MonotonicTime {
  scanned = @statuses[id].known_until
  if @watching(id) is not :relied_on { return scanned }
  max(scanned, min(@watches.heard_until, @hints.since()))
}

// Whether this folder could be removed while it's in use, with no watch hearing of that. One that
// holds something has to be emptied first, which its own watch hears.
fn Monitor.may_go_unheard(self, id: FolderId) -> Bool {
  folder = @tree.folders[id]
  @watches.has(id)
    and folder.entries.stamps.is_empty()
    and folder.parent is some(parent)
    and @watching(parent) is not :relied_on
}
