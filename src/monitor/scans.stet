// Scans the folders that the schedule names, as fast as the polling allowance lets it.
part of monitor

// The kernel doesn't report a write through a memory map, through a hard link in another folder or
// from another machine, and nor a mount. So watched folders are scanned too, this often.
const audit_period = 1m

fn Monitor.begin_audit(edit self) {
  @schedule.audit(@watches.folders())
  @watches.forget_refusals()
  @next_audit_at = Clock.monotonic() + audit_period
}

fn Monitor.scan_some(edit self) {
  // Each scan has been paid for, at the time when it was begun.
  claim before Monitor.scan(_, _) { Pacer.spend.calls.size == Monitor.scan.calls.size + 1 }
  claim before disk.scan(_, _, _, _) { Pacer.spend.calls.size == disk.scan.calls.size + 1 }
  claim before Pacer.spend(_, time) { last Clock.monotonic returned now and time == now }

  // The folder whose turn it is gets scanned.
  claim after Schedule.next(_, _) returned some(id) { Monitor.scan(_, id) called }

  // It stops only when the slice is over, the allowance is spent or no scan is due.
  claim if succeeds {
    last Schedule.next returned none
      or last Clock.monotonic returned now and (now >= @next_slice_at or not @pacer.is_ready(now))
  }

  @next_slice_at = Clock.monotonic() + scan_slice
  loop {
    now = Clock.monotonic()
    if now >= @next_slice_at or not @pacer.is_ready(now) { return }
    id = @schedule.next(now) else return
    @pacer.spend(now)
    @scan(id)
    @schedule.note_scan(now, Clock.monotonic())
  }
}

fn Monitor.scan(edit self, id: FolderId) {
  claim disk.scan.calls.size == 1
  claim before disk.scan(top, known, folder, _) {
    top == old @top and identical(known, old @tree) and folder == id
  }

  claim after disk.scan(_, _, _, _) returned look { Monitor.absorb(_, id, look) called }

  // The watch comes first, so that no change can fall between the scan and the watch.
  claim before Watches.add(_, watched, _) { watched == id and disk.scan never called }

  // Polling stops only for a watched folder, and only once all of it has been seen.
  claim never uses Schedule.stop_polling except [Monitor.rely_on_watch]
  claim before Schedule.stop_polling(_, left) {
    left == id and last disk.scan returned :found(Findings { problem: none, .. })
  }

  // A watch that the folder already had isn't enough for that, and nor is one that's in doubt.
  claim before Schedule.stop_polling(_, _) {
    Watches.add(_, id, _) returned true and disk.has_stayed(_, _, id, _, _) returned true
  }

  has_sure_watch = @give_watch_for_scan(id)
  began = Clock.monotonic()
  look = disk.scan(@top, @tree, id, @left_out)
  @absorb(id, look)
  if look is :found(Findings { problem: none, sightings }) {
    scan_time = Clock.monotonic() - began
    @statuses[id] = Status { known_until: began, scan_time, doubt: @statuses[id].doubt }
    @disk_speed.note(scan_time, sightings.size)
    @scores.mark_scanned(id)
    if has_sure_watch and @watches.has(id) { return @rely_on_watch(id) }
    if @watches.was_refused(id) { return }
  }

  @queue_for_early_watch(id)
}
