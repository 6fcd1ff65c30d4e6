// The kernel's watches. No other module may use the Watch port, so the allowance is kept here.
import io
import system { FsError }
import tasks
import unix { Watch, Watcher }
import ./tree { FolderId }

// What the kernel said, in terms of folders.
pub type Notice =
  | entry(FolderId, Text)  // something happened to this name
  | itself(FolderId)       // the folder's own metadata changed
  | ended(FolderId)        // the folder was removed, moved or unmounted
  | overflow               // notices were lost

pub type Watches {
  watcher: Watcher?,  // none if the allowance is 0
  pub readonly allowance: Size,
  // The allowance, or less while the system has no more watches to give.
  ceiling: Size,
  // Every watch that the kernel may still hold for us, by its id.
  pub readonly holders: Map<Int, FolderId> = Map(),
  ids: Map<FolderId, Int> = Map(),
  // Each with the id of the watch that it has under another path, if that was the reason.
  refused: Map<FolderId, Int?> = Map(),
  // Every event from before this time has been read.
  pub readonly heard_until: MonotonicTime = MonotonicTime.distant_past(),
}
  claim @holders.size <= @allowance and @ceiling <= @allowance

  // A folder counts as watched just when the events of a watch of its own lead to it.
  claim every folder, id in @ids { @holders.get(id) == folder }
  claim every id, folder in @holders { @ids.get(folder) == id }
  claim @watcher is not none or @ids.is_empty()

fn failure(reason: FsError) -> io.Error { io.Error { path: "inotify", reason } }

pub fn Watches.open(allowance: Size) -> Watches {
  claim if succeeds { result.allowance == allowance and result.holders.is_empty() }
  claim if succeeds {
    every folder: FolderId { not result.has(folder) }
  }

  if allowance == 0 { return Watches { watcher: none, allowance, ceiling: 0 } }
  match Watch.open() {
    :ok(watcher) => Watches { watcher, allowance, ceiling: allowance }
    :failed(reason) => fail failure(reason)
  }
}

pub fn Watches.has(self, folder: FolderId) -> Bool { @ids.has(folder) }

pub fn Watches.folders(self) -> List<FolderId> { @ids.keys() }

pub fn Watches.has_room(self) -> Bool { @holders.size < @ceiling }

// A refusal for the sake of another path's watch ends with that watch.
pub fn Watches.was_refused(self, folder: FolderId) -> Bool {
  reason = @refused.get(folder) else return false
  if reason is some(id) { @holders.has(id) } else { true }
}

pub fn Watches.refused_for(self, folder: FolderId) -> FolderId? {
  reason = try @refused.get(folder)
  @holders.get(try reason)
}

// Has the kernel asked again for what it has refused, since others may have given their watches up.
pub fn Watches.forget_refusals(edit self) {
  claim identical(@holders, old @holders) and @allowance == old @allowance

  @ceiling = @allowance
  @refused.clear()
}

// Takes back a refusal that may only mean that the folder was away or unreadable for a moment.
pub fn Watches.doubt_refusal(edit self, folder: FolderId) {
  claim identical(self, Watches { ..old self, refused: @refused })

  @refused.swap_remove(folder)
}

// Returns whether the folder is now watched. One that isn't can still be polled.
pub fn Watches.add(edit self, folder: FolderId, path: Path) -> Bool {
  require not @has(folder)

  // The kernel is asked only when there's room, and whatever it gives is counted.
  claim before Watch.add(_, _) { old @holders.size < old @allowance }
  claim Watch.add.calls.size <= 1
  claim every Watch.add(_, _) returned answer {
    if answer is :ok(id) { @holders.has(id) }
  }

  claim every id, _ in old @holders { @holders.has(id) }
  claim every other: FolderId {
    @has(other) == if other == folder { result } else { (old self).has(other) }
  }

  claim if result { Watch.add(path: path) returned :ok(_) }
  claim @allowance == old @allowance

  if not @has_room() { return false }
  watcher = @watcher else return false
  @refused.swap_remove(folder)  // Only the latest answer counts.
  match Watch.add(watcher, path) {
    :ok(id) if not @holders.has(id) => {
      @holders[id] = folder
      @ids[folder] = id
      return true
    }
    // The kernel has one watch for a folder, however many paths it has after a move or a mount.
    :ok(id) => @refused[folder] = id
    :failed(:full) => @ceiling = @holders.size
    :failed(_) => @refused[folder] = none
  }

  false
}

pub fn Watches.remove(edit self, folder: FolderId) {
  // A watch is counted until the kernel has been told to remove it.
  claim every id, _ in old @holders { @holders.has(id) or Watch.remove(id: id) called }
  claim every other: FolderId { @has(other) == (other != folder and (old self).has(other)) }
  claim @allowance == old @allowance

  id = @ids.get(folder) else return
  watcher = @watcher else panic("only a watcher gives ids")

  // Linux only fails this if there's no such watch, as when its folder has been removed.
  _ = Watch.remove(watcher, id)
  @holders.swap_remove(id)
  @ids.swap_remove(folder)
}

// A read that leaves events in the kernel's queue has filled its buffer, which takes 240 or more.
const short_read = 100

// Waits for notices. Returns none if there was nothing to read in all that time.
pub fn Watches.read(edit self, patience: Duration) -> List<Notice>? {
  watcher = @watcher else {
    _ = tasks.sleep(patience)
    return none
  }

  began = Clock.monotonic()
  match tasks.limit_waits(patience, () => Watch.read(watcher)) {
    :ok(changes) => {
      has_lost_events = changes.any(change => change.kind is :events_lost)
      if changes.size < short_read and not has_lost_events { @heard_until = began }
      changes.filter_map(change => @notice_of(change))
    }
    :timed_out => {
      @heard_until = min(began + patience, Clock.monotonic())
      none
    }
    :canceled => []
    :malformed => [:overflow]
    :failed(reason) => fail failure(reason)
  }
}

// Events of a watch that has been removed are dropped. Its folder is polled, and a scan finds them.
fn Watches.notice_of(self, change: unix.Change) -> Notice? {
  if change.kind is :events_lost { return :overflow }
  folder = try @holders.get(change.id)
  if change.kind is :watch_ended { return :ended(folder) }
  if change.name.is_empty() { return :itself(folder) }
  :entry(folder, system.decode_file_name(change.name))
}
