// Decides which folder is scanned next: the one whose turn it is, or now and then one that
// shouldn't wait, such as a folder that has just appeared.
//
// At each of these choices the first kind goes first, and the second has a Share of one in four:
// - a round's turns, or extra scans
// - of the extra scans, those for hurried folders and rescans, or audits
// - of the former, hurried folders, or rescans
// - of the hurried folders, pinned ones, or the others
import ./rescans { Rescans }
import ./rounds { Rounds }
import ./share { Share, most_ahead }
import ./tree { FolderId }

// A few polled folders aren't scanned hundreds of times a second just because the allowance is
// large.
const shortest_round = 1s

pub type Schedule {
  pub readonly rounds: Rounds = Rounds(),
  next_round_at: MonotonicTime = MonotonicTime.distant_past(),
  next_extra_at: MonotonicTime = MonotonicTime.distant_past(),
  was_extra: Bool = false,  // whether the last scan was an extra one
  hurried: Deque<FolderId> = Deque(),
  hurried_pinned: Deque<FolderId> = Deque(),
  in_hurried: Set<FolderId> = Set(),  // what's in either of those
  audits: Set<FolderId> = Set(),
  rescans: Rescans = Rescans(),
  extra_share: Share = Share(),
  audit_share: Share = Share(),
  rescan_share: Share = Share(),
  unpinned_share: Share = Share(),
}
  // Nothing but `next` takes a turn, begins a round or puts the next one off.
  claim every method except [next, take_extra] {
    identical(@rounds.due, old @rounds.due) and @next_round_at == old @next_round_at
  }

pub fn Schedule.new() -> Schedule { Schedule {} }

pub fn Schedule.is_polled(self, id: FolderId) -> Bool { @rounds.polled.has(id) }

// Whether this folder is now polled or not, as given, and all the others are as they were.
spec fn Schedule.only_sets(self, before: Schedule, id: FolderId, is_polled: Bool) -> Bool {
  every other: FolderId {
    @is_polled(other) == if other == id { is_polled } else { before.is_polled(other) }
  }
}

pub fn Schedule.poll(edit self, id: FolderId) {
  claim @only_sets(old self, id, true)
  claim @scans_left() == (old self).scans_left()

  @rounds.join(id)
}

pub fn Schedule.stop_polling(edit self, id: FolderId) {
  claim @only_sets(old self, id, false)
  claim @scans_left() == (old self).scans_left()

  @rounds.leave(id)
  @rescans.remove(id)
}

// Polls a folder, and asks for an extra scan of it soon.
pub fn Schedule.hurry(edit self, id: FolderId, is_pinned: Bool = false) {
  claim @only_sets(old self, id, true)
  claim @scans_left() == (old self).scans_left()

  @poll(id)
  if not @in_hurried.add(id) { return }
  if is_pinned { @hurried_pinned.push_back(id) } else { @hurried.push_back(id) }
}

// Asks for an extra scan of each of these, some time. It's ignored until the last lot is done.
pub fn Schedule.audit(edit self, ids: [FolderId]) {
  claim @scans_left() == (old self).scans_left()

  if @audits.is_empty() { @audits.extend(ids) }
}

pub fn Schedule.has_rescan(self, id: FolderId) -> Bool { @rescans.has(id) }

// Asks for an extra scan of a polled folder at that time. With no time, it withdraws the request.
pub fn Schedule.plan_rescan(edit self, id: FolderId, scan_at: MonotonicTime?) {
  claim identical(@rounds, old @rounds) and @scans_left() == (old self).scans_left()

  if scan_at is some(time) { @rescans.plan(id, time) } else { @rescans.remove(id) }
}

// Makes sure that `next` doesn't return a folder that no longer exists.
pub fn Schedule.forget(edit self, id: FolderId) {
  claim @only_sets(old self, id, false)
  claim @scans_left() == (old self).scans_left()

  @rounds.leave(id)
  @rescans.remove(id)
  @audits.swap_remove(id)
}

// The most scans that can be made before this round is over. Nothing makes it grow during a round,
// and every scan makes it shrink, so no amount of other work can hold a round up.
spec fn Schedule.scans_left(self) -> Int {
  // Other work may add a third to the turns, counting those since the last extra scan. That promise
  // is written out here, and not taken from `most_ahead`, so that the proof holds the code to it.
  turns_per_extra = 3
  turns = @rounds.due.size
  if @rounds.due.is_empty() { 0 } else { turns + (turns + @extra_share.ahead) / turns_per_extra }
}

// The earliest time at which `next` may have a folder.
pub fn Schedule.ready_at(self) -> MonotonicTime {
  // A caller that sleeps until then misses no turn, and no round.
  claim if not @rounds.due.is_empty() { result == MonotonicTime.distant_past() }
  claim every _ in @rounds.polled { result <= @next_round_at }

  is_idle = @rounds.due.is_empty() and @in_hurried.is_empty() and @audits.is_empty()
  if not is_idle { return MonotonicTime.distant_past() }
  if @rounds.upcoming.is_empty() { return @rescans.ready_at() }
  min(@next_round_at, @rescans.ready_at())
}

// Returns the folder to scan now, which the caller then has to scan.
pub fn Schedule.next(edit self, now: MonotonicTime) -> FolderId? {
  claim if (old self).scans_left() > 0 { @scans_left() < (old self).scans_left() }

  // A polled folder leaves the round only by being scanned.
  claim every id in @rounds.polled {
    if (old @rounds).due.has(id) { @rounds.due.has(id) or result == id }
  }

  claim identical(@rounds.polled, old @rounds.polled)
  claim if result is none { @rounds.due.is_empty() }

  // Once a round is over and a second old, the next one begins, with every polled folder in it.
  spec is_time = (old @rounds).due.is_empty() and now >= old @next_round_at
  claim every id in @rounds.polled {
    if is_time { @rounds.due.has(id) or result == id }
  }

  claim @next_round_at == old @next_round_at or (is_time and @next_round_at == now + 1s)

  // Until then, no folder gets another turn.
  claim every id in @rounds.due { is_time or (old @rounds).due.has(id) }

  if @rounds.due.is_empty() and now >= @next_round_at and not @rounds.upcoming.is_empty() {
    @rounds.begin()
    @next_round_at = now + shortest_round
    @next_extra_at = now  // A stall in an extra scan isn't paid for beyond its round.
  }

  if @extra_share.is_due() and now >= @next_extra_at and @take_extra(now) is some(id) { return id }

  id = @rounds.take_turn() else return @take_extra(now)
  @extra_share.give_way()
  @was_extra = false
  id
}

// Says how long the scan that `next` last asked for took.
pub fn Schedule.note_scan(edit self, began: MonotonicTime, ended: MonotonicTime) {
  claim identical(@rounds, old @rounds) and @scans_left() == (old self).scans_left()

  if @was_extra { @next_extra_at = began + extra_spacing(ended - began) }
}

// How far apart a round keeps extra scans that each take this long. So they have the same share of
// its time as of its scans.
pub fn extra_spacing(scan_time: Duration) -> Duration { scan_time * (1 + most_ahead) }

fn Schedule.take_extra(edit self, now: MonotonicTime) -> FolderId? {
  claim identical(@rounds, old @rounds) and @next_round_at == old @next_round_at
  claim @extra_share.ahead == if result is none { old @extra_share.ahead } else { 0 }

  id = try @take_audit_or_other(now)
  @extra_share.use()
  @was_extra = true
  id
}

fn Schedule.take_audit_or_other(edit self, now: MonotonicTime) -> FolderId? {
  // Audits come in lots, and a new lot isn't owed for the time when there was none.
  if @audits.is_empty() { return @take_hurried_or_rescan(now) }
  if not @audit_share.is_due() and @take_hurried_or_rescan(now) is some(id) {
    @audit_share.give_way()
    return id
  }

  id = @audits.key_at(@audits.size - 1)
  @audits.swap_remove(id)
  @audit_share.use()
  id
}

fn Schedule.take_hurried_or_rescan(edit self, now: MonotonicTime) -> FolderId? {
  is_rescan_due = @rescan_share.is_due() and @rescans.ready_at() <= now
  if not is_rescan_due and @take_hurried() is some(id) {
    @rescan_share.give_way()
    return id
  }

  id = try @rescans.take_due(now)
  @rescan_share.use()
  id
}

fn Schedule.take_hurried(edit self) -> FolderId? {
  loop {
    is_unpinned_due = @unpinned_share.is_due() and not @hurried.is_empty()
    is_pinned = not is_unpinned_due and not @hurried_pinned.is_empty()
    edit queue = if is_pinned { @hurried_pinned } else { @hurried }
    id = try queue.pop_front()
    @in_hurried.swap_remove(id)
    if not @is_polled(id) { continue }
    if is_pinned { @unpinned_share.give_way() } else { @unpinned_share.use() }
    return id
  }
}

// Tells `note` the longest that each polled folder may have to wait for its turn to be over. That's
// if every extra scan is used. A scan takes `interval`, or its folder's `cost` if that's more.
pub fn Schedule.forecast(
  self,
  now: MonotonicTime,
  interval: Duration,
  cost: fn(FolderId) -> Duration,
  note: fn(FolderId, Duration),
) {
  var wait = 0s
  for number, round in [@rounds.due.keys().reversed(), @rounds.upcoming.keys()] {
    if number > 0 { wait = max(wait, @next_round_at - now) }
    wait += interval  // An extra scan may come first.
    for id in round {
      // A folder that has left may be back in time for its turn.
      turn = if @is_polled(id) { max(interval, cost(id)) } else { interval }
      wait += turn + turn / most_ahead
      if @is_polled(id) { note(id, wait) }
    }
  }
}
