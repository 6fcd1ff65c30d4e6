// Decides which folder is scanned next: the one whose turn it is, or now and then one that
// shouldn't wait, such as a folder that has just appeared.
import ./rounds { Rounds }
import ./tree { FolderId }
import ./trials { Trials }

// A few polled folders aren't scanned hundreds of times a second just because the allowance is
// large.
const shortest_round = 1s

// While a round is under way, it gets this many scans for each one that's made out of turn, and
// this many times as long as that one took.
const turns_per_extra = 3

// While audits are waiting, other folders get this many extra scans for each of them.
const extras_per_audit = 3

// While both are waiting, hurried folders get this many scans for each one of a folder on trial.
const hurries_per_trial = 3

// While both are hurried, pinned folders get this many scans for each one of another folder.
const pinned_per_other = 3

type Streak = Int where 0 <= it <= turns_per_extra

pub type Schedule {
  pub readonly rounds: Rounds = Rounds(),
  next_round_at: MonotonicTime = MonotonicTime.distant_past(),
  streak: Streak = 0,  // turns since the last extra scan
  next_extra_at: MonotonicTime = MonotonicTime.distant_past(),
  hurried: Deque<FolderId> = Deque(),
  hurried_pinned: Deque<FolderId> = Deque(),
  in_hurried: Set<FolderId> = Set(),  // what's in either of those
  pinned_streak: Int = 0,             // scans of hurried pinned folders since the last of another
  audits: Set<FolderId> = Set(),
  overtakes: Int = 0,  // extra scans that have gone ahead of the next audit
  trials: Trials = Trials(),
  hurries: Int = 0,  // scans of hurried folders since the last one for a trial
}
  // Nothing but `next` takes a turn, begins a round or puts the next one off.
  claim every method except [next, take_extra] {
    identical(@rounds.due, old @rounds.due) and @next_round_at == old @next_round_at
  }

pub fn Schedule.new() -> Schedule { Schedule {} }

pub fn Schedule.is_polled(self, id: FolderId) -> Bool { @rounds.polled.has(id) }

// Whether this folder is now polled or not, as given, and all the others are as they were.
spec fn Schedule.only_sets(self, before: Schedule, id: FolderId, is_polled: Bool) -> Bool {
  every other: FolderId {
    @is_polled(other) == if other == id { is_polled } else { before.is_polled(other) }
  }
}

pub fn Schedule.poll(edit self, id: FolderId) {
  claim @only_sets(old self, id, true)
  claim @scans_left() == (old self).scans_left()

  @rounds.join(id)
}

pub fn Schedule.stop_polling(edit self, id: FolderId) {
  claim @only_sets(old self, id, false)
  claim @scans_left() == (old self).scans_left()

  @rounds.leave(id)
  @trials.remove(id)
}

// Polls a folder, and asks for an extra scan of it soon.
pub fn Schedule.hurry(edit self, id: FolderId, is_pinned: Bool = false) {
  claim @only_sets(old self, id, true)
  claim @scans_left() == (old self).scans_left()

  @poll(id)
  if not @in_hurried.add(id) { return }
  if is_pinned { @hurried_pinned.push_back(id) } else { @hurried.push_back(id) }
}

// Asks for an extra scan of each of these, some time. It's ignored until the last lot is done.
pub fn Schedule.audit(edit self, ids: [FolderId]) {
  claim @scans_left() == (old self).scans_left()

  if @audits.is_empty() { @audits.extend(ids) }
}

pub fn Schedule.is_on_trial(self, id: FolderId) -> Bool { @trials.has(id) }

// Asks for an extra scan of a folder that may win a watch. With no time, it ends the folder's
// trial.
pub fn Schedule.set_trial(edit self, id: FolderId, scan_at: MonotonicTime?) {
  claim identical(@rounds, old @rounds) and @scans_left() == (old self).scans_left()

  if scan_at is some(time) { @trials.plan(id, time) } else { @trials.remove(id) }
}

// Makes sure that `next` doesn't return a folder that no longer exists.
pub fn Schedule.forget(edit self, id: FolderId) {
  claim @only_sets(old self, id, false)
  claim @scans_left() == (old self).scans_left()

  @rounds.leave(id)
  @trials.remove(id)
  @audits.swap_remove(id)
}

// The most scans that can be made before this round is over. Nothing makes it grow during a round,
// and every scan makes it shrink, so no amount of other work can hold a round up.
spec fn Schedule.scans_left(self) -> Int {
  if @rounds.due.is_empty() { 0 } else { @rounds.due.size + (@rounds.due.size + @streak) / 3 }
}

// The earliest time at which `next` may have a folder.
pub fn Schedule.ready_at(self) -> MonotonicTime {
  // A caller that sleeps until then misses no turn, and no round.
  claim if not @rounds.due.is_empty() { result == MonotonicTime.distant_past() }
  claim every _ in @rounds.polled { result <= @next_round_at }

  is_idle = @rounds.due.is_empty() and @in_hurried.is_empty() and @audits.is_empty()
  if not is_idle { return MonotonicTime.distant_past() }
  if @rounds.upcoming.is_empty() { return @trials.ready_at() }
  min(@next_round_at, @trials.ready_at())
}

// Returns the folder to scan now, which the caller then has to scan.
pub fn Schedule.next(edit self, now: MonotonicTime) -> FolderId? {
  claim if (old self).scans_left() > 0 { @scans_left() < (old self).scans_left() }

  // A polled folder leaves the round only by being scanned.
  claim every id in @rounds.polled {
    if (old @rounds).due.has(id) { @rounds.due.has(id) or result == id }
  }

  claim identical(@rounds.polled, old @rounds.polled)
  claim if result is none { @rounds.due.is_empty() }

  // Once a round is over and a second old, the next one begins, with every polled folder in it.
  spec is_time = (old @rounds).due.is_empty() and now >= old @next_round_at
  claim every id in @rounds.polled {
    if is_time { @rounds.due.has(id) or result == id }
  }

  claim @next_round_at == old @next_round_at or (is_time and @next_round_at == now + 1s)

  // Until then, no folder gets another turn.
  claim every id in @rounds.due { is_time or (old @rounds).due.has(id) }

  if @rounds.due.is_empty() and now >= @next_round_at and not @rounds.upcoming.is_empty() {
    @rounds.begin()
    @next_round_at = now + shortest_round
    @next_extra_at = now  // A stall in an extra scan isn't paid for beyond its round.
  }

  if @streak == turns_per_extra and now >= @next_extra_at and @take_extra(now) is some(id) {
    return id
  }

  id = @rounds.take_turn() else return @take_extra(now)
  @streak = min(@streak + 1, turns_per_extra)
  id
}

// Says how long the scan that `next` last asked for took.
pub fn Schedule.note_scan(edit self, began: MonotonicTime, ended: MonotonicTime) {
  claim identical(@rounds, old @rounds) and @scans_left() == (old self).scans_left()

  was_extra = @streak == 0
  if was_extra { @next_extra_at = began + extra_spacing(ended - began) }
}

// How far apart a round keeps extra scans that each take this long.
pub fn extra_spacing(scan_time: Duration) -> Duration { scan_time * (1 + turns_per_extra) }

fn Schedule.take_extra(edit self, now: MonotonicTime) -> FolderId? {
  claim identical(@rounds, old @rounds) and @next_round_at == old @next_round_at
  claim @streak == if result is none { old @streak } else { 0 }

  is_audit_due = @overtakes >= extras_per_audit and not @audits.is_empty()
  if not is_audit_due and @take_hurried_or_trial(now) is some(id) {
    if not @audits.is_empty() { @overtakes += 1 }
    @streak = 0
    return id
  }

  if @audits.is_empty() { return none }
  id = @audits.key_at(@audits.size - 1)
  @audits.swap_remove(id)
  @overtakes = 0
  @streak = 0
  id
}

fn Schedule.take_hurried_or_trial(edit self, now: MonotonicTime) -> FolderId? {
  is_trial_due = @hurries >= hurries_per_trial and @trials.ready_at() <= now
  while not is_trial_due {
    is_pinned =
      not @hurried_pinned.is_empty() and (@pinned_streak < pinned_per_other or @hurried.is_empty())
    edit queue = if is_pinned { @hurried_pinned } else { @hurried }
    id = queue.pop_front() else break
    @in_hurried.swap_remove(id)
    if @is_polled(id) {
      @hurries += 1
      @pinned_streak = if is_pinned { @pinned_streak + 1 } else { 0 }
      return id
    }
  }

  id = try @trials.take_due(now)
  @hurries = 0
  id
}

// Tells `note` the longest that each polled folder may have to wait for its turn to be over. That's
// if every extra scan is used. A scan takes `interval`, or its folder's `cost` if that's more.
pub fn Schedule.forecast(
  self,
  now: MonotonicTime,
  interval: Duration,
  cost: fn(FolderId) -> Duration,
  note: fn(FolderId, Duration),
) {
  var wait = 0s
  for number, round in [@rounds.due.keys().reversed(), @rounds.upcoming.keys()] {
    if number > 0 { wait = max(wait, @next_round_at - now) }
    wait += interval  // An extra scan may come first.
    for id in round {
      // A folder that has left may be back in time for its turn.
      turn = if @is_polled(id) { max(interval, cost(id)) } else { interval }
      wait += turn + turn / turns_per_extra
      if @is_polled(id) { note(id, wait) }
    }
  }
}
