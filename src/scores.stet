// Scores folders by recent activity, and says which watched folder should give way to a busier one.
//
// A folder earns a point for each second in which it's seen to change, and its points halve with
// every half-life. Counting seconds and not changes keeps one bulk copy from outweighing an
// afternoon's editing. A pinned folder ranks above all that aren't, whatever their scores.
import sorted { SortedMap }
import ./tree { FolderId }

// A score is kept as the time at which it decays to one point, which is in the past if it's lower.
// All scores decay alike, so these times compare as the scores do, and never have to be updated.
type Score { one_point_at: MonotonicTime, earned_at: MonotonicTime }

// The upper limit keeps the arithmetic below within a Duration's range.
pub type HalfLife = Duration where 0s < it <= 8760h, "has to be more than 0s, and at most a year"

fn Score.points(self, now: MonotonicTime, half_life: HalfLife) -> F64 {
  ((@one_point_at - now).float_seconds() / half_life.float_seconds()).exp2()
}

fn Score.plus_point(self, now: MonotonicTime, half_life: HalfLife) -> Score {
  half_lives = (@points(now, half_life) + 1.0).log2()
  lasts = Duration.from_float_seconds(half_lives * half_life.float_seconds())
    else panic("a point a second adds up to fewer than 30 half-lives")
  Score { one_point_at: now + lasts, earned_at: now }
}

// Whether a folder is pinned, and then its score, and then its id.
type Rank = (Bool, MonotonicTime, Int)

// In how many seconds a pinned folder has to be seen to change, before it may take another's watch.
const seconds_to_earn = 3

pub type Scores {
  half_life: HalfLife,
  by_folder: Map<FolderId, Score> = Map(),
  pub readonly pinned: Set<FolderId> = Set(),
  watched: SortedMap<Rank, FolderId> = SortedMap(),  // the lowest first
  // Each pinned folder that has had a scan, with the points that it has earned since the first.
  busy_seconds: Map<FolderId, Int> = Map(),
}

pub fn Scores.new(half_life: HalfLife) -> Scores { Scores { half_life } }

// Starts a folder off with one point, earned at `changed_at`.
pub fn Scores.add(edit self, id: FolderId, changed_at: MonotonicTime, is_pinned: Bool = false) {
  @by_folder[id] = Score { one_point_at: changed_at, earned_at: changed_at }
  if is_pinned { @pinned.add(id) }
}

pub fn Scores.is_pinned(self, id: FolderId) -> Bool { @pinned.has(id) }

pub fn Scores.remove(edit self, id: FolderId) {
  @mark_unwatched(id)
  @by_folder.swap_remove(id)
  @pinned.swap_remove(id)
  @busy_seconds.swap_remove(id)
}

fn Scores.rank(self, id: FolderId) -> Rank {
  (@is_pinned(id), @by_folder[id].one_point_at, Int(id))
}

pub fn Scores.mark_watched(edit self, id: FolderId) { _ = @watched.put(@rank(id), id) }

pub fn Scores.mark_unwatched(edit self, id: FolderId) { _ = @watched.remove(@rank(id)) }

// Says that all of a folder has been seen, and that any change in it has been noted.
pub fn Scores.mark_scanned(edit self, id: FolderId) {
  if @is_pinned(id) and not @busy_seconds.has(id) { @busy_seconds[id] = 0 }
}

pub fn Scores.note_change(edit self, id: FolderId, now: MonotonicTime) {
  if now - @by_folder[id].earned_at < 1s { return }
  is_watched = @watched.remove(@rank(id)) is not none
  @by_folder[id] = @by_folder[id].plus_point(now, @half_life)
  if is_watched { @mark_watched(id) }
  if edit @busy_seconds.get(id) is some(seconds) { seconds += 1 }
}

pub spec fn Scores.has_been_busy(self, id: FolderId) -> Bool {
  @busy_seconds.get(id) is some(seconds) and seconds >= 3
}

// Returns the lowest watched folder, if this one's score is more than twice as high. That margin
// keeps two folders that are about as busy from passing a watch back and forth. If just one of the
// two is pinned, it wins.
pub fn Scores.outscored_by(self, id: FolderId) -> FolderId? {
  weakest = (try @watched.first()).value
  if @is_pinned(weakest) != @is_pinned(id) {
    return if @is_pinned(id) { weakest } else { none }
  }

  lead = @by_folder[id].one_point_at - @by_folder[weakest].one_point_at
  if lead > @half_life { weakest } else { none }
}

// Returns the folder whose watch this one may take. A score alone isn't enough to take a pinned
// one's, since every folder of an install outscores the sources that it finds idle.
pub fn Scores.displaced_by(self, id: FolderId) -> FolderId? {
  claim if result is some(other) and @is_pinned(other) { @is_pinned(id) and @has_been_busy(id) }

  weakest = try @outscored_by(id)
  has_earned = @busy_seconds.get(id) is some(seconds) and seconds >= seconds_to_earn
  if has_earned or not @is_pinned(weakest) { weakest } else { none }
}

// When to look at a polled folder again, to see whether it's busy enough to win a watch. That's a
// second after its last point, and the wait doubles while it's quiet. Returns none if it has been
// quiet for too long to win, or if it couldn't win with looks that are `spacing` apart.
pub fn Scores.next_look(
  self,
  id: FolderId,
  now: MonotonicTime,
  spacing: Duration,
) -> MonotonicTime? {
  earned_at = @by_folder[id].earned_at
  quiet = now - earned_at
  longest = max(try @winning_gap(id, now), 1s)
  if max(quiet, spacing) >= longest { return none }
  earned_at + min(max(quiet * 2, 1s), longest)
}

// How far apart a folder's points can be, and still add up to twice the lowest watched score. It's
// at most a half-life, since a score that's under one point will soon give way to a single change.
fn Scores.winning_gap(self, id: FolderId, now: MonotonicTime) -> Duration? {
  weakest = (try @watched.first()).value
  if @is_pinned(weakest) and not @is_pinned(id) { return none }
  target = 2.0 * max(@by_folder[weakest].points(now, @half_life), 1.0)

  // That's the time in which the target decays by one point.
  half_lives = (target / (target - 1.0)).log2()
  Duration.from_float_seconds(half_lives * @half_life.float_seconds())
    else panic("it's at most a half-life")
}

pub fn Scores.highest_first(self, ids: [FolderId]) -> List<FolderId> {
  claim every id: FolderId { result.has(id) == ids.has(id) }

  ids.sorted_by(id => @rank(id)).reversed()
}
