// How long it has lately taken to save the state, which holds up everything else.

pub type SaveSpeed {
  save_time: Duration = 0s,
  rewrite_time: Duration = 0s,
  pub readonly next_save_at: MonotonicTime = MonotonicTime.distant_past(),
}

pub fn SaveSpeed.new() -> SaveSpeed { SaveSpeed {} }

// One stall mustn't hold later lines back for as long again.
const longest_rest = 1s

// A save is followed by a rest that's as long, so that a slow disk leaves time for the rounds.
fn SaveSpeed.rest(self) -> Duration { min(@save_time, longest_rest) }

pub fn SaveSpeed.note_save(edit self, time: Duration, now: MonotonicTime) {
  @save_time = time
  @next_save_at = now + @rest()
}

// Marking lines as told counts as part of their save.
pub fn SaveSpeed.note_mark(edit self, time: Duration) { @save_time += time }

pub fn SaveSpeed.note_rewrite(edit self, time: Duration) { @rewrite_time = time }

// How much saving may add to a wait, if each line is held for `hold` before it's saved.
pub fn SaveSpeed.time_added(self, wait: Duration, hold: Duration) -> Duration {
  // There may be one save at once, one after each rest, and one for the change itself.
  saves = 2 + wait / max(hold, max(@rest(), 1us))

  // The tree is rewritten by the time that it has about doubled.
  @save_time * saves + @rest() + @rewrite_time * 2
}

test "saving adds nothing until there's some, and at most doubles a long wait" {
  now = Clock.monotonic()
  var speed = SaveSpeed()
  expect speed.time_added(100s, 20ms) == 0s
  speed.note_save(1ms, now)
  expect speed.time_added(100s, 20ms) == 5003ms
  speed.note_save(500ms, now)
  speed.note_rewrite(2s)
  expect speed.time_added(100s, 20ms) == 105_500ms and speed.next_save_at == now + 500ms
  speed.note_save(1h, now)
  expect speed.next_save_at == now + 1s
}
