// Spends the polling allowance evenly, so that scans are staggered and never come in a rush.

pub type PerSecond = Int where it >= 1

// Times in here are microseconds since `origin`.
const second = 1_000_000

// How far scans may fall behind and still catch up. It lets the program wake for a batch of them.
const slack = 20_000

pub type Pacer {
  pub readonly allowance: PerSecond,
  origin: MonotonicTime,
  gap: Int,
  next: Int = 0,
  granted: ProofOnly<List<Int>> = proof_only([]),  // the time of every scan so far
}
  // No second has more scans than the allowance.
  claim every first in 0..@granted.size - @allowance {
    @granted[first + @allowance] - @granted[first] >= second
  }

  claim @gap > 0 and @gap * @allowance >= second + slack
  claim every i in 0..@granted.size { @next >= @granted[i] - slack + (@granted.size - i) * @gap }

pub fn Pacer.new(allowance: PerSecond, now: MonotonicTime) -> Pacer {
  claim result.allowance == allowance

  // The gap is a little wide, so that catching up still fits in the allowance.
  Pacer { allowance, origin: now, gap: (second + slack).ceil_div(allowance) }
}

// The usual time from one scan to the next.
pub fn Pacer.interval(self) -> Duration { @gap * 1us }

pub fn Pacer.ready_at(self) -> MonotonicTime { @origin + @next * 1us }

pub fn Pacer.is_ready(self, now: MonotonicTime) -> Bool { (now - @origin).micros() >= @next }

// Pays for a scan that begins now.
pub fn Pacer.spend(edit self, now: MonotonicTime) {
  require @is_ready(now)

  claim @granted == old @granted + [(now - @origin).micros()]
  claim @origin == old @origin and @allowance == old @allowance

  time = (now - @origin).micros()
  @next = max(@next, time - slack) + @gap
  @granted = proof_only(@granted + [time])
}
