// Decides when a line may go, so that the server doesn't drop the bot for flooding.

pub type Burst = Int where 1 <= it <= 1000
pub type Interval = Int where 0 <= it <= 3_600_000  // In milliseconds.

// A reading of the monotonic clock, in microseconds.
pub type Instant = Int where 0 <= it <= 1 << 53

// Each line runs up a debt of one interval, which time pays off. A line may go if that leaves no
// more than a burst's worth owing.
pub type Pace {
  pub readonly burst: Burst,
  pub readonly interval: Interval,
  paid_off_at: Int = 0,
  pub readonly spent: ProofOnly<List<Instant>> = proof_only([]),  // When each line was let go.
}
  claim 0 <= @paid_off_at <= 1 << 54

  // From any line to any later one, T milliseconds have at most burst + T / interval lines.
  claim every last in 0..@spent.size {
    every first in 0..=last {
      (last - first + 1 - @burst) * @interval * 1000 <= @spent[last] - @spent[first]
        or @interval == 0
    }
  }

  claim every at in 0..@spent.size {
    @spent[at] + (@spent.size - at) * @interval * 1000 <= @paid_off_at
  }

pub fn Pace.new(burst: Burst, interval: Interval) -> Pace { Pace { burst, interval } }

// The microseconds until a line may go, which are 0 if one may go now.
pub fn Pace.delay(self, now: Instant) -> Int {
  claim result >= 0
  claim if @interval == 0 { result == 0 }

  if @interval == 0 { return 0 }
  max(@paid_off_at - (@burst - 1) * @cost() - now, 0)
}

pub fn Pace.spend(edit self, now: Instant) {
  proved require @delay(now) == 0
  claim @spent == old @spent + [now]

  @paid_off_at = max(@paid_off_at, now) + @cost()
  @spent = proof_only(@spent + [now])
}

// Counts the latest line from now, since its write may have waited for the reader.
pub fn Pace.postpone(edit self, now: Instant) { @paid_off_at = max(@paid_off_at, now + @cost()) }

fn Pace.cost(self) -> Int { @interval * 1000 }
