// The arithmetic of proportions. Nothing here knows about runs or conditions.
//
// A *surprise* measures how hard a difference is to put down to luck. It's the logarithm of a
// likelihood ratio (half of a G-test's statistic), so luck gives a surprise of s about once in e^s
// tries at most.

// The standard deviations by which an estimate is moved to the safe side.
pub const caution = 2.0

// So many hits in so many trials. A trial can be a part of a hit.
pub data Proportion { hits: F64, trials: F64 }

pub fn Proportion.new(hits: Int, trials: Int) -> Proportion {
  Proportion { hits: F64(hits), trials: F64(trials) }
}

fn Proportion.misses(self) -> F64 { @trials - @hits }

// Returns the end of Wilson's interval that's this many standard deviations above the estimate.
pub fn Proportion.bound(self, deviations: F64) -> F64 {
  square = deviations * deviations
  spread = (@hits * @misses() / @trials + square / 4.0).sqrt()
  (@hits + square / 2.0 + deviations * spread) / (@trials + square)
}

// Returns the surprise of `high` being more than `allowance` times `low`, or 0 if it isn't.
pub fn surprise(high: Proportion, low: Proportion, allowance: F64 = 1.0) -> F64 {
  if high.hits * low.trials <= allowance * low.hits * high.trials { return 0.0 }

  // The likeliest chance behind `low`, if the one behind `high` is just `allowance` times that, is
  // a quadratic's smaller root (Miettinen and Nurminen, 1985). This form of it doesn't cancel.
  (left, right) = (allowance * (high.trials + low.hits), low.trials + high.hits)
  misses = high.misses() * low.misses()
  root = ((left - right).powi(2) + 4.0 * allowance * misses).sqrt()
  chance = 2.0 * (high.hits + low.hits) / (left + right + root)
  high.divergence(allowance * chance) + low.divergence(chance)
}

fn Proportion.divergence(self, chance: F64) -> F64 {
  log_ratio(@hits, @trials * chance) + log_ratio(@misses(), @trials * (1.0 - chance))
}

fn log_ratio(observed: F64, expected: F64) -> F64 {
  if observed > 0.0 { observed * (observed / expected).ln() } else { 0.0 }
}

// Several comparisons, of which the most surprising is to count.
pub type Tries { best: F64 = 0.0, count: Size = 0 }

pub fn Tries.new() -> Tries { Tries {} }

pub fn Tries.add(edit self, tried: F64) {
  @best = max(@best, tried)
  @count += 1
}

// Each try was another chance to be lucky, so the best one pays for all of them.
pub fn Tries.surprise(self) -> F64 { @best - F64(max(@count, 1)).ln() }
