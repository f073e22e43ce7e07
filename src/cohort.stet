// Estimates how many runs reached a site, from those that sampled it.
import ./sampler { Period }
import ./statistics { Proportion }

// Some of the runs that sampled a site, and how many of them did so just once and just twice.
// `missed` is how many runs have no sample of it, so no more can have skipped all of their visits.
pub data Cohort { runs: Size, once: Size, twice: Size, period: Period, missed: Size }

// The part of the runs that took just one sample, which is larger among shorter runs.
pub fn Cohort.lone_samples(self) -> Proportion { Proportion(@once, @runs) }

// Of runs that make n visits, (period - 1) / n miss the site for each that samples it once.
fn Cohort.reached(self, visits: F64) -> Int {
  @runs + (F64(@period - 1) * F64(@once) / visits).to_int_clamped(0, @missed)
}

// The runs' average number of visits shows in how many sampled the site twice.
fn Cohort.visits(self, twice: F64) -> F64 {
  1.0 + 2.0 * F64(@period - 1) * twice / F64(max(@once, 1))
}

pub fn Cohort.most_reached(self) -> Int { @reached(1.0) }

// A mix of lengths would only have more misses (as in Chao's estimate of unseen species, 1984).
pub fn Cohort.fewest_reached(self) -> Int { @reached(@visits(F64(@twice))) }

// Allows for this many standard deviations of luck in the second samples, and for a mix of lengths
// that has twice the misses. `most_reached` allows for any mix, but would hide many real causes.
pub fn Cohort.reached_with_margin(self, deviations: F64) -> Int {
  twice = F64(@twice) - deviations * F64(@twice).sqrt()
  @reached(max(1.0, @visits(twice) / 2.0))
}

// Returns how many of the runs that reached the site each of these stands for.
pub fn Cohort.per_run(self, reached: Int) -> F64 {
  if @runs == 0 { 1.0 } else { F64(reached) / F64(@runs) }
}
