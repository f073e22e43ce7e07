// Decides which visits to sample, by a random countdown at each site.
//
// Sampling every Nth visit would miss anything with the same rhythm, and tossing a coin at every
// visit would be slow. A countdown that's drawn from the geometric distribution picks the same
// visits as the coin would, and a visit that isn't sampled costs only a decrement and a test.
import random
import ./machine { Crash }
import ./program { Outcome, SiteId }
import ./report { Report, Sighting }

// A site is sampled at one visit in this many, on average.
pub type Period = Int where it >= 1

// No simulation makes this many visits, so a longer countdown would act just the same.
const max_skips = 1 << 56

// The chance of skipping a visit is exp(1 / scale).
data Meter { scale: F64, counts: [Size; 3] = [0; 3] }

pub type Sampler {
  rng: random.Rng,
  skips: List<Size>,  // how many more visits each site skips. It's apart so that it stays in cache
  meters: List<Meter>,
  sampled: List<SiteId> = [],  // the sites that have a sample in this run
  scratch: List<Sighting> = [],
  pub readonly samples: Int = 0,  // in all runs so far
}
  claim every site in @sampled { site < @meters.size }
  claim every site in 0..@meters.size {
    @sampled.count(each => each == site) == Int(@meters[site].counts != [0; 3])
  }

pub spec fn Sampler.misses_nothing(self, site: Int) -> Bool {
  0 <= site < @meters.size
    and site < @skips.size
    and @meters[site].scale == 0.0
    and @skips[site] == 0
}

// How many of this run's samples at the site have shown the outcome so far.
pub spec fn Sampler.count(self, site: Int, outcome: Outcome) -> Int {
  if 0 <= site < @meters.size { @meters[site].counts[outcome] } else { 0 }
}

fn scale_of(period: Period?) -> F64 {
  match period {
    none => -F64.infinity()
    some(1) => 0.0
    some(visits) => 1.0 / (-1.0 / F64(visits)).log1p()
  }
}

fn draw_skips(edit rng: random.Rng, scale: F64) -> Size {
  if scale == 0.0 { return 0 }
  ((1.0 - rng.float()).ln() * scale).floor().to_int_clamped(0, max_skips)
}

// A site that has no period is never sampled, since its first countdown never runs out.
pub fn Sampler.new(periods: [Period?], take rng: random.Rng) -> Sampler {
  claim every site: SiteId {
    every outcome: Outcome { result.count(site, outcome) == 0 }
  }

  claim every site, period in periods {
    if period == 1 { result.misses_nothing(site) }
  }

  meters = periods.map(period => Meter { scale: scale_of(period) })
  var skips = List<Size>()
  for site, meter in meters {
    skips.push(if periods[site] is none { max_skips } else { draw_skips(edit rng, meter.scale) })
  }

  Sampler { rng, skips, meters }
}

pub inline fn Sampler.visit(edit self, site: SiteId, outcome: Outcome) {
  // A visit is sampled just when its own site's countdown has run out, and no other one moves.
  claim site < @skips.size == (old @skips).size
    and @samples - old @samples == Int((old @skips)[site] == 0)
  claim every other in 0..@skips.size {
    (other == site and (old @skips)[site] == 0)
      or @skips[other] == (old @skips)[other] - Int(other == site)
  }

  // A site that misses nothing is sampled now, and stays that way.
  claim if (old self).misses_nothing(site) { @samples == old @samples + 1 }
  claim every other: Int {
    if (old self).misses_nothing(other) { @misses_nothing(other) }
  }

  // A sample is counted once, and only as what it was.
  claim every other: SiteId {
    every seen: Outcome {
      @count(other, seen) - (old self).count(other, seen)
        == if other == site and seen == outcome { @samples - old @samples } else { 0 }
    }
  }

  edit skips = @skips[site]
  if skips > 0 { skips -= 1 } else { @sample(site, outcome) }
}

fn Sampler.sample(edit self, site: SiteId, outcome: Outcome) {
  edit meter = @meters[site]
  if meter.counts == [0; 3] { @sampled.push(site) }
  meter.counts[outcome] += 1
  @samples += 1
  @skips[site] = draw_skips(edit @rng, meter.scale)
}

// Ends a run. The countdowns carry on into the next, which is fair because what's left of a
// geometric countdown is distributed just as a new one is. So this only costs time for the sites
// that were sampled.
pub fn Sampler.finish_run(edit self, crash: Crash?) -> Report {
  // The report has just this run's samples, and none of them is left for the next.
  claim result.crash == crash
  claim every site: SiteId {
    every outcome: Outcome {
      result.count(site, outcome) == (old self).count(site, outcome) and @count(site, outcome) == 0
    }
  }

  claim every site: Int {
    if (old self).misses_nothing(site) { @misses_nothing(site) }
  }

  @sampled.sort()
  @scratch.clear()
  for at, site in @sampled {
    invariant @meters.size == (old @meters).size and @scratch.size == at
    invariant every i in 0..at {
      @scratch[i].site == @sampled[i] and @scratch[i].counts == (old @meters)[@sampled[i]].counts
    }

    invariant every other in 0..@meters.size {
      @meters[other].counts
        == if @sampled[..at].any(each => each == other) {
          [0; 3]
        } else {
          (old @meters)[other].counts
        }
    }

    @scratch.push(Sighting { site, counts: replace(edit @meters[site].counts, [0; 3]) })
  }

  @sampled.clear()
  Report(crash, @scratch)
}
