// Decides whether a condition deserves blame, and how much.
import ./cohort { Cohort }
import ./sampler { Period }
import ./statistics { Proportion, Tries, caution, surprise }

// Shares are counted in whole numbers, so that taking a run away exactly undoes adding it.
pub const whole_share = 1 << 20

// A rise in the chance of failure is counted in billionths.
pub const certainty = 1_000_000_000

// Roughly the most that the chance may be, in each round, of blaming any innocent condition.
const false_alarm_chance = 0.01

pub data Split { failed: Size = 0, passed: Size = 0 }

type Side = failing | passing

fn Split.on(self, side: Side) -> Size {
  if side == :failing { @failed } else { @passed }
}

pub fn Split.total(self) -> Int { @failed + @passed }

pub fn Split.failure_rate(self) -> Proportion { Proportion(@failed, @total()) }

pub fn Split.add(edit self, other: Split) {
  @failed += other.failed
  @passed += other.passed
}

pub fn Split.without(self, part: Split) -> Split {
  Split { failed: @failed - part.failed, passed: @passed - part.passed }
}

// The runs that took the same number of samples at a condition's site.
pub data Group { samples: Size, seen: Split, held: Split }

// What's known about one condition. Runs that didn't sample its site are in none of these.
pub data Evidence {
  seen: Split,  // the runs that sampled its site
  held: Split,  // those of them in which it was true at least once
  share: Split,  // the sum, over those runs, of the part of each run's samples in which it was true
  groups: List<Group>,  // `seen` and `held` again, by the runs' number of samples, fewest first
} where held.failed <= seen.failed and held.passed <= seen.passed

// How a condition's site was sampled, and how many runs have no sample of it. Those may have
// skipped its visits or never reached it.
pub data Sampling { period: Period, missed: Split }

// Whether runs fail more often when the condition is true than when its site is merely seen.
pub spec fn raises_chance(evidence: Evidence) -> Bool {
  evidence.held.failed * (evidence.seen.failed + evidence.seen.passed)
    > evidence.seen.failed * (evidence.held.failed + evidence.held.passed)
}

// Returns the condition's rise, or none if it deserves no blame.
pub fn Evidence.blame(self, candidates: Size, sampling: Sampling) -> Int? {
  // The sampling can withhold blame, but never gives it, and never changes the figure.
  claim result is none or result == @rise(candidates)

  // It withholds none at a site that's sampled at every visit, or that no run sampled twice.
  claim if sampling.period == 1 or @groups.all(group => group.samples == 1) {
    result == @rise(candidates)
  }

  rise = try @rise(candidates)
  if sampling.period == 1 or @groups.all(group => group.samples == 1) { return rise }
  if not @is_beyond_luck(candidates, sampling.period) { return none }
  if @may_be_early_exit(candidates, sampling) { return none }
  if @may_be_uneven_sampling(candidates, sampling) { return none }
  rise
}

// Returns a cautious estimate of how much the condition's being true raises the chance of failure,
// or none if the runs that sampled its site don't show that it does. The more `candidates` there
// are, the more evidence each needs.
pub fn Evidence.rise(self, candidates: Size) -> Int? {
  claim if result is some(rise) { rise > 0 and raises_chance(self) }

  // Being reached earns no blame: not for a condition that's true wherever it's seen, nor for one
  // in code that only failing runs reach, nor for one that no failing run found true.
  claim if @held == @seen or @seen.passed == 0 or @held.failed == 0 { result is none }

  if i128(@held.failed) * @seen.passed <= i128(@held.passed) * @seen.failed { return none }
  if not @is_beyond_luck(candidates, 1) { return none }

  // The rise is the gap between the runs in which it held and the others that saw it, scaled by the
  // others' part of the whole. Those two groups are independent, so each can have its own margin.
  others = @seen.without(@held)
  gap = @held.failure_rate().bound(-caution) - others.failure_rate().bound(caution)
  estimate = gap * F64(others.total()) / F64(@seen.total())
  rise = (estimate * F64(certainty)).floor().to_int() else panic("neither group is empty")
  if @is_material(rise) { rise } else { none }
}

// A rise has to be a whole point, or else a tenth of the chance where the site was seen. A
// condition that's nearly always true, such as that a loop goes on, says little more than that its
// code was reached. With enough runs its tiny rise would be significant, and it would take every
// failure.
fn Evidence.is_material(self, rise: Int) -> Bool {
  rise >= certainty / 100 or 10 * i128(rise) * @seen.total() >= i128(@seen.failed) * certainty
}

fn surprise_needed(candidates: Size) -> F64 { (F64(candidates) / false_alarm_chance).ln() }

// Returns the surprise of `held` being over `allowance` times as large a part of the failing runs
// in `seen` as of the passing ones.
fn surprise_of_lead(held: Split, seen: Split, allowance: F64 = 1.0) -> F64 {
  surprise(Proportion(held.failed, seen.failed), Proportion(held.passed, seen.passed), allowance)
}

// Whether the condition's showing in failing runs is too great to put down to luck.
//
// It has to have held in more of them, and not just because they went round a loop more often and
// got more chances. Any of three things rules that out: a larger share of their samples, a lead in
// runs that's too great for the extra chances, or a lead over passing runs that are about as long.
// A share alone isn't enough, since a shorter loop gives a larger one to what's true once in a run.
//
// The period only weakens the last of those, as samples are then a rough measure of a run's length.
fn Evidence.is_beyond_luck(self, candidates: Size, period: Period) -> Bool {
  if may_be_luck(surprise_of_lead(@held, @seen), candidates) { return false }
  needed = surprise_needed(candidates)
  @surprise_of_share() >= needed
    or surprise_over_chances(@groups) >= needed
    or surprise_over_peers(@groups, period) >= needed
}

// Compares the part of each run's samples that found it true, which extra chances don't raise.
fn Evidence.surprise_of_share(self) -> F64 { surprise(@share_on(:failing), @share_on(:passing)) }

fn Evidence.share_on(self, side: Side) -> Proportion {
  Proportion { hits: F64(@share.on(side)) / F64(whole_share), trials: F64(@seen.on(side)) }
}

// Compares the runs in which it held, allowing for the failing runs' extra chances. A run counts in
// full here, however few of its samples found the condition true.
//
// A few very long runs, such as another bug's hangs, would need an allowance that hides any cause.
// So it tries the runs with under 2 samples, under 4, under 8 and so on, and pays for each try.
fn surprise_over_chances(groups: [Group]) -> F64 {
  var seen = Split {}, held = Split {}, tries = Tries()
  for at, group in groups {
    seen.add(group.seen)
    held.add(group.held)
    next = groups.get(at + 1)
    if next?.samples.bit_width() == group.samples.bit_width() { continue }
    if seen.failed == 0 or seen.passed == 0 { continue }
    tries.add(surprise_of_lead(held, seen, extra_chances(groups[..at + 1], seen)))
  }

  tries.surprise()
}

// Returns how many times as often an innocent condition could hold in the failing runs as in the
// passing ones, from their numbers of samples alone. `seen` is the sum of the groups.
//
// Each further sample adds no more to a run's chance of seeing it true than the one before did,
// whether it's true at random, in bursts or for a whole run. So at worst that chance grows in step
// with the samples up to some limit, and then stops. This finds the limit that most favors the
// failing runs.
fn extra_chances(groups: [Group], seen: Split) -> F64 {
  var in_failed = 0.0, in_passed = 0.0  // an average run's samples, up to the limit
  var limit = 0, longer = seen, most = 1.0
  for group in groups {
    step = F64(group.samples - limit)
    in_failed += step * (F64(longer.failed) / F64(seen.failed))
    in_passed += step * (F64(longer.passed) / F64(seen.passed))
    most = max(most, in_failed / in_passed)
    limit = group.samples
    longer.failed -= group.seen.failed
    longer.passed -= group.seen.passed
  }

  most
}

// Compares failing runs with their peers, the passing runs that went round about as often.
//
// If a cause only harms long runs, it's as common as ever in the short ones, and the allowance for
// being longer than those would hide it. So this leaves out the runs below each band in turn, and
// those over twice as long as the shortest passing run that remains. It pays for each try.
fn surprise_over_peers(groups: [Group], period: Period) -> F64 {
  var tries = Tries(), start = 0
  for band in bands_of(groups) {
    rest = groups[start..]
    start += band.size
    peer = rest.first_where(group => group.seen.passed > 0) else break
    size = rest.partition_point(group => group.samples <= 2 * peer.samples)
    (seen, held) = totals(rest[..size])
    if seen.failed == 0 { continue }
    allowance = max(extra_chances(rest[..size], seen), growth(rest[..size]))
      * leeway(rest, size, :failing, period) * leeway(rest, size, :passing, period)
    tries.add(surprise_of_lead(held, seen, allowance))
  }

  tries.surprise()
}

// Splits the groups into bands, whose runs have at most an eighth more samples than their shortest.
fn bands_of(groups: [Group]) -> List<[Group]> {
  var bands = List<[Group]>(), rest = groups
  while rest.first() is some(first) {
    size = rest.partition_point(group => 8 * group.samples <= 9 * first.samples)
    bands.push(rest[..size])
    rest = rest[size..]
  }

  bands
}

// Returns the sums of the groups' `seen` and `held`.
fn totals(groups: [Group]) -> (Split, Split) {
  var seen = Split {}, held = Split {}
  for group in groups {
    seen.add(group.seen)
    held.add(group.held)
  }

  (seen, held)
}

// Returns how many times as often it would hold in the failing runs as in the passing ones, if each
// failing run were like the passing runs in its own band, or else in the next band that has any, or
// else in the last.
//
// A test of the loop's counter grows faster with length than `extra_chances` allows, but it does so
// in the passing runs too.
fn growth(groups: [Group]) -> F64 {
  var expected = 0.0, unmatched = 0, chance = 0.0
  for band in bands_of(groups) {
    (seen, held) = totals(band)
    unmatched += seen.failed
    if seen.passed == 0 { continue }

    chance = Proportion(held.passed, seen.passed).bound(-caution)
    expected += F64(unmatched) * chance
    unmatched = 0
  }

  (seen, held) = totals(groups)
  if held.passed == 0 { return 1.0 }
  (expected + F64(unmatched) * chance) / F64(seen.failed) * F64(seen.passed) / F64(held.passed)
}

// Returns the factor by which samples could misjudge the length of this side's runs in the first
// `size` groups. It's 1 if every visit is sampled.
//
// Runs that are picked for their number of samples include shorter ones that happened to take many,
// and longer ones that took few. The runs at the two edges show how much that matters, since those
// with k samples skipped period - 1 visits for each sample of those with k + 1 (Robbins, 1956).
fn leeway(groups: [Group], size: Size, side: Side, period: Period) -> F64 {
  samples = groups.first_items(size + 1).map(group => F64(group.samples * group.seen.on(side)))
  is_cut = groups.get(size)?.samples == groups[size - 1].samples + 1
  (inside, above) = (samples[..size].sum(), if is_cut { samples[size] } else { 0.0 })
  skipped = F64(period - 1) / F64(period)
  (inside + skipped * above) / (inside - skipped * samples[0])
}

// Whether the condition's lead could come just from failing runs leaving its loop early.
//
// What's true once in a run is as likely to be caught in a short run as in a long one. But the
// short runs that don't catch it mostly miss the site, so it looks common among those that remain.
// A real lead survives counting those runs in, or else leaving out the runs that have a lone
// sample.
fn Evidence.may_be_early_exit(self, candidates: Size, sampling: Sampling) -> Bool {
  if @recurs(:passing) { return false }
  with_missed_runs = surprise_of_lead(@held, @reached(sampling))
  may_be_luck(max(with_missed_runs, @surprise_without_lone_samples()), candidates)
}

// Of a condition and its opposite, only one can have the larger share. So a lead in runs, which has
// to come with one, has half as many candidates to guard against.
fn may_be_luck(lead_surprise: F64, candidates: Size) -> Bool {
  lead_surprise + F64(2).ln() < surprise_needed(candidates)
}

// Whether this side's runs that saw it true also did so at over a tenth of their other samples.
// Such a condition, like one that's steady, really is harder to catch in a short run.
fn Evidence.recurs(self, side: Side) -> Bool {
  if_once = @groups.sum(group => group.held.on(side) * (whole_share / group.samples))
  10 * (@share.on(side) - if_once) > @held.on(side) * whole_share - if_once
}

fn Evidence.group_of(self, samples: Size) -> Group {
  found = @groups.first_where(group => group.samples == samples)
  found else Group { samples, seen: Split {}, held: Split {} }
}

// The runs on one side that are in this part of each group.
fn Evidence.cohort(self, side: Side, sampling: Sampling, part: fn(Group) -> Split) -> Cohort {
  Cohort {
    runs: @groups.sum(group => part(group).on(side)),
    once: part(@group_of(1)).on(side),
    twice: part(@group_of(2)).on(side),
    period: sampling.period,
    missed: sampling.missed.on(side),
  }
}

// Estimates the runs that reached the site, whether or not they sampled it: as many failing runs as
// there could be, and as few passing ones.
fn Evidence.reached(self, sampling: Sampling) -> Split {
  Split {
    failed: @cohort(:failing, sampling, group => group.seen).most_reached(),
    passed: @cohort(:passing, sampling, group => group.seen).fewest_reached(),
  }
}

// Compares the runs that saw it true and took another sample too. This tells a real cause from an
// early exit when another bug stops many runs before the loop, and `reached` has to count them in.
//
// A title could bring more visits with it, and so more second samples. So if the failing runs took
// fewer further samples than the passing ones, their lead has to be that many times greater.
fn Evidence.surprise_without_lone_samples(self) -> F64 {
  hits = @held.without(@group_of(1).held)
  if hits.failed == 0 { return 0.0 }

  in_failed = F64(@groups.sum(group => (group.samples - 1) * group.seen.failed)) / F64(@seen.failed)
  in_passed = F64(@groups.sum(group => (group.samples - 1) * group.seen.passed)) / F64(@seen.passed)
  surprise_of_lead(hits, @seen, max(1.0, in_passed / in_failed))
}

// Whether the condition's lead could come just from short runs missing its site.
//
// The condition may change a loop's length without changing the chance of failure. It then looks
// guilty if too few of the failing runs without it are sampled, or too few of the passing runs with
// it. Each of those multiplies the odds ratio, and a real lead survives dividing them out again.
fn Evidence.may_be_uneven_sampling(self, candidates: Size, sampling: Sampling) -> Bool {
  var bias = undercount(
    @cohort(:failing, sampling, group => group.seen.without(group.held)),
    @cohort(:passing, sampling, group => group.seen.without(group.held)),
  )

  // What's true just once is as likely to be caught in a short run as in a long one.
  if @recurs(:passing) or @recurs(:failing) {
    bias *= undercount(
      @cohort(:passing, sampling, group => group.held),
      @cohort(:failing, sampling, group => group.held),
    )
  }

  if bias <= 1.0 { return false }
  others = (F64(@seen.passed - @held.passed) / bias).floor().to_int() else panic("it's finite")
  fair = Split { failed: @seen.failed, passed: @held.passed + others }
  may_be_luck(surprise_of_lead(@held, fair), candidates)
}

// Returns how many times as likely the second cohort's runs were to sample the site as the first's.
// If both are equally long, the errors in their estimates cancel, so the first only needs a margin
// if its lone samples show that it's shorter.
fn undercount(first: Cohort, second: Cohort) -> F64 {
  is_shorter =
    surprise(first.lone_samples(), second.lone_samples()) >= surprise_needed(candidates: 1)
  reached = if is_shorter { first.reached_with_margin(caution) } else { first.fewest_reached() }
  first.per_run(reached) / second.per_run(second.fewest_reached())
}
