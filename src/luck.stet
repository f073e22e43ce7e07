// Decides whether a condition's lead is too great to put down to luck.
//
// That includes the luck of failing runs that went round a loop more often, and so had more chances
// to see the condition true. A run's number of samples stands for its length.
import ./evidence { Evidence, Group, Side, Split, whole_share }
import ./statistics { Proportion, Tries, caution, surprise }

// Roughly the most that the chance may be, in each round, of blaming any innocent condition.
const false_alarm_chance = 0.01

// What shows that a lead doesn't just come from the failing runs' being longer.
pub type Ground =
  | share    // it's true in a larger share of their samples
  | chances  // the lead is too great for their extra chances
  | peers    // it has a lead over the passing runs that are about as long

// Returns the first ground that rules luck out, or none if the lead may be luck.
//
// The lead itself has to be surprising in any case. A share alone isn't enough, since a shorter
// loop gives a larger one to what's true once in a run.
pub fn rule_out(evidence: Evidence, candidates: Size) -> Ground? {
  if may_be_luck(surprise_of_lead(evidence.held, evidence.seen), candidates) { return none }

  needed = surprise_needed(candidates)
  if surprise_of_share(evidence) >= needed { return :share }
  if surprise_over_chances(evidence.groups) >= needed { return :chances }
  if surprise_over_peers(evidence.groups, peers => peers.allowance()) >= needed { return :peers }
  none
}

pub fn surprise_needed(candidates: Size) -> F64 { (F64(candidates) / false_alarm_chance).ln() }

// Of a condition and its opposite, only one can have the larger share. So a lead in runs, which has
// to come with one, has half as many candidates to guard against.
pub fn may_be_luck(lead_surprise: F64, candidates: Size) -> Bool {
  lead_surprise + F64(2).ln() < surprise_needed(candidates)
}

// Returns the surprise of `held` being over `allowance` times as large a part of the failing runs
// in `seen` as of the passing ones.
pub fn surprise_of_lead(held: Split, seen: Split, allowance: F64 = 1.0) -> F64 {
  surprise(Proportion(held.failed, seen.failed), Proportion(held.passed, seen.passed), allowance)
}

// Compares the part of each run's samples that found it true, which extra chances don't raise.
fn surprise_of_share(evidence: Evidence) -> F64 {
  surprise(share_on(evidence, :failing), share_on(evidence, :passing))
}

fn share_on(evidence: Evidence, side: Side) -> Proportion {
  hits = F64(evidence.share.on(side)) / F64(whole_share)
  Proportion { hits, trials: F64(evidence.seen.on(side)) }
}

// Compares the runs in which it held, allowing for the failing runs' extra chances. A run counts in
// full here, however few of its samples found the condition true.
//
// A few very long runs, such as another bug's hangs, would need an allowance that hides any cause.
// So it tries the runs with under 2 samples, under 4, under 8 and so on, and pays for each try.
fn surprise_over_chances(groups: [Group]) -> F64 {
  var seen = Split {}, held = Split {}, tries = Tries()
  for at, group in groups {
    seen.add(group.seen)
    held.add(group.held)
    next = groups.get(at + 1)
    if next?.samples.bit_width() == group.samples.bit_width() { continue }
    if seen.failed == 0 or seen.passed == 0 { continue }
    tries.add(surprise_of_lead(held, seen, extra_chances(groups[..at + 1], seen)))
  }

  tries.surprise()
}

// Returns how many times as often an innocent condition could hold in the failing runs as in the
// passing ones, from their numbers of samples alone. `seen` is the sum of the groups.
//
// Each further sample adds no more to a run's chance of seeing it true than the one before did,
// whether it's true at random, in bursts or for a whole run. So at worst that chance grows in step
// with the samples up to some limit, and then stops. This finds the limit that most favors the
// failing runs.
fn extra_chances(groups: [Group], seen: Split) -> F64 {
  var in_failed = 0.0, in_passed = 0.0  // an average run's samples, up to the limit
  var limit = 0, longer = seen, most = 1.0
  for group in groups {
    step = F64(group.samples - limit)
    in_failed += step * (F64(longer.failed) / F64(seen.failed))
    in_passed += step * (F64(longer.passed) / F64(seen.passed))
    most = max(most, in_failed / in_passed)
    limit = group.samples
    longer.failed -= group.seen.failed
    longer.passed -= group.seen.passed
  }

  most
}

// A range of lengths that has both failing and passing runs. `next` is the group just above it.
pub data Peers { groups: [Group], seen: Split, next: Group? }

// Compares failing runs with their peers, the passing runs that went round about as often.
//
// If a cause only harms long runs, it's as common as ever in the short ones, and the allowance for
// being longer than those would hide it. So this leaves out the runs below each band in turn, and
// those over twice as long as the shortest passing run that remains. It pays for each try.
pub fn surprise_over_peers(groups: [Group], allowance: fn(Peers) -> F64) -> F64 {
  var tries = Tries(), start = 0
  for band in bands_of(groups) {
    rest = groups[start..]
    start += band.size
    shortest = rest.first_where(group => group.seen.passed > 0) else break
    size = rest.partition_point(group => group.samples <= 2 * shortest.samples)
    (seen, held) = totals(rest[..size])
    if seen.failed == 0 { continue }
    peers = Peers { groups: rest[..size], seen, next: rest.get(size) }
    tries.add(surprise_of_lead(held, seen, allowance(peers)))
  }

  tries.surprise()
}

// Returns how many times as often an innocent condition could hold in the failing runs among these,
// if their samples give their true lengths.
pub fn Peers.allowance(self) -> F64 { max(extra_chances(@groups, @seen), growth(@groups)) }

// Splits the groups into bands, whose runs have at most an eighth more samples than their shortest.
fn bands_of(groups: [Group]) -> List<[Group]> {
  var bands = List<[Group]>(), rest = groups
  while rest.first() is some(first) {
    size = rest.partition_point(group => 8 * group.samples <= 9 * first.samples)
    bands.push(rest[..size])
    rest = rest[size..]
  }

  bands
}

// Returns the sums of the groups' `seen` and `held`.
fn totals(groups: [Group]) -> (Split, Split) {
  var seen = Split {}, held = Split {}
  for group in groups {
    seen.add(group.seen)
    held.add(group.held)
  }

  (seen, held)
}

// Returns how many times as often it would hold in the failing runs as in the passing ones, if each
// failing run were like the passing runs in its own band, or else in the next band that has any, or
// else in the last.
//
// A test of the loop's counter grows faster with length than `extra_chances` allows, but it does so
// in the passing runs too.
fn growth(groups: [Group]) -> F64 {
  var expected = 0.0, unmatched = 0, chance = 0.0
  for band in bands_of(groups) {
    (seen, held) = totals(band)
    unmatched += seen.failed
    if seen.passed == 0 { continue }

    chance = Proportion(held.passed, seen.passed).bound(-caution)
    expected += F64(unmatched) * chance
    unmatched = 0
  }

  (seen, held) = totals(groups)
  if held.passed == 0 { return 1.0 }
  (expected + F64(unmatched) * chance) / F64(seen.failed) * F64(seen.passed) / F64(held.passed)
}
