// Decides whether the way that a site was sampled could have made a condition's lead.
//
// Sparse sampling hides short runs, and blurs the lengths of the others. Nothing here can give
// blame.
import ./cohort { Cohort }
import ./evidence { Evidence, Group, Side, Split, whole_share }
import ./luck { Ground, Peers, may_be_luck, surprise_needed, surprise_of_lead, surprise_over_peers }
import ./sampler { Period }
import ./statistics { caution, surprise }

// How a condition's site was sampled, and how many runs have no sample of it. Those may have
// skipped its visits or never reached it.
pub data Sampling { period: Period, missed: Split }

// `ground` is the one on which the lead was found to be beyond luck.
pub fn may_be_sampling(
  evidence: Evidence,
  ground: Ground,
  candidates: Size,
  sampling: Sampling,
) -> Bool {
  // Either no visit was skipped, or nothing shows that the site is in a loop.
  if sampling.period == 1 or evidence.groups.all(group => group.samples == 1) { return false }

  (ground == :peers and may_be_misjudged_lengths(evidence, candidates, sampling.period))
    or may_be_early_exit(evidence, candidates, sampling)
    or may_be_uneven_sampling(evidence, candidates, sampling)
}

// Whether a lead over peers could come just from their samples misjudging their lengths.
fn may_be_misjudged_lengths(evidence: Evidence, candidates: Size, period: Period) -> Bool {
  with_leeway = surprise_over_peers(evidence.groups, peers => {
    peers.allowance() * leeway(peers, :failing, period) * leeway(peers, :passing, period)
  })

  // At a huge period the leeway can be infinite, and the surprise NaN, which has to withhold too.
  not (with_leeway >= surprise_needed(candidates))
}

// Returns the factor by which samples could misjudge the length of the peers on this side. It's 1
// if every visit is sampled.
//
// Runs that are picked for their number of samples include shorter ones that happened to take many,
// and longer ones that took few. The runs at the two edges show how much that matters, since those
// with k samples skipped period - 1 visits for each sample of those with k + 1 (Robbins, 1956).
fn leeway(peers: Peers, side: Side, period: Period) -> F64 {
  samples = peers.groups.map(group => samples_on(group, side))
  longest = peers.groups[peers.groups.size - 1].samples
  above = if peers.next is some(next) and next.samples == longest + 1 {
    samples_on(next, side)
  } else {
    0.0
  }

  (inside, skipped) = (samples.sum(), F64(period - 1) / F64(period))
  (inside + skipped * above) / (inside - skipped * samples[0])
}

fn samples_on(group: Group, side: Side) -> F64 { F64(group.samples * group.seen.on(side)) }

// Whether the condition's lead could come just from failing runs leaving its loop early.
//
// What's true once in a run is as likely to be caught in a short run as in a long one. But the
// short runs that don't catch it mostly miss the site, so it looks common among those that remain.
// A real lead survives counting those runs in, or else leaving out the runs that have a lone
// sample.
fn may_be_early_exit(evidence: Evidence, candidates: Size, sampling: Sampling) -> Bool {
  if recurs(evidence, :passing) { return false }
  with_missed_runs = surprise_of_lead(evidence.held, reached(evidence, sampling))
  may_be_luck(max(with_missed_runs, surprise_without_lone_samples(evidence)), candidates)
}

// Whether this side's runs that saw it true also did so at over a tenth of their other samples.
// Such a condition, like one that's steady, really is harder to catch in a short run.
fn recurs(evidence: Evidence, side: Side) -> Bool {
  if_once = evidence.groups.sum(group => group.held.on(side) * (whole_share / group.samples))
  10 * (evidence.share.on(side) - if_once) > evidence.held.on(side) * whole_share - if_once
}

// The runs on one side that are in this part of each group.
fn cohort_of(
  evidence: Evidence,
  side: Side,
  sampling: Sampling,
  part: fn(Group) -> Split,
) -> Cohort {
  Cohort {
    runs: evidence.groups.sum(group => part(group).on(side)),
    once: part(evidence.group_of(1)).on(side),
    twice: part(evidence.group_of(2)).on(side),
    period: sampling.period,
    missed: sampling.missed.on(side),
  }
}

// Estimates the runs that reached the site, whether or not they sampled it: as many failing runs as
// there could be, and as few passing ones.
fn reached(evidence: Evidence, sampling: Sampling) -> Split {
  Split {
    failed: cohort_of(evidence, :failing, sampling, group => group.seen).most_reached(),
    passed: cohort_of(evidence, :passing, sampling, group => group.seen).fewest_reached(),
  }
}

// Compares the runs that saw it true and took another sample too. This tells a real cause from an
// early exit when another bug stops many runs before the loop, and `reached` has to count them in.
//
// A title could bring more visits with it, and so more second samples. So if the failing runs took
// fewer further samples than the passing ones, their lead has to be that many times greater.
fn surprise_without_lone_samples(evidence: Evidence) -> F64 {
  hits = evidence.held.without(evidence.group_of(1).held)
  if hits.failed == 0 { return 0.0 }

  in_failed = F64(evidence.groups.sum(group => (group.samples - 1) * group.seen.failed))
    / F64(evidence.seen.failed)
  in_passed = F64(evidence.groups.sum(group => (group.samples - 1) * group.seen.passed))
    / F64(evidence.seen.passed)
  surprise_of_lead(hits, evidence.seen, max(1.0, in_passed / in_failed))
}

// Whether the condition's lead could come just from short runs missing its site.
//
// The condition may change a loop's length without changing the chance of failure. It then looks
// guilty if too few of the failing runs without it are sampled, or too few of the passing runs with
// it. Each of those multiplies the odds ratio, and a real lead survives dividing them out again.
fn may_be_uneven_sampling(evidence: Evidence, candidates: Size, sampling: Sampling) -> Bool {
  var bias = undercount(
    cohort_of(evidence, :failing, sampling, group => group.seen.without(group.held)),
    cohort_of(evidence, :passing, sampling, group => group.seen.without(group.held)),
  )

  // What's true just once is as likely to be caught in a short run as in a long one.
  if recurs(evidence, :passing) or recurs(evidence, :failing) {
    bias *= undercount(
      cohort_of(evidence, :passing, sampling, group => group.held),
      cohort_of(evidence, :failing, sampling, group => group.held),
    )
  }

  if bias <= 1.0 { return false }
  others = (F64(evidence.seen.passed - evidence.held.passed) / bias).floor().to_int()
    else panic("it's finite")
  fair = Split { failed: evidence.seen.failed, passed: evidence.held.passed + others }
  may_be_luck(surprise_of_lead(evidence.held, fair), candidates)
}

// Returns how many times as likely the second cohort's runs were to sample the site as the first's.
// If both are equally long, the errors in their estimates cancel, so the first only needs a margin
// if its lone samples show that it's shorter.
fn undercount(first: Cohort, second: Cohort) -> F64 {
  is_shorter =
    surprise(first.lone_samples(), second.lone_samples()) >= surprise_needed(candidates: 1)
  reached = if is_shorter { first.reached_with_margin(caution) } else { first.fewest_reached() }
  first.per_run(reached) / second.per_run(second.fewest_reached())
}
