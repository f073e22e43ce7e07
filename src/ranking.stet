// Finds one suspect for each bug: it picks the best condition, sets aside the runs in which that
// was seen true, and looks again.
import parallel
import ./conditions { Condition }
import ./counting { is_evidence_of }
import ./evidence { Evidence, Split, raises_chance }
import ./gains { Counts, Gains, leans_to, predicts }
import ./pool {
  Pool, RunIndex, explained_are_counted, explained_by, failures_are_counted, is_failure, left_by,
  runs_left_by, saw_true,
}
import ./program { Site }
import ./report { Report }
import ./sampler { Period }
import ./scoring
import ./withholding { Sampling }

// The evidence is from the runs that earlier suspects left.
pub data Suspect { condition: Condition, evidence: Evidence, rise: Int, failures: List<RunIndex> }

// Another condition that predicts a suspect's failures. It's often the cause's other end.
pub data RunnerUp { condition: Condition, rise: Int }

const max_runners_up = 3

// The conditions that deserved blame in one round, with their rises and in the candidates' order,
// and those that would have but for their site's period and the runs that missed it.
pub data Round { deserving: Map<Condition, Int>, withheld: List<Condition> }

pub data Diagnosis {
  suspects: List<Suspect>,
  unexplained: List<RunIndex>,
  rounds: List<Round>,             // one for each suspect, and then the last, which found nothing
  leanings: Map<Condition, Size>,  // the suspect at which a condition has over half of its gains
}

// How a condition fared in a round. It only has a rise if it deserves blame.
data Score { rise: Int?, is_withheld: Bool, counts: Counts }

pub spec fn blamed(suspects: [Suspect]) -> List<Condition> {
  suspects.map(suspect => suspect.condition)
}

spec fn explained(suspects: [Suspect]) -> List<List<RunIndex>> {
  suspects.map(suspect => suspect.failures)
}

pub spec fn adds_up(diagnosis: Diagnosis, reports: [Report]) -> Bool {
  diagnosis.suspects.sum(suspect => suspect.failures.size) + diagnosis.unexplained.size
    == reports.count(report => report.crash is not none)
}

pub spec fn period_at(periods: [Period?], site: Int) -> Period? {
  if 0 <= site < periods.size { periods[site] } else { none }
}

// Every condition of every site that was being sampled.
pub spec fn candidates_at(sites: [Site], periods: [Period?]) -> List<Condition> {
  conditions.list(sites).filter(condition => period_at(periods, condition.site) is not none)
}

// The period of the condition's site, and a plain count of the reports that have no sample of it.
spec fn sampling_of(condition: Condition, periods: [Period?], reports: [Report]) -> Sampling {
  opaque
  Sampling {
    period: period_at(periods, condition.site) else 1,
    missed: Split {
      failed: reports.count(
        report => not condition.is_sampled(report) and report.crash is not none
      ),
      passed: reports.count(report => not condition.is_sampled(report) and report.crash is none),
    },
  }
}

// Whether a fresh count of the reports gives the condition this rise, as one of so many candidates.
spec fn has_rise(
  condition: Condition,
  rise: Int?,
  candidates: Size,
  periods: [Period?],
  reports: [Report],
) -> Bool {
  opaque
  every evidence: Evidence {
    if is_evidence_of(evidence, reports, condition) {
      scoring.blame(evidence, candidates, sampling_of(condition, periods, reports)) == rise
    }
  }
}

// Whether a fresh count of the reports gives the condition any rise at all.
pub spec fn deserves_blame(
  condition: Condition,
  candidates: Size,
  periods: [Period?],
  reports: [Report],
) -> Bool {
  opaque
  any evidence: Evidence {
    is_evidence_of(evidence, reports, condition)
      and scoring.blame(evidence, candidates, sampling_of(condition, periods, reports)) is not none
  }
}

// Whether it has a rise if its site's period and the runs that missed it are left out of account.
spec fn looks_guilty(condition: Condition, candidates: Size, reports: [Report]) -> Bool {
  opaque
  any evidence: Evidence {
    is_evidence_of(evidence, reports, condition) and scoring.rise(evidence, candidates) is not none
  }
}

spec fn is_score_of(
  score: Score,
  condition: Condition,
  candidates: Size,
  periods: [Period?],
  reports: [Report],
) -> Bool {
  (score.rise is not none) == deserves_blame(condition, candidates, periods, reports)
    and score.is_withheld == (score.rise is none and looks_guilty(condition, candidates, reports))
}

spec fn is_counted(counts: Counts, condition: Condition, pool: Pool) -> Bool {
  opaque
  counts.has_totals(condition, pool.left())
    and counts.has_failures(condition, pool.failing, pool.reports)
}

spec fn are_counted(scores: [Score], candidates: [Condition], pool: Pool) -> Bool {
  opaque
  scores.size == candidates.size
    and every at, condition in candidates { is_counted(scores[at].counts, condition, pool) }
}

spec fn are_gains_of(
  gains: [Gains],
  candidates: [Condition],
  explained: [List<RunIndex>],
  left: [RunIndex],
  reports: [Report],
) -> Bool {
  opaque
  gains.size == candidates.size
    and every at, condition in candidates { gains[at].is_of(condition, explained, left, reports) }
}

// Whether the round has just the candidates, and the rises, that these reports put there.
pub spec fn is_round_of(
  round: Round,
  candidates: [Condition],
  periods: [Period?],
  reports: [Report],
) -> Bool {
  opaque
  every condition: Condition {
    is_candidate = candidates.has(condition)
    deserves = deserves_blame(condition, candidates.size, periods, reports)
    round.deserving.has(condition) == (is_candidate and deserves)
      and round.withheld.has(condition)
        == (is_candidate and not deserves and looks_guilty(condition, candidates.size, reports))
      and if round.deserving.get(condition) is some(rise) {
        has_rise(condition, rise, candidates.size, periods, reports)
      }
  }
}

// Whether the suspect is a candidate with the rise that it's said to have, no candidate has a
// greater one, and none before it has as great a one.
spec fn is_best(
  suspect: Suspect,
  candidates: [Condition],
  periods: [Period?],
  reports: [Report],
) -> Bool {
  opaque
  candidates.has(suspect.condition)
    and has_rise(suspect.condition, suspect.rise, candidates.size, periods, reports)
    and every at, other in candidates {
      every evidence: Evidence {
        if is_evidence_of(evidence, reports, other)
            and scoring.blame(evidence, candidates.size, sampling_of(other, periods, reports))
              is some(rise) {
          rise < suspect.rise
            or (rise == suspect.rise and candidates[..at + 1].has(suspect.condition))
        }
      }
    }
}

// Whether the runs that saw it true fail more often than all those that sampled its site. This asks
// the reports themselves, with no tally or statistics in between.
spec fn fails_more_when_true(condition: Condition, reports: [Report]) -> Bool {
  opaque
  sampled = reports.filter(report => condition.is_sampled(report))
  held = reports.filter(report => condition.is_seen_true(report))
  held.count(report => report.crash is not none) * sampled.size
    > sampled.count(report => report.crash is not none) * held.size
}

proof fn rise_is_real(evidence: Evidence, condition: Condition, reports: [Report]) {
  require is_evidence_of(evidence, reports, condition), raises_chance(evidence)
  claim fails_more_when_true(condition, reports)

  counting.counts_runs(evidence, reports, condition)
  sampled = reports.filter(report => condition.is_sampled(report))
  held = reports.filter(report => condition.is_seen_true(report))
  prove sampled.size == evidence.seen.failed + evidence.seen.passed
  prove held.size == evidence.held.failed + evidence.held.passed
  prove sampled.count(report => report.crash is not none) == evidence.seen.failed
  prove held.count(report => report.crash is not none) == evidence.held.failed
}

// Returns the position of the greatest rise, and the first of them if there's a tie.
fn strongest(scores: [Score]) -> Size? {
  claim (result is none) == scores.all(score => score.rise is none)
  claim if result is some(best) {
    best < scores.size and scores[best].rise is some(top) and every at in 0..scores.size {
      if scores[at].rise is some(rise) { rise < top or (rise == top and best <= at) }
    }
  }

  var best: (Size, Int)? = none
  for at, score in scores {
    invariant if best is some((first, top)) {
      first < at and scores[first].rise == top and every other in 0..at {
        if scores[other].rise is some(rise) { rise < top or (rise == top and first <= other) }
      }
    }

    rise = score.rise else continue
    if best is some((_, top)) and top >= rise { continue }
    best = (at, rise)
  }

  best?.0
}

fn score_of(pool: Pool, condition: Condition, candidates: Size, periods: [Period?]) -> Score {
  claim has_rise(condition, result.rise, candidates, periods, pool.left())
  claim is_score_of(result, condition, candidates, periods, pool.left())
  claim is_counted(result.counts, condition, pool)

  evidence = pool.evidence(condition)
  prove every other: Evidence {
    if is_evidence_of(other, pool.left(), condition) { other == evidence }
  } by {
    counting.is_the_only_evidence(other, evidence, pool.left(), condition)
  }

  missed = pool.runs().without(evidence.seen)
  period = periods[condition.site] else panic("a candidate's site has a period")
  sampling = Sampling { period, missed }
  proof counting.counts_runs(evidence, pool.left(), condition)
  proof failures_are_counted(condition, pool.blamed, pool.reports)
  prove sampling == sampling_of(condition, periods, pool.left())
  rise = scoring.blame(evidence, candidates, sampling)
  is_withheld = rise is none and scoring.rise(evidence, candidates) is not none
  Score { rise, is_withheld, counts: Counts { seen: evidence.seen, held: evidence.held } }
}

fn scores_of(candidates: [Condition], periods: [Period?], pool: Pool) -> List<Score> {
  claim result.size == candidates.size
  claim every at, condition in candidates {
    has_rise(condition, result[at].rise, candidates.size, periods, pool.left())
  }

  claim every at, condition in candidates {
    is_score_of(result[at], condition, candidates.size, periods, pool.left())
  }

  claim are_counted(result, candidates, pool)

  parallel.map(candidates, condition => score_of(pool, condition, candidates.size, periods))
}

fn round_of(candidates: [Condition], scores: [Score]) -> Round {
  require scores.size == candidates.size
  claim every condition: Condition {
    result.deserving.has(condition)
      == any at in 0..scores.size { candidates[at] == condition and scores[at].rise is not none }
  }

  claim every condition: Condition {
    result.withheld.has(condition)
      == any at in 0..scores.size { candidates[at] == condition and scores[at].is_withheld }
  }

  claim every condition, rise in result.deserving {
    any at in 0..scores.size { candidates[at] == condition and scores[at].rise == rise }
  }

  var deserving = Map<Condition, Int>(), withheld = List<Condition>()
  for at, condition in candidates {
    if scores[at].rise is some(rise) { deserving[condition] = rise }
    if scores[at].is_withheld { withheld.push(condition) }
  }

  Round { deserving, withheld }
}

fn first_gains(scores: [Score]) -> List<Gains> {
  claim every candidates: List<Condition>, pool: Pool {
    if pool.blamed == [] and are_counted(scores, candidates, pool) {
      are_gains_of(result, candidates, [], pool.failing, pool.reports)
    }
  } by {
    prove left_by([], pool.reports) == pool.reports
  }

  scores.map(score => Gains(score.counts))
}

// The scores are those of the round after the suspect's.
fn add_suspect(edit gains: List<Gains>, scores: [Score]) {
  claim every candidates: List<Condition>, explained: List<List<RunIndex>>, before: List<RunIndex>, taken: List<RunIndex>, pool: Pool {
    if are_gains_of(old gains, candidates, explained, before, pool.reports)
        and is_permutation(taken + pool.failing, before)
        and are_counted(scores, candidates, pool) {
      are_gains_of(gains, candidates, explained + [taken], pool.failing, pool.reports)
    }
  }

  for at, edit each in gains { each.add_suspect(scores[at].counts) }
}

fn leanings_of(candidates: [Condition], gains: [Gains]) -> Map<Condition, Size> {
  claim every condition: Condition, round: Size, explained: List<List<RunIndex>>, left: List<RunIndex>, reports: List<Report> {
    if are_gains_of(gains, candidates, explained, left, reports) {
      (result.get(condition) == round)
        == (candidates.has(condition) and leans_to(condition, round, explained, left, reports))
    }
  }

  var leanings = Map<Condition, Size>()
  for at, condition in candidates {
    invariant every each: Condition, round: Size, explained: List<List<RunIndex>>, left: List<RunIndex>, reports: List<Report> {
      if are_gains_of(gains, candidates, explained, left, reports) {
        (leanings.get(each) == round)
          == (candidates[..at].has(each) and leans_to(each, round, explained, left, reports))
      }
    }

    if gains[at].leaning() is some(round) { leanings[condition] = round }
  }

  leanings
}

// Returns the position of the suspect that the condition goes with. The verdicts, the runners-up
// and the summary all ask this.
pub fn Diagnosis.goes_with(self, condition: Condition) -> Size? {
  round = try @leanings.get(condition)
  if @rounds[round].deserving.has(condition) { round } else { none }
}

// Whether a suspect with this condition only stands out once earlier suspects' runs are set aside.
// It may be a bug that they hid, or just the runs in which one of them couldn't be seen.
pub fn Diagnosis.is_late(self, condition: Condition) -> Bool {
  not @rounds[0].deserving.has(condition)
}

// Whether there are up to three, best first, and each from a different site. One is only left out
// for another at its own site, or for three, that are at least as good.
spec fn are_best_of(best: [RunnerUp], all: [RunnerUp]) -> Bool {
  best.size <= 3
    and (every each in best { all.has(each) })
    and (every i in 0..best.size {
      every j in i + 1..best.size {
        best[i].condition.site != best[j].condition.site and best[i].rise >= best[j].rise
      }
    })
    and every other in all {
      best.any(each => each.condition.site == other.condition.site and each.rise >= other.rise)
        or (best.size == 3 and best.all(each => each.rise >= other.rise))
    }
}

// A tie goes to the one that's first.
fn best_of(all: [RunnerUp]) -> List<RunnerUp> {
  claim are_best_of(result, all)

  sorted = all.sorted_by(each => -each.rise)
  var best = List<RunnerUp>()
  for at, each in sorted {
    invariant are_best_of(best, sorted[..at])

    if best.size == max_runners_up { break }
    if best.all(other => other.condition.site != each.condition.site) { best.push(each) }
  }

  best
}

// Returns the conditions at other sites that go with this round's suspect, in the candidates'
// order.
fn Diagnosis.going_with(self, round: Size) -> List<RunnerUp> {
  claim every each: RunnerUp {
    result.has(each)
      == (@goes_with(each.condition) == round
        and each.condition.site != @suspects[round].condition.site
        and @rounds[round].deserving.get(each.condition) == each.rise)
  }

  site = @suspects[round].condition.site
  @rounds[round].deserving
    .map((condition, rise) => RunnerUp { condition, rise })
    .filter(each => each.condition.site != site and @goes_with(each.condition) == round)
}

pub fn Diagnosis.runners_up(self, round: Size) -> List<RunnerUp> {
  claim are_best_of(result, @going_with(round))

  best_of(@going_with(round))
}

// `periods` has the one at which each site was sampled. A site with none has no candidates, so it
// doesn't make the test of luck any harder for the others.
pub fn diagnose(sites: [Site], periods: [Period?], reports: [Report]) -> Diagnosis {
  require periods.size == sites.size

  // The failures add up, and each failing run is in exactly one of the lists.
  claim result.suspects.sum(suspect => suspect.failures.size) + result.unexplained.size
    == reports.count(report => report.crash is not none)
  claim every run: Int {
    result.suspects.sum(suspect => suspect.failures.count(each => each == run))
        + result.unexplained.count(each => each == run)
      == Int(is_failure(reports, run))
  }

  // A failure is only assigned to a condition that its own report found true.
  claim every suspect in result.suspects {
    every run in suspect.failures { saw_true(reports, run, suspect.condition) }
  }

  // It goes to the first suspect that it found true, and is only unexplained if it found none.
  claim every round, suspect in result.suspects {
    suspect.failures == explained_by(suspect.condition, blamed(result.suspects)[..round], reports)
  }

  claim result.unexplained == runs_left_by(blamed(result.suspects), reports, true)

  // A suspect's counts are those of the runs that earlier suspects left, and by those counts it
  // raises the chance of failure.
  claim every round, suspect in result.suspects {
    is_evidence_of(
      suspect.evidence,
      left_by(blamed(result.suspects)[..round], reports),
      suspect.condition,
    )
  }

  claim every suspect in result.suspects { raises_chance(suspect.evidence) }

  // Nothing is blamed for being reached, and each suspect explains just the failures it's judged
  // on.
  claim every round, suspect in result.suspects {
    fails_more_when_true(suspect.condition, left_by(blamed(result.suspects)[..round], reports))
  }

  claim every suspect in result.suspects {
    suspect.failures.size == suspect.evidence.held.failed > 0
  }

  // Each is the best of its round, and the search only ends when no condition deserves blame.
  claim every round, suspect in result.suspects {
    is_best(
      suspect,
      candidates_at(sites, periods),
      periods,
      left_by(blamed(result.suspects)[..round], reports),
    )
  }

  claim every condition in candidates_at(sites, periods) {
    has_rise(
      condition,
      none,
      candidates_at(sites, periods).size,
      periods,
      left_by(blamed(result.suspects), reports),
    )
  }

  // Only a site that was being sampled is blamed.
  claim every suspect in result.suspects { period_at(periods, suspect.condition.site) is not none }

  // Each round is on record, down to the last, and a suspect deserved blame in its own.
  claim result.rounds.size == result.suspects.size + 1
  claim every at, round in result.rounds {
    is_round_of(
      round,
      candidates_at(sites, periods),
      periods,
      left_by(blamed(result.suspects)[..at], reports),
    )
  }

  claim every at, suspect in result.suspects { result.rounds[at].deserving.has(suspect.condition) }

  // A suspect is late just when all of the runs together don't blame it, so the first never is.
  claim every suspect in result.suspects {
    result.is_late(suspect.condition)
      == not deserves_blame(suspect.condition, candidates_at(sites, periods).size, periods, reports)
  }

  claim if result.suspects.first() is some(first) { not result.is_late(first.condition) }

  // No condition leans to a suspect that isn't there, so `goes_with` always has an answer.
  claim every condition: Condition {
    if result.leanings.get(condition) is some(round) { round < result.suspects.size }
  }

  // A condition goes with a suspect just when it deserved blame in that round, and has over half of
  // its gains there.
  claim every condition: Condition, round: Size {
    (result.goes_with(condition) == round)
      == (round < result.suspects.size
        and result.rounds[round].deserving.has(condition)
        and leans_to(condition, round, explained(result.suspects), result.unexplained, reports))
  }

  // Nothing goes with a suspect whose failures it doesn't predict.
  claim every condition: Condition {
    if result.goes_with(condition) is some(round) {
      round < result.suspects.size and predicts(condition, result.suspects[round].failures, reports)
    }
  }

  candidates = conditions.list(sites).filter(condition => periods[condition.site] is not none)
  prove candidates == candidates_at(sites, periods)
  var pool = Pool(sites.size, reports), suspects = List<Suspect>()
  var scores = scores_of(candidates, periods, pool), rounds = List<Round>()
  var gains = first_gains(scores)
  loop {
    invariant every run: Int {
      suspects.sum(suspect => suspect.failures.count(each => each == run))
          + pool.failing.count(each => each == run)
        == Int(is_failure(reports, run))
    }

    invariant pool.reports == reports and pool.blamed == blamed(suspects)
    invariant every round, suspect in suspects {
      suspect.failures == explained_by(suspect.condition, pool.blamed[..round], reports)
    }

    // Each suspect so far was counted on the runs that were left in its round.
    invariant every round, suspect in suspects {
      is_evidence_of(suspect.evidence, left_by(pool.blamed[..round], reports), suspect.condition)
    }

    invariant every round, suspect in suspects {
      is_best(suspect, candidates, periods, left_by(pool.blamed[..round], reports))
    }

    // Those runs failed more often when it was true.
    invariant every round, suspect in suspects {
      fails_more_when_true(suspect.condition, left_by(pool.blamed[..round], reports))
    }

    // The scores always belong to the runs that are now left.
    invariant scores.size == candidates.size and every at, condition in candidates {
      has_rise(condition, scores[at].rise, candidates.size, periods, pool.left())
    }

    invariant every at, condition in candidates {
      is_score_of(scores[at], condition, candidates.size, periods, pool.left())
    }

    invariant rounds.size == suspects.size and every at, round in rounds {
      is_round_of(round, candidates, periods, left_by(pool.blamed[..at], reports))
    }

    invariant every at, suspect in suspects { rounds[at].deserving.has(suspect.condition) }

    invariant are_gains_of(gains, candidates, explained(suspects), pool.failing, reports)

    current = round_of(candidates, scores)
    prove is_round_of(current, candidates, periods, pool.left())
    prove pool.blamed[..rounds.size] == pool.blamed
    rounds.push(current)
    prove every at, round in rounds {
      is_round_of(round, candidates, periods, left_by(pool.blamed[..at], reports))
    }

    best = strongest(scores) else break
    rise = scores[best].rise else panic("the strongest has a rise")
    condition = candidates[best]
    evidence = pool.evidence(condition)
    proof rise_is_real(evidence, condition, pool.left())
    proof counting.counts_runs(evidence, pool.left(), condition)
    proof explained_are_counted(condition, pool.blamed, reports)
    failures = pool.set_aside(condition)
    prove failures.size == evidence.held.failed > 0
    scores = scores_of(candidates, periods, pool)
    add_suspect(edit gains, scores)
    prove are_gains_of(gains, candidates, explained(suspects) + [failures], pool.failing, reports)
    suspects.push(Suspect { condition, evidence, rise, failures })
  }

  // The first round has all of the runs.
  prove left_by(pool.blamed[..0], reports) == reports
  prove is_round_of(rounds[0], candidates, periods, reports)
  prove every suspect in suspects { candidates.has(suspect.condition) }
  prove every suspect in suspects {
    rounds[0].deserving.has(suspect.condition)
      == deserves_blame(suspect.condition, candidates.size, periods, reports)
  }

  leanings = leanings_of(candidates, gains)
  prove every condition: Condition {
    if leanings.get(condition) is some(round) {
      leans_to(condition, round, explained(suspects), pool.failing, reports)
    }
  }

  Diagnosis { suspects, unexplained: pool.failing, rounds, leanings }
}
