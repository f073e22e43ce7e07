// Scores every candidate on the runs that are left, and picks the best.
import parallel
import ./conditions { Condition }
import ./counting { is_evidence_of }
import ./evidence { Evidence, Split }
import ./gains { Counts }
import ./pool { Pool, failures_are_counted }
import ./report { Report }
import ./sampler { Period }
import ./scoring
import ./withholding { Sampling }

// The conditions that deserved blame in one round, with their rises and in the candidates' order,
// and those that would have but for their site's period and the runs that missed it.
pub data Round { deserving: Map<Condition, Int>, withheld: List<Condition> }

// A condition that deserves blame, and its rise.
pub data Blamed { condition: Condition, rise: Int }

// All that a round finds. `counts` has one for each candidate.
pub data Scored { round: Round, best: Blamed?, counts: List<Counts> }

// How a condition fared in a round. It only has a rise if it deserves blame.
data Score { rise: Int?, is_withheld: Bool, counts: Counts }

pub spec fn period_at(periods: [Period?], site: Int) -> Period? {
  if 0 <= site < periods.size { periods[site] } else { none }
}

// The period of the condition's site, and a plain count of the reports that have no sample of it.
spec fn sampling_of(condition: Condition, periods: [Period?], reports: [Report]) -> Sampling {
  opaque
  Sampling {
    period: period_at(periods, condition.site) else 1,
    missed: Split {
      failed: reports.count(
        report => not condition.is_sampled(report) and report.crash is not none
      ),
      passed: reports.count(report => not condition.is_sampled(report) and report.crash is none),
    },
  }
}

// Whether a fresh count of the reports gives the condition this rise, as one of so many candidates.
spec fn has_rise(
  condition: Condition,
  rise: Int?,
  candidates: Size,
  periods: [Period?],
  reports: [Report],
) -> Bool {
  opaque
  every evidence: Evidence {
    if is_evidence_of(evidence, reports, condition) {
      scoring.blame(evidence, candidates, sampling_of(condition, periods, reports)) == rise
    }
  }
}

// Whether a fresh count of the reports gives the condition any rise at all.
pub spec fn deserves_blame(
  condition: Condition,
  candidates: Size,
  periods: [Period?],
  reports: [Report],
) -> Bool {
  opaque
  any evidence: Evidence {
    is_evidence_of(evidence, reports, condition)
      and scoring.blame(evidence, candidates, sampling_of(condition, periods, reports)) is not none
  }
}

// Whether it has a rise if its site's period and the runs that missed it are left out of account.
spec fn looks_guilty(condition: Condition, candidates: Size, reports: [Report]) -> Bool {
  opaque
  any evidence: Evidence {
    is_evidence_of(evidence, reports, condition) and scoring.rise(evidence, candidates) is not none
  }
}

spec fn is_score_of(
  score: Score,
  condition: Condition,
  candidates: Size,
  periods: [Period?],
  reports: [Report],
) -> Bool {
  (score.rise is not none) == deserves_blame(condition, candidates, periods, reports)
    and score.is_withheld == (score.rise is none and looks_guilty(condition, candidates, reports))
}

spec fn is_counted(counts: Counts, condition: Condition, pool: Pool) -> Bool {
  opaque
  counts.has_totals(condition, pool.left())
    and counts.has_failures(condition, pool.failing, pool.reports)
}

pub spec fn are_counted(counts: [Counts], candidates: [Condition], pool: Pool) -> Bool {
  opaque
  counts.size == candidates.size
    and every at, condition in candidates { is_counted(counts[at], condition, pool) }
}

// Whether the round has just the candidates, and the rises, that these reports put there.
pub spec fn is_round_of(
  round: Round,
  candidates: [Condition],
  periods: [Period?],
  reports: [Report],
) -> Bool {
  opaque
  every condition: Condition {
    is_candidate = candidates.has(condition)
    deserves = deserves_blame(condition, candidates.size, periods, reports)
    round.deserving.has(condition) == (is_candidate and deserves)
      and round.withheld.has(condition)
        == (is_candidate and not deserves and looks_guilty(condition, candidates.size, reports))
      and if round.deserving.get(condition) is some(rise) {
        has_rise(condition, rise, candidates.size, periods, reports)
      }
  }
}

// Whether `best` is a candidate whose rise is `top`, no candidate has a greater one, and none
// before it has as great a one.
pub spec fn is_best(
  best: Condition,
  top: Int,
  candidates: [Condition],
  periods: [Period?],
  reports: [Report],
) -> Bool {
  opaque
  candidates.has(best)
    and has_rise(best, top, candidates.size, periods, reports)
    and every at, other in candidates {
      every evidence: Evidence {
        if is_evidence_of(evidence, reports, other)
            and scoring.blame(evidence, candidates.size, sampling_of(other, periods, reports))
              is some(rise) {
          rise < top or (rise == top and candidates[..at + 1].has(best))
        }
      }
    }
}

pub spec fn blames_none(candidates: [Condition], periods: [Period?], reports: [Report]) -> Bool {
  every condition in candidates { has_rise(condition, none, candidates.size, periods, reports) }
}

// Whether it's the round of the runs that the pool has left. It only has no best if no candidate
// deserves blame.
pub spec fn Scored.is_of(self, candidates: [Condition], periods: [Period?], pool: Pool) -> Bool {
  is_round_of(@round, candidates, periods, pool.left())
    and are_counted(@counts, candidates, pool)
    and match @best {
      some(best) => is_best(best.condition, best.rise, candidates, periods, pool.left())
        and @round.deserving.has(best.condition)
      none => blames_none(candidates, periods, pool.left())
    }
}

pub fn score_round(candidates: [Condition], periods: [Period?], pool: Pool) -> Scored {
  claim result.is_of(candidates, periods, pool)

  scores = scores_of(candidates, periods, pool)
  round = round_of(candidates, scores)
  prove is_round_of(round, candidates, periods, pool.left())
  counts = scores.map(score => score.counts)
  (at, rise) = strongest(scores) else return Scored { round, best: none, counts }
  prove is_best(candidates[at], rise, candidates, periods, pool.left())
  Scored { round, best: Blamed { condition: candidates[at], rise }, counts }
}

// Returns the position of the greatest rise, and that rise. A tie goes to the first.
fn strongest(scores: [Score]) -> (Size, Int)? {
  claim (result is none) == scores.all(score => score.rise is none)
  claim if result is some((best, top)) {
    best < scores.size and scores[best].rise == top and every at in 0..scores.size {
      if scores[at].rise is some(rise) { rise < top or (rise == top and best <= at) }
    }
  }

  var best: (Size, Int)? = none
  for at, score in scores {
    rise = score.rise else continue
    if best is some((_, top)) and top >= rise { continue }
    best = (at, rise)
  }

  best
}

fn score_of(pool: Pool, condition: Condition, candidates: Size, periods: [Period?]) -> Score {
  claim has_rise(condition, result.rise, candidates, periods, pool.left())
  claim is_score_of(result, condition, candidates, periods, pool.left())
  claim is_counted(result.counts, condition, pool)

  evidence = pool.evidence(condition)
  prove every other: Evidence {
    if is_evidence_of(other, pool.left(), condition) { other == evidence }
  } by {
    counting.is_the_only_evidence(other, evidence, pool.left(), condition)
  }

  missed = pool.runs().without(evidence.seen)
  period = periods[condition.site] else panic("a candidate's site has a period")
  sampling = Sampling { period, missed }
  proof counting.counts_runs(evidence, pool.left(), condition)
  proof failures_are_counted(condition, pool.blamed, pool.reports)
  prove sampling == sampling_of(condition, periods, pool.left())
  prove evidence.seen.total() == pool.left().count(report => condition.is_sampled(report))
  prove evidence.held.total() == pool.left().count(report => condition.is_seen_true(report))
  rise = scoring.blame(evidence, candidates, sampling)
  is_withheld = rise is none and scoring.rise(evidence, candidates) is not none
  Score { rise, is_withheld, counts: Counts { seen: evidence.seen, held: evidence.held } }
}

fn scores_of(candidates: [Condition], periods: [Period?], pool: Pool) -> List<Score> {
  claim result.size == candidates.size
  claim every at, condition in candidates {
    has_rise(condition, result[at].rise, candidates.size, periods, pool.left())
  }

  claim every at, condition in candidates {
    is_score_of(result[at], condition, candidates.size, periods, pool.left())
  }

  claim every at, condition in candidates { is_counted(result[at].counts, condition, pool) }

  parallel.map(candidates, condition => score_of(pool, condition, candidates.size, periods))
}

fn round_of(candidates: [Condition], scores: [Score]) -> Round {
  require scores.size == candidates.size
  claim every condition: Condition {
    result.deserving.has(condition)
      == any at in 0..scores.size { candidates[at] == condition and scores[at].rise is not none }
  }

  claim every condition: Condition {
    result.withheld.has(condition)
      == any at in 0..scores.size { candidates[at] == condition and scores[at].is_withheld }
  }

  claim every condition, rise in result.deserving {
    any at in 0..scores.size { candidates[at] == condition and scores[at].rise == rise }
  }

  var deserving = Map<Condition, Int>(), withheld = List<Condition>()
  for at, condition in candidates {
    if scores[at].rise is some(rise) { deserving[condition] = rise }
    if scores[at].is_withheld { withheld.push(condition) }
  }

  Round { deserving, withheld }
}
