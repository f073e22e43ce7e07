// Keeps every candidate's gains as the suspects are found, to tell which suspect each leans to.
import ./conditions { Condition }
import ./gains { Counts, Gains, leans_to }
import ./pool { Pool, RunIndex, left_by }
import ./report { Report }
import ./round { are_counted }

pub spec fn are_gains_of(
  gains: [Gains],
  candidates: [Condition],
  explained: [List<RunIndex>],
  left: [RunIndex],
  reports: [Report],
) -> Bool {
  opaque
  gains.size == candidates.size
    and every at, condition in candidates { gains[at].is_of(condition, explained, left, reports) }
}

// The counts are those of the first round, which has all of the runs.
pub fn first_gains(counts: [Counts]) -> List<Gains> {
  claim every candidates: List<Condition>, pool: Pool {
    if pool.blamed == [] and are_counted(counts, candidates, pool) {
      are_gains_of(result, candidates, [], pool.failing, pool.reports)
    }
  } by {
    prove left_by([], pool.reports) == pool.reports
  }

  counts.map(each => Gains(each))
}

// The counts are those of the round after the suspect's.
pub fn add_suspect(edit gains: List<Gains>, counts: [Counts]) {
  claim every candidates: List<Condition>, explained: List<List<RunIndex>>, before: List<RunIndex>, taken: List<RunIndex>, pool: Pool {
    if are_gains_of(old gains, candidates, explained, before, pool.reports)
        and is_permutation(taken + pool.failing, before)
        and are_counted(counts, candidates, pool) {
      are_gains_of(gains, candidates, explained + [taken], pool.failing, pool.reports)
    }
  }

  for at, edit each in gains { each.add_suspect(counts[at]) }
}

pub fn leanings_of(candidates: [Condition], gains: [Gains]) -> Map<Condition, Size> {
  claim every condition: Condition, round: Size, explained: List<List<RunIndex>>, left: List<RunIndex>, reports: List<Report> {
    if are_gains_of(gains, candidates, explained, left, reports) {
      (result.get(condition) == round)
        == (candidates.has(condition) and leans_to(condition, round, explained, left, reports))
    }
  }

  var leanings = Map<Condition, Size>()
  for at, condition in candidates {
    invariant every each: Condition, round: Size, explained: List<List<RunIndex>>, left: List<RunIndex>, reports: List<Report> {
      if are_gains_of(gains, candidates, explained, left, reports) {
        (leanings.get(each) == round)
          == (candidates[..at].has(each) and leans_to(each, round, explained, left, reports))
      }
    }

    if gains[at].leaning() is some(round) { leanings[condition] = round }
  }

  leanings
}
