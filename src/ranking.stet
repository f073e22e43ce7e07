// Finds one suspect for each bug: it picks the best condition, sets aside the runs in which that
// was seen true, and looks again.
import ./conditions { Condition }
import ./gains { leans_to, predicts }
import ./leanings { add_suspect, are_gains_of, first_gains, leanings_of }
import ./pool { Pool, RunIndex, is_failure, left_by, runs_left_by }
import ./program { Site }
import ./report { Report }
import ./round { Round, blames_none, deserves_blame, is_round_of, period_at, score_round }
import ./sampler { Period }
import ./suspect { Suspect, take_suspect }

pub data Diagnosis {
  suspects: List<Suspect>,
  unexplained: List<RunIndex>,
  rounds: List<Round>,             // one for each suspect, and then the last, which found nothing
  leanings: Map<Condition, Size>,  // the suspect at which a condition has over half of its gains
}

// Returns the position of the suspect that the condition goes with. The verdicts, the runners-up
// and the summary all ask this.
pub fn Diagnosis.goes_with(self, condition: Condition) -> Size? {
  round = try @leanings.get(condition)
  if @rounds[round].deserving.has(condition) { round } else { none }
}

// Whether a suspect with this condition only stands out once earlier suspects' runs are set aside.
// It may be a bug that they hid, or just the runs in which one of them couldn't be seen.
pub fn Diagnosis.is_late(self, condition: Condition) -> Bool {
  not @rounds[0].deserving.has(condition)
}

pub spec fn blamed(suspects: [Suspect]) -> List<Condition> {
  suspects.map(suspect => suspect.condition)
}

spec fn explained(suspects: [Suspect]) -> List<List<RunIndex>> {
  suspects.map(suspect => suspect.failures)
}

pub spec fn adds_up(diagnosis: Diagnosis, reports: [Report]) -> Bool {
  diagnosis.suspects.sum(suspect => suspect.failures.size) + diagnosis.unexplained.size
    == reports.count(report => report.crash is not none)
}

// Whether each failing run is in exactly one of the lists, and no other run is in any.
spec fn lists_each_failure_once(
  suspects: [Suspect],
  others: [RunIndex],
  reports: [Report],
) -> Bool {
  every run: Int {
    suspects.sum(suspect => suspect.failures.count(each => each == run))
        + others.count(each => each == run)
      == Int(is_failure(reports, run))
  }
}

// Every condition of every site that was being sampled.
pub spec fn candidates_at(sites: [Site], periods: [Period?]) -> List<Condition> {
  conditions.list(sites).filter(condition => period_at(periods, condition.site) is not none)
}

// Whether each suspect is the right one for the runs that those before it left.
spec fn are_suspects_of(
  suspects: [Suspect],
  candidates: [Condition],
  periods: [Period?],
  reports: [Report],
) -> Bool {
  every at, suspect in suspects {
    suspect.follows(blamed(suspects)[..at], candidates, periods, reports)
  }
}

// Whether each round is on record, down to the one after the last suspect's, and each suspect
// deserved blame in its own.
spec fn are_rounds_of(
  rounds: [Round],
  suspects: [Suspect],
  candidates: [Condition],
  periods: [Period?],
  reports: [Report],
) -> Bool {
  rounds.size == suspects.size + 1
    and (every at, round in rounds {
      is_round_of(round, candidates, periods, left_by(blamed(suspects)[..at], reports))
    })
    and every at, suspect in suspects { rounds[at].deserving.has(suspect.condition) }
}

// Whether each condition goes with a suspect just when it deserved blame in that round, and has
// over half of its gains there. None leans to a suspect that isn't there, so `goes_with` can't
// panic.
spec fn follows_the_gains(diagnosis: Diagnosis, reports: [Report]) -> Bool {
  Diagnosis { suspects, unexplained, rounds, leanings } = diagnosis
  (every condition: Condition {
    if leanings.get(condition) is some(round) { round < suspects.size }
  })
    and every condition: Condition, round: Size {
      (diagnosis.goes_with(condition) == round)
        == (round < suspects.size
          and rounds[round].deserving.has(condition)
          and leans_to(condition, round, explained(suspects), unexplained, reports))
    }
}

// `periods` has the one at which each site was sampled. A site with none has no candidates, so it
// doesn't make the test of luck any harder for the others.
pub fn diagnose(sites: [Site], periods: [Period?], reports: [Report]) -> Diagnosis {
  require periods.size == sites.size
  spec sampled = candidates_at(sites, periods)

  // Each failure is counted once, and is only unexplained if it saw no suspect true.
  claim adds_up(result, reports)
  claim lists_each_failure_once(result.suspects, result.unexplained, reports)
  claim result.unexplained == runs_left_by(blamed(result.suspects), reports, true)

  // Each round takes its best condition, and the search only ends when none deserves blame.
  claim are_suspects_of(result.suspects, sampled, periods, reports)
  claim are_rounds_of(result.rounds, result.suspects, sampled, periods, reports)
  claim blames_none(sampled, periods, left_by(blamed(result.suspects), reports))

  // Only a site that was being sampled is blamed.
  claim every suspect in result.suspects { period_at(periods, suspect.condition.site) is not none }

  // A suspect is late just when all of the runs together don't blame it.
  claim every suspect in result.suspects {
    result.is_late(suspect.condition)
      == not deserves_blame(suspect.condition, sampled.size, periods, reports)
  }

  // A condition goes with a suspect by its gains, and never with one that it doesn't predict.
  claim follows_the_gains(result, reports)
  claim every condition: Condition {
    if result.goes_with(condition) is some(round) {
      round < result.suspects.size and predicts(condition, result.suspects[round].failures, reports)
    }
  }

  candidates = conditions.list(sites).filter(condition => periods[condition.site] is not none)
  prove candidates == sampled
  var pool = Pool(sites.size, reports), suspects = List<Suspect>()
  var scored = score_round(candidates, periods, pool), rounds = List<Round>()
  var gains = first_gains(scored.counts)
  while scored.best is some(best) {
    invariant pool.reports == reports and pool.blamed == blamed(suspects)
    invariant scored.is_of(candidates, periods, pool)
    invariant lists_each_failure_once(suspects, pool.failing, reports)
    invariant are_suspects_of(suspects, candidates, periods, reports)
    invariant are_rounds_of(rounds + [scored.round], suspects, candidates, periods, reports)
    invariant are_gains_of(gains, candidates, explained(suspects), pool.failing, reports)

    rounds.push(scored.round)
    suspect = take_suspect(edit pool, best)
    scored = score_round(candidates, periods, pool)
    add_suspect(edit gains, scored.counts)
    prove are_gains_of(
      gains,
      candidates,
      explained(suspects) + [suspect.failures],
      pool.failing,
      reports,
    )
    suspects.push(suspect)
  }

  rounds.push(scored.round)

  // The first round has all of the runs.
  prove left_by(pool.blamed[..0], reports) == reports
  prove is_round_of(rounds[0], candidates, periods, reports)
  prove every suspect in suspects { candidates.has(suspect.condition) }
  prove every suspect in suspects {
    rounds[0].deserving.has(suspect.condition)
      == deserves_blame(suspect.condition, candidates.size, periods, reports)
  }

  leanings = leanings_of(candidates, gains)
  prove every condition: Condition {
    if leanings.get(condition) is some(round) {
      leans_to(condition, round, explained(suspects), pool.failing, reports)
    }
  }

  Diagnosis { suspects, unexplained: pool.failing, rounds, leanings }
}
