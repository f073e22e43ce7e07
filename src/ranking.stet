// Finds one suspect for each bug: it picks the best condition, sets aside the runs in which that
// was seen true, and looks again.
import ./conditions { Condition }
import ./counting { is_evidence_of }
import ./evidence { Evidence, raises_chance }
import ./gains { leans_to, predicts }
import ./leanings { add_suspect, are_gains_of, first_gains, leanings_of }
import ./pool {
  Pool, RunIndex, explained_are_counted, explained_by, is_failure, left_by, runs_left_by, saw_true,
}
import ./program { Site }
import ./report { Report }
import ./round { Round, blames_none, deserves_blame, is_best, is_round_of, period_at, score_round }
import ./sampler { Period }

// The evidence is from the runs that earlier suspects left.
pub data Suspect { condition: Condition, evidence: Evidence, rise: Int, failures: List<RunIndex> }

pub data Diagnosis {
  suspects: List<Suspect>,
  unexplained: List<RunIndex>,
  rounds: List<Round>,             // one for each suspect, and then the last, which found nothing
  leanings: Map<Condition, Size>,  // the suspect at which a condition has over half of its gains
}

pub spec fn blamed(suspects: [Suspect]) -> List<Condition> {
  suspects.map(suspect => suspect.condition)
}

spec fn explained(suspects: [Suspect]) -> List<List<RunIndex>> {
  suspects.map(suspect => suspect.failures)
}

pub spec fn adds_up(diagnosis: Diagnosis, reports: [Report]) -> Bool {
  diagnosis.suspects.sum(suspect => suspect.failures.size) + diagnosis.unexplained.size
    == reports.count(report => report.crash is not none)
}

// Every condition of every site that was being sampled.
pub spec fn candidates_at(sites: [Site], periods: [Period?]) -> List<Condition> {
  conditions.list(sites).filter(condition => period_at(periods, condition.site) is not none)
}

// Whether the runs that saw it true fail more often than all those that sampled its site. This asks
// the reports themselves, with no tally or statistics in between.
spec fn fails_more_when_true(condition: Condition, reports: [Report]) -> Bool {
  opaque
  sampled = reports.filter(report => condition.is_sampled(report))
  held = reports.filter(report => condition.is_seen_true(report))
  held.count(report => report.crash is not none) * sampled.size
    > sampled.count(report => report.crash is not none) * held.size
}

proof fn rise_is_real(evidence: Evidence, condition: Condition, reports: [Report]) {
  require is_evidence_of(evidence, reports, condition), raises_chance(evidence)
  claim fails_more_when_true(condition, reports)

  counting.counts_runs(evidence, reports, condition)
  sampled = reports.filter(report => condition.is_sampled(report))
  held = reports.filter(report => condition.is_seen_true(report))
  prove sampled.size == evidence.seen.failed + evidence.seen.passed
  prove held.size == evidence.held.failed + evidence.held.passed
  prove sampled.count(report => report.crash is not none) == evidence.seen.failed
  prove held.count(report => report.crash is not none) == evidence.held.failed
}

// Returns the position of the suspect that the condition goes with. The verdicts, the runners-up
// and the summary all ask this.
pub fn Diagnosis.goes_with(self, condition: Condition) -> Size? {
  round = try @leanings.get(condition)
  if @rounds[round].deserving.has(condition) { round } else { none }
}

// Whether a suspect with this condition only stands out once earlier suspects' runs are set aside.
// It may be a bug that they hid, or just the runs in which one of them couldn't be seen.
pub fn Diagnosis.is_late(self, condition: Condition) -> Bool {
  not @rounds[0].deserving.has(condition)
}

// `periods` has the one at which each site was sampled. A site with none has no candidates, so it
// doesn't make the test of luck any harder for the others.
pub fn diagnose(sites: [Site], periods: [Period?], reports: [Report]) -> Diagnosis {
  require periods.size == sites.size

  // The failures add up, and each failing run is in exactly one of the lists.
  claim result.suspects.sum(suspect => suspect.failures.size) + result.unexplained.size
    == reports.count(report => report.crash is not none)
  claim every run: Int {
    result.suspects.sum(suspect => suspect.failures.count(each => each == run))
        + result.unexplained.count(each => each == run)
      == Int(is_failure(reports, run))
  }

  // A failure is only assigned to a condition that its own report found true.
  claim every suspect in result.suspects {
    every run in suspect.failures { saw_true(reports, run, suspect.condition) }
  }

  // It goes to the first suspect that it found true, and is only unexplained if it found none.
  claim every round, suspect in result.suspects {
    suspect.failures == explained_by(suspect.condition, blamed(result.suspects)[..round], reports)
  }

  claim result.unexplained == runs_left_by(blamed(result.suspects), reports, true)

  // A suspect's counts are those of the runs that earlier suspects left, and by those counts it
  // raises the chance of failure.
  claim every round, suspect in result.suspects {
    is_evidence_of(
      suspect.evidence,
      left_by(blamed(result.suspects)[..round], reports),
      suspect.condition,
    )
  }

  claim every suspect in result.suspects { raises_chance(suspect.evidence) }

  // Nothing is blamed for being reached, and each suspect explains just the failures it's judged
  // on.
  claim every round, suspect in result.suspects {
    fails_more_when_true(suspect.condition, left_by(blamed(result.suspects)[..round], reports))
  }

  claim every suspect in result.suspects {
    suspect.failures.size == suspect.evidence.held.failed > 0
  }

  // Each is the best of its round, and the search only ends when no condition deserves blame.
  claim every round, suspect in result.suspects {
    is_best(
      suspect.condition,
      suspect.rise,
      candidates_at(sites, periods),
      periods,
      left_by(blamed(result.suspects)[..round], reports),
    )
  }

  claim blames_none(
    candidates_at(sites, periods),
    periods,
    left_by(blamed(result.suspects), reports),
  )

  // Only a site that was being sampled is blamed.
  claim every suspect in result.suspects { period_at(periods, suspect.condition.site) is not none }

  // Each round is on record, down to the last, and a suspect deserved blame in its own.
  claim result.rounds.size == result.suspects.size + 1
  claim every at, round in result.rounds {
    is_round_of(
      round,
      candidates_at(sites, periods),
      periods,
      left_by(blamed(result.suspects)[..at], reports),
    )
  }

  claim every at, suspect in result.suspects { result.rounds[at].deserving.has(suspect.condition) }

  // A suspect is late just when all of the runs together don't blame it, so the first never is.
  claim every suspect in result.suspects {
    result.is_late(suspect.condition)
      == not deserves_blame(suspect.condition, candidates_at(sites, periods).size, periods, reports)
  }

  claim if result.suspects.first() is some(first) { not result.is_late(first.condition) }

  // No condition leans to a suspect that isn't there, so `goes_with` always has an answer.
  claim every condition: Condition {
    if result.leanings.get(condition) is some(round) { round < result.suspects.size }
  }

  // A condition goes with a suspect just when it deserved blame in that round, and has over half of
  // its gains there.
  claim every condition: Condition, round: Size {
    (result.goes_with(condition) == round)
      == (round < result.suspects.size
        and result.rounds[round].deserving.has(condition)
        and leans_to(condition, round, explained(result.suspects), result.unexplained, reports))
  }

  // Nothing goes with a suspect whose failures it doesn't predict.
  claim every condition: Condition {
    if result.goes_with(condition) is some(round) {
      round < result.suspects.size and predicts(condition, result.suspects[round].failures, reports)
    }
  }

  candidates = conditions.list(sites).filter(condition => periods[condition.site] is not none)
  prove candidates == candidates_at(sites, periods)
  var pool = Pool(sites.size, reports), suspects = List<Suspect>()
  var scored = score_round(candidates, periods, pool), rounds = List<Round>()
  var gains = first_gains(scored.counts)
  loop {
    invariant every run: Int {
      suspects.sum(suspect => suspect.failures.count(each => each == run))
          + pool.failing.count(each => each == run)
        == Int(is_failure(reports, run))
    }

    invariant pool.reports == reports and pool.blamed == blamed(suspects)
    invariant every round, suspect in suspects {
      suspect.failures == explained_by(suspect.condition, pool.blamed[..round], reports)
    }

    // Each suspect so far was counted on the runs that were left in its round.
    invariant every round, suspect in suspects {
      is_evidence_of(suspect.evidence, left_by(pool.blamed[..round], reports), suspect.condition)
    }

    invariant every round, suspect in suspects {
      is_best(
        suspect.condition,
        suspect.rise,
        candidates,
        periods,
        left_by(pool.blamed[..round], reports),
      )
    }

    // Those runs failed more often when it was true.
    invariant every round, suspect in suspects {
      fails_more_when_true(suspect.condition, left_by(pool.blamed[..round], reports))
    }

    // The scores always belong to the runs that are now left.
    invariant scored.is_of(candidates, periods, pool)

    invariant rounds.size == suspects.size and every at, round in rounds {
      is_round_of(round, candidates, periods, left_by(pool.blamed[..at], reports))
    }

    invariant every at, suspect in suspects { rounds[at].deserving.has(suspect.condition) }

    invariant are_gains_of(gains, candidates, explained(suspects), pool.failing, reports)

    prove pool.blamed[..rounds.size] == pool.blamed
    rounds.push(scored.round)
    prove every at, round in rounds {
      is_round_of(round, candidates, periods, left_by(pool.blamed[..at], reports))
    }

    best = scored.best else break
    (condition, rise) = (best.condition, best.rise)
    evidence = pool.evidence(condition)
    proof rise_is_real(evidence, condition, pool.left())
    proof counting.counts_runs(evidence, pool.left(), condition)
    proof explained_are_counted(condition, pool.blamed, reports)
    failures = pool.set_aside(condition)
    prove failures.size == evidence.held.failed > 0
    scored = score_round(candidates, periods, pool)
    add_suspect(edit gains, scored.counts)
    prove are_gains_of(gains, candidates, explained(suspects) + [failures], pool.failing, reports)
    suspects.push(Suspect { condition, evidence, rise, failures })
  }

  // The first round has all of the runs.
  prove left_by(pool.blamed[..0], reports) == reports
  prove is_round_of(rounds[0], candidates, periods, reports)
  prove every suspect in suspects { candidates.has(suspect.condition) }
  prove every suspect in suspects {
    rounds[0].deserving.has(suspect.condition)
      == deserves_blame(suspect.condition, candidates.size, periods, reports)
  }

  leanings = leanings_of(candidates, gains)
  prove every condition: Condition {
    if leanings.get(condition) is some(round) {
      leans_to(condition, round, explained(suspects), pool.failing, reports)
    }
  }

  Diagnosis { suspects, unexplained: pool.failing, rounds, leanings }
}
