// A round's best condition becomes a suspect, and takes the runs in which it was seen true.
import ./conditions { Condition }
import ./counting { is_evidence_of }
import ./evidence { Evidence, raises_chance }
import ./pool { Pool, RunIndex, explained_are_counted, explained_by, left_by }
import ./report { Report }
import ./round { Blamed, is_best }
import ./sampler { Period }

// The evidence is from the runs that earlier suspects left.
pub data Suspect { condition: Condition, evidence: Evidence, rise: Int, failures: List<RunIndex> }

// Whether it's the right suspect for the runs that the `earlier` ones left.
pub spec fn Suspect.follows(
  self,
  earlier: [Condition],
  candidates: [Condition],
  periods: [Period?],
  reports: [Report],
) -> Bool {
  opaque
  left = left_by(earlier, reports)

  // It's the best of its round, by a true count of those runs, and isn't blamed for being reached.
  is_best(@condition, @rise, candidates, periods, left)
    and is_evidence_of(@evidence, left, @condition)
    and fails_more_when_true(@condition, left)
    // It has their failures that saw it true, which are just the ones that it was judged on.
    and @failures == explained_by(@condition, earlier, reports)
    and @failures.size == @evidence.held.failed > 0
}

// Whether the runs that saw it true fail more often than all those that sampled its site. This asks
// the reports themselves, with no tally or statistics in between.
spec fn fails_more_when_true(condition: Condition, reports: [Report]) -> Bool {
  opaque
  sampled = reports.filter(report => condition.is_sampled(report))
  held = reports.filter(report => condition.is_seen_true(report))
  held.count(report => report.crash is not none) * sampled.size
    > sampled.count(report => report.crash is not none) * held.size
}

proof fn rise_is_real(evidence: Evidence, condition: Condition, reports: [Report]) {
  require is_evidence_of(evidence, reports, condition), raises_chance(evidence)
  claim fails_more_when_true(condition, reports)

  counting.counts_runs(evidence, reports, condition)
  sampled = reports.filter(report => condition.is_sampled(report))
  held = reports.filter(report => condition.is_seen_true(report))
  prove sampled.size == evidence.seen.failed + evidence.seen.passed
  prove held.size == evidence.held.failed + evidence.held.passed
  prove sampled.count(report => report.crash is not none) == evidence.seen.failed
  prove held.count(report => report.crash is not none) == evidence.held.failed
}

pub fn take_suspect(edit pool: Pool, best: Blamed) -> Suspect {
  claim result.condition == best.condition
  claim pool.reports == old pool.reports and pool.blamed == old pool.blamed + [best.condition]
  claim is_permutation(result.failures + pool.failing, old pool.failing)
  claim every candidates: List<Condition>, periods: List<Period?> {
    if is_best(best.condition, best.rise, candidates, periods, (old pool).left()) {
      result.follows(old pool.blamed, candidates, periods, pool.reports)
    }
  }

  Blamed { condition, rise } = best
  evidence = pool.evidence(condition)
  proof if raises_chance(evidence) { rise_is_real(evidence, condition, pool.left()) }
  proof counting.counts_runs(evidence, pool.left(), condition)
  proof explained_are_counted(condition, pool.blamed, pool.reports)
  failures = pool.set_aside(condition)
  prove failures.size == evidence.held.failed
  Suspect { condition, evidence, rise, failures }
}
