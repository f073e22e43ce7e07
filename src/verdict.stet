// Says what became of a first suspect in the follow-up.
import parallel
import ./conditions { Condition }
import ./evidence { Split }
import ./pool { saw_none }
import ./ranking { Diagnosis, Suspect, blamed }
import ./report { Report }

// `round` is the position of one of the follow-up's suspects.
pub type Verdict =
  | confirmed(round: Size)
  | same_bug(round: Size)
  | not_confirmed(held: Split)  // all the runs in which it was true

// Whether the run failed, and saw the condition true but none of the earlier suspects.
spec fn is_left_failure(report: Report, earlier: [Condition], condition: Condition) -> Bool {
  report.crash is not none and condition.is_seen_true(report) and saw_none(report, earlier)
}

// Whether this round's suspect took over half of the failing runs, of those left in the round, in
// which the condition was true.
spec fn is_majority(
  suspects: [Suspect],
  round: Int,
  condition: Condition,
  reports: [Report],
) -> Bool {
  opaque
  suspect = suspects.get(round) else return false
  earlier = blamed(suspects)[..round]
  2 * reports.count(
    report => is_left_failure(report, earlier, condition) and suspect.condition.is_seen_true(report)
  ) > reports.count(report => is_left_failure(report, earlier, condition))
}

spec fn last_deserved_blame_in(round: Int, condition: Condition, diagnosis: Diagnosis) -> Bool {
  rounds = diagnosis.rounds
  0 <= round < rounds.size
    and rounds[round].deserving.has(condition)
    and every later in round + 1..rounds.size { not rounds[later].deserving.has(condition) }
}

spec fn is_same_bug(
  round: Int,
  condition: Condition,
  diagnosis: Diagnosis,
  reports: [Report],
) -> Bool {
  last_deserved_blame_in(round, condition, diagnosis)
    and is_majority(diagnosis.suspects, round, condition, reports)
}

spec fn is_count_of(held: Split, condition: Condition, reports: [Report]) -> Bool {
  held.failed
      == reports.count(report => condition.is_seen_true(report) and report.crash is not none)
    and held.passed
      == reports.count(report => condition.is_seen_true(report) and report.crash is none)
}

// Whether the verdict fits, and no earlier kind does.
pub spec fn Verdict.fits(
  self,
  condition: Condition,
  diagnosis: Diagnosis,
  reports: [Report],
) -> Bool {
  suspects = diagnosis.suspects
  is_suspect = suspects.any(suspect => suspect.condition == condition)
  match self {
    :confirmed(round) => round < suspects.size and suspects[round].condition == condition
    :same_bug(round) => not is_suspect and is_same_bug(round, condition, diagnosis, reports)
    :not_confirmed(held) => not is_suspect
      and is_count_of(held, condition, reports)
      and every round in 0..diagnosis.rounds.size {
        not is_same_bug(round, condition, diagnosis, reports)
      }
  }
}

fn took_most(suspects: [Suspect], round: Size, condition: Condition, reports: [Report]) -> Bool {
  require round < suspects.size
  claim result == is_majority(suspects, round, condition, reports)

  var held = 0, taken = 0
  spec earlier = blamed(suspects)[..round]
  for run, report in reports {
    invariant held == reports[..run].count(each => is_left_failure(each, earlier, condition))
    invariant taken == reports[..run].count(
      each => is_left_failure(each, earlier, condition)
        and suspects[round].condition.is_seen_true(each)
    )

    if not report.failed() or condition.in_run(report) != :seen_true { continue }
    if suspects[..round].any(other => other.condition.in_run(report) == :seen_true) { continue }
    held += 1
    if suspects[round].condition.in_run(report) == :seen_true { taken += 1 }
  }

  2 * taken > held
}

fn runs_held(condition: Condition, reports: [Report]) -> Split {
  claim is_count_of(result, condition, reports)

  known = parallel.map(reports, report => condition.in_run(report))
  var held = Split {}
  for run, report in reports {
    if known[run] != :seen_true { continue }
    if report.failed() { held.failed += 1 } else { held.passed += 1 }
  }

  held
}

// The diagnosis and the reports are the follow-up's.
pub fn judge(condition: Condition, diagnosis: Diagnosis, reports: [Report]) -> Verdict {
  claim result.fits(condition, diagnosis, reports)

  if diagnosis.suspects.find_where(suspect => suspect.condition == condition) is some(round) {
    return :confirmed(round)
  }

  // Nothing deserved blame in the last round, so this one has a suspect.
  if diagnosis.rounds.find_last_where(each => each.deserving.has(condition)) is some(round)
      and took_most(diagnosis.suspects, round, condition, reports) {
    return :same_bug(round)
  }

  :not_confirmed(runs_held(condition, reports))
}
