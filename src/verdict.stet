// Says what became of a first suspect in the follow-up.
import parallel
import ./conditions { Condition }
import ./evidence { Split }
import ./ranking { Diagnosis }
import ./report { Report }

// `round` is the position of one of the follow-up's suspects.
pub type Verdict =
  | confirmed(round: Size, is_late: Bool)
  | same_bug(round: Size)
  | not_confirmed(held: Split)  // all the runs in which it was true

spec fn is_count_of(held: Split, condition: Condition, reports: [Report]) -> Bool {
  held.failed
      == reports.count(report => condition.is_seen_true(report) and report.crash is not none)
    and held.passed
      == reports.count(report => condition.is_seen_true(report) and report.crash is none)
}

// Whether the verdict fits, and no earlier kind does.
pub spec fn Verdict.fits(
  self,
  condition: Condition,
  diagnosis: Diagnosis,
  reports: [Report],
) -> Bool {
  suspects = diagnosis.suspects
  is_suspect = suspects.any(suspect => suspect.condition == condition)
  match self {
    :confirmed(round, is_late) => round < suspects.size
      and suspects[round].condition == condition
      and is_late == diagnosis.is_late(condition)
    :same_bug(round) => not is_suspect and diagnosis.goes_with(condition) == round
    :not_confirmed(held) => not is_suspect
      and is_count_of(held, condition, reports)
      and diagnosis.goes_with(condition) is none
  }
}

fn runs_held(condition: Condition, reports: [Report]) -> Split {
  claim is_count_of(result, condition, reports)

  known = parallel.map(reports, report => condition.in_run(report))
  var held = Split {}
  for run, report in reports {
    if known[run] != :seen_true { continue }
    if report.failed() { held.failed += 1 } else { held.passed += 1 }
  }

  held
}

// The diagnosis and the reports are the follow-up's.
pub fn judge(condition: Condition, diagnosis: Diagnosis, reports: [Report]) -> Verdict {
  claim result.fits(condition, diagnosis, reports)

  if diagnosis.suspects.find_where(suspect => suspect.condition == condition) is some(round) {
    return :confirmed(round, diagnosis.is_late(condition))
  }

  if diagnosis.goes_with(condition) is some(round) { return :same_bug(round) }
  :not_confirmed(runs_held(condition, reports))
}
