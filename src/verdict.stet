// Says what became of a first suspect in the follow-up.
import parallel
import ./conditions { Condition }
import ./evidence { Split }
import ./ranking { Diagnosis, Suspect }
import ./report { Report }

// `round` is the position of one of the follow-up's suspects.
pub type Verdict =
  | confirmed(round: Size)
  | same_bug(round: Size)
  | not_confirmed(held: Split)  // all the runs in which it was true

// Whether this round's suspect took over half of the failing runs, of those left in the round, in
// which the condition was true.
fn took_most(suspects: [Suspect], round: Size, condition: Condition, reports: [Report]) -> Bool {
  var held = 0, taken = 0
  for report in reports {
    if not report.failed() or condition.in_run(report) != :seen_true { continue }
    if suspects[..round].any(earlier => earlier.condition.in_run(report) == :seen_true) { continue }
    held += 1
    if suspects[round].condition.in_run(report) == :seen_true { taken += 1 }
  }

  2 * taken > held
}

fn runs_held(condition: Condition, reports: [Report]) -> Split {
  known = parallel.map(reports, report => condition.in_run(report))
  var held = Split {}
  for run, report in reports {
    if known[run] != :seen_true { continue }
    if report.failed() { held.failed += 1 } else { held.passed += 1 }
  }

  held
}

// The diagnosis and the reports are the follow-up's.
pub fn judge(condition: Condition, diagnosis: Diagnosis, reports: [Report]) -> Verdict {
  if diagnosis.suspects.find_where(suspect => suspect.condition == condition) is some(round) {
    return :confirmed(round)
  }

  // Nothing deserved blame in the last round, so this one has a suspect.
  if diagnosis.rounds.find_last_where(each => each.deserving.has(condition)) is some(round)
      and took_most(diagnosis.suspects, round, condition, reports) {
    return :same_bug(round)
  }

  :not_confirmed(runs_held(condition, reports))
}
