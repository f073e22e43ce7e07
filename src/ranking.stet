// Finds one suspect for each bug: it picks the best condition, sets aside the runs in which that
// was seen true, and looks again.
import parallel
import ./conditions { Condition }
import ./evidence { Evidence, raises_chance }
import ./program { Site }
import ./report { Report }
import ./tally { Tally }

// A position in the list of reports.
pub type Run = Size

// The evidence is from the runs that earlier suspects left.
pub data Suspect {
  condition: Condition,
  evidence: Evidence,
  rise: Int,
  failures: List<Run>,
  runners_up: List<RunnerUp>,
}

// Another condition that predicts a suspect's failures. It's often the cause's other end.
pub data RunnerUp { condition: Condition, rise: Int }

const max_runners_up = 3

pub data Diagnosis { suspects: List<Suspect>, unexplained: List<Run> }

spec fn is_failure(reports: [Report], run: Int) -> Bool {
  0 <= run < reports.size and reports[run].crash is not none
}

spec fn saw_true(reports: [Report], run: Int, condition: Condition) -> Bool {
  0 <= run < reports.size and condition.in_run(reports[run]) == :seen_true
}

// Returns the position of the greatest rise, and the first of them if there's a tie.
fn strongest(rises: [Int?]) -> Size? {
  claim (result is none) == rises.all(rise => rise is none)
  claim if result is some(best) {
    best < rises.size and rises[best] is some(top) and every at in 0..rises.size {
      if rises[at] is some(rise) { rise < top or (rise == top and best <= at) }
    }
  }

  var best: (Size, Int)? = none
  for at, candidate in rises {
    invariant if best is some((first, top)) {
      first < at and rises[first] == top and every other in 0..at {
        if rises[other] is some(rise) { rise < top or (rise == top and first <= other) }
      }
    }

    rise = candidate else continue
    if best is some((_, top)) and top >= rise { continue }
    best = (at, rise)
  }

  best?.0
}

// Removes and returns the runs in which the condition was seen true.
fn set_aside(edit runs: List<Run>, reports: [Report], condition: Condition) -> List<Run> {
  claim result == (old runs).filter(run => saw_true(reports, run, condition))
  claim runs == (old runs).filter(run => not saw_true(reports, run, condition))
  claim is_permutation(result + runs, old runs)

  known = parallel.map(runs, run => condition.in_run(reports[run]))
  var aside = List<Run>(), left = List<Run>()
  for at, run in runs {
    if known[at] == :seen_true { aside.push(run) } else { left.push(run) }
  }

  runs = left
  aside
}

fn rises_of(candidates: [Condition], tally: Tally) -> List<Int?> {
  claim result.size == candidates.size
  claim every at in 0..candidates.size {
    if result[at] is not none { raises_chance(tally.evidence(candidates[at])) }
  }

  parallel.map(candidates, condition => tally.evidence(condition).rise(candidates.size))
}

// Returns the best of the conditions that lost their blame when the suspect's runs were set aside,
// with no more than one from each of the other sites.
fn runners_up_to(
  suspect: Condition,
  candidates: [Condition],
  before: [Int?],
  after: [Int?],
) -> List<RunnerUp> {
  var cleared = List<RunnerUp>()
  for at, condition in candidates {
    if before[at] is some(rise) and after[at] is none and condition.site != suspect.site {
      cleared.push(RunnerUp { condition, rise })
    }
  }

  cleared.sort_by(each => -each.rise)
  var best = List<RunnerUp>()
  for each in take cleared {
    if best.size == max_runners_up { break }
    if best.all(other => other.condition.site != each.condition.site) { best.push(each) }
  }

  best
}

pub fn diagnose(sites: [Site], reports: [Report]) -> Diagnosis {
  // The failures add up, and each failing run is in exactly one of the lists.
  claim result.suspects.sum(suspect => suspect.failures.size) + result.unexplained.size
    == reports.count(report => report.crash is not none)
  claim every run: Int {
    result.suspects.sum(suspect => suspect.failures.count(each => each == run))
        + result.unexplained.count(each => each == run)
      == Int(is_failure(reports, run))
  }

  // A failure is only assigned to a condition that its own report found true.
  claim every suspect in result.suspects {
    every run in suspect.failures { saw_true(reports, run, suspect.condition) }
  }

  claim every suspect in result.suspects { raises_chance(suspect.evidence) }

  var failing = List<Run>(), passing = List<Run>()
  for run, report in reports {
    invariant every other: Int {
      failing.count(each => each == other) == Int(other < run and is_failure(reports, other))
    }

    if report.failed() { failing.push(run) } else { passing.push(run) }
  }

  candidates = conditions.list(sites)
  var tally = Tally.of(sites.size, reports), suspects = List<Suspect>()
  var rises = rises_of(candidates, tally)
  loop {
    invariant every run: Int {
      suspects.sum(suspect => suspect.failures.count(each => each == run))
          + failing.count(each => each == run)
        == Int(is_failure(reports, run))
    }

    // The rises always belong to the tally as it now stands.
    invariant rises.size == candidates.size and every at in 0..candidates.size {
      if rises[at] is not none { raises_chance(tally.evidence(candidates[at])) }
    }

    best = strongest(rises) else break
    rise = rises[best] else panic("the strongest has a rise")
    condition = candidates[best]
    evidence = tally.evidence(condition)

    // The passing runs go too. If they stayed, the condition's opposite would be true in every
    // failure that's left but in only some passes, and would be blamed for the next bug.
    failures = set_aside(edit failing, reports, condition)
    passes = set_aside(edit passing, reports, condition)
    for run in failures { tally.remove(reports[run]) }
    for run in passes { tally.remove(reports[run]) }

    before = replace(edit rises, rises_of(candidates, tally))
    runners_up = runners_up_to(condition, candidates, before, rises)
    suspects.push(Suspect { condition, evidence, rise, failures, runners_up })
  }

  Diagnosis { suspects, unexplained: failing }
}
