// Finds one suspect for each bug: it picks the best condition, sets aside the runs in which that
// was seen true, and looks again.
import parallel
import ./conditions { Condition }
import ./evidence { Evidence, raises_chance }
import ./pool { Pool, Run, explained_by, is_failure, left_by, runs_left_by, saw_true }
import ./program { Site }
import ./report { Report }
import ./tally { Tally }

// The evidence is from the runs that earlier suspects left.
pub data Suspect {
  condition: Condition,
  evidence: Evidence,
  rise: Int,
  failures: List<Run>,
  runners_up: List<RunnerUp>,
}

// Another condition that predicts a suspect's failures. It's often the cause's other end.
pub data RunnerUp { condition: Condition, rise: Int }

const max_runners_up = 3

pub data Diagnosis { suspects: List<Suspect>, unexplained: List<Run> }

pub spec fn blamed(suspects: [Suspect]) -> List<Condition> {
  suspects.map(suspect => suspect.condition)
}

// Returns the position of the greatest rise, and the first of them if there's a tie.
fn strongest(rises: [Int?]) -> Size? {
  claim (result is none) == rises.all(rise => rise is none)
  claim if result is some(best) {
    best < rises.size and rises[best] is some(top) and every at in 0..rises.size {
      if rises[at] is some(rise) { rise < top or (rise == top and best <= at) }
    }
  }

  var best: (Size, Int)? = none
  for at, candidate in rises {
    invariant if best is some((first, top)) {
      first < at and rises[first] == top and every other in 0..at {
        if rises[other] is some(rise) { rise < top or (rise == top and first <= other) }
      }
    }

    rise = candidate else continue
    if best is some((_, top)) and top >= rise { continue }
    best = (at, rise)
  }

  best?.0
}

fn rises_of(candidates: [Condition], tally: Tally) -> List<Int?> {
  claim result.size == candidates.size
  claim every at in 0..candidates.size {
    if result[at] is not none { raises_chance(tally.evidence(candidates[at])) }
  }

  parallel.map(candidates, condition => tally.evidence(condition).rise(candidates.size))
}

// Returns the best of the conditions that lost their blame when the suspect's runs were set aside,
// with no more than one from each of the other sites.
fn runners_up_to(
  suspect: Condition,
  candidates: [Condition],
  before: [Int?],
  after: [Int?],
) -> List<RunnerUp> {
  var cleared = List<RunnerUp>()
  for at, condition in candidates {
    if before[at] is some(rise) and after[at] is none and condition.site != suspect.site {
      cleared.push(RunnerUp { condition, rise })
    }
  }

  cleared.sort_by(each => -each.rise)
  var best = List<RunnerUp>()
  for each in take cleared {
    if best.size == max_runners_up { break }
    if best.all(other => other.condition.site != each.condition.site) { best.push(each) }
  }

  best
}

pub fn diagnose(sites: [Site], reports: [Report]) -> Diagnosis {
  // The failures add up, and each failing run is in exactly one of the lists.
  claim result.suspects.sum(suspect => suspect.failures.size) + result.unexplained.size
    == reports.count(report => report.crash is not none)
  claim every run: Int {
    result.suspects.sum(suspect => suspect.failures.count(each => each == run))
        + result.unexplained.count(each => each == run)
      == Int(is_failure(reports, run))
  }

  // A failure is only assigned to a condition that its own report found true.
  claim every suspect in result.suspects {
    every run in suspect.failures { saw_true(reports, run, suspect.condition) }
  }

  // It goes to the first suspect that it found true, and is only unexplained if it found none.
  claim every round, suspect in result.suspects {
    suspect.failures == explained_by(suspect.condition, blamed(result.suspects)[..round], reports)
  }

  claim result.unexplained == runs_left_by(blamed(result.suspects), reports, true)

  claim every suspect in result.suspects { raises_chance(suspect.evidence) }

  candidates = conditions.list(sites)
  var pool = Pool(sites.size, reports), suspects = List<Suspect>()
  var rises = rises_of(candidates, pool.tally)
  loop {
    invariant every run: Int {
      suspects.sum(suspect => suspect.failures.count(each => each == run))
          + pool.failing.count(each => each == run)
        == Int(is_failure(reports, run))
    }

    invariant pool.reports == reports and pool.blamed == blamed(suspects)
    invariant every round, suspect in suspects {
      suspect.failures == explained_by(suspect.condition, pool.blamed[..round], reports)
    }

    // The rises always belong to the tally as it now stands.
    invariant rises.size == candidates.size and every at in 0..candidates.size {
      if rises[at] is not none { raises_chance(pool.tally.evidence(candidates[at])) }
    }

    best = strongest(rises) else break
    rise = rises[best] else panic("the strongest has a rise")
    condition = candidates[best]
    evidence = pool.tally.evidence(condition)
    failures = pool.set_aside(condition)
    before = replace(edit rises, rises_of(candidates, pool.tally))
    runners_up = runners_up_to(condition, candidates, before, rises)
    suspects.push(Suspect { condition, evidence, rise, failures, runners_up })
  }

  Diagnosis { suspects, unexplained: pool.failing }
}
