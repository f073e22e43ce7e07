// Tries the test of luck on whole rounds of drawn runs, whose loops go round in many ways.
import random
import ./machine { Crash }
import ./program { Site }
import ./ranking { Diagnosis, diagnose }
import ./report { Report, Sighting }

// Each of the loop's branches was sampled `visits` times, and `taken` says how often it was taken.
fn looped(failed: Bool, visits: Int, taken: [Int]) -> Report {
  crash: Crash? = if failed { Crash { fault: :failed_check, line: 1 } } else { none }
  sightings = List.filled_by(taken.size, site => Sighting {
    site: u32(site),
    counts: [visits - taken[site], taken[site], 0],
  })

  Report(crash, sightings)
}

fn diagnose_loop(branches: Size, reports: [Report]) -> Diagnosis {
  diagnose(
    List.filled(branches, Site { kind: :branch, line: 1, function: "f", text: "a" }),
    reports,
  )
}

type Lengths = same | failing_longer | failing_shorter | spread

fn Lengths.draw(self, failed: Bool, edit rng: random.Rng) -> Int {
  match self {
    :same => 100
    :failing_longer => if failed { 100 } else { 10 }
    :failing_shorter => if failed { 2 } else { 100 }
    :spread => rng.between(1, 1 << rng.between(if failed { 4 } else { 1 }, 9))
  }
}

// When a branch that has nothing to do with failing is taken.
type Habit =
  | scattered  // at any visit, by a toss of its own
  | steady     // at every visit of a run, or at none
  | bursts     // for ten visits together, as in an inner loop
  | periodic   // at every hundredth visit
  | once       // at the first visit of some runs

fn Habit.draw(self, visits: Int, edit rng: random.Rng) -> Int {
  match self {
    :scattered => in_bursts(1, 0.005, visits, edit rng)
    :steady => if rng.chance(0.3) { visits } else { 0 }
    :bursts => in_bursts(10, 0.05, visits, edit rng)
    :periodic => (visits + rng.below(100)) / 100
    :once => Int(rng.chance(0.1))
  }
}

// Counts the visits that are in a burst, where each stretch of `size` visits has that chance.
fn in_bursts(size: Int, chance: F64, visits: Int, edit rng: random.Rng) -> Int {
  var taken = 0, at = 0
  loop {
    skipped = (1.0 - rng.float()).ln() / (1.0 - chance).ln()
    at += size * (skipped.floor().to_int() else panic("it's finite"))
    if at >= visits { return taken }
    taken += min(size, visits - at)
    at += size
  }
}

test "luck blames an innocent branch in about 1 round in 100 at most, however the loop goes" {
  set_time_limit(120s)
  habit = each(Habit.all)
  lengths = each(Lengths.all)
  var rng = random.new(1), false_alarms = 0
  for _ in 0..200 {
    var reports = List<Report>()
    for _ in 0..1000 {
      failed = rng.chance(0.4)
      visits = lengths.draw(failed, edit rng)
      reports.push(looped(failed, visits, List.filled_by(20, _ => habit.draw(visits, edit rng))))
    }

    false_alarms += Int(not diagnose_loop(20, reports).suspects.is_empty())
  }

  expect false_alarms <= 2
}

// No run can be longer, since --max-steps can't be.
const max_visits = 4_294_967_295

// How often the loop is sampled in a run that passes.
type Visits = Int where 1 <= it <= max_visits

// What the loop does after a bad record that fails its run.
type Ending = finishes | stops_at_once | takes_ten_times_as_long

// Another bug, which no condition shows.
type Background = quiet | fails_some | hangs_some

data Loop {
  visits: Visits,
  varies: Bool,
  ending: Ending,
  always_fails: Bool,
  background: Background,
}

test "a clear cause is found, however long its loop" (shape: Loop, seed: u32) {
  var rng = random.new(seed), reports = List<Report>(), caused = 0
  for _ in 0..2000 {
    var visits = if shape.varies {
      rng.between(shape.visits, 4 * shape.visits)
    } else {
      shape.visits
    }

    is_bad = rng.chance(0.1)
    var failed = is_bad and (shape.always_fails or rng.chance(0.7))
    if failed and shape.ending == :stops_at_once { visits = rng.between(1, visits) }
    if failed and shape.ending == :takes_ten_times_as_long { visits *= 10 }
    if not failed and shape.background != :quiet and rng.chance(0.01) {
      failed = true
      if shape.background == :hangs_some { visits *= 10_000 }
    }

    caused += Int(failed and is_bad)
    reports.push(looped(failed, min(visits, max_visits), [Int(is_bad)]))
  }

  suspects = diagnose_loop(1, reports).suspects
  expect suspects.map(suspect => (suspect.condition.text, suspect.failures.size))
    == [("a is true", caused)]
}
