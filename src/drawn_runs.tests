// Tries the scoring on whole rounds of drawn runs, whose loops go round in many ways.
import random
import ./helpers { report_of }
import ./program { Outcomes, Relation, Site, SiteKind }
import ./ranking { Diagnosis, diagnose }
import ./report { Report }
import ./sampler { Period }

// Diagnoses a program whose sites have these kinds and periods, and are all called "a".
fn diagnose_sites(kinds: [SiteKind], periods: [Period], reports: [Report]) -> Diagnosis {
  sites = kinds.map(kind => Site { kind, line: 1, function: "f", text: "a" })
  diagnose(sites, periods.map(period => some(period)), reports)
}

// The samples of a branch that was sampled at every visit.
fn branch_counts(visits: Int, taken: Int) -> [Size; 3] { [visits - taken, taken, 0] }

type Lengths = same | failing_longer | failing_shorter | spread

fn Lengths.draw(self, failed: Bool, edit rng: random.Rng) -> Int {
  match self {
    :same => 100
    :failing_longer => if failed { 100 } else { 10 }
    :failing_shorter => if failed { 2 } else { 100 }
    :spread => rng.between(1, 1 << rng.between(if failed { 4 } else { 1 }, 9))
  }
}

// When a branch that has nothing to do with failing is taken.
type Habit =
  | scattered  // at any visit, by a toss of its own
  | steady     // at every visit of a run, or at none
  | bursts     // for ten visits together, as in an inner loop
  | periodic   // at every hundredth visit
  | once       // at the first visit of some runs

fn Habit.draw(self, visits: Int, edit rng: random.Rng) -> Int {
  match self {
    :scattered => in_bursts(1, 0.005, visits, edit rng)
    :steady => if rng.chance(0.3) { visits } else { 0 }
    :bursts => in_bursts(10, 0.05, visits, edit rng)
    :periodic => (visits + rng.below(100)) / 100
    :once => Int(rng.chance(0.1))
  }
}

// Counts the visits that are in a burst, where each stretch of `size` visits has that chance.
fn in_bursts(size: Int, chance: F64, visits: Int, edit rng: random.Rng) -> Int {
  var taken = 0, at = 0
  loop {
    skipped = (1.0 - rng.float()).ln() / (1.0 - chance).ln()
    at += size * (skipped.floor().to_int() else panic("it's finite"))
    if at >= visits { return taken }
    taken += min(size, visits - at)
    at += size
  }
}

// Returns the samples of an innocent site. A branch is taken by the habit, and a value is zero by
// the habit, and positive by another draw of it.
fn Habit.sample(
  self,
  kind: SiteKind,
  visits: Int,
  period: Period,
  edit rng: random.Rng,
) -> [Size; 3] {
  first = @draw(visits, edit rng)
  second = if kind == :returned { min(@draw(visits, edit rng), visits - first) } else { 0 }
  var counts: [Size; 3] = [visits - first - second, first, second]
  if period == 1 { return counts }
  for edit count in counts { count = in_bursts(1, 1.0 / F64(period), count, edit rng) }
  counts
}

const mixed_kinds: List<SiteKind> = [:returned, :branch, :returned, :branch, :returned, :branch]

// Counts how many of 200 first rounds blame a site, when the sites have these kinds and periods.
fn false_alarms(
  habit: Habit,
  lengths: Lengths,
  kinds: [SiteKind],
  periods: [Period],
  seed: Int,
) -> Int {
  var rng = random.new(seed), alarms = 0
  for _ in 0..200 {
    reports = List.filled_by(1000, _ => {
      failed = rng.chance(0.4)
      visits = lengths.draw(failed, edit rng)
      counts = List.filled_by(
        kinds.size,
        site => habit.sample(kinds[site], visits, periods[site], edit rng),
      )
      report_of(failed, counts)
    })

    alarms += Int(not diagnose_sites(kinds, periods, reports).suspects.is_empty())
  }

  alarms
}

test "luck blames an innocent branch in about 1 round in 100 at most, however the loop goes" {
  set_time_limit(120s)
  expect false_alarms(each(Habit.all), each(Lengths.all), [:branch; 20], [1; 20], seed: 1) <= 2
}

test "luck blames an innocent sign as seldom as a branch" {
  set_time_limit(120s)
  expect false_alarms(each(Habit.all), each(Lengths.all), mixed_kinds, [1; 6], seed: 2) <= 2
}

test "sparse sampling adds no false alarms" {
  set_time_limit(120s)
  periods: List<Period> = [3, 3, 10, 10, 100, 100]
  expect false_alarms(each(Habit.all), each(Lengths.all), mixed_kinds, periods, seed: 2) <= 2
}

test "luck blames no more in the round after a real suspect" {
  set_time_limit(120s)
  habit = each(Habit.all)
  lengths = each(Lengths.all)
  var rng = random.new(3), alarms = 0
  for _ in 0..200 {
    reports = List.filled_by(1000, _ => {
      // A negative value at the first site fails the run, but only half of the runs sample it. So
      // some of its failures are still there in the next round, as are its other two signs.
      sign = rng.below(3)
      failed = sign == 0 or rng.chance(0.2)
      var counts: List<[Size; 3]> = [[0; 3]]
      counts[0][sign] = rng.below(2)
      visits = lengths.draw(failed, edit rng)
      for kind in mixed_kinds[1..] { counts.push(habit.sample(kind, visits, 1, edit rng)) }
      report_of(failed, counts)
    })

    suspects = diagnose_sites(mixed_kinds, [2, 1, 1, 1, 1, 1], reports).suspects
    expect (suspects[0].condition.site, suspects[0].condition.text) == (0, "a returns < 0")
    alarms += Int(suspects.size > 1)
  }

  expect alarms <= 2
}

// No run can be longer, since --max-steps can't be.
const max_visits = 4_294_967_295

// How often the loop is sampled in a run that passes.
type Visits = Int where 1 <= it <= max_visits

// What the loop does after a bad record that fails its run.
type Ending = finishes | stops_at_once | takes_ten_times_as_long

// Another bug, which no condition shows.
type Background = quiet | fails_some | hangs_some

data Loop {
  visits: Visits,
  varies: Bool,
  ending: Ending,
  always_fails: Bool,
  background: Background,
}

test "a clear cause is found, however long its loop" (shape: Loop, seed: u32) {
  var rng = random.new(seed), reports = List<Report>(), caused = 0
  for _ in 0..2000 {
    var visits = if shape.varies {
      rng.between(shape.visits, 4 * shape.visits)
    } else {
      shape.visits
    }

    is_bad = rng.chance(0.1)
    var failed = is_bad and (shape.always_fails or rng.chance(0.7))
    if failed and shape.ending == :stops_at_once { visits = rng.between(1, visits) }
    if failed and shape.ending == :takes_ten_times_as_long { visits *= 10 }
    if not failed and shape.background != :quiet and rng.chance(0.01) {
      failed = true
      if shape.background == :hangs_some { visits *= 10_000 }
    }

    caused += Int(failed and is_bad)
    reports.push(report_of(failed, [branch_counts(min(visits, max_visits), Int(is_bad))]))
  }

  suspects = diagnose_sites([:branch], [1], reports).suspects
  expect suspects.map(suspect => (suspect.condition.text, suspect.failures.size))
    == [("a is true", caused)]
}

// Each of three bugs has a site of this kind, and a visit with one of these outcomes sets it off.
const causes: List<(SiteKind, Outcomes)> = [(SiteKind.branch, u8(0b01)), (:branch, 0b10)]
  + Relation.all.map(relation => (SiteKind.returned, relation.signs))

test "three clear causes are found in turn, as branches or signs, even if sampling is sparse" {
  (kind, bad) = each(causes)
  period: Period = each(1, 10)
  visits = each(1, 30, 1_000_000)
  possible = if kind == :branch { [0, 1][..] } else { [0, 1, 2][..] }
  harmful = possible.filter(outcome => (bad >> outcome) & 1 == 1)
  harmless = possible.filter(outcome => (bad >> outcome) & 1 == 0)

  var rng = random.new(4), reports = List<Report>(), missed = List<Size>()
  for run in 0..10_000 {
    var failed = false, is_caught = false
    counts = [0.2, 0.08, 0.03].map(chance => {
      is_bad = rng.chance(chance)
      var seen: [Size; 3] = [0; 3]
      seen[harmless[rng.below(harmless.size)]] = (visits - Int(is_bad) + rng.below(period)) / period
      if is_bad and rng.below(period) == 0 {
        seen[harmful[rng.below(harmful.size)]] = 1
        is_caught = true
      }

      failed = failed or is_bad
      seen
    })

    if failed and not is_caught { missed.push(run) }
    reports.push(report_of(failed, counts))
  }

  // A cause of two signs may be named a sign at a time, but nothing harmless is blamed with it.
  diagnosis = diagnose_sites([kind; 3], [period; 3], reports)
  expect diagnosis.suspects.all(suspect => suspect.condition.outcomes & ~bad == 0)
  expect diagnosis.unexplained == missed
}

// Returns the samples of a site that gave outcome 1 at its `special` visits, and 0 at the others.
fn sample_visits(special: Int, others: Int, period: Period, edit rng: random.Rng) -> [Size; 3] {
  chance = 1.0 / F64(period)
  [in_bursts(1, chance, others, edit rng), in_bursts(1, chance, special, edit rng), 0]
}

// How many of a file's records a failing run reads.
type Exit = at_first | within_ten | anywhere | at_first_or_last

fn Exit.draw(self, records: Int, edit rng: random.Rng) -> Int {
  match self {
    :at_first => 1
    :within_ten => rng.between(1, 10)
    :anywhere => rng.between(1, records)
    :at_first_or_last => if rng.chance(0.5) { 1 } else { records }
  }
}

fn one_of<T: Copy>(choices: [T], edit rng: random.Rng) -> T { choices[rng.below(choices.size)] }

test "a title isn't blamed because failing runs leave its loop early" {
  set_time_limit(120s)
  exit = each(Exit.all)
  period: Period = each(4, 30)
  var rng = random.new(5), alarms = 0
  for _ in 0..200 {
    // Some files begin with a title, which may have a second row, and blank rows after it.
    kind = one_of(SiteKind.all, edit rng)
    records = rng.between(40, 200)
    titled = one_of([0.1, 0.5, 1.0], edit rng)
    (title_rows, blank_rows) = one_of([(1, 0), (2, 0), (1, 10)], edit rng)

    // Some passing runs skip the loop, and another bug stops some runs before it. The first site
    // may be a real cause, whose unsampled failures are still there in the next round.
    skipping = one_of([0.0, 0.8], edit rng)
    stopped = one_of([0.0, 0.5], edit rng)
    caused = one_of([0.0, 0.3], edit rng)
    reports = List.filled_by(3000, _ => {
      is_bad = rng.chance(caused)
      failed = is_bad or rng.chance(0.2)
      var counts = [sample_visits(Int(is_bad), Int(not is_bad), 2, edit rng), [0; 3]]
      if not rng.chance(if failed { stopped } else { skipping }) {
        read = if failed { exit.draw(records, edit rng) } else { records }
        titles = Int(rng.chance(titled))
        counts[1] = sample_visits(titles * title_rows, titles * blank_rows + read, period, edit rng)
      }

      report_of(failed, counts)
    })

    suspects = diagnose_sites([:branch, kind], [2, period], reports).suspects
    expect suspects.any(suspect => suspect.condition.site == 0) == (caused > 0.0)
    alarms += Int(suspects.any(suspect => suspect.condition.site == 1))
  }

  expect alarms <= 2
}

test "a clear cause is found in a sparsely sampled loop, even cut short or behind a commoner bug" {
  set_time_limit(120s)
  period: Period = each(4, 50)
  special = each(1, 30, 100)  // how many of a bad file's 100 records show the cause
  (is_cut_short, stopped) = each((false, 0.0), (true, 0.0), (false, 0.3), (true, 0.3))
  var rng = random.new(6), caught = 0
  reports = List.filled_by(100_000, _ => {
    if rng.chance(stopped) { return report_of(true, []) }
    is_bad = rng.chance(0.1)
    failed = is_bad and rng.chance(0.3)
    counts = if failed and is_cut_short {
      sample_visits(1, Int(special == 1), period, edit rng)
    } else {
      sample_visits(Int(is_bad) * special, 100 - Int(is_bad) * special, period, edit rng)
    }

    caught += Int(failed and counts[1] > 0)
    report_of(failed, [counts])
  })

  suspects = diagnose_sites([:branch], [period], reports).suspects
  expect suspects.map(suspect => (suspect.condition.text, suspect.failures.size))
    == [("a is true", caught)]
}

test "a flag isn't blamed for changing how long the failing runs or the passing ones are" {
  set_time_limit(120s)
  is_steady = each(true, false)  // whether it shows at every visit, or just in a title
  period: Period = each(4, 30)
  var rng = random.new(7), alarms = 0
  for _ in 0..200 {
    // Each kind of run has its own length, by whether it's flagged and whether it fails.
    lengths = List.filled_by(4, _ => one_of([1, 2, 5, 40, 200], edit rng))
    halvings = one_of([0, 5], edit rng)
    kind = one_of(SiteKind.all, edit rng)
    flagged = one_of([0.1, 0.5], edit rng)
    skipping = one_of([0.0, 0.5], edit rng)
    stopped = one_of([0.0, 0.5], edit rng)
    reports = List.filled_by(10_000, _ => {
      (has_flag, failed) = (rng.chance(flagged), rng.chance(0.3))
      if rng.chance(if failed { stopped } else { skipping }) { return report_of(failed, []) }
      visits = max(1, lengths[2 * Int(has_flag) + Int(failed)] >> rng.between(0, halvings))
      special = Int(has_flag) * if is_steady { visits } else { 1 }
      report_of(failed, [sample_visits(special, visits - special, period, edit rng)])
    })

    // "This isn't a title" tests the loop's counter, and really is truer of longer runs.
    first = diagnose_sites([kind], [period], reports).suspects.first() else continue
    alarms += Int(is_steady or first.condition.outcomes & 0b001 == 0)
  }

  expect alarms <= 2
}

test "a flag that does cause failures is found, however it changes the runs' lengths" {
  set_time_limit(120s)
  period: Period = each(4, 30)
  flagged_visits = each(2, 40)
  failing_visits = each<Int?>(none, 1, 1000)  // none if a failing run goes round as usual
  var rng = random.new(8)
  reports = List.filled_by(50_000, _ => {
    has_flag = rng.chance(0.2)
    failed = rng.chance(if has_flag { 0.4 } else { 0.02 })
    usual = if has_flag { flagged_visits } else { 40 }
    visits = if failed { failing_visits else usual } else { usual }
    special = Int(has_flag) * visits
    report_of(failed, [sample_visits(special, visits - special, period, edit rng)])
  })

  suspects = diagnose_sites([:branch], [period], reports).suspects
  expect suspects.map(suspect => suspect.condition.text) == ["a is true"]
}

// How many of a long file's records are read by a run that fails.
type Reading = all | a_third | a_tenth_more

type Records = Int where 30 <= it <= 300

// Three files in 10 are long, and have about `records`. The others have 2 to 4.
data Files {
  records: Records,
  varies: Bool,
  reading: Reading,
  always_fails: Bool,
  background: Background,
}

test "a cause that only harms long runs is found, as a branch or a sign, if sampling is dense" (
  files: Files,
  cause: u8,
  is_sampled: Bool,
  is_huge: Bool,
  seed: u32,
) {
  set_time_limit(120s)
  (kind, bad) = causes[cause % causes.size]
  harmful = [0, 1, 2].first_where(outcome => (bad >> outcome) & 1 == 1) else panic("it has one")
  harmless = [0, 1, 2].first_where(outcome => (bad >> outcome) & 1 == 0) else panic("it has one")
  period: Period = if is_sampled { 2 } else { 1 }
  records = files.records * if is_huge and not is_sampled { 100_000 } else { 1 }

  var rng = random.new(seed), caught = 0
  reports = List.filled_by(10_000, _ => {
    (is_long, has_header) = (rng.chance(0.3), rng.chance(0.3))
    var visits = if is_long { records } else { rng.between(2, 4) }
    if is_long and files.varies { visits = rng.between(visits, 3 * visits) }

    var failed = is_long and has_header and (files.always_fails or rng.chance(0.7))
    if failed and files.reading == :a_third { visits /= 3 }
    if failed and files.reading == :a_tenth_more { visits += visits / 10 }
    if not failed and files.background != :quiet and rng.chance(0.01) {
      failed = true
      if files.background == :hangs_some { visits = 10 * records }
    }

    var counts: [Size; 3] = [0; 3]
    (counts[harmful], counts[harmless]) = (Int(has_header), visits - Int(has_header))
    if is_sampled {
      for edit count in counts { count = in_bursts(1, 0.5, count, edit rng) }
    }

    caught += Int(failed and counts[harmful] > 0)
    report_of(failed, [counts])
  })

  suspects = diagnose_sites([kind], [period], reports).suspects
  expect suspects.first().map(suspect => (suspect.condition.outcomes, suspect.failures.size))
    == (u8(1 << harmful), caught)
}

test "nothing is blamed because failing runs are a little longer than the longest passing ones" {
  set_time_limit(120s)
  period: Period = each(1, 2, 10)
  var rng = random.new(9), alarms = 0
  for _ in 0..200 {
    // Sampling makes some of the long passing runs look just as long as the failing ones. Bursts
    // gain the most by that, so they're drawn more often.
    habit = one_of(Habit.all[..] + [Habit.bursts, :bursts], edit rng)
    kind = one_of(SiteKind.all, edit rng)
    records = one_of([20, 60], edit rng)
    extra = one_of([0, 10, 20, 50], edit rng)
    spread = one_of([0, 40], edit rng)
    short = one_of([0.0, 0.5], edit rng)
    reports = List.filled_by(10_000, _ => {
      failed = rng.chance(0.3)
      var visits = records + rng.between(0, spread) + if failed { extra } else { 0 }
      if not failed and rng.chance(short) { visits = 10 }
      report_of(failed, [habit.sample(kind, visits, period, edit rng)])
    })

    alarms += Int(not diagnose_sites([kind], [period], reports).suspects.is_empty())
  }

  expect alarms <= 2
}

// With sampling, this is one of README.md's limits, since it depends on how far the loop has got.
test "what's true at a header and in a late round isn't blamed if runs that get there can pass" {
  shorter = each(55, 70, 85)
  var rng = random.new(10)
  reports = List.filled_by(50_000, _ => {
    visits = if rng.chance(0.7) { 2 } else { one_of([shorter, shorter, 100], edit rng) }
    failed = visits == 100 and rng.chance(0.5)
    report_of(failed, [branch_counts(visits, Int(rng.chance(0.3)) + Int(visits >= 90))])
  })

  expect diagnose_sites([:branch], [1], reports).suspects.is_empty()
}
