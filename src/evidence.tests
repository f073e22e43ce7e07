import ./helpers { group, seen_true }

// The evidence from runs that each took one sample, given as (failed, passed).
fn sampled_once(when_true: (Size, Size), when_false: (Size, Size)) -> Evidence {
  seen_true(1, [group(1, (when_true.0 + when_false.0, when_true.1 + when_false.1), when_true)])
}

fn points(evidence: Evidence) -> F64 { 100.0 * F64(evidence.rise(100) else 0) / F64(certainty) }

test "a share's surprise counts a run that's true at every sample as one hit" {
  expect sampled_once((10, 0), (0, 10)).surprise_of_share().is_near(20.0 * F64(2).ln(), 1e-9)
}

test "with plenty of runs, the rise is the chance when true less the chance when seen" {
  // That's 90% against 18%.
  expect 71.9 < points(sampled_once((900_000, 100_000), (900_000, 8_100_000))) < 72.0
}

test "a few unlucky runs aren't enough, and more candidates need more" {
  expect sampled_once((2, 0), (50, 950)).rise(100) is none
  expect sampled_once((5, 0), (50, 950)).rise(100) is not none
  expect sampled_once((5, 0), (50, 950)).rise(1_000_000) is none
}

test "the chance of a false alarm, 1 in 100, is shared among the candidates" {
  // The likelihood ratio is 2^20, which is 100 times 10,485.76.
  expect sampled_once((10, 0), (0, 10)).rise(10_485) is not none
  expect sampled_once((10, 0), (0, 10)).rise(10_486) is none
}

test "trying the shorter runs by themselves is paid for" {
  short = group(1, (10, 10), (10, 0))
  long = group(2, (5, 5), (0, 0))
  expect surprise_over_chances([short]).is_near(20.0 * F64(2).ln(), 1e-9)
  expect surprise_over_chances([short, long]).is_near(19.0 * F64(2).ln(), 1e-9)
}

test "990 failures in 1,000 runs outrank 5 in 5" {
  expect points(sampled_once((990, 10), (5, 99_000))) > points(sampled_once((5, 0), (990, 99_010)))
}

test "a rise counts if it's a whole point, or a tenth of the chance it starts from" {
  expect sampled_once((4750, 4750), (0, 500)).rise(100) is not none      // 47.5% to 50%
  expect sampled_once((100, 49_900), (0, 50_000)).rise(100) is not none  // 0.1% to 0.2%
  expect sampled_once((950, 8550), (0, 500)).rise(100) is none           // 9.5% to 10%
}

// It's true in half of 20 million runs, and fails this many in 10,000 of each half.
fn halves(when_true: Size, when_false: Size) -> Evidence {
  sampled_once(
    (1000 * when_true, 1000 * (10_000 - when_true)),
    (1000 * when_false, 1000 * (10_000 - when_false)),
  )
}

test "a rise just over either limit counts, and one just under both doesn't" {
  expect halves(5110, 4890).rise(100) is not none  // 50% to 51.1%
  expect halves(5090, 4910).rise(100) is none      // 50% to 50.9%
  expect halves(111, 89).rise(100) is not none     // 1% to 1.11%
  expect halves(109, 91).rise(100) is none         // 1% to 1.09%
}

test "the rise is never more than the plain estimate" (a: u32, b: u32, c: u32, d: u32) {
  evidence = sampled_once((a, b), (c, d))
  rise = evidence.rise(1) else return
  plain =
    F64(a) / F64(evidence.held.total()) - F64(evidence.seen.failed) / F64(evidence.seen.total())
  expect F64(rise) / F64(certainty) <= plain
}

test "more chances to be seen true in failing runs earn no blame" {
  // It's true in a tenth of all samples. Failing runs take 50 samples, and passing runs take one.
  runs = seen_true(1, [group(1, (0, 9000), (0, 900)), group(50, (1000, 0), (995, 0))])
  share = Split { failed: 100 * whole_share, passed: 900 * whole_share }
  expect Evidence { ..runs, share }.rise(100) is none
}

// The runs at each number of samples, given as (samples, failed, passed).
fn chances(runs: [(Size, Size, Size)]) -> F64 {
  groups = runs.map(((samples, failed, passed)) => group(samples, (failed, passed), (0, 0)))
  extra_chances(groups, seen_true(1, groups).seen)
}

test "only longer runs count as extra chances" {
  expect chances([(10, 0, 90), (1000, 10, 0)]) == 100.0
  expect chances([(10, 10, 0), (1000, 0, 90)]) == 1.0
  expect chances([(10, 1, 9), (1000, 3, 27)]) == 1.0

  // The passing runs have more samples on average, but an average of only 1.99 of the first 100.
  expect chances([(1, 0, 99), (100, 10, 0), (1_000_000, 0, 1)]).is_near(100.0 / 1.99, 1e-9)
}

fn one_in(period: Period, failed: Size, passed: Size) -> Sampling {
  Sampling { period, missed: Split { failed, passed } }
}

test "the runs that reached a site are estimated from those that sampled it once and twice" {
  // At one visit in 10, a thousand runs of one visit have 100 lone samples. Of a thousand runs of
  // three visits, 243 have one sample, 27 have two and 1 has three.
  evidence = seen_true(1, [
    group(1, (100, 243), (0, 0)),
    group(2, (0, 27), (0, 0)),
    group(3, (0, 1), (0, 0)),
  ])

  expect evidence.reached(one_in(10, 5000, 5000)) == Split { failed: 1000, passed: 1000 }
  expect evidence.reached(one_in(10, 50, 9)) == Split { failed: 150, passed: 280 }
}

test "a lead among the sampled runs is withheld just if the missed runs could cancel it" {
  // It's seen true in a tenth of the passing runs, and in half of 200 failing ones.
  evidence = seen_true(1, [group(1, (200, 0), (100, 0)), group(50, (0, 9000), (0, 900))])
  expect evidence.rise(100) is not none
  expect evidence.blame(100, one_in(5, 800, 0)) is none
  expect evidence.blame(100, one_in(5, 200, 0)) == evidence.rise(100)
  expect evidence.blame(100, one_in(2, 800, 0)) == evidence.rise(100)
}

test "no blame is withheld if no run sampled the site twice, however many missed it" {
  evidence = sampled_once((10, 0), (0, 10))
  expect evidence.blame(100, one_in(1000, 1_000_000, 0)) is not none
}

test "a condition recurs if it's true at over a tenth of a passing run's other samples" {
  groups: List<Group> = [group(1, (200, 0), (100, 0)), group(32, (0, 9000), (0, 900))]
  expect seen_true(4, groups).blame(100, one_in(5, 800, 0)) is none      // 3 of 31
  expect seen_true(5, groups).blame(100, one_in(5, 800, 0)) is not none  // 4 of 31
}

test "a lead without the lone samples keeps the blame, unless the failing runs were shorter" {
  sampling = one_in(100, 9000, 0)
  lone = group(1, (100, 1000), (30, 100))
  alike = seen_true(1, [lone, group(2, (100, 1000), (60, 200))])
  expect alike.blame(100, sampling) is not none

  shorter = seen_true(1, [lone, group(2, (100, 0), (60, 0)), group(4, (0, 1000), (0, 200))])
  expect shorter.rise(100) is not none and shorter.blame(100, sampling) is none
}

test "a band has the runs with up to an eighth more samples than its shortest" {
  groups = [1, 2, 8, 9, 10, 100, 112, 113].map(samples => group(samples, (1, 0), (0, 0)))
  expect bands_of(groups).map(band => band.map(each => each.samples))
    == [[1], [2], [8, 9], [10], [100, 112], [113]]
}

// A third of the short runs have a header, and so do the failing ones, but no long run that passes.
fn with_header(failing: Size, passing: Size) -> Evidence {
  groups: List<Group> = [
    group(2, (0, 15_000), (0, 5000)),
    group(failing, (2000, 0), (2000, 0)),
    group(passing, (0, 4000), (0, 0)),
  ]

  seen_true(1, groups.sorted_by(each => each.samples))
}

test "passing runs clear the length if they're at least half as long as the failing ones" {
  expect with_header(200, 100).rise(100) is not none
  expect with_header(201, 100).rise(100) is none
  expect with_header(100, 1000).rise(100) is not none
}

test "each try at runs of about the same length is paid for" {
  short = group(10, (10, 10), (10, 0))
  long = group(100, (5, 5), (0, 0))
  expect surprise_over_peers([short], 1).is_near(20.0 * F64(2).ln(), 1e-9)
  expect surprise_over_peers([short, long], 1).is_near(19.0 * F64(2).ln(), 1e-9)
}

test "the leeway matches runs whose length is known" {
  // At one visit in 2, of 1,600 runs of four visits, 400 have one sample, 600 have two, 400 have
  // three and 100 have four.
  groups = [(1, 400), (2, 600), (3, 400), (4, 100)].map(
    ((samples, runs)) => group(samples, (runs, 0), (0, 0))
  )

  // Those with four samples seem to have made eight visits, and those with three or more, 6.4.
  expect leeway(groups[3..], 1, :failing, 2) == 8.0 / 4.0
  expect leeway(groups[2..], 2, :failing, 2) == 6.4 / 4.0

  // Those with one or two seem to have made 3.2, and what the two edges add isn't set off.
  expect leeway(groups, 2, :failing, 2) == (1600.0 + 600.0) / (1600.0 - 200.0)
  expect leeway(groups, 2, :failing, 1) == 1.0
}

test "a lead over passing runs with as many samples is withheld if sampling could have made it" {
  // All of the long runs have the same few samples, which says little about their true lengths.
  evidence = seen_true(1, [group(1, (0, 15_000), (0, 4500)), group(8, (2000, 4000), (1000, 800))])
  expect evidence.blame(100, one_in(1, 0, 0)) is not none
  expect evidence.blame(100, one_in(10, 0, 0)) is none
}
