import ./helpers { group, seen_true }

test "a share's surprise counts a run that's true at every sample as one hit" {
  apart = seen_true(1, [group(1, (10, 10), (10, 0))])
  expect surprise_of_share(apart).is_near(20.0 * F64(2).ln(), 1e-9)
}

test "trying the shorter runs by themselves is paid for" {
  short = group(1, (10, 10), (10, 0))
  long = group(2, (5, 5), (0, 0))
  expect surprise_over_chances([short]).is_near(20.0 * F64(2).ln(), 1e-9)
  expect surprise_over_chances([short, long]).is_near(19.0 * F64(2).ln(), 1e-9)
}

// The runs at each number of samples, given as (samples, failed, passed).
fn chances(runs: [(Size, Size, Size)]) -> F64 {
  groups = runs.map(((samples, failed, passed)) => group(samples, (failed, passed), (0, 0)))
  extra_chances(groups, seen_true(1, groups).seen)
}

test "only longer runs count as extra chances" {
  expect chances([(10, 0, 90), (1000, 10, 0)]) == 100.0
  expect chances([(10, 10, 0), (1000, 0, 90)]) == 1.0
  expect chances([(10, 1, 9), (1000, 3, 27)]) == 1.0

  // The passing runs have more samples on average, but an average of only 1.99 of the first 100.
  expect chances([(1, 0, 99), (100, 10, 0), (1_000_000, 0, 1)]).is_near(100.0 / 1.99, 1e-9)
}

test "a band has the runs with up to an eighth more samples than its shortest" {
  groups = [1, 2, 8, 9, 10, 100, 112, 113].map(samples => group(samples, (1, 0), (0, 0)))
  expect bands_of(groups).map(band => band.map(each => each.samples))
    == [[1], [2], [8, 9], [10], [100, 112], [113]]
}

test "each try at runs of about the same length is paid for" {
  short = group(10, (10, 10), (10, 0))
  long = group(100, (5, 5), (0, 0))
  expect surprise_over_peers([short], peers => peers.allowance()).is_near(20.0 * F64(2).ln(), 1e-9)
  expect surprise_over_peers([short, long], peers => peers.allowance())
    .is_near(19.0 * F64(2).ln(), 1e-9)
}
