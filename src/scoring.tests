import ./evidence { Group, whole_share }
import ./helpers { group, seen_true }

// The evidence from runs that each took one sample, given as (failed, passed).
fn sampled_once(when_true: (Size, Size), when_false: (Size, Size)) -> Evidence {
  seen_true(1, [group(1, (when_true.0 + when_false.0, when_true.1 + when_false.1), when_true)])
}

fn points(evidence: Evidence) -> F64 { 100.0 * F64(rise(evidence, 100) else 0) / F64(certainty) }

test "with plenty of runs, the rise is the chance when true less the chance when seen" {
  // That's 90% against 18%.
  expect 71.9 < points(sampled_once((900_000, 100_000), (900_000, 8_100_000))) < 72.0
}

test "a few unlucky runs aren't enough, and more candidates need more" {
  expect rise(sampled_once((2, 0), (50, 950)), 100) is none
  expect rise(sampled_once((5, 0), (50, 950)), 100) is not none
  expect rise(sampled_once((5, 0), (50, 950)), 1_000_000) is none
}

test "the chance of a false alarm, 1 in 100, is shared among the candidates" {
  // The likelihood ratio is 2^20, which is 100 times 10,485.76.
  expect rise(sampled_once((10, 0), (0, 10)), 10_485) is not none
  expect rise(sampled_once((10, 0), (0, 10)), 10_486) is none
}

test "990 failures in 1,000 runs outrank 5 in 5" {
  expect points(sampled_once((990, 10), (5, 99_000))) > points(sampled_once((5, 0), (990, 99_010)))
}

test "a rise counts if it's a whole point, or a tenth of the chance it starts from" {
  expect rise(sampled_once((4750, 4750), (0, 500)), 100) is not none      // 47.5% to 50%
  expect rise(sampled_once((100, 49_900), (0, 50_000)), 100) is not none  // 0.1% to 0.2%
  expect rise(sampled_once((950, 8550), (0, 500)), 100) is none           // 9.5% to 10%
}

// It's true in half of 20 million runs, and fails this many in 10,000 of each half.
fn halves(when_true: Size, when_false: Size) -> Evidence {
  sampled_once(
    (1000 * when_true, 1000 * (10_000 - when_true)),
    (1000 * when_false, 1000 * (10_000 - when_false)),
  )
}

test "a rise just over either limit counts, and one just under both doesn't" {
  expect rise(halves(5110, 4890), 100) is not none  // 50% to 51.1%
  expect rise(halves(5090, 4910), 100) is none      // 50% to 50.9%
  expect rise(halves(111, 89), 100) is not none     // 1% to 1.11%
  expect rise(halves(109, 91), 100) is none         // 1% to 1.09%
}

test "the rise is never more than the plain estimate" (a: u32, b: u32, c: u32, d: u32) {
  evidence = sampled_once((a, b), (c, d))
  estimate = rise(evidence, 1) else return
  plain =
    F64(a) / F64(evidence.held.total()) - F64(evidence.seen.failed) / F64(evidence.seen.total())
  expect F64(estimate) / F64(certainty) <= plain
}

test "more chances to be seen true in failing runs earn no blame" {
  // It's true in a tenth of all samples. Failing runs take 50 samples, and passing runs take one.
  runs = seen_true(1, [group(1, (0, 9000), (0, 900)), group(50, (1000, 0), (995, 0))])
  share = Split { failed: 100 * whole_share, passed: 900 * whole_share }
  expect rise(Evidence { ..runs, share }, 100) is none
}

// A third of the short runs have a header, and so do the failing ones, but no long run that passes.
fn with_header(failing: Size, passing: Size) -> Evidence {
  groups: List<Group> = [
    group(2, (0, 15_000), (0, 5000)),
    group(failing, (2000, 0), (2000, 0)),
    group(passing, (0, 4000), (0, 0)),
  ]

  seen_true(1, groups.sorted_by(each => each.samples))
}

test "passing runs clear the length if they're at least half as long as the failing ones" {
  expect rise(with_header(200, 100), 100) is not none
  expect rise(with_header(201, 100), 100) is none
  expect rise(with_header(100, 1000), 100) is not none
}
