import ./helpers { group, seen_true }
import ./scoring { blame, rise }

fn one_in(period: Period, failed: Size, passed: Size) -> Sampling {
  Sampling { period, missed: Split { failed, passed } }
}

test "the runs that reached a site are estimated from those that sampled it once and twice" {
  // At one visit in 10, a thousand runs of one visit have 100 lone samples. Of a thousand runs of
  // three visits, 243 have one sample, 27 have two and 1 has three.
  evidence = seen_true(1, [
    group(1, (100, 243), (0, 0)),
    group(2, (0, 27), (0, 0)),
    group(3, (0, 1), (0, 0)),
  ])

  expect reached(evidence, one_in(10, 5000, 5000)) == Split { failed: 1000, passed: 1000 }
  expect reached(evidence, one_in(10, 50, 9)) == Split { failed: 150, passed: 280 }
}

test "a lead among the sampled runs is withheld just if the missed runs could cancel it" {
  // It's seen true in a tenth of the passing runs, and in half of 200 failing ones.
  evidence = seen_true(1, [group(1, (200, 0), (100, 0)), group(50, (0, 9000), (0, 900))])
  expect rise(evidence, 100) is not none
  expect blame(evidence, 100, one_in(5, 800, 0)) is none
  expect blame(evidence, 100, one_in(5, 200, 0)) == rise(evidence, 100)
  expect blame(evidence, 100, one_in(2, 800, 0)) == rise(evidence, 100)
}

test "no blame is withheld if no run sampled the site twice, however many missed it" {
  evidence = seen_true(1, [group(1, (10, 10), (10, 0))])
  expect blame(evidence, 100, one_in(1000, 1_000_000, 0)) is not none
}

test "a condition recurs if it's true at over a tenth of a passing run's other samples" {
  groups: List<Group> = [group(1, (200, 0), (100, 0)), group(32, (0, 9000), (0, 900))]
  expect blame(seen_true(4, groups), 100, one_in(5, 800, 0)) is none      // 3 of 31
  expect blame(seen_true(5, groups), 100, one_in(5, 800, 0)) is not none  // 4 of 31
}

test "a lead without the lone samples keeps the blame, unless the failing runs were shorter" {
  sampling = one_in(100, 9000, 0)
  lone = group(1, (100, 1000), (30, 100))
  alike = seen_true(1, [lone, group(2, (100, 1000), (60, 200))])
  expect blame(alike, 100, sampling) is not none

  shorter = seen_true(1, [lone, group(2, (100, 0), (60, 0)), group(4, (0, 1000), (0, 200))])
  expect rise(shorter, 100) is not none and blame(shorter, 100, sampling) is none
}

fn peers_of(groups: [Group], next: Group? = none) -> Peers {
  Peers { groups, seen: seen_true(1, groups).seen, next }
}

test "the leeway matches runs whose length is known" {
  // At one visit in 2, of 1,600 runs of four visits, 400 have one sample, 600 have two, 400 have
  // three and 100 have four.
  groups = [(1, 400), (2, 600), (3, 400), (4, 100)].map(
    ((samples, runs)) => group(samples, (runs, 0), (0, 0))
  )

  // Those with four samples seem to have made eight visits, and those with three or more, 6.4.
  expect leeway(peers_of(groups[3..]), :failing, 2) == 8.0 / 4.0
  expect leeway(peers_of(groups[2..]), :failing, 2) == 6.4 / 4.0

  // Those with one or two seem to have made 3.2, and what the two edges add isn't set off.
  expect leeway(peers_of(groups[..2], groups[2]), :failing, 2)
    == (1600.0 + 600.0) / (1600.0 - 200.0)
  expect leeway(peers_of(groups[..2], groups[2]), :failing, 1) == 1.0
}

test "a lead over passing runs with as many samples is withheld if sampling could have made it" {
  // All of the long runs have the same few samples, which says little about their true lengths.
  evidence = seen_true(1, [group(1, (0, 15_000), (0, 4500)), group(8, (2000, 4000), (1000, 800))])
  expect blame(evidence, 100, one_in(1, 0, 0)) is not none
  expect blame(evidence, 100, one_in(10, 0, 0)) is none
}
