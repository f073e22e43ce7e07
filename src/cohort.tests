// At one visit in 10, of a thousand runs of three visits, 243 have one sample, 27 have two and 1
// has three.
const of_three = Cohort { runs: 271, once: 243, twice: 27, period: 10, missed: 5000 }

test "the estimates of the runs that reached a site match figures worked out separately" {
  expect of_three.fewest_reached() == 1000
  expect of_three.most_reached() == 271 + 9 * 243
  expect of_three.reached_with_margin(0.0) == 271 + 2 * 729
  expect of_three.reached_with_margin(1.0) == 271 + 1672  // from 27 - 5.2 second samples
}

test "the estimates are in order, and count no more runs than there are" (
  counts: [u16; 4],
  period: Period,
) {
  [once, twice, more, missed] = counts
  cohort = Cohort { runs: Int(once) + twice + more, once, twice, period, missed }
  expect cohort.runs <= cohort.fewest_reached() <= cohort.reached_with_margin(2.0)
  expect cohort.reached_with_margin(2.0) <= cohort.most_reached() <= cohort.runs + missed
}
