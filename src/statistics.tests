test "the statistics match figures worked out separately" {
  // Wilson's 95% interval for 81 of 263, from Newcombe (1998).
  expect Proportion(81, 263).bound(-1.96).is_near(0.2553, 0.0001)
  expect Proportion(81, 263).bound(1.96).is_near(0.3662, 0.0001)

  // Two groups of ten that are wholly apart have a likelihood ratio of 2^20.
  expect surprise(Proportion(10, 10), Proportion(0, 10)).is_near(20.0 * F64(2).ln(), 1e-9)
}

// Each pair has some hits and some misses, and one more miss is added to it.
test "a surprise over an allowance is the least that any chance could make it" (
  first: (u8, u8),
  second: (u8, u8),
  extra: u8,
) {
  high = Proportion(first.0, Int(first.0) + first.1 + 1)
  low = Proportion(second.0, Int(second.0) + second.1 + 1)
  allowance = 1.0 + F64(extra) / 8.0
  found = surprise(high, low, allowance)
  if high.hits * low.trials <= allowance * (low.hits * high.trials) {
    expect found == 0.0
    return
  }

  var least = F64.infinity()
  for step in 1..10_000 {
    chance = F64(step) / 10_000.0
    least = min(least, high.divergence(chance) + low.divergence(chance / allowance))
  }

  expect least - 0.01 < found < least + 1e-9
}
