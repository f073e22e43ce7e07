// Of 1,000 runs that sampled the site, 100 saw the condition true. Each pair has the failures among
// those two that went to one suspect, except the last, which has the unexplained ones.
fn leaning(failures: [(Int, Int)]) -> Size? { leaning_of(1000, 100, failures) }

fn leaning_of(seen: Int, held: Int, failures: [(Int, Int)]) -> Size? {
  var left = Counts {
    seen: Split { failed: failures.sum(each => each.0) },
    held: Split { failed: failures.sum(each => each.1) },
  }

  left.seen.passed = seen - left.seen.failed
  left.held.passed = held - left.held.failed
  var gains = Gains(left)
  for taken in failures[..failures.size - 1] {
    left.seen.failed -= taken.0
    left.held.failed -= taken.1
    gains.add_suspect(left)
  }

  gains.leaning()
}

test "exactly half of the gains isn't enough" {
  expect leaning([(20, 20), (20, 20), (0, 0)]) == none
  expect leaning([(21, 21), (20, 20), (0, 0)]) == 0
  expect leaning([(20, 20), (21, 21), (0, 0)]) == 1
  expect leaning([(30, 30), (20, 20), (20, 20), (0, 0)]) == none
}

test "the unexplained failures have a gain too, but nothing leans to them" {
  expect leaning([(20, 20), (19, 19)]) == 0
  expect leaning([(20, 20), (20, 20)]) == none
  expect leaning([(1, 1), (50, 50)]) == none
}

test "a common bug gets no gain for the failures that any runs would share with it" {
  expect leaning([(600, 60), (5, 5), (0, 0)]) == 1
  expect leaning([(600, 60), (0, 0)]) == none
}

test "a gain below zero doesn't make up for the others" {
  expect leaning([(500, 0), (20, 20), (20, 20), (0, 0)]) == none
}

test "nothing is rounded, even with the most runs that a batch can have" {
  (seen, held, half) = (4_294_967_295, 3_000_000_000, 1_400_000_000)
  expect leaning_of(seen, held, [(half, half), (half, half), (0, 0)]) == none
  expect leaning_of(seen, held, [(half + 1, half), (half, half), (0, 0)]) == 1
}

test "a condition that was never sampled, or never true, leans to nothing" {
  expect leaning_of(0, 0, [(0, 0), (0, 0)]) == none
  expect leaning_of(1000, 0, [(20, 0), (0, 0)]) == none
}
