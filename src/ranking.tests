import ./helpers { three_sites }
import ./model { Run, plain_evidence, plain_missed, times }
import ./runners_up { runners_up }
import ./scoring
import ./withholding { Sampling }

// Returns each suspect with its number of failures, and then the number that are unexplained.
fn findings(runs: [Run]) -> (List<Text>, Int) {
  diagnosis = diagnose(three_sites, [1; 3], runs.map(run => run.report()))
  lines = diagnosis.suspects.map(suspect => "{suspect.condition.text}: {suspect.failures.size}")
  (lines, diagnosis.unexplained.size)
}

test "a rare bug is found behind a common one, and the common one's echo isn't" {
  runs = times(400, true, [[1], [1], [2]])
    + times(10, false, [[0], [1], [2]])
    + times(20, true, [[0], [0], [0]])
    + times(20, false, [[0], [0], [0]])
    + times(1000, false, [[0], [0], [2]])
  expect findings(runs) == (["a is true: 400", "f() returns < 0: 20"], 0)
}

test "a runner-up predicts the same bug as its suspect, and not another" {
  runs = times(400, true, [[1], [0], [0]])
    + times(10, false, [[0], [0], [0]])
    + times(100, true, [[0], [1], [2]])
    + times(100, false, [[0], [1], [2]])
    + times(1000, false, [[0], [0], [2]])
  diagnosis = diagnose(three_sites, [1; 3], runs.map(run => run.report()))
  expect diagnosis.suspects.map(suspect => suspect.condition.text) == ["a is true", "b is true"]
  expect runners_up(diagnosis, 0).map(other => other.condition.text) == ["f() returns < 0"]
  expect runners_up(diagnosis, 1).is_empty()
}

test "a failure that didn't sample the suspect stays unexplained" {
  runs = times(30, true, [[1], [], []])
    + times(70, true, [[], [], []])
    + times(900, false, [[0], [], []])
  expect findings(runs) == (["a is true: 30"], 70)
}

test "code that only failing runs reach isn't blamed" {
  runs = times(50, true, [[], [1], [0]])
    + times(50, true, [[], [0], [0]])
    + times(900, false, [[], [], []])
  expect findings(runs) == ([], 100)
}

test "a suspect's opposite isn't blamed for failures that have nothing to do with it" {
  runs = times(2500, true, [[1], [], []])
    + times(2500, false, [[1], [], []])
    + times(500, true, [[0], [], []])
    + times(4500, false, [[0], [], []])
  expect findings(runs) == (["a is true: 2500"], 500)
}

test "a tie goes to the earlier line, and a failure with two causes is counted once" {
  runs = times(50, true, [[1], [0], []])
    + times(50, true, [[0], [1], []])
    + times(10, true, [[1], [1], []])
    + times(900, false, [[0], [0], []])
  expect findings(runs) == (["a is true: 60", "b is true: 50"], 0)
}

test "each round keeps what deserved blame in it, and what had its blame withheld" {
  // `b` looks like a title in a loop that failing runs leave early, or else never reach.
  runs = times(400, true, [[1], [], []])
    + times(30, true, [[0], [1], []])
    + times(3000, true, [[0], [], []])
    + times(30, false, [[0], [1, 0], []])
    + times(3000, false, [[0], [0, 0], []])
  rounds = diagnose(three_sites, [1, 100, 1], runs.map(run => run.report())).rounds
  expect rounds.map(round => round.deserving.keys().map(each => each.text)) == [["a is true"], []]
  expect rounds.map(round => round.withheld.map(each => each.text))
    == [["b is true"], ["b is true"]]
}

test "with no runs, no failures or no passes, there are no suspects" {
  expect findings([]) == ([], 0)
  expect findings(times(50, false, [[0], [], []]) + times(50, false, [[1], [], []])) == ([], 0)
  expect findings(times(50, true, [[0], [], []]) + times(50, true, [[1], [], []])) == ([], 100)
}

// Each run is repeated, so that there's often enough evidence for several suspects.
type Copies = Int where 1 <= it <= 40
type Groups = List<(Run, Copies)> where it.size <= 8

// The first two sites have two conditions each, and the third has six.
fn candidate_count(periods: [Period?]) -> Size {
  [0, 0, 1, 1, 2, 2, 2, 2, 2, 2].count(site => periods[site] is not none)
}

fn plain_blame(runs: [Run], condition: Condition, periods: [Period?]) -> Int? {
  Condition { site, outcomes, .. } = condition
  sampling = Sampling { period: try periods[site], missed: plain_missed(runs, site) }
  scoring.blame(plain_evidence(runs, site, outcomes), candidate_count(periods), sampling)
}

fn plain_round(runs: [Run], periods: [Period?]) -> Round {
  candidates = conditions.list(three_sites)
  deserving = Map.of_pairs(
    candidates.filter_map(condition => (condition, try plain_blame(runs, condition, periods)))
  )

  // At a period of 1, nothing is withheld.
  dense = periods.map(period => period.map(_ => Period(1)))
  if_dense = candidates.filter(condition => plain_blame(runs, condition, dense) is not none)
  Round { deserving, withheld: if_dense.filter(condition => not deserving.has(condition)) }
}

fn expect_fresh_counts(groups: Groups, periods: [Period?]) {
  var left = groups.flat_map(((run, copies)) => List.filled(copies, run))
  diagnosis = diagnose(three_sites, periods, left.map(run => run.report()))
  candidates = conditions.list(three_sites)
  for round, suspect in diagnosis.suspects {
    Condition { site, outcomes, .. } = suspect.condition
    expect diagnosis.rounds[round] == plain_round(left, periods)
    expect suspect.evidence == plain_evidence(left, site, outcomes)
    expect scoring.rise(suspect.evidence, candidate_count(periods)) == suspect.rise
    expect plain_blame(left, suspect.condition, periods) == suspect.rise
    for other in candidates {
      expect (plain_blame(left, other, periods) else 0) <= suspect.rise
    }

    expect suspect.failures.size == left.count(run => run.failed and run.found_true(site, outcomes))
    left.retain(run => not run.found_true(site, outcomes))
  }

  expect diagnosis.rounds[diagnosis.suspects.size..] == [plain_round(left, periods)]
  expect diagnosis.unexplained.size == left.count(run => run.failed)
  for other in candidates { expect plain_blame(left, other, periods) is none }
}

test "each suspect is the best by a fresh count of the runs that are left" (
  groups: Groups,
  periods: [Period; 3],
) {
  expect_fresh_counts(groups, periods.map(period => some(period)))
}

test "a site with no period is never blamed" (groups: Groups, periods: [Period?; 3]) {
  expect_fresh_counts(groups, periods)
}

test "only the sites that have a period count in the test of luck" {
  runs = times(5, true, [[1], [], []]) + times(4, false, [[0], [], []])
  reports = runs.map(run => run.report())
  expect diagnose(three_sites, [1, 1, 1], reports).suspects.is_empty()
  expect diagnose(three_sites, [1, none, none], reports).suspects.size == 1
}
