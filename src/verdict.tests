import ./model { Run, plain_evidence, plain_going_with, times }
import ./program { Site }
import ./scoring

const three_branches: List<Site> = [
  Site { kind: :branch, line: 1, function: "main", text: "a" },
  Site { kind: :branch, line: 2, function: "main", text: "b" },
  Site { kind: :branch, line: 3, function: "main", text: "c" },
]

// Each run takes just the branches that are named, as in "ac".
fn taking(count: Size, failed: Bool, taken: Str) -> List<Run> {
  times(count, failed, [[Int(taken.has('a'))], [Int(taken.has('b'))], [Int(taken.has('c'))]])
}

// Returns the suspects, and the verdict on "c is true", once 10,000 runs that pass are added.
fn verdict_on_c(runs: List<Run>) -> (List<Text>, Verdict) {
  reports = (runs + taking(10_000, false, "")).map(run => run.report())
  diagnosis = ranking.diagnose(three_branches, [1; 3], reports)
  suspects = diagnosis.suspects.map(suspect => suspect.condition.text)
  (suspects, judge(conditions.list(three_branches)[4], diagnosis, reports))
}

test "a suspect is confirmed, even if an earlier one took most of its failures" {
  runs = taking(500, true, "ac") + taking(100, true, "c") + taking(50, false, "c")
  expect verdict_on_c(runs) == (["a is true", "c is true"], :confirmed(1, false))
}

test "a suspect that an earlier one hid is confirmed as late" {
  runs = taking(5000, true, "a") + taking(100, true, "c") + taking(900, false, "c")
  expect verdict_on_c(runs) == (["a is true", "c is true"], :confirmed(1, true))
}

test "the same bug is the one that it mostly predicts, however long it keeps its blame" {
  runs = taking(500, true, "ac") + taking(100, true, "bc") + taking(500, false, "c")
  expect verdict_on_c(runs) == (["a is true", "b is true"], :same_bug(0))
}

test "it's only the same bug if that has over half of its gains" {
  rest = taking(100, true, "bc") + taking(500, false, "c")
  expect verdict_on_c(taking(101, true, "ac") + rest) == (["a is true", "b is true"], :same_bug(0))
  expect verdict_on_c(taking(100, true, "ac") + rest)
    == (["a is true", "b is true"], :not_confirmed(Split { failed: 200, passed: 500 }))
}

test "unexplained failures that are no commoner when it's true don't count against it" {
  rest = taking(100, true, "c") + taking(500, false, "c") + taking(2000, true, "")
  expect verdict_on_c(taking(100, true, "ac") + rest) == (["a is true"], :same_bug(0))
}

test "what never deserved blame isn't the same bug, though a suspect took all of its failures" {
  runs = taking(450, true, "a") + taking(50, true, "ac") + taking(1100, false, "c")
  expect verdict_on_c(runs) == (["a is true"], :not_confirmed(Split { failed: 50, passed: 1100 }))
}

test "it isn't confirmed by its opposite, or by no runs at all" {
  expect verdict_on_c([]) == ([], :not_confirmed(Split {}))
  expect verdict_on_c(taking(10_000, true, "") + taking(700, false, "c"))
    == (["c is false"], :not_confirmed(Split { passed: 700 }))
}

// README.md's table of verdicts, applied to every sample of every run. Only the scoring and the
// suspects come from the real code.
fn plain_verdict(condition: Condition, suspects: [Condition], runs: [Run]) -> Verdict {
  Condition { site, outcomes, .. } = condition
  if suspects.find(condition) is some(round) {
    return :confirmed(round, scoring.rise(plain_evidence(runs, site, outcomes), 6) is none)
  }

  blamed = plain_going_with(
    runs,
    suspects,
    condition,
    left => scoring.rise(plain_evidence(left, site, outcomes), 6),
  )
  if blamed is some((round, _)) { return :same_bug(round) }
  :not_confirmed(plain_evidence(runs, site, outcomes).held)
}

// How many runs fail and pass, for each set of branches that can be taken.
type Copies = Int where 0 <= it <= 60

test "each verdict is the one that a plain count of the runs gives" (kinds: [(Copies, Copies); 8]) {
  var runs = taking(200, false, "")
  for at, taken in ["", "a", "b", "c", "ab", "ac", "bc", "abc"] {
    runs += taking(kinds[at].0, true, taken) + taking(kinds[at].1, false, taken)
  }

  reports = runs.map(run => run.report())
  diagnosis = ranking.diagnose(three_branches, [1; 3], reports)
  suspects = diagnosis.suspects.map(suspect => suspect.condition)
  for condition in conditions.list(three_branches) {
    expect judge(condition, diagnosis, reports) == plain_verdict(condition, suspects, runs)
  }
}
