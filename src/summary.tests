import random
import ./helpers { three_sites }
import ./machine { Fault }
import ./model { Run, plain_evidence, plain_going_with, plain_missed, times }
import ./program { Outcome }
import ./sampler { Period }
import ./withholding { Sampling }

// With only two lines, different runs often crash alike.
type Line = Int where 1 <= it <= 2
type Copies = Int where 1 <= it <= 400

data Failures { fault: Fault, line: Line, samples: [List<Outcome>; 3], copies: Copies }
type Bugs = List<Failures> where it.size <= 6

fn number(word: Str) -> Int {
  word.replace(",", "").to_int() else panic("'{word}' isn't a number")
}

// Reads the crash lines that follow the heading, and checks them against these runs.
fn expect_crashes(paragraph: Str, heading: Str, runs: [Failures]) {
  (_, some(rest)) = paragraph.cut_text(heading) else panic("no '{heading}' in '{paragraph}'")
  lines = rest.cut_text("   Also predicted by:").0.lines()
  expect number(lines[0].cut(' ').0) == runs.sum(each => each.copies)

  var expected = Map<Text, Int>()
  for each in runs {
    expected.get_or_insert("{each.fault.description} at line {each.line}", 0) += each.copies
  }

  var printed = List<(Text, Int)>()
  for line in lines[1..] {
    (count, some(crash)) = line.trim().cut_text("  ") else panic("'{line}' isn't a crash line")
    printed.push((crash, number(count)))
  }

  expect printed.size == expected.size and Map.of_pairs(printed) == expected
  expect printed.map(((_, count)) => -count).is_sorted()
}

test "the printed numbers are those of the runs that each heading is about" (bugs: Bugs) {
  var reports = List.filled(500, Run { failed: false, samples: [[0], [0], [2]] }.report())
  for bug in bugs {
    sightings = Run { failed: true, samples: bug.samples }.report().sightings()
    reports.grow_by(bug.copies, Report(Crash { fault: bug.fault, line: bug.line }, sightings))
  }

  diagnosis = ranking.diagnose(three_sites, [1; 3], reports)
  text = describe(three_sites, Simulation { reports }, diagnosis)
  paragraphs = text.split_text("\n\n").list()

  var left = copy bugs[..], parts = ""
  for round, suspect in diagnosis.suspects {
    Condition { site, outcomes, .. } = suspect.condition
    paragraph = paragraphs[round + 1]
    expect paragraph.starts_with(
      "{round + 1}. {suspect.condition.text} (line {site + 1}, in main)\n"
    )

    // The passing runs are never set aside here, since a suspect can't be true in all of them.
    held = left.filter(bug => Run { failed: true, samples: bug.samples }.found_true(site, outcomes))
    explained = held.sum(bug => bug.copies).with_commas()
    sampled = left.filter(bug => not bug.samples[site].is_empty()).sum(bug => bug.copies)
    expect paragraph.contains(
      "({sampled.with_commas()} of {(sampled + 500).with_commas()} runs) where it was sampled\n"
    )
    expect paragraph.contains("to 100.0% ({explained} of {explained} run")
    expect_crashes(paragraph, "   Explains ", held)
    parts.add("{explained} + ")
    left.retain(bug => not held.has(bug))
  }

  expect paragraphs.size == diagnosis.suspects.size + 2 + Int(not left.is_empty())
  if not left.is_empty() {
    expect_crashes(paragraphs[paragraphs.size - 2], "No suspect was seen true in ", left)
  }

  unexplained = left.sum(bug => bug.copies).with_commas()
  total = bugs.sum(bug => bug.copies).with_commas()
  expect text.contains(" runs: 500 passed and {total} failed.\n")
  expect text.contains("\n{parts}{unexplained} unexplained = {total} failure")
}

// Some kinds of run are far commoner than others, and any of them may miss a site.
type Kinds = List<(Run, Copies)> where it.size <= 10

// The lines that tie a suspect to other conditions, by a plain count of the runs.
fn plain_ties(runs: [Run], suspects: [Condition], periods: [Period]) -> List<List<Text>> {
  var going = List<(Condition, Int, Int)>()
  for condition in conditions.list(three_sites) {
    Condition { site, outcomes, .. } = condition
    (round, rise) = plain_going_with(runs, suspects, condition, left => {
      sampling = Sampling { period: periods[site], missed: plain_missed(left, site) }
      scoring.blame(plain_evidence(left, site, outcomes), 10, sampling)
    }) else continue

    going.push((condition, round, rise))
  }

  List.filled_by(suspects.size, at => {
    var lines = going
      .filter(((condition, round, _)) => condition == suspects[at] and round < at)
      .map(((_, round, _)) => "Mostly predicts the failures of suspect {round + 1}.")
    best = [0, 1, 2].filter(site => site != suspects[at].site).filter_map(site => {
      here = going.filter(((condition, round, _)) => condition.site == site and round == at)
      here.sorted_by(each => -each.2).first().map(each => each)
    })

    for (condition, _, rise) in best.sorted_by(each => -each.2) {
      lines.push("+{percent(rise, certainty)}  {located(three_sites, condition)}")
    }

    lines
  })
}

test "each suspect is tied to just the conditions that a plain count of the runs gives" (
  kinds: Kinds,
  periods: [Period; 3],
) {
  runs =
    times(500, false, [[0], [0], [2]]) + kinds.flat_map(((run, copies)) => List.filled(copies, run))
  reports = runs.map(run => run.report())
  diagnosis = ranking.diagnose(three_sites, periods.map(period => some(period)), reports)
  suspects = diagnosis.suspects.map(suspect => suspect.condition)
  paragraphs = describe(three_sites, Simulation { reports }, diagnosis).split_text("\n\n").list()
  printed = paragraphs[1..suspects.size + 1].map(paragraph => {
    lines = paragraph.lines().map(line => "{line.trim()}")
    lines.filter(line => line.starts_with("Mostly") or line.starts_with("+"))
  })

  expect printed == plain_ties(runs, suspects, periods)
}

const warning = "   Stands out only once earlier suspects' runs are set aside."

// How many runs of each kind fail and pass is drawn from the seed.
test "a suspect has the warning just when a plain count of all the runs doesn't blame it" (
  samples: [[List<Outcome>; 3]; 6],
  periods: [Period; 3],
  seed: u32,
) {
  var rng = random.new(seed)
  var runs = times(500, false, [[0], [0], [2]])
  for kind in samples {
    for failed in [true, false] {
      runs.grow_by((1 << rng.below(10)) - 1, Run { failed, samples: kind })
    }
  }

  reports = runs.map(run => run.report())
  diagnosis = ranking.diagnose(three_sites, periods.map(period => some(period)), reports)
  paragraphs = describe(three_sites, Simulation { reports }, diagnosis).split_text("\n\n").list()
  for round, suspect in diagnosis.suspects {
    Condition { site, outcomes, .. } = suspect.condition
    sampling = Sampling { period: periods[site], missed: plain_missed(runs, site) }
    is_late = scoring.blame(plain_evidence(runs, site, outcomes), 10, sampling) is none
    paragraph = paragraphs[round + 1]
    expect paragraph.count(warning) == Int(is_late)
    expect paragraph.contains("\n{warning}\n   Raises the chance") == is_late
  }
}

test "the warning comes below the line that ties a suspect to an earlier one" {
  // `f() < 0` is a sign of b's bug, and a's bug is so common that it hides that sign at first.
  runs = times(20_000, true, [[1], [0], [2]])
    + times(500, true, [[0], [1], [0]])
    + times(100, true, [[0], [0], [0]])
    + times(1000, false, [[0], [0], [0]])
    + times(200, false, [[0], [1], [2]])
    + times(10_000, false, [[0], [0], [2]])
  reports = runs.map(run => run.report())
  text =
    describe(three_sites, Simulation { reports }, ranking.diagnose(three_sites, [1; 3], reports))
  expect text.contains(
    "\n3. f() returns < 0 (line 3, in main)\n   Mostly predicts the failures of suspect 2.\n{warning}\n"
  )
}

test "a suspect lists its three best runners-up, each with its own rise" {
  sites =
    List.filled_by(5, at => Site { kind: :branch, line: at + 1, function: "f", text: "b{at}" })

  // Every branch is taken in the 1,000 failing runs, and in this many of the 9,000 passing ones.
  in_passing = [3000, 1000, 0, 4000, 250]
  reports = List.filled_by(10_000, run => {
    crash: Crash? = if run >= 9000 { Crash { fault: :hang, line: 9 } } else { none }
    Report(crash, List.filled_by(5, site => {
      is_taken = run >= 9000 or run < in_passing[site]
      report.Sighting { site: u32(site), counts: [Int(not is_taken), Int(is_taken), 0] }
    }))
  })

  // From 10%, the plain rises are to 80%, 50% and 25%. The printed ones are a little more cautious.
  expected = """
       Explains 1,000 failures:
           1,000  out of steps at line 9
       Also predicted by:
           +67.9  b4 is true (line 5, in f)
           +38.2  b1 is true (line 2, in f)
           +14.2  b0 is true (line 1, in f)

    1,000 + 0 unexplained = 1,000 failures

    """
  text =
    describe(sites, Simulation { reports }, ranking.diagnose(sites, sites.map(_ => 1), reports))
  expect text.contains("\n1. b2 is true (line 3, in f)\n")
  expect text.last_bytes(expected.size) == expected
}

test wording {
  :confirmed(0, false)                           => "confirmed as follow-up suspect 1"
  :confirmed(1, true)                            => "confirmed as follow-up suspect 2, but only once earlier suspects' runs are set aside"
  :same_bug(2)                                   => "same bug as follow-up suspect 3"
  :not_confirmed(Split { failed: 1, passed: 1 }) => "not confirmed, true in 1 failing and 1 passing runs"
  :not_confirmed(Split { failed: 1000 })         => "not confirmed, true in 1,000 failing and 0 passing runs"
}
