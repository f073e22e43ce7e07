// A slow, plain account of the evidence, which works on every sample and never on a packed report.
import ./conditions { Condition }
import ./evidence { Evidence, Group, Split }
import ./helpers { report_of }
import ./program { Outcome, Outcomes }
import ./report { Report }

// `samples` has the outcomes that were sampled at each site.
pub data Run { failed: Bool, samples: [List<Outcome>; 3] }

pub fn times(count: Size, failed: Bool, samples: [List<Outcome>; 3]) -> List<Run> {
  List.filled(count, Run { failed, samples })
}

fn counts_of(seen: [Outcome]) -> [Size; 3] {
  [seen.count(o => o == 0), seen.count(o => o == 1), seen.count(o => o == 2)]
}

pub fn Run.report(self) -> Report { report_of(@failed, @samples.map(counts_of)) }

pub fn Run.found_true(self, site: Int, outcomes: Outcomes) -> Bool {
  @samples[site].any(outcome => (outcomes >> outcome) & 1 == 1)
}

// Each outcome's share is rounded down by itself.
fn Run.share(self, site: Int, outcomes: Outcomes) -> Int {
  seen = @samples[site]
  [0, 1, 2]
    .filter(outcome => (outcomes >> outcome) & 1 == 1)
    .sum(outcome => seen.count(o => o == outcome) * 1_048_576 / seen.size)
}

fn split(runs: [Run], amount: fn(Run) -> Int) -> Split {
  Split {
    failed: runs.filter(run => run.failed).sum(amount),
    passed: runs.filter(run => not run.failed).sum(amount),
  }
}

pub fn plain_missed(runs: [Run], site: Int) -> Split {
  split(runs, run => Int(run.samples[site].is_empty()))
}

pub fn plain_evidence(runs: [Run], site: Int, outcomes: Outcomes) -> Evidence {
  known = runs.filter(run => not run.samples[site].is_empty())
  Evidence {
    seen: split(known, _ => 1),
    held: split(known, run => Int(run.found_true(site, outcomes))),
    share: split(known, run => run.share(site, outcomes)),
    groups: Set.of(known.map(run => run.samples[site].size)).keys().sorted().map(samples => {
      alike = known.filter(run => run.samples[site].size == samples)
      held = split(alike, run => Int(run.found_true(site, outcomes)))
      Group { samples, seen: split(alike, _ => 1), held }
    }),
  }
}

fn Run.saw(self, condition: Condition) -> Bool { @found_true(condition.site, condition.outcomes) }

// The runs that earlier suspects leave for this round.
fn plain_left(runs: [Run], suspects: [Condition], round: Size) -> List<Run> {
  runs.filter(run => not suspects[..round].any(suspect => run.saw(suspect)))
}

// The condition's gain at each suspect, and then at the unexplained failures. They're fractions
// that all have the same denominator, which is left out.
fn plain_gains(runs: [Run], suspects: [Condition], condition: Condition) -> List<Int> {
  sampled = runs.filter(run => not run.samples[condition.site].is_empty())
  held = sampled.filter(run => run.saw(condition))
  List.filled_by(suspects.size + 1, at => {
    max(0, went_to(held, suspects, at) * sampled.size - went_to(sampled, suspects, at) * held.size)
  })
}

fn went_to(runs: [Run], suspects: [Condition], at: Int) -> Int {
  runs.count(
    run => run.failed and (suspects.find_where(each => run.saw(each)) else suspects.size) == at
  )
}

// The suspect that the condition goes with, and its rise in that round. `blame` scores it on some
// runs.
pub fn plain_going_with(
  runs: [Run],
  suspects: [Condition],
  condition: Condition,
  blame: fn([Run]) -> Int?,
) -> (Int, Int)? {
  gains = plain_gains(runs, suspects, condition)
  round = try gains[..suspects.size].find_where(gain => gain > gains.sum() - gain)
  (round, try blame(plain_left(runs, suspects, round)))
}
