import ./assembler
import ./report

// It goes round a loop 200 times, and fails if any of its inputs there was 0.
const looping = """
  fn main()
  top:
    x = input 500
    x = same(x)
    check x != 0
    i = i + 1
    if i < 200 goto top
    if x < 250 goto end
  end:
  fn same(x)
    return x
  """

fn simulated(period: Period, runs: Size = 300, seed: Int = 1) -> Simulation {
  program = assembler.assemble(looping)
  simulate_runs(program, uniform_periods(program, period), Setup { runs, seed, max_steps: 9999 })
}

test "sampling changes no run, and reports only what happened in that run" {
  full = simulated(1)
  sparse = simulated(each(2, 50, 1_000_000))
  expect sparse.visits == full.visits
  expect sparse.reports.map(report => report.crash) == full.reports.map(report => report.crash)
  for run, report in sparse.reports {
    for sighting in report.sightings() {
      whole = full.reports[run].sighting_at(sighting.site) else panic("it wasn't reached")
      for outcome in 0..3 { expect sighting.counts[outcome] <= whole.counts[outcome] }
    }
  }
}

test "the reports hold every sample, and a period of 1 samples every visit" {
  period: Period = each(1, 7)
  Simulation { reports, samples, visits } = simulated(period)
  expect reports.sum(report => report.sightings().sum(each => each.samples())) == samples
  expect (samples == visits) == (period == 1)
}

test "a seed gives the same runs however many are asked for, and another seed gives others" {
  longest = simulated(9, runs: 600).reports.map(report => report.sightings())
  runs: Size = each(0, 1, 255, 256, 257, 600)
  expect simulated(9, runs).reports.map(report => report.sightings()) == longest[..runs]
  expect simulated(9, runs: 1, seed: 2).reports[0].sightings() != longest[0]
  expect longest[0] != longest[256]
}

test "later runs are those that a longer simulation would have added, at just the sites asked for" {
  whole = simulated(1, runs: 600).reports
  first_run: Size = each(1, 255, 256, 300, 599)
  setup = Setup { runs: 600 - first_run, seed: 1, max_steps: 9999, first_run }
  later = simulate_runs(assembler.assemble(looping), [1, none, 1], setup)
  expect later.visits == simulated(1, runs: 600).visits - simulated(1, runs: first_run).visits
  expect later.reports.map(report => report.crash) == whole[first_run..].map(report => report.crash)
  expect later.reports.map(report => report.sightings())
    == whole[first_run..].map(report => report.sightings().filter(seen => seen.site != 1))
}

// Each run's report spells out 64 random bits of its inputs, so no two runs look alike by chance.
fn spelled_runs(setup: Setup) -> List<List<report.Sighting>> {
  bits = List.filled_by(64, at => "x = input 2\nif x == 0 goto past{at}\npast{at}:\n")
  program = assembler.assemble("fn main()\n{bits.join("")}")
  simulate_runs(program, uniform_periods(program, 1), setup).reports.map(run => run.sightings())
}

// Adding this to a seed skips its first run.
const one_run_on = -1_028_001_813_962_170_200

type Few = Int where 1 <= it <= 8
type Shift = Int where -10 <= it <= 10

test "two setups share a run just when their reports show one, even under different seeds" (
  seed: Int,
  runs: [Few; 2],
  first_run: Few,
  shift: Shift,
  is_nudged: Bool,
) {
  one = Setup { runs: runs[0], seed, max_steps: 999, first_run: first_run - 1 }
  other_seed = seed +% shift *% one_run_on +% Int(is_nudged)
  other = Setup { runs: runs[1], seed: other_seed, max_steps: 999 }
  made = spelled_runs(one)
  expect one.shares_inputs_with(other) == spelled_runs(other).any(run => made.has(run))
  expect one.shares_inputs_with(other)
    == (not is_nudged and -other.runs < shift - one.first_run < one.runs)
}

test "busy sites get long periods, and quiet or unreached ones are always sampled" {
  program = assembler.assemble("""
    fn main()
      if i == 1 goto top
    top:
      i = i + 1
      if i < 100 goto top
      return
      if i < 0 goto top
    """)
  expect tuned_periods(program, Setup { runs: 100, seed: 1, max_steps: 9999 }, 3) == [1, 50, 1]
}

test "the pilot is the first 1,000 runs, however many follow" {
  program = assembler.assemble("fn main()\nn = input 4000\ntop:\ni = i + 1\nif i < n goto top")
  periods = [999, 1000, 5000].map(
    runs => tuned_periods(program, Setup { runs, seed: 1, max_steps: 9999 }, 1)
  )
  expect periods[0] != periods[1] and periods[1] == periods[2]
}

test "a loop that's only busy when a run hangs is still sampled sparsely" {
  program = assembler.assemble("fn main()\nx = input 10\nwait:\nif x == 0 goto wait")
  setup = Setup { runs: 300, seed: 1, max_steps: 9999 }
  samples = simulate_runs(program, tuned_periods(program, setup, 2), setup).samples
  expect 1 * 300 < samples < 3 * 300
}

test "a budget is kept even if there are more sites than samples" {
  expect share_budget(List.filled(100, 1), 4) == List.filled(100, 25)
}

test "the periods keep within the budget, and skip nothing if it covers every visit" (
  counts: List<u16>,
  spare: u16,
) {
  visits = counts.map(count => Int(count))
  budget = Int(spare) + 1
  periods = share_budget(visits, budget)
  var samples = 0.0
  for site, period in periods { samples += F64(visits[site]) / F64(period) }
  expect samples <= F64(budget) + 1e-6
  if visits.sum() <= budget { expect periods.all(period => period == 1) }
}
