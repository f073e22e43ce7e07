import ./assembler
import ./plan { RepeatedRun, Request, plan_follow_up }
import ./simulation { Setup }

// Each of two inputs fails one run in 8, and the loop between them is innocent.
const two_bugs = """
  fn main()
    a = input 8
    if a != 0 goto top
  top:
    i = i + 1
    if i < 20 goto top
    b = eighth()
    x = a * b
    check x != 0
  fn eighth()
    b = input 8
    return b
  """

// Compares a follow-up with `whole`, the same runs with every visit to every site sampled.
fn expect_runs(second: FollowUp, first: Diagnosis, whole: [Report]) {
  expect second.simulation.reports.map(report => (report.crash, report.sightings())) == whole.map(
    report => (report.crash, report.sightings().filter(seen => second.watched.has(seen.site)))
  )

  var left = List.filled_by(whole.size, at => at).filter(at => whole[at].failed())
  for suspect in second.diagnosis.suspects {
    expect second.watched.has(suspect.condition.site)
    expect suspect.failures == left.filter(at => suspect.condition.in_run(whole[at]) == :seen_true)
    left.retain(at => not suspect.failures.has(at))
  }

  expect second.diagnosis.unexplained == left
  expect second.rulings.map(ruling => ruling.suspect)
    == first.suspects.map(suspect => suspect.condition)
}

type Runs = Int where 1 <= it <= 600
type Sparseness = Int where 1 <= it <= 8

test "each failure of a follow-up's runs goes to the first suspect that was really true in it" (
  first_runs: Runs,
  runs: Runs,
  period: Sparseness,
  seed: Int,
  chosen_seed: Int,
  has_hunch: Bool,
) {
  program = assembler.assemble(two_bugs)
  setup = Setup { runs: first_runs, seed, max_steps: 999 }
  periods = simulation.uniform_periods(program, period)
  sparse = simulation.simulate_runs(program, periods, setup).reports
  first = ranking.diagnose(program.sites, periods, sparse)
  hunches: List<SiteId> = if has_hunch { [2] } else { [] }
  request = Request { runs, seed: none, hunches }
  with_seed = Request { ..request, seed: chosen_seed }
  planned = plan_follow_up(setup, first, request) else {
    expect first.suspects.is_empty() and not has_hunch
    expect plan_follow_up(setup, first, Request { ..request, seed }) is none
    expect plan_follow_up(setup, first, with_seed) is none
    return
  }

  next = run(program, planned)
  everywhere = simulation.uniform_periods(program, 1)
  longer = Setup { ..setup, runs: first_runs + runs }
  expect_runs(
    next,
    first,
    simulation.simulate_runs(program, everywhere, longer).reports[first_runs..],
  )

  if chosen_seed == seed {
    expect plan_follow_up(setup, first, with_seed) fails RepeatedRun {}
    return
  }

  seeded = run(program, plan_follow_up(setup, first, with_seed) else panic("a site is watched"))
  expect seeded.watched == next.watched
  alone = Setup { runs, seed: chosen_seed, max_steps: 999 }
  expect_runs(seeded, first, simulation.simulate_runs(program, everywhere, alone).reports)
}
