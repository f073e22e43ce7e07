import ./assembler
import ./evidence { Evidence, Split }
import ./report { Report }
import ./round { Round }
import ./suspect { Suspect }

fn at(site: SiteId) -> Condition { Condition { site, outcomes: 0b010, text: "a is true" } }

test "suspects, runners-up, any round's withheld conditions and hunches are watched, and no more" {
  suspect = Suspect {
    condition: at(0),
    evidence: Evidence { seen: Split {}, held: Split {}, share: Split {}, groups: [] },
    rise: 1,
    failures: [],
  }

  rounds = [
    Round { deserving: Map.of_pairs([(at(0), 1), (at(1), 1), (at(9), 1)]), withheld: [at(2)] },
    Round { deserving: Map(), withheld: [at(3)] },
  ]

  leanings: Map<Condition, Size> = Map.of_pairs([(at(0), 0), (at(1), 0), (at(8), 0)])
  first = Diagnosis { suspects: [suspect], unexplained: [], rounds, leanings }
  expect watched_sites(first, [4, 0, 4]) == Set.of([0, 1, 2, 3, 4])
}

// Each of two inputs fails one run in 8, and the loop between them is innocent.
const two_bugs = """
  fn main()
    a = input 8
    if a != 0 goto top
  top:
    i = i + 1
    if i < 20 goto top
    b = eighth()
    x = a * b
    check x != 0
  fn eighth()
    b = input 8
    return b
  """

// Compares a follow-up with `whole`, the same runs with every visit to every site sampled.
fn expect_runs(second: FollowUp, first: Diagnosis, whole: [Report]) {
  expect second.simulation.reports.map(report => (report.crash, report.sightings())) == whole.map(
    report => (report.crash, report.sightings().filter(seen => second.watched.has(seen.site)))
  )

  var left = List.filled_by(whole.size, at => at).filter(at => whole[at].failed())
  for suspect in second.diagnosis.suspects {
    expect second.watched.has(suspect.condition.site)
    expect suspect.failures == left.filter(at => suspect.condition.in_run(whole[at]) == :seen_true)
    left.retain(at => not suspect.failures.has(at))
  }

  expect second.diagnosis.unexplained == left
  expect second.verdicts.map(each => each.0) == first.suspects.map(suspect => suspect.condition)
}

type Runs = Int where 1 <= it <= 600
type Sparseness = Int where 1 <= it <= 8

test "each failure of a follow-up's runs goes to the first suspect that was really true in it" (
  first_runs: Runs,
  runs: Runs,
  period: Sparseness,
  seed: Int,
  chosen_seed: Int,
  has_hunch: Bool,
) {
  program = assembler.assemble(two_bugs)
  setup = Setup { runs: first_runs, seed, max_steps: 999 }
  periods = simulation.uniform_periods(program, period)
  sparse = simulation.simulate_runs(program, periods, setup).reports
  first = ranking.diagnose(program.sites, periods, sparse)
  hunches: List<SiteId> = if has_hunch { [2] } else { [] }
  next = run(program, setup, first, hunches, runs, none) else {
    expect first.suspects.is_empty() and not has_hunch
    expect not would_repeat(setup, first, hunches, runs, seed)
    expect run(program, setup, first, hunches, runs, chosen_seed) is none
    return
  }

  everywhere = simulation.uniform_periods(program, 1)
  longer = Setup { ..setup, runs: first_runs + runs }
  expect_runs(
    next,
    first,
    simulation.simulate_runs(program, everywhere, longer).reports[first_runs..],
  )

  expect would_repeat(setup, first, hunches, runs, chosen_seed) == (chosen_seed == seed)
  if chosen_seed == seed { return }
  seeded = run(program, setup, first, hunches, runs, chosen_seed) else panic("a site is watched")
  expect seeded.watched == next.watched
  alone = Setup { runs, seed: chosen_seed, max_steps: 999 }
  expect_runs(seeded, first, simulation.simulate_runs(program, everywhere, alone).reports)
}
