// A second batch of runs, which samples every visit to the promising sites and no others.
import ./conditions { Condition }
import ./program { Program, SiteId }
import ./ranking { Diagnosis }
import ./sampler { Period }
import ./simulation { Setup, Simulation }
import ./verdict { Verdict, judge }

// `verdicts` has one for each of the first batch's suspects, in their order.
pub data FollowUp {
  watched: Set<SiteId>,
  simulation: Simulation,
  diagnosis: Diagnosis,
  verdicts: List<(Condition, Verdict)>,
}

fn watched_sites(first: Diagnosis, hunches: [SiteId]) -> Set<SiteId> {
  var watched = Set.of(hunches)
  for suspect in first.suspects {
    watched.add(suspect.condition.site)
    for other in suspect.runners_up { watched.add(other.condition.site) }
  }

  for round in first.rounds {
    for condition in round.withheld { watched.add(condition.site) }
  }

  watched
}

fn periods_for(watched: Set<SiteId>, site_count: Size) -> List<Period?> {
  List.filled_by(site_count, site => if watched.has(u32(site)) { some(1) } else { none })
}

// Makes this many more runs after those of `setup`, whose diagnosis was `first`. Returns none, and
// makes no runs, if there's no site to watch.
pub fn run(
  program: Program,
  setup: Setup,
  first: Diagnosis,
  hunches: [SiteId],
  runs: Size,
) -> FollowUp? {
  watched = watched_sites(first, hunches)
  if watched.is_empty() { return none }

  periods = periods_for(watched, program.sites.size)
  later = Setup { ..setup, runs, first_run: setup.first_run + setup.runs }
  simulated = simulation.simulate_runs(program, periods, later)
  diagnosis = ranking.diagnose(program.sites, periods, simulated.reports)
  verdicts = first.suspects.map(
    suspect => (suspect.condition, judge(suspect.condition, diagnosis, simulated.reports))
  )

  FollowUp { watched, simulation: simulated, diagnosis, verdicts }
}
