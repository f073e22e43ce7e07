// A second batch of runs, which samples every visit to the promising sites and no others.
import ./conditions { Condition }
import ./gains { predicts }
import ./pool { left_by }
import ./program { Program, SiteId }
import ./ranking { Diagnosis, adds_up, blamed, candidates_at }
import ./round { deserves_blame }
import ./runners_up { runners_up }
import ./sampler { Period }
import ./simulation { Setup, Simulation }
import ./verdict { Verdict, judge }

// `seed` is the one that was chosen for it, if any. `verdicts` has one for each of the first
// batch's suspects, in their order.
pub type FollowUp {
  pub readonly seed: Int?,
  pub readonly watched: Set<SiteId>,
  pub readonly simulation: Simulation,
  pub readonly diagnosis: Diagnosis,
  pub readonly verdicts: List<(Condition, Verdict)>,
}
  claim adds_up(@diagnosis, @simulation.reports)
  claim every suspect in @diagnosis.suspects { @watched.has(suspect.condition.site) }
  claim every each in @verdicts { each.1.fits(each.0, @diagnosis, @simulation.reports) }

// Whether it's the site of this round's suspect, or of a runner-up that's printed under it.
spec fn is_named(site: SiteId, first: Diagnosis, round: Size) -> Bool {
  round < first.suspects.size
    and (first.suspects[round].condition.site == site
      or runners_up(first, round).any(other => other.condition.site == site))
}

spec fn is_promising(site: SiteId, first: Diagnosis, hunches: [SiteId]) -> Bool {
  hunches.has(site)
    or (any round in 0..first.suspects.size { is_named(site, first, round) })
    or first.rounds.any(round => round.withheld.any(condition => condition.site == site))
}

fn watched_sites(first: Diagnosis, hunches: [SiteId]) -> Set<SiteId> {
  claim every site: SiteId { result.has(site) == is_promising(site, first, hunches) }

  var watched = Set.of(hunches)
  for round in 0..first.suspects.size {
    invariant every site: SiteId {
      watched.has(site)
        == (hunches.has(site) or any earlier in 0..round { is_named(site, first, earlier) })
    }

    watched.add(first.suspects[round].condition.site)
    watched.extend(runners_up(first, round).map(other => other.condition.site))
  }

  watched.extend(first.rounds.flat_map(round => round.withheld.map(condition => condition.site)))
  watched
}

fn periods_for(watched: Set<SiteId>, site_count: Size) -> List<Period?> {
  claim result.size == site_count
  claim every site, period in result {
    if watched.any(each => each == site) { period == 1 } else { period is none }
  }

  List.filled_by(site_count, site => if watched.has(u32(site)) { some(1) } else { none })
}

fn later_setup(setup: Setup, runs: Size, seed: Int?) -> Setup {
  match seed {
    some(chosen) => Setup { ..setup, runs, seed: chosen, first_run: 0 }
    none => Setup { ..setup, runs, first_run: setup.first_run + setup.runs }
  }
}

// Whether `run` would make one of the first batch's runs again. A suspect could then be confirmed
// by the very luck that got it blamed.
pub fn would_repeat(
  setup: Setup,
  first: Diagnosis,
  hunches: [SiteId],
  runs: Size,
  seed: Int?,
) -> Bool {
  claim every site: SiteId {
    if seed is not none
        and is_promising(site, first, hunches)
        and later_setup(setup, runs, seed).overlaps(setup) {
      result
    }
  }

  seed is not none
    and not watched_sites(first, hunches).is_empty()
    and later_setup(setup, runs, seed).shares_a_run(setup)
}

// Follows up the runs of `setup`, whose diagnosis was `first`, with this many more. They're the
// first runs of `seed` if there is one, and otherwise those that come next. Returns none, and makes
// no runs, if there's no site to watch.
pub fn run(
  program: Program,
  setup: Setup,
  first: Diagnosis,
  hunches: [SiteId],
  runs: Size,
  seed: Int?,
) -> FollowUp? {
  proved require not would_repeat(setup, first, hunches, runs, seed)
  claim every site: SiteId {
    is_promising(site, first, hunches) == (result is some(second) and second.watched.has(site))
  }

  claim if result is some(second) { not second.watched.is_empty() }

  // It asks for just the chosen seed's first runs, or else the runs that come next.
  claim if result is none { simulation.simulate_runs never called }
  claim before simulation.simulate_runs(_, _, asked) {
    asked.first_run == (if seed is none { setup.first_run + setup.runs } else { 0 })
      and asked.runs == runs
      and asked.seed == (seed else setup.seed)
      and asked.max_steps == setup.max_steps
  }

  claim before simulation.simulate_runs(_, _, asked) { not asked.overlaps(setup) }
  claim if result is some(second) { second.seed == seed }

  // Each first suspect gets one verdict, and none is upheld unless these runs blame it.
  claim if result is some(second) {
    second.verdicts.map(each => each.0) == blamed(first.suspects)
  }

  claim if result is some(second) {
    periods = periods_for(second.watched, program.sites.size)
    every each in second.verdicts {
      if each.1 is :confirmed(round, _) | :same_bug(round) {
        round < second.diagnosis.suspects.size
          and deserves_blame(
            each.0,
            candidates_at(program.sites, periods).size,
            periods,
            left_by(blamed(second.diagnosis.suspects)[..round], second.simulation.reports),
          )
      }
    }
  }

  // A confirmation has the warning just when all of these runs together don't blame it.
  claim if result is some(second) {
    periods = periods_for(second.watched, program.sites.size)
    candidates = candidates_at(program.sites, periods).size
    every each in second.verdicts {
      if each.1 is :confirmed(_, is_late) {
        is_late == not deserves_blame(each.0, candidates, periods, second.simulation.reports)
      }
    }
  }

  // None is called the same bug as a suspect whose failures it doesn't predict.
  claim if result is some(second) {
    every each in second.verdicts {
      if each.1 is :same_bug(round) {
        predicts(each.0, second.diagnosis.suspects[round].failures, second.simulation.reports)
      }
    }
  }

  watched = watched_sites(first, hunches)
  if watched.is_empty() { return none }

  periods = periods_for(watched, program.sites.size)
  simulated = simulation.simulate_runs(program, periods, later_setup(setup, runs, seed))
  diagnosis = ranking.diagnose(program.sites, periods, simulated.reports)
  verdicts = first.suspects.map(
    suspect => (suspect.condition, judge(suspect.condition, diagnosis, simulated.reports))
  )

  FollowUp { seed, watched, simulation: simulated, diagnosis, verdicts }
}
