// Turns the request for a follow-up into a plan: the sites to watch, and the runs to make.
import ./conditions { Condition }
import ./program { SiteId }
import ./ranking { Diagnosis, blamed }
import ./runners_up { runners_up }
import ./simulation { Setup }

// What the user asked for. `hunches` has the sites to watch whatever the first batch found.
pub data Request { runs: Size, seed: Int?, hunches: List<SiteId> }

pub type Plan {
  pub readonly seed: Int?,  // the one that was asked for, if any
  pub readonly watched: Set<SiteId>,
  pub readonly setup: Setup,
  pub readonly first_setup: ProofOnly<Setup>,
  pub readonly suspects: List<Condition>,  // the first batch's, which are to get verdicts
}
  claim not @watched.is_empty()
  claim not @setup.overlaps_by_number(@first_setup)

// The request's seed would make one of the first batch's runs again. A suspect could then be
// confirmed by the very luck that got it blamed.
pub data RepeatedRun {}

// Whether it's the site of this round's suspect, or of a runner-up that's printed under it.
spec fn is_named(site: SiteId, first: Diagnosis, round: Size) -> Bool {
  round < first.suspects.size
    and (first.suspects[round].condition.site == site
      or runners_up(first, round).any(other => other.condition.site == site))
}

spec fn is_promising(site: SiteId, first: Diagnosis, hunches: [SiteId]) -> Bool {
  hunches.has(site)
    or (any round in 0..first.suspects.size { is_named(site, first, round) })
    or first.rounds.any(round => round.withheld.any(condition => condition.site == site))
}

fn watched_sites(first: Diagnosis, hunches: [SiteId]) -> Set<SiteId> {
  claim every site: SiteId { result.has(site) == is_promising(site, first, hunches) }

  var watched = Set.of(hunches)
  for round in 0..first.suspects.size {
    invariant every site: SiteId {
      watched.has(site)
        == (hunches.has(site) or any earlier in 0..round { is_named(site, first, earlier) })
    }

    watched.add(first.suspects[round].condition.site)
    watched.extend(runners_up(first, round).map(other => other.condition.site))
  }

  watched.extend(first.rounds.flat_map(round => round.withheld.map(condition => condition.site)))
  watched
}

fn later_setup(first_setup: Setup, request: Request) -> Setup {
  runs = request.runs
  match request.seed {
    some(seed) => Setup { ..first_setup, runs, seed, first_run: 0 }
    none => Setup { ..first_setup, runs, first_run: first_setup.first_run + first_setup.runs }
  }
}

// Returns none if there's no site to watch. No runs are made then, so no seed is refused.
pub fn plan_follow_up(first_setup: Setup, first: Diagnosis, request: Request) -> Plan? {
  claim if fails { request.seed is not none }
  claim if succeeds {
    every site: SiteId {
      is_promising(site, first, request.hunches)
        == (result is some(plan) and plan.watched.has(site))
    }
  }

  // It has just the chosen seed's first runs, or else the runs that come next.
  claim if succeeds and result is some(plan) {
    plan.setup.first_run
        == (if request.seed is none { first_setup.first_run + first_setup.runs } else { 0 })
      and plan.setup.runs == request.runs
      and plan.setup.seed == (request.seed else first_setup.seed)
      and plan.setup.max_steps == first_setup.max_steps
  }

  claim if succeeds and result is some(plan) {
    plan.seed == request.seed
      and plan.first_setup == first_setup
      and plan.suspects == blamed(first.suspects)
  }

  watched = watched_sites(first, request.hunches)
  if watched.is_empty() { return none }

  setup = later_setup(first_setup, request)
  if request.seed is not none and setup.shares_inputs_with(first_setup) { fail RepeatedRun {} }

  suspects = first.suspects.map(suspect => suspect.condition)
  Plan { seed: request.seed, watched, setup, first_setup: proof_only(first_setup), suspects }
}
