// A second batch of runs, which samples every visit to the promising sites and no others.
import ./conditions { Condition }
import ./gains { predicts }
import ./plan { Plan }
import ./pool { left_by }
import ./program { Program, SiteId }
import ./ranking { Diagnosis, adds_up, blamed, candidates_at }
import ./report { Report }
import ./round { deserves_blame }
import ./sampler { Period }
import ./simulation { Simulation }
import ./verdict { Verdict, judge }

// The verdict on one of the first batch's suspects.
pub data Ruling { suspect: Condition, verdict: Verdict }

// `seed` is the one that was chosen for it, if any. `rulings` has one for each of the first
// batch's suspects, in their order.
pub type FollowUp {
  pub readonly seed: Int?,
  pub readonly watched: Set<SiteId>,
  pub readonly simulation: Simulation,
  pub readonly diagnosis: Diagnosis,
  pub readonly rulings: List<Ruling>,
}
  claim adds_up(@diagnosis, @simulation.reports)
  claim every suspect in @diagnosis.suspects { @watched.has(suspect.condition.site) }
  claim every ruling in @rulings {
    ruling.verdict.fits(ruling.suspect, @diagnosis, @simulation.reports)
  }

fn periods_for(watched: Set<SiteId>, site_count: Size) -> List<Period?> {
  claim result.size == site_count
  claim every site, period in result {
    if watched.any(each => each == site) { period == 1 } else { period is none }
  }

  List.filled_by(site_count, site => if watched.has(u32(site)) { some(1) } else { none })
}

// Whether the condition deserves blame in these reports, when just the watched sites are sampled.
spec fn is_blamed_in(
  condition: Condition,
  reports: [Report],
  program: Program,
  plan: Plan,
) -> Bool {
  periods = periods_for(plan.watched, program.sites.size)
  deserves_blame(condition, candidates_at(program.sites, periods).size, periods, reports)
}

pub fn run(program: Program, plan: Plan) -> FollowUp {
  claim identical(result.watched, plan.watched) and result.seed == plan.seed

  // It asks for just the planned runs, and so for none that the first batch made.
  claim before simulation.simulate_runs(_, _, asked) { asked == plan.setup }
  claim before simulation.simulate_runs(_, _, asked) {
    not asked.overlaps_by_number(plan.first_setup)
  }

  // Each first suspect gets one verdict, and none is upheld unless these runs blame it.
  claim result.rulings.map(ruling => ruling.suspect) == plan.suspects
  claim every ruling in result.rulings {
    if ruling.verdict is :confirmed(round, _) | :same_bug(round) {
      round < result.diagnosis.suspects.size
        and is_blamed_in(
          ruling.suspect,
          left_by(blamed(result.diagnosis.suspects)[..round], result.simulation.reports),
          program,
          plan,
        )
    }
  }

  // A confirmation has the warning just when all of these runs together don't blame it.
  claim every ruling in result.rulings {
    if ruling.verdict is :confirmed(_, is_late) {
      is_late == not is_blamed_in(ruling.suspect, result.simulation.reports, program, plan)
    }
  }

  // None is called the same bug as a suspect whose failures it doesn't predict.
  claim every ruling in result.rulings {
    if ruling.verdict is :same_bug(round) {
      predicts(ruling.suspect, result.diagnosis.suspects[round].failures, result.simulation.reports)
    }
  }

  periods = periods_for(plan.watched, program.sites.size)
  simulated = simulation.simulate_runs(program, periods, plan.setup)
  diagnosis = ranking.diagnose(program.sites, periods, simulated.reports)
  rulings = plan.suspects.map(suspect => Ruling {
    suspect,
    verdict: judge(suspect, diagnosis, simulated.reports),
  })

  FollowUp { seed: plan.seed, watched: plan.watched, simulation: simulated, diagnosis, rulings }
}
