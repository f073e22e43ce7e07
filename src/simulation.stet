// Runs a program many times, on all cores, and collects the reports.
import parallel
import random
import ./machine { Machine }
import ./program { Program }
import ./report { Report }
import ./sampler { Period, Sampler }

// Runs are done in batches of a fixed size, so that the answer doesn't depend on the core count.
const batch_runs = 256

// The number of runs that are watched in full to choose the periods.
const pilot_runs = 1000

// A tuned site takes at most about this many samples in an average run that reaches it.
const samples_per_site = 2

pub data Setup { runs: Size, seed: Int, max_steps: Size }

// `visits` is how many samples there would be if nothing were skipped.
pub data Simulation { reports: List<Report> = [], samples: Int = 0, visits: Int = 0 }

// Inputs and countdowns come from different streams, so a run does the same however it's sampled.
fn simulate_batch(program: Program, periods: [Period], setup: Setup, batch: Int) -> Simulation {
  var machine = Machine.new(), sampler = Sampler(periods, random.stream(setup.seed, 2 * batch + 1))
  var reports = List<Report>(), visits = 0
  first = batch * batch_runs
  for run in first..min(first + batch_runs, setup.runs) {
    inputs = random.stream(setup.seed, 2 * run)
    crash = machine.run(program, setup.max_steps, inputs, (site, outcome) => {
      visits += 1
      sampler.visit(site, outcome)
    })

    reports.push(sampler.finish_run(crash))
  }

  Simulation { reports, samples: sampler.samples, visits }
}

// `periods` has one for each of the program's sites.
pub fn simulate_runs(program: Program, periods: [Period], setup: Setup) -> Simulation {
  require periods.size == program.sites.size

  batches = parallel.filled_by(
    setup.runs.ceil_div(batch_runs),
    batch => simulate_batch(program, periods, setup, batch),
  )

  var all = Simulation {}
  all.reports.reserve(setup.runs)
  for batch in take batches {
    all.samples += batch.samples
    all.visits += batch.visits
    all.reports.append(take batch.reports)
  }

  all
}

pub fn uniform_periods(program: Program, period: Period) -> List<Period> {
  List.filled(program.sites.size, period)
}

// Gives busy sites long periods and quiet sites short ones. Nearly all the cost of sampling is in
// hot loops, while one period for all would almost never see a branch that a run takes only once.
pub fn tuned_periods(program: Program, setup: Setup) -> List<Period> {
  pilot = Setup { ..setup, runs: min(setup.runs, pilot_runs) }
  var visits = List.filled(program.sites.size, 0), runs = List.filled(program.sites.size, 0)
  for report in simulate_runs(program, uniform_periods(program, 1), pilot).reports {
    for sighting in report.sightings() {
      visits[sighting.site] += sighting.samples()
      runs[sighting.site] += 1
    }
  }

  List.filled_by(program.sites.size, site => {
    if runs[site] == 0 { 1 } else { visits[site].ceil_div(runs[site] * samples_per_site) }
  })
}
