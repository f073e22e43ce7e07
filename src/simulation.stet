// Runs a program many times, on all cores, and collects the reports.
import parallel
import random
import ./machine { Machine }
import ./program { Program }
import ./report { Report }
import ./sampler { Period, Sampler }

// Runs are done in chunks of a fixed size, so that the answer doesn't depend on the core count.
const chunk_runs = 256

// The number of runs that are watched in full to choose the periods.
const pilot_runs = 1000

// A run's inputs depend on its number, and `first_run` is the number of the first one to be made.
pub data Setup { runs: Size, seed: Int, max_steps: Size, first_run: Size = 0 }

// `visits` is how many samples there would be if nothing were skipped.
pub data Simulation { reports: List<Report> = [], samples: Int = 0, visits: Int = 0 }

inline fn Setup.inputs(self, run: Int) -> random.Rng {
  random.stream(@seed, 2 * (@first_run + run))
}

// A generator's first number is enough to tell it from the others.
fn Setup.fingerprint(self, run: Int) -> u64 {
  var inputs = @inputs(run)
  inputs.next()
}

fn Setup.has_run_with(self, fingerprint: u64) -> Bool {
  claim result == any run in 0..@runs { @fingerprint(run) == fingerprint }

  for run in 0..@runs {
    if @fingerprint(run) == fingerprint { return true }
  }

  false
}

// Whether both have the same seed, and some run's number is in both.
pub spec fn Setup.overlaps_by_number(self, other: Setup) -> Bool {
  @seed == other.seed
    and max(@first_run, other.first_run) < min(@first_run + @runs, other.first_run + other.runs)
}

// Whether a run of each gets the same inputs. Comparing seeds isn't enough, since a seed only says
// where its runs begin on a cycle that other seeds share. Two stretches of that meet if one has the
// other's first run.
pub fn Setup.shares_inputs_with(self, other: Setup) -> Bool {
  require @runs > 0, other.runs > 0
  claim if @overlaps_by_number(other) { result }

  spec gap = @first_run - other.first_run
  prove if @overlaps_by_number(other) and gap >= 0 { other.fingerprint(gap) == @fingerprint(0) }
  prove if @overlaps_by_number(other) and gap < 0 { @fingerprint(-gap) == other.fingerprint(0) }
  other.has_run_with(@fingerprint(0)) or @has_run_with(other.fingerprint(0))
}

// Inputs and countdowns come from different streams, so a run does the same however it's sampled.
fn simulate_chunk(program: Program, periods: [Period?], setup: Setup, chunk: Int) -> Simulation {
  var machine = Machine.new(), sampler = Sampler(periods, random.stream(setup.seed, 2 * chunk + 1))
  var reports = List<Report>(), visits = 0
  first = chunk * chunk_runs
  for run in first..min(first + chunk_runs, setup.runs) {
    crash = machine.run(program, setup.max_steps, setup.inputs(run), (site, outcome) => {
      visits += 1
      sampler.visit(site, outcome)
    })

    reports.push(sampler.finish_run(crash))
  }

  Simulation { reports, samples: sampler.samples, visits }
}

// `periods` has one for each of the program's sites, or none for a site that isn't to be sampled.
pub fn simulate_runs(program: Program, periods: [Period?], setup: Setup) -> Simulation {
  require periods.size == program.sites.size

  chunks = parallel.filled_by(
    setup.runs.ceil_div(chunk_runs),
    chunk => simulate_chunk(program, periods, setup, chunk),
  )

  var all = Simulation {}
  all.reports.reserve(setup.runs)
  for chunk in take chunks {
    all.samples += chunk.samples
    all.visits += chunk.visits
    all.reports.append(take chunk.reports)
  }

  all
}

pub fn uniform_periods(program: Program, period: Period) -> List<Period?> {
  claim result.all(each => each == period)

  List.filled(program.sites.size, period)
}

// Gives busy sites long periods and quiet sites short ones, so that an average run takes at most
// about `budget` samples. Nearly all visits are in hot loops, and one period for all would almost
// never see a branch that a run takes only once.
pub fn tuned_periods(program: Program, setup: Setup, budget: u32) -> List<Period?> {
  require setup.runs > 0, budget > 0
  claim result.all(period => period is not none)

  pilot = Setup { ..setup, runs: min(setup.runs, pilot_runs) }
  var visits = List.filled(program.sites.size, 0)
  for report in simulate_runs(program, uniform_periods(program, 1), pilot).reports {
    for sighting in report.sightings() { visits[sighting.site] += sighting.samples() }
  }

  share_budget(visits, pilot.runs * Int(budget)).map(period => some(period))
}

// Each site gets an equal share of the samples, and what a quiet site can't use goes to the others.
fn share_budget(visits: [Int], budget: Int) -> List<Period> {
  require budget > 0

  var left = budget, sharers = visits.size
  for count in visits.sorted() {
    if i128(count) * sharers >= left { break }
    left -= count
    sharers -= 1
  }

  visits.map(count => max(1, Int((i128(count) * sharers + left - 1) / left)))
}
