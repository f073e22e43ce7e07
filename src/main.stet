// The command: it reads a program, simulates its runs and prints the suspects.
import cli
import io
import system
import ./assembler
import ./follow_up
import ./plan { RepeatedRun, Request, plan_follow_up }
import ./program { Program, SiteId }
import ./ranking { Diagnosis }
import ./sampler { Period }
import ./simulation { Setup }
import ./source
import ./summary

const sample_program: [u8] = embed "../examples/shop.asm"
const default_budget = 50

type Count = Int where 1 <= it <= 4_294_967_295

// Runs a program many times on an invented machine, and ranks the conditions that best predict each
// of its bugs.
data Options {
  program: cli.File?,          // the program's text. The default is a shop with five bugs
  runs: Count = 20_000,        // how many runs to simulate
  budget: Count?,              // the samples that an average run can afford (50 by default)
  one_in: Period?,             // sample one visit in N at every site, in place of a budget
  max_steps: Count = 100_000,  // a run that needs more instructions than this fails as a hang
  seed: Int = 1,               // chooses the runs' inputs and the countdowns
  follow_up: Count?,           // then make N more runs, sampling every visit to the promising sites
  follow_up_seed: Int?,        // chooses the follow-up's runs, and must differ from --seed
  watch: List<Int>,            // have the follow-up watch this line's branch or kept call too
}
  where budget is none or one_in is none, "--budget and --one-in can't be used together",
    follow_up_seed is none or follow_up is not none, "--follow-up-seed needs --follow-up",
    watch.is_empty() or follow_up is not none, "--watch needs --follow-up"

Options is cli.Cli {
  program as "PROGRAM",
  runs as "-n --runs",
  follow_up_seed as "--follow-up-seed S",
  watch as "--watch LINE"
}

fn load(file: cli.File?) -> Program {
  named = file else return assembler.assemble(sample_program.utf8() else panic("it's ASCII"))
  assembler.assemble(io.read_text(named.path()))
}

fn site_on(program: Program, line: Int) -> SiteId {
  site = program.sites.find_where(site => site.line == line)
    else fail cli.invalid("bugloc", "--watch: line {line} has no branch or kept call")
  u32(site)
}

fn print(text: Str) { io.with_stdout(add => add(text)) }

// Returns the first diagnosis and its summary. The reports aren't kept for a follow-up.
fn first_batch(program: Program, setup: Setup, options: Options) -> (Diagnosis, Text) {
  periods = match options.one_in {
    some(period) => simulation.uniform_periods(program, period)
    none => simulation.tuned_periods(program, setup, u32(options.budget else default_budget))
  }

  simulated = simulation.simulate_runs(program, periods, setup)
  diagnosis = ranking.diagnose(program.sites, periods, simulated.reports)
  text = summary.describe(program.sites, simulated, diagnosis)
  (diagnosis, text)
}

fn locate_bugs(program: Program, options: Options, hunches: [SiteId]) {
  setup = Setup { runs: options.runs, seed: options.seed, max_steps: options.max_steps }
  (first, first_summary) = first_batch(program, setup, options)
  runs = options.follow_up else return print(first_summary)
  request = Request { runs, seed: options.follow_up_seed, hunches }
  planned = plan_follow_up(setup, first, request) catch RepeatedRun(_) {
    fail cli.invalid("bugloc", "--follow-up-seed would repeat runs of --seed {setup.seed}")
  }

  print(first_summary)
  second = planned.map(plan => follow_up.run(program, plan))
  print(summary.describe_follow_up(program.sites, second))
}

fn main() -> u8 {
  options = cli.read<Options>("bugloc") catch e { return cli.report(e) }
  program = load(options.program) catch e {
    return match e {
      source.Mistake(mistake) => io.report(1, "bugloc: {system.unquoted_line("{mistake}")}")
      io.Error(reason) => io.report(2, "bugloc: {reason}")
    }
  }

  hunches = options.watch.map(line => site_on(program, line)) catch e { return cli.report(e) }
  locate_bugs(program, options, hunches) catch e {
    return match e {
      cli.Error(wrong) => cli.report(wrong)
      io.Error(reason) => io.report(3, "bugloc: output was lost: {reason}")
    }
  }

  0
}
