// Puts a simulation and its diagnosis into words.
import ./conditions { Condition }
import ./evidence { Split, certainty }
import ./machine { Crash }
import ./pool { Run }
import ./program { Site }
import ./ranking { Diagnosis, Suspect }
import ./report { Report }
import ./simulation { Simulation }

fn counted(count: Int, noun: Str) -> Text {
  "{count.with_commas()} {noun}{if count == 1 { "" } else { "s" }}"
}

// Shows as many places as it takes for a rare failure not to look like none.
fn percent(part: Int, whole: Int) -> Text {
  value = 100.0 * F64(part) / F64(whole)
  var places = 1
  while 0.0 < value * F64(10).powi(places) < 1.0 { places += 1 }
  value.to_fixed(places)
}

expect [percent(0, 9), percent(1, 3), percent(3, 100_000)] == ["0.0", "33.3", "0.003"]

fn located(sites: [Site], condition: Condition) -> Text {
  site = sites[condition.site]
  "{condition.text} (line {site.line}, in {site.function})"
}

fn ending(crash: Crash) -> Text { "{crash.fault.description} at line {crash.line}" }

fn failure_rate(runs: Split) -> Text {
  share = percent(runs.failed, runs.total())
  "{share}% ({runs.failed.with_commas()} of {counted(runs.total(), "run")})"
}

fn overview(sites: [Site], simulation: Simulation) -> Text {
  runs = simulation.reports.size
  failed = simulation.reports.count(report => report.failed())
  bytes = simulation.reports.sum(report => report.packed_size())
  "{counted(runs, "run")}: {(runs - failed).with_commas()} passed and {failed.with_commas()} failed.\n"
    + "Sampled {simulation.samples.with_commas()} of {counted(simulation.visits, "visit")}"
    + " to {counted(sites.size, "site")}, in {(F64(bytes) / F64(runs)).to_fixed(1)} bytes a run.\n"
}

// Lists how these runs crashed, commonest first. The ranking never looks at that, so it's a second
// opinion on whether a suspect stands for one bug.
fn add_crashes(edit out: Text, reports: [Report], failures: [Run]) {
  var counts = Map<Crash, Int>()
  for run in failures {
    counts.increment(reports[run].crash else panic("it's a failure"))
  }

  for entry in counts.entry_list().sorted_by(entry => (-entry.value, entry.key.line)) {
    out.add("   {entry.value.with_commas().pad_start(9)}  {ending(entry.key)}\n")
  }
}

fn add_suspect(edit out: Text, sites: [Site], reports: [Report], suspect: Suspect) {
  out.add("{located(sites, suspect.condition)}\n")
  out.add("   Raises the chance of failure by {percent(suspect.rise, certainty)} points or more:\n")
  out.add("     from {failure_rate(suspect.evidence.seen)} where it was sampled\n")
  out.add("     to {failure_rate(suspect.evidence.held)} where it was seen true\n")
  out.add("   Explains {counted(suspect.failures.size, "failure")}:\n")
  add_crashes(edit out, reports, suspect.failures)
  if not suspect.runners_up.is_empty() { out.add("   Also predicted by:\n") }
  for other in suspect.runners_up {
    points = "+{percent(other.rise, certainty)}"
    out.add("   {points.pad_start(9)}  {located(sites, other.condition)}\n")
  }
}

pub fn describe(sites: [Site], simulation: Simulation, diagnosis: Diagnosis) -> Text {
  require simulation.reports.size > 0

  reports = simulation.reports
  var out = overview(sites, simulation)
  if diagnosis.suspects.size > 1 {
    out.add("Each suspect is judged on the runs in which none above it was seen true.\n")
  }

  for index, suspect in diagnosis.suspects {
    out.add("\n{index + 1}. ")
    add_suspect(edit out, sites, reports, suspect)
  }

  unexplained = diagnosis.unexplained
  if not unexplained.is_empty() {
    out.add("\nNo suspect was seen true in {counted(unexplained.size, "failure")}:\n")
    add_crashes(edit out, reports, unexplained)
  }

  out.add("\n")
  for suspect in diagnosis.suspects { out.add("{suspect.failures.size.with_commas()} + ") }
  total = reports.count(report => report.failed())
  out.add("{unexplained.size.with_commas()} unexplained = {counted(total, "failure")}\n")
  out
}
