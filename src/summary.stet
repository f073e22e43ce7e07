// Puts a simulation and its diagnosis into words.
import ./conditions { Condition }
import ./evidence { Split }
import ./follow_up { FollowUp, Ruling }
import ./machine { Crash }
import ./pool { RunIndex }
import ./program { Site }
import ./ranking { Diagnosis, adds_up }
import ./report { Report }
import ./runners_up { runners_up }
import ./scoring { certainty }
import ./simulation { Simulation }
import ./verdict { Verdict }

const late_warning = "only once earlier suspects' runs are set aside"

// A number and its noun, as in "1 run" or "1,200 runs".
spec fn spelled(count: Int, noun: [u8]) -> List<u8> {
  decimal_with_commas(count) + " ".bytes + noun + if count == 1 { [] } else { "s".bytes }
}

fn counted(count: Int, noun: Str) -> Text {
  claim result.bytes == spelled(count, noun.bytes)

  "{count.with_commas()} {noun}{if count == 1 { "" } else { "s" }}"
}

// Shows as many places as it takes for a rare failure not to look like none.
fn percent(part: Int, whole: Int) -> Text {
  value = 100.0 * F64(part) / F64(whole)
  var places = 1
  while 0.0 < value * F64(10).powi(places) < 1.0 { places += 1 }
  value.to_fixed(places)
}

expect [percent(0, 9), percent(1, 3), percent(3, 100_000)] == ["0.0", "33.3", "0.003"]

fn located(sites: [Site], condition: Condition) -> Text {
  site = sites[condition.site]
  "{condition.text} (line {site.line}, in {site.function})"
}

fn ending(crash: Crash) -> Text { "{crash.fault.description} at line {crash.line}" }

fn failure_rate(runs: Split) -> Text {
  share = percent(runs.failed, runs.total())
  "{share}% ({runs.failed.with_commas()} of {counted(runs.total(), "run")})"
}

spec fn first_line(reports: [Report]) -> List<u8> {
  passed = reports.count(report => report.crash is none)
  failed = reports.count(report => report.crash is not none)
  spelled(passed + failed, "run".bytes)
    + ": ".bytes
    + decimal_with_commas(passed)
    + " passed and ".bytes
    + decimal_with_commas(failed)
    + " failed.\n".bytes
}

fn overview(sites: [Site], simulation: Simulation) -> Text {
  claim result.bytes.starts_with(first_line(simulation.reports))

  runs = simulation.reports.size
  failed = simulation.reports.count(report => report.failed())
  bytes = simulation.reports.sum(report => report.packed_size())
  "{counted(runs, "run")}: {(runs - failed).with_commas()} passed and {failed.with_commas()} failed.\n"
    + "Sampled {simulation.samples.with_commas()} of {counted(simulation.visits, "visit")}"
    + " to {counted(sites.size, "site")}, in {(F64(bytes) / F64(runs)).to_fixed(1)} bytes a run.\n"
}

// Counts these runs by how they crashed, commonest first.
fn count_crashes(reports: [Report], failures: [RunIndex]) -> List<MapEntry<Crash, Int>> {
  claim result.sum(entry => entry.value) == failures.size
  claim every entry in result {
    entry.value == failures.count(run => reports.get(run)?.crash == entry.key) > 0
  }

  claim every i in 0..result.size {
    every j in i + 1..result.size { result[i].key != result[j].key }
  }

  var counts = Map<Crash, Int>()
  for at, run in failures {
    invariant counts.values().sum() == at
    invariant every crash: Crash {
      (counts.get(crash) else 0) == failures[..at].count(each => reports.get(each)?.crash == crash)
    }

    invariant every _, count in counts { count > 0 }

    counts.increment(reports[run].crash else panic("it's a failure"))
  }

  counts.entry_list().sorted_by(entry => (-entry.value, entry.key.line))
}

// Lists how these runs crashed. The ranking never looks at that, so it's a second opinion on
// whether a suspect stands for one bug.
fn add_crashes(edit out: Text, reports: [Report], failures: [RunIndex]) {
  claim out.bytes
    == old out.bytes + count_crashes(reports, failures).flat_map(entry => {
      "   {entry.value.with_commas().pad_start(9)}  {ending(entry.key)}\n".bytes
    })

  for entry in count_crashes(reports, failures) {
    out.add("   {entry.value.with_commas().pad_start(9)}  {ending(entry.key)}\n")
  }
}

fn add_suspect(
  edit out: Text,
  sites: [Site],
  reports: [Report],
  diagnosis: Diagnosis,
  round: Size,
) {
  suspect = diagnosis.suspects[round]
  out.add("\n{round + 1}. {located(sites, suspect.condition)}\n")
  if diagnosis.goes_with(suspect.condition) is some(earlier) and earlier < round {
    out.add("   Mostly predicts the failures of suspect {earlier + 1}.\n")
  }

  if diagnosis.is_late(suspect.condition) { out.add("   Stands out {late_warning}.\n") }
  out.add("   Raises the chance of failure by {percent(suspect.rise, certainty)} points or more:\n")
  out.add("     from {failure_rate(suspect.evidence.seen)} where it was sampled\n")
  out.add("     to {failure_rate(suspect.evidence.held)} where it was seen true\n")
  out.add("   Explains {counted(suspect.failures.size, "failure")}:\n")
  add_crashes(edit out, reports, suspect.failures)
  others = runners_up(diagnosis, round)
  if not others.is_empty() { out.add("   Also predicted by:\n") }
  for other in others {
    points = "+{percent(other.rise, certainty)}"
    out.add("   {points.pad_start(9)}  {located(sites, other.condition)}\n")
  }
}

// The total here is the sum of the numbers before it, where the code counts the failing reports.
spec fn last_line(diagnosis: Diagnosis) -> List<u8> {
  total = diagnosis.suspects.sum(suspect => suspect.failures.size) + diagnosis.unexplained.size
  "\n".bytes
    + diagnosis.suspects.flat_map(
      suspect => decimal_with_commas(suspect.failures.size) + " + ".bytes
    )
    + decimal_with_commas(diagnosis.unexplained.size)
    + " unexplained = ".bytes
    + spelled(total, "failure".bytes)
    + "\n".bytes
}

fn totals(reports: [Report], diagnosis: Diagnosis) -> Text {
  proved require adds_up(diagnosis, reports)
  claim result.bytes == last_line(diagnosis)

  var out = "\n"
  for suspect in diagnosis.suspects { out.add("{suspect.failures.size.with_commas()} + ") }
  total = reports.count(report => report.failed())
  out.add("{diagnosis.unexplained.size.with_commas()} unexplained = {counted(total, "failure")}\n")
  out
}

pub fn describe(sites: [Site], simulation: Simulation, diagnosis: Diagnosis) -> Text {
  require simulation.reports.size > 0
  proved require adds_up(diagnosis, simulation.reports)
  claim result.bytes.starts_with(first_line(simulation.reports))
  claim result.bytes.ends_with(last_line(diagnosis))

  reports = simulation.reports
  var out = ""
  if diagnosis.suspects.size > 1 {
    out.add("Each suspect is judged on the runs in which none above it was seen true.\n")
  }

  for round in 0..diagnosis.suspects.size {
    add_suspect(edit out, sites, reports, diagnosis, round)
  }

  unexplained = diagnosis.unexplained
  if not unexplained.is_empty() {
    out.add("\nNo suspect was seen true in {counted(unexplained.size, "failure")}:\n")
    add_crashes(edit out, reports, unexplained)
  }

  overview(sites, simulation) + out + totals(reports, diagnosis)
}

fn wording(verdict: Verdict) -> Text {
  match verdict {
    :confirmed(round, is_late) => "confirmed as follow-up suspect {round + 1}"
      + if is_late { ", but {late_warning}" } else { "" }
    :same_bug(round) => "same bug as follow-up suspect {round + 1}"
    :not_confirmed(held) => "not confirmed, true in {held.failed.with_commas()} failing"
      + " and {held.passed.with_commas()} passing runs"
  }
}

fn verdict_lines(sites: [Site], rulings: [Ruling]) -> Text {
  if rulings.is_empty() { return "" }
  var out = "\nVerdicts on the first suspects:\n"
  for index, ruling in rulings {
    out.add("{index + 1}. {located(sites, ruling.suspect)}: {wording(ruling.verdict)}\n")
  }

  out
}

pub fn describe_follow_up(sites: [Site], follow_up: FollowUp?) -> Text {
  second = follow_up else return "\nNothing to follow up.\n"
  lines = second.watched.map(site => sites[site].line).sorted()
  noun = if lines.size == 1 { "line" } else { "lines" }
  with_seed = if second.seed is some(seed) { ", with seed {seed}" } else { "" }
  "\nFollow-up on {noun} {lines.map(line => "{line}").join(", ")}{with_seed}:\n"
    + describe(sites, second.simulation, second.diagnosis)
    + verdict_lines(sites, second.rulings)
}
