// The runs that no suspect has taken yet, and their tally.
import parallel
import ./conditions { Condition }
import ./counting { Figure, is_evidence_of }
import ./evidence { Evidence, Split }
import ./report { Report }
import ./tally { Tally }

// A position in the list of reports.
pub type RunIndex = Size

pub spec fn is_failure(reports: [Report], run: Int) -> Bool {
  0 <= run < reports.size and reports[run].crash is not none
}

pub spec fn sampled_site(reports: [Report], run: Int, condition: Condition) -> Bool {
  0 <= run < reports.size and condition.is_sampled(reports[run])
}

pub spec fn saw_true(reports: [Report], run: Int, condition: Condition) -> Bool {
  0 <= run < reports.size and condition.is_seen_true(reports[run])
}

pub spec fn saw_none(report: Report, blamed: [Condition]) -> Bool {
  every condition in blamed { not condition.is_seen_true(report) }
}

// The reports of the runs in which none of these conditions was seen true.
pub spec fn left_by(blamed: [Condition], reports: [Report]) -> List<Report> {
  reports.filter(report => saw_none(report, blamed))
}

spec fn is_left(reports: [Report], run: Int, blamed: [Condition], failed: Bool) -> Bool {
  opaque
  0 <= run < reports.size and is_failure(reports, run) == failed and saw_none(reports[run], blamed)
}

// The positions of the failing ones, or of the passing ones.
pub spec fn runs_left_by(blamed: [Condition], reports: [Report], failed: Bool) -> List<Int> {
  range_list(0, reports.size).filter(run => is_left(reports, run, blamed, failed))
}

// The failing runs that saw the condition true, and none of the earlier ones.
pub spec fn explained_by(
  condition: Condition,
  earlier: [Condition],
  reports: [Report],
) -> List<Int> {
  opaque
  runs_left_by(earlier, reports, true).filter(run => saw_true(reports, run, condition))
}

// `blamed` has the conditions whose runs have been set aside.
pub type Pool {
  pub readonly reports: [Report],
  pub readonly blamed: ProofOnly<List<Condition>>,
  pub readonly failing: List<RunIndex>,
  passing: List<RunIndex>,
  tally: Tally,
}
  claim @failing == runs_left_by(@blamed, @reports, true)
  claim @passing == runs_left_by(@blamed, @reports, false)
  claim @tally.is_of(left_by(@blamed, @reports))

pub fn Pool.new(site_count: Size, reports: [Report]) -> Pool {
  claim result.reports == reports and result.blamed == []
  claim result.failing.size == reports.count(report => report.crash is not none)

  var failing = List<RunIndex>(), passing = List<RunIndex>()
  for run, report in reports {
    invariant failing == range_list(0, run).filter(other => is_failure(reports, other))
    invariant passing == range_list(0, run).filter(other => not is_failure(reports, other))

    if report.failed() { failing.push(run) } else { passing.push(run) }
  }

  prove left_by([], reports) == reports
  Pool { reports, blamed: proof_only([]), failing, passing, tally: Tally.of(site_count, reports) }
}

pub spec fn Pool.left(self) -> List<Report> { left_by(@blamed, @reports) }

pub fn Pool.evidence(self, condition: Condition) -> Evidence {
  claim is_evidence_of(result, @left(), condition)

  @tally.evidence(condition)
}

// Returns how many of the runs that are left failed, and how many passed.
pub fn Pool.runs(self) -> Split {
  claim result.failed == @left().count(report => report.crash is not none)
  claim result.passed == @left().count(report => report.crash is none)

  Split { failed: @failing.size, passed: @passing.size }
}

// Takes out the runs in which the condition was seen true, and returns those that failed.
//
// The passing runs go too. If they stayed, the condition's opposite would be true in every failure
// that's left but in only some passes, and would be blamed for the next bug.
pub fn Pool.set_aside(edit self, condition: Condition) -> List<RunIndex> {
  claim @reports == old @reports and @blamed == old @blamed + [condition]
  claim result == (old @failing).filter(run => saw_true(@reports, run, condition))
  claim result == explained_by(condition, old @blamed, @reports)
  claim is_permutation(result + @failing, old @failing)

  failures = take_runs(edit @failing, edit @tally, @reports, condition)
  _ = take_runs(edit @passing, edit @tally, @reports, condition)
  spec blamed = @blamed + [condition]
  proof one_more_blamed(@blamed, condition, @reports, true)
  proof one_more_blamed(@blamed, condition, @reports, false)
  prove every figure: Figure {
    @tally.value(figure) == figure.over(left_by(blamed, @reports))
  } by {
    left_is_split(figure, @blamed, @reports)
    left_is_split(figure, blamed, @reports)
  }

  @blamed = proof_only(blamed)
  failures
}

spec fn over_runs(figure: Figure, runs: [Int], reports: [Report]) -> Int {
  runs.sum(run => if 0 <= run < reports.size { figure.in_report(reports[run]) } else { 0 })
}

// Removes the runs in which the condition was seen true from the list and the tally, and returns
// them.
fn take_runs(
  edit runs: List<RunIndex>,
  edit tally: Tally,
  reports: [Report],
  condition: Condition,
) -> List<RunIndex> {
  claim result == (old runs).filter(run => saw_true(reports, run, condition))
  claim runs == (old runs).filter(run => not saw_true(reports, run, condition))
  claim is_permutation(result + runs, old runs)
  claim every figure: Figure {
    tally.value(figure) - over_runs(figure, runs, reports)
      == (old tally).value(figure) - over_runs(figure, old runs, reports)
  }

  known = parallel.map(runs, run => condition.in_run(reports[run]))
  var aside = List<RunIndex>(), left = List<RunIndex>()
  for at, run in runs {
    if known[at] == :seen_true { aside.push(run) } else { left.push(run) }
  }

  for at, run in aside {
    invariant every figure: Figure {
      tally.value(figure) == (old tally).value(figure) - over_runs(figure, aside[..at], reports)
    }

    tally.remove(reports[run])
  }

  runs = left
  aside
}

// The runs that are left are the failing ones and the passing ones.
proof fn left_is_split(figure: Figure, blamed: [Condition], reports: [Report]) {
  claim figure.over(left_by(blamed, reports))
    == over_runs(figure, runs_left_by(blamed, reports, true), reports)
      + over_runs(figure, runs_left_by(blamed, reports, false), reports)

  prove every n in 0..reports.size + 1 {
    figure.over(left_by(blamed, reports[..n]))
      == range_list(0, n).sum(run => if 0 <= run < reports.size and saw_none(reports[run], blamed) {
        figure.in_report(reports[run])
      } else {
        0
      })
  }
}

proof fn one_more_blamed(blamed: [Condition], next: Condition, reports: [Report], failed: Bool) {
  claim runs_left_by(blamed + [next], reports, failed)
    == runs_left_by(blamed, reports, failed).filter(run => not saw_true(reports, run, next))

  prove every run in 0..reports.size {
    is_left(reports, run, blamed + [next], failed)
      == (is_left(reports, run, blamed, failed) and not saw_true(reports, run, next))
  }

  prove every n in 0..reports.size + 1 {
    range_list(0, n).filter(run => is_left(reports, run, blamed + [next], failed))
      == range_list(0, n)
        .filter(run => is_left(reports, run, blamed, failed))
        .filter(run => not saw_true(reports, run, next))
  }
}

pub proof fn explained_are_counted(condition: Condition, earlier: [Condition], reports: [Report]) {
  claim explained_by(condition, earlier, reports).size == left_by(earlier, reports)
    .count(report => condition.is_seen_true(report) and report.crash is not none)

  prove every n in 0..reports.size + 1 {
    range_list(0, n)
        .count(run => is_left(reports, run, earlier, true) and saw_true(reports, run, condition))
      == reports[..n].count(
        report => saw_none(report, earlier)
          and condition.is_seen_true(report)
          and report.crash is not none
      )
  }
}

// The failing runs that are left can be counted by their positions or by their reports.
pub proof fn failures_are_counted(condition: Condition, blamed: [Condition], reports: [Report]) {
  claim runs_left_by(blamed, reports, true).count(run => saw_true(reports, run, condition))
    == left_by(blamed, reports)
      .count(report => condition.is_seen_true(report) and report.crash is not none)
  claim runs_left_by(blamed, reports, true).count(run => sampled_site(reports, run, condition))
    == left_by(blamed, reports)
      .count(report => condition.is_sampled(report) and report.crash is not none)

  explained_are_counted(condition, blamed, reports)
  prove every n in 0..reports.size + 1 {
    range_list(0, n)
        .count(run => is_left(reports, run, blamed, true) and sampled_site(reports, run, condition))
      == reports[..n].count(
        report => saw_none(report, blamed)
          and condition.is_sampled(report)
          and report.crash is not none
      )
  }
}
