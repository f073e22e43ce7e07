// Running totals over a set of reports, from which any condition's evidence can be read.
import parallel
import ./conditions { Condition }
import ./evidence { Evidence, Group, Split, whole_share }
import ./program { Outcomes }
import ./report { Report, Sighting }

// The reports are counted in this many parts, side by side.
const parts = 16

// The totals at one site.
data Totals {
  runs: Map<Size, [Split; 8]> = Map(),  // by the run's number of samples, and the outcomes it saw
  shares: [Split; 3] = [Split {}; 3],   // by outcome
}

pub type Tally { sites: List<Totals> }

// A weight of 1 adds the sighting, and -1 takes it away again.
type Weight = Int where it == 1 or it == -1

fn add_to(edit split: Split, failed: Bool, amount: Int) {
  if failed { split.failed += amount } else { split.passed += amount }
}

fn Totals.count(edit self, sighting: Sighting, failed: Bool, weight: Weight) {
  edit runs = @runs.get_or_insert(sighting.samples(), [Split {}; 8])
  add_to(edit runs[sighting.outcomes()], failed, weight)
  for outcome in 0..3 {
    count = sighting.counts[outcome]
    if count > 0 {
      add_to(edit @shares[outcome], failed, weight * (count * whole_share / sighting.samples()))
    }
  }
}

// Returns the number of runs that saw any of the outcomes.
fn runs_with(runs: [Split; 8], outcomes: Outcomes) -> Split {
  var total = Split {}
  for seen in 1..8 {
    if seen & outcomes != 0 { total.add(runs[seen]) }
  }

  total
}

fn Totals.share_of(self, outcomes: Outcomes) -> Split {
  var total = Split {}
  for outcome in 0..3 {
    if (outcomes >> outcome) & 1 == 1 { total.add(@shares[outcome]) }
  }

  total
}

fn Tally.count(edit self, report: Report, weight: Weight) {
  // A run changes nothing at a site that it didn't sample.
  claim @sites.size == (old @sites).size
  claim every site in 0..@sites.size {
    if report.sightings().all(each => each.site != site) { @sites[site] == (old @sites)[site] }
  }

  for sighting in report.sightings() {
    @sites[sighting.site].count(sighting, report.failed(), weight)
  }
}

fn Tally.absorb(edit self, other: Tally) {
  for site, totals in other.sites { @sites[site].absorb(totals) }
}

fn Totals.absorb(edit self, other: Totals) {
  for samples, more in other.runs {
    edit runs = @runs.get_or_insert(samples, [Split {}; 8])
    for seen in 0..8 { runs[seen].add(more[seen]) }
  }

  for outcome in 0..3 { @shares[outcome].add(other.shares[outcome]) }
}

pub fn Tally.of(site_count: Size, reports: [Report]) -> Tally {
  parallel.fold(
    reports.size,
    parts,
    Tally { sites: List.filled(site_count, Totals {}) },
    (edit tally, run) => tally.count(reports[run], 1),
    (edit tally, take other) => tally.absorb(other),
  )
}

// The report has to be one that was counted.
pub fn Tally.remove(edit self, report: Report) { @count(report, -1) }

pub fn Tally.evidence(self, condition: Condition) -> Evidence {
  totals = @sites[condition.site]
  var seen = Split {}, held = Split {}, groups = List<Group>()
  for samples, runs in totals.runs {
    group = Group {
      samples,
      seen: runs_with(runs, 0b111),
      held: runs_with(runs, condition.outcomes),
    }

    seen.add(group.seen)
    held.add(group.held)
    if group.seen.total() > 0 { groups.push(group) }
  }

  groups.sort_by_int(group => group.samples)
  Evidence { seen, held, share: totals.share_of(condition.outcomes), groups }
}
