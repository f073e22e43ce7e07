// Running totals over a set of reports, from which any condition's evidence can be read.
import parallel
import ./conditions { Condition }
import ./evidence { Evidence, Split, whole_share }
import ./program { Outcomes }
import ./report { Report, Sighting }

// The reports are counted in this many parts, side by side.
const parts = 16

// The totals of the failing runs, or of the passing ones, at one site.
data Totals {
  runs: [Size; 8] = [0; 8],    // by the set of outcomes that the run saw
  shares: [Size; 3] = [0; 3],  // by outcome
}

data SiteTotals { failed: Totals = Totals {}, passed: Totals = Totals {} }

pub type Tally { sites: List<SiteTotals> }

// A weight of 1 adds the sighting, and -1 takes it away again.
type Weight = Int where it == 1 or it == -1

fn Totals.count(edit self, sighting: Sighting, weight: Weight) {
  @runs[sighting.outcomes()] += weight
  for outcome in 0..3 {
    count = sighting.counts[outcome]
    if count > 0 {
      @shares[outcome] += weight * (count * whole_share / sighting.samples())
    }
  }
}

// Returns the number of runs that saw any of the outcomes.
fn Totals.runs_with(self, outcomes: Outcomes) -> Int {
  var total = 0
  for seen in 1..8 {
    if seen & outcomes != 0 { total += @runs[seen] }
  }

  total
}

fn Totals.share_of(self, outcomes: Outcomes) -> Int {
  var total = 0
  for outcome in 0..3 {
    if (outcomes >> outcome) & 1 == 1 { total += @shares[outcome] }
  }

  total
}

fn Tally.count(edit self, report: Report, weight: Weight) {
  // A run changes nothing at a site that it didn't sample.
  claim @sites.size == (old @sites).size
  claim every site in 0..@sites.size {
    if report.sightings().all(each => each.site != site) { @sites[site] == (old @sites)[site] }
  }

  for sighting in report.sightings() {
    edit site = @sites[sighting.site]
    edit totals = if report.failed() { site.failed } else { site.passed }
    totals.count(sighting, weight)
  }
}

fn Tally.absorb(edit self, other: Tally) {
  for site, totals in other.sites {
    @sites[site].failed.absorb(totals.failed)
    @sites[site].passed.absorb(totals.passed)
  }
}

fn Totals.absorb(edit self, other: Totals) {
  for seen in 0..8 { @runs[seen] += other.runs[seen] }
  for outcome in 0..3 { @shares[outcome] += other.shares[outcome] }
}

pub fn Tally.of(site_count: Size, reports: [Report]) -> Tally {
  parallel.fold(
    reports.size,
    parts,
    Tally { sites: List.filled(site_count, SiteTotals {}) },
    (edit tally, run) => tally.count(reports[run], 1),
    (edit tally, take other) => tally.absorb(other),
  )
}

// The report has to be one that was counted.
pub fn Tally.remove(edit self, report: Report) { @count(report, -1) }

pub fn Tally.evidence(self, condition: Condition) -> Evidence {
  SiteTotals { failed, passed } = @sites[condition.site]
  outcomes = condition.outcomes
  Evidence {
    seen: Split { failed: failed.runs_with(0b111), passed: passed.runs_with(0b111) },
    held: Split { failed: failed.runs_with(outcomes), passed: passed.runs_with(outcomes) },
    share: Split { failed: failed.share_of(outcomes), passed: passed.share_of(outcomes) },
  }
}
