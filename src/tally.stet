// Running totals over a set of reports, from which any condition's evidence can be read.
import parallel
import ./conditions { Condition }
import ./counting { Figure, Measure, is_evidence_of, is_group_of, is_sum }
import ./evidence { Evidence, Group, Split, whole_share }
import ./program { Outcomes, SiteId, any_outcome }
import ./report { Report, Sighting }

// The reports are counted in this many parts, side by side.
const parts = 16

// The totals at one site.
data Totals {
  runs: Map<Size, [Split; 8]> = Map(),  // by the run's number of samples, and the outcomes it saw
  shares: [Split; 3] = [Split {}; 3],   // by outcome
}

pub type Tally { sites: List<Totals> }

// The part of the split that the figure is about, if it's about any of these outcomes.
spec fn part_for(figure: Figure, split: Split, outcomes: Outcomes) -> Int {
  if figure.outcomes & outcomes == 0 {
    0
  } else if figure.failed {
    split.failed
  } else {
    split.passed
  }
}

spec fn runs_for(figure: Figure, runs: [Split; 8]) -> Int {
  opaque
  part_for(figure, runs[1], 1)
    + part_for(figure, runs[2], 2)
    + part_for(figure, runs[3], 3)
    + part_for(figure, runs[4], 4)
    + part_for(figure, runs[5], 5)
    + part_for(figure, runs[6], 6)
    + part_for(figure, runs[7], 7)
}

spec fn shares_for(figure: Figure, shares: [Split; 3]) -> Int {
  part_for(figure, shares[0], 0b001)
    + part_for(figure, shares[1], 0b010)
    + part_for(figure, shares[2], 0b100)
}

// The figure, as these totals have it.
spec fn Totals.value(self, figure: Figure) -> Int {
  match figure.measure {
    :runs => @runs.values().sum(runs => runs_for(figure, runs))
    :runs_of(samples) => if @runs.get(samples) is some(runs) { runs_for(figure, runs) } else { 0 }
    :share => shares_for(figure, @shares)
  }
}

pub spec fn Tally.value(self, figure: Figure) -> Int {
  if figure.site < @sites.size { @sites[figure.site].value(figure) } else { 0 }
}

// Whether it holds the totals of just these reports.
pub spec fn Tally.is_of(self, reports: [Report]) -> Bool {
  every figure: Figure { @value(figure) == figure.over(reports) }
}

// A weight of 1 adds the sighting, and -1 takes it away again.
type Weight = Int where it == 1 or it == -1

fn add_to(edit split: Split, failed: Bool, amount: Int) {
  if failed { split.failed += amount } else { split.passed += amount }
}

inline fn count_run(edit runs: [Split; 8], sighting: Sighting, failed: Bool, weight: Weight) {
  claim every figure: Figure {
    runs_for(figure, runs)
      == runs_for(figure, old runs)
        + if failed == figure.failed and sighting.shows(figure.outcomes) { weight } else { 0 }
  }

  add_to(edit runs[sighting.outcomes()], failed, weight)
}

inline fn count_shares(edit shares: [Split; 3], sighting: Sighting, failed: Bool, weight: Weight) {
  claim every figure: Figure {
    if figure.measure is :share {
      shares_for(figure, shares)
        == shares_for(figure, old shares) + weight * figure.in_sighting(sighting, failed)
    }
  }

  for outcome in 0..3 {
    count = sighting.counts[outcome]
    if count > 0 {
      add_to(edit shares[outcome], failed, weight * (count * whole_share / sighting.samples()))
    }
  }
}

fn Totals.count(edit self, sighting: Sighting, failed: Bool, weight: Weight) {
  claim every figure: Figure {
    @value(figure) == (old self).value(figure) + weight * figure.in_sighting(sighting, failed)
  }

  count_run(edit @runs.get_or_insert(sighting.samples(), [Split {}; 8]), sighting, failed, weight)
  count_shares(edit @shares, sighting, failed, weight)
}

// Returns the number of runs that saw any of the outcomes.
fn runs_with(runs: [Split; 8], outcomes: Outcomes) -> Split {
  claim every figure: Figure {
    if figure.outcomes == outcomes {
      runs_for(figure, runs) == if figure.failed { result.failed } else { result.passed }
    }
  }

  var total = Split {}
  for seen in 1..8 {
    if seen & outcomes != 0 { total.add(runs[seen]) }
  }

  total
}

fn Totals.share_of(self, outcomes: Outcomes) -> Split {
  claim every figure: Figure {
    if figure.outcomes == outcomes {
      shares_for(figure, @shares) == if figure.failed { result.failed } else { result.passed }
    }
  }

  var total = Split {}
  for outcome in 0..3 {
    if (outcomes >> outcome) & 1 == 1 { total.add(@shares[outcome]) }
  }

  total
}

fn Tally.count(edit self, report: Report, weight: Weight) {
  // A run changes nothing at a site that it didn't sample.
  claim @sites.size == (old @sites).size
  claim every site in 0..@sites.size {
    if report.content_at(site) is none { @sites[site] == (old @sites)[site] }
  }

  claim every figure: Figure {
    @value(figure) == (old self).value(figure) + weight * figure.in_report(report)
  }

  for at, sighting in report.sightings() {
    invariant every figure: Figure {
      @value(figure)
        == (old self).value(figure)
          + if report.contents[..at].any(each => each.site == figure.site) {
            weight * figure.in_report(report)
          } else {
            0
          }
    }

    @sites[sighting.site].count(sighting, report.failed(), weight)
  }
}

fn Tally.absorb(edit self, other: Tally) {
  claim every figure: Figure {
    @value(figure) == (old self).value(figure) + other.value(figure)
  }

  for site, totals in other.sites {
    invariant every figure: Figure {
      @value(figure)
        == (old self).value(figure) + if figure.site < site { other.value(figure) } else { 0 }
    }

    @sites[site].absorb(totals)
  }
}

fn add_runs(edit runs: [Split; 8], more: [Split; 8]) {
  claim every figure: Figure {
    runs_for(figure, runs) == runs_for(figure, old runs) + runs_for(figure, more)
  }

  for seen in 0..8 { runs[seen].add(more[seen]) }
}

fn Totals.absorb(edit self, other: Totals) {
  claim every figure: Figure {
    @value(figure) == (old self).value(figure) + other.value(figure)
  }

  for samples, more in other.runs {
    invariant every figure: Figure {
      @runs.values().sum(runs => runs_for(figure, runs))
          + _rest.entry_list().sum(entry => runs_for(figure, entry.value))
        == (old @runs).values().sum(runs => runs_for(figure, runs))
          + other.runs.values().sum(runs => runs_for(figure, runs))
    }

    invariant every figure: Figure {
      if figure.measure is :runs_of(size) {
        @value(figure)
          == (old self).value(figure) + if _rest.has(size) { 0 } else { other.value(figure) }
      }
    }

    add_runs(edit @runs.get_or_insert(samples, [Split {}; 8]), more)
  }

  for outcome in 0..3 { @shares[outcome].add(other.shares[outcome]) }
}

fn Tally.of_part(site_count: Size, reports: [Report]) -> Tally {
  claim result.is_of(reports)

  var tally = Tally { sites: List.filled(site_count, Totals {}) }
  for at, report in reports {
    invariant tally.is_of(reports[..at])

    tally.count(report, 1)
  }

  tally
}

pub fn Tally.of(site_count: Size, reports: [Report]) -> Tally {
  claim result.is_of(reports)

  tallies = parallel.filled_by(parts, part => {
    Tally.of_part(
      site_count,
      reports[part * reports.size / parts..(part + 1) * reports.size / parts],
    )
  })

  var all = Tally.of_part(site_count, [])
  for part, tally in tallies {
    invariant all.is_of(reports[..part * reports.size / parts])

    all.absorb(tally)
  }

  all
}

// The report has to be one that was counted.
pub fn Tally.remove(edit self, report: Report) {
  claim every figure: Figure {
    @value(figure) == (old self).value(figure) - figure.in_report(report)
  }

  @count(report, -1)
}

spec fn Totals.is_value(
  self,
  split: Split,
  site: SiteId,
  outcomes: Outcomes,
  measure: Measure,
) -> Bool {
  split.failed == @value(Figure { site, outcomes, measure, failed: true })
    and split.passed == @value(Figure { site, outcomes, measure, failed: false })
}

pub fn Tally.evidence(self, condition: Condition) -> Evidence {
  claim every reports: List<Report> {
    if @is_of(reports) { is_evidence_of(result, reports, condition) }
  }

  totals = @sites[condition.site]
  spec site = condition.site
  var seen = Split {}, held = Split {}, groups = List<Group>()
  for samples, runs in totals.runs {
    invariant every figure: Figure {
      if figure.measure is :runs and figure.outcomes == any_outcome {
        totals.value(figure)
          == _rest.entry_list().sum(entry => runs_for(figure, entry.value))
            + if figure.failed { seen.failed } else { seen.passed }
      }
    }

    invariant every figure: Figure {
      if figure.measure is :runs and figure.outcomes == condition.outcomes {
        totals.value(figure)
          == _rest.entry_list().sum(entry => runs_for(figure, entry.value))
            + if figure.failed { held.failed } else { held.passed }
      }
    }

    invariant every each in groups {
      not _rest.has(each.samples)
        and each.seen.failed + each.seen.passed > 0
        and totals.is_value(each.seen, site, any_outcome, :runs_of(each.samples))
        and totals.is_value(each.held, site, condition.outcomes, :runs_of(each.samples))
    }

    invariant every i in 0..groups.size {
      every j in i + 1..groups.size { groups[i].samples != groups[j].samples }
    }

    invariant every size: Size {
      _rest.has(size)
        or totals.is_value(Split {}, site, any_outcome, :runs_of(size))
        or any each in groups { each.samples == size }
    }

    group = Group {
      samples,
      seen: runs_with(runs, any_outcome),
      held: runs_with(runs, condition.outcomes),
    }

    seen.add(group.seen)
    held.add(group.held)
    if group.seen.total() > 0 { groups.push(group) }
  }

  groups.sort_by_int(group => group.samples)
  Evidence { seen, held, share: totals.share_of(condition.outcomes), groups }
}
