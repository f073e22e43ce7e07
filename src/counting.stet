// What a condition's evidence should be, as plain sums over the reports. Only claims use this.
import ./conditions { Condition }
import ./evidence { Evidence, Group, Split, whole_share }
import ./program { Outcomes, SiteId, any_outcome }
import ./report { Report, Sighting }

pub type Measure =
  | runs                    // the runs that saw any of the outcomes
  | runs_of(samples: Size)  // those of them that took just this many samples at the site
  | share                   // the part of each run's samples that had any of the outcomes

// Names one number of the evidence, which is about the failing runs or the passing ones.
pub data Figure { site: SiteId, outcomes: Outcomes, measure: Measure, failed: Bool }

spec fn share_of(sighting: Sighting, outcome: Int, outcomes: Outcomes) -> Int {
  require 0 <= outcome < 3

  if (outcomes >> outcome) & 1 == 0 { return 0 }
  sighting.counts[outcome] * whole_share / sighting.samples()
}

pub spec fn Figure.in_sighting(self, sighting: Sighting, failed: Bool) -> Int {
  if failed != @failed { return 0 }
  match @measure {
    :runs => Int(sighting.shows(@outcomes))
    :runs_of(samples) => Int(sighting.shows(@outcomes) and sighting.samples() == samples)
    :share => share_of(sighting, 0, @outcomes)
      + share_of(sighting, 1, @outcomes)
      + share_of(sighting, 2, @outcomes)
  }
}

// A run that didn't sample the site adds nothing to any of its figures.
pub spec fn Figure.in_report(self, report: Report) -> Int {
  opaque
  sighting = report.content_at(@site) else return 0
  @in_sighting(sighting, report.crash is not none)
}

pub spec fn Figure.over(self, reports: [Report]) -> Int {
  reports.sum(report => @in_report(report))
}

pub spec fn is_sum(
  split: Split,
  reports: [Report],
  site: SiteId,
  outcomes: Outcomes,
  measure: Measure,
) -> Bool {
  split.failed == Figure { site, outcomes, measure, failed: true }.over(reports)
    and split.passed == Figure { site, outcomes, measure, failed: false }.over(reports)
}

pub spec fn is_group_of(group: Group, reports: [Report], condition: Condition) -> Bool {
  is_sum(group.seen, reports, condition.site, any_outcome, :runs_of(group.samples))
    and is_sum(group.held, reports, condition.site, condition.outcomes, :runs_of(group.samples))
    and group.seen.failed + group.seen.passed > 0
}

// Whether every number in the evidence is what these reports say about the condition.
pub spec fn is_evidence_of(evidence: Evidence, reports: [Report], condition: Condition) -> Bool {
  groups = evidence.groups
  is_sum(evidence.seen, reports, condition.site, any_outcome, :runs)
    and is_sum(evidence.held, reports, condition.site, condition.outcomes, :runs)
    and is_sum(evidence.share, reports, condition.site, condition.outcomes, :share)
    and (every group in groups { is_group_of(group, reports, condition) })
    and (every i in 0..groups.size {
      every j in i + 1..groups.size { groups[i].samples < groups[j].samples }
    })
    and every samples: Size {
      is_sum(Split {}, reports, condition.site, any_outcome, :runs_of(samples))
        or any group in groups { group.samples == samples }
    }
}

// `seen` and `held` are just numbers of runs.
pub proof fn counts_runs(evidence: Evidence, reports: [Report], condition: Condition) {
  require is_evidence_of(evidence, reports, condition)
  claim evidence.seen.failed
    == reports.count(report => condition.is_sampled(report) and report.crash is not none)
  claim evidence.seen.passed
    == reports.count(report => condition.is_sampled(report) and report.crash is none)
  claim evidence.held.failed
    == reports.count(report => condition.is_seen_true(report) and report.crash is not none)
  claim evidence.held.passed
    == reports.count(report => condition.is_seen_true(report) and report.crash is none)
}

// The reports settle every number, so a claim about some evidence of theirs is about the only one.
pub proof fn is_the_only_evidence(
  a: Evidence,
  b: Evidence,
  reports: [Report],
  condition: Condition,
) {
  require is_evidence_of(a, reports, condition), is_evidence_of(b, reports, condition)
  claim a == b

  prove every group in a.groups { b.groups.has(group) }
  prove every group in b.groups { a.groups.has(group) }
  prove every i in 0..a.groups.size + 1 { i <= b.groups.size and a.groups[..i] == b.groups[..i] }
}
