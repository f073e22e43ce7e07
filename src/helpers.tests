// Builds the sites, reports and evidence that several modules' tests start from.
import ./evidence { Evidence, Group, Split, whole_share }
import ./machine { Crash }
import ./program { Site }
import ./report { Report, Sighting }

pub const three_sites: List<Site> = [
  Site { kind: :branch, line: 1, function: "main", text: "a" },
  Site { kind: :branch, line: 2, function: "main", text: "b" },
  Site { kind: :returned, line: 3, function: "main", text: "f()" },
]

// `counts` has each site's samples by outcome, which may be none at all.
pub fn report_of(failed: Bool, counts: [[Size; 3]]) -> Report {
  var sightings = List<Sighting>()
  for site, seen in counts {
    if seen != [0; 3] { sightings.push(Sighting { site: u32(site), counts: seen }) }
  }

  Report(if failed { Crash { fault: :failed_check, line: 1 } } else { none }, sightings)
}

// The runs that sampled the site so many times, given as (failed, passed), and those of them that
// saw the condition true.
pub fn group(samples: Size, seen: (Size, Size), held: (Size, Size)) -> Group {
  Group {
    samples,
    seen: Split { failed: seen.0, passed: seen.1 },
    held: Split { failed: held.0, passed: held.1 },
  }
}

// The evidence if each run that saw it true did so this many times, or at every sample that it
// took.
pub fn seen_true(times: Size, take groups: List<Group>) -> Evidence {
  var seen = Split {}, held = Split {}, share = Split {}
  for runs in groups {
    seen.add(runs.seen)
    held.add(runs.held)
    part = min(times, runs.samples) * whole_share / runs.samples
    share.add(Split { failed: runs.held.failed * part, passed: runs.held.passed * part })
  }

  Evidence { seen, held, share, groups }
}
