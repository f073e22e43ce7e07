import ./model { Run, plain_evidence }

test "a tally matches a plain count of the runs that weren't removed" (
  kept: List<Run>,
  removed: List<Run>,
) {
  var tally = Tally.of(3, (removed + kept).map(run => run.report()))
  for run in removed { tally.remove(run.report()) }
  for site in 0..3 {
    for outcomes in 1..7 {
      condition = Condition { site: u32(site), outcomes: u8(outcomes), text: "" }
      expect tally.evidence(condition) == plain_evidence(kept, site, u8(outcomes))
    }
  }
}

test "a run that didn't sample a site is no evidence about it" {
  runs = [
    Run { failed: true, samples: [[1, 0], [], []] },
    Run { failed: true, samples: [[], [1], []] },
    Run { failed: false, samples: [[], [], []] },
  ]

  tally = Tally.of(3, runs.map(run => run.report()))
  expect tally.evidence(Condition { site: 0, outcomes: 0b010, text: "" }) == Evidence {
    seen: Split { failed: 1 },
    held: Split { failed: 1 },
    share: Split { failed: whole_share / 2 },
    groups: [Group { samples: 2, seen: Split { failed: 1 }, held: Split { failed: 1 } }],
  }
}
