// The counts that a condition is judged on.

// Shares are counted in whole numbers, so that taking a run away exactly undoes adding it.
pub const whole_share = 1 << 20

pub type Side = failing | passing

// An amount for the failing runs, and the same amount for the passing ones.
pub data Split { failed: Size = 0, passed: Size = 0 }

pub fn Split.on(self, side: Side) -> Size {
  if side == :failing { @failed } else { @passed }
}

pub fn Split.total(self) -> Int { @failed + @passed }

pub fn Split.add(edit self, other: Split) {
  @failed += other.failed
  @passed += other.passed
}

pub fn Split.without(self, part: Split) -> Split {
  Split { failed: @failed - part.failed, passed: @passed - part.passed }
}

// The runs that took the same number of samples at a condition's site.
pub data Group { samples: Size, seen: Split, held: Split }

// What's known about one condition. Runs that didn't sample its site are in none of these.
pub data Evidence {
  seen: Split,  // the runs that sampled its site
  held: Split,  // those of them in which it was true at least once
  share: Split,  // the sum, over those runs, of the part of each run's samples in which it was true
  groups: List<Group>,  // `seen` and `held` again, by the runs' number of samples, fewest first
} where held.failed <= seen.failed and held.passed <= seen.passed

pub fn Evidence.group_of(self, samples: Size) -> Group {
  found = @groups.first_where(group => group.samples == samples)
  found else Group { samples, seen: Split {}, held: Split {} }
}

// Whether runs fail more often when the condition is true than when its site is merely seen.
pub spec fn raises_chance(evidence: Evidence) -> Bool {
  evidence.held.failed * (evidence.seen.failed + evidence.seen.passed)
    > evidence.seen.failed * (evidence.held.failed + evidence.held.passed)
}
