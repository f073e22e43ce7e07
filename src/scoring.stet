// Decides whether a condition deserves blame, and how much.
//
// Only the runs that sampled its site can give blame. They do if the condition has a *lead*, which
// is to say that it held in a larger part of the failing runs than of the passing ones, if that
// lead is beyond luck (luck.stet), and if the rise in the chance of failure is large enough to
// matter.
//
// The blame is then withheld if the way that the site was sampled could have made the lead
// (withholding.stet).
import ./evidence { Evidence, Split, raises_chance }
import ./luck { Ground }
import ./statistics { Proportion, caution }
import ./withholding { Sampling, may_be_sampling }

// A rise in the chance of failure is counted in billionths.
pub const certainty = 1_000_000_000

// What the runs that sampled a condition's site hold against it.
data Charge { rise: Int, ground: Ground }

// Returns the condition's rise, or none if it deserves no blame.
pub fn blame(evidence: Evidence, candidates: Size, sampling: Sampling) -> Int? {
  // The sampling can withhold blame, but never gives it, and never changes the figure.
  claim result is none or result == rise(evidence, candidates)

  // It withholds none at a site that's sampled at every visit, or that no run sampled twice.
  claim if sampling.period == 1 or evidence.groups.all(group => group.samples == 1) {
    result == rise(evidence, candidates)
  }

  charge = try charge_against(evidence, candidates)
  if may_be_sampling(evidence, charge.ground, candidates, sampling) { none } else { charge.rise }
}

// Returns the rise that the condition would be blamed for if nothing were withheld.
pub fn rise(evidence: Evidence, candidates: Size) -> Int? {
  claim if result is some(amount) { amount > 0 and raises_chance(evidence) }

  // Being reached earns no blame: not for a condition that's true wherever it's seen, nor for one
  // in code that only failing runs reach, nor for one that no failing run found true.
  claim if evidence.held == evidence.seen
      or evidence.seen.passed == 0
      or evidence.held.failed == 0 {
    result is none
  }

  charge_against(evidence, candidates)?.rise
}

// The more `candidates` there are, the more evidence each needs.
fn charge_against(evidence: Evidence, candidates: Size) -> Charge? {
  if not has_lead(evidence.held, evidence.seen) { return none }
  ground = try luck.rule_out(evidence, candidates)
  estimate = cautious_rise(evidence.held, evidence.seen)
  if is_material(estimate, evidence.seen) { Charge { rise: estimate, ground } } else { none }
}

fn has_lead(held: Split, seen: Split) -> Bool {
  i128(held.failed) * seen.passed > i128(held.passed) * seen.failed
}

// The rise is the gap between the runs in which it held and the others that saw it, scaled by the
// others' part of the whole. Those two groups are independent, so each can have its own margin.
fn cautious_rise(held: Split, seen: Split) -> Int {
  others = seen.without(held)
  gap = failure_rate(held).bound(-caution) - failure_rate(others).bound(caution)
  estimate = gap * F64(others.total()) / F64(seen.total())
  (estimate * F64(certainty)).floor().to_int() else panic("neither group is empty")
}

fn failure_rate(runs: Split) -> Proportion { Proportion(runs.failed, runs.total()) }

// A rise has to be a whole point, or else a tenth of the chance where the site was seen. A
// condition that's nearly always true, such as that a loop goes on, says little more than that its
// code was reached. With enough runs its tiny rise would be significant, and it would take every
// failure.
fn is_material(estimate: Int, seen: Split) -> Bool {
  estimate >= certainty / 100 or 10 * i128(estimate) * seen.total() >= i128(seen.failed) * certainty
}
