// Works out whose failures a condition mostly predicts.
//
// Its gain at some failures is their share of the runs that saw it true, less their share of all
// the runs that sampled its site, or zero if that's negative. Here each gain is multiplied by both
// of those numbers of runs, so that nothing is rounded.
import ./conditions { Condition }
import ./evidence { Split }
import ./pool { Run, sampled_site, saw_true }
import ./report { Report }

// Of some runs, those that sampled a condition's site and those that saw it true.
pub data Counts { seen: Split, held: Split }

// Whether these failures are commoner in the runs that saw it true than in all that sampled its
// site.
pub spec fn predicts(condition: Condition, failures: [Run], reports: [Report]) -> Bool {
  failures.count(run => saw_true(reports, run, condition))
      * reports.count(report => condition.is_sampled(report))
    > failures.count(run => sampled_site(reports, run, condition))
      * reports.count(report => condition.is_seen_true(report))
}

// One condition's gains at the suspects so far. Only the greatest can be over half of their sum, so
// the others aren't kept.
pub type Gains {
  batch: Counts,
  left: Counts,  // the runs that those suspects left
  suspects: Size = 0,
  sum: i128 = 0,
  greatest: i128 = 0,
  greatest_at: Size = 0,
}

pub fn Gains.new(batch: Counts) -> Gains { Gains { batch, left: batch } }

// The gain at some failures, of which so many sampled the site and so many saw the condition true.
fn gain(batch: Counts, seen: Int, held: Int) -> i128 {
  max(0, i128(held) * batch.seen.total() - i128(seen) * batch.held.total())
}

// Adds the gain at the next suspect, whose failures are the ones that are no longer `left`.
pub fn Gains.add_suspect(edit self, left: Counts) {
  next = gain(@batch, @left.seen.failed - left.seen.failed, @left.held.failed - left.held.failed)
  if next > @greatest {
    @greatest = next
    @greatest_at = @suspects
  }

  @sum += next
  @suspects += 1
  @left = left
}

// Returns the suspect that has over half of the gains, if the failures that are left are
// unexplained.
pub fn Gains.leaning(self) -> Size? {
  unexplained = gain(@batch, @left.seen.failed, @left.held.failed)
  if 2 * @greatest > @sum + unexplained { @greatest_at } else { none }
}
