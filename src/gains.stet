// Works out whose failures a condition mostly predicts.
//
// Its gain at some failures is their share of the runs that saw it true, less their share of all
// the runs that sampled its site, or zero if that's negative. Here each gain is multiplied by both
// of those numbers of runs, so that nothing is rounded.
import ./conditions { Condition }
import ./evidence { Split }
import ./pool { RunIndex, sampled_site, saw_true }
import ./report { Report }

// Of some runs, those that sampled a condition's site and those that saw it true.
pub data Counts { seen: Split, held: Split }

pub spec fn Counts.has_failures(
  self,
  condition: Condition,
  failures: [RunIndex],
  reports: [Report],
) -> Bool {
  @seen.failed == failures.count(run => sampled_site(reports, run, condition))
    and @held.failed == failures.count(run => saw_true(reports, run, condition))
}

pub spec fn Counts.has_totals(self, condition: Condition, reports: [Report]) -> Bool {
  @seen.failed + @seen.passed == reports.count(report => condition.is_sampled(report))
    and @held.failed + @held.passed == reports.count(report => condition.is_seen_true(report))
}

// Whether these failures are commoner in the runs that saw it true than in all that sampled its
// site.
pub spec fn predicts(condition: Condition, failures: [RunIndex], reports: [Report]) -> Bool {
  opaque
  failures.count(run => saw_true(reports, run, condition))
      * reports.count(report => condition.is_sampled(report))
    > failures.count(run => sampled_site(reports, run, condition))
      * reports.count(report => condition.is_seen_true(report))
}

spec fn gain_at(condition: Condition, failures: [RunIndex], reports: [Report]) -> Int {
  opaque

  claim result >= 0 and (result > 0) == predicts(condition, failures, reports)

  sampled = reports.count(report => condition.is_sampled(report))
  held = reports.count(report => condition.is_seen_true(report))
  among_sampled = failures.count(run => sampled_site(reports, run, condition))
  among_held = failures.count(run => saw_true(reports, run, condition))
  max(0, among_held * sampled - among_sampled * held)
}

// Whether its gain at this round's suspect is over half of the sum of its gains. `explained` has
// each suspect's failures.
pub spec fn leans_to(
  condition: Condition,
  round: Int,
  explained: [List<RunIndex>],
  unexplained: [RunIndex],
  reports: [Report],
) -> Bool {
  opaque

  claim if result {
    0 <= round < explained.size and predicts(condition, explained[round], reports)
  }

  0 <= round < explained.size
    and 2 * gain_at(condition, explained[round], reports)
      > explained.sum(failures => gain_at(condition, failures, reports))
        + gain_at(condition, unexplained, reports)
}

// One condition's gains at the suspects so far. Only the greatest can be over half of their sum, so
// the others aren't kept.
pub type Gains {
  batch: Counts,
  left: Counts,  // the runs that those suspects left
  suspects: Size = 0,
  sum: i128 = 0,
  greatest: i128 = 0,
  greatest_at: Size = 0,
}

pub spec fn Gains.is_of(
  self,
  condition: Condition,
  explained: [List<RunIndex>],
  left: [RunIndex],
  reports: [Report],
) -> Bool {
  opaque
  @batch.has_totals(condition, reports)
    and @left.has_failures(condition, left, reports)
    and @suspects == explained.size
    and @sum == explained.sum(failures => gain_at(condition, failures, reports))
    and (@greatest == 0
      or (@greatest_at < explained.size
        and @greatest == gain_at(condition, explained[@greatest_at], reports)))
    and every round, failures in explained {
      round == @greatest_at or gain_at(condition, failures, reports) <= @sum - @greatest
    }
    and every failures in explained { gain_at(condition, failures, reports) <= @greatest }
    and @greatest <= @sum
}

pub fn Gains.new(batch: Counts) -> Gains {
  claim every condition: Condition, failing: List<RunIndex>, reports: List<Report> {
    if batch.has_totals(condition, reports) and batch.has_failures(condition, failing, reports) {
      result.is_of(condition, [], failing, reports)
    }
  }

  Gains { batch, left: batch }
}

// The gain at some failures, of which so many sampled the site and so many saw the condition true.
fn gain(batch: Counts, seen: Int, held: Int) -> i128 {
  max(0, i128(held) * batch.seen.total() - i128(seen) * batch.held.total())
}

// Adds the gain at the next suspect, whose failures are the ones that are no longer `left`.
pub fn Gains.add_suspect(edit self, left: Counts) {
  claim every condition: Condition, explained: List<List<RunIndex>>, before: List<RunIndex>, taken: List<RunIndex>, after: List<RunIndex>, reports: List<Report> {
    if (old self).is_of(condition, explained, before, reports)
        and is_permutation(taken + after, before)
        and left.has_failures(condition, after, reports) {
      @is_of(condition, explained + [taken], after, reports)
    }
  }

  next = gain(@batch, @left.seen.failed - left.seen.failed, @left.held.failed - left.held.failed)
  prove every condition: Condition, before: List<RunIndex>, taken: List<RunIndex>, after: List<RunIndex>, reports: List<Report> {
    if @batch.has_totals(condition, reports)
        and @left.has_failures(condition, before, reports)
        and is_permutation(taken + after, before)
        and left.has_failures(condition, after, reports) {
      next == gain_at(condition, taken, reports)
    }
  } by {
    prove @left.seen.failed - left.seen.failed
      == taken.count(run => sampled_site(reports, run, condition))
    prove @left.held.failed - left.held.failed
      == taken.count(run => saw_true(reports, run, condition))
  }

  if next > @greatest {
    @greatest = next
    @greatest_at = @suspects
  }

  @sum += next
  @suspects += 1
  @left = left
}

// Returns the suspect that has over half of the gains, if the failures that are left are
// unexplained.
pub fn Gains.leaning(self) -> Size? {
  claim every condition: Condition, round: Size, explained: List<List<RunIndex>>, left: List<RunIndex>, reports: List<Report> {
    if @is_of(condition, explained, left, reports) {
      (result == round) == leans_to(condition, round, explained, left, reports)
    }
  }

  unexplained = gain(@batch, @left.seen.failed, @left.held.failed)
  if 2 * @greatest > @sum + unexplained { @greatest_at } else { none }
}
