// Picks the other conditions to list under a suspect. They're often its cause's other end.
import ./ranking { Diagnosis }
import ./round { Blamed }

const max_runners_up = 3

// Whether there are up to three, best first, and each from a different site. One is only left out
// for another at its own site, or for three, that are at least as good.
spec fn are_best_of(best: [Blamed], all: [Blamed]) -> Bool {
  best.size <= 3
    and (every each in best { all.has(each) })
    and (every i in 0..best.size {
      every j in i + 1..best.size {
        best[i].condition.site != best[j].condition.site and best[i].rise >= best[j].rise
      }
    })
    and every other in all {
      best.any(each => each.condition.site == other.condition.site and each.rise >= other.rise)
        or (best.size == 3 and best.all(each => each.rise >= other.rise))
    }
}

// A tie goes to the one that's first.
fn best_of(all: [Blamed]) -> List<Blamed> {
  claim are_best_of(result, all)

  sorted = all.sorted_by(each => -each.rise)
  var best = List<Blamed>()
  for at, each in sorted {
    invariant are_best_of(best, sorted[..at])

    if best.size == max_runners_up { break }
    if best.all(other => other.condition.site != each.condition.site) { best.push(each) }
  }

  best
}

// Returns the conditions at other sites that go with this round's suspect, in the candidates'
// order.
fn going_with(diagnosis: Diagnosis, round: Size) -> List<Blamed> {
  claim every each: Blamed {
    result.has(each)
      == (diagnosis.goes_with(each.condition) == round
        and each.condition.site != diagnosis.suspects[round].condition.site
        and diagnosis.rounds[round].deserving.get(each.condition) == each.rise)
  }

  site = diagnosis.suspects[round].condition.site
  diagnosis.rounds[round].deserving
    .map((condition, rise) => Blamed { condition, rise })
    .filter(each => each.condition.site != site and diagnosis.goes_with(each.condition) == round)
}

pub fn runners_up(diagnosis: Diagnosis, round: Size) -> List<Blamed> {
  claim are_best_of(result, going_with(diagnosis, round))

  best_of(going_with(diagnosis, round))
}
