// The conditions that could be blamed: two for each branch, and six for each returned value.
import ./program { Outcomes, Relation, Site, SiteId }
import ./report { Report }

// It's true at a visit to the site that has one of these outcomes.
pub data Condition { site: SiteId, outcomes: Outcomes, text: Text }

// What one run's samples say about a condition. It's `seen_true` if any of them found it true.
pub type Knowledge = unknown | seen_false | seen_true

pub spec fn Condition.is_seen_true(self, report: Report) -> Bool {
  report.content_at(@site) is some(sighting) and sighting.shows(@outcomes)
}

pub fn Condition.in_run(self, report: Report) -> Knowledge {
  claim (result == :unknown) == (report.content_at(@site) is none)
  claim (result == :seen_true) == @is_seen_true(report)

  sighting = report.sighting_at(@site) else return :unknown
  if sighting.outcomes() & @outcomes != 0 { :seen_true } else { :seen_false }
}

// They are in order of line, and `< 0` comes before `<= 0`. A tie goes to the one that's first.
pub fn list(sites: [Site]) -> List<Condition> {
  var all = List<Condition>()
  for index, place in sites {
    site = u32(index)
    match place.kind {
      :branch => {
        all.push(Condition { site, outcomes: 0b010, text: "{place.text} is true" })
        all.push(Condition { site, outcomes: 0b001, text: "{place.text} is false" })
      }
      :returned => for relation in Relation.all {
        text = "{place.text} returns {relation.symbol} 0"
        all.push(Condition { site, outcomes: relation.signs, text })
      }
    }
  }

  all
}
