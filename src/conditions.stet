// The conditions that could be blamed: two for each branch, and six for each returned value.
import ./program { Outcomes, Relation, Site, SiteId }
import ./report { Report }

// It's true at a visit to the site that has one of these outcomes.
pub data Condition { site: SiteId, outcomes: Outcomes, text: Text }

// What one run's samples say about a condition. It's `seen_true` if any of them found it true.
pub type Knowledge = unknown | seen_false | seen_true

pub spec fn Condition.is_sampled(self, report: Report) -> Bool {
  report.content_at(@site) is not none
}

pub spec fn Condition.is_seen_true(self, report: Report) -> Bool {
  report.content_at(@site) is some(sighting) and sighting.shows(@outcomes)
}

pub fn Condition.in_run(self, report: Report) -> Knowledge {
  claim (result == :unknown) == not @is_sampled(report)
  claim (result == :seen_true) == @is_seen_true(report)

  sighting = report.sighting_at(@site) else return :unknown
  if sighting.outcomes() & @outcomes != 0 { :seen_true } else { :seen_false }
}

// A branch is true or false, and a value is <, ==, >, <=, != or >= 0.
spec fn choices(sites: [Site], site: Int) -> List<(Int, Int)> {
  place = sites.get(site) else return []
  match place.kind {
    :branch => [(site, 0b010), (site, 0b001)]
    :returned => [
      (site, 0b001),
      (site, 0b010),
      (site, 0b100),
      (site, 0b011),
      (site, 0b101),
      (site, 0b110),
    ]
  }
}

// They are in order of line, and `< 0` comes before `<= 0`. A tie goes to the one that's first.
pub fn list(sites: [Site]) -> List<Condition> {
  // No condition is left out, and none is made up.
  claim result.map(condition => (Int(condition.site), Int(condition.outcomes)))
    == range_list(0, sites.size).flat_map(site => choices(sites, site))

  var all = List<Condition>()
  for index, place in sites {
    site = u32(index)
    match place.kind {
      :branch => {
        all.push(Condition { site, outcomes: 0b010, text: "{place.text} is true" })
        all.push(Condition { site, outcomes: 0b001, text: "{place.text} is false" })
      }
      :returned => for relation in Relation.all {
        text = "{place.text} returns {relation.symbol} 0"
        all.push(Condition { site, outcomes: relation.signs, text })
      }
    }
  }

  all
}
