import ./evidence { Evidence, Split }
import ./round { Round }
import ./suspect { Suspect }

fn at(site: SiteId) -> Condition { Condition { site, outcomes: 0b010, text: "a is true" } }

test "suspects, runners-up, any round's withheld conditions and hunches are watched, and no more" {
  suspect = Suspect {
    condition: at(0),
    evidence: Evidence { seen: Split {}, held: Split {}, share: Split {}, groups: [] },
    rise: 1,
    failures: [],
  }

  rounds = [
    Round { deserving: Map.of_pairs([(at(0), 1), (at(1), 1), (at(9), 1)]), withheld: [at(2)] },
    Round { deserving: Map(), withheld: [at(3)] },
  ]

  leanings: Map<Condition, Size> = Map.of_pairs([(at(0), 0), (at(1), 0), (at(8), 0)])
  first = Diagnosis { suspects: [suspect], unexplained: [], rounds, leanings }
  expect watched_sites(first, [4, 0, 4]) == Set.of([0, 1, 2, 3, 4])
}
