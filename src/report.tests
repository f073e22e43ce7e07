test "the format, worked by hand" {
  report = Report(none, [
    Sighting { site: 0, counts: [0, 1, 0] },
    Sighting { site: 3, counts: [2, 0, 300] },
  ])

  expect report.packed == [0b010, 1, 2 * 8 + 0b101, 2, 0xAC, 0x02]
  expect Report(none, []).packed_size() == 0
}

test "a report gives back what was packed, and nothing for any other site" (
  drawn: List<Sighting>,
  other: SiteId,
) {
  var sightings = drawn.sorted_by(sighting => sighting.site)
  sightings.dedup_by(sighting => sighting.site)
  report = Report(none, sightings)
  expect report.sightings() == sightings
  for sighting in sightings { expect report.sighting_at(sighting.site) == sighting }
  expect (report.sighting_at(other) is none) == sightings.all(sighting => sighting.site != other)
}
