// Whether a count is within five standard deviations of what that many coin tosses would give.
fn is_plausible(count: Int, tosses: Int, chance: F64) -> Bool {
  expected = F64(tosses) * chance
  (F64(count) - expected).abs() <= 5.0 * (expected * (1.0 - chance)).sqrt()
}

test "a period of 1 counts every visit, and each run starts from nothing" (
  runs: List<List<(Outcome, Outcome)>>,
) {
  var sampler = Sampler([1, 1, 1], random.new(1))
  for visits in runs {
    var expected: [[Size; 3]; 3] = [[0; 3]; 3]
    for (site, outcome) in visits {
      sampler.visit(u32(site), outcome)
      expected[site][outcome] += 1
    }

    report = sampler.finish_run(none)
    for site in 0..3 {
      expect (report.sighting_at(u32(site))?.counts else [0; 3]) == expected[site]
    }
  }
}

test "outcomes that keep time with the period are sampled as often as the rest" {
  period: Period = each(2, 3, 100)
  var sampler = Sampler([period], random.new(2))
  for visit in 0..300_000 { sampler.visit(0, Int(visit % period == 0)) }
  [sighting] = sampler.finish_run(none).sightings() else panic("one site was sampled")
  on_beat = 300_000 / period
  expect is_plausible(sighting.counts[1], on_beat, 1.0 / F64(period))
  expect is_plausible(sighting.counts[0], 300_000 - on_beat, 1.0 / F64(period))
}

test "in runs far shorter than the period, visits are sampled evenly and independently" {
  var sampler = Sampler([10, 10], random.new(3)), by_position = [0; 3], both_sites = 0
  for _ in 0..50_000 {
    for position in 0..3 { sampler.visit(0, position) }
    sampler.visit(1, 0)
    report = sampler.finish_run(none)
    sighting = report.sighting_at(0) else continue
    for position in 0..3 { by_position[position] += sighting.counts[position] }
    if report.sighting_at(1) is not none { both_sites += sighting.counts[0] }
  }

  for count in by_position { expect is_plausible(count, 50_000, 0.1) }
  expect is_plausible(both_sites, 50_000, 0.01)
}

test "a new sampler's first visit has the same chance as any other" {
  var sampled = 0
  for stream in 0..20_000 {
    var sampler = Sampler([4], random.stream(4, stream))
    sampler.visit(0, 0)
    sampled += sampler.finish_run(none).sightings().size
  }

  expect is_plausible(sampled, 20_000, 0.25)
}

test "the longest period samples nothing" {
  var sampler = Sampler([Int.max_value()], random.new(5))
  for _ in 0..1000 { sampler.visit(0, 0) }
  expect sampler.finish_run(none).sightings().is_empty()
}

test "a site with no period is never sampled, and one beside it misses nothing" (seed: Int) {
  var sampler = Sampler([none, 1], random.new(seed))
  for _ in 0..1000 {
    sampler.visit(0, 0)
    sampler.visit(1, 2)
  }

  expect sampler.finish_run(none).sightings() == [Sighting { site: 1, counts: [0, 0, 1000] }]
}
