import ./tests/helpers/constants { default_criteria, up }
import ./tests/helpers/paths { tumble }
import ./tests/helpers/sensors { sample_at, to_reading }

test "each direction has its share of the probes" {
  points = tumble(16_000).map(unit => Direction.of(to_reading(unit.scale(3000.0))))
  all = probes.sum(here => here.size)
  for direction in Direction.all() {
    share = F64(points.count(other => other == direction)) / 16_000.0
    expect (F64(probes[direction.slot()].size) / F64(all) / share).is_near(1.0, 0.15)
  }
}

// What percentage of the view is bad, if +z reads 5% long where x is over `edge`. The good part and
// the bad part are read by spirals of these sizes.
fn percent_bad(edge: F64, good: Size, bad: Size) -> Int? {
  path = tumble(good).filter(unit => unit.x <= edge)
    + tumble(bad).filter(unit => unit.x > edge).map(unit => unit.scale(1.05))
  var seen = by_direction()
  for point in path {
    sample = sample_at(point)
    if sample.slot() == up.slot() { seen[up.slot()].push(sample) }
  }

  view = by_area(Roles { moving: seen, thresholds: Thresholds.of([], default_criteria) })
  if view.is_empty() {
    none
  } else {
    100 * view.count(raw => raw.squared_length() > 9_500_000) / view.size
  }
}

test "a fault over half of a direction is about half of the view, however often the rest is read" {
  expect percent_bad(0.0, each(2000, 20_000, 200_000), 1000) is some(40..=60)
}

test "a small fault is left to the other views, however often it's read" {
  expect percent_bad(0.25, 1000, each(1000, 20_000)) is none
}
