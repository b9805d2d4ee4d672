import ../tests/helpers/constants { default_criteria }
import ../tests/helpers/paths { cube_poses, tumble }
import ../tests/helpers/sensors { Sensor, readings_of }
import ./search { Search }

fn determines(path: [Vector], noise: F64, criteria: Criteria = default_criteria) -> Bool {
  readings = readings_of(Sensor { noise }, path)
  Search.new(readings, criteria).best_ellipsoid() is some(ellipsoid)
    and is_determined(ellipsoid, readings, criteria)
}

fn is_band_enough(lowest: F64, highest: F64, noise: F64) -> Bool {
  determines(tumble(600, lowest, highest), noise)
}

// README.md gives these limits.
test is_band_enough {
  -0.2, 0.2, 0.0  => false
  -0.3, 0.3, 0.0  => true
  0.35, 1.0, 0.0  => false
  0.2, 1.0, 0.0   => true
  0.0, 1.0, 0.015 => true
  0.0, 1.0, 0.03  => false
  -1.0, 1.0, 0.05 => true
}

test "a tumble is determined even if it's too short for the station" {
  expect determines(tumble(300), 0.003, Criteria { field: 3000, min_per_direction: 100 })
}

test "one reading at each pose is enough, if the station asks for no more" {
  expect determines(cube_poses(), 0.003, Criteria { field: 3000, min_per_direction: 1 })
}

test "a long jam doesn't outweigh the tumble that follows it" {
  expect determines(tumble(100_000, 0.5, 0.5) + tumble(300), 0.003)
}

test "the nine changes are independent, and of the same size" {
  var problem = LeastSquares<9>.new()
  for unit in tumble(10_000) { problem.add(changes_at(unit), 0.0) }
  expect problem.is_firmer_than(99.0) and not problem.is_firmer_than(101.0)
}
