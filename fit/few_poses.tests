import ../tests/helpers/paths { stops_at, tumble }
import ../tests/helpers/sensors { Sensor, perfect, readings_of }

// The fixture goes round this many poses twice, and takes 20 readings at each.
fn beyond(poses: Size, noise: F64) -> i128 {
  path = stops_at(tumble(poses), 20).repeat(2)
  count_beyond_poses(Ellipsoid.nominal(3000), readings_of(Sensor { ..perfect, noise }, path))
}

test beyond {
  0, 0.0   => 0
  12, 0.0  => 0
  12, 0.02 => 0
  13, 0.0  => 40
  13, 0.02 => 40
  26, 0.01 => 560
}

test "strays that are alike don't take the place of a noisy pose that has more readings" {
  path = stops_at(tumble(12), 13)
  poses = readings_of(Sensor { ..perfect, noise: 0.02 }, path, seed: each(0..20))
  strays = List.filled(11, Reading { x: 0, y: 0, z: 3000 })
  expect count_beyond_poses(Ellipsoid.nominal(3000), strays + poses) == 11
}
