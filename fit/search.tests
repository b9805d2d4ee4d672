import ../tests/helpers/constants { default_criteria }
import ../tests/helpers/paths { tumble }
import ../tests/helpers/sensors { Sensor, disturb, readings_of, undistorted }

// Whether the readings give an ellipsoid that's within 0.3% of the default sensor's everywhere.
fn finds_the_sensor(readings: [Reading]) -> Bool {
  found = Search.new(readings, default_criteria).best_ellipsoid() else return false
  readings_of(Sensor { noise: 0.0 }, tumble(100))
    .all(reading => { found.relative_length(position(reading)).is_near(1.0, 0.003) })
}

test "scattered disturbances don't move the fit" {
  var rng = random.new(each(0..3))
  var readings = Sensor {}.read(tumble(1000), edit rng)
  disturb(edit readings, 5, 3000.0, 20_000.0, edit rng)
  expect finds_the_sensor(readings)
}

test "a magnet that's near for part of the tumble doesn't move the fit" {
  var rng = random.new(each(0..3))
  shifted = Sensor { offset: Sensor {}.offset + Vector { x: 0.0, y: 0.0, z: 2000.0 } }
  readings = Sensor {}.read(tumble(800), edit rng) + shifted.read(tumble(150, 0.3), edit rng)
  expect finds_the_sensor(readings)
}

test "a fixture that stands still for most of the time doesn't move the fit" {
  var rng = random.new(each(0..3))
  pause = List.filled(10_000, Vector { x: 0.6, y: 0.0, z: 0.8 })
  var readings = Sensor {}.read(pause + tumble(300), edit rng)
  disturb(edit readings, 200, 3000.0, 20_000.0, edit rng)
  expect finds_the_sensor(readings)
}

test "no ellipsoid is found in no readings, or in one that repeats" {
  readings = List.filled(each(0, 1, 100), Reading { x: 3000, y: 0, z: 0 })
  expect Search.new(readings, default_criteria).best_ellipsoid() is none
}

test "a ring or a patch gives the center of its sphere" {
  var rng = random.new(each(0..3))
  sensor = Sensor { distortion: undistorted }
  readings = sensor.read(each(tumble(300, 0.6, 0.6), tumble(300, -1.0, -0.8)), edit rng)
  found = Search.new(readings, default_criteria).best_sphere()
  expect (found.center - sensor.offset).length() < 100.0
}
