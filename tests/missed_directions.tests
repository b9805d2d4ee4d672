// A tumble that missed some directions is told just which.

import random
import vectors { vec3 }
import ../compass { calibrate }
import ../criteria { Criteria }
import ../directions { Direction }
import ../fit/linear { Vector }
import ./helpers/constants { default_criteria }
import ./helpers/drawn { Noise, Point, Shift, Skew, distortion_of, offset_of }
import ./helpers/paths { cube_poses, direction_of, jam, never_reached, stops_at, tilted, tumble }
import ./helpers/sensors { Sensor, disturb, perfect, readings_of }
import ./helpers/verdicts { missing_from, verdict_of }

test "a tumble that left out a pole or a half is told just which directions it missed" {
  var rng = random.new(1)
  path = each(tumble(600, -0.8), tumble(600, -0.5, 0.5), tumble(600, 0.0), tumble(600, -1.0, 0.0))
  var readings = readings_of(Sensor { noise: each(0.0, 0.015) }, path)
  disturb(edit readings, 20, 300.0, 6000.0, edit rng)
  expect missing_from(readings) == never_reached(path)
}

test "a hemisphere is told just the nine directions of the other half" {
  readings = readings_of(perfect, tumble(1000).filter(unit => unit.z > 0.0))
  expect missing_from(readings) == Direction.all().filter(direction => direction.z < 0)
}

test "a jam is told just the nine directions that it missed" {
  expect missing_from(readings_of(perfect, jam()))
    == Direction.all().filter(direction => direction.z < 0)
}

type LowerHeight = Int where -7 <= it <= 0

test "half a tumble or more is told what it missed, whatever the module's metal" (
  lowest: LowerHeight,
  top: Point,
  skews: [Skew; 6],
  shifts: [Shift; 3],
) {
  path = tilted(tumble(1000, F64(lowest) / 10.0), tumble(1000)[top])
  sensor = Sensor { offset: offset_of(shifts), distortion: distortion_of(skews), noise: 0.001 }
  named = missing_from(readings_of(sensor, path))

  // Noise can carry a reading or two over a direction's edge.
  for direction in Direction.all() {
    reached = path.count(unit => direction_of(unit) == direction)
    expect if named.has(direction) { reached < 6 } else { reached > 0 }
  }
}

test "thirteen poses or more are told just what they missed" {
  var rng = random.new(each(0..3))
  path = stops_at(rng.sample(cube_poses(), each(13, 14, 25)), 40)
  expect missing_from(readings_of(Sensor {}, path)) == never_reached(path)
}

test "twelve long stops pass if there's a sweep or a short stop in the other directions" {
  path = stops_at(cube_poses()[..12], 2000) + each(tumble(300), stops_at(cube_poses()[12..], 3))
  expect verdict_of(readings_of(Sensor {}, path)) is :passed(:a, _)
}

test "poor coverage gets a retest, even from a module that would be refused" {
  path = tumble(600, 0.0)
  expect missing_from(readings_of(Sensor { field: 1200.0 }, path)) == never_reached(path)
}

type UpperHeight = Int where 0 <= it <= 10
type PoorTumble = still | ring(UpperHeight) | cap(UpperHeight) | band(UpperHeight)

fn PoorTumble.path(self) -> List<Vector> {
  match self {
    :still => tumble(300, 1.0, 1.0)
    :ring(height) => tumble(300, F64(height) / 10.0, F64(height) / 10.0)
    :cap(lowest) => tumble(300, F64(lowest) / 10.0, 1.0)
    :band(highest) => tumble(300, 0.0, F64(highest) / 10.0)
  }
}

// The claims measure coverage after the fit. This goes by where the fixture really went.
test "whatever the limits, a tumble that stayed in one half is told that it missed directions" (
  poor: PoorTumble,
  noise: Noise,
  seed: Int,
  any_criteria: Criteria,
) {
  raw = readings_of(Sensor { noise: F64(noise) / 1000.0 }, poor.path(), seed)
  for disturbed_error in [any_criteria.disturbed_error, 10_000] {
    var readings = copy raw
    report = calibrate(edit readings, Criteria { ..any_criteria, field: 3000, disturbed_error })
    expect report.verdict is :retest(:missing_directions(_))
  }
}

test "disturbances that land on the ellipsoid don't cover a direction" {
  var rng = random.new(1)
  path = tumble(20_000, -0.8)
  var readings = readings_of(Sensor {}, path)
  disturb(edit readings, 12, 300.0, 6000.0, edit rng)
  expect missing_from(readings) == never_reached(path)
}

test "a good module isn't failed for what a passing magnet put in a direction that was missed" {
  // The fixture never gets to -z, but a magnet shifts one of its lowest turns across there.
  magnet = vec3(1900.0, 0.0, -650.0)
  turn = readings_of(Sensor { ..perfect, offset: magnet }, tumble(40, -0.75, -0.75))
  readings = readings_of(perfect, tumble(1000, -0.85)) + turn
  expect verdict_of(readings) == :retest(:disturbed_directions([Direction { x: 0, y: 0, z: -1 }]))
}

test "a retest can be finished by adding the readings that were missing" {
  var readings = readings_of(Sensor {}, tumble(300, 0.0))
  expect calibrate(edit readings, default_criteria).verdict is :retest(_)
  readings += readings_of(Sensor {}, tumble(300, -1.0, 0.0))
  expect calibrate(edit readings, default_criteria).verdict is :passed(:a, _)
}
