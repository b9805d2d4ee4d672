// Ways to calibrate a simulated module, and to look at the result.

import random
import vectors { vec3 }
import ../../arithmetic { Coefficients, Reading, correct }
import ../../compass { calibrate }
import ../../directions { Direction }
import ../../fit/ellipsoid { position }
import ../../fit/linear { Vector }
import ../../verdict { Calibration, Verdict }
import ./constants { default_criteria }
import ./paths { tumble }
import ./sensors { Sensor, disturb, readings_of }

pub fn verdict_of(take readings: List<Reading>) -> Verdict {
  calibrate(edit readings, default_criteria).verdict
}

pub fn missing_from(readings: [Reading]) -> List<Direction> {
  if verdict_of(readings) is :retest(:missing_directions(missing)) { missing } else { [] }
}

// The verdict on a good module, one in 20 of whose readings is a spike.
pub fn with_spikes(path: [Vector], seed: Int) -> Verdict {
  var rng = random.new(seed), readings = Sensor {}.read(path, edit rng)
  disturb(edit readings, 20, 900.0, 9000.0, edit rng)
  verdict_of(readings)
}

pub fn distance(reading: Reading, point: Vector) -> F64 {
  (vec3(F64(reading.x), F64(reading.y), F64(reading.z)) - point).length()
}

// How many counts from the true field the default sensor can read, once it stores these.
pub fn furthest_from_true(coefficients: Coefficients) -> F64 {
  path = tumble(100)
  var in_use = readings_of(Sensor { noise: 0.0 }, path), furthest = 0.0
  correct(coefficients, edit in_use)
  for i, reading in in_use {
    furthest = max(furthest, distance(reading, path[i].scale(3000.0)))
  }

  furthest
}

pub fn is_centered(graded: Calibration, offset: Vector = Vector.zero()) -> Bool {
  stored = graded.coefficients
  found = position(Reading { x: stored.offset_x, y: stored.offset_y, z: stored.offset_z })
  (found - offset).length() <= 10.0
}
