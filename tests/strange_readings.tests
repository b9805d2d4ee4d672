// No readings, however few or strange, crash the station or get a false pass.

import random
import vectors { vec3 }
import ../arithmetic { Reading, correct }
import ../compass { calibrate }
import ../criteria { Criteria }
import ../directions { Direction }
import ../fit/ellipsoid { position }
import ./helpers/constants { default_criteria }
import ./helpers/drawn { Height, Skew }
import ./helpers/paths { tumble }
import ./helpers/sensors { Sensor, disturb, readings_of, to_reading }
import ./helpers/verdicts { furthest_from_true, missing_from }

test "with no usable readings, every direction is missing" {
  count = i16(each(0, 32_767, -32_768))
  readings = List.filled(each(0, 1, 50), Reading { x: count, y: count, z: count })
  expect missing_from(readings) == Direction.all()
}

type FewReadings = List<Reading> where it.size < 26

test "a few readings of any kind get a retest" (readings: FewReadings, any_criteria: Criteria) {
  var edited: List<Reading> = readings
  expect calibrate(edit edited, any_criteria).verdict is :retest(:missing_directions(_))
  expect edited == readings
}

test "a sensor of any size and place is judged without a panic" (
  size: u16,
  center: [i16; 3],
  any_criteria: Criteria,
) {
  offset = vec3(F64(center[0]), F64(center[1]), F64(center[2]))
  raw = readings_of(Sensor { field: F64(size), offset }, tumble(150))
  var readings = copy raw
  report = calibrate(edit readings, any_criteria)
  expect report.verdict.calibration() is not none or readings == raw
}

// Part of a tumble that has gone wrong.
type Stretch =
  | band(lowest: Height, highest: Height, skew: Skew)
  | pause(Reading)
  | line(from: Reading, to: Reading)
  | cloud(center: Reading, radius: u16)
  | patch(toward: Reading, tenths: u8)
  | anything([Reading; 30])

type Stretches = List<Stretch> where 1 <= it.size <= 4

fn Stretch.readings(self) -> List<Reading> {
  match self {
    :band(lowest, highest, skew) => {
      sensor = Sensor { field: 3000.0 + 30.0 * F64(skew) }
      readings_of(sensor, tumble(30, F64(lowest) / 10.0, F64(highest) / 10.0))
    }
    :anything(readings) => copy readings[..]
    :pause(reading) => List.filled(30, reading)
    :line(from, to) =>
      List.filled_by(30, i => to_reading(position(from).mix(position(to), F64(i) / 29.0)))
    :cloud(center, radius) => {
      var rng = random.new(1), readings = List.filled(30, center)
      disturb(edit readings, 1, 0.0, F64(radius), edit rng)
      readings
    }
    :patch(toward, tenths) => {
      middle = position(toward).normalize() else vec3(0.0, 0.0, 1.0)
      near = tumble(1000).filter(unit => unit.dot(middle) > 0.93)
      readings_of(Sensor {}, near.map(unit => unit.scale(F64(tenths) / 10.0)))
    }
  }
}

test "readings that aren't an ellipsoid are corrected or left alone" (
  stretches: Stretches,
  any_criteria: Criteria,
) {
  raw = stretches.flat_map(stretch => stretch.readings())
  var readings = copy raw, expected = copy raw
  report = calibrate(edit readings, any_criteria)
  if report.verdict.calibration() is some(graded) { correct(graded.coefficients, edit expected) }
  expect readings == expected
}

// This checks the fit, which no claim does, against what the module really is.
test "whatever goes wrong around a full tumble, a pass means true readings" (stretches: Stretches) {
  var readings =
    readings_of(Sensor {}, tumble(1200)) + stretches.flat_map(stretch => stretch.readings())
  match calibrate(edit readings, default_criteria).verdict {
    :passed(_, graded) => expect furthest_from_true(graded.coefficients) < 60.0
    :refused(_) => panic("this module's coefficients fit")
    :failed(_) | :retest(_) => {}
  }
}
