// Calibrates modules that can only store gains that are multiples of a step.

import vectors { vec3 }
import ../arithmetic { GainStep, Reading, Register, correct }
import ../compass {
  calibrate, calibrate_with_references, calibrate_with_references_and_step, calibrate_with_step,
}
import ../criteria { AngleLimits, Criteria }
import ../directions { Direction }
import ../pointing { PointingVerdict }
import ../verdict { Calibration, Report }
import ./helpers/constants { default_criteria }
import ./helpers/drawn { Skew, distortion_of }
import ./helpers/paths { axes, axis_references, spiral, stops_at }
import ./helpers/sensors { Sensor, perfect, readings_of }

const steps: List<GainStep> = [1, 2, 4, 8, 16, 32, 64, 128, 256]

const path = spiral(1000) + stops_at(axes, 10)

// A perfect module, except that its x axis is this many times as sensitive.
fn with_x(sensitivity: F64) -> List<Reading> {
  readings_of(
    Sensor { ..perfect, distortion: [axes[0].scale(sensitivity), axes[2], axes[4]] },
    path,
  )
}

// It also checks that the readings are corrected by the coefficients in the report, or not at all.
fn report_of(raw: [Reading], step: GainStep) -> Report {
  var readings = copy raw, expected = copy raw
  report = calibrate_with_step(edit readings, default_criteria, step)
  if report.verdict.calibration() is some(graded) { correct(graded.coefficients, edit expected) }
  expect readings == expected
  report
}

// The three offsets, and then the gains xx, yy, zz, xy, xz and yz.
fn registers(graded: Calibration) -> List<Int> {
  Register.all.map(register => Int(graded.coefficients.widened().get(register)))
}

fn outcome(raw: [Reading], step: GainStep) -> Text {
  match report_of(raw, step).verdict {
    :passed(grade, graded) => "{grade.name} {registers(graded)}"
    :failed(graded) => "failed {registers(graded)}"
    :refused(overflows) =>
      overflows.map(over => "refused {over.register.name}={over.value}").join(", ")
    :retest(_) => "retest"
  }
}

test "offsets aren't rounded to the step" {
  raw = readings_of(Sensor { ..perfect, offset: vec3(501.0, -303.0, 207.0) }, path)
  expect outcome(raw, 256) == "a [501, -303, 207, 16384, 16384, 16384, 0, 0, 0]"
}

fn outcome_with_x(sensitivity: F64, step: GainStep) -> Text { outcome(with_x(sensitivity), step) }

test outcome_with_x {
  1.25, 1    => "a [0, 0, 0, 13107, 16384, 16384, 0, 0, 0]"
  1.25, 2    => "a [0, 0, 0, 13108, 16384, 16384, 0, 0, 0]"
  1.25, 16   => "a [0, 0, 0, 13104, 16384, 16384, 0, 0, 0]"
  1.25, 64   => "a [0, 0, 0, 13120, 16384, 16384, 0, 0, 0]"
  // The module is graded on the rounded gains, so a coarse step can cost it its grade or its pass.
  2.0, 256   => "a [0, 0, 0, 8192, 16384, 16384, 0, 0, 0]"
  2.03, 1    => "a [0, 0, 0, 8071, 16384, 16384, 0, 0, 0]"
  2.03, 256  => "b [0, 0, 0, 8192, 16384, 16384, 0, 0, 0]"
  4.12, 1    => "a [0, 0, 0, 3977, 16384, 16384, 0, 0, 0]"
  4.12, 256  => "failed [0, 0, 0, 4096, 16384, 16384, 0, 0, 0]"
  // A gain that's rounded past the end of its field is refused, and isn't rounded down to fit.
  0.501, 128 => "a [0, 0, 0, 32640, 16384, 16384, 0, 0, 0]"
  0.501, 256 => "refused gain_xx=32768"
  0.4, 256   => "refused gain_xx=40960"
}

fn outcome_when_sheared(step: GainStep) -> Text {
  distortion = [vec3(1.0, 0.05, 0.0), vec3(0.05, 1.0, 0.0), axes[4]]
  outcome(readings_of(Sensor { ..perfect, distortion }, path), step)
}

test outcome_when_sheared {
  1  => "a [0, 0, 0, 16425, 16425, 16384, -821, 0, 0]"
  2  => "a [0, 0, 0, 16426, 16426, 16384, -820, 0, 0]"
  64 => "a [0, 0, 0, 16448, 16448, 16384, -832, 0, 0]"
}

test "a fixture that never turned is told to repeat the whole tumble, with a step too" {
  raw = List.filled(1000, Reading { x: 3000, y: 0, z: 0 })
  expect report_of(raw, 64).verdict == :retest(:missing_directions(Direction.all()))
}

test "a step doesn't change what half a tumble is told that it missed" {
  raw = readings_of(Sensor {}, spiral(1000)[500..])
  expect report_of(raw, each(steps)).verdict
    == :retest(:missing_directions(Direction.all().filter(direction => direction.z < 0)))
}

test "a module whose gains all round to zero gets a retest, with every reading disturbed" {
  raw = readings_of(Sensor { ..perfect, field: 20_000.0 }, path)
  var readings = copy raw
  report = calibrate_with_step(edit readings, Criteria { field: 100 }, 256)
  expect report.verdict == :retest(:missing_directions(Direction.all()))
  expect report.disturbed.size == raw.size and readings == raw
}

type StepNumber = Int where 0 <= it <= 8

test "each gain is the one for no step, rounded, and a step of 1 changes nothing" (
  skews: [Skew; 6],
  number: StepNumber,
  seed: Int,
) {
  (raw, step) =
    (readings_of(Sensor { distortion: distortion_of(skews) }, path, seed), steps[number])
  var readings = copy raw
  plain = calibrate(edit readings, default_criteria)
  expect report_of(raw, 1) == plain

  exact = registers(plain.verdict.calibration() else panic("it's a good module"))
  rounded = exact[3..].map(gain => (F64(gain) / F64(step) + 0.5).floor() * F64(step))
  expect report_of(raw, step).verdict.calibration() is some(graded)
    and registers(graded)[..3] == exact[..3]
    and registers(graded)[3..].map(gain => F64(gain)) == rounded
}

const six = axis_references(first: 1000, count: 10)

// It also checks that the references leave the coefficients as they are for the same step.
fn verdict_with_references(raw: [Reading], step: GainStep) -> PointingVerdict {
  var readings = copy raw, expected = copy raw
  plain = calibrate_with_step(edit expected, default_criteria, step)
  report =
    calibrate_with_references_and_step(edit readings, default_criteria, six, AngleLimits {}, step)
  expect report.verdict.calibration() == plain.verdict.calibration()
  expect report.disturbed == plain.disturbed and readings == expected
  report.verdict
}

test "a module with references gets rounded gains" {
  expect verdict_with_references(with_x(1.25), 64) is :passed(:a, graded, found)
    and registers(graded) == [0, 0, 0, 13_120, 16_384, 16_384, 0, 0, 0]
    and found.angles == [0, 0, 0, 0, 0, 0]
}

test "a module that points wrong gets rounded gains" {
  expect verdict_with_references(with_x(-1.25), 64) is :points_wrong(graded, found, some(wiring))
    and registers(graded) == [0, 0, 0, 13_120, 16_384, 16_384, 0, 0, 0]
    and found.angles == [18_000, 18_000, 0, 0, 0, 0]
    and "{wiring.x} {wiring.y} {wiring.z}" == "-x +y +z"
}

test "the angles are those of the rounded gains" {
  // Its xy gain of -115 rounds to 0, which leaves x and y 0.4 degrees off.
  distortion = [vec3(1.0, 0.007, 0.0), vec3(0.007, 1.0, 0.0), axes[4]]
  raw = readings_of(Sensor { ..perfect, distortion }, path)
  expect verdict_with_references(raw, 1) is :passed(:a, _, exact)
    and exact.angles == [0, 0, 0, 0, 0, 0]
  expect verdict_with_references(raw, 256) is :passed(:a, _, rounded)
    and rounded.angles == [41, 41, 41, 41, 0, 0]
}

test "good references don't make up for what a step costs a module" {
  expect verdict_with_references(with_x(2.03), 256) is :passed(:b, _, _)
  expect verdict_with_references(with_x(4.12), 256) is :not_passed(:failed(_))
  expect verdict_with_references(with_x(0.501), 256) is :not_passed(:refused(_))
}

test "with references too, a step of 1 changes nothing" {
  raw = with_x(each(1.25, -1.25, 0.4, 0.0))
  var readings = copy raw
  expect calibrate_with_references(edit readings, default_criteria, six, AngleLimits {}).verdict
    == verdict_with_references(raw, 1)
}
