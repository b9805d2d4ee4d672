// The plain cases of `calibrate`. Each harder subject has a file in tests/.

import vectors { vec3 }
import ./fit/linear { Vector }
import ./tests/helpers/constants { default_criteria }
import ./tests/helpers/drawn { Shift, Skew, distortion_of, offset_of }
import ./tests/helpers/paths { tumble }
import ./tests/helpers/sensors { Sensor, readings_of, undistorted }
import ./tests/helpers/verdicts { distance, verdict_of }

test "a good module passes, and then reads the true field" (skews: [Skew; 6], shifts: [Shift; 3]) {
  sensor = Sensor { offset: offset_of(shifts), distortion: distortion_of(skews), noise: 0.001 }
  path = tumble(300)
  var readings = readings_of(sensor, path)
  report = calibrate(edit readings, default_criteria)
  expect report.verdict is :passed(:a, _) and report.disturbed.is_empty()
  for i, reading in readings { expect distance(reading, path[i].scale(3000.0)) < 30.0 }
}

fn outcome(noise: F64) -> Text {
  match verdict_of(readings_of(Sensor { noise }, tumble(2000))) {
    :passed(grade, _) => grade.name
    :failed(_) => "failed"
    :refused(_) => "refused"
    :retest(:too_many_disturbed) => "disturbed"
    :retest(:disturbed_directions(_)) => "doubtful"
    :retest(:missing_directions(_)) => "missing"
  }
}

test outcome {
  0.0   => "a"
  0.008 => "a"
  0.016 => "b"
  0.028 => "failed"
  0.045 => "disturbed"
}

test "the grade is of the rounded coefficients, even where rounding is all of the error" {
  // This center is half a count from any offset, which is 2% of so weak a field.
  sensor = Sensor { field: 40.0, offset: vec3(0.5, 0.5, 0.5), distortion: undistorted, noise: 0.0 }
  var off_center = readings_of(sensor, tumble(2000))
  var centered = readings_of(Sensor { ..sensor, offset: Vector.zero() }, tumble(2000))
  expect calibrate(edit centered, Criteria { field: 40 }).verdict is :passed(:a, _)
  expect calibrate(edit off_center, Criteria { field: 40 }).verdict is :failed(_)
}

test "a weak axis is refused, with the gain that it would need" {
  z = each(0.49, 0.4, 0.1)
  distortion = [undistorted[0], undistorted[1], vec3(0.0, 0.0, z)]
  raw = readings_of(Sensor { distortion, noise: 0.001 }, tumble(600))
  var readings = copy raw
  :refused([overflow]) =
    calibrate(edit readings, default_criteria).verdict else panic("not one refusal")
  expect overflow.register == :gain_zz and (F64(overflow.value) * z).is_near(16_384.0, 50.0)
  expect readings == raw
}
