// The plain cases of `calibrate`. Each harder subject has a file in tests/.

import vectors { vec3 }
import ./arithmetic { Correction }
import ./fit/linear { Vector }
import ./tests/helpers/constants { default_criteria, identity }
import ./tests/helpers/drawn { Shift, Skew, distortion_of, offset_of }
import ./tests/helpers/paths { spiral, tumble }
import ./tests/helpers/sensors { Sensor, perfect, readings_of, shifted_and_stretched, undistorted }
import ./tests/helpers/verdicts { distance, verdict_of }
import ./verdict { Verdict }

test "a good module passes, and then reads the true field" (skews: [Skew; 6], shifts: [Shift; 3]) {
  sensor = Sensor { offset: offset_of(shifts), distortion: distortion_of(skews), noise: 0.001 }
  path = tumble(300)
  var readings = readings_of(sensor, path)
  report = calibrate(edit readings, default_criteria)
  expect report.verdict is :passed(:a, _) and report.disturbed.is_empty()
  for i, reading in readings { expect distance(reading, path[i].scale(3000.0)) < 30.0 }
}

fn outcome(noise: F64) -> Text {
  match verdict_of(readings_of(Sensor { noise }, tumble(2000))) {
    :passed(grade, _) => grade.name
    :failed(_) => "failed"
    :refused(_) => "refused"
    :retest(:too_many_disturbed) => "disturbed"
    :retest(:disturbed_directions(_)) => "doubtful"
    :retest(:missing_directions(_)) => "missing"
  }
}

test outcome {
  0.0   => "a"
  0.008 => "a"
  0.016 => "b"
  0.028 => "failed"
  0.045 => "disturbed"
}

test "the grade is of the rounded coefficients, even where rounding is all of the error" {
  // This center is half a count from any offset, which is 2% of so weak a field.
  sensor = Sensor { field: 40.0, offset: vec3(0.5, 0.5, 0.5), distortion: undistorted, noise: 0.0 }
  var off_center = readings_of(sensor, tumble(2000))
  var centered = readings_of(Sensor { ..sensor, offset: Vector.zero() }, tumble(2000))
  expect calibrate(edit centered, Criteria { field: 40 }).verdict is :passed(:a, _)
  expect calibrate(edit off_center, Criteria { field: 40 }).verdict is :failed(_)
}

test "a weak axis is refused, with the gain that it would need" {
  z = each(0.49, 0.4, 0.1)
  distortion = [undistorted[0], undistorted[1], vec3(0.0, 0.0, z)]
  raw = readings_of(Sensor { distortion, noise: 0.001 }, tumble(600))
  var readings = copy raw
  :refused([overflow]) =
    calibrate(edit readings, default_criteria).verdict else panic("not one refusal")
  expect overflow.register == :gain_zz and (F64(overflow.value) * z).is_near(16_384.0, 50.0)
  expect readings == raw
}

test "two weak axes are both listed in a refusal, and the readings are left alone" {
  distortion = [undistorted[0].scale(0.4), undistorted[1], undistorted[2].scale(0.25)]
  raw = readings_of(Sensor { ..perfect, distortion }, spiral(1000))
  var readings = copy raw
  :refused([x, z]) =
    calibrate(edit readings, default_criteria).verdict else panic("not two refusals")
  expect x.register == :gain_xx and (x.value - 40_960).abs() <= 5
  expect z.register == :gain_zz and (z.value - 65_536).abs() <= 5
  expect readings == raw
}

test "readings that were corrected need no more correction" {
  var readings = readings_of(shifted_and_stretched, spiral(1000))
  expect calibrate(edit readings, default_criteria).verdict is :passed(:a, first)
    and first.coefficients.widened()
      == Correction { ..identity, offset_x: 500, offset_y: -300, offset_z: 200, gain_xx: 13_107 }

  corrected = copy readings
  expect calibrate(edit readings, default_criteria).verdict is :passed(:a, second)
    and second.coefficients.widened() == identity
  expect readings == corrected
}

test "readings of zero count toward the share of disturbed ones, and against no direction" {
  (sweep, zero) = (readings_of(perfect, spiral(1000)), Reading { x: 0, y: 0, z: 0 })
  var readings = sweep + List.filled(111, zero)
  report = calibrate(edit readings, default_criteria)
  expect report.verdict is :passed(:a, _)
  expect report.disturbed == List.filled_by(111, i => Size(1000 + i))
  expect verdict_of(sweep + List.filled(112, zero)) == :retest(:too_many_disturbed)
}

// The spike is one reading in 1,001, and one in the 46 of +x.
fn with_one_spike(criteria: Criteria) -> Verdict {
  var readings = readings_of(perfect, spiral(1000)) + [Reading { x: 6000, y: 0, z: 0 }]
  calibrate(edit readings, criteria).verdict
}

test "the station's limit on the share of disturbed readings is exact" {
  expect with_one_spike(Criteria { ..default_criteria, max_disturbed_share: 10 }) is :passed(:a, _)
  expect with_one_spike(Criteria { ..default_criteria, max_disturbed_share: 9 })
    == :retest(:too_many_disturbed)
}

test "the station's limit on one direction's share of disturbed readings is exact" {
  expect with_one_spike(Criteria { ..default_criteria, max_disturbed_per_direction: 218 })
    is :passed(:a, _)
  expect with_one_spike(Criteria { ..default_criteria, max_disturbed_per_direction: 217 })
    == :retest(:disturbed_directions([Direction { x: 1, y: 0, z: 0 }]))
}
