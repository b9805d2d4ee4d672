import random
import vectors { vec3 }
import ./arithmetic { correct }
import ./compass { calibrate, calibrate_with_references }
import ./tests/helpers/constants { default_criteria }
import ./tests/helpers/drawn { LowNoise }
import ./tests/helpers/paths { axes, axis_references, spiral, stops_at }
import ./tests/helpers/sensors { Sensor, disturb, perfect, readings_of, shifted_and_stretched }

const posed_tumble = spiral(1000) + stops_at(axes, 40)

const six = axis_references(first: 1000, count: 40)

fn turned(degrees: F64) -> Sensor {
  (sine, cosine) = (degrees.to_radians().sin(), degrees.to_radians().cos())
  Sensor { ..perfect, distortion: [vec3(cosine, -sine, 0.0), vec3(sine, cosine, 0.0), axes[4]] }
}

// Calibrates both ways, and checks what has to hold between the two reports.
fn report_of(
  raw: [Reading],
  references: [Reference] = six,
  limits: AngleLimits = AngleLimits {},
) -> PointingReport {
  var corrected = copy raw, readings = copy raw
  plain = calibrate(edit corrected, default_criteria)
  report = calibrate_with_references(edit readings, default_criteria, references, limits)
  expect report.disturbed == plain.disturbed
  expect readings == if report.verdict is :retest(_, _) { raw } else { corrected[..] }
  match report.verdict {
    :passed(:a, graded, _) => expect plain.verdict == :passed(:a, graded)
    :passed(:b, graded, _) | :points_wrong(graded, _, _) =>
      expect plain.verdict is :passed(_, same) and same == graded
    :retest(_, _) => expect plain.verdict is :passed(_, _)
    :not_passed(same) => expect same == plain.verdict and same is not :passed(_, _)
  }

  report
}

fn outcome(
  raw: [Reading],
  references: [Reference] = six,
  limits: AngleLimits = AngleLimits {},
) -> Text {
  match report_of(raw, references, limits).verdict {
    :passed(grade, _, found) => "{grade.name} {found.angles} worst {found.worst_reference}"
    :points_wrong(_, found, none) => "wrong {found.angles} worst {found.worst_reference}"
    :points_wrong(_, found, some(wiring)) => "wired {wiring.x} {wiring.y} {wiring.z} {found.angles}"
    :retest(unusable, missing) => "retest {unusable} {missing}"
    :not_passed(_) => "not passed"
  }
}

test "a module whose metal is corrected points true" {
  expect outcome(readings_of(shifted_and_stretched, posed_tumble)) == "a [0, 0, 0, 0, 0, 0] worst 0"
}

fn with_spikes(seed: Int) -> List<Reading> {
  var rng = random.new(seed), raw = Sensor { ..perfect, noise: 0.003 }.read(posed_tumble, edit rng)
  disturb(edit raw, 20, 900.0, 9000.0, edit rng)
  raw
}

test "a good module with noise and spikes gets grade A" {
  expect report_of(with_spikes(each(0..50))).verdict is :passed(:a, _, _)
}

test "wherever the spikes land, references don't cost a good module grade A" (seed: Int) {
  var raw = with_spikes(seed)
  is_a = report_of(raw).verdict is :passed(:a, _, _)
  expect is_a == (calibrate(edit raw, default_criteria).verdict is :passed(:a, _))
}

test "ten spikes that happen to land in one direction still mean the tumble's retest" {
  expect report_of(with_spikes(88_046_829_568)).verdict
    == :not_passed(:retest(:disturbed_directions([Direction { x: -1, y: 1, z: 1 }])))
}

fn turned_by(degrees: F64) -> Text { outcome(readings_of(turned(degrees), posed_tumble)) }

test turned_by {
  2.0 => "b [201, 201, 201, 201, 0, 0] worst 0"
  5.0 => "wrong [500, 500, 500, 500, 0, 0] worst 0"
}

fn grade_under(grade_a_angle: Int, grade_b_angle: Int) -> Text {
  outcome(readings_of(turned(2.0), posed_tumble), six, AngleLimits { grade_a_angle, grade_b_angle })
    .cut(' ').0
}

test grade_under {
  201, 201 => "a"
  200, 201 => "b"
  200, 200 => "wrong"
  0, 1000  => "b"
}

test "limits of zero pass a perfect module" {
  limits = AngleLimits { grade_a_angle: 0, grade_b_angle: 0 }
  expect report_of(readings_of(perfect, posed_tumble), six, limits).verdict is :passed(:a, _, _)
}

// A perfect module whose x, y and z measure the field along these of `axes`.
fn wired(x: Size, y: Size, z: Size) -> Text {
  outcome(readings_of(Sensor { ..perfect, distortion: [axes[x], axes[y], axes[z]] }, posed_tumble))
}

test wired {
  1, 2, 4 => "wired -x +y +z [18000, 18000, 0, 0, 0, 0]"
  2, 1, 4 => "wired +y -x +z [9000, 9000, 9000, 9000, 0, 0]"
  2, 5, 0 => "wired +y -z +x [9000, 9000, 9000, 9000, 9000, 9000]"
}

test "each swap or reversal is named, through a module's metal, noise and spikes" {
  (x, y, z) = (each(0..6), each(0..6), each(0..6))
  if x / 2 == y / 2 or y / 2 == z / 2 or z / 2 == x / 2 or (x, y, z) == (0, 2, 4) { return }

  measured =
    posed_tumble.map(field => vec3(field.dot(axes[x]), field.dot(axes[y]), field.dot(axes[z])))
  var rng = random.new(1), raw = Sensor {}.read(measured, edit rng)
  disturb(edit raw, 20, 900.0, 9000.0, edit rng)
  names = ["+x", "-x", "+y", "-y", "+z", "-z"]
  expect outcome(raw).starts_with("wired {names[x]} {names[y]} {names[z]} ")
}

test "a swap is named only if undoing it brings every reference within grade B's limit" {
  expect turned_by(92.9).starts_with("wired -y +x +z ")
  expect turned_by(93.1).starts_with("wrong ")

  // The last reference is wrong in a way that the reversal of x doesn't explain.
  var raw = readings_of(Sensor { ..perfect, distortion: [axes[1], axes[2], axes[4]] }, posed_tumble)
  for edit reading in raw[1229..] { reading = Reading { x: 1800, y: 0, z: -2400 } }

  expect outcome(raw) == "wrong [18000, 18000, 0, 0, 0, 3687] worst 0"
}

// A perfect module, except for the last `count` readings of reference 0.
fn ending_with(count: Size, x: i16, y: i16) -> List<Reading> {
  var raw = readings_of(perfect, posed_tumble)
  for edit reading in raw[1040 - count..1040] { reading = Reading { x, y, z: 0 } }

  raw
}

test "a quarter of a reference may point elsewhere, and no more" {
  expect outcome(ending_with(10, 2400, 1800)) == "a [0, 0, 0, 0, 0, 0] worst 0"
  expect outcome(ending_with(11, 2400, 1800)) == "wrong [3687, 0, 0, 0, 0, 0] worst 0"
}

test "a quarter of a reference may be disturbed, and no more" {
  expect outcome(ending_with(10, 6000, 0)) == "a [0, 0, 0, 0, 0, 0] worst 0"
  expect outcome(ending_with(11, 6000, 0)) == "retest [0] []"
  count = each(10, 11)
  expect report_of(ending_with(count, 6000, 0)).disturbed
    == List.filled_by(count, i => Size(1040 - count + i))
}

test "a reference needs only the minimum, however many readings were disturbed elsewhere" {
  var raw = readings_of(perfect, spiral(10_000) + stops_at(axes, 10))
  doubled = List.filled_by(500, i => Size(20 * i))
  for at in doubled {
    raw[at] = Reading { x: 2 * raw[at].x, y: 2 * raw[at].y, z: 2 * raw[at].z }
  }

  whole = axis_references(first: 10_000, count: 10)
  expect report_of(raw, whole).disturbed == doubled
  expect outcome(raw, whole) == "a [0, 0, 0, 0, 0, 0] worst 0"
  expect outcome(raw, whole.map(one => Reference { ..one, count: 3 })).starts_with("a ")
  expect outcome(raw, whole.map(one => Reference { ..one, count: 2 }))
    == "retest [0, 1, 2, 3, 4, 5] []"
}

test "references are numbered by their place in the list" {
  expect outcome(ending_with(11, 2400, 1800), six.reversed())
    == "wrong [0, 0, 0, 0, 0, 3687] worst 5"
  expect outcome(ending_with(11, 6000, 0), six.reversed()) == "retest [5] []"
}

test "an axis with no reference is named in a retest" {
  expect outcome(readings_of(shifted_and_stretched, posed_tumble), six[..5]) == "retest [] [-z]"
  expect outcome(readings_of(shifted_and_stretched, posed_tumble), [])
    == "retest [] [-x, -y, -z, +z, +y, +x]"
}

test "a retest names all that's wrong with the references, even if the module points wrong" {
  short = [0, 1, 2, 3].map(i => Reference { ..six[i], count: 2 + i % 2 })
  expect outcome(readings_of(turned(30.0), posed_tumble), short) == "retest [0, 2] [-z, +z]"
}

// Forty readings of +x, and their reference if they're added to the posed tumble.
const more_on_x = List.filled(40, Reading { x: 3000, y: 0, z: 0 })
const seventh = Reference { ..six[0], first: 1240 }

test "a reference between two axes is judged, but stands for neither" {
  raw = readings_of(perfect, posed_tumble) + more_on_x
  seven = six + [Reference { ..seventh, direction: Reading { x: 1, y: 1, z: 0 } }]
  expect outcome(raw, seven) == "wrong [0, 0, 0, 0, 0, 0, 4501] worst 6"
  expect outcome(raw, seven[1..]) == "retest [] [+x]"
}

test "a good reference only replaces an unusable one once that's left out of the list" {
  expect outcome(ending_with(11, 6000, 0)) == "retest [0] []"
  (raw, seven) = (ending_with(11, 6000, 0) + more_on_x, six + [seventh])
  expect outcome(raw, seven) == "retest [0] []"

  report = report_of(raw, seven[1..])
  expect report.verdict is :passed(:a, _, _)
  expect report.disturbed == List.filled_by(11, i => Size(1029 + i))
}

test "long or many good references in the same direction don't outweigh a bad one" {
  raw = ending_with(11, 2400, 1800) + List.filled(6000, Reading { x: 3000, y: 0, z: 0 })
  count = each(3, 6000)
  more = List.filled_by(6000 / count, i => Reference { ..six[0], first: 1240 + i * count, count })
  expect report_of(raw, more + six).verdict is :points_wrong(_, found, none)
    and found.worst_reference == more.size
}

test "a module that's refused is refused as ever, however it points" {
  raw = readings_of(
    Sensor { ..perfect, distortion: [axes[1], axes[2], axes[4].scale(0.4)] },
    posed_tumble,
  )
  expect report_of(raw, six[..each(0, 6)]).verdict is :not_passed(:refused([overflow]))
    and overflow.register == :gain_zz
}

test "good references don't improve a module that's noisy" {
  limits = AngleLimits { grade_a_angle: 1000, grade_b_angle: 1000 }
  expect report_of(readings_of(Sensor { noise: 0.012 }, posed_tumble), six, limits).verdict
    is :passed(:b, _, _)
  expect report_of(readings_of(Sensor { noise: 0.028 }, posed_tumble), six, limits).verdict
    is :not_passed(:failed(_))
  expect report_of(readings_of(Sensor { noise: 0.045 }, posed_tumble), six, limits).verdict
    is :not_passed(:retest(_))
}

type Tilt = Int where 0 <= it <= 1200

// This goes by the module's output in floating point, and so checks the table of cosines too.
test "a module that passes is within its limit, and one that points wrong isn't" (
  tilt: Tilt,
  noise: LowNoise,
  limits: AngleLimits,
  seed: Int,
) {
  var readings = readings_of(
    Sensor { ..turned(F64(tilt) / 100.0), noise: F64(noise) / 1000.0 },
    posed_tumble,
    seed,
  )
  verdict = report_of(readings, six, limits).verdict
  graded = verdict.calibration() else panic("it should be graded")
  correct(graded.coefficients, edit readings)
  if verdict is :passed(grade, _, _) {
    limit = if grade is :a { limits.grade_a_angle } else { limits.grade_b_angle }
    expect is_mostly_true(readings, F64(limit))
  } else {
    expect not is_mostly_true(readings, F64(limits.grade_b_angle) - 0.01)
  }
}

fn is_mostly_true(output: [Reading], hundredths: F64) -> Bool {
  [0, 1, 2, 3, 4, 5].all(i => {
    within = output[six[i].first..six[i].end()].count(reading => {
      point = vec3(F64(reading.x), F64(reading.y), F64(reading.z))
      point.cross(axes[i]).length().atan2(point.dot(axes[i])).to_degrees() * 100.0 <= hundredths
    })

    within >= 30
  })
}
