import random
import vectors { vec3 }
import ./fit/ellipsoid { position }
import ./fit/linear { Vector }
import ./tests/helpers/constants { default_criteria }
import ./tests/helpers/drawn {
  Between, DenseSweep, Height, LightSweep, LowNoise, Order, Point, Rests, Scale, Shift, Skew, Stops,
  distortion_of, offset_of, resting,
}
import ./tests/helpers/paths {
  axes, cube_poses, helix, in_short_moves, jam, spiral, stops_at, tilted, tumble, with_stops,
}
import ./tests/helpers/sensors { Sensor, disturb, perfect, readings_of, to_reading, undistorted }
import ./tests/helpers/verdicts {
  distance, furthest_from_true, is_centered, missing_from, verdict_of, with_spikes,
}

test "a good module passes, and then reads the true field" (skews: [Skew; 6], shifts: [Shift; 3]) {
  sensor = Sensor { offset: offset_of(shifts), distortion: distortion_of(skews), noise: 0.001 }
  path = tumble(300)
  var readings = readings_of(sensor, path)
  report = calibrate(edit readings, default_criteria)
  expect report.verdict is :passed(:a, _) and report.disturbed.is_empty()
  for i, reading in readings { expect distance(reading, path[i].scale(3000.0)) < 30.0 }
}

fn outcome(noise: F64) -> Text {
  match verdict_of(readings_of(Sensor { noise }, tumble(2000))) {
    :passed(grade, _) => grade.name
    :failed(_) => "failed"
    :refused(_) => "refused"
    :retest(:too_many_disturbed) => "disturbed"
    :retest(:disturbed_directions(_)) => "doubtful"
    :retest(:missing_directions(_)) => "missing"
  }
}

test outcome {
  0.0   => "a"
  0.008 => "a"
  0.016 => "b"
  0.028 => "failed"
  0.045 => "disturbed"
}

test "the spikes are rejected, and nothing else" {
  var rng = random.new(each(0..3)), readings = readings_of(Sensor {}, tumble(600))
  disturb(edit readings, 15, 8000.0, 40_000.0, edit rng)
  report = calibrate(edit readings, default_criteria)
  expect report.verdict is :passed(:a, _)
  expect report.disturbed == List.filled_by(40, i => Size(i * 15))
}

test "a long rest doesn't cost a good module its grade" {
  path = tumble(500) + List.filled(60_000, vec3(0.6, 0.0, 0.8))
  expect verdict_of(readings_of(Sensor { noise: 0.008 }, path)) is :passed(:a, _)
}

test "however the fixture pauses, a good module passes, and then reads the true field" (
  rests: Rests,
  noise: LowNoise,
) {
  path = tumble(500) + stops_at(resting(rests), 30)
  verdict = verdict_of(readings_of(Sensor { noise: F64(noise) / 1000.0 }, path))
  expect verdict is :passed(_, graded) and furthest_from_true(graded.coefficients) < 30.0
}

test "many long stops on one side don't cost a good module its grade" {
  path = with_stops(tumble(500), tumble(24, 0.7), 8000)
  expect verdict_of(readings_of(Sensor { noise: 0.007 }, path)) is :passed(:a, _)
}

type UnevenPoses = Int where 20 <= it <= 40

test "wherever the fixture's stops lie, they don't move a good module's coefficients" (
  poses: UnevenPoses,
  lowest: Height,
  highest: Height,
  top: Point,
  noise: LowNoise,
) {
  set_time_limit(120s)
  stops = tilted(tumble(poses, F64(lowest) / 10.0, F64(highest) / 10.0), tumble(1000)[top])
  path = with_stops(tumble(500), stops, 100_000 / poses)
  verdict = verdict_of(readings_of(Sensor { noise: F64(noise) / 1000.0 }, path))
  expect verdict is :passed(_, graded) and furthest_from_true(graded.coefficients) < 30.0
}

// A motor stays on for the first 5% of this stop, and adds `push` counts to x.
fn with_motor(pose: Vector, count: Size, push: F64) -> List<Vector> {
  List.filled_by(count, i => if 20 * i < count {
    pose + vec3(push / 3000.0, 0.0, 0.0)
  } else {
    pose
  })
}

test "a motor at the start or the end of each stop doesn't move the offsets" {
  push = each(25.0, 90.0)
  var readings = readings_of(perfect, cube_poses().flat_map(pose => with_motor(pose, 2000, push)))
  if each(false, true) { readings.reverse() }
  verdict = calibrate_with_step(edit readings, default_criteria, each(1, 64)).verdict
  expect verdict is :passed(:a, graded) and is_centered(graded)
}

test "a motor doesn't fail a module whose other stops are shorter than the motor runs" {
  path =
    cube_poses().flat_map(pose => with_motor(pose, if axes.has(pose) { 2000 } else { 40 }, 90.0))
  expect verdict_of(readings_of(perfect, path)) is :passed(:a, graded) and is_centered(graded)
}

// Which twentieth of each stop is disturbed. Those of `every_20th` are spread over the stop.
type Twentieth = in_a_row(Phase) | every_20th(Phase)
type Phase = Int where 0 <= it < 20
type Twenties = Int where 10 <= it <= 40

fn Twentieth.has(self, at: Int, twenties: Twenties) -> Bool {
  match self {
    :in_a_row(phase) => at / twenties == phase
    :every_20th(phase) => at % 20 == phase
  }
}

test "whichever twentieth of each stop is disturbed, it only has a twentieth of the say" (
  disturbed: Twentieth,
  twenties: Twenties,
  toward: Point,
  has_sweep: Bool,
  seed: Int,
) {
  // The poses are up to 9 degrees out, so that the push takes some of them into another spot.
  var rng = random.new(seed), path = tumble(if has_sweep { 500 } else { 0 })
  push = tumble(1000)[toward].scale(150.0 / 3000.0)
  for exact in cube_poses() {
    pose = (exact + tumble(100)[rng.below(100)].scale(0.15)).normalize_or_zero()
    for at in 0..20 * twenties {
      path.push(if disturbed.has(at, twenties) { pose + push } else { pose })
    }
  }

  sensor = Sensor { noise: 0.001 }
  verdict = verdict_of(sensor.read(path, edit rng))
  expect verdict is :passed(:a, graded) and is_centered(graded, sensor.offset)
}

test "a fixture that only reads at one pose in each direction passes, despite spikes" {
  var rng = random.new(each(0..5))
  var readings = Sensor {}.read(stops_at(cube_poses(), 40), edit rng)
  disturb(edit readings, 20, 300.0, 6000.0, edit rng)
  expect verdict_of(readings) is :passed(:a, _)
}

test "a good module with spikes passes, whether or not it's read between the poses" {
  var rng = random.new(each(0..3))
  path = each(with_stops(tumble(1000), cube_poses(), 200), stops_at(cube_poses(), 40))

  // At the poses alone, the spikes include each stop's first reading, or its last, or neither.
  var readings = Sensor { ..perfect, noise: 0.003 }.read(path, edit rng)
  disturb(edit readings[each(0, 19, 7)..], 20, 900.0, 9000.0, edit rng)
  expect verdict_of(readings) is :passed(:a, _)
}

test "however the fixture stops, a good module with scattered spikes passes" (
  sweep: DenseSweep,
  stops: Stops,
  seed: Int,
) {
  expect with_spikes(stops.added_to(sweep), seed) is :passed(:a, _)
}

test "a good module that's only read at its poses passes, though each stop begins with a spike" (
  more_poses: u8,
  seed: Int,
) {
  expect with_spikes(poses_only(more_poses), seed) is :passed(:a, _)
}

// Each direction has enough readings that the spikes of other poses won't be a quarter of them.
fn poses_only(more_poses: Size) -> List<Vector> {
  stops_at(cube_poses(), 100) + stops_at(tumble(more_poses), 40)
}

test "a direction that draws six times its share of the stops' first readings isn't doubtful" {
  expect with_spikes(poses_only(34), seed: -32_767) is :passed(:a, _)
}

test "a direction isn't doubtful because three others happen to draw only one spike" {
  expect with_spikes(poses_only(136), seed: 101) is :passed(:a, _)
}

test "a direction isn't doubtful because its five spikes happen to have about the same length" {
  expect with_spikes(poses_only(171), seed: 6656) is :passed(:a, _)
}

test "three spikes that land near the ellipsoid in one direction don't cost a module grade A" {
  path = stops_at(cube_poses() + tumble(196), 40)
  expect with_spikes(path, seed: 493_912_073_154) is :passed(:a, _)
}

// A relay adds `push` counts to every `nth` reading.
fn with_relay(take path: List<Vector>, nth: Int, push: Vector) -> List<Vector> {
  for at in 0..path.size by nth { path[at] += push.scale(1.0 / 3000.0) }
  path
}

test "a relay doesn't fail a good module on a long, slow tumble" {
  var readings = readings_of(perfect, with_relay(helix(100_000, 1.8), 50, vec3(170.0, 0.0, 0.0)))
  verdict = calibrate_with_step(edit readings, default_criteria, each(1, 64)).verdict
  expect verdict is :passed(:a, graded) and is_centered(graded)
}

// In tenths of a degree a reading. The faster turns are only slow near the poles.
type Pace = Int where 5 <= it <= 60
type Push = Int where 150 <= it <= 1500
type Period = Int where 30 <= it <= 60

test "however slowly a long tumble turns, a relay doesn't cost a good module its grade" (
  pace: Pace,
  push: Push,
  toward: Point,
  period: Period,
) {
  set_time_limit(120s)
  path = helix(80_000, F64(pace) / 10.0)
  readings = readings_of(perfect, with_relay(path, period, tumble(1000)[toward].scale(F64(push))))
  expect verdict_of(readings) is :passed(:a, _)
}

test "a good module that's read in short moves passes, despite spikes" (
  between: Between,
  seed: Int,
) {
  expect with_spikes(in_short_moves(between), seed) is :passed(:a, _)
}

// Whether a perfect module gets grade A, as it is and with every 50th reading doubled, and just
// those are listed.
fn passes_with_doubles(path: [Vector]) -> Bool {
  doubled = List.filled_by(path.size.ceil_div(50), i => Size(50 * i))
  var readings = readings_of(perfect, path), spiked = copy path
  for at in doubled { spiked[at] = path[at].scale(2.0) }
  var with_doubles = readings_of(perfect, spiked)
  (plain, report) =
    (calibrate(edit readings, default_criteria), calibrate(edit with_doubles, default_criteria))
  plain.verdict is :passed(:a, _)
    and plain.disturbed.is_empty()
    and report.verdict is :passed(:a, _)
    and report.disturbed == doubled
}

expect passes_with_doubles(in_short_moves(4))

expect passes_with_doubles(jam() + spiral(1000))

test "however often part of the sphere is read, a good module passes, despite spikes" (
  repeat: LightSweep,
  scale: Scale,
  order: Order,
  top: Point,
  seed: Int,
) {
  var rng = random.new(seed)
  again = tilted(repeat.path(scale).filter(unit => unit.z > 0.1), tumble(1000)[top])
  var readings = Sensor {}.read(order.joined(again, tumble(2000), edit rng), edit rng)
  disturb(edit readings, 100, 900.0, 9000.0, edit rng)
  expect verdict_of(readings) is :passed(:a, _)
}

test "the grade is of the rounded coefficients, even where rounding is all of the error" {
  // This center is half a count from any offset, which is 2% of so weak a field.
  sensor = Sensor { field: 40.0, offset: vec3(0.5, 0.5, 0.5), distortion: undistorted, noise: 0.0 }
  var off_center = readings_of(sensor, tumble(2000))
  var centered = readings_of(Sensor { ..sensor, offset: Vector.zero() }, tumble(2000))
  expect calibrate(edit centered, Criteria { field: 40 }).verdict is :passed(:a, _)
  expect calibrate(edit off_center, Criteria { field: 40 }).verdict is :failed(_)
}

test "a weak axis is refused, with the gain that it would need" {
  z = each(0.49, 0.4, 0.1)
  distortion = [undistorted[0], undistorted[1], vec3(0.0, 0.0, z)]
  raw = readings_of(Sensor { distortion, noise: 0.001 }, tumble(600))
  var readings = copy raw
  :refused([overflow]) =
    calibrate(edit readings, default_criteria).verdict else panic("not one refusal")
  expect overflow.register == :gain_zz and (F64(overflow.value) * z).is_near(16_384.0, 50.0)
  expect readings == raw
}

test "with no usable readings, every direction is missing" {
  count = i16(each(0, 32_767, -32_768))
  readings = List.filled(each(0, 1, 50), Reading { x: count, y: count, z: count })
  expect missing_from(readings) == Direction.all()
}

type FewReadings = List<Reading> where it.size < 26

test "a few readings of any kind get a retest" (readings: FewReadings, any_criteria: Criteria) {
  var edited: List<Reading> = readings
  expect calibrate(edit edited, any_criteria).verdict is :retest(:missing_directions(_))
  expect edited == readings
}

test "a sensor of any size and place is judged without a panic" (
  size: u16,
  center: [i16; 3],
  any_criteria: Criteria,
) {
  offset = vec3(F64(center[0]), F64(center[1]), F64(center[2]))
  raw = readings_of(Sensor { field: F64(size), offset }, tumble(150))
  var readings = copy raw
  report = calibrate(edit readings, any_criteria)
  expect report.verdict.calibration() is not none or readings == raw
}

// Part of a tumble that has gone wrong. Heights are in tenths of the field.
type Stretch =
  | band(lowest: Height, highest: Height, skew: Skew)
  | pause(Reading)
  | line(from: Reading, to: Reading)
  | cloud(center: Reading, radius: u16)
  | patch(toward: Reading, tenths: u8)
  | anything([Reading; 30])

type Stretches = List<Stretch> where 1 <= it.size <= 4

fn Stretch.readings(self) -> List<Reading> {
  match self {
    :band(lowest, highest, skew) => {
      sensor = Sensor { field: 3000.0 + 30.0 * F64(skew) }
      readings_of(sensor, tumble(30, F64(lowest) / 10.0, F64(highest) / 10.0))
    }
    :anything(readings) => copy readings[..]
    :pause(reading) => List.filled(30, reading)
    :line(from, to) =>
      List.filled_by(30, i => to_reading(position(from).mix(position(to), F64(i) / 29.0)))
    :cloud(center, radius) => {
      var rng = random.new(1), readings = List.filled(30, center)
      disturb(edit readings, 1, 0.0, F64(radius), edit rng)
      readings
    }
    :patch(toward, tenths) => {
      middle = position(toward).normalize() else vec3(0.0, 0.0, 1.0)
      near = tumble(1000).filter(unit => unit.dot(middle) > 0.93)
      readings_of(Sensor {}, near.map(unit => unit.scale(F64(tenths) / 10.0)))
    }
  }
}

test "readings that aren't an ellipsoid are corrected or left alone" (
  stretches: Stretches,
  any_criteria: Criteria,
) {
  raw = stretches.flat_map(stretch => stretch.readings())
  var readings = copy raw, expected = copy raw
  report = calibrate(edit readings, any_criteria)
  if report.verdict.calibration() is some(graded) { correct(graded.coefficients, edit expected) }
  expect readings == expected
}

// This checks the fit, which no claim does, against what the module really is.
test "whatever goes wrong around a full tumble, a pass means true readings" (stretches: Stretches) {
  var readings =
    readings_of(Sensor {}, tumble(1200)) + stretches.flat_map(stretch => stretch.readings())
  match calibrate(edit readings, default_criteria).verdict {
    :passed(_, graded) => expect furthest_from_true(graded.coefficients) < 60.0
    :refused(_) => panic("this module's coefficients fit")
    :failed(_) | :retest(_) => {}
  }
}

test "scattered spikes don't put a good module in doubt" (seed: Int) {
  var rng = random.new(seed), readings = Sensor {}.read(tumble(2000), edit rng)
  disturb(edit readings, 20, 300.0, 20_000.0, edit rng)
  expect verdict_of(readings) is :passed(:a, _)
}
