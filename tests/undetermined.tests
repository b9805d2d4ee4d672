// A tumble whose readings don't determine an ellipsoid is told that all 26 directions are missing.

import math { tau }
import random
import vectors { vec3 }
import ../arithmetic { Reading }
import ../compass { calibrate, calibrate_with_step }
import ../criteria { Criteria }
import ../directions { Direction }
import ../fit/linear { Vector }
import ./helpers/constants { default_criteria }
import ./helpers/drawn { Height, Noise, Point, Shift, offset_of }
import ./helpers/paths { axes, cube_poses, never_reached, stops_at, tilted, tumble, unit_toward }
import ./helpers/sensors { Sensor, disturb, perfect, readings_of }
import ./helpers/verdicts { missing_from }

test "a ring is told to repeat the whole tumble, since its center could be on either side" {
  ring = List.filled_by(300, i => {
    angle = F64(i) * tau / 300.0
    vec3(0.75.sqrt() * angle.cos(), 0.75.sqrt() * angle.sin(), 0.5)
  })

  raw = readings_of(Sensor { ..perfect, offset: vec3(0.0, 0.0, -2400.0) }, ring)
  var readings = copy raw
  expect calibrate(edit readings, default_criteria).verdict
    == :retest(:missing_directions(Direction.all()))
  expect readings == raw
}

test "one reading that repeats doesn't cover even its own direction" {
  expect missing_from(List.filled(300, Reading { x: 0, y: 0, z: 3000 })) == Direction.all()
}

test "a ring, a narrow band or a small cap is told that every direction is missing" {
  path =
    each(tumble(300, 0.0, 0.0), tumble(300, 0.6, 0.6), tumble(300, -0.2, 0.2), tumble(300, 0.7))
  expect missing_from(readings_of(Sensor { noise: each(0.0, 0.015) }, path)) == Direction.all()
}

test "a fixture that never turned gets a retest, though its noise is a tiny ball" {
  still = tumble(300, 1.0, 1.0)
  expect missing_from(readings_of(Sensor { noise: each(0.0, 0.003) }, still)) == Direction.all()
}

type Flicker = Int where 0 <= it <= 4

// A still module, each of whose axes reads up to this many counts high.
fn flickering(flicker: [Flicker; 3], seed: Int) -> List<Reading> {
  var rng = random.new(seed)
  List.filled_by(300, _ => {
    [x, y, z] = flicker.map(most => i16(rng.below(most + 1))) else panic("there are three")
    Reading { x, y, z: 3000 + z }
  })
}

test "a fixture that never turned gets a retest, though its last digits lie on a sphere" (
  flicker: [Flicker; 3],
  seed: Int,
) {
  expect missing_from(flickering(flicker, seed)) == Direction.all()
}

expect missing_from(flickering([2, 3, 2], seed: 30)) == Direction.all()

test "a fixture that never turned gets a retest, even if the station rejects no readings" {
  var readings = readings_of(Sensor {}, tumble(300, 1.0, 1.0), seed: each(1..4))
  report = calibrate(edit readings, Criteria { ..default_criteria, disturbed_error: 10_000 })
  expect report.verdict == :retest(:missing_directions(Direction.all()))
}

test "a ring gets a retest, though under a loose limit its noise fits a flat ellipsoid" {
  var readings = readings_of(Sensor { noise: 0.015 }, tumble(1000, 0.0, 0.0), seed: each(0..3))
  report = calibrate(edit readings, Criteria { ..default_criteria, disturbed_error: 10_000 })
  expect report.verdict == :retest(:missing_directions(Direction.all()))
}

// Paths that lie on more than one ellipsoid, or very nearly.
type Undetermined =
  | ring(Height)
  | two_rings(Height, Height, second_top: Point)
  | narrow_band(Height)
  | patch(radius: PatchRadius)
  | poses(FewPoses)

type PatchRadius = Int where 0 <= it <= 45
type FewPoses = Int where 1 <= it <= 8

fn ring_at(height: Height) -> List<Vector> { tumble(300, F64(height) / 10.0, F64(height) / 10.0) }

fn Undetermined.path(self) -> List<Vector> {
  match self {
    :ring(height) => ring_at(height)
    :two_rings(first, second, top) => ring_at(first) + tilted(ring_at(second), tumble(1000)[top])
    :narrow_band(middle) =>
      tumble(300, max(F64(middle - 1) / 10.0, -1.0), min(F64(middle + 1) / 10.0, 1.0))
    :patch(degrees) => tumble(300, F64(degrees).to_radians().cos())
    :poses(count) => stops_at(tumble(count), 40)
  }
}

test "readings that don't determine an ellipsoid are told to repeat the whole tumble" (
  shape: Undetermined,
  top: Point,
  shifts: [Shift; 3],
  noise: Noise,
  has_spikes: Bool,
  seed: Int,
  any_criteria: Criteria,
) {
  sensor = Sensor { offset: offset_of(shifts), noise: F64(noise) / 1000.0 }
  var rng = random.new(seed), raw = sensor.read(tilted(shape.path(), tumble(1000)[top]), edit rng)
  if has_spikes { disturb(edit raw, 20, 900.0, 9000.0, edit rng) }
  for criteria in [default_criteria, Criteria { ..any_criteria, field: 3000 }] {
    var readings = copy raw
    expect calibrate(edit readings, criteria).verdict
      == :retest(:missing_directions(Direction.all()))
  }
}

test "spikes don't determine a narrow band's ellipsoid, even if one reading covers a direction" {
  sensor = Sensor { offset: vec3(60.0, 0.0, 0.0), noise: 0.001 }
  path = tilted(Undetermined.narrow_band(2).path(), tumble(1000)[0])
  var rng = random.new(3), readings = sensor.read(path, edit rng)
  disturb(edit readings, 20, 900.0, 9000.0, edit rng)
  tight = Criteria { ..default_criteria, grade_a_error: 0, grade_b_error: 0, disturbed_error: 2 }
  report = calibrate(edit readings, Criteria { ..tight, min_per_direction: 1 })
  expect report.verdict == :retest(:missing_directions(Direction.all()))
}

test "one spike doesn't make ten poses look like enough" {
  poses = [
    unit_toward(1, 1, -1),
    unit_toward(0, -2, -3),
    unit_toward(-1, 2, 2),
    unit_toward(1, 0, -3),
    unit_toward(-3, -3, 1),
    unit_toward(0, -1, -1),
    unit_toward(-2, 2, -3),
    unit_toward(-1, 0, -1),
    unit_toward(0, -2, 1),
    unit_toward(2, 1, 1),
  ]

  raw = readings_of(perfect, stops_at(poses, 40)) + [Reading { x: 0, y: 0, z: -3200 }]
  var readings = copy raw
  expect calibrate_with_step(edit readings, default_criteria, each(1, 64)).verdict
    == :retest(:missing_directions(Direction.all()))
  expect readings == raw
}

test "three readings of zero don't make eight poses look like enough" {
  poses = [
    unit_toward(0, 1, -1),
    unit_toward(-1, -1, 0),
    unit_toward(1, 0, 0),
    unit_toward(0, 0, -1),
    unit_toward(1, 0, 1),
    unit_toward(1, 1, 0),
    unit_toward(-1, 0, -1),
    unit_toward(1, -1, 1),
  ]

  readings = readings_of(Sensor { ..perfect, offset: vec3(1000.0, 0.0, 0.0) }, stops_at(poses, 40))
  expect missing_from(List.filled(3, Reading { x: 0, y: 0, z: 0 }) + readings) == Direction.all()
}

const edges = cube_poses().filter(pose => [pose.x, pose.y, pose.z].count(axis => axis == 0.0) == 1)

test "twelve poses are told that every direction is missing" {
  expect missing_from(readings_of(perfect, stops_at(edges, 40))) == Direction.all()
}

test "a thirteenth pose only counts if it has more readings than could be strays" {
  poses = edges + [axes[0]]
  expect missing_from(readings_of(perfect, stops_at(poses, 12))) == Direction.all()

  missing = missing_from(readings_of(perfect, stops_at(poses, 13)))
  expect missing == never_reached(poses) and missing.size == 13
}

type UpToTwelve = Int where 0 <= it <= 12
type StopLength = Int where 3 <= it <= 200

test "twelve poses or fewer are told to repeat the whole tumble, whatever strays are among them" (
  unused_poses: UpToTwelve,
  length: StopLength,
  strays: UpToTwelve,
  are_strays_alike: Bool,
  is_in_order: Bool,
  shifts: [Shift; 3],
  noise: Noise,
  seed: Int,
) {
  // The strays are within a tenth of the right length, so that most of them look like true
  // readings.
  var rng = random.new(seed)
  var path = stops_at(rng.sample(tumble(1000), 12 - unused_poses), length)
  for i, unit in rng.sample(tumble(1000), strays) {
    stray = if are_strays_alike and i > 0 { path[0] } else { unit.scale(0.9 + 0.2 * rng.float()) }
    path.insert(0, stray)
  }

  if not is_in_order { rng.shuffle(edit path) }
  sensor = Sensor { offset: offset_of(shifts), noise: F64(noise) / 1000.0 }
  expect missing_from(sensor.read(path, edit rng)) == Direction.all()
}
