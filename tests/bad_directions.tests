// A module that's bad in some directions never passes, whatever the fixture does.

import random { Rng }
import vectors { vec3 }
import ../arithmetic { Reading }
import ../compass { calibrate, calibrate_with_step }
import ../criteria { Criteria }
import ../directions { Direction }
import ../fit/ellipsoid { position }
import ../fit/linear { Vector }
import ../samples { by_direction }
import ./helpers/constants { default_criteria, up }
import ./helpers/drawn {
  Between, DenseSweep, LightSweep, LowNoise, Noise, Order, Point, Rest, Rests, Scale, Stops,
  resting,
}
import ./helpers/paths {
  axes, cube_poses, direction_of, helix, in_short_moves, jam, spiral, tumble, unit_toward,
  with_stops,
}
import ./helpers/sensors { Sensor, perfect, readings_of }
import ./helpers/verdicts { verdict_of, with_spikes }

// A module that reads `stretch` times too long wherever `is_bad` holds.
fn stretched(path: [Vector], stretch: F64, is_bad: fn(Vector) -> Bool) -> List<Vector> {
  path.map(unit => if is_bad(unit) { unit.scale(stretch) } else { unit })
}

// A module that's perfect, except that it reads `stretch` times too long near the unit vector
// `toward`. That's 35 of its 1,000 readings.
fn with_bad_patch(toward: Vector, stretch: F64) -> List<Reading> {
  readings_of(perfect, stretched(tumble(1000), stretch, unit => unit.dot(toward) > 0.93))
}

test "a module that fails in one direction doesn't pass by being further off there" {
  z = vec3(0.0, 0.0, 1.0)
  expect verdict_of(with_bad_patch(z, each(0.95, 1.05))) is :failed(_)
  expect verdict_of(with_bad_patch(z, each(0.5, 0.9, 1.1, 1.3, 20.0)))
    == :retest(:disturbed_directions([up]))
}

test "a patch that's far off is noticed wherever it lies, even where four directions meet" {
  where_four_meet = vec3(0.4, 0.4, 1.0).normalize_or_zero()
  toward = each(tumble(20) + [where_four_meet])
  expect verdict_of(with_bad_patch(toward, 1.3)) is :retest(_)
}

test "a pause at a good spot doesn't hide a bad patch in the same direction" {
  pause = List.filled(each(100, 1000), vec3(0.36, 0.36, 1.0).normalize_or_zero())
  (z, paused) = (vec3(0.0, 0.0, 1.0), readings_of(perfect, pause))
  expect verdict_of(with_bad_patch(z, 1.3) + paused) == :retest(:disturbed_directions([up]))
  expect verdict_of(with_bad_patch(z, 1.05) + paused) is :failed(_)
}

test "a module whose axis clips in one direction doesn't pass" {
  sensor = Sensor { ..perfect, field: 12_000.0, offset: vec3(0.0, 0.0, 21_600.0) }
  var readings = readings_of(sensor, tumble(1000))
  report = calibrate(edit readings, Criteria { field: 12_000 })
  expect report.verdict == :retest(:disturbed_directions([up])) and report.disturbed.size == 35
}

table Fault | stretch: F64 {
  far_short | 0.7
  short     | 0.95
  long      | 1.05
  far_long  | 1.3
}

test "however the fixture pauses, a module that's bad in most of a direction never passes" (
  good: Rest,
  others: Rests,
  fault: Fault,
  noise: Noise,
) {
  // The module is only right within 4 degrees of where the fixture rests.
  spot = tumble(1000)[good.at]
  path = stretched(tumble(1000) + resting([good] + others), fault.stretch, unit => {
    direction_of(unit) == direction_of(spot) and unit.dot(spot) < 0.9975
  })

  sensor = Sensor { noise: F64(noise) / 1000.0 }
  expect verdict_of(readings_of(sensor, path)) is not :passed(_, _)
}

// A module that reads `stretch` times too long over most of +z, though not at the pose there.
fn bad_around_up(path: [Vector], stretch: F64) -> List<Reading> {
  readings_of(perfect, stretched(path, stretch, unit => 0.93 < unit.z < 0.9975))
}

test "stops at 26 poses don't hide a patch that's far off between them" {
  raw = bad_around_up(with_stops(tumble(1000), cube_poses(), each(200, 2000)), 1.3)
  var readings = copy raw
  report = calibrate(edit readings, default_criteria)
  expect report.verdict == :retest(:disturbed_directions([up])) and readings == raw
  expect report.disturbed.size == 34
  expect report.disturbed.all(at => position(raw[at]).length() > 3800.0)
}

test "stops at 26 poses don't hide a patch that fails between them" {
  readings = bad_around_up(with_stops(tumble(1000), cube_poses(), each(200, 2000)), 1.05)
  expect verdict_of(readings) is :failed(graded) and graded.worst_direction == up
}

// Whether it's over 4 degrees from every pose.
fn is_between(poses: [Vector], unit: Vector) -> Bool { poses.all(pose => unit.dot(pose) < 0.9975) }

test "however the fixture stops, a module that's bad in most of a swept direction never passes" (
  sweep: DenseSweep,
  stops: Stops,
  toward: Point,
  fault: Fault,
  noise: Noise,
) {
  // In that direction, the module is only right within 4 degrees of a pose.
  (bad, poses) = (direction_of(tumble(1000)[toward]), stops.poses())
  path = stretched(stops.added_to(sweep), fault.stretch, unit => {
    direction_of(unit) == bad and is_between(poses, unit)
  })

  sensor = Sensor { noise: F64(noise) / 1000.0 }
  expect verdict_of(readings_of(sensor, path)) is not :passed(_, _)
}

// Most of +x, which the jam doesn't reach.
fn is_low_x(unit: Vector) -> Bool {
  max(unit.y.abs(), unit.z.abs()) <= 0.4 * unit.x and unit.z < 0.1
}

test "a long, slow tumble still fails a bad module" {
  readings = readings_of(perfect, stretched(helix(100_000, 1.8), 1.05, is_low_x))
  expect verdict_of(readings) is :failed(graded) and graded.worst_direction == direction_of(axes[0])
}

fn is_around_an_axis(unit: Vector) -> Bool { axes.any(axis => 0.93 < unit.dot(axis) < 0.9975) }

test "a module that's bad in six directions doesn't pass, with four readings between stops" {
  var readings =
    readings_of(perfect, stretched(in_short_moves(4), each(1.3, 1.05), is_around_an_axis))
  expect calibrate_with_step(edit readings, default_criteria, each(1, 64)).verdict
    is not :passed(_, _)
}

// How many directions are bad, and how far off a bad reading is: the same everywhere, or drawn for
// each direction or for each reading.
type Faults = alike(DirectionCount, Fault) | by_direction(DirectionCount) | erratic(ErraticCount)
type DirectionCount = Int where 1 <= it <= 26

// An erratic fault in more than about 20 directions is an exception to NOTES.md's rule on accuracy.
type ErraticCount = Int where 1 <= it <= 19

fn Faults.count(self) -> Size {
  match self {
    :alike(count, _) | :by_direction(count) => count
    :erratic(count) => count
  }
}

// Picks the bad directions at random, and stretches the path wherever `is_bad` holds in those.
fn Faults.applied(self, path: [Vector], edit rng: Rng, is_bad: fn(Vector) -> Bool) -> List<Vector> {
  var stretches = Map<Direction, F64>()
  for direction in rng.sample(Direction.all(), @count()) {
    fault = if self is :alike(_, same) { same } else { Fault.all[rng.below(4)] }
    stretches[direction] = fault.stretch
  }

  path.map(unit => {
    stretch = stretches.get(direction_of(unit)) else return unit
    if not is_bad(unit) { return unit }
    unit.scale(if self is :erratic(_) { 1.1 + rng.float() } else { stretch })
  })
}

test "however many directions are bad, a module that's read in short moves never passes" (
  between: Between,
  faults: Faults,
  noise: LowNoise,
  seed: Int,
) {
  // In those directions, the module is only right within 4 degrees of the pose.
  var rng = random.new(seed), poses = cube_poses()
  path = faults.applied(in_short_moves(between), edit rng, unit => is_between(poses, unit))
  expect verdict_of(readings_of(Sensor { noise: F64(noise) / 1000.0 }, path, seed))
    is not :passed(_, _)
}

test "scattered spikes don't excuse six bad directions" (
  between: Between,
  fault: Fault,
  seed: Int,
) {
  path = stretched(in_short_moves(between), fault.stretch, is_around_an_axis)
  expect with_spikes(path, seed) is not :passed(_, _)
}

test "a bad module doesn't pass once its retest is added to a jam" {
  var readings = readings_of(perfect, stretched(jam() + spiral(1000), each(1.3, 1.05), is_low_x))
  expect calibrate_with_step(edit readings, default_criteria, each(1, 64)).verdict
    is not :passed(_, _)
}

test "hundreds of stops in the good part of a direction don't hide the rest" {
  var path = spiral(300)
  for y in -24..=24 by 2 {
    for x in 4..=24 by 2 {
      path.grow_by(20, unit_toward(x, y, 31))
      path.grow_by(5, unit_toward(-1, 0, -1))
    }
  }

  bad = stretched(path, each(1.3, 1.05), unit => direction_of(unit) == up and unit.x < 0.1)
  expect verdict_of(readings_of(perfect, bad)) is not :passed(_, _)
}

type SweepSize = Int where 500 <= it <= 1500

// For each direction, how far toward `side` its lowest third reaches.
fn lowest_thirds(side: Vector) -> Map<Direction, F64> {
  var thirds = Map<Direction, F64>()
  for direction, units in tumble(3000).group_by(unit => direction_of(unit)) {
    thirds[direction] = units.sorted_by(unit => unit.dot(side))[units.size / 3].dot(side)
  }

  thirds
}

test "however often the good third of a bad direction is read, the module never passes" (
  repeat: LightSweep,
  scale: Scale,
  order: Order,
  sweep: SweepSize,
  side: Point,
  faults: Faults,
  noise: LowNoise,
  seed: Int,
) {
  // The fixture only goes over the parts where the module is right again.
  (toward, thirds) = (tumble(1000)[side], lowest_thirds(tumble(1000)[side]))
  again = repeat.path(scale).filter(unit => unit.dot(toward) < thirds[direction_of(unit)])
  var rng = random.new(seed)
  path = order.joined(again, tumble(sweep), edit rng)
  bad = faults.applied(path, edit rng, unit => unit.dot(toward) > thirds[direction_of(unit)])
  expect verdict_of(readings_of(Sensor { noise: F64(noise) / 1000.0 }, bad, seed))
    is not :passed(_, _)
}
