// Spikes don't cost a good module its grade, whatever the fixture does.

import random
import vectors { vec3 }
import ../compass { calibrate, calibrate_with_step }
import ../fit/linear { Vector }
import ./helpers/constants { default_criteria }
import ./helpers/drawn { Between, DenseSweep, LightSweep, Order, Point, Scale, Stops }
import ./helpers/paths {
  cube_poses, helix, in_short_moves, jam, spiral, stops_at, tilted, tumble, with_stops,
}
import ./helpers/sensors { Sensor, disturb, perfect, readings_of }
import ./helpers/verdicts { is_centered, verdict_of, with_spikes }

test "the spikes are rejected, and nothing else" {
  var rng = random.new(each(0..3)), readings = readings_of(Sensor {}, tumble(600))
  disturb(edit readings, 15, 8000.0, 40_000.0, edit rng)
  report = calibrate(edit readings, default_criteria)
  expect report.verdict is :passed(:a, _)
  expect report.disturbed == List.filled_by(40, i => Size(i * 15))
}

test "scattered spikes don't put a good module in doubt" (seed: Int) {
  var rng = random.new(seed), readings = Sensor {}.read(tumble(2000), edit rng)
  disturb(edit readings, 20, 300.0, 20_000.0, edit rng)
  expect verdict_of(readings) is :passed(:a, _)
}

test "a fixture that only reads at one pose in each direction passes, despite spikes" {
  var rng = random.new(each(0..5))
  var readings = Sensor {}.read(stops_at(cube_poses(), 40), edit rng)
  disturb(edit readings, 20, 300.0, 6000.0, edit rng)
  expect verdict_of(readings) is :passed(:a, _)
}

test "a good module with spikes passes, whether or not it's read between the poses" {
  var rng = random.new(each(0..3))
  path = each(with_stops(tumble(1000), cube_poses(), 200), stops_at(cube_poses(), 40))

  // At the poses alone, the spikes include each stop's first reading, or its last, or neither.
  var readings = Sensor { ..perfect, noise: 0.003 }.read(path, edit rng)
  disturb(edit readings[each(0, 19, 7)..], 20, 900.0, 9000.0, edit rng)
  expect verdict_of(readings) is :passed(:a, _)
}

test "however the fixture stops, a good module with scattered spikes passes" (
  sweep: DenseSweep,
  stops: Stops,
  seed: Int,
) {
  expect with_spikes(stops.added_to(sweep), seed) is :passed(:a, _)
}

// Each direction has enough readings that the spikes of other poses won't be a quarter of them.
fn poses_only(more_poses: Size) -> List<Vector> {
  stops_at(cube_poses(), 100) + stops_at(tumble(more_poses), 40)
}

test "a good module that's only read at its poses passes, though each stop begins with a spike" (
  more_poses: u8,
  seed: Int,
) {
  expect with_spikes(poses_only(more_poses), seed) is :passed(:a, _)
}

test "a direction that draws six times its share of the stops' first readings isn't doubtful" {
  expect with_spikes(poses_only(34), seed: -32_767) is :passed(:a, _)
}

test "a direction isn't doubtful because three others happen to draw only one spike" {
  expect with_spikes(poses_only(136), seed: 101) is :passed(:a, _)
}

test "a direction isn't doubtful because its five spikes happen to have about the same length" {
  expect with_spikes(poses_only(171), seed: 6656) is :passed(:a, _)
}

test "three spikes that land near the ellipsoid in one direction don't cost a module grade A" {
  path = stops_at(cube_poses() + tumble(196), 40)
  expect with_spikes(path, seed: 493_912_073_154) is :passed(:a, _)
}

// A relay adds `push` counts to every `nth` reading.
fn with_relay(take path: List<Vector>, nth: Int, push: Vector) -> List<Vector> {
  for at in 0..path.size by nth { path[at] += push.scale(1.0 / 3000.0) }
  path
}

test "a relay doesn't fail a good module on a long, slow tumble" {
  var readings = readings_of(perfect, with_relay(helix(100_000, 1.8), 50, vec3(170.0, 0.0, 0.0)))
  verdict = calibrate_with_step(edit readings, default_criteria, each(1, 64)).verdict
  expect verdict is :passed(:a, graded) and is_centered(graded)
}

// In tenths of a degree a reading. The faster turns are only slow near the poles.
type Pace = Int where 5 <= it <= 60
type Push = Int where 150 <= it <= 1500
type Period = Int where 30 <= it <= 60

test "however slowly a long tumble turns, a relay doesn't cost a good module its grade" (
  pace: Pace,
  push: Push,
  toward: Point,
  period: Period,
) {
  set_time_limit(120s)
  path = helix(80_000, F64(pace) / 10.0)
  readings = readings_of(perfect, with_relay(path, period, tumble(1000)[toward].scale(F64(push))))
  expect verdict_of(readings) is :passed(:a, _)
}

test "a good module that's read in short moves passes, despite spikes" (
  between: Between,
  seed: Int,
) {
  expect with_spikes(in_short_moves(between), seed) is :passed(:a, _)
}

// Whether a perfect module gets grade A, as it is and with every 50th reading doubled, and just
// those are listed.
fn passes_with_doubles(path: [Vector]) -> Bool {
  doubled = List.filled_by(path.size.ceil_div(50), i => Size(50 * i))
  var readings = readings_of(perfect, path), spiked = copy path
  for at in doubled { spiked[at] = path[at].scale(2.0) }
  var with_doubles = readings_of(perfect, spiked)
  (plain, report) =
    (calibrate(edit readings, default_criteria), calibrate(edit with_doubles, default_criteria))
  plain.verdict is :passed(:a, _)
    and plain.disturbed.is_empty()
    and report.verdict is :passed(:a, _)
    and report.disturbed == doubled
}

expect passes_with_doubles(in_short_moves(4))

expect passes_with_doubles(jam() + spiral(1000))

test "however often part of the sphere is read, a good module passes, despite spikes" (
  repeat: LightSweep,
  scale: Scale,
  order: Order,
  top: Point,
  seed: Int,
) {
  var rng = random.new(seed)
  again = tilted(repeat.path(scale).filter(unit => unit.z > 0.1), tumble(1000)[top])
  var readings = Sensor {}.read(order.joined(again, tumble(2000), edit rng), edit rng)
  disturb(edit readings, 100, 900.0, 9000.0, edit rng)
  expect verdict_of(readings) is :passed(:a, _)
}
