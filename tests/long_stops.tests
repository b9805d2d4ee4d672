// Long stops don't cost a good module its grade, or move its coefficients.

import random
import vectors { vec3 }
import ../compass { calibrate_with_step }
import ../fit/linear { Vector }
import ./helpers/constants { default_criteria }
import ./helpers/drawn { Height, LowNoise, Point, Rests, resting }
import ./helpers/paths { axes, cube_poses, stops_at, tilted, tumble, with_stops }
import ./helpers/sensors { Sensor, perfect, readings_of }
import ./helpers/verdicts { furthest_from_true, is_centered, verdict_of }

test "a long rest doesn't cost a good module its grade" {
  path = tumble(500) + List.filled(60_000, vec3(0.6, 0.0, 0.8))
  expect verdict_of(readings_of(Sensor { noise: 0.008 }, path)) is :passed(:a, _)
}

test "however the fixture pauses, a good module passes, and then reads the true field" (
  rests: Rests,
  noise: LowNoise,
) {
  path = tumble(500) + stops_at(resting(rests), 30)
  verdict = verdict_of(readings_of(Sensor { noise: F64(noise) / 1000.0 }, path))
  expect verdict is :passed(_, graded) and furthest_from_true(graded.coefficients) < 30.0
}

test "many long stops on one side don't cost a good module its grade" {
  path = with_stops(tumble(500), tumble(24, 0.7), 8000)
  expect verdict_of(readings_of(Sensor { noise: 0.007 }, path)) is :passed(:a, _)
}

type UnevenPoses = Int where 20 <= it <= 40

test "wherever the fixture's stops lie, they don't move a good module's coefficients" (
  poses: UnevenPoses,
  lowest: Height,
  highest: Height,
  top: Point,
  noise: LowNoise,
) {
  set_time_limit(120s)
  stops = tilted(tumble(poses, F64(lowest) / 10.0, F64(highest) / 10.0), tumble(1000)[top])
  path = with_stops(tumble(500), stops, 100_000 / poses)
  verdict = verdict_of(readings_of(Sensor { noise: F64(noise) / 1000.0 }, path))
  expect verdict is :passed(_, graded) and furthest_from_true(graded.coefficients) < 30.0
}

// A motor stays on for the first 5% of this stop, and adds `push` counts to x.
fn with_motor(pose: Vector, count: Size, push: F64) -> List<Vector> {
  List.filled_by(count, i => if 20 * i < count {
    pose + vec3(push / 3000.0, 0.0, 0.0)
  } else {
    pose
  })
}

test "a motor at the start or the end of each stop doesn't move the offsets" {
  push = each(25.0, 90.0)
  var readings = readings_of(perfect, cube_poses().flat_map(pose => with_motor(pose, 2000, push)))
  if each(false, true) { readings.reverse() }
  verdict = calibrate_with_step(edit readings, default_criteria, each(1, 64)).verdict
  expect verdict is :passed(:a, graded) and is_centered(graded)
}

test "a motor doesn't fail a module whose other stops are shorter than the motor runs" {
  path =
    cube_poses().flat_map(pose => with_motor(pose, if axes.has(pose) { 2000 } else { 40 }, 90.0))
  expect verdict_of(readings_of(perfect, path)) is :passed(:a, graded) and is_centered(graded)
}

// Which twentieth of each stop is disturbed. Those of `every_20th` are spread over the stop.
type Twentieth = in_a_row(Phase) | every_20th(Phase)
type Phase = Int where 0 <= it < 20
type Twenties = Int where 10 <= it <= 40

fn Twentieth.has(self, at: Int, twenties: Twenties) -> Bool {
  match self {
    :in_a_row(phase) => at / twenties == phase
    :every_20th(phase) => at % 20 == phase
  }
}

test "whichever twentieth of each stop is disturbed, it only has a twentieth of the say" (
  disturbed: Twentieth,
  twenties: Twenties,
  toward: Point,
  has_sweep: Bool,
  seed: Int,
) {
  // The poses are up to 9 degrees out, so that the push takes some of them into another spot.
  var rng = random.new(seed), path = tumble(if has_sweep { 500 } else { 0 })
  push = tumble(1000)[toward].scale(150.0 / 3000.0)
  for exact in cube_poses() {
    pose = (exact + tumble(100)[rng.below(100)].scale(0.15)).normalize_or_zero()
    for at in 0..20 * twenties {
      path.push(if disturbed.has(at, twenties) { pose + push } else { pose })
    }
  }

  sensor = Sensor { noise: 0.001 }
  verdict = verdict_of(sensor.read(path, edit rng))
  expect verdict is :passed(:a, graded) and is_centered(graded, sensor.offset)
}
