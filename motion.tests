import random
import vectors { vec3 }
import ./areas { by_area }
import ./fit/linear { Vector }
import ./tests/helpers/constants { default_criteria, identity }
import ./tests/helpers/paths { cube_poses, stops_at, tumble, winding }
import ./tests/helpers/sensors { disturb, perfect, readings_of }

fn roles_of(readings: [Reading]) -> Roles { Roles.of(readings, identity, default_criteria) }

fn motion_of(readings: [Reading]) -> Motion { Motion.of(roles_of(readings)) }

test "stops add nothing to the way, and one reading each to the rest" (length: u8, returns: u8) {
  stops = stops_at(cube_poses(), 2 + Int(length))
  plain = readings_of(perfect, tumble(500) + stops_at(cube_poses(), 2))
  readings = readings_of(perfect, tumble(500) + stops.repeat(1 + Int(returns) / 16))
  motion = motion_of(readings)
  expect motion == motion_of(plain)
  expect by_area(roles_of(readings)) == by_area(roles_of(plain))
  expect motion.on_the_way.size == 500 - 26 * spare_readings
  expect motion.stops_once.size == motion.on_the_way.size + 26 - 26 * spare_places
}

test "spikes during a stop aren't on the way" {
  var rng = random.new(each(0..3))
  var stop = readings_of(perfect, List.filled(1000, vec3(0.0, 0.0, 1.0)))
  disturb(edit stop[1..999], 2, 900.0, 9000.0, edit rng)
  sweep = readings_of(perfect, tumble(500))
  expect motion_of(stop + sweep).on_the_way == motion_of(sweep).on_the_way
}

test "a turn counts about the same, however slow it is" {
  // The track is 6,900 degrees long, which is 1,920 stops of 3.6 degrees.
  motion = motion_of(readings_of(perfect, winding(each(10_000, 30_000, 100_000))))
  expect motion.on_the_way.is_empty() and 1440 < motion.stops_once.size < 1920
}

test "the spikes of a slow turn are left out, and so are those that jump off a faster one" {
  var readings = readings_of(perfect, winding(each(30_000, 1000)))
  for at in 10..readings.size - 10 by 50 { readings[at] = Reading { x: 4000, y: 4000, z: 6000 } }
  expect motion_of(readings).stops_once.all(reading => reading.z < 6000)
}

// How many of these 26 readings are kept, if each comes alone after a stop at one of the poses.
fn suspects_kept(suspects: [Vector]) -> Int {
  poses = cube_poses()
  path = List.filled_by(26, i => List.filled(10, poses[i]) + [suspects[i]]).flatten()
  motion_of(readings_of(perfect, path)).on_the_way.size
}

test "a direction keeps a fault's suspects, and is let off scattered ones" {
  around = tumble(1000).filter(unit => unit.z > 0.94).first_items(26).map(unit => unit.scale(1.3))
  scattered = cube_poses().reversed().map(pose => pose.scale(1.3))
  expect suspects_kept(around) == 26 - spare_readings
  expect suspects_kept(scattered) == 0
}
