import random
import vectors { vec3 }
import ./fit/linear { Vector }
import ./tests/helpers/constants { default_criteria, identity }
import ./tests/helpers/paths { cube_poses, stops_at, tumble, winding }
import ./tests/helpers/sensors { disturb, perfect, readings_of }

fn motion_of(readings: [Reading]) -> Motion { Motion.of(readings, identity, default_criteria) }

// In this sketch of a tumble, "o" is at +z, "n" is just near that, "f" is just too far from it, and
// "!" is a spike.
fn first_stop(sketch: Str) -> Str {
  samples = sketch.bytes.map(letter => {
    x: i16 = match letter {
      'o' => 0
      'n' => 200
      'f' => 201
      else => 9000
    }

    raw = Reading { x, y: 0, z: 3200 }
    Sample { raw, corrected: raw, error: 0 }
  })

  sketch[..=last_of_stop(samples, 0)]
}

test first_stop {
  "o"         => "o"
  "off"       => "o"
  "onnff"     => "onn"
  "oo!"       => "oo"
  "o!!!!o!o!" => "o!!!!o!o"
  "oo!!!!!oo" => "oo"
}

test "stops add nothing to the way, and one reading each to the rest" (length: u8, returns: u8) {
  stops = stops_at(cube_poses(), 2 + Int(length))
  plain = motion_of(readings_of(perfect, tumble(500) + stops_at(cube_poses(), 2)))
  motion = motion_of(readings_of(perfect, tumble(500) + stops.repeat(1 + Int(returns) / 16)))
  expect motion == plain
  expect motion.on_the_way.size == 500 - 26 * spare_readings
  expect motion.stops_once.size == motion.on_the_way.size + 26 - 26 * spare_places
}

test "spikes during a stop aren't on the way" {
  var rng = random.new(each(0..3))
  var stop = readings_of(perfect, List.filled(1000, vec3(0.0, 0.0, 1.0)))
  disturb(edit stop[1..999], 2, 900.0, 9000.0, edit rng)
  sweep = readings_of(perfect, tumble(500))
  expect motion_of(stop + sweep).on_the_way == motion_of(sweep).on_the_way
}

test "a turn counts about the same, however slow it is" {
  // The track is 6,900 degrees long, which is 1,920 stops of 3.6 degrees.
  motion = motion_of(readings_of(perfect, winding(each(10_000, 30_000, 100_000))))
  expect motion.on_the_way.is_empty() and 1440 < motion.stops_once.size < 1920
}

test "the spikes of a slow turn are left out, and so are those that jump off a faster one" {
  var readings = readings_of(perfect, winding(each(30_000, 1000)))
  for at in 10..readings.size - 10 by 50 { readings[at] = Reading { x: 4000, y: 4000, z: 6000 } }
  expect motion_of(readings).stops_once.all(reading => reading.z < 6000)
}

test "a direction keeps a fault's suspects, and is let off scattered ones" {
  around = tumble(1000).filter(unit => unit.z > 0.94).first_items(26).map(unit => unit.scale(1.3))
  scattered = cube_poses().reversed().map(pose => pose.scale(1.3))
  expect suspects_kept(around) == 26 - spare_readings
  expect suspects_kept(scattered) == 0
}

// How many of these 26 readings are kept, if each comes alone after a stop at one of the poses.
fn suspects_kept(suspects: [Vector]) -> Int {
  poses = cube_poses()
  path = List.filled_by(26, i => List.filled(10, poses[i]) + [suspects[i]]).flatten()
  motion_of(readings_of(perfect, path)).on_the_way.size
}
