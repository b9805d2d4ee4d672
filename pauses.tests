import ./tests/helpers/constants { default_criteria, identity }
import ./tests/helpers/paths { stops_at, tumble }
import ./tests/helpers/sensors { perfect, readings_of }

fn sweep(count: Size) -> List<Reading> { readings_of(perfect, tumble(count)) }

test "an even tumble loses few readings" {
  count = each(100, 1000, 10_000)
  expect without_pauses(sweep(count), identity, default_criteria).size * 100 >= count * 97
}

// How many readings are left of a fixture that stops at this many poses, and doesn't read between.
fn left_of_poses(poses: Size, readings_each: Size) -> Int {
  stops = readings_of(perfect, stops_at(tumble(poses), readings_each))
  without_pauses(stops, identity, default_criteria).size
}

test left_of_poses {
  0, 50  => 0
  1, 50  => 3
  19, 50 => 57
  20, 50 => 1000
  26, 50 => 1300
}

test "a pause of any length adds no more than a busy spot has" (at: Reading, length: u8) {
  paused = sweep(1000) + List.filled(10 * Int(length), at)
  expect without_pauses(paused, identity, default_criteria).size <= 1006
}

fn on_z(z: i16, count: Size) -> List<Reading> { List.filled(count, Reading { x: 0, y: 0, z }) }

test "a spot keeps the disturbed readings that it began with, and typical ones of the rest" {
  pause = on_z(3900, 1) + on_z(3090, 5) + on_z(3000, 50) + on_z(3900, 50) + on_z(3030, 50)
  expect without_pauses(pause, identity, default_criteria)
    == on_z(3900, 1) + on_z(3000, 1) + on_z(3030, 1)
}
