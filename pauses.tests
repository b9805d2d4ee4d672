import ./directions { Direction }
import ./fit/ellipsoid { Ellipsoid }
import ./simulated { to_reading, tumble }

const identity = Ellipsoid.nominal(3000).correction(3000)

fn sweep(count: Size) -> List<Reading> { tumble(count).map(unit => to_reading(unit.scale(3000.0))) }

test "there are 386 spots, and each lies in one direction" {
  var directions = Map<Spot, Direction>()
  for reading in sweep(20_000) + [Reading { x: 1000, y: 400, z: -400 }] {
    direction = Direction.of(reading)
    expect directions.get_or_insert(spot_of(reading), direction) == direction
  }

  expect directions.size == used_spots
}

test "an even tumble loses few readings" {
  count = each(100, 1000, 10_000)
  expect without_pauses(sweep(count), identity).size * 100 >= count * 97
}

// How many readings are left of a fixture that stops at this many poses, and doesn't read between.
fn left_of_poses(poses: Size, readings_each: Size) -> Int {
  without_pauses(sweep(poses).flat_map(pose => List.filled(readings_each, pose)), identity).size
}

test left_of_poses {
  0, 50  => 0
  1, 50  => 3
  19, 50 => 57
  20, 50 => 1000
  26, 50 => 1300
}

test "a fit keeps all of an even tumble, and few readings of any number of stops" {
  expect evened_out(sweep(100_000), identity) == without_pauses(sweep(100_000), identity)

  stops = sweep(26).flat_map(pose => List.filled(1000, pose))
  expect evened_out(stops, identity).size == 26 * enough_to_fit
}

test "a pause of any length adds no more than a busy spot has" (at: Reading, length: u8) {
  paused = sweep(1000) + List.filled(10 * Int(length), at)
  expect without_pauses(paused, identity).size <= 1006
}
