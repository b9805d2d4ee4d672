import ./directions { Direction }
import ./tests/helpers/paths { tumble }
import ./tests/helpers/sensors { perfect, readings_of }

test "there are 386 spots, and each lies in one direction" {
  var directions = Map<Spot, Direction>()
  for reading in readings_of(perfect, tumble(20_000)) + [Reading { x: 1000, y: 400, z: -400 }] {
    direction = Direction.of(reading)
    expect directions.get_or_insert(spot_of(reading), direction) == direction
  }

  expect directions.size == spot_count
}
