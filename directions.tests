fn name_of(x: i16, y: i16, z: i16) -> Text { Direction.of(Reading { x, y, z }).text() }

test name_of {
  1000, 0, 0                => "+x"
  1000, 400, -400           => "+x"
  1000, 401, -400           => "+x+y"
  0, -700, 700              => "-y+z"
  -1, 1, -1                 => "-x+y-z"
  -32_768, -32_768, -32_768 => "-x-y-z"
}

test "there are 26 directions, each with its own name and slot" {
  all = Direction.all()
  expect all.size == 26
  expect Set.of(all.map(direction => direction.text())).size == 26
  expect Set.of(all.map(direction => direction.slot())).size == 26
}

test "only a reading of zero points nowhere" (reading: Reading) {
  expect (Direction.of(reading) == nowhere) == (reading == Reading { x: 0, y: 0, z: 0 })
}
