// Divides the sphere into 26 named directions, toward the faces, edges and corners of a cube.

import ./arithmetic { Reading }

pub type Sign = Int where -1 <= it <= 1

// A direction of the magnetic field, in the module's own axes. It prints as "+x" or "-x+y+z".
pub data Direction { x: Sign, y: Sign, z: Sign }

pub Direction is Shown {
  fn text(self) -> Text { term(@x, "x") + term(@y, "y") + term(@z, "z") }
}

fn term(sign: Sign, axis: Str) -> Text {
  if sign > 0 { "+{axis}" } else if sign < 0 { "-{axis}" } else { "" }
}

// A place for each combination of signs, in a table that has a row for each direction.
pub const slot_count = 27

pub type Slot = Int where 0 <= it < slot_count

// A reading of zero has these signs. It points nowhere, so it isn't one of the 26.
pub const nowhere = Direction { x: 0, y: 0, z: 0 }

pub fn Direction.slot(self) -> Slot { (@x + 1) * 9 + (@y + 1) * 3 + @z + 1 }

pub fn Direction.at(slot: Slot) -> Direction {
  claim result.slot() == slot

  Direction { x: slot / 9 - 1, y: slot / 3 % 3 - 1, z: slot % 3 - 1 }
}

// Lists the 26 directions.
pub fn Direction.all() -> List<Direction> {
  claim every direction: Direction { result.has(direction) == (direction != nowhere) }

  var all = List<Direction>()
  for slot in 0..slot_count {
    direction = Direction.at(slot)
    if direction != nowhere { all.push(direction) }
  }

  all
}

// Returns the direction in which a corrected reading points.
pub fn Direction.of(reading: Reading) -> Direction {
  // It never points away from the reading, and always has the reading's largest axis.
  claim agrees(result.x, reading.x, reading.y, reading.z)
  claim agrees(result.y, reading.y, reading.x, reading.z)
  claim agrees(result.z, reading.z, reading.x, reading.y)

  largest = reading.largest_axis()
  Direction {
    x: sign_if_large(reading.x, largest),
    y: sign_if_large(reading.y, largest),
    z: sign_if_large(reading.z, largest),
  }
}

spec fn agrees(sign: Int, axis: Int, second: Int, third: Int) -> Bool {
  is_large = 5 * axis.abs() > 2 * second.abs() and 5 * axis.abs() > 2 * third.abs()
  sign == if is_large { axis.sign() } else { 0 }
}

// An axis counts when it's over 2/5 of the largest. That's about 22 degrees, which gives each
// direction between 3% and 5% of the sphere.
inline fn sign_if_large(axis: i16, largest: Int) -> Sign {
  if 5 * Int(axis).abs() > 2 * largest { Int(axis).sign() } else { 0 }
}
