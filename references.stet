// The stretches of a tumble during which the field's true direction is known.

import ./arithmetic { Reading }
import ./directions { Direction }

// A stretch of the readings during which the fixture held still.
pub data Reference {
  // The position of its first reading.
  first: Size,
  count: Size,
  // Where the field really pointed, in the module's axes. Its length doesn't matter.
  direction: Reading,
}
  where count > 0, "a reference has no readings",
    direction != Reading { x: 0, y: 0, z: 0 }, "a reference's direction is zero"

// The position just after its last reading.
pub fn Reference.end(self) -> Int { @first + @count }

pub spec fn Reference.among(self, readings: [Reading]) -> [Reading] {
  if @first + @count <= readings.size { readings[@first..@first + @count] } else { [] }
}

// Whether every reference lies within a list of this many readings.
pub fn are_inside(references: [Reference], size: Size) -> Bool {
  claim result == every reference in references { reference.first + reference.count <= size }

  references.all(reference => reference.end() <= size)
}

// Whether no two references share a reading.
pub fn are_apart(references: [Reference]) -> Bool {
  in_order = references.sorted_by(reference => reference.first)
  for i in 1..in_order.size {
    if in_order[i].first < in_order[i - 1].end() { return false }
  }

  true
}

// Lists those of +x, -x, +y, -y, +z and -z that have no reference.
pub fn unreferenced_axes(references: [Reference]) -> List<Direction> {
  claim every direction: Direction {
    result.has(direction) == lacks_reference(direction, references)
  }

  Direction.all().filter(direction => {
    direction.x.abs() + direction.y.abs() + direction.z.abs() == 1
      and not references.any(reference => Direction.of(reference.direction) == direction)
  })
}

pub spec fn lacks_reference(direction: Direction, references: [Reference]) -> Bool {
  (direction.x, direction.y, direction.z) is (1 | -1, 0, 0) | (0, 1 | -1, 0) | (0, 0, 1 | -1)
    and every reference in references { Direction.of(reference.direction) != direction }
}
