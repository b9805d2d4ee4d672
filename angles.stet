// Compares the angle between a reading and a direction with a limit, in integers.

import ./arithmetic { Reading }

// Angles are in hundredths of a degree.
const right_angle = 9000
pub const half_turn = 18_000

pub type Angle = Int where 0 <= it <= half_turn

// A direction of any length. Unlike a Reading, it still fits when an axis is reversed.
pub data IntVector { x: Component, y: Component, z: Component }

pub type Component = Int where -32_768 <= it <= 32_768

pub fn IntVector.of(reading: Reading) -> IntVector {
  IntVector { x: reading.x, y: reading.y, z: reading.z }
}

fn IntVector.dot(self, other: IntVector) -> Int { @x * other.x + @y * other.y + @z * other.z }

// Whether the angle between a reading and a direction is at most `limit`. It never flatters a
// module, so it may say no to an angle that's within 0.00002 degrees of the limit.
pub fn points_within(reading: Reading, toward: IntVector, limit: Angle) -> Bool {
  from = IntVector.of(reading)
  dot = from.dot(toward)
  lengths = i128(from.dot(from)) * toward.dot(toward)
  i128(dot) * dot.abs() * one >= lengths * squared_cosines[limit]
}

// The same for the angle between two readings.
pub fn are_within(a: Reading, b: Reading, limit: Angle) -> Bool {
  points_within(a, IntVector.of(b), limit)
}

// A reading that's within one limit is within any wider one.
pub proof fn wider_is_within(reading: Reading, toward: IntVector, narrow: Angle, wide: Angle) {
  require narrow <= wide
  claim if points_within(reading, toward, narrow) { points_within(reading, toward, wide) }

  from = IntVector.of(reading)
  lengths = from.dot(from) * toward.dot(toward)
  cosines_fall(narrow, wide)
  prove lengths >= 0
}

proof fn cosines_fall(narrow: Angle, wide: Angle) {
  require narrow <= wide
  claim squared_cosines[wide] <= squared_cosines[narrow]
  decreases wide

  if narrow < wide { cosines_fall(narrow, wide - 1) }
}

// Every reading is within half a turn.
pub proof fn half_turn_is_within(reading: Reading, toward: IntVector) {
  claim points_within(reading, toward, half_turn)

  (a, b) = (IntVector.of(reading), toward)
  (x, y, z) = (a.y * b.z - a.z * b.y, a.z * b.x - a.x * b.z, a.x * b.y - a.y * b.x)

  // The dot product falls short of the lengths by the square of the cross product.
  prove a.dot(a) * b.dot(b) == a.dot(b) * a.dot(b) + x * x + y * y + z * z
  prove a.dot(a) * b.dot(b) >= a.dot(b) * a.dot(b)
}

const one = 1_000_000_000_000

type SquaredCosine = Int where -one <= it <= one

// Each angle's cosine, squared but with its sign kept, so that comparing needs no root. They're
// exact at 0, 90 and 180 degrees, and otherwise rounded up.
const squared_cosines: Falling = tabulate()

type Falling = [SquaredCosine; half_turn + 1]
  where every angle in 0..half_turn { it[angle + 1] <= it[angle] }

// The tangent of a hundredth of a degree is 0.000174532927. This is a little less, by more than
// the rounding of a step can make up.
const tangent = 174_532_900

type Coordinate = Int where 0 <= it <= 2 * one

// Turns a point about the origin, in steps of just under a hundredth of a degree.
fn tabulate() -> [SquaredCosine; half_turn + 1] {
  var squares = [SquaredCosine(-one); half_turn + 1], x: Coordinate = one, y: Coordinate = 0
  for angle in 0..right_angle {
    if x == 0 { panic("the point hasn't yet turned a right angle") }
    squared_sine = Int(i128(y) * y * one / (i128(x) * x + i128(y) * y))
    squares[angle] = one - squared_sine
    squares[right_angle + angle] = -squared_sine
    (x, y) = (moved(x, -y), moved(y, x))
  }

  squares
}

fn moved(along: Coordinate, across: Int) -> Coordinate {
  proved require -2 * one <= across <= 2 * one

  Coordinate.of(along + Int(i128(across) * tangent / one))
    else panic("it stays near a quarter circle")
}
