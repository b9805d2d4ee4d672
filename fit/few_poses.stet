// Finds how much of a tumble lies outside of a few poses. An ellipsoid through so few can bend to
// meet a stray reading, which then seems to bear it out.

import ../arithmetic { Reading }
import ./ellipsoid { Ellipsoid, position }
import ./linear { Vector }

// README.md gives this limit.
const max_poses = 12

// On the unit sphere. It's about 7 degrees, which holds the noise of any module that could pass.
const pose_radius = 0.125

// A pose is looked for around this many of the busiest cells. Noise spreads one over several, so
// the very busiest could be a few strays that are alike.
const candidates = 8

// The readings in a cube whose side is half of `pose_radius`, once they're on the unit sphere.
data Cell { middle: Vector = Vector.zero(), count: Size = 0 }

fn Cell.is_near(self, other: Cell) -> Bool { (@middle - other.middle).length() <= pose_radius }

// Returns how many of the readings aren't at one of the twelve busiest poses. It doesn't go by
// their order, so a pose that the fixture came back to counts once.
pub fn count_beyond_poses(ellipsoid: Ellipsoid, readings: [Reading]) -> i128 {
  var cells = Map<(Int, Int, Int), Cell>()
  for at, raw in readings {
    invariant every _, cell in cells { cell.count <= at }

    unit = ellipsoid.on_unit_sphere(position(raw))
    key = (cell_coordinate(unit.x), cell_coordinate(unit.y), cell_coordinate(unit.z))
    edit cell = cells.get_or_insert(key, Cell {})
    cell.count += 1
    cell.middle += (unit - cell.middle).scale(1.0 / F64(cell.count))
  }

  var rest = cells.values().sorted_by(cell => -cell.count)
  for _ in 0..max_poses {
    pose = rest.first_items(candidates).max_by(cell => count_near(cell, rest)) else break
    rest.retain(cell => not cell.is_near(pose))
  }

  rest.sum(cell => i128(cell.count))
}

fn count_near(pose: Cell, cells: [Cell]) -> i128 {
  cells.sum(cell => if cell.is_near(pose) { i128(cell.count) } else { 0 })
}

// An axis of a unit vector is from -1 to 1, so this is from 0 to 32.
fn cell_coordinate(axis: F64) -> Int { ((axis + 1.0) * 2.0 / pose_radius).to_int_clamped(0, 32) }
