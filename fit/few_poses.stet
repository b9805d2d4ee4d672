// Finds how much of a tumble lies outside of a few poses. An ellipsoid through so few can bend to
// meet a stray reading, which then seems to bear it out.

import ../arithmetic { Reading }
import ./ellipsoid { Ellipsoid, position }
import ./linear { Vector }

// README.md gives this limit.
const max_poses = 12

// On the unit sphere. It's about 7 degrees, which holds the noise of any module that could pass.
const pose_radius = 0.125

// The readings in a cube whose side is half of that, once they're on the unit sphere.
data Cell { total: Vector = Vector.zero(), count: Size = 0 }

// Returns how many of the readings aren't at one of the twelve busiest poses. It doesn't go by
// their order, so a pose that the fixture came back to counts once.
pub fn count_beyond_poses(ellipsoid: Ellipsoid, readings: [Reading]) -> Int {
  var cells = Map<(Int, Int, Int), Cell>()
  for raw in readings {
    unit = ellipsoid.on_unit_sphere(position(raw))
    edit cell = cells.get_or_insert((step(unit.x), step(unit.y), step(unit.z)), Cell {})
    cell.total += unit
    cell.count += 1
  }

  // The busiest cells come first, so that a pose is centered on its readings and not on a stray.
  var poses = List<Vector>(), beyond = 0
  for cell in cells.values().sorted_by(cell => -cell.count) {
    middle = cell.total.normalize_or_zero()
    if poses.any(pose => (pose - middle).length() <= pose_radius) { continue }
    if poses.size < max_poses { poses.push(middle) } else { beyond += cell.count }
  }

  beyond
}

// An axis of a unit vector is from -1 to 1, so this is from 0 to 32.
fn step(axis: F64) -> Int { ((axis + 1.0) * 2.0 / pose_radius).to_int_clamped(0, 32) }
