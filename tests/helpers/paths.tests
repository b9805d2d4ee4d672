// The paths of a simulated fixture. A path has the true direction of the field at each reading.

import math { tau }
import vectors { vec3 }
import ../../directions { Direction }
import ../../fit/linear { Vector }
import ../../references { Reference }
import ./sensors { to_reading, undistorted }

// Unit vectors that rise evenly between two heights, and turn this many degrees about z each time.
pub fn helix(count: Size, degrees: F64, lowest: F64 = -1.0, highest: F64 = 1.0) -> List<Vector> {
  List.filled_by(count, i => {
    z = lowest + (highest - lowest) * (F64(i) + 0.5) / F64(count)
    (across, angle) = ((1.0 - z * z).sqrt(), (F64(i) * degrees).to_radians())
    vec3(across * angle.cos(), across * angle.sin(), z)
  })
}

// A helix that turns by the golden angle, which spreads it evenly.
pub fn tumble(count: Size, lowest: F64 = -1.0, highest: F64 = 1.0) -> List<Vector> {
  helix(count, 137.507_764_05, lowest, highest)
}

// The owner's cases round that angle, which moves readings by a count or more. Some past failures
// were found with each, and their tests need the exact readings.
pub fn spiral(count: Size) -> List<Vector> { helix(count, 137.5078) }

// A stop of `count` readings at each pose, with nothing between them.
pub fn stops_at(poses: [Vector], count: Size) -> List<Vector> {
  poses.flat_map(pose => List.filled(count, pose))
}

// +x, -x, +y, -y, +z and -z.
pub const axes = undistorted.flat_map(axis => [axis, axis.scale(-1.0)])

// The references for `stops_at(axes, count)`, if those begin at `first`.
pub fn axis_references(first: Size, count: Size) -> List<Reference> {
  List.filled_by(6, i => {
    Reference { first: first + count * i, count, direction: to_reading(axes[i]) }
  })
}

// Unit vectors along one unbroken track, which winds 30 times around z on its way up.
pub fn winding(count: Size) -> List<Vector> {
  List.filled_by(count, i => {
    done = (F64(i) + 0.5) / F64(count)
    (from_bottom, angle) = (done * tau / 2.0, done * 30.0 * tau)
    vec3(from_bottom.sin() * angle.cos(), from_bottom.sin() * angle.sin(), -from_bottom.cos())
  })
}

// Turns a path, so that what was +z is toward `top`.
pub fn tilted(path: [Vector], top: Vector) -> List<Vector> {
  across = top.cross(vec3(0.0, 1.0, 0.0)).normalize() else vec3(1.0, 0.0, 0.0)
  path.map(unit => across.scale(unit.x) + top.cross(across).scale(unit.y) + top.scale(unit.z))
}

// The unit vectors toward a cube's faces, edges and corners.
pub fn cube_poses() -> List<Vector> {
  Direction.all().map(pose => vec3(F64(pose.x), F64(pose.y), F64(pose.z)).normalize_or_zero())
}

// Adds a stop of `count` readings at each pose, just after the point of the path that's nearest.
pub fn with_stops(path: [Vector], poses: [Vector], count: Size) -> List<Vector> {
  var legs = path.map(point => List.filled(1, point))
  for pose in poses {
    nearest = path.find_max_by(point => point.dot(pose)) else panic("the path is empty")
    legs[nearest].grow_by(count, pose)
  }

  legs.flat_map(leg => leg)
}

pub fn direction_of(unit: Vector) -> Direction { Direction.of(to_reading(unit.scale(30_000.0))) }

// The directions that the fixture really left out.
pub fn never_reached(path: [Vector]) -> List<Direction> {
  reached = Set.of(path.map(unit => direction_of(unit)))
  Direction.all().filter(direction => not reached.has(direction))
}

pub fn unit_toward(x: Int, y: Int, z: Int) -> Vector {
  vec3(F64(x), F64(y), F64(z)).normalize_or_zero()
}

// A tumble that jams before it reaches the lower half.
pub fn jam() -> List<Vector> { spiral(6000).filter(unit => unit.z > 0.1) }

// The fixture takes `between` readings of a spiral, and then stops at the next of the cube's poses.
pub fn in_short_moves(between: Size) -> List<Vector> {
  var path = List<Vector>(), poses = cube_poses()
  for at, unit in spiral(416) {
    path.push(unit)
    if at % between == between - 1 { path.grow_by(40, poses[at / between % 26]) }
  }

  path
}
