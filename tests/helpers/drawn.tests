// What the generated tests draw, where more than one file draws it.

import vectors { vec3 }
import ../../fit/linear { Vector }

// A module's metal, in hundredths of the field.
pub type Skew = Int where -15 <= it <= 15
pub type Shift = Int where -800 <= it <= 800

pub fn offset_of(shifts: [Shift; 3]) -> Vector {
  vec3(F64(shifts[0]), F64(shifts[1]), F64(shifts[2])).scale(30.0)
}

pub fn distortion_of(skews: [Skew; 6]) -> [Vector; 3] {
  [xx, yy, zz, xy, xz, yz] = skews.map(skew => F64(skew) / 100.0) else panic("there are six")
  [vec3(1.0 + xx, xy, xz), vec3(xy, 1.0 + yy, yz), vec3(xz, yz, 1.0 + zz)]
}
