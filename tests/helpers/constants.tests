// Values that many tests use.

import ../../arithmetic { Correction }
import ../../criteria { Criteria }
import ../../directions { Direction }

pub const default_criteria = Criteria { field: 3000 }

pub const up = Direction { x: 0, y: 0, z: 1 }

// The correction that leaves every reading as it is.
pub const identity = Correction {
  offset_x: 0,
  offset_y: 0,
  offset_z: 0,
  gain_xx: 16_384,
  gain_yy: 16_384,
  gain_zz: 16_384,
  gain_xy: 0,
  gain_xz: 0,
  gain_yz: 0,
}
