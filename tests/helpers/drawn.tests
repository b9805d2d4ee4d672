// What the generated tests draw, where more than one file draws it.

import random { Rng }
import vectors { vec3 }
import ../../fit/linear { Vector }
import ./paths { cube_poses, helix, stops_at, tumble, winding, with_stops }

// A module's metal, in hundredths of the field.
pub type Skew = Int where -15 <= it <= 15
pub type Shift = Int where -800 <= it <= 800

pub fn offset_of(shifts: [Shift; 3]) -> Vector {
  vec3(F64(shifts[0]), F64(shifts[1]), F64(shifts[2])).scale(30.0)
}

pub fn distortion_of(skews: [Skew; 6]) -> [Vector; 3] {
  [xx, yy, zz, xy, xz, yz] = skews.map(skew => F64(skew) / 100.0) else panic("there are six")
  [vec3(1.0 + xx, xy, xz), vec3(xy, 1.0 + yy, yz), vec3(xz, yz, 1.0 + zz)]
}

// In tenths of a percent of the field.
pub type Noise = Int where 0 <= it <= 20
pub type LowNoise = Int where 0 <= it <= 10

// In tenths of the field.
pub type Height = Int where -10 <= it <= 10

// A position in `tumble(1000)`.
pub type Point = Int where 0 <= it < 1000

// How many readings are between two stops, in `in_short_moves`.
pub type Between = Int where 1 <= it <= 4

// The fixture rests for `count` readings at one point of the tumble.
pub data Rest { at: Point, count: RestCount }
pub type RestCount = Int where 0 <= it <= 2000
pub type Rests = List<Rest> where it.size <= 2

pub fn resting(rests: [Rest]) -> List<Vector> {
  rests.flat_map(rest => List.filled(rest.count, tumble(1000)[rest.at]))
}

// How the fixture gets around the sphere.
pub type Sweep = jumps | hops | stops | turn | slow_turn | slow_helix

// At a `scale` of 1, the turns go at about 5 and 1 degrees a reading. A larger one has that many
// times the readings.
pub fn Sweep.path(self, scale: Size = 1) -> List<Vector> {
  match self {
    :jumps => tumble(1000 * scale)
    :hops => stops_at(tumble(1000 * scale), 3)
    :stops => stops_at(tumble(300 * scale), 4)
    :turn => winding(2000 * scale)
    :slow_turn => winding(10_000 * scale)
    :slow_helix => helix(2000 * scale, 1.8)
  }
}

// These are dense enough to show a fault at a scale of 1.
pub type DenseSweep = Sweep where it is :jumps | :hops | :turn | :slow_turn

// These are light enough to run at any Scale.
pub type LightSweep = Sweep where it is :jumps | :stops | :slow_helix
pub type Scale = Int where 2 <= it <= 12

// During its sweep, the fixture stops at the cube's poses and some more. Then it goes round them
// again `returns` times. All of those stops together take about `hundreds` hundred readings.
pub data Stops { more_poses: PoseCount, returns: Returns, hundreds: Hundreds }
pub type PoseCount = Int where 0 <= it <= 120
pub type Returns = Int where 0 <= it <= 20
pub type Hundreds = Int where 1 <= it <= 300

pub fn Stops.poses(self) -> List<Vector> { cube_poses() + tumble(@more_poses) }

pub fn Stops.added_to(self, sweep: Sweep) -> List<Vector> {
  length = max(100 * @hundreds / (@poses().size * (@returns + 1)), 2)
  round = stops_at(@poses(), length)
  with_stops(sweep.path(), @poses(), length) + round.repeat(@returns)
}

// Where in the list the fixture goes over part of the sphere again.
pub type Order = first | last | shuffled

pub fn Order.joined(self, repeat: [Vector], sweep: [Vector], edit rng: Rng) -> List<Vector> {
  var path = if self is :first { repeat + sweep } else { sweep + repeat }
  if self is :shuffled { rng.shuffle(edit path) }
  path
}
