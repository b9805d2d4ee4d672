// Finds the ellipsoid that most of the readings lie on, though some are disturbed. One wild reading
// can ruin a least-squares fit, so it fits many small samples, and refines the best (RANSAC).

import random { Rng }
import ../arithmetic { Reading }
import ../criteria { Criteria, Field, whole }
import ./ellipsoid { Ellipsoid, position }
import ./even_out { evened_out }
import ./linear { Vector }

// Nine points determine an ellipsoid, and a few more steady it against noise.
const sample_size = 12

// For each pool. With a quarter of a pool disturbed, about six of its samples have none of those.
const trials = 200

// The kept readings have usually stopped changing after two.
const refinements = 4

// The most points in a pool, so that trials take the same time however long the tumble was.
const pool_size = 400

// How far from a sphere an ordinary module's readings may be, as a share of the field.
const usual_distortion = 0.25

// The most that a large offset adds to a sphere's cost. It's only meant to settle near ties.
const offset_penalty = 0.2

// The seed is fixed, so that the same readings always get the same verdict.
const seed = 1

pub type Search {
  // The readings that aren't clipped.
  usable: List<Reading>,
  // Trials draw on, and are scored by, two pools. The first is a fair sample, which a long pause of
  // the fixture would fill with one spot. The second has at most one point from each small region,
  // which favors scattered disturbances. Only the true ellipsoid does well in both.
  pools: [List<Vector>; 2],
  field: Field,
  // The largest relative error of an undisturbed reading.
  tolerance: F64,
}

pub fn Search.new(readings: [Reading], criteria: Criteria) -> Search {
  var rng = random.new(seed)
  usable = readings.filter(reading => not reading.is_clipped())
  spread = one_per_cube(usable, side: criteria.field.ceil_div(8))
  pools = [pool_of(usable, edit rng), pool_of(spread, edit rng)]
  Search {
    usable,
    pools,
    field: criteria.field,
    tolerance: F64(criteria.disturbed_error) / F64(whole),
  }
}

fn one_per_cube(readings: [Reading], side: Int) -> List<Reading> {
  require side > 0

  var seen = Set<(Int, Int, Int)>(), firsts = List<Reading>()
  for reading in readings {
    cube = (
      Int(reading.x).floor_div(side),
      Int(reading.y).floor_div(side),
      Int(reading.z).floor_div(side),
    )
    if seen.has(cube) { continue }
    seen.add(cube)
    firsts.push(reading)
  }

  firsts
}

fn pool_of(readings: [Reading], edit rng: Rng) -> List<Vector> {
  rng.sample(readings, pool_size).map(reading => position(reading))
}

// Returns none if no sample of the readings lies on an ellipsoid.
pub fn Search.best_ellipsoid(self) -> Ellipsoid? {
  var best = try @candidates(sample_size, sample => Ellipsoid.fit(sample))
    .min_by(candidate => @cost(candidate, reach: @tolerance * F64(@field)))

  // Least squares would bend the whole ellipsoid to suit the noise of long pauses.
  points = evened_out(@usable, best.correction(@field)).map(reading => position(reading))
  for _ in 0..refinements {
    kept = points.filter(point => (best.relative_length(point) - 1.0).abs() <= @tolerance)
    best = Ellipsoid.fit(kept) else break
  }

  best
}

// Returns the sphere of the nominal radius that fits best. A ring or a small patch lies on many
// ellipsoids, but this still tells which of its readings are disturbed.
pub fn Search.best_sphere(self) -> Ellipsoid {
  radius = F64(@field)
  spheres = @candidates(3, three => Ellipsoid.sphere_through(three[0], three[1], three[2], radius))

  // A ring lies on two such spheres, and the one with the smaller offset is the likelier.
  best = spheres.min_by(sphere => {
    offset = sphere.center.length()
    @cost(sphere, reach: usual_distortion * radius) + offset_penalty * offset / (offset + radius)
  })

  best else Ellipsoid.nominal(@field)
}

// Returns the ellipsoids that `fit` makes of random samples from each pool.
fn Search.candidates(self, size: Size, fit: fn([Vector]) -> Ellipsoid?) -> List<Ellipsoid> {
  var rng = random.new(seed), found = List<Ellipsoid>()
  for pool in @pools {
    if pool.size < size { continue }
    for _ in 0..trials {
      if fit(rng.sample(pool, size)) is some(candidate) { found.push(candidate) }
    }
  }

  found
}

// Each pool adds from 0, if all of its points are on the surface, to 1, if none is within `reach`.
// That's in counts, since by relative error every point is near a large enough ellipsoid.
fn Search.cost(self, candidate: Ellipsoid, reach: F64) -> F64 {
  var cost = 0.0
  for pool in @pools {
    for point in pool {
      miss = candidate.distance(point) / reach
      cost += (miss * miss).min_ignoring_nan(1.0) / F64(pool.size)
    }
  }

  cost
}
