// Decides whether the readings determine an ellipsoid that was fitted to them. A fit returns one
// for a ring too, though any number of others pass through it.

import random
import ../arithmetic { Reading }
import ../criteria { Criteria }
import ../directions { Direction, slot_count }
import ./ellipsoid { Ellipsoid, position }
import ./few_poses { count_beyond_poses }
import ./linear { LeastSquares, Vector }

// Only readings this close to an ellipsoid bear it out, whatever the station's limit is. Otherwise
// the noise of a still module would pass for a tiny one.
const max_error = 0.06

// A few spikes land on any ellipsoid, so a direction needs this many readings to count, unless the
// station asks for fewer.
const min_readings = 3

// This many readings outside of a few poses could be strays, and don't make a sweep. It's under the
// 14 that one reading in each direction leaves there.
const max_strays = 12

// For this many spikes that are far from the ellipsoid, one more could have landed on it. Both
// checks allow for that, by margins that were set separately. The count of poses can be generous,
// since a sweep has far more readings outside of twelve poses. The other check gives up its most
// telling witnesses, which are also the edge of a partial tumble, so it allows for fewer. Changing
// either moves a few borderline retests to or from naming all 26 directions.
const far_per_stray = 3
const far_per_false_witness = 4.0

// This many witnesses could be spikes even if no reading is far from the ellipsoid.
const min_false_witnesses = 2.0

// The most witnesses from one direction, so that a long tumble takes little longer.
const sample_size = 200

// Any change to the ellipsoid has to show at the readings with at least this share of its size over
// the whole sphere. A hemisphere shows 0.09, and a band within 12 degrees of the equator 0.03.
const min_share = 0.04

// Noise thickens two rings, so that a change shows on them with over three times the noise.
const noise_factor = 4.0

// A reading that's close to the ellipsoid.
data Witness {
  // How far each way of changing the ellipsoid would move it here.
  changes: [F64; 9],
  noise: F64,
  // The weights add up to 1, and each direction has the same, however long the fixture was there.
  weight: F64,
  // How many readings it stands for.
  readings: F64,
}

// Whether the readings are more than a few poses, and every change to the ellipsoid would move it
// away from them.
pub fn is_determined(ellipsoid: Ellipsoid, readings: [Reading], criteria: Criteria) -> Bool {
  (close, far) = find_close(ellipsoid, readings, criteria)
  has_enough_poses(ellipsoid, close, far) and is_held_firm(ellipsoid, close, far)
}

// Whether more readings lie outside of the busiest poses than could be strays.
fn has_enough_poses(ellipsoid: Ellipsoid, close: [List<Reading>], far: Size) -> Bool {
  count_beyond_poses(ellipsoid, close.flatten()) > max_strays + far / far_per_stray
}

// Whether every change to the ellipsoid would show at the readings, by more than their noise.
fn is_held_firm(ellipsoid: Ellipsoid, close: [List<Reading>], far: Size) -> Bool {
  // Of the ellipsoids through a ring, the fit picks one that meets some spikes too. So it has to be
  // determined without the witnesses that say the most, up to as many as could be spikes. This
  // ranks them without weights, which would make a spike in an empty direction look ordinary.
  var witnesses = draw_witnesses(ellipsoid, close), all = LeastSquares<9>.new()
  for witness in witnesses { all.add(witness.changes, 0.0) }
  factor = all.factor() else return false
  witnesses.sort_by(witness => -factor.leverage(witness.changes))

  var to_skip = min_false_witnesses + F64(far) / far_per_false_witness
  var rest = LeastSquares<9>.new(), variance = 0.0
  for witness in witnesses {
    if to_skip > 0.0 {
      to_skip -= witness.readings
    } else {
      var row = copy witness.changes
      for edit change in row { change *= witness.weight.sqrt() }
      rest.add(row, 0.0)
      variance += witness.weight * witness.noise * witness.noise
    }
  }

  rest.is_firmer_than(max(min_share, noise_factor * variance.sqrt()))
}

// Returns the readings that are close to the ellipsoid, in each direction that has enough of
// them. It also returns how many readings aren't close.
fn find_close(
  ellipsoid: Ellipsoid,
  readings: [Reading],
  criteria: Criteria,
) -> (List<List<Reading>>, Size) {
  correction = ellipsoid.correction(criteria.field)
  var close = List.filled(slot_count, List<Reading>()), far = 0
  for raw in readings {
    if raw.is_clipped() or (ellipsoid.relative_length(position(raw)) - 1.0).abs() > max_error {
      far += 1
    } else {
      close[Direction.of(correction.apply(raw)).slot()].push(raw)
    }
  }

  needed = max(min(criteria.min_per_direction, min_readings), far / 26 + 1)
  close.retain(toward => toward.size >= needed)
  (close, far)
}

fn draw_witnesses(ellipsoid: Ellipsoid, close: [List<Reading>]) -> List<Witness> {
  var rng = random.new(1), witnesses = List<Witness>()
  for toward in close {
    drawn = rng.sample(toward, sample_size)
    for raw in drawn {
      witnesses.push(Witness {
        changes: changes_at(ellipsoid.on_unit_sphere(position(raw))),
        noise: ellipsoid.noise_at(position(raw)),
        weight: 1.0 / (F64(drawn.size) * F64(close.size)),
        readings: F64(toward.size) / F64(drawn.size),
      })
    }
  }

  witnesses
}

// An ellipsoid can change in nine independent ways. This is how far each moves the unit sphere at a
// point of it. They're the spherical harmonics, each with a mean square of 1 over the sphere.
fn changes_at(unit: Vector) -> [F64; 9] {
  Vector { x, y, z } = unit
  (shift, shear) = (3.0.sqrt(), 15.0.sqrt())
  [
    1.0,
    shift * x,
    shift * y,
    shift * z,
    shear * x * y,
    shear * x * z,
    shear * y * z,
    shear * (x * x - y * y) / 2.0,
    5.0.sqrt() * (3.0 * z * z - 1.0) / 2.0,
  ]
}
