// Measures where a module pointed during one reference.

import ./angles { Angle, IntVector, half_turn, half_turn_is_within, points_within, wider_is_within }
import ./arithmetic { Coefficients, Correction, Reading, is_module_output }
import ./criteria { Criteria }
import ./references { Reference }
import ./survey { is_disturbed, undisturbed }

// Whether three quarters of all a reference's readings are undisturbed, and within `limit` of a
// direction once they're corrected.
pub spec fn is_mostly_within(
  reference: Reference,
  toward: IntVector,
  limit: Angle,
  readings: [Reading],
  correction: Correction,
  criteria: Criteria,
) -> Bool {
  4 * count_within(reference.among(readings), toward, limit, correction, criteria)
    >= 3 * reference.count
}

spec fn count_within(
  readings: [Reading],
  toward: IntVector,
  limit: Angle,
  correction: Correction,
  criteria: Criteria,
) -> Int {
  readings.count(raw => {
    not is_disturbed(raw, correction, criteria)
      and points_within(correction.apply(raw), toward, limit)
  })
}

// Whether over a quarter of a reference's readings are disturbed, or it has fewer others than the
// criteria's minimum. The rest of the tumble has no say.
pub spec fn is_unusable(
  reference: Reference,
  readings: [Reading],
  correction: Correction,
  criteria: Criteria,
) -> Bool {
  disturbed = reference.among(readings).count(raw => is_disturbed(raw, correction, criteria))
  4 * disturbed > reference.count or reference.count - disturbed < criteria.min_per_direction
}

// What the programmed module would have reported during a reference.
pub data Observation {
  // The field's true direction.
  truth: IntVector,
  // How many readings there are, with the disturbed ones.
  count: Size,
  // The undisturbed ones, corrected.
  kept: List<Reading>,
}

pub fn Observation.of(
  reference: Reference,
  readings: [Reading],
  correction: Correction,
  criteria: Criteria,
) -> Observation {
  require reference.end() <= readings.size

  claim result.truth == IntVector.of(reference.direction)
  claim result.is_usable(criteria) == not is_unusable(reference, readings, correction, criteria)

  claim every toward: IntVector {
    every limit: Angle {
      result.is_within(toward, limit)
        == is_mostly_within(reference, toward, limit, readings, correction, criteria)
    }
  }

  stretch = readings[reference.first..reference.end()]
  var kept = List<Reading>()
  for at, raw in stretch {
    // Each reading so far is either kept or disturbed.
    invariant kept.size + stretch[..at].count(done => is_disturbed(done, correction, criteria))
      == at

    // The kept ones point as the corrected readings do.
    invariant every toward: IntVector {
      every limit: Angle {
        kept.count(reading => points_within(reading, toward, limit))
          == count_within(stretch[..at], toward, limit, correction, criteria)
      }
    }

    if undisturbed(raw, correction, criteria) is some(corrected) { kept.push(corrected) }
  }

  Observation { truth: IntVector.of(reference.direction), count: reference.count, kept }
}

pub fn Observation.is_usable(self, criteria: Criteria) -> Bool {
  @is_most(@kept.size) and @kept.size >= criteria.min_per_direction
}

// Whether three quarters of the readings are within `limit` of a direction. A disturbed one never
// is.
pub fn Observation.is_within(self, toward: IntVector, limit: Angle) -> Bool {
  @is_most(@kept.count(reading => points_within(reading, toward, limit)))
}

// Returns the smallest angle from the truth that three quarters of a usable observation are within.
pub fn Observation.angle(self) -> Angle {
  require @is_most(@kept.size)

  claim every limit: Angle { (result <= limit) == @is_within(@truth, limit) }

  angle = half_turn.partition_point(limit => not @is_within(@truth, limit))
  prove every reading in @kept { points_within(reading, @truth, half_turn) } by {
    half_turn_is_within(reading, @truth)
  }

  prove every limit: Angle { (angle <= limit) == @is_within(@truth, limit) } by {
    if angle <= limit {
      wider_holds(self, angle, limit)
    } else {
      wider_holds(self, limit, angle - 1)
    }
  }

  angle
}

// An observation that's within one limit is within any wider one.
proof fn wider_holds(seen: Observation, narrow: Angle, wide: Angle) {
  require narrow <= wide
  claim if seen.is_within(seen.truth, narrow) { seen.is_within(seen.truth, wide) }

  prove every reading in seen.kept {
    if points_within(reading, seen.truth, narrow) { points_within(reading, seen.truth, wide) }
  } by {
    wider_is_within(reading, seen.truth, narrow, wide)
  }
}

pub fn Observation.is_most(self, part: Size) -> Bool { 4 * part >= 3 * @count }

// Whether a module's output is within `limit` of the truth on three quarters of a reference. It
// says nothing of disturbance, except that a reading of zero has no angle.
pub spec fn points_true(reference: Reference, limit: Angle, output: [Reading]) -> Bool {
  4 * count_true(reference.among(output), IntVector.of(reference.direction), limit)
    >= 3 * reference.count
}

spec fn count_true(output: [Reading], truth: IntVector, limit: Angle) -> Int {
  output.count(
    reading => reading != Reading { x: 0, y: 0, z: 0 } and points_within(reading, truth, limit)
  )
}

// What's measured of the raw readings holds of the programmed module's output.
pub proof fn output_points_true(
  reference: Reference,
  limit: Angle,
  readings: [Reading],
  output: [Reading],
  stored: Coefficients,
  criteria: Criteria,
) {
  require output.size == readings.size
  require every i, raw in readings { is_module_output(stored, raw, output[i]) }
  require is_mostly_within(
    reference,
    IntVector.of(reference.direction),
    limit,
    readings,
    stored.widened(),
    criteria,
  )
  claim points_true(reference, limit, output)

  kept_are_output(
    reference.among(readings),
    reference.among(output),
    IntVector.of(reference.direction),
    limit,
    stored,
    criteria,
  )
}

proof fn kept_are_output(
  readings: [Reading],
  output: [Reading],
  truth: IntVector,
  limit: Angle,
  stored: Coefficients,
  criteria: Criteria,
) {
  require output.size == readings.size
  require every i, raw in readings { is_module_output(stored, raw, output[i]) }
  claim count_within(readings, truth, limit, stored.widened(), criteria)
    <= count_true(output, truth, limit)

  if readings.size > 0 {
    last = readings.size - 1
    prove output[last] == stored.widened().apply(readings[last])
    kept_are_output(readings[..last], output[..last], truth, limit, stored, criteria)
  }
}
