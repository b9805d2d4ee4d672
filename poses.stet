// Measures where a module pointed during one reference.

import ./angles { Angle, Vector, half_turn, points_within }
import ./arithmetic { Correction, Reading }
import ./coverage { readings_needed }
import ./criteria { Criteria }
import ./references { Reference }
import ./survey { undisturbed }

// What the programmed module would have reported during a reference.
pub data Pose {
  // The field's true direction.
  truth: Vector,
  // How many readings there are, with the disturbed ones.
  count: Size,
  // The undisturbed ones, corrected.
  kept: List<Reading>,
}

pub fn Pose.of(
  reference: Reference,
  readings: [Reading],
  correction: Correction,
  criteria: Criteria,
) -> Pose {
  require reference.end() <= readings.size

  stretch = readings[reference.first..reference.end()]
  Pose {
    truth: Vector.of(reference.direction),
    count: reference.count,
    kept: stretch.filter_map(raw => undisturbed(raw, correction, criteria)),
  }
}

// `disturbed` is the number in the whole tumble.
pub fn Pose.is_usable(self, disturbed: Size, criteria: Criteria) -> Bool {
  @is_most(@kept.size) and @kept.size >= readings_needed(disturbed, criteria)
}

// Whether three quarters of the readings are within `limit` of a direction. A disturbed one never
// is.
pub fn Pose.is_within(self, toward: Vector, limit: Angle) -> Bool {
  @is_most(@kept.count(reading => points_within(reading, toward, limit)))
}

// Returns the smallest angle from the truth that three quarters of a usable pose are within.
pub fn Pose.angle(self) -> Angle {
  half_turn.partition_point(limit => not @is_within(@truth, limit))
}

fn Pose.is_most(self, part: Size) -> Bool { 4 * part >= 3 * @count }
