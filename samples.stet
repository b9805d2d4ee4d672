// Readings with what the correction makes of them, and ways to sort and pick among those.

import ./arithmetic { Correction, Reading }
import ./criteria { Criteria }
import ./directions { Direction, Slot, slot_count }
import ./survey { strength_error }

pub data Sample { raw: Reading, corrected: Reading, error: i32 } where error >= 0

pub inline fn Sample.of(raw: Reading, correction: Correction, criteria: Criteria) -> Sample {
  corrected = correction.apply(raw)
  Sample { raw, corrected, error: i32(strength_error(corrected, criteria.field)) }
}

pub fn Sample.slot(self) -> Slot { Direction.of(@corrected).slot() }

// A list for each direction.
pub type ByDirection = [List<Sample>; slot_count]

pub fn by_direction() -> ByDirection { [List<Sample>(); slot_count] }

// A part of the sphere that's at most 4 degrees wide.
pub type Place = (Int, Int, Int)

pub fn Sample.place(self) -> Place {
  largest = max(@corrected.largest_axis(), 1)
  (
    place_coordinate(@corrected.x, largest),
    place_coordinate(@corrected.y, largest),
    place_coordinate(@corrected.z, largest),
  )
}

// Rounds an axis to the nearest fifteenth of the largest.
fn place_coordinate(axis: i16, largest: Int) -> Int {
  proved require 1 <= largest <= 32_768

  (30 * Int(axis) + largest).floor_div(2 * largest)
}

// Returns the sample with the middle error, which neither spikes nor noise can move far.
pub fn median(samples: [Sample]) -> Sample? { without_worst(samples, samples.size / 2).last() }

// Returns the samples from best to worst, except for the `spare` that have the largest errors.
pub fn without_worst(take samples: List<Sample>, spare: Int) -> List<Sample> {
  proved require spare >= 0

  claim result.size == max(old samples.size - spare, 0)

  // However "bad" is defined, no more than `spare` bad samples go.
  claim every limit: Int {
    result.count(sample => sample.error > limit) + spare
      >= (old samples).count(sample => sample.error > limit)
  }

  samples.sort_by_int(sample => sample.error)
  samples.truncate(max(samples.size - spare, 0))
  samples
}
