// Cuts a fixture's pauses out of a tumble, so that one spot can't outweigh those around it.

import ./arithmetic { Correction, Reading }

// A place for each combination of three steps. Only some are spots, at most 15 degrees across.
const spot_count = 729
const used_spots = 386

type Spot = Int where 0 <= it < spot_count
type Step = Int where 0 <= it <= 8

// If this many spots are as busy as each other, that's the fixture's pace and not a pause. It's
// under 26, so that a fixture that only stops once in each direction loses few readings.
const usual_spots = 20

// In a short tumble, this many readings can share a spot by chance.
const min_limit = 3

// Returns the readings in order, except that each spot keeps no more than a usual spot has.
pub fn without_pauses(readings: [Reading], correction: Correction) -> List<Reading> {
  claim never panics
  claim every reading in result { readings.has(reading) }
  claim every spot: Spot {
    count_at(spot, result, correction)
      == min(count_at(spot, readings, correction), usual_limit(sorted_counts(readings, correction)))
  }

  first_at_each_spot(readings, correction, usual_limit(sorted_counts(readings, correction)))
}

// This many readings of one spot are too few to bend a fit, and enough to outweigh its spikes.
const enough_to_fit = 100

// Returns the readings in order, with pauses cut out even if there are many of them. A verdict
// can't use these, since it also counts the spikes that a fit leaves out.
pub fn evened_out(readings: [Reading], correction: Correction) -> List<Reading> {
  counts = sorted_counts(readings, correction)
  median = counts[spot_count - used_spots / 2]
  limit = min(usual_limit(counts), max(4 * median, enough_to_fit))
  first_at_each_spot(readings, correction, limit)
}

fn first_at_each_spot(readings: [Reading], correction: Correction, limit: Int) -> List<Reading> {
  proved require limit >= 0

  claim every reading in result { readings.has(reading) }
  claim every spot: Spot {
    count_at(spot, result, correction) == min(count_at(spot, readings, correction), limit)
  }

  var taken = [0; spot_count], even = List<Reading>()
  for at, raw in readings {
    // `taken` counts what each spot has kept.
    invariant every spot: Spot { taken[spot] == count_at(spot, even, correction) }

    // That's all of its readings so far, up to the limit.
    invariant every spot: Spot {
      taken[spot] == min(count_at(spot, readings[..at], correction), limit)
    }

    spot = spot_of(correction.apply(raw))
    if taken[spot] < limit {
      taken[spot] += 1
      even.push(raw)
    }
  }

  even
}

spec fn count_at(spot: Spot, readings: [Reading], correction: Correction) -> Int {
  readings.count(raw => spot_of(correction.apply(raw)) == spot)
}

// Returns how many readings a spot may keep: as many as the least of the `usual_spots` busiest has.
fn usual_limit(counts: [Size; spot_count]) -> Int {
  claim result >= min_limit

  max(counts[spot_count - usual_spots], min_limit)
}

// Returns how many readings each spot has, from the fewest to the most.
fn sorted_counts(readings: [Reading], correction: Correction) -> [Size; spot_count] {
  var counts = [Size(0); spot_count]
  for raw in readings { counts[spot_of(correction.apply(raw))] += 1 }

  counts.sort()
  counts
}

fn spot_of(corrected: Reading) -> Spot {
  largest = corrected.largest_axis()
  step(corrected.x, largest) * 81 + step(corrected.y, largest) * 9 + step(corrected.z, largest)
}

// Each step is 4/15 of the largest axis. So one ends at 2/5, and no spot is in two directions.
fn step(axis: i16, largest: Int) -> Step {
  proved require Int(axis).abs() <= largest <= 32_768

  if largest == 0 { return 4 }
  4 + Int(axis).sign() * ((15 * Int(axis).abs() + 2 * largest - 1) / (4 * largest))
}
