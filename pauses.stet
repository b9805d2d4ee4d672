// Cuts a fixture's pauses out of a tumble, so that one spot can't outweigh those around it.

import ./angles { are_within }
import ./arithmetic { Correction, Reading }
import ./criteria { Criteria }
import ./quantiles { quantiles }
import ./survey { strength_error, undisturbed }

// A place for each combination of three steps. Only some are spots, at most 15 degrees across.
const spot_count = 729
const used_spots = 386

type Spot = Int where 0 <= it < spot_count
type Step = Int where 0 <= it <= 8

// If this many spots are as busy as each other, that's the fixture's pace and not a pause. It's
// under 26, so that a fixture that only stops once in each direction loses few readings.
const usual_spots = 20

// In a short tumble, this many readings can share a spot by chance.
const min_limit = 3

// The readings of each spot, in order.
type Spots = List<List<Reading>> where it.size == spot_count

// Returns the readings, except that each spot keeps no more than a usual spot has.
pub fn without_pauses(
  readings: [Reading],
  correction: Correction,
  criteria: Criteria,
) -> List<Reading> {
  claim never panics
  claim every reading in result { readings.has(reading) }
  claim every spot: Spot {
    count_at(spot, result, correction)
      == min(count_at(spot, readings, correction), usual_limit(by_spot(readings, correction)))
  }

  spots = by_spot(readings, correction)
  limit = usual_limit(spots)
  var even = List<Reading>()
  for done, here in spots {
    // Each spot so far has been cut down, and the rest have nothing yet.
    invariant every spot: Spot {
      count_at(spot, even, correction) == if spot < done { min(spots[spot].size, limit) } else { 0 }
    }

    kept = cut_down(here, limit, correction, criteria)
    prove every reading in kept { spot_of(correction.apply(reading)) == done }

    even.extend(kept)
  }

  even
}

// Returns at most `limit` of a spot's readings. The disturbed ones among its first all stay, so
// that readings that are added later can't crowd them out. The rest stand for its undisturbed ones.
fn cut_down(
  readings: [Reading],
  limit: Size,
  correction: Correction,
  criteria: Criteria,
) -> List<Reading> {
  claim result.size == min(readings.size, limit)
  claim every reading in result { readings.has(reading) }

  if readings.size <= limit { return copy readings }
  disturbed = readings[..limit].filter(raw => undisturbed(raw, correction, criteria) is none)
  others = readings.filter(raw => undisturbed(raw, correction, criteria) is not none)
  count = limit - disturbed.size
  disturbed + quantiles(others, count, raw => strength_error(correction.apply(raw), criteria.field))
}

// This many readings of one spot are too few to bend a fit, and enough to outweigh its spikes.
const enough_to_fit = 100

// A disturbance can push part of a pause into the next spot, up to this angle away.
const max_spill = 1000

// Returns the readings with pauses cut out even if there are many of them, and each part of a pause
// cut alike. A verdict can't use these, since it also counts the spikes that a fit leaves out.
pub fn evened_out(readings: [Reading], correction: Correction) -> List<Reading> {
  spots = by_spot(readings, correction)
  median = sorted_counts(spots)[spot_count - used_spots / 2]
  limit = min(usual_limit(spots), max(4 * median, enough_to_fit))
  pauses = spots.filter_map(here => {
    if here.size > limit { (try middle_of(here, correction), here.size) } else { none }
  })

  // A spot that's beside a busier pause keeps no larger a share of its readings than that does.
  var even = List<Reading>()
  for here in spots {
    middle = middle_of(here, correction) else continue
    var busiest = max(here.size, limit)
    for (other, count) in pauses {
      if are_within(middle, other, max_spill) { busiest = max(busiest, count) }
    }

    count = here.size.mul_div(limit, busiest, :half_even) else never
    even.extend(quantiles(here, count, raw => correction.apply(raw).squared_length()))
  }

  even
}

// Returns the mean of the readings once it's corrected, or none if there are none.
fn middle_of(readings: [Reading], correction: Correction) -> Reading? {
  if readings.is_empty() { return none }
  correction.apply(Reading {
    x: mean(readings, raw => raw.x),
    y: mean(readings, raw => raw.y),
    z: mean(readings, raw => raw.z),
  })
}

fn mean(readings: [Reading], axis: pure fn(Reading) -> i16) -> i16 {
  proved require readings.size > 0

  var total: i128 = 0
  for raw in readings { total += axis(raw) }

  i16(total / readings.size)
}

fn by_spot(readings: [Reading], correction: Correction) -> Spots {
  claim every spot: Spot {
    result[spot] == readings.filter(raw => spot_of(correction.apply(raw)) == spot)
  }

  var spots = List.filled(spot_count, List<Reading>())
  for raw in readings { spots[spot_of(correction.apply(raw))].push(raw) }

  spots
}

spec fn count_at(spot: Spot, readings: [Reading], correction: Correction) -> Int {
  readings.count(raw => spot_of(correction.apply(raw)) == spot)
}

// Returns how many readings a spot may keep: as many as the least of the `usual_spots` busiest has.
fn usual_limit(spots: Spots) -> Size {
  claim result >= min_limit

  max(sorted_counts(spots)[spot_count - usual_spots], min_limit)
}

// Returns how many readings each spot has, from the fewest to the most.
fn sorted_counts(spots: Spots) -> List<Size> { spots.map(here => Size(here.size)).sorted() }

fn spot_of(corrected: Reading) -> Spot {
  largest = corrected.largest_axis()
  step(corrected.x, largest) * 81 + step(corrected.y, largest) * 9 + step(corrected.z, largest)
}

// Each step is 4/15 of the largest axis. So one ends at 2/5, and no spot is in two directions.
fn step(axis: i16, largest: Int) -> Step {
  proved require Int(axis).abs() <= largest <= 32_768

  if largest == 0 { return 4 }
  4 + Int(axis).sign() * ((15 * Int(axis).abs() + 2 * largest - 1) / (4 * largest))
}
