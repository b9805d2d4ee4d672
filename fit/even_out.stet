// Thins out a fixture's pauses before the fit, which would otherwise bend to suit their noise.

import ../angles { are_within }
import ../arithmetic { Correction, Reading }
import ../quantiles { quantiles }
import ../spots { by_spot, median_count, usual_limit }

// This many readings of one spot are too few to bend a fit, and enough to outweigh its spikes.
const enough_to_fit = 100

// A disturbance can push part of a pause into the next spot, up to this angle away.
const max_spill = 1000

// Returns the readings with pauses cut out even if there are many of them, and each part of a pause
// cut alike. A verdict can't use these, since it also counts the spikes that a fit leaves out.
pub fn evened_out(readings: [Reading], correction: Correction) -> List<Reading> {
  spots = by_spot(readings, correction)
  limit = min(usual_limit(spots), max(4 * median_count(spots), enough_to_fit))
  pauses = spots.filter_map(here => {
    if here.size > limit { (try middle_of(here, correction), here.size) } else { none }
  })

  // A spot that's beside a busier pause keeps no larger a share of its readings than that does.
  var even = List<Reading>()
  for here in spots {
    middle = middle_of(here, correction) else continue
    var busiest = max(here.size, limit)
    for (other, count) in pauses {
      if are_within(middle, other, max_spill) { busiest = max(busiest, count) }
    }

    count = here.size.mul_div(limit, busiest, :half_even) else never
    even.extend(quantiles(here, count, raw => correction.apply(raw).squared_length()))
  }

  even
}

// Returns the mean of the readings once it's corrected, or none if there are none.
fn middle_of(readings: [Reading], correction: Correction) -> Reading? {
  if readings.is_empty() { return none }
  correction.apply(Reading {
    x: mean(readings, raw => raw.x),
    y: mean(readings, raw => raw.y),
    z: mean(readings, raw => raw.z),
  })
}

fn mean(readings: [Reading], axis: pure fn(Reading) -> i16) -> i16 {
  proved require readings.size > 0

  var total: i128 = 0
  for raw in readings { total += axis(raw) }

  i16(total / readings.size)
}
