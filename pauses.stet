// The view that has a fixture's pauses cut out, so that one spot can't outweigh those around it.

import ./arithmetic { Correction, Reading }
import ./criteria { Criteria }
import ./quantiles { quantiles }
import ./spots { Spot, by_spot, spot_of, usual_limit }
import ./survey { strength_error, undisturbed }

// Returns the readings, except that each spot keeps no more than a usual spot has.
pub fn without_pauses(
  readings: [Reading],
  correction: Correction,
  criteria: Criteria,
) -> List<Reading> {
  claim never panics
  claim every reading in result { readings.has(reading) }
  claim every spot: Spot {
    count_at(spot, result, correction)
      == min(count_at(spot, readings, correction), usual_limit(by_spot(readings, correction)))
  }

  spots = by_spot(readings, correction)
  limit = usual_limit(spots)
  var even = List<Reading>()
  for done, here in spots {
    // Each spot so far has been cut down, and the rest have nothing yet.
    invariant every spot: Spot {
      count_at(spot, even, correction) == if spot < done { min(spots[spot].size, limit) } else { 0 }
    }

    kept = cut_down(here, limit, correction, criteria)
    prove every reading in kept { spot_of(correction.apply(reading)) == done }

    even.extend(kept)
  }

  even
}

// Returns at most `limit` of a spot's readings. The disturbed ones among its first all stay, so
// that readings that are added later can't crowd them out. The rest stand for its undisturbed ones.
fn cut_down(
  readings: [Reading],
  limit: Size,
  correction: Correction,
  criteria: Criteria,
) -> List<Reading> {
  claim result.size == min(readings.size, limit)
  claim every reading in result { readings.has(reading) }

  if readings.size <= limit { return copy readings }
  disturbed = readings[..limit].filter(raw => undisturbed(raw, correction, criteria) is none)
  others = readings.filter(raw => undisturbed(raw, correction, criteria) is not none)
  count = limit - disturbed.size
  disturbed + quantiles(others, count, raw => strength_error(correction.apply(raw), criteria.field))
}

spec fn count_at(spot: Spot, readings: [Reading], correction: Correction) -> Int {
  readings.count(raw => spot_of(correction.apply(raw)) == spot)
}
