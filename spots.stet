// Divides the sphere into spots, at most 15 degrees across, to find where a fixture lingered.

import ./arithmetic { Correction, Reading }

const spot_count = 386

// Spots are numbered by their cells in a grid of 9 by 9 by 9. Only those on its surface are spots,
// so the rest of a table of cells stays empty.
const cell_count = 729

pub type Spot = Int where 0 <= it < cell_count
type SpotCoordinate = Int where 0 <= it <= 8

// If this many spots are as busy as each other, that's the fixture's pace and not a pause. It's
// under 26, so that a fixture that only stops once in each direction loses few readings.
const usual_spots = 20

// In a short tumble, this many readings can share a spot by chance.
const min_limit = 3

// The readings of each spot, in order.
pub type Spots = List<List<Reading>> where it.size == cell_count

pub fn by_spot(readings: [Reading], correction: Correction) -> Spots {
  claim every spot: Spot {
    result[spot] == readings.filter(raw => spot_of(correction.apply(raw)) == spot)
  }

  var spots = List.filled(cell_count, List<Reading>())
  for raw in readings { spots[spot_of(correction.apply(raw))].push(raw) }

  spots
}

// Returns how many readings a spot may keep: as many as the least of the `usual_spots` busiest has.
pub fn usual_limit(spots: Spots) -> Size {
  claim result >= min_limit

  max(sorted_counts(spots)[cell_count - usual_spots], min_limit)
}

// Returns how many readings the median spot has.
pub fn median_count(spots: Spots) -> Size { sorted_counts(spots)[cell_count - spot_count / 2] }

// Returns how many readings each cell has, from the fewest to the most.
fn sorted_counts(spots: Spots) -> List<Size> { spots.map(here => Size(here.size)).sorted() }

pub fn spot_of(corrected: Reading) -> Spot {
  largest = corrected.largest_axis()
  spot_coordinate(corrected.x, largest) * 81
    + spot_coordinate(corrected.y, largest) * 9
    + spot_coordinate(corrected.z, largest)
}

// Each cell is 4/15 of the largest axis. So one ends at 2/5, and no spot is in two directions.
fn spot_coordinate(axis: i16, largest: Int) -> SpotCoordinate {
  proved require Int(axis).abs() <= largest <= 32_768

  if largest == 0 { return 4 }
  4 + Int(axis).sign() * ((15 * Int(axis).abs() + 2 * largest - 1) / (4 * largest))
}
