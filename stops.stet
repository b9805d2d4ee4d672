// Finds where a fixture stopped, by the order of the readings.

import ./arithmetic { Reading }
import ./samples { Sample }

// A stop goes on through this many spikes in a row.
pub const max_spikes = 4

// A turn of up to this angle a reading is taken for a row of stops. It's the angle in `is_near`.
pub const slow_pace = 360

// Returns the position of the last sample of the stop that begins at `first`. That's `first` itself
// if the fixture moved straight on.
pub fn last_of_stop(samples: [Sample], first: Size) -> Size {
  proved require first < samples.size

  // The fixture was still there at the end, and didn't come back soon after.
  claim first <= result < samples.size
  claim is_near(samples[first].corrected, samples[result].corrected)
  claim every at in result + 1..min(result + 6, samples.size) {
    not is_near(samples[first].corrected, samples[at].corrected)
  }

  var last = first
  for at in first + 1..samples.size {
    if at - last - 1 > max_spikes { break }
    if is_near(samples[first].corrected, samples[at].corrected) { last = at }
  }

  last
}

// Whether `b` is within a sixteenth of the length of `a`, which is about 3.6 degrees. Any more
// would blur a slow turn, and any less would let a grade B module's noise break up its stops.
pub fn is_near(a: Reading, b: Reading) -> Bool { 256 * a.squared_distance(b) <= a.squared_length() }
