// Tells a fixture's stops from the way between them, by the order of the readings, so that no
// number or length of stops can outweigh what was read on the way.

import ./areas { by_area }
import ./arithmetic { Correction, Reading }
import ./criteria { Criteria }
import ./directions { slot_count }
import ./roles { Roles }
import ./samples { Sample, without_worst }
import ./spikes { without_spikes }

// A stop goes on through this many spikes in a row.
pub const max_spikes = 4

// A turn of up to this angle a reading is taken for a row of stops. It's the angle in `is_near`.
pub const slow_pace = 360

// Without the weight of its stops, a direction may have so few readings that a spike or two would
// decide it. So it's let off its worst readings on the way, and its worst place.
const spare_readings = 2
const spare_places = 1

// Three selections from a tumble's readings. None keeps their order.
pub data Motion {
  // The readings that aren't part of a stop, in each direction that was swept that way.
  on_the_way: List<Reading>,
  // All of the readings on the way, and one for each place where the fixture stopped, however often
  // and however long. A slow turn is taken for a row of stops, so it's judged here.
  stops_once: List<Reading>,
  // The same, in proportion to area, in each direction that has a large fault.
  by_area: List<Reading>,
}

pub fn Motion.of(readings: [Reading], correction: Correction, criteria: Criteria) -> Motion {
  claim never panics

  roles = Roles.of(readings, correction, criteria)
  suspects = without_spikes(roles.suspects, roles)
  var motion = Motion { on_the_way: [], stops_once: [], by_area: by_area(roles) }
  for slot in 0..slot_count {
    way = roles.moving[slot] + suspects[slot]
    kept = without_worst(way, spare_readings).map(sample => sample.raw)
    places = without_worst(roles.stopped[slot], spare_places).map(sample => sample.raw)

    // Where the fixture turned slowly, the few readings that are left are spikes from elsewhere.
    if way.size * 4 >= roles.stopped[slot].size { motion.on_the_way.extend(kept) }
    motion.stops_once.extend(kept)
    motion.stops_once.extend(places)
  }

  motion
}

// Returns the position of the last sample of the stop that begins at `first`. That's `first` itself
// if the fixture moved straight on.
pub fn last_of_stop(samples: [Sample], first: Size) -> Size {
  proved require first < samples.size

  // The fixture was still there at the end, and didn't come back soon after.
  claim first <= result < samples.size
  claim is_near(samples[first].corrected, samples[result].corrected)
  claim every at in result + 1..min(result + 6, samples.size) {
    not is_near(samples[first].corrected, samples[at].corrected)
  }

  var last = first
  for at in first + 1..samples.size {
    if at - last - 1 > max_spikes { break }
    if is_near(samples[first].corrected, samples[at].corrected) { last = at }
  }

  last
}

// Whether `b` is within a sixteenth of the length of `a`, which is about 3.6 degrees. Any more
// would blur a slow turn, and any less would let a grade B module's noise break up its stops.
pub fn is_near(a: Reading, b: Reading) -> Bool { 256 * a.squared_distance(b) <= a.squared_length() }
