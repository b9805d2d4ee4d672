// The two views in which no number or length of stops can outweigh what was read on the way.

import ./arithmetic { Reading }
import ./directions { slot_count }
import ./roles { Roles }
import ./samples { without_worst }
import ./spikes { without_spikes }

// Without the weight of its stops, a direction may have so few readings that a spike or two would
// decide it. So it's let off its worst readings on the way, and its worst place.
const spare_readings = 2
const spare_places = 1

// A slow turn is taken for a row of stops, so it leaves a direction dozens of places, and the few
// readings on the way there are spikes from elsewhere. This tells that from a sweep. It's a margin:
// the ten readings of a sweep are still judged alone beside 40 places.
const max_places_per_reading = 4

// Neither keeps the order of the readings.
pub data Motion {
  // The readings that aren't part of a stop, in each direction that was swept that way.
  on_the_way: List<Reading>,
  // All of the readings on the way, and one for each place where the fixture stopped, however often
  // and however long. A slow turn is judged here.
  stops_once: List<Reading>,
}

pub fn Motion.of(roles: Roles) -> Motion {
  claim never panics

  unexplained = without_spikes(roles.suspects, roles)
  var motion = Motion { on_the_way: [], stops_once: [] }
  for slot in 0..slot_count {
    way = roles.moving[slot] + unexplained[slot]
    is_swept = roles.stopped[slot].size <= way.size * max_places_per_reading
    kept = without_worst(way, spare_readings).map(sample => sample.raw)
    places = without_worst(roles.stopped[slot], spare_places).map(sample => sample.raw)

    if is_swept { motion.on_the_way.extend(kept) }
    motion.stops_once.extend(kept)
    motion.stops_once.extend(places)
  }

  motion
}
