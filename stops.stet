// Tells a fixture's stops from the way between them, by the order of the readings, so that no
// number or length of stops can outweigh what was read on the way.

import ./angles { are_within }
import ./areas { by_area }
import ./arithmetic { Correction, Reading }
import ./criteria { Criteria }
import ./directions { slot_count }
import ./samples { ByDirection, Place, Sample, by_direction, median, without_worst }
import ./spikes { Sieve }
import ./thresholds { Thresholds }

// A stop goes on through this many spikes in a row.
const max_spikes = 4

// A turn of up to this angle a reading is taken for a row of stops. It's the angle in `is_near`.
const slow_step = 360

// A faster turn is only followed if it goes no further than this in two readings.
const max_two_steps = 2300

// Without the weight of its stops, a direction may have so few readings that a spike or two would
// decide it. So it's let off its worst readings on the way, and its worst place.
const spare_readings = 2
const spare_places = 1

// Three selections from a tumble's readings. None keeps their order.
pub data Motion {
  // The readings that aren't part of a stop, in each direction that was swept that way.
  on_the_way: List<Reading>,
  // All of the readings on the way, and one for each place where the fixture stopped, however often
  // and however long. A slow turn is taken for a row of stops, so it's judged here.
  stops_once: List<Reading>,
  // The same, in proportion to area, in each direction that has a large fault.
  by_area: List<Reading>,
}

pub fn Motion.of(readings: [Reading], correction: Correction, criteria: Criteria) -> Motion {
  claim never panics

  samples = readings.map(raw => Sample.of(raw, correction, criteria))
  thresholds = Thresholds.of(samples, criteria)
  parts = Parts.of(samples, thresholds)
  var typical = by_direction()
  for _, stopped in parts.places {
    if median(stopped) is some(sample) { typical[sample.slot()].push(sample) }
  }

  sieve = Sieve.new(parts.moving, parts.spikes, thresholds)
  var seen = by_direction()
  for slot in 0..slot_count {
    seen[slot] = typical[slot] + parts.moving[slot] + parts.strays[slot]
  }

  strays = sieve.without_spikes(parts.strays)
  var motion = Motion { on_the_way: [], stops_once: [], by_area: by_area(seen, sieve) }
  for slot in 0..slot_count {
    way = parts.moving[slot] + strays[slot]
    kept = without_worst(way, spare_readings).map(sample => sample.raw)
    places = without_worst(typical[slot], spare_places).map(sample => sample.raw)

    // Where the fixture turned slowly, the few readings that are left are spikes from elsewhere.
    if way.size * 4 >= typical[slot].size { motion.on_the_way.extend(kept) }
    motion.stops_once.extend(kept)
    motion.stops_once.extend(places)
  }

  motion
}

// Each sample of a tumble is in one of these, and a spike during a stop is in two.
type Parts {
  // The samples of each stop, under the place where it began.
  places: Map<Place, List<Sample>>,
  // Those that miss grade A, and have so few others between the same two stops that they could be
  // spikes at a stop's edge.
  strays: ByDirection,
  moving: ByDirection,
  // Those that the readings around them show to be spikes.
  spikes: ByDirection,
}

fn Parts.of(samples: [Sample], thresholds: Thresholds) -> Parts {
  var parts = Parts {
    places: Map(),
    strays: by_direction(),
    moving: by_direction(),
    spikes: by_direction(),
  }

  var way_start = 0, first = 0
  while first < samples.size {
    last = last_of_stop(samples, first)
    if last > first {
      parts.add_way(samples, way_start, first, thresholds)
      parts.add_stop(samples[first..=last])
      way_start = last + 1
    }

    first = last + 1
  }

  parts.add_way(samples, way_start, samples.size, thresholds)
  parts
}

fn Parts.add_stop(edit self, stop: [Sample]) {
  proved require stop.size > 0

  @places.get_or_insert(stop[0].place(), []).extend(stop)
  for sample in stop {
    if not is_near(stop[0].corrected, sample.corrected) { @spikes[sample.slot()].push(sample) }
  }
}

// Adds the samples from `start` to `end`, which lie between two stops or at an end of the tumble.
fn Parts.add_way(edit self, samples: [Sample], start: Size, end: Size, thresholds: Thresholds) {
  proved require start <= end <= samples.size

  is_short = end - start <= max_spikes
  for at in start..end {
    sample = samples[at]
    is_spike = thresholds.misses_grade_a(sample)
      and if is_short {
        is_slow_turn(samples, start, end)
          or is_at_stop(sample, samples.get(start - 1), thresholds)
          or is_at_stop(sample, samples.get(end), thresholds)
      } else {
        leaves_the_track(samples, at)
      }

    // A turn's places don't grow with its length, so its spikes would outweigh them on the way.
    if is_spike {
      @spikes[sample.slot()].push(sample)
    } else if is_short and thresholds.misses_grade_a(sample) {
      @strays[sample.slot()].push(sample)
    } else {
      @moving[sample.slot()].push(sample)
    }
  }
}

// Whether a sample points the same way as a good one that was read at a stop.
fn is_at_stop(sample: Sample, stopped: Sample?, thresholds: Thresholds) -> Bool {
  stopped is some(other)
    and not thresholds.misses_grade_b(other)
    and are_within(sample.corrected, other.corrected, slow_step)
}

// Whether the stops on either side of a short way are so close that it's part of a slow turn.
fn is_slow_turn(samples: [Sample], start: Size, end: Size) -> Bool {
  proved require start <= end <= start + max_spikes

  before = samples.get(start - 1) else return false
  after = samples.get(end) else return false
  are_within(before.corrected, after.corrected, slow_step * (end - start + 1))
}

// Whether the fixture was turning steadily, and this sample doesn't point where it then was.
fn leaves_the_track(samples: [Sample], at: Size) -> Bool {
  if not 2 <= at < samples.size - 1 { return false }

  (earlier, before) = (samples[at - 2].corrected, samples[at - 1].corrected)
  after = samples[at + 1].corrected
  halfway = Reading {
    x: i16((Int(before.x) + after.x) / 2),
    y: i16((Int(before.y) + after.y) / 2),
    z: i16((Int(before.z) + after.z) / 2),
  }

  are_within(before, after, max_two_steps)
    and squared_distance(earlier, before) <= squared_distance(before, after)
    and not are_within(samples[at].corrected, halfway, slow_step)
}

// Returns the position of the last sample of the stop that begins at `first`. That's `first` itself
// if the fixture moved straight on.
fn last_of_stop(samples: [Sample], first: Size) -> Size {
  proved require first < samples.size

  // The fixture was still there at the end, and didn't come back soon after.
  claim first <= result < samples.size
  claim is_near(samples[first].corrected, samples[result].corrected)
  claim every at in result + 1..min(result + 6, samples.size) {
    not is_near(samples[first].corrected, samples[at].corrected)
  }

  var last = first
  for at in first + 1..samples.size {
    if at - last - 1 > max_spikes { break }
    if is_near(samples[first].corrected, samples[at].corrected) { last = at }
  }

  last
}

// Whether `b` is within a sixteenth of the length of `a`, which is about 3.6 degrees. Any more
// would blur a slow turn, and any less would let a grade B module's noise break up its stops.
fn is_near(a: Reading, b: Reading) -> Bool { 256 * squared_distance(a, b) <= a.squared_length() }

fn squared_distance(a: Reading, b: Reading) -> Int {
  (x, y, z) = (Int(a.x) - b.x, Int(a.y) - b.y, Int(a.z) - b.z)
  x * x + y * y + z * z
}
