// Sorts a tumble's samples by what the readings around each one show. This is the first half of
// telling a spike from a fault. What the order can't settle is a suspect, and spikes.stet weighs
// those.

import ./angles { are_within }
import ./arithmetic { Correction, Reading }
import ./criteria { Criteria }
import ./samples { ByDirection, Place, Sample, by_direction, median }
import ./stops { is_near, last_of_stop, max_spikes, slow_pace }
import ./thresholds { Thresholds }

// A faster turn than `slow_pace` is only followed if it turns no further than this in two readings.
const max_track_angle = 2300

pub data Roles {
  // The median sample of each place where the fixture stopped, however often and however long.
  stopped: ByDirection = by_direction(),
  // The samples that were surely read on the way between stops.
  moving: ByDirection = by_direction(),
  // Those that could be either a fault on the way, or spikes at a stop's edge.
  suspects: ByDirection = by_direction(),
  // Those that are surely spikes, during a stop or on the way.
  spikes: ByDirection = by_direction(),
  thresholds: Thresholds,
}

pub fn Roles.of(readings: [Reading], correction: Correction, criteria: Criteria) -> Roles {
  claim never panics

  samples = readings.map(raw => Sample.of(raw, correction, criteria))
  var roles = Roles { thresholds: Thresholds.of(samples, criteria) }

  // The samples of each stop, under the place where it began.
  var places = Map<Place, List<Sample>>(), way_start = 0, first = 0
  while first < samples.size {
    last = last_of_stop(samples, first)
    if last > first {
      roles.add_way(samples, Way { start: way_start, end: first })
      roles.add_spikes_of(samples[first..=last])
      places.get_or_insert(samples[first].place(), []).extend(samples[first..=last])
      way_start = last + 1
    }

    first = last + 1
  }

  roles.add_way(samples, Way { start: way_start, end: samples.size })
  for _, here in places {
    if median(here) is some(sample) { roles.stopped[sample.slot()].push(sample) }
  }

  roles
}

fn Roles.add_spikes_of(edit self, stop: [Sample]) {
  proved require stop.size > 0

  for sample in stop {
    if not is_near(stop[0].corrected, sample.corrected) { @spikes[sample.slot()].push(sample) }
  }
}

// The positions of the samples between two stops, or between a stop and an end of the tumble.
data Way { start: Size, end: Size } where start <= end

// Whether it has so few samples that they could all be spikes.
fn Way.is_short(self) -> Bool { @end - @start <= max_spikes }

fn Roles.add_way(edit self, samples: [Sample], way: Way) {
  proved require way.end <= samples.size

  for at in way.start..way.end {
    sample = samples[at]
    match role_on_way(samples, at, way, @thresholds) {
      :moving => @moving[sample.slot()].push(sample)
      :suspect => @suspects[sample.slot()].push(sample)
      :spike => @spikes[sample.slot()].push(sample)
    }
  }
}

type WayRole = moving | suspect | spike

fn role_on_way(samples: [Sample], at: Size, way: Way, thresholds: Thresholds) -> WayRole {
  proved require at < samples.size

  sample = samples[at]
  if not thresholds.misses_grade_a(sample) { return :moving }

  // On a long way, a bad sample is the module's own unless it jumps off the fixture's track.
  if not way.is_short() {
    return if leaves_the_track(samples, at) { :spike } else { :moving }
  }

  // A turn's places don't grow with its length, so its spikes would outweigh them on the way.
  if is_in_slow_turn(samples, way) { return :spike }

  // The module was good in this very direction just before, or just after.
  if is_at_good_stop(sample, samples.get(way.start - 1), thresholds) { return :spike }
  if is_at_good_stop(sample, samples.get(way.end), thresholds) { return :spike }

  :suspect
}

// Whether the stops on either side of a short way are so close that it's part of a slow turn.
fn is_in_slow_turn(samples: [Sample], way: Way) -> Bool {
  proved require way.is_short()

  before = samples.get(way.start - 1) else return false
  after = samples.get(way.end) else return false
  are_within(before.corrected, after.corrected, slow_pace * (way.end - way.start + 1))
}

// Whether a sample points the same way as a good one that was read at a stop.
fn is_at_good_stop(sample: Sample, stopped: Sample?, thresholds: Thresholds) -> Bool {
  stopped is some(other)
    and not thresholds.misses_grade_b(other)
    and are_within(sample.corrected, other.corrected, slow_pace)
}

// Whether the fixture was turning steadily, and this sample doesn't point where it then was.
fn leaves_the_track(samples: [Sample], at: Size) -> Bool {
  if not 2 <= at < samples.size - 1 { return false }

  (earlier, before) = (samples[at - 2].corrected, samples[at - 1].corrected)
  after = samples[at + 1].corrected
  halfway = Reading {
    x: i16((Int(before.x) + after.x) / 2),
    y: i16((Int(before.y) + after.y) / 2),
    z: i16((Int(before.z) + after.z) / 2),
  }

  are_within(before, after, max_track_angle)
    and earlier.squared_distance(before) <= before.squared_distance(after)
    and not are_within(samples[at].corrected, halfway, slow_pace)
}
