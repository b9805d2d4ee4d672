// Weighs each part of a direction by its area, so that a bad part isn't outweighed by a good one
// that was read more often, or at more places.

import ./arithmetic { Reading }
import ./directions { Direction, Slot, slot_count }
import ./quantiles { quantiles }
import ./roles { Roles }
import ./samples { Place, Sample, by_direction, median }
import ./spikes { without_spikes }
import ./thresholds { Thresholds }

// Where a direction is read sparsely, a spike or two can be the nearest to much of it.
const min_places = 3

// Returns readings in proportion to area, for each direction that has a fault over a third of it or
// more. Any other is left to the rest of the views, which have more readings to judge it by.
pub fn by_area(roles: Roles) -> List<Reading> {
  claim never panics

  maps = List.filled_by(slot_count, slot => {
    AreaMap.of(seen_toward(slot, roles), probes[slot], roles.thresholds)
  })

  // Any of the bad places could be a spike, so here they're all suspects.
  var suspects = by_direction()
  for slot in 0..slot_count { suspects[slot] = maps[slot].bad }

  var view = List<Reading>()
  for slot, faulty in without_spikes(suspects, roles) {
    map = maps[slot]
    if faulty.size < min_places or not map.is_largely_bad() { continue }

    // With so few good readings, nothing is outweighed. A fixture that only stops looks like this.
    seen = seen_toward(slot, roles)
    good_readings = seen.count(sample => not roles.thresholds.is_beyond_noise(sample))
    if 3 * good_readings < seen.size { continue }

    // The good readings are thinned out, so that a failure never rests on more than there are.
    count = map.other_area.mul_div(map.bad.size, map.bad_area, :floor) else never
    for sample in map.bad + quantiles(map.good, count, sample => sample.error) {
      view.push(sample.raw)
    }
  }

  view
}

// All of one direction's samples but the sure spikes, with each place of a stop once.
fn seen_toward(slot: Slot, roles: Roles) -> List<Sample> {
  roles.stopped[slot] + roles.moving[slot] + roles.suspects[slot]
}

// One direction, with the median reading of each place. Each probe goes to the nearest of those.
data AreaMap {
  good: List<Sample>,
  // Those that are beyond noise, and have a probe. One that's hemmed in by good readings has none.
  bad: List<Sample>,
  // How many probes those have, and how many are left.
  bad_area: Size,
  other_area: Size,
} where bad.size <= bad_area

fn AreaMap.is_largely_bad(self) -> Bool { @bad_area > 0 and 2 * @bad_area >= @other_area }

fn AreaMap.of(seen: [Sample], here: [Probe], thresholds: Thresholds) -> AreaMap {
  var places = Map<Place, List<Sample>>()
  for sample in seen { places.get_or_insert(sample.place(), []).push(sample) }
  medians = places.filter_map((_, alike) => median(alike))

  owners = here.filter_map(probe => {
    nearest = try medians.max_by(sample => probe.closeness(sample.corrected))
    if thresholds.is_beyond_noise(nearest) { nearest } else { none }
  })

  AreaMap {
    good: medians.filter(sample => not thresholds.is_beyond_noise(sample)),
    bad: Set.of(owners).keys(),
    bad_area: owners.size,
    other_area: here.size - owners.size,
  }
}

// A point at which area is measured.
data Probe { x: i8, y: i8, z: i8 }

fn Probe.slot(self) -> Slot { Direction.of(Reading { x: @x, y: @y, z: @z }).slot() }

// The square of a cosine, times a number that's the same for each reading.
fn Probe.closeness(self, corrected: Reading) -> Int {
  dot = Int(@x) * corrected.x + Int(@y) * corrected.y + Int(@z) * corrected.z
  dot * dot * 32_768 / max(corrected.squared_length(), 1)
}

// The points of a grid that lie in a thin shell are spread evenly. Each direction gets about 65.
const probes = probes_by_direction()

fn probes_by_direction() -> [List<Probe>; slot_count] {
  var all = [List<Probe>(); slot_count]
  for x in -11..=11 {
    for y in -11..=11 {
      for z in -11..=11 {
        probe = Probe { x: i8(x), y: i8(y), z: i8(z) }
        if (x * x + y * y + z * z).isqrt() == 11 { all[probe.slot()].push(probe) }
      }
    }
  }

  all
}
