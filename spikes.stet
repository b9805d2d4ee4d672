// Tells a fault from spikes, among the suspects that the order of the readings couldn't settle.
// Spikes scatter, both in length and over the directions, and a fault doesn't.

import ./directions { Slot, slot_count }
import ./roles { Roles }
import ./samples { ByDirection, Sample, by_direction, without_worst }
import ./thresholds { Thresholds }

// It takes this many places to show a fault. Fewer can have spikes of one length by chance.
const min_fault = 5

// A swept direction has ten readings on the way. This allows for two of them being spikes.
const min_sweep = 8

// The directions that have the fewest spikes show how many to expect. Only this many are asked, so
// that faults in all of the others can't raise that. Each needs `min_good` good readings on the
// way.
const quiet_directions = 3
const min_good = 5

// Returns the suspects that spikes don't explain. Those that agree on a fault all stay. Of the
// rest, each direction is let off as many as the other directions show that chance could give it.
pub fn without_spikes(suspects: ByDirection, roles: Roles) -> ByDirection {
  var kept = by_direction(), scattered = by_direction()
  for slot in 0..slot_count {
    (kept[slot], scattered[slot]) = split_off_fault(suspects[slot], slot, roles)
  }

  counts = count_spikes(scattered, roles)
  for slot in 0..slot_count {
    kept[slot].extend(without_worst(scattered[slot], by_chance(counts, slot)))
  }

  kept
}

// Returns one direction's suspects that agree on a fault, and then the rest. To show one, those of
// about the middle length have to outnumber both the others that are beyond noise, and the sure
// spikes of that length.
fn split_off_fault(suspects: [Sample], slot: Slot, roles: Roles) -> (List<Sample>, List<Sample>) {
  thresholds = roles.thresholds
  bad = suspects.filter(sample => thresholds.is_beyond_noise(sample))
  errors = bad.map(sample => signed_error(sample, thresholds)).sorted()
  middle = errors.get(errors.size / 2) else return ([], copy suspects)

  alike = bad.filter(sample => is_like(sample, middle, thresholds))
  against = count_places(bad.filter(sample => not is_like(sample, middle, thresholds)))
    + count_places(roles.spikes[slot].filter(sample => is_like(sample, middle, thresholds)))
  is_swept = alike.size + roles.moving[slot].size >= min_sweep
  if not is_swept or count_places(alike) < against + min_fault { return ([], copy suspects) }
  (alike, suspects.filter(sample => not is_like(sample, middle, thresholds)))
}

// Whether a sample is off by about this much, and the same way. A larger fault may vary more.
fn is_like(sample: Sample, error: i32, thresholds: Thresholds) -> Bool {
  variation = min(Int(error).abs() / 4, thresholds.criteria.disturbed_error)
  tolerance = max(thresholds.noise_limit, variation)
  thresholds.is_beyond_noise(sample)
    and (Int(signed_error(sample, thresholds)) - error).abs() <= tolerance
}

// It's negative if the reading is too short.
fn signed_error(sample: Sample, thresholds: Thresholds) -> i32 {
  field = thresholds.criteria.field
  if sample.corrected.squared_length() < field * field { -sample.error } else { sample.error }
}

// A glitch that repeats counts once.
fn count_places(samples: [Sample]) -> Size { Set.of(samples.map(sample => sample.place())).size }

// How many spikes each direction shows. One that may have a fault doesn't show any.
fn count_spikes(scattered: ByDirection, roles: Roles) -> [Size; slot_count] {
  var counts = [Size(0); slot_count], swept = List<Size>()
  for slot, here in scattered {
    counts[slot] = here.count(sample => roles.thresholds.misses_grade_b(sample))
    if roles.moving[slot].size >= min_good { swept.push(counts[slot]) }
  }

  // A fixture that only stops has no good readings to outweigh a spike, so all of its spikes count.
  quiet = swept.sorted().get(quiet_directions - 1) else return counts
  for edit count in counts {
    if count > most_spikes(quiet) { count = 0 }
  }

  counts
}

// The most spikes that a sound direction is taken to have, if a quiet one has `quiet`. A quiet one
// is likely both small and lucky, so another may have three times as many. It often has none, so
// four more are allowed, which is too few to show a fault. These are margins, and aren't derived:
// lower ones would excuse too few of a good module's spikes, and higher ones would let one erratic
// fault excuse another.
fn most_spikes(quiet: Size) -> Int { 3 * quiet + 4 }

// How many spikes one direction could get by chance. It's twice a fair share of those in the other
// directions, which differ in size, and a margin.
fn by_chance(spikes: [Size; slot_count], slot: Slot) -> Int {
  claim result >= 0

  var elsewhere = 0
  for other, count in spikes {
    if other != slot { elsewhere += count }
  }

  elsewhere / 13 + (2 * elsewhere).isqrt()
}
