// Tells a fault from spikes, among readings that could be either. Spikes scatter, both in length
// and over the directions, and a fault doesn't.

import ./directions { Slot, slot_count }
import ./samples { ByDirection, Sample, by_direction, without_worst }
import ./thresholds { Thresholds }

// It takes this many places to show a fault. Fewer can have spikes of one length by chance.
const min_fault = 5

// A swept direction has ten readings on the way. This allows for two of them being spikes.
const min_sweep = 8

// The directions that have the fewest spikes show how many to expect. Only this many are asked, so
// that faults in all of the others can't raise that. Each needs `min_good` good readings on the
// way.
const quiet_directions = 3
const min_good = 5

// What's known of one tumble's noise and spikes.
pub type Sieve {
  pub readonly thresholds: Thresholds,
  // The spikes that the order of the readings gave away.
  known: ByDirection,
  // How many readings each direction has that were surely taken on the way.
  moving: [Size; slot_count],
}

// `moving` is what was surely read on the way between stops.
pub fn Sieve.new(moving: ByDirection, take known: ByDirection, thresholds: Thresholds) -> Sieve {
  var counts = [Size(0); slot_count]
  for slot in 0..slot_count { counts[slot] = moving[slot].size }

  Sieve { thresholds, known, moving: counts }
}

// Returns the suspects that spikes don't explain. Those that agree on a fault all stay. Of the
// rest, each direction is let off as many as the other directions show that chance could give it.
pub fn Sieve.without_spikes(self, suspects: ByDirection) -> ByDirection {
  var kept = by_direction(), scattered = by_direction()
  for slot in 0..slot_count { (kept[slot], scattered[slot]) = @split(suspects[slot], slot) }

  spikes = @count_spikes(scattered)
  for slot in 0..slot_count {
    kept[slot].extend(without_worst(scattered[slot], by_chance(spikes, slot)))
  }

  kept
}

// Returns one direction's suspects that agree on a fault, and then the rest. To show one, those of
// about the middle length have to outnumber both the others that are off, and the known spikes of
// that length.
fn Sieve.split(self, suspects: [Sample], slot: Slot) -> (List<Sample>, List<Sample>) {
  off = suspects.filter(sample => @thresholds.is_beyond_noise(sample))
  errors = off.map(sample => @signed_error(sample)).sorted()
  middle = errors.get(errors.size / 2) else return ([], copy suspects)

  alike = off.filter(sample => @is_like(sample, middle))
  against = count_places(off.filter(sample => not @is_like(sample, middle)))
    + count_places(@known[slot].filter(sample => @is_like(sample, middle)))
  is_swept = alike.size + @moving[slot] >= min_sweep
  if not is_swept or count_places(alike) < against + min_fault { return ([], copy suspects) }
  (alike, suspects.filter(sample => not @is_like(sample, middle)))
}

// Whether a sample is off by about this much, and the same way. A larger fault may vary more.
fn Sieve.is_like(self, sample: Sample, error: i32) -> Bool {
  tolerance =
    max(@thresholds.noise_limit, min(Int(error).abs() / 4, @thresholds.criteria.disturbed_error))
  @thresholds.is_beyond_noise(sample) and (Int(@signed_error(sample)) - error).abs() <= tolerance
}

// It's negative if the reading is too short.
fn Sieve.signed_error(self, sample: Sample) -> i32 {
  is_short =
    sample.corrected.squared_length() < @thresholds.criteria.field * @thresholds.criteria.field
  if is_short { -sample.error } else { sample.error }
}

// A glitch that repeats counts once.
fn count_places(samples: [Sample]) -> Size { Set.of(samples.map(sample => sample.place())).size }

// How many spikes each direction shows. A
// direction that has far more than the quiet ones may have a fault, so it doesn't show any.
fn Sieve.count_spikes(self, scattered: ByDirection) -> [Size; slot_count] {
  var counts = [Size(0); slot_count], swept = List<Size>()
  for slot, here in scattered {
    counts[slot] = here.count(sample => @thresholds.misses_grade_b(sample))
    if @moving[slot] >= min_good { swept.push(counts[slot]) }
  }

  // A fixture that only stops has no good readings to outweigh a spike, so all of its spikes count.
  quiet = swept.sorted().get(quiet_directions - 1) else return counts
  for edit count in counts {
    if count > 3 * quiet + 4 { count = 0 }
  }

  counts
}

// How many spikes one direction could get by chance. It's twice a fair share of those in the other
// directions, which differ in size, and a margin.
fn by_chance(spikes: [Size; slot_count], slot: Slot) -> Int {
  claim result >= 0

  var elsewhere = 0
  for other, count in spikes {
    if other != slot { elsewhere += count }
  }

  elsewhere / 13 + (2 * elsewhere).isqrt()
}
