// Measures readings against a correction, in exact integers. It finds which are disturbed, how
// many of each kind point in each direction, and how far off the undisturbed ones are.

import ./arithmetic { Correction, Reading }
import ./criteria { Criteria, Field, whole }
import ./directions { Direction, nowhere, slot_count }

// The readings of one direction. `count` and `total_error` leave out the disturbed ones.
pub data Tally { count: Size = 0, total_error: i128 = 0, disturbed: Size = 0 }
  where 0 <= total_error <= count * whole

pub fn Tally.misses_grade_b(self, criteria: Criteria) -> Bool {
  @total_error > i128(@count) * criteria.grade_b_error
}

pub data Survey {
  // The positions of the disturbed readings, in order.
  disturbed: List<Size>,
  tallies: [Tally; slot_count],
}

pub fn Survey.tally(self, direction: Direction) -> Tally { @tallies[direction.slot()] }

// Returns how far a corrected reading's length is from the field's, in basis points. It rounds up,
// so that it never flatters a module.
pub fn strength_error(corrected: Reading, field: Field) -> Int {
  claim 0 <= result <= 600_000_000
  claim every limit: Int {
    limit < 0 or is_within(corrected, field, limit) == (result <= limit)
  }

  (x, y, z) = (Int(corrected.x), Int(corrected.y), Int(corrected.z))
  squared = (x * x + y * y + z * z) * (whole * whole)
  length_down = squared.isqrt()
  length_up = if length_down * length_down == squared { length_down } else { length_down + 1 }
  wanted = field * whole
  error = max(wanted - length_down, length_up - wanted).ceil_div(field)

  prove every limit: Int {
    limit < 0 or is_within(corrected, field, limit) == (error <= limit)
  } by {
    compare_by_roots(squared, length_down, length_up, field * (whole - limit))
    compare_by_roots(squared, length_down, length_up, field * (whole + limit))
  }

  error
}

// A whole number compares with a square root as it does with that root rounded down or up.
proof fn compare_by_roots(squared: Int, down: Int, up: Int, length: Int) {
  require down >= 0 and down * down <= squared < (down + 1) * (down + 1)
  require up == if down * down == squared { down } else { down + 1 }
  claim if length >= 0 { (length * length <= squared) == (length <= down) }
  claim if length >= 0 { (squared <= length * length) == (up <= length) }
}

// Whether a reading's true length is within `error` basis points of `field`. It compares squares,
// so nothing is rounded.
pub spec fn is_within(reading: Reading, field: Int, error: Int) -> Bool {
  squared = (reading.x * reading.x + reading.y * reading.y + reading.z * reading.z) * 100_000_000
  shortest = field * (10_000 - error)
  longest = field * (10_000 + error)
  (shortest <= 0 or shortest * shortest <= squared) and squared <= longest * longest
}

// Whether a reading is left out of the grade. One that points nowhere is in no direction's grade,
// so it's disturbed even if the station allows an error of 100%.
pub spec fn is_disturbed(raw: Reading, correction: Correction, criteria: Criteria) -> Bool {
  corrected = correction.apply(raw)
  raw.is_clipped()
    or corrected.is_clipped()
    or Direction.of(corrected) == nowhere
    or strength_error(corrected, criteria.field) > criteria.disturbed_error
}

spec fn counts_toward(
  direction: Direction,
  raw: Reading,
  correction: Correction,
  criteria: Criteria,
) -> Bool {
  not is_disturbed(raw, correction, criteria) and Direction.of(correction.apply(raw)) == direction
}

// How many undisturbed readings point in a direction, once they're corrected.
pub spec fn count_toward(
  direction: Direction,
  readings: [Reading],
  correction: Correction,
  criteria: Criteria,
) -> Int {
  readings.count(raw => counts_toward(direction, raw, correction, criteria))
}

// The sum of those readings' errors.
pub spec fn error_toward(
  direction: Direction,
  readings: [Reading],
  correction: Correction,
  criteria: Criteria,
) -> Int {
  readings.sum(raw => {
    if counts_toward(direction, raw, correction, criteria) {
      strength_error(correction.apply(raw), criteria.field)
    } else {
      0
    }
  })
}

// How many disturbed readings point in a direction, once they're corrected.
pub spec fn disturbed_toward(
  direction: Direction,
  readings: [Reading],
  correction: Correction,
  criteria: Criteria,
) -> Int {
  readings.count(raw => {
    is_disturbed(raw, correction, criteria) and Direction.of(correction.apply(raw)) == direction
  })
}

// Whether these are positions in a list of this size, each one later than the one before.
pub spec fn are_in_order(positions: [Size], size: Int) -> Bool {
  (every position in positions { position < size })
    and every i in 1..positions.size { positions[i - 1] < positions[i] }
}

// Whether every direction's tally is the true one for these readings.
pub spec fn Survey.is_of(
  self,
  readings: [Reading],
  correction: Correction,
  criteria: Criteria,
) -> Bool {
  every direction: Direction {
    @tally(direction).count == count_toward(direction, readings, correction, criteria)
      and @tally(direction).total_error == error_toward(direction, readings, correction, criteria)
      and @tally(direction).disturbed == disturbed_toward(direction, readings, correction, criteria)
  }
}

pub spec fn are_surveys_of(
  surveys: [Survey],
  views: [List<Reading>],
  correction: Correction,
  criteria: Criteria,
) -> Bool {
  surveys.size == views.size
    and every i, survey in surveys { survey.is_of(views[i], correction, criteria) }
}

pub fn Survey.of(readings: [Reading], correction: Correction, criteria: Criteria) -> Survey {
  claim never panics
  claim are_in_order(result.disturbed, readings.size)
  claim result.disturbed.size == readings.count(raw => is_disturbed(raw, correction, criteria))
  claim every i, raw in readings {
    result.disturbed.has(i) == is_disturbed(raw, correction, criteria)
  }

  claim every direction: Direction {
    result.tally(direction).count == count_toward(direction, readings, correction, criteria)
      and result.tally(direction).total_error
        == error_toward(direction, readings, correction, criteria)
  }

  claim every direction: Direction {
    result.tally(direction).disturbed == disturbed_toward(direction, readings, correction, criteria)
  }

  var disturbed = List<Size>(), tallies = [Tally {}; slot_count]
  for at, raw in readings {
    invariant are_in_order(disturbed, at)
    invariant every tally in tallies { tally.count <= at and tally.disturbed <= at }
    invariant every i in 0..at {
      disturbed.has(i) == is_disturbed(readings[i], correction, criteria)
    }

    // No position is listed twice, so the list counts the disturbed readings so far.
    invariant disturbed.size
      == readings[..at].count(done => is_disturbed(done, correction, criteria))

    // Each tally holds the readings so far that count toward its direction.
    invariant every direction: Direction {
      tallies[direction.slot()].count
        == count_toward(direction, readings[..at], correction, criteria)
    }

    invariant every direction: Direction {
      tallies[direction.slot()].total_error
        == error_toward(direction, readings[..at], correction, criteria)
    }

    // It also counts the disturbed readings so far that point its way.
    invariant every direction: Direction {
      tallies[direction.slot()].disturbed
        == disturbed_toward(direction, readings[..at], correction, criteria)
    }

    corrected = correction.apply(raw)
    error = strength_error(corrected, criteria.field)
    edit tally = tallies[Direction.of(corrected).slot()]
    if is_rejected(raw, corrected, error, criteria) {
      disturbed.push(at)
      tally.disturbed += 1
    } else {
      tally.count += 1
      tally.total_error += error
    }
  }

  Survey { disturbed, tallies }
}

// Returns a reading once it's corrected, or none if it's disturbed.
pub fn undisturbed(raw: Reading, correction: Correction, criteria: Criteria) -> Reading? {
  claim (result is none) == is_disturbed(raw, correction, criteria)
  claim if result is some(kept) { kept == correction.apply(raw) }

  corrected = correction.apply(raw)
  error = strength_error(corrected, criteria.field)
  if is_rejected(raw, corrected, error, criteria) { none } else { corrected }
}

inline fn is_rejected(raw: Reading, corrected: Reading, error: Int, criteria: Criteria) -> Bool {
  raw.is_clipped()
    or corrected.is_clipped()
    or Direction.of(corrected) == nowhere
    or error > criteria.disturbed_error
}
