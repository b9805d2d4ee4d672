// Finds the directions in which the rejected readings could be hiding a fault. A disturbance and a
// module that's far off in one direction are rejected alike, and differ only in where they lie.

import ./arithmetic { Correction, Reading }
import ./criteria { Criteria, whole }
import ./directions { Direction, nowhere }
import ./survey {
  Survey, Tally, are_surveys_of, count_toward, disturbed_toward, error_toward, strength_error,
}

// Whether too large a share of a direction's readings is disturbed, or it would miss grade B if
// each of those had been kept, with the largest error that a kept reading can have.
pub spec fn is_doubtful(
  direction: Direction,
  readings: [Reading],
  correction: Correction,
  criteria: Criteria,
) -> Bool {
  claim if not result {
    capped_error_toward(direction, readings, correction, criteria)
      <= criteria.grade_b_error * all_toward(direction, readings, correction)
  }

  proof kept_and_disturbed_are_all(direction, readings, correction, criteria)

  disturbed = disturbed_toward(direction, readings, correction, criteria)
  all = count_toward(direction, readings, correction, criteria) + disturbed
  error = error_toward(direction, readings, correction, criteria)
  disturbed * 10_000 > all * criteria.max_disturbed_per_direction
    or error + disturbed * criteria.disturbed_error > all * criteria.grade_b_error
}

// How many readings point in a direction once they're corrected, whether they're kept or not.
pub spec fn all_toward(direction: Direction, readings: [Reading], correction: Correction) -> Int {
  readings.count(raw => Direction.of(correction.apply(raw)) == direction)
}

// The sum of those readings' errors. One that's over the limit on disturbance counts as that limit,
// so a reading that's further off never makes this smaller.
pub spec fn capped_error_toward(
  direction: Direction,
  readings: [Reading],
  correction: Correction,
  criteria: Criteria,
) -> Int {
  readings.sum(raw => {
    corrected = correction.apply(raw)
    capped = min(strength_error(corrected, criteria.field), criteria.disturbed_error)
    if Direction.of(corrected) == direction { capped } else { 0 }
  })
}

// The kept and the disturbed readings of a direction make up all of its readings.
proof fn kept_and_disturbed_are_all(
  direction: Direction,
  readings: [Reading],
  correction: Correction,
  criteria: Criteria,
) {
  spec disturbed = disturbed_toward(direction, readings, correction, criteria)

  claim all_toward(direction, readings, correction)
    == count_toward(direction, readings, correction, criteria) + disturbed

  claim capped_error_toward(direction, readings, correction, criteria)
    <= error_toward(direction, readings, correction, criteria)
      + disturbed * criteria.disturbed_error

  if readings.size > 0 {
    kept_and_disturbed_are_all(direction, readings[..readings.size - 1], correction, criteria)
  }
}

// Lists the directions that stop a module from passing, however good its kept readings are.
pub fn doubtful_directions(surveys: [Survey], criteria: Criteria) -> List<Direction> {
  claim every direction: Direction {
    result.has(direction)
      == (direction != nowhere
        and any survey in surveys { raises_doubt(survey.tally(direction), criteria) })
  }

  Direction.all().filter(direction => {
    surveys.any(survey => raises_doubt(survey.tally(direction), criteria))
  })
}

fn raises_doubt(tally: Tally, criteria: Criteria) -> Bool {
  claim if tally.misses_grade_b(criteria) { result }

  disturbed = i128(tally.disturbed)
  all = disturbed + tally.count
  disturbed * whole > all * criteria.max_disturbed_per_direction
    or tally.total_error > all * criteria.grade_b_error - disturbed * criteria.disturbed_error
}

// The surveys of some views raise just the doubts that those views do.
pub proof fn doubts_are_true(
  surveys: [Survey],
  views: [List<Reading>],
  correction: Correction,
  criteria: Criteria,
) {
  require are_surveys_of(surveys, views, correction, criteria)

  claim every i, survey in surveys {
    every direction: Direction {
      raises_doubt(survey.tally(direction), criteria)
        == is_doubtful(direction, views[i], correction, criteria)
    }
  }

  claim every direction: Direction {
    is_in_doubt = any view in views { is_doubtful(direction, view, correction, criteria) }
    doubtful_directions(surveys, criteria).has(direction) == (direction != nowhere and is_in_doubt)
  }
}
