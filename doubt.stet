// Finds the directions in which the rejected readings could be hiding a fault. A disturbance and a
// module that's far off in one direction are rejected alike, and differ only in where they lie.

import ./arithmetic { Correction, Reading }
import ./criteria { Criteria, whole }
import ./directions { Direction, Slot, nowhere, slot_count }
import ./survey { Survey, Tally, count_toward, disturbed_toward, error_toward, strength_error }

// Whether too large a share of a direction's readings is disturbed, or it would miss grade B if
// each of those had been kept, with the largest error that a kept reading can have.
pub spec fn is_doubtful(
  direction: Direction,
  readings: [Reading],
  correction: Correction,
  criteria: Criteria,
) -> Bool {
  claim if not result {
    capped_error_toward(direction, readings, correction, criteria)
      <= criteria.grade_b_error * all_toward(direction, readings, correction)
  }

  proof kept_and_disturbed_are_all(direction, readings, correction, criteria)

  disturbed = disturbed_toward(direction, readings, correction, criteria)
  all = count_toward(direction, readings, correction, criteria) + disturbed
  error = error_toward(direction, readings, correction, criteria)
  disturbed * 10_000 > all * criteria.max_disturbed_per_direction
    or error + disturbed * criteria.disturbed_error > all * criteria.grade_b_error
}

// How many readings point in a direction once they're corrected, whether they're kept or not.
pub spec fn all_toward(direction: Direction, readings: [Reading], correction: Correction) -> Int {
  readings.count(raw => Direction.of(correction.apply(raw)) == direction)
}

// The sum of those readings' errors. One that's over the limit on disturbance counts as that limit,
// so a reading that's further off never makes this smaller.
pub spec fn capped_error_toward(
  direction: Direction,
  readings: [Reading],
  correction: Correction,
  criteria: Criteria,
) -> Int {
  readings.sum(raw => {
    corrected = correction.apply(raw)
    capped = min(strength_error(corrected, criteria.field), criteria.disturbed_error)
    if Direction.of(corrected) == direction { capped } else { 0 }
  })
}

// The kept and the disturbed readings of a direction make up all of its readings.
proof fn kept_and_disturbed_are_all(
  direction: Direction,
  readings: [Reading],
  correction: Correction,
  criteria: Criteria,
) {
  spec disturbed = disturbed_toward(direction, readings, correction, criteria)

  claim all_toward(direction, readings, correction)
    == count_toward(direction, readings, correction, criteria) + disturbed

  claim capped_error_toward(direction, readings, correction, criteria)
    <= error_toward(direction, readings, correction, criteria)
      + disturbed * criteria.disturbed_error

  if readings.size > 0 {
    kept_and_disturbed_are_all(direction, readings[..readings.size - 1], correction, criteria)
  }
}

// Lists the directions that stop a module from passing, however good its kept readings are.
pub fn doubtful_directions(surveys: [Survey], criteria: Criteria) -> List<Direction> {
  claim every direction: Direction {
    result.has(direction)
      == (direction != nowhere
        and any survey in surveys { raises_doubt(survey.tally(direction), criteria) })
  }

  Direction.all().filter(direction => {
    surveys.any(survey => raises_doubt(survey.tally(direction), criteria))
  })
}

fn raises_doubt(tally: Tally, criteria: Criteria) -> Bool {
  claim if misses_b(tally, criteria) { result }

  disturbed = i128(tally.disturbed)
  all = disturbed + tally.count
  disturbed * whole > all * criteria.max_disturbed_per_direction
    or tally.total_error > all * criteria.grade_b_error - disturbed * criteria.disturbed_error
}

// How many undisturbed readings there are in the directions that miss grade B.
pub spec fn count_failing(readings: [Reading], correction: Correction, criteria: Criteria) -> Int {
  range_list(0, slot_count).sum(slot => {
    count = count_toward(Direction.at(slot), readings, correction, criteria)
    error = error_toward(Direction.at(slot), readings, correction, criteria)
    if Direction.at(slot) != nowhere and error > criteria.grade_b_error * count { count } else { 0 }
  })
}

// Whether the directions that miss grade B have more undisturbed readings than `disturbed`. Fewer
// could be the edge of a disturbance, in a direction that the fixture never reached.
pub fn is_clear_failure(survey: Survey, disturbed: Size, criteria: Criteria) -> Bool {
  claim result
    == (range_list(0, slot_count).sum(slot => failing_at(slot, survey, criteria)) > disturbed)
  claim if result {
    any direction: Direction {
      direction != nowhere and misses_b(survey.tally(direction), criteria)
    }
  }

  var failing: i128 = 0
  for slot in 0..slot_count { failing += failing_at(slot, survey, criteria) }

  failing > disturbed
}

fn failing_at(slot: Slot, survey: Survey, criteria: Criteria) -> Size {
  tally = survey.tally(Direction.at(slot))
  if Direction.at(slot) != nowhere and misses_b(tally, criteria) { tally.count } else { 0 }
}

fn misses_b(tally: Tally, criteria: Criteria) -> Bool {
  tally.total_error > i128(tally.count) * criteria.grade_b_error
}

// The survey's count of failing readings is the true one, and so are its doubts.
pub proof fn survey_is_true(
  survey: Survey,
  readings: [Reading],
  correction: Correction,
  criteria: Criteria,
) {
  require every direction: Direction {
    survey.tally(direction).count == count_toward(direction, readings, correction, criteria)
      and survey.tally(direction).total_error
        == error_toward(direction, readings, correction, criteria)
      and survey.tally(direction).disturbed
        == disturbed_toward(direction, readings, correction, criteria)
  }

  claim every direction: Direction {
    raises_doubt(survey.tally(direction), criteria)
      == is_doubtful(direction, readings, correction, criteria)
  }

  claim range_list(0, slot_count).sum(slot => failing_at(slot, survey, criteria))
    == count_failing(readings, correction, criteria)
}
