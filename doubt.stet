// Finds the directions in which the rejected readings could be hiding a fault. A disturbance and a
// module that's far off in one direction are rejected alike, and differ only in where they lie.

import ./arithmetic { Correction, Reading }
import ./criteria { Criteria, whole }
import ./directions { Direction, nowhere }
import ./survey { Survey, Tally, count_toward, disturbed_toward, error_toward }

// Whether too large a share of a direction's readings is disturbed, or it would miss grade B if
// each of those had been kept, with the largest error that a kept reading can have.
pub spec fn is_doubtful(
  direction: Direction,
  readings: [Reading],
  correction: Correction,
  criteria: Criteria,
) -> Bool {
  disturbed = disturbed_toward(direction, readings, correction, criteria)
  all = count_toward(direction, readings, correction, criteria) + disturbed
  error = error_toward(direction, readings, correction, criteria)
  disturbed * 10_000 > all * criteria.max_disturbed_per_direction
    or error + disturbed * criteria.disturbed_error > all * criteria.grade_b_error
}

// Lists the directions that stop a module from passing, however good its kept readings are.
pub fn doubtful_directions(survey: Survey, criteria: Criteria) -> List<Direction> {
  claim every direction: Direction {
    result.has(direction)
      == (direction != nowhere and raises_doubt(survey.tally(direction), criteria))
  }

  Direction.all().filter(direction => raises_doubt(survey.tally(direction), criteria))
}

fn raises_doubt(tally: Tally, criteria: Criteria) -> Bool {
  disturbed = i128(tally.disturbed)
  all = disturbed + tally.count
  disturbed * whole > all * criteria.max_disturbed_per_direction
    or tally.total_error > all * criteria.grade_b_error - disturbed * criteria.disturbed_error
}
