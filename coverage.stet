// Decides whether a tumble reached every direction.

import ./criteria { Criteria }
import ./directions { Direction, nowhere }
import ./survey { Survey }

// Whether `count` undisturbed readings are enough for one direction. A few disturbed readings land
// on the ellipsoid by chance, and could fill a direction that the fixture never reached. So a
// direction also needs more than its share of the number that were disturbed.
pub spec fn is_enough(count: Int, disturbed: Int, criteria: Criteria) -> Bool {
  count >= criteria.min_per_direction and count * 26 > disturbed
}

// How many undisturbed readings a direction needs, in a tumble that has this many disturbed ones.
fn readings_needed(disturbed: Size, criteria: Criteria) -> Int {
  max(criteria.min_per_direction, disturbed / 26 + 1)
}

// Lists the directions that have too few undisturbed readings.
pub fn missing_directions(survey: Survey, criteria: Criteria) -> List<Direction> {
  claim every direction: Direction {
    result.has(direction)
      == (direction != nowhere
        and not is_enough(survey.tally(direction).count, survey.disturbed.size, criteria))
  }

  needed = readings_needed(survey.disturbed.size, criteria)
  Direction.all().filter(direction => survey.tally(direction).count < needed)
}
