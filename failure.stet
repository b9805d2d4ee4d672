// Decides whether a module is so clearly inaccurate that it fails, and needs no retest.

import ./arithmetic { Correction, Reading }
import ./criteria { Criteria }
import ./directions { Direction, Slot, nowhere, slot_count }
import ./survey { Survey, are_surveys_of, count_toward, error_toward }

// How many undisturbed readings there are in the directions that miss grade B.
pub spec fn count_failing(readings: [Reading], correction: Correction, criteria: Criteria) -> Int {
  range_list(0, slot_count).sum(slot => {
    count = count_toward(Direction.at(slot), readings, correction, criteria)
    error = error_toward(Direction.at(slot), readings, correction, criteria)
    if Direction.at(slot) != nowhere and error > criteria.grade_b_error * count { count } else { 0 }
  })
}

// Whether the directions that miss grade B have more undisturbed readings than `disturbed`. Fewer
// could be the edge of a disturbance, in a direction that the fixture never reached.
pub fn is_clear_failure(survey: Survey, disturbed: Size, criteria: Criteria) -> Bool {
  claim result
    == (range_list(0, slot_count).sum(slot => failing_at(slot, survey, criteria)) > disturbed)
  claim if result {
    any direction: Direction {
      direction != nowhere and survey.tally(direction).misses_grade_b(criteria)
    }
  }

  var failing: i128 = 0
  for slot in 0..slot_count { failing += failing_at(slot, survey, criteria) }

  failing > disturbed
}

fn failing_at(slot: Slot, survey: Survey, criteria: Criteria) -> Size {
  tally = survey.tally(Direction.at(slot))
  if Direction.at(slot) != nowhere and tally.misses_grade_b(criteria) { tally.count } else { 0 }
}

// A survey's count of failing readings is the true one.
proof fn failing_count_is_true(
  survey: Survey,
  readings: [Reading],
  correction: Correction,
  criteria: Criteria,
) {
  require survey.is_of(readings, correction, criteria)

  claim range_list(0, slot_count).sum(slot => failing_at(slot, survey, criteria))
    == count_failing(readings, correction, criteria)
}

// The surveys of some views show a clear failure exactly when one of those views has one.
pub proof fn failures_are_true(
  surveys: [Survey],
  views: [List<Reading>],
  disturbed: Size,
  correction: Correction,
  criteria: Criteria,
) {
  require are_surveys_of(surveys, views, correction, criteria)

  claim surveys.any(survey => is_clear_failure(survey, disturbed, criteria))
    == any view in views { count_failing(view, correction, criteria) > disturbed }

  prove every i, survey in surveys {
    is_clear_failure(survey, disturbed, criteria)
      == (count_failing(views[i], correction, criteria) > disturbed)
  } by {
    // Each survey has the same count as its own view.
    failing_count_is_true(survey, views[i], correction, criteria)
  }
}
