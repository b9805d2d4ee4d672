// Decides what becomes of a module, given a correction for it. Nothing here trusts the fit: the
// correction is checked against the readings, in the module's own arithmetic.

import ./arithmetic { Coefficients, Correction, Overflow, Reading, correct }
import ./coverage { missing_directions }
import ./criteria { Criteria, whole }
import ./directions { Direction, nowhere }
import ./doubt { doubtful_directions, failing_is_surveyed, is_clear_failure }
import ./pauses { without_pauses }
import ./rules
import ./survey { Survey, Tally }

pub type Grade = a | b

// A module's coefficients, and how well they work.
pub data Calibration {
  coefficients: Coefficients,
  // The direction whose undisturbed readings have the largest mean error, with the fixture's pauses
  // or without.
  worst_direction: Direction,
  // That mean error, in basis points of the field, rounded up.
  worst_error: Int,
}

// Why a module has to be tumbled again.
pub type Retest =
  // These directions have too few undisturbed readings. There's at least one.
  | missing_directions(List<Direction>)
  // Every direction was covered, but too large a share of the readings was disturbed.
  | too_many_disturbed
  // In these directions, the disturbed readings could be hiding a fault, or could explain one.
  // There's at least one. If the same ones come back after another tumble, suspect the module.
  | disturbed_directions(List<Direction>)

pub type Verdict =
  // Program the module with these coefficients. The readings have been corrected.
  | passed(grade: Grade, calibration: Calibration)
  // The module is too inaccurate for grade B. The readings have been corrected.
  | failed(Calibration)
  // The module can't store the correction that it needs. The readings are unchanged.
  | refused(List<Overflow>)
  // The tumble wasn't good enough to judge the module by. The readings are unchanged.
  | retest(Retest)

pub data Report {
  verdict: Verdict,
  // The positions of the readings that were rejected, in order. When directions are missing this
  // is only an estimate, since the readings may not determine the ellipsoid.
  disturbed: List<Size>,
}

// Judges a module by this correction, and corrects the readings if the module is graded.
pub fn judge(edit readings: [Reading], correction: Correction, criteria: Criteria) -> Report {
  spec raw = old readings
  spec even = without_pauses(raw, correction)

  claim never panics
  claim rules.lists_the_disturbed(result, raw, correction, criteria)
  claim rules.names_the_missing(result, raw, correction, criteria)
  claim rules.limits_the_disturbed(result, raw, criteria)
  claim rules.refuses_what_overflows(result, correction)
  claim rules.finds_the_worst(result, raw, even, correction, criteria)
  claim rules.grades_by_the_worst(result, criteria)
  claim rules.fails_the_clearly_bad(result, raw, even, correction, criteria)
  claim rules.names_the_doubtful(result, raw, even, correction, criteria)
  claim rules.corrects_all_or_none(result, raw, readings)

  survey = Survey.of(readings, correction, criteria)
  even_survey = Survey.of(without_pauses(readings, correction), correction, criteria)
  proof failing_is_surveyed(survey, raw, correction, criteria)
  proof failing_is_surveyed(even_survey, even, correction, criteria)
  verdict = decide(survey, even_survey, readings.size, correction, criteria)
  if verdict.calibration() is some(graded) { correct(graded.coefficients, edit readings) }
  Report { verdict, disturbed: survey.disturbed }
}

// Returns none unless the module was graded.
pub fn Verdict.calibration(self) -> Calibration? {
  // Many claims only apply if this returns something, so a slip here would let them off.
  claim (result is not none) == (self is :passed(_, _) | :failed(_))
  claim if self is :passed(_, graded) | :failed(graded) { result == graded }

  match self {
    :passed(_, calibration) | :failed(calibration) => calibration
    :refused(_) | :retest(_) => none
  }
}

// `even` leaves out the fixture's pauses, which could outweigh a bad part of their own direction.
// What was cut from it could be bad too, so a module has to do well in both surveys.
fn decide(
  survey: Survey,
  even: Survey,
  total: Size,
  correction: Correction,
  criteria: Criteria,
) -> Verdict {
  claim if result.calibration() is some(graded) {
    is_at_most(survey, graded.worst_error) and is_at_most(even, graded.worst_error)
  }

  claim if result is :passed(_, graded) { graded.worst_error <= criteria.grade_b_error }
  claim if result is :failed(graded) { graded.worst_error > criteria.grade_b_error }

  missing = missing_directions(survey, criteria)
  if not missing.is_empty() { return :retest(:missing_directions(missing)) }
  if i128(survey.disturbed.size) * whole > i128(total) * criteria.max_disturbed_share {
    return :retest(:too_many_disturbed)
  }

  coefficients = correction.narrowed() else return :refused(correction.overflows())

  (with_pauses, without) = (find_worst(survey), find_worst(even))
  (worst_direction, worst_error) = if without.1 > with_pauses.1 { without } else { with_pauses }
  calibration = Calibration { coefficients, worst_direction, worst_error }

  disturbed = survey.disturbed.size
  if is_clear_failure(survey, disturbed, criteria) or is_clear_failure(even, disturbed, criteria) {
    return :failed(calibration)
  }

  // This comes last, since every direction that misses grade B is doubtful too.
  doubtful = doubtful_directions(survey, even, criteria)
  if not doubtful.is_empty() { return :retest(:disturbed_directions(doubtful)) }

  :passed(if worst_error <= criteria.grade_a_error { :a } else { :b }, calibration)
}

// Returns the direction with the largest mean error, and that error. A mean over all the readings
// would let a long pause in a good direction hide a bad one.
fn find_worst(survey: Survey) -> (Direction, Int) {
  claim is_at_most(survey, result.1)
  claim result.0 != nowhere
  claim result.1 >= 0
  claim if result.1 > 0 or survey.tally(result.0).count > 0 {
    survey.tally(result.0).total_error > (result.1 - 1) * survey.tally(result.0).count
  }

  all = Direction.all()
  errors = all.map(direction => mean_error(survey.tally(direction)))
  worst = errors.find_max_by(error => error) else panic("there are 26 directions")
  (all[worst], errors[worst])
}

// Whether no direction's mean error is over `limit`.
spec fn is_at_most(survey: Survey, limit: Int) -> Bool {
  every direction: Direction {
    direction == nowhere
      or survey.tally(direction).total_error <= limit * survey.tally(direction).count
  }
}

// It rounds up. Cutting pauses can leave a direction with only disturbed readings, which has no
// error here, and is doubtful.
fn mean_error(tally: Tally) -> Int {
  claim result >= 0
  claim if tally.count == 0 {
    result == 0
  } else {
    (result - 1) * tally.count < tally.total_error <= result * tally.count
  }

  if tally.count == 0 { return 0 }
  Int((tally.total_error + tally.count - 1) / tally.count)
}
