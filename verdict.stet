// Decides what becomes of a module, given a correction for it. Nothing here trusts the fit: the
// correction is checked against the readings, in the module's own arithmetic.

import ./arithmetic { Coefficients, Correction, Overflow, Reading, correct }
import ./coverage { missing_directions }
import ./criteria { Criteria, whole }
import ./directions { Direction, nowhere }
import ./doubt { doubtful_directions, failing_is_surveyed, is_clear_failure }
import ./rules
import ./survey { Survey, Tally }

pub type Grade = a | b

// A module's coefficients, and how well they work.
pub data Calibration {
  coefficients: Coefficients,
  // The direction whose undisturbed readings have the largest mean error.
  worst_direction: Direction,
  // That mean error, in basis points of the field, rounded up.
  worst_error: Int,
}

// Why a module has to be tumbled again.
pub type Retest =
  // These directions have too few undisturbed readings. There's at least one.
  | missing_directions(List<Direction>)
  // Every direction was covered, but too large a share of the readings was disturbed.
  | too_many_disturbed
  // In these directions, the disturbed readings could be hiding a fault, or could explain one.
  // There's at least one. If the same ones come back after another tumble, suspect the module.
  | disturbed_directions(List<Direction>)

pub type Verdict =
  // Program the module with these coefficients. The readings have been corrected.
  | passed(grade: Grade, calibration: Calibration)
  // The module is too inaccurate for grade B. The readings have been corrected.
  | failed(Calibration)
  // The module can't store the correction that it needs. The readings are unchanged.
  | refused(List<Overflow>)
  // The tumble wasn't good enough to judge the module by. The readings are unchanged.
  | retest(Retest)

pub data Report {
  verdict: Verdict,
  // The positions of the readings that were rejected, in order. When directions are missing this
  // is only an estimate, since the readings may not determine the ellipsoid.
  disturbed: List<Size>,
}

// Judges a module by this correction, and corrects the readings if the module is graded.
pub fn judge(edit readings: [Reading], correction: Correction, criteria: Criteria) -> Report {
  spec raw = old readings

  claim never panics
  claim rules.lists_the_disturbed(result, raw, correction, criteria)
  claim rules.names_the_missing(result, raw, correction, criteria)
  claim rules.limits_the_disturbed(result, raw, criteria)
  claim rules.refuses_what_overflows(result, correction)
  claim rules.finds_the_worst(result, raw, correction, criteria)
  claim rules.grades_by_the_worst(result, criteria)
  claim rules.fails_the_clearly_bad(result, raw, correction, criteria)
  claim rules.names_the_doubtful(result, raw, correction, criteria)
  claim rules.corrects_all_or_none(result, raw, readings)

  survey = Survey.of(readings, correction, criteria)
  proof failing_is_surveyed(survey, readings, correction, criteria)
  verdict = decide(survey, readings.size, correction, criteria)
  if verdict.calibration() is some(graded) { correct(graded.coefficients, edit readings) }
  Report { verdict, disturbed: survey.disturbed }
}

// Returns none unless the module was graded.
pub fn Verdict.calibration(self) -> Calibration? {
  // Many claims only apply if this returns something, so a slip here would let them off.
  claim (result is not none) == (self is :passed(_, _) | :failed(_))
  claim if self is :passed(_, graded) | :failed(graded) { result == graded }

  match self {
    :passed(_, calibration) | :failed(calibration) => calibration
    :refused(_) | :retest(_) => none
  }
}

fn decide(survey: Survey, total: Size, correction: Correction, criteria: Criteria) -> Verdict {
  claim if result is :passed(_, graded) { graded.worst_error <= criteria.grade_b_error }
  claim if result is :failed(graded) { graded.worst_error > criteria.grade_b_error }

  missing = missing_directions(survey, criteria)
  if not missing.is_empty() { return :retest(:missing_directions(missing)) }
  if i128(survey.disturbed.size) * whole > i128(total) * criteria.max_disturbed_share {
    return :retest(:too_many_disturbed)
  }

  coefficients = correction.narrowed() else return :refused(correction.overflows())

  (worst_direction, worst_error) = find_worst(survey)
  calibration = Calibration { coefficients, worst_direction, worst_error }

  if is_clear_failure(survey, survey.disturbed.size, criteria) { return :failed(calibration) }

  // This comes last, since every direction that misses grade B is doubtful too.
  doubtful = doubtful_directions(survey, criteria)
  if not doubtful.is_empty() { return :retest(:disturbed_directions(doubtful)) }

  :passed(if worst_error <= criteria.grade_a_error { :a } else { :b }, calibration)
}

// Returns the direction with the largest mean error, and that error. A mean over all the readings
// would let a long pause in a good direction hide a bad one.
fn find_worst(survey: Survey) -> (Direction, Int) {
  proved require every direction: Direction {
    direction == nowhere or survey.tally(direction).count > 0
  }

  claim every direction: Direction {
    direction == nowhere
      or survey.tally(direction).total_error <= result.1 * survey.tally(direction).count
  }

  claim result.0 != nowhere
  claim survey.tally(result.0).total_error > (result.1 - 1) * survey.tally(result.0).count

  all = Direction.all()
  errors = all.map(direction => mean_error(survey.tally(direction)))
  worst = errors.find_max_by(error => error) else panic("there are 26 directions")
  (all[worst], errors[worst])
}

// It rounds up.
fn mean_error(tally: Tally) -> Int {
  proved require tally.count > 0

  claim (result - 1) * tally.count < tally.total_error <= result * tally.count

  Int((tally.total_error + tally.count - 1) / tally.count)
}
