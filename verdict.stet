// Decides what becomes of a module, given a correction for it. Nothing here trusts the fit: the
// correction is checked against the readings, in the module's own arithmetic.

import ./arithmetic { Coefficients, Correction, GainStep, Overflow, Reading, correct }
import ./coverage { missing_directions }
import ./criteria { Criteria, whole }
import ./directions { Direction, nowhere }
import ./doubt { doubtful_directions, doubts_are_true }
import ./failure { failures_are_true, is_clear_failure }
import ./rules
import ./survey { Survey, Tally, are_surveys_of }
import ./views { view_count, views_of }

pub type Grade = a | b

// A module's coefficients, and how well they work.
pub data Calibration {
  coefficients: Coefficients,
  // The direction whose undisturbed readings have the largest mean error, in any view of the
  // tumble.
  worst_direction: Direction,
  // That mean error, in basis points of the field, rounded up.
  worst_error: Int,
}

// Why a module has to be tumbled again.
pub type Retest =
  // These directions have too few undisturbed readings. There's at least one. If the readings don't
  // determine an ellipsoid, all 26 are named, and the whole tumble has to be repeated.
  | missing_directions(List<Direction>)
  // Every direction was covered, but too large a share of the readings was disturbed.
  | too_many_disturbed
  // In these directions, the disturbed readings could be hiding a fault, or could explain one.
  // There's at least one. If the same ones come back after another tumble, suspect the module.
  | disturbed_directions(List<Direction>)

pub type Verdict =
  // Program the module with these coefficients. The readings have been corrected.
  | passed(grade: Grade, calibration: Calibration)
  // The module is too inaccurate for grade B. The readings have been corrected.
  | failed(Calibration)
  // The module can't store the correction that it needs. The readings are unchanged.
  | refused(List<Overflow>)
  // The tumble wasn't good enough to judge the module by. The readings are unchanged.
  | retest(Retest)

pub data Report {
  verdict: Verdict,
  // The positions of the readings that were rejected, in order. If they don't determine an
  // ellipsoid, this is only an estimate.
  disturbed: List<Size>,
}

// What the fit makes of a tumble. Unless the readings determine it, the correction is a guess,
// which only serves to list the disturbed ones.
pub data Fit { correction: Correction, is_determined: Bool }

pub fn Fit.rounded_to(self, step: GainStep) -> Fit {
  Fit { ..self, correction: @correction.rounded_to(step) }
}

// Judges a module by this fit, and corrects the readings if the module is graded.
pub fn judge(edit readings: [Reading], fit: Fit, criteria: Criteria) -> Report {
  spec raw = old readings
  spec views = views_of(raw, fit.correction, criteria)

  claim never panics
  claim rules.lists_the_disturbed(result, raw, fit.correction, criteria)
  claim rules.names_the_missing(result, raw, fit, criteria)
  claim rules.limits_the_disturbed(result, raw, criteria)
  claim rules.refuses_what_overflows(result, fit.correction)
  claim rules.finds_the_worst(result, views, fit.correction, criteria)
  claim rules.grades_by_the_worst(result, criteria)
  claim rules.fails_the_clearly_bad(result, views, fit.correction, criteria)
  claim rules.names_the_doubtful(result, views, fit.correction, criteria)
  claim rules.corrects_all_or_none(result, raw, readings)
  claim fit.is_determined or result.verdict is :retest(:missing_directions(_))

  correction = fit.correction
  surveys =
    views_of(readings, correction, criteria).map(view => Survey.of(view, correction, criteria))

  verdict = decide(surveys, readings.size, fit, criteria)
  report = Report { verdict, disturbed: surveys[0].disturbed }

  // `decide` goes by the surveys, and the rules by the views. These steps show that the two agree.
  prove are_surveys_of(surveys, views, correction, criteria)
  prove surveys[0].is_of(raw, correction, criteria)
  prove rules.fails_the_clearly_bad(report, views, correction, criteria) by {
    failures_are_true(surveys, views, report.disturbed.size, correction, criteria)
  }

  prove rules.names_the_doubtful(report, views, correction, criteria) by {
    doubts_are_true(surveys, views, correction, criteria)
  }

  prove rules.finds_the_worst(report, views, correction, criteria) by {
    prove if verdict.calibration() is some(graded) {
      every view in views {
        rules.is_accurate(graded.worst_error, view, correction, criteria)
      }
    }
  }

  if verdict.calibration() is some(graded) { correct(graded.coefficients, edit readings) }
  report
}

// Returns none unless the module was graded.
pub fn Verdict.calibration(self) -> Calibration? {
  // Many claims only apply if this returns something, so a slip here would let them off.
  claim (result is not none) == (self is :passed(_, _) | :failed(_))
  claim if self is :passed(_, graded) | :failed(graded) { result == graded }

  match self {
    :passed(_, calibration) | :failed(calibration) => calibration
    :refused(_) | :retest(_) => none
  }
}

// There's a survey of each view of the tumble, and the first has all of its readings.
fn decide(surveys: [Survey], total: Size, fit: Fit, criteria: Criteria) -> Verdict {
  proved require surveys.size == view_count

  claim if result.calibration() is some(graded) {
    every survey in surveys { is_at_most(survey, graded.worst_error) }
  }

  claim if result.calibration() is some(graded) {
    graded.worst_direction != nowhere and any survey in surveys {
      tally = survey.tally(graded.worst_direction)
      tally.total_error > (graded.worst_error - 1) * tally.count
    }
  }

  claim if result is :passed(_, graded) { graded.worst_error <= criteria.grade_b_error }
  claim if result is :passed(grade, graded) {
    (grade is :a) == (graded.worst_error <= criteria.grade_a_error)
  }

  claim if result.calibration() is some(graded) { graded.coefficients.widened() == fit.correction }
  claim fit.is_determined or result is :retest(:missing_directions(_))
  claim if result is :failed(graded) { graded.worst_error > criteria.grade_b_error }

  claim if result is :passed(_, _) | :failed(_) | :retest(:disturbed_directions(_)) {
    (result is :failed(_))
      == surveys.any(survey => is_clear_failure(survey, surveys[0].disturbed.size, criteria))
  }

  claim if result is :passed(_, _) { doubtful_directions(surveys, criteria).is_empty() }
  claim if result is :retest(:disturbed_directions(named)) {
    not named.is_empty() and named == doubtful_directions(surveys, criteria)
  }

  missing = if fit.is_determined {
    missing_directions(surveys[0], criteria)
  } else {
    Direction.all()
  }

  if not missing.is_empty() { return :retest(:missing_directions(missing)) }

  disturbed = surveys[0].disturbed.size
  if i128(disturbed) * whole > i128(total) * criteria.max_disturbed_share {
    return :retest(:too_many_disturbed)
  }

  coefficients = fit.correction.narrowed() else return :refused(fit.correction.overflows())

  worsts = surveys.map(survey => find_worst(survey))
  (worst_direction, worst_error) = worsts.max_by(worst => worst.1) else panic("there are views")
  calibration = Calibration { coefficients, worst_direction, worst_error }

  if surveys.any(survey => is_clear_failure(survey, disturbed, criteria)) {
    return :failed(calibration)
  }

  // This comes last, since every direction that misses grade B is doubtful too.
  doubtful = doubtful_directions(surveys, criteria)
  if not doubtful.is_empty() { return :retest(:disturbed_directions(doubtful)) }

  :passed(if worst_error <= criteria.grade_a_error { :a } else { :b }, calibration)
}

// Returns the direction with the largest mean error, and that error. A mean over all the readings
// would let a long pause in a good direction hide a bad one.
fn find_worst(survey: Survey) -> (Direction, Int) {
  claim is_at_most(survey, result.1)
  claim result.0 != nowhere
  claim result.1 >= 0
  claim if result.1 > 0 or survey.tally(result.0).count > 0 {
    survey.tally(result.0).total_error > (result.1 - 1) * survey.tally(result.0).count
  }

  all = Direction.all()
  errors = all.map(direction => mean_error(survey.tally(direction)))
  worst = errors.find_max_by(error => error) else panic("there are 26 directions")
  (all[worst], errors[worst])
}

// Whether no direction's mean error is over `limit`.
spec fn is_at_most(survey: Survey, limit: Int) -> Bool {
  every direction: Direction {
    direction == nowhere
      or survey.tally(direction).total_error <= limit * survey.tally(direction).count
  }
}

// It rounds up. A view can leave a direction with no undisturbed readings, which has no error here.
// It's doubtful if it has any others.
fn mean_error(tally: Tally) -> Int {
  claim result >= 0
  claim if tally.count == 0 {
    result == 0
  } else {
    (result - 1) * tally.count < tally.total_error <= result * tally.count
  }

  if tally.count == 0 { return 0 }
  Int((tally.total_error + tally.count - 1) / tally.count)
}
