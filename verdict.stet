// Decides what becomes of a module, given a correction for it. Nothing here trusts the fit: the
// correction is checked against the readings, in the module's own arithmetic.

import ./arithmetic { Coefficients, Correction, Overflow, Reading, correct, is_module_output }
import ./coverage { is_enough, missing_directions }
import ./criteria { Criteria, whole }
import ./directions { Direction, nowhere }
import ./doubt { doubtful_directions, is_doubtful }
import ./survey { Survey, Tally, are_in_order, count_toward, error_toward, is_disturbed }

pub type Grade = a | b

// A module's coefficients, and how well they work.
pub data Calibration {
  coefficients: Coefficients,
  // The direction whose undisturbed readings have the largest mean error.
  worst_direction: Direction,
  // That mean error, in basis points of the field, rounded up.
  worst_error: Int,
}

// Why a module has to be tumbled again.
pub type Retest =
  // These directions have too few undisturbed readings. There's at least one.
  | missing_directions(List<Direction>)
  // Every direction was covered, but too large a share of the readings was disturbed.
  | too_many_disturbed
  // The module would pass, but the disturbed readings in these directions could be hiding a fault.
  // There's at least one. If the same ones come back after another tumble, suspect the module.
  | disturbed_directions(List<Direction>)

pub type Verdict =
  // Program the module with these coefficients. The readings have been corrected.
  | passed(grade: Grade, calibration: Calibration)
  // The module is too inaccurate for grade B. The readings have been corrected.
  | failed(Calibration)
  // The module can't store the correction that it needs. The readings are unchanged.
  | refused(List<Overflow>)
  // The tumble wasn't good enough to judge the module by. The readings are unchanged.
  | retest(Retest)

pub data Report {
  verdict: Verdict,
  // The positions of the readings that were rejected, in order. When directions are missing this
  // is only an estimate, since the readings may not determine the ellipsoid.
  disturbed: List<Size>,
}

// Judges a module by this correction, and corrects the readings if the module is graded.
pub fn judge(edit readings: [Reading], correction: Correction, criteria: Criteria) -> Report {
  spec raw = old readings

  // **Rejection.**
  claim are_in_order(result.disturbed, raw.size)
  claim result.disturbed.size == raw.count(reading => is_disturbed(reading, correction, criteria))
  claim every i, reading in raw {
    result.disturbed.has(i) == is_disturbed(reading, correction, criteria)
  }

  // **Coverage.** It comes before every other verdict.
  claim every direction: Direction {
    count = count_toward(direction, raw, correction, criteria)
    is_named = result.verdict is :retest(:missing_directions(named)) and named.has(direction)
    is_named == (direction != nowhere and not is_enough(count, result.disturbed.size, criteria))
  }

  claim if result.verdict is :retest(:missing_directions(named)) { not named.is_empty() }
  claim if result.verdict is not :retest(:missing_directions(_)) {
    (result.verdict is :retest(:too_many_disturbed))
      == (result.disturbed.size * 10_000 > raw.size * criteria.max_disturbed_share)
  }

  // **Refusal.** What's handed out is the correction itself, so nothing was clamped.
  claim if result.verdict is not :retest(_) {
    (result.verdict is :refused(_)) == (correction.narrowed() is none)
  }

  claim if result.verdict is :refused(overflows) { overflows == correction.overflows() }
  claim if result.verdict.calibration() is some(graded) {
    graded.coefficients.widened() == correction
  }

  // **Grade.** It's decided by the worst direction.
  claim if result.verdict.calibration() is some(graded) {
    every direction: Direction {
      direction == nowhere
        or error_toward(direction, raw, correction, criteria)
          <= graded.worst_error * count_toward(direction, raw, correction, criteria)
    }
  }

  claim if result.verdict.calibration() is some(graded) {
    error_toward(graded.worst_direction, raw, correction, criteria)
      > (graded.worst_error - 1) * count_toward(graded.worst_direction, raw, correction, criteria)
  }

  claim match result.verdict {
    :passed(:a, graded) => graded.worst_error <= criteria.grade_a_error
    :passed(:b, graded) => criteria.grade_a_error < graded.worst_error <= criteria.grade_b_error
    :failed(graded) => graded.worst_error > criteria.grade_b_error
    :refused(_) | :retest(_) => true
  }

  // **Doubt.** It only ever takes the place of a pass.
  claim if result.verdict is :passed(_, _) | :retest(:disturbed_directions(_)) {
    every direction: Direction {
      is_named = result.verdict is :retest(:disturbed_directions(named)) and named.has(direction)
      is_named == (direction != nowhere and is_doubtful(direction, raw, correction, criteria))
    }
  }

  claim if result.verdict is :retest(:disturbed_directions(named)) {
    not named.is_empty() and correction.narrowed() is not none and every direction: Direction {
      direction == nowhere
        or error_toward(direction, raw, correction, criteria)
          <= criteria.grade_b_error * count_toward(direction, raw, correction, criteria)
    }
  }

  // **In place.**
  claim readings.size == raw.size
  claim if result.verdict.calibration() is some(graded) {
    every i, reading in raw { is_module_output(graded.coefficients, reading, readings[i]) }
  } else {
    readings == raw
  }

  survey = Survey.of(readings, correction, criteria)
  verdict = decide(survey, readings.size, correction, criteria)
  if verdict.calibration() is some(graded) { correct(graded.coefficients, edit readings) }
  Report { verdict, disturbed: survey.disturbed }
}

// Returns none unless the module was graded.
pub fn Verdict.calibration(self) -> Calibration? {
  match self {
    :passed(_, calibration) | :failed(calibration) => calibration
    :refused(_) | :retest(_) => none
  }
}

fn decide(survey: Survey, total: Size, correction: Correction, criteria: Criteria) -> Verdict {
  missing = missing_directions(survey, criteria)
  if not missing.is_empty() { return :retest(:missing_directions(missing)) }
  if i128(survey.disturbed.size) * whole > i128(total) * criteria.max_disturbed_share {
    return :retest(:too_many_disturbed)
  }

  coefficients = correction.narrowed() else return :refused(correction.overflows())

  (worst_direction, worst_error) = find_worst(survey)
  calibration = Calibration { coefficients, worst_direction, worst_error }

  if worst_error > criteria.grade_b_error { return :failed(calibration) }

  // This comes last, since every direction that fails a module is doubtful too.
  doubtful = doubtful_directions(survey, criteria)
  if not doubtful.is_empty() { return :retest(:disturbed_directions(doubtful)) }

  :passed(if worst_error <= criteria.grade_a_error { :a } else { :b }, calibration)
}

// Returns the direction with the largest mean error, and that error. A mean over all the readings
// would let a long pause in a good direction hide a bad one.
fn find_worst(survey: Survey) -> (Direction, Int) {
  claim every direction: Direction {
    direction == nowhere
      or survey.tally(direction).total_error <= result.1 * survey.tally(direction).count
  }

  claim survey.tally(result.0).total_error > (result.1 - 1) * survey.tally(result.0).count

  all = Direction.all()
  errors = all.map(direction => mean_error(survey.tally(direction)))
  worst = errors.find_max_by(error => error) else panic("there are 26 directions")
  (all[worst], errors[worst])
}

// It rounds up.
fn mean_error(tally: Tally) -> Int {
  claim (result - 1) * tally.count < tally.total_error <= result * tally.count

  if tally.count == 0 {
    panic("a direction with no readings is missing, and isn't graded")
  }

  Int.of((tally.total_error + tally.count - 1) / tally.count) else panic("no error is that large")
}
