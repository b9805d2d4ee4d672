// Calibrates a compass module from the readings that it gave while it was tumbled.
//
// The code in fit/ proposes a correction, in floating point, and says whether the readings
// determine it. Everything that decides a verdict then works from the rounded one, in integers.

must only panic explicitly

import ./arithmetic {
  GainStep, Reading, correct, has_gains_in_steps, is_module_output, is_rounding_of,
}
import ./criteria { AngleLimits, Criteria }
import ./directions { Direction, nowhere }
import ./doubt { all_toward, capped_error_toward, is_doubtful }
import ./failure { count_failing }
import ./fit/search { Search }
import ./fit/support { is_determined }
import ./pointing { PointingReport, judge_pointing }
import ./pointing_rules
import ./observations { output_points_true, points_true }
import ./references { Reference, are_apart, are_inside }
import ./rules
import ./survey { count_toward, error_toward, is_within }
import ./verdict { Fit, Report, judge }
import ./views { views_of }

// Fits a correction to a module's raw readings, and judges the module. They should be in the order
// that they were taken, since that's how the fixture's stops are told from its turns.
//
// If it's graded, each reading is replaced with what the programmed module would report. After a
// retest or a refusal they're unchanged, so the station can add more and call this again. After
// a retest for disturbed readings, or for all 26 directions, it should start a new list instead.
export fn calibrate(edit readings: [Reading], criteria: Criteria) -> Report {
  claim never panics
  claim terminates
  claim result == report_on(old readings, criteria, step: 1)
  claim rules.corrects_all_or_none(result, old readings, readings)

  calibrate_with_step(edit readings, criteria, step: 1)
}

// Does the same for a module that can only store gains that are multiples of `step`. Each gain is
// rounded to the nearest of those, with ties going up, and the module is judged by the result.
export fn calibrate_with_step(
  edit readings: [Reading],
  criteria: Criteria,
  step: GainStep,
) -> Report {
  spec raw = old readings
  spec exact = propose(raw, criteria)
  spec fit = exact.rounded_to(step)
  spec fitted = fit.correction
  spec views = views_of(raw, fitted, criteria)

  // The comments on these claims give the rules in NOTES.md that they serve. Rule 8, on whole
  // stops, is up to the fit, and has no claim.

  // Rule 7, no crash.
  claim never panics
  claim terminates

  // First, the exact report for the correction that was fitted. These include rule 1 on stored
  // coefficients, rule 2 on coverage, rule 3 on refusal and rule 6, all or none.
  claim if result.verdict.calibration() is some(graded) {
    is_rounding_of(exact.correction, step, graded.coefficients.widened())
  }

  claim rules.lists_the_disturbed(result, raw, fitted, criteria)
  claim rules.names_the_missing(result, raw, fit, criteria)
  claim rules.limits_the_disturbed(result, raw, criteria)
  claim rules.refuses_what_overflows(result, fitted)
  claim rules.finds_the_worst(result, views, fitted, criteria)
  claim rules.grades_by_the_worst(result, criteria)
  claim rules.fails_the_clearly_bad(result, views, fitted, criteria)
  claim rules.names_the_doubtful(result, views, fitted, criteria)
  claim rules.corrects_all_or_none(result, raw, readings)

  // Next, the harms that a station could rule out from its own readings and the report. These don't
  // mention the fit or the views, so they hold whatever those do.

  // Rule 1, stored coefficients. The module can store every gain that's handed out.
  claim if result.verdict.calibration() is some(graded) {
    has_gains_in_steps(graded.coefficients, step)
  }

  // Rules 2 and 4, coverage and accuracy. A module that passes was seen in every direction, and was
  // accurate in each.
  claim if result.verdict is :passed(grade, graded) {
    limit = if grade is :a { criteria.grade_a_error } else { criteria.grade_b_error }
    every direction: Direction {
      count = count_toward(direction, raw, graded.coefficients.widened(), criteria)
      error = error_toward(direction, raw, graded.coefficients.widened(), criteria)
      direction == nowhere or (count >= criteria.min_per_direction and error <= limit * count)
    }
  } by {
    // The worst direction's error bounds every other's, and the grade bounds that.
    prove if result.verdict is :passed(_, best) { best.coefficients.widened() == fitted }
    prove if result.verdict is :passed(_, best) {
      rules.is_accurate(best.worst_error, views[0], fitted, criteria)
    }

    prove if result.verdict is :passed(grade, best) {
      rules.is_accurate(
        if grade is :a { criteria.grade_a_error } else { criteria.grade_b_error },
        raw,
        fitted,
        criteria,
      )
    }
  }

  // Rule 5, rejection. A module doesn't pass by having readings thrown out. This counts every
  // reading that points in a direction, kept or not.
  claim if result.verdict is :passed(_, graded) {
    every direction: Direction {
      count = all_toward(direction, raw, graded.coefficients.widened())
      error = capped_error_toward(direction, raw, graded.coefficients.widened(), criteria)
      direction == nowhere or error <= criteria.grade_b_error * count
    }
  } by {
    // The first view is all of the readings, and a pass has no doubtful direction in it.
    prove if result.verdict is :passed(_, _) {
      every direction: Direction {
        direction == nowhere or not is_doubtful(direction, views[0], fitted, criteria)
      }
    }
  }

  // Rule 5 again. A graded module had few readings rejected, and each that isn't listed is sound.
  claim if result.verdict.calibration() is not none {
    result.disturbed.size * 10_000 <= raw.size * criteria.max_disturbed_share
  }

  claim if result.verdict.calibration() is not none {
    every i, corrected in readings {
      result.disturbed.has(i)
        or (is_within(corrected, criteria.field, criteria.disturbed_error)
          and not corrected.is_clipped()
          and Direction.of(corrected) != nowhere)
    }
  }

  // Last, the harms that are stated by `exact`, `fitted` and `views`. They say only as much as the
  // fit's answer and the choice of each view's readings do, and those are only tested.

  // Rule 2, coverage. Nothing is graded, refused or named on a guess.
  claim if not exact.is_determined {
    readings == raw
      and result.verdict is :retest(:missing_directions(named))
      and every direction: Direction { direction == nowhere or named.has(direction) }
  }

  // Rule 4, accuracy. A module that passes is accurate in each view that takes the weight of the
  // fixture's stops away.
  claim if result.verdict is :passed(grade, _) {
    limit = if grade is :a { criteria.grade_a_error } else { criteria.grade_b_error }
    every view in views { rules.is_accurate(limit, view, fitted, criteria) }
  } by {
    // In each view, the worst direction's error bounds every other's.
    prove if result.verdict is :passed(_, best) {
      every view in views { rules.is_accurate(best.worst_error, view, fitted, criteria) }
    }
  }

  // Rule 5, rejection. That holds in each view too.
  claim if result.verdict is :passed(_, _) {
    every view in views {
      every direction: Direction {
        error = capped_error_toward(direction, view, fitted, criteria)
        direction == nowhere
          or error <= criteria.grade_b_error * all_toward(direction, view, fitted)
      }
    }
  } by {
    // A pass has no doubtful direction in any view.
    prove if result.verdict is :passed(_, _) {
      every view in views {
        every direction: Direction {
          direction == nowhere or not is_doubtful(direction, view, fitted, criteria)
        }
      }
    }
  }

  // A module isn't failed on so few readings that they could be the edge of a disturbance. This
  // rule is in README.md's table of verdicts.
  claim if result.verdict is :failed(_) {
    any view in views {
      count_failing(view, fitted, criteria) > result.disturbed.size
    }
  }

  judge(edit readings, propose(readings, criteria).rounded_to(step), criteria)
}

// Calibrates a module as `calibrate` does. If it passes, this also checks that it points the right
// way during each reference. Those are numbered from 0, may be in any order, and are trusted.
//
// If it's graded, each reading is replaced with what the programmed module would report. After a
// retest or a refusal they're unchanged.
export fn calibrate_with_references(
  edit readings: [Reading],
  criteria: Criteria,
  references: [Reference],
  limits: AngleLimits,
) -> PointingReport {
  require are_inside(references, readings.size), "a reference is outside the readings"
  require are_apart(references), "two references overlap"

  claim never panics
  claim terminates
  claim (result, readings) == with_references(old readings, criteria, references, limits, step: 1)

  calibrate_with_references_and_step(edit readings, criteria, references, limits, step: 1)
}

// Does the same after `calibrate_with_step`, so the angles are those of the rounded gains.
export fn calibrate_with_references_and_step(
  edit readings: [Reading],
  criteria: Criteria,
  references: [Reference],
  limits: AngleLimits,
  step: GainStep,
) -> PointingReport {
  require are_inside(references, readings.size), "a reference is outside the readings"
  require are_apart(references), "two references overlap"

  spec raw = old readings
  spec tumble = report_on(raw, criteria, step)

  // As above, the comments give the rules in NOTES.md. This is rule 7, no crash.
  claim never panics
  claim terminates

  // First, the exact report, given the one on the tumble.
  claim result.disturbed == tumble.disturbed
  claim pointing_rules.follows_the_tumble(result.verdict, tumble)
  claim pointing_rules.names_the_unusable(result.verdict, tumble, raw, criteria, references)
  claim pointing_rules.names_the_unreferenced(result.verdict, references)
  claim pointing_rules.measures_each_angle(result.verdict, raw, criteria, references)
  claim pointing_rules.finds_the_worst_reference(result.verdict)
  claim pointing_rules.grades_by_the_angles(result.verdict, tumble, limits)
  claim pointing_rules.names_the_mix_up(result.verdict, raw, criteria, references, limits)

  // Rule 6, all or none.
  claim if result.verdict.calibration() is some(graded) {
    readings.size == raw.size
      and every i, reading in raw { is_module_output(graded.coefficients, reading, readings[i]) }
  } else {
    readings == raw
  }

  // The rest are about harm.

  // Rule 1, stored coefficients. The module can store every gain that's handed out.
  claim if result.verdict.calibration() is some(graded) {
    has_gains_in_steps(graded.coefficients, step)
  }

  // Rule 10, references only check. They never improve a verdict or a grade, or change a
  // coefficient.
  claim if result.verdict is :passed(grade, graded, _) {
    tumble.verdict is :passed(before, same) and same == graded and (grade is :b or before is :a)
  }

  // Rule 9, pointing. A module that passes was checked both ways along each axis.
  claim if result.verdict is :passed(_, _, _) {
    every direction: Direction {
      direction.x.abs() + direction.y.abs() + direction.z.abs() != 1
        or any reference in references { Direction.of(reference.direction) == direction }
    }
  }

  // Rule 9 again. What it will report is within its grade's limit, on three quarters of each
  // reference.
  claim if result.verdict is :passed(grade, _, _) {
    limit = if grade is :a { limits.grade_a_angle } else { limits.grade_b_angle }
    every reference in references { points_true(reference, limit, readings) }
  } by {
    if result.verdict is :passed(best, graded, found) {
      spec widest = if best is :a { limits.grade_a_angle } else { limits.grade_b_angle }
      prove every number, reference in references { points_true(reference, widest, readings) } by {
        output_points_true(reference, widest, raw, readings, graded.coefficients, criteria)
      }
    }
  }

  plain = report_on(readings, criteria, step)
  verdict = judge_pointing(plain, readings, criteria, references, limits)
  if verdict.calibration() is some(graded) { correct(graded.coefficients, edit readings) }
  PointingReport { verdict, disturbed: plain.disturbed }
}

// Calibrates a copy, since the references may yet call for a retest.
fn report_on(take readings: List<Reading>, criteria: Criteria, step: GainStep) -> Report {
  calibrate_with_step(edit readings, criteria, step)
}

// The report on a copy, and what becomes of that copy. A claim can't make a call that edits.
fn with_references(
  take readings: List<Reading>,
  criteria: Criteria,
  references: [Reference],
  limits: AngleLimits,
  step: GainStep,
) -> (PointingReport, List<Reading>) {
  require are_inside(references, readings.size) and are_apart(references)

  report = calibrate_with_references_and_step(edit readings, criteria, references, limits, step)
  (report, readings)
}

fn propose(readings: [Reading], criteria: Criteria) -> Fit {
  claim never panics
  claim terminates

  search = Search.new(readings, criteria)
  if search.best_ellipsoid() is some(ellipsoid) and is_determined(ellipsoid, readings, criteria) {
    return Fit { correction: ellipsoid.correction(criteria.field), is_determined: true }
  }

  Fit { correction: search.best_sphere().correction(criteria.field), is_determined: false }
}
