// The exact rules for a report on the raw readings `raw`, given the correction that was fitted.
// `views` are the ways of looking at those readings. `judge` claims each of the rules, and so does
// `calibrate_with_step`, which the station calls, itself or through `calibrate`.

import ./arithmetic { Correction, Reading, is_module_output }
import ./coverage { is_enough }
import ./criteria { Criteria }
import ./directions { Direction, nowhere }
import ./doubt { is_doubtful }
import ./failure { count_failing }
import ./survey { are_in_order, count_toward, error_toward, is_disturbed }
import ./verdict { Calibration, Fit, Report }
import ./views { Views }

// The disturbed readings are listed, and no others.
pub spec fn lists_the_disturbed(
  report: Report,
  raw: [Reading],
  correction: Correction,
  criteria: Criteria,
) -> Bool {
  are_in_order(report.disturbed, raw.size)
    and report.disturbed.size == raw.count(reading => is_disturbed(reading, correction, criteria))
    and every i, reading in raw {
      report.disturbed.has(i) == is_disturbed(reading, correction, criteria)
    }
}

// A missing direction comes before every other verdict, and the retest names just those. All of
// them are missing if the readings don't determine an ellipsoid.
pub spec fn names_the_missing(
  report: Report,
  raw: [Reading],
  fit: Fit,
  criteria: Criteria,
) -> Bool {
  report.verdict is not :retest(:missing_directions([])) and every direction: Direction {
    count = count_toward(direction, raw, fit.correction, criteria)
    is_covered = fit.is_determined and is_enough(count, report.disturbed.size, criteria)
    is_named = report.verdict is :retest(:missing_directions(named)) and named.has(direction)
    is_named == (direction != nowhere and not is_covered)
  }
}

// Next, too large a share of disturbed readings means a retest.
pub spec fn limits_the_disturbed(report: Report, raw: [Reading], criteria: Criteria) -> Bool {
  is_too_many = report.disturbed.size * 10_000 > raw.size * criteria.max_disturbed_share
  report.verdict is :retest(:missing_directions(_))
    or (report.verdict is :retest(:too_many_disturbed)) == is_too_many
}

// Next, a correction that doesn't fit is refused. What's handed out is the correction itself, so
// nothing was clamped.
pub spec fn refuses_what_overflows(report: Report, correction: Correction) -> Bool {
  match report.verdict {
    :passed(_, graded) | :failed(graded) => graded.coefficients.widened() == correction
    :refused(overflows) => not overflows.is_empty() and overflows == correction.overflows()
    :retest(:disturbed_directions(_)) => correction.narrowed() is not none
    :retest(:missing_directions(_) | :too_many_disturbed) => true
  }
}

// No direction's mean error is over `worst_error`, in any view, and one of the worst direction's
// rounds up to it.
pub spec fn finds_the_worst(
  report: Report,
  views: Views,
  correction: Correction,
  criteria: Criteria,
) -> Bool {
  graded = report.verdict.calibration() else return true
  graded.worst_direction != nowhere
    and (any view in views { reaches_worst(graded, view, correction, criteria) })
    and every view in views { is_accurate(graded.worst_error, view, correction, criteria) }
}

spec fn reaches_worst(
  graded: Calibration,
  readings: [Reading],
  correction: Correction,
  criteria: Criteria,
) -> Bool {
  error_toward(graded.worst_direction, readings, correction, criteria)
    > (graded.worst_error - 1)
      * count_toward(graded.worst_direction, readings, correction, criteria)
}

// Whether the undisturbed readings of every direction have a mean error of at most `limit`.
pub spec fn is_accurate(
  limit: Int,
  raw: [Reading],
  correction: Correction,
  criteria: Criteria,
) -> Bool {
  every direction: Direction {
    direction == nowhere
      or error_toward(direction, raw, correction, criteria)
        <= limit * count_toward(direction, raw, correction, criteria)
  }
}

pub spec fn grades_by_the_worst(report: Report, criteria: Criteria) -> Bool {
  match report.verdict {
    :passed(:a, graded) => graded.worst_error <= criteria.grade_a_error
    :passed(:b, graded) => criteria.grade_a_error < graded.worst_error <= criteria.grade_b_error
    :failed(graded) => graded.worst_error > criteria.grade_b_error
    :refused(_) | :retest(_) => true
  }
}

// Next, a module fails if it misses grade B on more readings than were disturbed.
pub spec fn fails_the_clearly_bad(
  report: Report,
  views: Views,
  correction: Correction,
  criteria: Criteria,
) -> Bool {
  is_clear = any view in views {
    count_failing(view, correction, criteria) > report.disturbed.size
  }

  match report.verdict {
    :failed(_) => is_clear
    :passed(_, _) | :retest(:disturbed_directions(_)) => not is_clear
    :refused(_) | :retest(:missing_directions(_) | :too_many_disturbed) => true
  }
}

// Last, a module with a doubtful direction never passes, and the retest names just those.
pub spec fn names_the_doubtful(
  report: Report,
  views: Views,
  correction: Correction,
  criteria: Criteria,
) -> Bool {
  if report.verdict is not :passed(_, _) | :retest(:disturbed_directions(_)) { return true }

  report.verdict is not :retest(:disturbed_directions([])) and every direction: Direction {
    is_named = report.verdict is :retest(:disturbed_directions(named)) and named.has(direction)
    is_in_doubt = any view in views { is_doubtful(direction, view, correction, criteria) }
    is_named == (direction != nowhere and is_in_doubt)
  }
}

// A graded module's readings are all corrected, and any other's are all left alone.
pub spec fn corrects_all_or_none(report: Report, raw: [Reading], after: [Reading]) -> Bool {
  graded = report.verdict.calibration() else return after == raw
  after.size == raw.size
    and every i, reading in raw { is_module_output(graded.coefficients, reading, after[i]) }
}
