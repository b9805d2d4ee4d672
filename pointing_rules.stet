// The exact rules for a verdict on the raw readings `raw` with their references, given `tumble`,
// which is the report on them without references. `judge_pointing` claims each of the rules, and so
// does `calibrate_with_references_and_step`, which every call with references goes through.

import ./angles { Angle, IntVector }
import ./arithmetic { Correction, Reading }
import ./criteria { AngleLimits, Criteria }
import ./directions { Direction }
import ./pointing { PointingVerdict }
import ./observations { is_mostly_within, is_unusable }
import ./references { Reference, lacks_reference }
import ./verdict { Report }
import ./wiring { Wiring }

// Anything but a pass comes first, and is handed on as it is. A pass keeps its coefficients and
// errors.
pub spec fn follows_the_tumble(verdict: PointingVerdict, tumble: Report) -> Bool {
  match verdict {
    :not_passed(same) => same == tumble.verdict and same is not :passed(_, _)
    :retest(_, _) => tumble.verdict is :passed(_, _)
    :passed(_, graded, _) | :points_wrong(graded, _, _) =>
      tumble.verdict is :passed(_, same) and same == graded
  }
}

// Next, an unusable reference or an axis with none means a retest, which names just those.
pub spec fn names_the_unusable(
  verdict: PointingVerdict,
  tumble: Report,
  raw: [Reading],
  criteria: Criteria,
  references: [Reference],
) -> Bool {
  :passed(_, graded) = tumble.verdict else return true
  correction = graded.coefficients.widened()
  (every number, reference in references {
    (verdict is :retest(named, _) and named.has(number))
      == is_unusable(reference, raw, correction, criteria)
  })
    and (if verdict is :retest(named, _) {
      every number in named { number < references.size }
    })
}

pub spec fn names_the_unreferenced(verdict: PointingVerdict, references: [Reference]) -> Bool {
  if verdict is :not_passed(_) { return true }

  verdict is not :retest([], []) and every direction: Direction {
    (verdict is :retest(_, named) and named.has(direction))
      == lacks_reference(direction, references)
  }
}

// Each reference's angle is the smallest that three quarters of its readings are within.
pub spec fn measures_each_angle(
  verdict: PointingVerdict,
  raw: [Reading],
  criteria: Criteria,
  references: [Reference],
) -> Bool {
  (:passed(_, graded, found) | :points_wrong(graded, found, _)) = verdict else return true
  correction = graded.coefficients.widened()
  found.angles.size == references.size and every number, reference in references {
    every limit: Angle {
      (found.angles[number] <= limit) == is_mostly_within(
        reference,
        IntVector.of(reference.direction),
        limit,
        raw,
        correction,
        criteria,
      )
    }
  }
}

// The worst reference has the largest angle, and is the first that does.
pub spec fn finds_the_worst_reference(verdict: PointingVerdict) -> Bool {
  (:passed(_, _, found) | :points_wrong(_, found, _)) = verdict else return true
  worst = found.worst_reference
  worst < found.angles.size and every number, angle in found.angles {
    if number < worst { angle < found.angles[worst] } else { angle <= found.angles[worst] }
  }
}

pub spec fn grades_by_the_angles(
  verdict: PointingVerdict,
  tumble: Report,
  limits: AngleLimits,
) -> Bool {
  match verdict {
    :passed(grade, _, found) => {
      is_a = tumble.verdict is :passed(:a, _)
        and every angle in found.angles { angle <= limits.grade_a_angle }
      (grade is :a) == is_a and every angle in found.angles { angle <= limits.grade_b_angle }
    }
    :points_wrong(_, found, _) => any angle in found.angles { angle > limits.grade_b_angle }
    :retest(_, _) | :not_passed(_) => true
  }
}

// A failure for pointing names a swap or reversal exactly when one would explain it.
pub spec fn names_the_mix_up(
  verdict: PointingVerdict,
  raw: [Reading],
  criteria: Criteria,
  references: [Reference],
  limits: AngleLimits,
) -> Bool {
  :points_wrong(graded, _, named) = verdict else return true
  correction = graded.coefficients.widened()
  match named {
    some(wiring) => explains(wiring, limits.grade_b_angle, raw, correction, criteria, references)
    none => every wiring: Wiring {
      not explains(wiring, limits.grade_b_angle, raw, correction, criteria, references)
    }
  }
}

spec fn explains(
  wiring: Wiring,
  limit: Angle,
  raw: [Reading],
  correction: Correction,
  criteria: Criteria,
  references: [Reference],
) -> Bool {
  wiring.is_mix_up() and every reference in references {
    is_mostly_within(
      reference,
      wiring.read(IntVector.of(reference.direction)),
      limit,
      raw,
      correction,
      criteria,
    )
  }
}
