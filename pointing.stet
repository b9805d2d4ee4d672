// Decides what becomes of a module, given the report on its tumble and the fixture's references.

import ./angles { Angle }
import ./arithmetic { Reading }
import ./criteria { AngleLimits, Criteria }
import ./directions { Direction }
import ./pointing_rules
import ./observations { Observation }
import ./references { Reference, are_inside, unreferenced_axes }
import ./verdict { Calibration, Grade, Report, Verdict }
import ./wiring { Wiring, find_mix_up }

// How well a module points.
pub data Pointing {
  // Each reference's angle, in hundredths of a degree. Three quarters of its readings are within
  // that of its true direction.
  angles: List<Angle>,
  // The number of the first reference that has the largest angle.
  worst_reference: Size,
}

pub type PointingVerdict =
  // Program the module with these coefficients. The readings have been corrected.
  | passed(grade: Grade, calibration: Calibration, pointing: Pointing)
  // Some reference's angle is too large for grade B. There's a wiring if undoing a swap or reversal
  // of the axes would bring them all within that limit. The readings have been corrected.
  | points_wrong(calibration: Calibration, pointing: Pointing, wiring: Wiring?)
  // The references with these numbers have too few undisturbed readings, and these of +x, -x, +y,
  // -y, +z and -z have no reference. One list may be empty. The readings are unchanged.
  | retest(unusable: List<Size>, missing: List<Direction>)
  // What `calibrate` answers, which isn't a pass. The readings are as it leaves them.
  | not_passed(Verdict)

pub data PointingReport {
  verdict: PointingVerdict,
  // The positions of the readings that were rejected, as `calibrate` lists them.
  disturbed: List<Size>,
}

// Returns none unless the module was graded.
pub fn PointingVerdict.calibration(self) -> Calibration? {
  // This decides whether the readings are corrected, both in the code and in its claims.
  claim (result is not none)
    == (self is :passed(_, _, _) | :points_wrong(_, _, _) | :not_passed(:passed(_, _) | :failed(_)))
  claim if self is :passed(_, graded, _)
      | :points_wrong(graded, _, _)
      | :not_passed(:failed(graded)) {
    result == graded
  }

  match self {
    :passed(_, calibration, _) | :points_wrong(calibration, _, _) => calibration
    :not_passed(verdict) => verdict.calibration()
    :retest(_, _) => none
  }
}

// `tumble` is the report on the raw readings without their references.
pub fn judge_pointing(
  tumble: Report,
  raw: [Reading],
  criteria: Criteria,
  references: [Reference],
  limits: AngleLimits,
) -> PointingVerdict {
  require are_inside(references, raw.size)

  claim never panics
  claim pointing_rules.follows_the_tumble(result, tumble)
  claim pointing_rules.names_the_unusable(result, tumble, raw, criteria, references)
  claim pointing_rules.names_the_unreferenced(result, references)
  claim pointing_rules.measures_each_angle(result, raw, criteria, references)
  claim pointing_rules.finds_the_worst_reference(result)
  claim pointing_rules.grades_by_the_angles(result, tumble, limits)
  claim pointing_rules.names_the_mix_up(result, raw, criteria, references, limits)

  :passed(grade, calibration) = tumble.verdict else return :not_passed(tumble.verdict)

  correction = calibration.coefficients.widened()
  prove every reference in references { reference.end() <= raw.size }
  observations = references.map(reference => Observation.of(reference, raw, correction, criteria))
  unusable = unusable_among(observations, criteria)
  missing = unreferenced_axes(references)
  if not unusable.is_empty() or not missing.is_empty() { return :retest(unusable, missing) }

  prove every number, seen in observations {
    not unusable.has(number) and seen.is_most(seen.kept.size)
  }

  prove not missing.has(Direction { x: 1, y: 0, z: 0 })
  prove references.size > 0
  angles = observations.map(seen => seen.angle())
  worst_reference = angles.find_max_by(angle => angle) else panic("each axis has a reference")
  worst = angles[worst_reference]
  pointing = Pointing { angles, worst_reference }
  if worst > limits.grade_b_angle {
    return :points_wrong(calibration, pointing, find_mix_up(observations, limits.grade_b_angle))
  }

  :passed(if worst <= limits.grade_a_angle { grade } else { :b }, calibration, pointing)
}

fn unusable_among(observations: [Observation], criteria: Criteria) -> List<Size> {
  claim every number in result { number < observations.size }
  claim every number, seen in observations { result.has(number) == not seen.is_usable(criteria) }

  var unusable = List<Size>()
  for number, seen in observations {
    if not seen.is_usable(criteria) { unusable.push(number) }
  }

  unusable
}
