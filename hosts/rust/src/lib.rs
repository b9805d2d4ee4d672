//! A small test station. It tumbles a module, has the library judge it, and programs it if it
//! passes. To use it on a real line, implement `Fixture` for your hardware, and `PosedFixture` if
//! it knows where the field points.
pub mod simulated;

use stet_compass::{
    calibrate, calibrate_with_references, stet::CallError, AngleLimits, Coefficients, Criteria,
    Direction, Pointing, PointingVerdict, Reading, Reference, Retest, Verdict,
};

/// A module with a dead axis gets a retest every time, so the station has to stop somewhere.
pub const MAX_TUMBLES: usize = 3;

/// The hardware that holds one module.
pub trait Fixture {
    /// Turns the module in every direction, and returns its raw readings.
    fn tumble(&mut self) -> Vec<Reading>;
    /// Writes the coefficients into the module.
    fn program(&mut self, coefficients: &Coefficients);
}

/// Hardware that also knows where the field points, in the module's axes.
pub trait PosedFixture: Fixture {
    /// Holds the module still at each pose, adds those readings, and returns where they are.
    fn hold_poses(&mut self, readings: &mut Vec<Reading>) -> Vec<Reference>;
}

/// Tests the module in the fixture, and returns a line for the operator about each tumble.
pub fn test_module(
    fixture: &mut impl Fixture,
    criteria: &Criteria,
) -> Result<Vec<String>, CallError> {
    let mut log = Vec::new();
    for _ in 0..MAX_TUMBLES {
        let mut readings = fixture.tumble();
        let report = calibrate(&mut readings, criteria)?;
        log.push(describe(&report.verdict));
        match report.verdict {
            Verdict::Retest(_) => continue,
            Verdict::Passed { calibration, .. } => fixture.program(&calibration.coefficients),
            Verdict::Failed(_) | Verdict::Refused(_) => {}
        }
        return Ok(log);
    }
    log.push(format!("SET ASIDE after {MAX_TUMBLES} tumbles"));
    Ok(log)
}

/// Does the same, and also checks that the module points the right way.
pub fn test_module_with_references(
    fixture: &mut impl PosedFixture,
    criteria: &Criteria,
    limits: &AngleLimits,
) -> Result<Vec<String>, CallError> {
    let mut log = Vec::new();
    for _ in 0..MAX_TUMBLES {
        let mut readings = fixture.tumble();
        let references = fixture.hold_poses(&mut readings);
        let report = calibrate_with_references(&mut readings, criteria, &references, limits)?;
        log.push(describe_pointing(&report.verdict));
        match report.verdict {
            PointingVerdict::Retest { .. } | PointingVerdict::NotPassed(Verdict::Retest(_)) => {
                continue
            }
            PointingVerdict::Passed { calibration, .. } => {
                fixture.program(&calibration.coefficients)
            }
            PointingVerdict::PointsWrong { .. } | PointingVerdict::NotPassed(_) => {}
        }
        return Ok(log);
    }
    log.push(format!("SET ASIDE after {MAX_TUMBLES} tumbles"));
    Ok(log)
}

fn describe_pointing(verdict: &PointingVerdict) -> String {
    let worst = |p: &Pointing| {
        let degrees = p.angles[p.worst_reference] as f64 / 100.0;
        format!("{degrees:.2} degrees off at reference {}", p.worst_reference)
    };
    match verdict {
        PointingVerdict::Passed { grade, pointing, .. } => {
            format!("PASS grade {grade:?}, at worst {}", worst(pointing))
        }
        PointingVerdict::PointsWrong { pointing, wiring: None, .. } => {
            format!("POINTS WRONG {}", worst(pointing))
        }
        PointingVerdict::PointsWrong { wiring: Some(w), .. } => {
            format!("POINTS WRONG x measures {}, y measures {}, z measures {}", w.x, w.y, w.z)
        }
        PointingVerdict::Retest { unusable, missing } => {
            format!("RETEST unusable references {unusable:?}, none toward [{}]", names(missing))
        }
        PointingVerdict::NotPassed(verdict) => describe(verdict),
    }
}

fn describe(verdict: &Verdict) -> String {
    let percent = |basis_points: i64| basis_points as f64 / 100.0;
    match verdict {
        Verdict::Passed { grade, calibration: c } => {
            format!(
                "PASS grade {grade:?}, at worst {:.2}% off, toward {}",
                percent(c.worst_error),
                c.worst_direction
            )
        }
        Verdict::Failed(c) => {
            format!("FAIL {:.2}% off toward {}", percent(c.worst_error), c.worst_direction)
        }
        Verdict::Refused(overflows) => {
            let needs: Vec<_> =
                overflows.iter().map(|o| format!("{:?} = {}", o.register, o.value)).collect();
            format!("REFUSED can't store {}", needs.join(", "))
        }
        Verdict::Retest(Retest::MissingDirections(directions)) => {
            format!("RETEST missing {}", names(directions))
        }
        Verdict::Retest(Retest::DisturbedDirections(directions)) => {
            format!("RETEST disturbed toward {}", names(directions))
        }
        Verdict::Retest(Retest::TooManyDisturbed) => "RETEST too many disturbed readings".into(),
    }
}

fn names(directions: &[Direction]) -> String {
    directions.iter().map(ToString::to_string).collect::<Vec<_>>().join(" ")
}
