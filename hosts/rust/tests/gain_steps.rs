//! Checks the calls that take a gain step, in the built library.
use station::simulated::{Bench, FIELD};
use station::{Fixture, PosedFixture};
use stet_compass::{
    calibrate, calibrate_with_references_and_step, calibrate_with_step, correct, stet::ErrorKind,
    AngleLimits, Coefficients, Criteria, PointingVerdict, Verdict,
};

const STEPS: [i64; 9] = [1, 2, 4, 8, 16, 32, 64, 128, 256];

fn passed(verdict: Verdict) -> Coefficients {
    match verdict {
        Verdict::Passed { calibration, .. } => calibration.coefficients,
        other => panic!("it didn't pass: {other:?}"),
    }
}

/// Rounds as firmware would, by adding half a step and dropping the low bits.
fn rounded(exact: Coefficients, step: i64) -> Coefficients {
    let round = |gain: i16| i16::try_from((i64::from(gain) + step / 2) & -step).unwrap();
    Coefficients {
        gain_xx: round(exact.gain_xx),
        gain_yy: round(exact.gain_yy),
        gain_zz: round(exact.gain_zz),
        gain_xy: round(exact.gain_xy),
        gain_xz: round(exact.gain_xz),
        gain_yz: round(exact.gain_yz),
        ..exact
    }
}

/// Checks a good module's coefficients and corrected readings, with references and without.
fn check_steps(mut bench: Bench, steps: &[i64]) {
    let (criteria, limits) = (Criteria::with_defaults(FIELD), AngleLimits::with_defaults());
    let mut raw = bench.tumble();
    let six = bench.hold_poses(&mut raw);
    let exact = passed(calibrate(&mut raw.clone(), &criteria).unwrap().verdict);
    for &step in steps {
        let (stored, mut output) = (rounded(exact, step), raw.clone());
        correct(&stored, &mut output).unwrap();

        let mut readings = raw.clone();
        let report = calibrate_with_step(&mut readings, &criteria, step).unwrap();
        assert_eq!(passed(report.verdict), stored);
        assert!(readings == output);

        let mut readings = raw.clone();
        let report =
            calibrate_with_references_and_step(&mut readings, &criteria, &six, &limits, step);
        let PointingVerdict::Passed { calibration, .. } = report.unwrap().verdict else {
            panic!("it didn't pass with references at a step of {step}");
        };
        assert_eq!(calibration.coefficients, stored);
        assert!(readings == output);
    }
}

#[test]
fn every_step_gives_the_gains_that_the_station_rounded_by_hand() {
    check_steps(Bench::default(), &STEPS);
}

#[test]
fn a_million_readings_can_have_a_step() {
    check_steps(Bench { readings_per_tumble: 1_000_000, ..Bench::default() }, &[64]);
}

#[test]
fn any_other_step_is_rejected_before_anything_changes() {
    let (criteria, limits) = (Criteria::with_defaults(FIELD), AngleLimits::with_defaults());
    let mut bench = Bench::default();
    let mut raw = bench.tumble();
    let six = bench.hold_poses(&mut raw);
    let others = (-16..=512).filter(|step| !STEPS.contains(step));
    for step in others.chain([i64::MIN, (1 << 32) + 64, i64::MAX]) {
        let mut readings = raw.clone();
        for error in [
            calibrate_with_step(&mut readings, &criteria, step).unwrap_err(),
            calibrate_with_references_and_step(&mut readings, &criteria, &six, &limits, step)
                .unwrap_err(),
        ] {
            assert_eq!(error.kind, ErrorKind::InvalidArgument, "{error}");
        }
        assert_eq!(readings, raw);
    }
}
