//! Checks `calibrate_with_references` in the built library, against angles in floating point.
mod geometry;

use geometry::degrees_between;
use station::simulated::{Bench, FIELD};
use station::{Fixture, PosedFixture};
use stet_compass::{
    calibrate, calibrate_with_references, stet::ErrorKind, AngleLimits, Criteria, Grade,
    PointingVerdict, Reading, Reference, Verdict,
};

/// A tumble, and then the bench's six poses.
fn posed(mut bench: Bench) -> (Vec<Reading>, Vec<Reference>) {
    let mut readings = bench.tumble();
    let references = bench.hold_poses(&mut readings);
    (readings, references)
}

/// Works a graded module's angles and verdict out again, from what `calibrate` gives.
fn check_report(raw: &[Reading], references: &[Reference]) -> PointingVerdict {
    let (criteria, limits) = (Criteria::with_defaults(FIELD), AngleLimits::with_defaults());
    let (mut output, mut readings) = (raw.to_vec(), raw.to_vec());
    let plain = calibrate(&mut output, &criteria).unwrap();
    let report = calibrate_with_references(&mut readings, &criteria, references, &limits).unwrap();
    assert!(readings == output && report.disturbed == plain.disturbed);

    let (grade, calibration, pointing) = match &report.verdict {
        PointingVerdict::Passed { grade, calibration, pointing } => {
            (Some(*grade), calibration, pointing)
        }
        PointingVerdict::PointsWrong { calibration, pointing, .. } => (None, calibration, pointing),
        other => panic!("it wasn't graded: {other:?}"),
    };
    assert_eq!(plain.verdict, Verdict::Passed { grade: Grade::A, calibration: *calibration });
    assert_eq!(pointing.angles.len(), references.len());
    for (reference, &found) in references.iter().zip(&pointing.angles) {
        let mut angles: Vec<_> = (reference.first..reference.first + reference.count)
            .filter(|at| plain.disturbed.binary_search(at).is_err())
            .map(|at| degrees_between(&output[at], &reference.direction) * 100.0)
            .collect();
        angles.sort_by(f64::total_cmp);
        let expected = angles[(3 * reference.count).div_ceil(4) - 1].ceil() as i64;
        assert!(found == expected || found == expected + 1, "{found} for {expected}");
    }

    let worst = *pointing.angles.iter().max().unwrap();
    assert_eq!(pointing.angles.iter().position(|&a| a == worst), Some(pointing.worst_reference));
    let expected = match worst {
        ..=150 => Some(Grade::A),
        151..=300 => Some(Grade::B),
        _ => None,
    };
    assert_eq!(grade, expected);
    report.verdict
}

#[test]
fn angles_agree_with_floating_point_all_the_way_round() {
    for degrees in (0..50).map(|step| f64::from(step * step) / 13.0) {
        let (mut raw, references) = posed(Bench::askew(degrees));

        // These spikes point the same way as the readings that they replace.
        let double = |count: i16, offset: f64| 2 * count - offset as i16;
        let [x, y, z] = Bench::default().offset;
        for r in raw[1000..].iter_mut().step_by(9) {
            *r = Reading { x: double(r.x, x), y: double(r.y, y), z: double(r.z, z) };
        }
        check_report(&raw, &references);
    }
}

#[test]
fn a_million_readings_can_be_in_one_reference_or_in_very_many() {
    for count in [999_999, 3] {
        let (mut raw, six) = posed(Bench::askew(90.0));
        let starts = (raw.len()..raw.len() + 999_999).step_by(count).rev();
        let mut references: Vec<_> =
            starts.map(|first| Reference { first, count, ..six[4] }).collect();
        references.extend(&six);
        let held = raw[six[4].first..][..six[4].count].to_vec();
        raw.extend(held.iter().cycle().take(999_999));
        let verdict = check_report(&raw, &references);
        assert!(matches!(verdict, PointingVerdict::PointsWrong { wiring: Some(_), .. }));
    }
}

#[test]
fn references_or_limits_that_make_no_sense_are_rejected_before_anything_changes() {
    let (raw, six) = posed(Bench::default());
    assert_eq!((raw.len(), six[1].first), (1240, 1040));
    let usual = AngleLimits::with_defaults();
    let with = |number: usize, reference: Reference| {
        let mut references = six.clone();
        references[number] = reference;
        (references, usual)
    };
    let under =
        |grade_a_angle, grade_b_angle| (six.clone(), AngleLimits { grade_a_angle, grade_b_angle });
    for (references, limits) in [
        with(5, Reference { count: 41, ..six[5] }),
        with(1, Reference { first: 1039, ..six[1] }),
        with(2, Reference { count: 0, ..six[2] }),
        with(3, Reference { direction: Reading { x: 0, y: 0, z: 0 }, ..six[3] }),
        with(5, six[0]),
        with(0, Reference { first: usize::MAX, ..six[0] }),
        with(0, Reference { count: usize::MAX, ..six[0] }),
        with(0, Reference { first: 1 << 56, count: 1 << 56, ..six[0] }),
        under(301, 300),
        under(150, 1001),
        under(-1, 300),
    ] {
        let (mut readings, criteria) = (raw.clone(), Criteria::with_defaults(FIELD));
        let error =
            calibrate_with_references(&mut readings, &criteria, &references, &limits).unwrap_err();
        assert_eq!(error.kind, ErrorKind::InvalidArgument, "{error}");
        assert_eq!(readings, raw);
    }
}
