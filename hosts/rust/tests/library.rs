//! Checks the built library against code that shares nothing with it.
use station::simulated::{Bench, FIELD};
use station::Fixture;
use stet_compass::{calibrate, correct, Calibration, Coefficients, Criteria, Reading, Verdict};

/// The correction as firmware would write it.
fn firmware(c: &Coefficients, raw: &Reading) -> Reading {
    let centered = [(raw.x, c.offset_x), (raw.y, c.offset_y), (raw.z, c.offset_z)]
        .map(|(count, offset)| i64::from(count) - i64::from(offset));
    let row = |gains: [i16; 3]| {
        let sum: i64 = (0..3).map(|i| i64::from(gains[i]) * centered[i]).sum();
        ((sum + (1 << 13)) >> 14).clamp(-32768, 32767) as i16
    };
    Reading {
        x: row([c.gain_xx, c.gain_xy, c.gain_xz]),
        y: row([c.gain_xy, c.gain_yy, c.gain_yz]),
        z: row([c.gain_xz, c.gain_yz, c.gain_zz]),
    }
}

/// Calibrates a module that should be graded, and works the report out again from the firmware's
/// output, in floating point.
fn check_report(mut bench: Bench) -> Calibration {
    let raw = bench.tumble();
    let mut readings = raw.clone();
    let report = calibrate(&mut readings, &Criteria::with_defaults(FIELD)).unwrap();
    let (Verdict::Passed { calibration, .. } | Verdict::Failed(calibration)) = report.verdict
    else {
        panic!("it wasn't graded")
    };
    assert!(raw
        .iter()
        .map(|r| firmware(&calibration.coefficients, r))
        .eq(readings.iter().copied()));

    let mut disturbed = Vec::new();
    let mut errors = std::collections::HashMap::<[i8; 3], Vec<f64>>::new();
    for (i, reading) in readings.iter().enumerate() {
        let axes = [reading.x, reading.y, reading.z].map(f64::from);
        let length = axes.iter().map(|a| a * a).sum::<f64>().sqrt();
        let error = ((length - FIELD as f64).abs() * 10_000.0 / FIELD as f64).ceil();
        let largest = axes.iter().fold(0.0, |most, a| a.abs().max(most));
        let signs = axes.map(|a| if a.abs() * 2.5 > largest { a.signum() as i8 } else { 0 });
        if error > 600.0 {
            disturbed.push(i)
        } else {
            errors.entry(signs).or_default().push(error)
        }
    }
    let means = errors.values().map(|e| (e.iter().sum::<f64>() / e.len() as f64).ceil() as i64);
    assert_eq!(report.disturbed, disturbed);
    assert_eq!((errors.len(), means.max()), (26, Some(calibration.worst_error)));
    calibration
}

#[test]
fn reports_agree_with_the_firmware() {
    for seed in 0..20 {
        check_report(Bench { random_state: seed, noise: 8.0 * seed as f64, ..Bench::default() });
    }
}

#[test]
fn a_million_readings_find_the_exact_offsets() {
    let c = check_report(Bench { readings_per_tumble: 1_000_000, ..Bench::default() }).coefficients;
    assert_eq!((c.offset_x, c.offset_y, c.offset_z), (700, -450, 260));
}

#[test]
fn the_arithmetic_agrees_at_the_ends_of_every_range() {
    let ends = [i16::MIN, -1, 1, i16::MAX];
    let pick = |choices: usize, i: usize| ends[choices >> (2 * i) & 3];
    let raw: Vec<_> =
        (0..64).map(|n| Reading { x: pick(n, 0), y: pick(n, 1), z: pick(n, 2) }).collect();
    for n in 0..1 << 18 {
        let [offset_x, offset_y, offset_z, gain_xx, gain_yy, gain_zz, gain_xy, gain_xz, gain_yz] =
            std::array::from_fn(|i| pick(n, i));
        let c = Coefficients {
            offset_x,
            offset_y,
            offset_z,
            gain_xx,
            gain_yy,
            gain_zz,
            gain_xy,
            gain_xz,
            gain_yz,
        };
        let mut readings = [raw[n % 61], raw[63 - n % 61]];
        let expected = readings.each_ref().map(|reading| firmware(&c, reading));
        correct(&c, &mut readings).unwrap();
        assert_eq!(readings, expected);
    }
}

#[test]
fn stations_on_several_threads_get_the_same_answer() {
    let alone = check_report(Bench::default());
    let threads: Vec<_> =
        (0..4).map(|_| std::thread::spawn(|| check_report(Bench::default()))).collect();
    for thread in threads {
        assert_eq!(thread.join().unwrap(), alone);
    }
}

#[test]
fn criteria_that_make_no_sense_are_rejected_before_anything_changes() {
    let usual = Criteria::with_defaults(FIELD);
    let raw = Bench::default().tumble();
    for criteria in [
        Criteria { field: 0, ..usual },
        Criteria { min_per_direction: 0, ..usual },
        Criteria { grade_a_error: 201, ..usual },
        Criteria { disturbed_error: 200, ..usual },
    ] {
        let mut readings = raw.clone();
        let error = calibrate(&mut readings, &criteria).unwrap_err();
        assert_eq!(error.kind, stet_compass::stet::ErrorKind::InvalidArgument);
        assert_eq!(readings, raw);
    }
}
