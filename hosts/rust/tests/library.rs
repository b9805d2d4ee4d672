//! Checks the built library against code that shares nothing with it.
use station::simulated::{Bench, FIELD};
use station::Fixture;
use std::collections::{BTreeMap, BTreeSet};
use stet_compass::{
    calibrate, correct, Calibration, Coefficients, Criteria, Direction, Grade, Reading, Retest,
    Verdict,
};

/// The correction as firmware would write it.
fn firmware(c: &Coefficients, raw: &Reading) -> Reading {
    let centered = [(raw.x, c.offset_x), (raw.y, c.offset_y), (raw.z, c.offset_z)]
        .map(|(count, offset)| i64::from(count) - i64::from(offset));
    let row = |gains: [i16; 3]| {
        let sum: i64 = (0..3).map(|i| i64::from(gains[i]) * centered[i]).sum();
        ((sum + (1 << 13)) >> 14).clamp(-32768, 32767) as i16
    };
    Reading {
        x: row([c.gain_xx, c.gain_xy, c.gain_xz]),
        y: row([c.gain_xy, c.gain_yy, c.gain_yz]),
        z: row([c.gain_xz, c.gain_yz, c.gain_zz]),
    }
}

/// Calibrates a module whose tumble is complete, and works the whole report out again from the
/// firmware's output, in floating point.
fn check_report(mut bench: Bench) -> (Coefficients, Verdict) {
    let raw = bench.tumble();
    let usual = Criteria::with_defaults(FIELD);
    let coefficients = fitted(&raw, usual);
    let output: Vec<_> = raw.iter().map(|r| firmware(&coefficients, r)).collect();

    let disturbed: Vec<_> = (0..raw.len()).filter(|&i| error_of(&output[i]) > 600).collect();
    let views = [errors_by_direction(&output), errors_by_direction(&without_pauses(&output))];
    assert_eq!(views[0].len(), 26);

    let mut readings = raw.clone();
    let report = calibrate(&mut readings, &usual).unwrap();
    assert_eq!(report.disturbed, disturbed);
    assert_eq!(report.verdict, expected_verdict(coefficients, &views, disturbed.len()));
    assert_eq!(readings, if matches!(report.verdict, Verdict::Retest(_)) { raw } else { output });
    (coefficients, report.verdict)
}

fn axes(reading: &Reading) -> [f64; 3] {
    [reading.x, reading.y, reading.z].map(f64::from)
}

fn largest_axis(reading: &Reading) -> f64 {
    axes(reading).iter().fold(0.0, |most, a| a.abs().max(most))
}

fn error_of(reading: &Reading) -> i64 {
    let length = axes(reading).iter().map(|a| a * a).sum::<f64>().sqrt();
    ((length - FIELD as f64).abs() * 10_000.0 / FIELD as f64).ceil() as i64
}

type Errors = BTreeMap<[i64; 3], Vec<i64>>;

fn errors_by_direction(output: &[Reading]) -> Errors {
    let mut errors = Errors::new();
    for reading in output {
        let largest = largest_axis(reading);
        let signs =
            axes(reading).map(|a| if a.abs() * 2.5 > largest { a.signum() as i64 } else { 0 });
        errors.entry(signs).or_default().push(error_of(reading));
    }
    errors
}

/// Each spot keeps as many readings as the twentieth busiest has, or three.
fn without_pauses(output: &[Reading]) -> Vec<Reading> {
    let mut spots = BTreeMap::<[i64; 3], Vec<Reading>>::new();
    for reading in output {
        let steps = |a: f64| (a.abs() * 3.75 / largest_axis(reading) - 0.5).ceil() * a.signum();
        spots.entry(axes(reading).map(|a| steps(a) as i64)).or_default().push(*reading);
    }
    let mut busiest: Vec<_> = spots.into_values().collect();
    busiest.sort_by_key(|spot| std::cmp::Reverse(spot.len()));
    let limit = busiest[19].len().max(3);
    busiest.into_iter().flat_map(|spot| spot.into_iter().take(limit)).collect()
}

/// A retest has no coefficients, so this gets them by asking for a grade that no module can meet.
fn fitted(raw: &[Reading], criteria: Criteria) -> Coefficients {
    let impossible = Criteria { grade_a_error: 0, grade_b_error: 0, ..criteria };
    match calibrate(&mut raw.to_vec(), &impossible).unwrap().verdict {
        Verdict::Failed(calibration) => calibration.coefficients,
        other => panic!("it wasn't graded: {other:?}"),
    }
}

/// README.md's verdict on a module whose readings have these errors, with its pauses and without.
fn expected_verdict(coefficients: Coefficients, views: &[Errors; 2], disturbed: usize) -> Verdict {
    let mean = |e: &[i64]| (e.iter().sum::<i64>() as f64 / e.len() as f64).ceil() as i64;
    let mut means = Vec::new();
    let mut doubtful = BTreeSet::new();
    let mut failing = [0, 0];
    for (view, errors) in views.iter().enumerate() {
        for (&[x, y, z], all) in errors {
            let kept: Vec<_> = all.iter().copied().filter(|&error| error <= 600).collect();
            let capped: Vec<_> = all.iter().map(|&error| error.min(600)).collect();
            means.push((Direction { x, y, z }, mean(&kept)));
            failing[view] += if mean(&kept) > 200 { kept.len() } else { 0 };
            if kept.len() * 4 < all.len() * 3 || mean(&capped) > 200 {
                doubtful.insert([x, y, z]);
            }
        }
    }
    let doubtful: Vec<_> = doubtful.into_iter().map(|[x, y, z]| Direction { x, y, z }).collect();
    let (worst_direction, worst_error) = means.into_iter().min_by_key(|pair| -pair.1).unwrap();
    let calibration = Calibration { coefficients, worst_direction, worst_error };
    match worst_error {
        _ if failing[0].max(failing[1]) > disturbed => Verdict::Failed(calibration),
        _ if !doubtful.is_empty() => Verdict::Retest(Retest::DisturbedDirections(doubtful)),
        101.. => Verdict::Passed { grade: Grade::B, calibration },
        _ => Verdict::Passed { grade: Grade::A, calibration },
    }
}

#[test]
fn reports_agree_with_the_firmware() {
    let outcomes: String = (0..20)
        .map(|seed| Bench { random_state: seed, noise: 8.0 * seed as f64, ..Bench::default() })
        .map(|bench| match check_report(bench).1 {
            Verdict::Passed { grade: Grade::A, .. } => 'a',
            Verdict::Passed { grade: Grade::B, .. } => 'b',
            Verdict::Retest(_) => '?',
            Verdict::Failed(_) | Verdict::Refused(_) => 'x',
        })
        .collect();
    // Only a module that's barely within grade B is left in doubt by its scattered spikes.
    assert_eq!(outcomes, "aaaaaaabbbbb?xxxxxxx");
}

#[test]
fn a_million_readings_find_the_exact_offsets() {
    let (c, _) = check_report(Bench { readings_per_tumble: 1_000_000, ..Bench::default() });
    assert_eq!((c.offset_x, c.offset_y, c.offset_z), (700, -450, 260));
}

#[test]
fn the_arithmetic_agrees_at_the_ends_of_every_range() {
    let ends = [i16::MIN, -1, 1, i16::MAX];
    let pick = |choices: usize, i: usize| ends[choices >> (2 * i) & 3];
    let raw: Vec<_> =
        (0..64).map(|n| Reading { x: pick(n, 0), y: pick(n, 1), z: pick(n, 2) }).collect();
    for n in 0..1 << 18 {
        let [offset_x, offset_y, offset_z, gain_xx, gain_yy, gain_zz, gain_xy, gain_xz, gain_yz] =
            std::array::from_fn(|i| pick(n, i));
        let c = Coefficients {
            offset_x,
            offset_y,
            offset_z,
            gain_xx,
            gain_yy,
            gain_zz,
            gain_xy,
            gain_xz,
            gain_yz,
        };
        let mut readings = [raw[n % 61], raw[63 - n % 61]];
        let expected = readings.each_ref().map(|reading| firmware(&c, reading));
        correct(&c, &mut readings).unwrap();
        assert_eq!(readings, expected);
    }
}

#[test]
fn stations_on_several_threads_get_the_same_answer() {
    let alone = check_report(Bench::default());
    let threads: Vec<_> =
        (0..4).map(|_| std::thread::spawn(|| check_report(Bench::default()))).collect();
    for thread in threads {
        assert_eq!(thread.join().unwrap(), alone);
    }
}

#[test]
fn criteria_that_make_no_sense_are_rejected_before_anything_changes() {
    let usual = Criteria::with_defaults(FIELD);
    let raw = Bench::default().tumble();
    for criteria in [
        Criteria { field: 0, ..usual },
        Criteria { min_per_direction: 0, ..usual },
        Criteria { grade_a_error: 201, ..usual },
        Criteria { disturbed_error: 200, ..usual },
    ] {
        let mut readings = raw.clone();
        let error = calibrate(&mut readings, &criteria).unwrap_err();
        assert_eq!(error.kind, stet_compass::stet::ErrorKind::InvalidArgument);
        assert_eq!(readings, raw);
    }
}
