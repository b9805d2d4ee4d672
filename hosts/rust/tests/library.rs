//! Checks the built library against code that shares nothing with it.
mod geometry;
mod model;

use model::{direction_of, expected_report, firmware};
use station::simulated::{Bench, FIELD};
use station::Fixture;
use stet_compass::{calibrate, correct, Coefficients, Criteria, Grade, Reading, Retest, Verdict};

/// Calibrates a module whose tumble is complete, and works the whole report out again from the
/// firmware's output, in floating point.
fn check_report(mut bench: Bench) -> (Coefficients, Verdict) {
    check_report_on(bench.tumble())
}

fn check_report_on(raw: Vec<Reading>) -> (Coefficients, Verdict) {
    let usual = Criteria::with_defaults(FIELD);
    let coefficients = fitted(&raw, usual);
    let output: Vec<_> = raw.iter().map(|r| firmware(&coefficients, r)).collect();

    let mut readings = raw.clone();
    let report = calibrate(&mut readings, &usual).unwrap();
    assert_eq!(report, expected_report(coefficients, &output));
    assert_eq!(readings, if matches!(report.verdict, Verdict::Retest(_)) { raw } else { output });
    (coefficients, report.verdict)
}

/// A retest has no coefficients, so this gets them by asking for a grade that no module can meet.
fn fitted(raw: &[Reading], criteria: Criteria) -> Coefficients {
    let impossible = Criteria { grade_a_error: 0, grade_b_error: 0, ..criteria };
    match calibrate(&mut raw.to_vec(), &impossible).unwrap().verdict {
        Verdict::Failed(calibration) => calibration.coefficients,
        other => panic!("it wasn't graded: {other:?}"),
    }
}

#[test]
fn reports_agree_with_the_firmware() {
    let outcomes: String = (0..20)
        .map(|seed| Bench { random_state: seed, noise: 8.0 * seed as f64, ..Bench::default() })
        .map(|bench| match check_report(bench).1 {
            Verdict::Passed { grade: Grade::A, .. } => 'a',
            Verdict::Passed { grade: Grade::B, .. } => 'b',
            Verdict::Retest(_) => '?',
            Verdict::Failed(_) | Verdict::Refused(_) => 'x',
        })
        .collect();
    // Only a module that's barely within grade B is left in doubt by its scattered spikes.
    assert_eq!(outcomes, "aaaaaaabbbbb?xxxxxxx");
}

/// Returns a tumble with no spikes, the same one 5% too long, and the first one's coefficients.
fn good_and_longer() -> (Vec<Reading>, Vec<Reading>, Coefficients) {
    let quiet = || Bench { disturbed_one_in: usize::MAX, ..Bench::default() };
    let distortion = quiet().distortion.map(|row| row.map(|gain| gain * 1.05));
    let (coefficients, _) = check_report(quiet());
    (quiet().tumble(), Bench { distortion, ..quiet() }.tumble(), coefficients)
}

#[test]
fn stops_hide_no_fault_and_cost_a_good_module_nothing() {
    let (tumble, longer, c) = good_and_longer();
    let is_up = |i: usize| direction_of(&firmware(&c, &tumble[i])) == [0, 0, 1];

    // The fixture stops at every tenth reading. The bad module is off between those, toward +z.
    let with_stops = |is_bad: bool| -> Vec<_> {
        let stay = |i: usize| match i % 10 {
            0 => vec![tumble[i]; 200],
            _ if is_bad && is_up(i) => vec![longer[i]],
            _ => vec![tumble[i]],
        };
        (0..tumble.len()).flat_map(stay).collect()
    };
    assert!(matches!(
        check_report_on(with_stops(false)).1,
        Verdict::Passed { grade: Grade::A, .. }
    ));
    assert!(matches!(check_report_on(with_stops(true)).1, Verdict::Failed(_)));
}

#[test]
fn a_long_jam_hides_no_fault_in_the_part_that_it_missed() {
    let (tumble, longer, c) = good_and_longer();
    let is_bad = |i: usize| i > 450 && direction_of(&firmware(&c, &tumble[i])) == [1, 0, 0];
    let retest = (0..tumble.len()).map(|i| if is_bad(i) { longer[i] } else { tumble[i] });

    let readings = tumble[..450].repeat(8).into_iter().chain(retest).collect();
    assert!(matches!(check_report_on(readings).1, Verdict::Failed(_)));
}

#[test]
fn a_ring_is_told_to_repeat_the_whole_tumble() {
    let on_ring = |i: i32| {
        let (sin, cos) = (f64::from(i) * std::f64::consts::TAU / 300.0).sin_cos();
        Reading { x: (2598.0 * cos).round() as i16, y: (2598.0 * sin).round() as i16, z: -900 }
    };
    let raw: Vec<_> = (0..300).map(on_ring).collect();
    let mut readings = raw.clone();
    let verdict = calibrate(&mut readings, &Criteria::with_defaults(FIELD)).unwrap().verdict;
    assert!(matches!(verdict, Verdict::Retest(Retest::MissingDirections(all)) if all.len() == 26));
    assert_eq!(readings, raw);
}

#[test]
fn a_million_readings_find_the_exact_offsets() {
    let (c, _) = check_report(Bench { readings_per_tumble: 1_000_000, ..Bench::default() });
    assert_eq!((c.offset_x, c.offset_y, c.offset_z), (700, -450, 260));
}

#[test]
fn the_arithmetic_agrees_at_the_ends_of_every_range() {
    let ends = [i16::MIN, -1, 1, i16::MAX];
    let pick = |choices: usize, i: usize| ends[choices >> (2 * i) & 3];
    let raw: Vec<_> =
        (0..64).map(|n| Reading { x: pick(n, 0), y: pick(n, 1), z: pick(n, 2) }).collect();
    for n in 0..1 << 18 {
        let [offset_x, offset_y, offset_z, gain_xx, gain_yy, gain_zz, gain_xy, gain_xz, gain_yz] =
            std::array::from_fn(|i| pick(n, i));
        let c = Coefficients {
            offset_x,
            offset_y,
            offset_z,
            gain_xx,
            gain_yy,
            gain_zz,
            gain_xy,
            gain_xz,
            gain_yz,
        };
        let mut readings = [raw[n % 61], raw[63 - n % 61]];
        let expected = readings.each_ref().map(|reading| firmware(&c, reading));
        correct(&c, &mut readings).unwrap();
        assert_eq!(readings, expected);
    }
}

#[test]
fn stations_on_several_threads_get_the_same_answer() {
    let alone = check_report(Bench::default());
    let threads: Vec<_> =
        (0..4).map(|_| std::thread::spawn(|| check_report(Bench::default()))).collect();
    for thread in threads {
        assert_eq!(thread.join().unwrap(), alone);
    }
}

#[test]
fn criteria_that_make_no_sense_are_rejected_before_anything_changes() {
    let usual = Criteria::with_defaults(FIELD);
    let raw = Bench::default().tumble();
    for criteria in [
        Criteria { field: 0, ..usual },
        Criteria { min_per_direction: 0, ..usual },
        Criteria { grade_a_error: 201, ..usual },
        Criteria { disturbed_error: 200, ..usual },
    ] {
        let mut readings = raw.clone();
        let error = calibrate(&mut readings, &criteria).unwrap_err();
        assert_eq!(error.kind, stet_compass::stet::ErrorKind::InvalidArgument);
        assert_eq!(readings, raw);
    }
}
