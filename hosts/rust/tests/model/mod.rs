//! A slow model of the report, in floating point, with README.md's default limits. It calls nothing
//! in the library, and has its own copy of every number.
mod areas;
mod measures;
mod pauses;
mod spikes;
mod stops;

pub use measures::direction_of;

use measures::{error_of, Cell, DISTURBED, GRADE_A, GRADE_B};
use std::collections::{BTreeMap, BTreeSet};
use stet_compass::{Calibration, Coefficients, Direction, Grade, Reading, Report, Retest, Verdict};

/// A direction is doubtful if over this share of its readings are disturbed.
const MAX_DISTURBED_SHARE: f64 = 0.25;

/// The correction as firmware would write it.
pub fn firmware(c: &Coefficients, raw: &Reading) -> Reading {
    let centered = [(raw.x, c.offset_x), (raw.y, c.offset_y), (raw.z, c.offset_z)]
        .map(|(count, offset)| i64::from(count) - i64::from(offset));
    let row = |gains: [i16; 3]| {
        let sum: i64 = (0..3).map(|i| i64::from(gains[i]) * centered[i]).sum();
        ((sum + (1 << 13)) >> 14).clamp(-32768, 32767) as i16
    };
    Reading {
        x: row([c.gain_xx, c.gain_xy, c.gain_xz]),
        y: row([c.gain_xy, c.gain_yy, c.gain_yz]),
        z: row([c.gain_xz, c.gain_yz, c.gain_zz]),
    }
}

/// The report on a complete tumble, given the firmware's output for each reading.
pub fn expected_report(coefficients: Coefficients, output: &[Reading]) -> Report {
    assert_eq!(errors_by_direction(output).len(), 26);
    let disturbed: Vec<_> =
        (0..output.len()).filter(|&at| error_of(&output[at]) > DISTURBED).collect();
    Report { verdict: expected_verdict(coefficients, &views(output), disturbed.len()), disturbed }
}

/// README.md's five views, in its order.
fn views(output: &[Reading]) -> [Vec<Reading>; 5] {
    let tumble = stops::sort_out(output);
    let [on_the_way, stops_once] = stops::without_stops(&tumble);
    [
        output.to_vec(),
        pauses::without_pauses(output),
        on_the_way,
        stops_once,
        areas::by_area(&tumble),
    ]
}

fn errors_by_direction(view: &[Reading]) -> BTreeMap<Cell, Vec<i64>> {
    let mut errors = BTreeMap::<Cell, Vec<i64>>::new();
    for reading in view {
        errors.entry(direction_of(reading)).or_default().push(error_of(reading));
    }
    errors
}

/// The last three rows of README.md's table of verdicts.
fn expected_verdict(
    coefficients: Coefficients,
    views: &[Vec<Reading>],
    disturbed: usize,
) -> Verdict {
    let mean = |e: &[i64]| (e.iter().sum::<i64>() as f64 / e.len() as f64).ceil() as i64;
    let (mut means, mut doubtful, mut is_failure) = (Vec::new(), BTreeSet::new(), false);
    for view in views {
        let mut failing = 0;
        for (direction @ [x, y, z], all) in errors_by_direction(view) {
            let kept: Vec<_> = all.iter().copied().filter(|&error| error <= DISTURBED).collect();
            let capped: Vec<_> = all.iter().map(|&error| error.min(DISTURBED)).collect();
            let disturbed_share = (all.len() - kept.len()) as f64 / all.len() as f64;
            means.push((Direction { x, y, z }, mean(&kept)));
            if mean(&kept) > GRADE_B {
                failing += kept.len();
            }
            if disturbed_share > MAX_DISTURBED_SHARE || mean(&capped) > GRADE_B {
                doubtful.insert(direction);
            }
        }
        is_failure |= failing > disturbed;
    }

    let doubtful: Vec<_> = doubtful.into_iter().map(|[x, y, z]| Direction { x, y, z }).collect();
    let (worst_direction, worst_error) = means.into_iter().min_by_key(|pair| -pair.1).unwrap();
    let calibration = Calibration { coefficients, worst_direction, worst_error };
    if is_failure {
        Verdict::Failed(calibration)
    } else if !doubtful.is_empty() {
        Verdict::Retest(Retest::DisturbedDirections(doubtful))
    } else if worst_error > GRADE_A {
        Verdict::Passed { grade: Grade::B, calibration }
    } else {
        Verdict::Passed { grade: Grade::A, calibration }
    }
}
