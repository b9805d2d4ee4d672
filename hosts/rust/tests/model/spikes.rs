//! README.md's two ways to tell a fault from spikes.
use super::measures::{
    best, directions, error_of, place_of, squared_length, those, toward, Cell, DISTURBED, GRADE_B,
};
use super::stops::Tumble;
use station::simulated::FIELD;
use std::collections::BTreeSet;
use stet_compass::Reading;

/// A fault is off by about the same amount at five places more than could be spikes, in a direction
/// that has eight readings on the way.
const MIN_FAULT_PLACES: usize = 5;
const MIN_SWEEP: usize = 8;

/// "About the same" is within this share of the middle error, from the noise up to `DISTURBED`.
const MAX_VARIATION: f64 = 0.25;

/// A direction is compared with the three swept ones that have the fewest bad readings. For that,
/// five readings on the way are a sweep.
const QUIET_DIRECTIONS: usize = 3;
const MIN_QUIET_SWEEP: usize = 5;

/// "Far more" than those is over three times as many, and four on top.
const FAR_MORE_TIMES: usize = 3;
const FAR_MORE_EXTRA: usize = 4;

/// Keeps the suspects that agree on a fault, and the rest that the other directions don't explain.
pub fn without_spikes(suspects: &[Reading], tumble: &Tumble) -> Vec<Reading> {
    let (mut kept, mut scattered) = (vec![], vec![]);
    for direction in directions() {
        let here = toward(direction, suspects);
        let fault = steady_fault(&here, direction, tumble);
        scattered.push(those(&here, |reading| !fault.contains(reading)));
        kept.extend(fault);
    }

    let counts = spike_counts(&scattered, tumble);
    for (here, count) in scattered.into_iter().zip(&counts) {
        let elsewhere = counts.iter().sum::<usize>() - count;
        kept.extend(best(here, by_chance(elsewhere)));
    }
    kept
}

/// The first way. Returns the suspects that are off by about the same amount, if they're a fault.
fn steady_fault(suspects: &[Reading], direction: Cell, tumble: &Tumble) -> Vec<Reading> {
    let is_bad = |reading: &Reading| error_of(reading) > tumble.noise_limit;
    let bad = those(suspects, is_bad);
    let mut errors: Vec<_> = bad.iter().map(signed_error).collect();
    errors.sort();
    let Some(middle) = errors.get(errors.len() / 2) else { return vec![] };

    let variation = (middle.abs() as f64 * MAX_VARIATION) as i64;
    let tolerance = variation.min(DISTURBED).max(tumble.noise_limit);
    let is_alike = |r: &Reading| is_bad(r) && (signed_error(r) - middle).abs() <= tolerance;
    let alike = those(&bad, is_alike);
    let could_be_spikes = count_places(&those(&bad, |reading| !is_alike(reading)))
        + count_places(&those(&toward(direction, &tumble.spikes), is_alike));

    let is_swept = alike.len() + toward(direction, &tumble.moving).len() >= MIN_SWEEP;
    if is_swept && count_places(&alike) >= could_be_spikes + MIN_FAULT_PLACES {
        alike
    } else {
        vec![]
    }
}

/// The second way. Counts each direction's spikes, as none if it has far more than the quiet ones.
fn spike_counts(scattered: &[Vec<Reading>], tumble: &Tumble) -> Vec<usize> {
    let counts: Vec<_> =
        scattered.iter().map(|here| those(here, |r| error_of(r) > GRADE_B).len()).collect();
    let mut swept: Vec<_> = directions()
        .zip(&counts)
        .filter(|&(direction, _)| toward(direction, &tumble.moving).len() >= MIN_QUIET_SWEEP)
        .map(|(_, &count)| count)
        .collect();
    swept.sort();
    let Some(quiet) = swept.get(QUIET_DIRECTIONS - 1) else { return counts };

    let most = FAR_MORE_TIMES * quiet + FAR_MORE_EXTRA;
    counts.into_iter().map(|count| if count <= most { count } else { 0 }).collect()
}

/// How many spikes a direction could get, if the others got this many.
fn by_chance(elsewhere: usize) -> usize {
    let twice_a_share = 2 * elsewhere / 26;
    let margin = (2 * elsewhere).isqrt();
    twice_a_share + margin
}

/// It's negative if the reading is too short.
fn signed_error(reading: &Reading) -> i64 {
    let is_short = squared_length(reading) < FIELD.pow(2) as f64;
    error_of(reading) * if is_short { -1 } else { 1 }
}

fn count_places(readings: &[Reading]) -> usize {
    readings.iter().map(place_of).collect::<BTreeSet<_>>().len()
}
