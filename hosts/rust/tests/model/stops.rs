//! Tells the stops from the way between them, for views 3 and 4.
use super::measures::{
    best, directions, error_of, median, place_of, squared_distance, squared_length, those, toward,
    Cell, GRADE_A, GRADE_B,
};
use super::spikes::without_spikes;
use crate::geometry::{axes, degrees_between};
use std::{collections::BTreeMap, ops::Range};
use stet_compass::Reading;

/// A stop stays within a sixteenth of its first reading's length, which is about 3.6 degrees.
const STOP_RADIUS: f64 = 1.0 / 16.0;
const STOP_DEGREES: f64 = 3.6;

/// It goes on through this many other readings in a row.
const MAX_SPIKES: usize = 4;

/// A steady turn is followed up to this many degrees a reading.
const MAX_PACE: f64 = 11.5;

/// Noise reaches this many times the median error.
const NOISE_PER_MEDIAN: f64 = 3.5;

/// View 3 leaves out a direction that has more places than this for each reading on the way.
const MAX_PLACES_PER_READING: usize = 4;

/// A direction is let off its two worst readings on the way, and its worst place.
const SPARE_READINGS: usize = 2;
const SPARE_PLACES: usize = 1;

#[derive(Default)]
pub struct Tumble {
    /// The median reading of each place where the fixture stopped.
    pub stopped: Vec<Reading>,
    /// The readings that were surely taken on the way.
    pub moving: Vec<Reading>,
    /// Those that miss grade A, on a way that's so short that they could be spikes.
    pub suspects: Vec<Reading>,
    /// Those that are surely spikes.
    pub spikes: Vec<Reading>,
    /// A larger error than this misses grade B, and isn't noise.
    pub noise_limit: i64,
}

/// Returns what was read on the way between stops, and then that with each place of a stop once.
pub fn without_stops(tumble: &Tumble) -> [Vec<Reading>; 2] {
    let unexplained = without_spikes(&tumble.suspects, tumble);
    let [mut on_the_way, mut stops_once] = [vec![], vec![]];
    for direction in directions() {
        let way = [toward(direction, &tumble.moving), toward(direction, &unexplained)].concat();
        let places = toward(direction, &tumble.stopped);
        if places.len() <= MAX_PLACES_PER_READING * way.len() {
            on_the_way.extend(best(way.clone(), SPARE_READINGS));
        }
        stops_once.extend(best(way, SPARE_READINGS));
        stops_once.extend(best(places, SPARE_PLACES));
    }
    [on_the_way, stops_once]
}

pub fn sort_out(output: &[Reading]) -> Tumble {
    let noise = (error_of(&median(output)) as f64 * NOISE_PER_MEDIAN) as i64;
    let mut tumble = Tumble { noise_limit: noise.max(GRADE_B), ..Tumble::default() };
    let stops = find_stops(output);

    let mut places = BTreeMap::<Cell, Vec<Reading>>::new();
    for stop in stops.iter().map(|stop| &output[stop.clone()]) {
        places.entry(place_of(&stop[0])).or_default().extend(stop);
        tumble.spikes.extend(those(stop, |reading| !is_near(&stop[0], reading)));
    }
    tumble.stopped = places.values().map(|all| median(all)).collect();

    for way in ways_between(&stops, output.len()) {
        for at in way.clone() {
            let list = match (error_of(&output[at]) > GRADE_A, way.len() <= MAX_SPIKES) {
                (true, true) if is_slow_turn(output, &way) => &mut tumble.spikes,
                (true, true) if is_at_good_stop(output, &way, at) => &mut tumble.spikes,
                (true, true) => &mut tumble.suspects,
                (true, false) if jumps_off_the_track(output, at) => &mut tumble.spikes,
                (true, false) | (false, _) => &mut tumble.moving,
            };
            list.push(output[at]);
        }
    }
    tumble
}

/// A stop is two or more readings that stay near the first, apart from a few spikes in a row.
fn find_stops(output: &[Reading]) -> Vec<Range<usize>> {
    let (mut stops, mut start) = (vec![], 0);
    while start < output.len() {
        let is_back = |reading| is_near(&output[start], reading);
        let mut end = start + 1;
        while let Some(spikes) = output[end..].iter().take(MAX_SPIKES + 1).position(is_back) {
            end += spikes + 1;
        }
        if end - start >= 2 {
            stops.push(start..end);
        }
        start = end;
    }
    stops
}

fn is_near(first: &Reading, other: &Reading) -> bool {
    squared_distance(first, other) <= STOP_RADIUS.powi(2) * squared_length(first)
}

/// The stretches before, between and after the stops, in a tumble of `count` readings.
fn ways_between(stops: &[Range<usize>], count: usize) -> Vec<Range<usize>> {
    let starts = [0].into_iter().chain(stops.iter().map(|stop| stop.end));
    let ends = stops.iter().map(|stop| stop.start).chain([count]);
    starts.zip(ends).map(|(start, end)| start..end).collect()
}

/// The readings of the stops just before and just after a way, where it has those.
fn beside<'a>(output: &'a [Reading], way: &Range<usize>) -> [Option<&'a Reading>; 2] {
    [way.start.checked_sub(1).map(|at| &output[at]), output.get(way.end)]
}

/// A slow turn is taken for a row of stops, and goes on through the spikes between two of those.
fn is_slow_turn(output: &[Reading], way: &Range<usize>) -> bool {
    let [Some(before), Some(after)] = beside(output, way) else { return false };
    degrees_between(before, after) <= STOP_DEGREES * (way.len() + 1) as f64
}

/// Whether a reading points the same way as a good stop beside it.
fn is_at_good_stop(output: &[Reading], way: &Range<usize>, at: usize) -> bool {
    beside(output, way)
        .into_iter()
        .flatten()
        .any(|stop| error_of(stop) <= GRADE_B && degrees_between(stop, &output[at]) <= STOP_DEGREES)
}

/// Whether the fixture was turning steadily, and a reading isn't halfway between its neighbors.
fn jumps_off_the_track(output: &[Reading], at: usize) -> bool {
    let around = [-2, -1, 1].map(|offset| output.get(at.wrapping_add_signed(offset)));
    let [Some(earlier), Some(before), Some(after)] = around else { return false };
    let is_steady = degrees_between(before, after) <= 2.0 * MAX_PACE
        && squared_distance(earlier, before) <= squared_distance(before, after);
    let [x, y, z] = [0, 1, 2].map(|i| ((axes(before)[i] + axes(after)[i]) / 2.0) as i16);
    is_steady && degrees_between(&output[at], &Reading { x, y, z }) > STOP_DEGREES
}
