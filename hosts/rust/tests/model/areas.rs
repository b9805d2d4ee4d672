//! View 5, which weighs each direction by area.
use super::measures::{
    direction_of, directions, error_of, fair_sample, median, place_of, those, toward,
};
use super::{spikes::without_spikes, stops::Tumble};
use crate::geometry::degrees_between;
use std::collections::BTreeMap;
use stet_compass::Reading;

/// Area is measured at the points of a grid that are this far from its center, rounded down.
const SHELL_RADIUS: i16 = 11;

/// A direction is in the view if it has this many bad places that spikes don't explain, if a third
/// of its area is bad, and if a third of its readings are good.
const MIN_BAD_PLACES: usize = 3;
const MIN_SHARE: f64 = 1.0 / 3.0;

/// Returns the bad places of each such direction, with as many good ones as the rest of it would
/// have at that density.
pub fn by_area(tumble: &Tumble) -> Vec<Reading> {
    let is_good = |reading: &Reading| error_of(reading) <= tumble.noise_limit;
    let seen = [&tumble.stopped[..], &tumble.moving, &tumble.suspects].concat();
    let (points, medians) = (shell(), median_of_each_place(&seen));

    // This has a bad place once for each point that goes by it.
    let nearest: Vec<_> = points.iter().filter_map(|point| nearest_to(point, &medians)).collect();
    let bad_area = those(&nearest, |reading| !is_good(reading));
    let bad = those(&medians, |reading| bad_area.contains(reading));
    let unexplained = without_spikes(&bad, tumble);

    let mut view = vec![];
    for direction in directions() {
        let count = |all: &[Reading]| toward(direction, all).len();
        let share = |part: &[Reading], all: &[Reading]| count(part) as f64 / count(all) as f64;
        if count(&unexplained) >= MIN_BAD_PLACES
            && share(&bad_area, &points) >= MIN_SHARE
            && share(&those(&seen, is_good), &seen) >= MIN_SHARE
        {
            let good = those(&toward(direction, &medians), is_good);
            let good_area = count(&points) - count(&bad_area);
            view.extend(fair_sample(good, count(&bad) * good_area / count(&bad_area)));
            view.extend(toward(direction, &bad));
        }
    }
    view
}

fn shell() -> Vec<Reading> {
    let across = || -SHELL_RADIUS..=SHELL_RADIUS;
    across()
        .flat_map(|x| across().flat_map(move |y| across().map(move |z| Reading { x, y, z })))
        .filter(|Reading { x, y, z }| (x * x + y * y + z * z).isqrt() == SHELL_RADIUS)
        .collect()
}

/// A place that lies in two directions has a median in each.
fn median_of_each_place(seen: &[Reading]) -> Vec<Reading> {
    let mut places = BTreeMap::<_, Vec<Reading>>::new();
    for reading in seen {
        places.entry((direction_of(reading), place_of(reading))).or_default().push(*reading);
    }
    places.values().map(|all| median(all)).collect()
}

/// Only a reading in the point's own direction can be its nearest.
fn nearest_to(point: &Reading, readings: &[Reading]) -> Option<Reading> {
    let angle = |reading: &Reading| degrees_between(reading, point);
    toward(direction_of(point), readings).into_iter().min_by(|a, b| angle(a).total_cmp(&angle(b)))
}
