//! What the model measures of a corrected reading, and its ways to pick among readings.
use crate::geometry::axes;
use station::simulated::FIELD;
use stet_compass::Reading;

/// The default limits on an error, in basis points.
pub const GRADE_A: i64 = 100;
pub const GRADE_B: i64 = 200;
pub const DISTURBED: i64 = 600;

/// An axis is part of a direction's name if the largest axis is under this many times as large.
const MAX_AXIS_RATIO: f64 = 2.5;

/// A place is one of this many parts of the largest axis, which is at most 4 degrees.
const PLACES_PER_AXIS: f64 = 15.0;

/// Names a direction, a spot or a place.
pub type Cell = [i64; 3];

pub fn largest_axis(reading: &Reading) -> f64 {
    axes(reading).iter().fold(0.0, |most, a| a.abs().max(most))
}

pub fn squared_length(reading: &Reading) -> f64 {
    axes(reading).iter().map(|a| a * a).sum()
}

pub fn squared_distance(a: &Reading, b: &Reading) -> f64 {
    (0..3).map(|i| (axes(a)[i] - axes(b)[i]).powi(2)).sum()
}

/// In basis points, rounded up.
pub fn error_of(reading: &Reading) -> i64 {
    let length = squared_length(reading).sqrt();
    ((length - FIELD as f64).abs() * 10_000.0 / FIELD as f64).ceil() as i64
}

pub fn direction_of(reading: &Reading) -> Cell {
    let largest = largest_axis(reading);
    axes(reading).map(|a| if a.abs() * MAX_AXIS_RATIO > largest { a.signum() as i64 } else { 0 })
}

pub fn place_of(reading: &Reading) -> Cell {
    let largest = largest_axis(reading);
    axes(reading).map(|a| (a * PLACES_PER_AXIS / largest + 0.5).floor() as i64)
}

/// The 26 directions in the library's order, and the one of a reading of zero.
pub fn directions() -> impl Iterator<Item = Cell> {
    (-1..=1).flat_map(|x| (-1..=1).flat_map(move |y| (-1..=1).map(move |z| [x, y, z])))
}

pub fn those(all: &[Reading], is_wanted: impl Fn(&Reading) -> bool) -> Vec<Reading> {
    all.iter().copied().filter(is_wanted).collect()
}

pub fn toward(direction: Cell, all: &[Reading]) -> Vec<Reading> {
    those(all, |reading| direction_of(reading) == direction)
}

/// The readings from the best to the worst, except for the `spare` worst.
pub fn best(mut readings: Vec<Reading>, spare: usize) -> Vec<Reading> {
    readings.sort_by_cached_key(error_of);
    readings.truncate(readings.len().saturating_sub(spare));
    readings
}

pub fn median(all: &[Reading]) -> Reading {
    *best(all.to_vec(), all.len() / 2).last().unwrap()
}

/// The middle reading of each of `count` equal shares, from the best to the worst.
pub fn fair_sample(mut all: Vec<Reading>, count: usize) -> Vec<Reading> {
    all.sort_by_cached_key(error_of);
    let count = count.min(all.len());
    (0..count).map(|i| all[(2 * i + 1) * all.len() / (2 * count)]).collect()
}
