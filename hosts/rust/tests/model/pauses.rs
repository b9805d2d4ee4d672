//! View 2, which has the pauses cut out.
use super::measures::{error_of, fair_sample, largest_axis, those, Cell, DISTURBED};
use crate::geometry::axes;
use std::{cmp::Reverse, collections::BTreeMap};
use stet_compass::Reading;

/// A spot is one of this many parts of the largest axis, which makes 386 spots.
const SPOTS_PER_AXIS: f64 = 3.75;

/// Each spot keeps as many readings as the twentieth busiest has, or three if that's more.
const USUAL_RANK: usize = 20;
const MIN_LIMIT: usize = 3;

pub fn without_pauses(output: &[Reading]) -> Vec<Reading> {
    let mut spots = BTreeMap::<Cell, Vec<Reading>>::new();
    for reading in output {
        spots.entry(spot_of(reading)).or_default().push(*reading);
    }
    let mut busiest: Vec<_> = spots.into_values().collect();
    busiest.sort_by_key(|spot| Reverse(spot.len()));
    let limit = busiest[USUAL_RANK - 1].len().max(MIN_LIMIT);
    busiest.iter().flat_map(|spot| cut_down(spot, limit)).collect()
}

fn spot_of(reading: &Reading) -> Cell {
    let largest = largest_axis(reading);
    axes(reading).map(|a| ((a.abs() * SPOTS_PER_AXIS / largest - 0.5).ceil() * a.signum()) as i64)
}

/// The disturbed ones among a spot's first readings, and a fair sample of all its undisturbed ones.
fn cut_down(spot: &[Reading], limit: usize) -> Vec<Reading> {
    let disturbed = those(&spot[..limit.min(spot.len())], |r| error_of(r) > DISTURBED);
    let others = those(spot, |r| error_of(r) <= DISTURBED);
    [fair_sample(others, limit - disturbed.len()), disturbed].concat()
}
