//! A slow model of the report, in floating point. It calls nothing in the library.
use crate::geometry::{axes, degrees_between};
use station::simulated::FIELD;
use std::collections::{BTreeMap, BTreeSet};
use stet_compass::{Calibration, Coefficients, Direction, Grade, Reading, Report, Retest, Verdict};

/// The correction as firmware would write it.
pub fn firmware(c: &Coefficients, raw: &Reading) -> Reading {
    let centered = [(raw.x, c.offset_x), (raw.y, c.offset_y), (raw.z, c.offset_z)]
        .map(|(count, offset)| i64::from(count) - i64::from(offset));
    let row = |gains: [i16; 3]| {
        let sum: i64 = (0..3).map(|i| i64::from(gains[i]) * centered[i]).sum();
        ((sum + (1 << 13)) >> 14).clamp(-32768, 32767) as i16
    };
    Reading {
        x: row([c.gain_xx, c.gain_xy, c.gain_xz]),
        y: row([c.gain_xy, c.gain_yy, c.gain_yz]),
        z: row([c.gain_xz, c.gain_yz, c.gain_zz]),
    }
}

/// The report on a complete tumble, given the firmware's output for each reading.
pub fn expected_report(coefficients: Coefficients, output: &[Reading]) -> Report {
    let disturbed: Vec<_> = (0..output.len()).filter(|&i| error_of(&output[i]) > 600).collect();
    let [on_the_way, stops_once, by_area] = without_stops(output);
    let views = [output, &without_pauses(output), &on_the_way, &stops_once, &by_area]
        .map(errors_by_direction);
    assert_eq!(views[0].len(), 26);
    Report { verdict: expected_verdict(coefficients, &views, disturbed.len()), disturbed }
}

fn largest_axis(reading: &Reading) -> f64 {
    axes(reading).iter().fold(0.0, |most, a| a.abs().max(most))
}

fn error_of(reading: &Reading) -> i64 {
    let length = axes(reading).iter().map(|a| a * a).sum::<f64>().sqrt();
    ((length - FIELD as f64).abs() * 10_000.0 / FIELD as f64).ceil() as i64
}

pub fn direction_of(reading: &Reading) -> [i64; 3] {
    let largest = largest_axis(reading);
    axes(reading).map(|a| if a.abs() * 2.5 > largest { a.signum() as i64 } else { 0 })
}

type Errors = BTreeMap<[i64; 3], Vec<i64>>;

fn errors_by_direction(output: &[Reading]) -> Errors {
    let mut errors = Errors::new();
    for reading in output {
        errors.entry(direction_of(reading)).or_default().push(error_of(reading));
    }
    errors
}

/// Each spot keeps as many readings as the twentieth busiest has, or three.
fn without_pauses(output: &[Reading]) -> Vec<Reading> {
    let mut spots = BTreeMap::<[i64; 3], Vec<Reading>>::new();
    for reading in output {
        let steps = |a: f64| (a.abs() * 3.75 / largest_axis(reading) - 0.5).ceil() * a.signum();
        spots.entry(axes(reading).map(|a| steps(a) as i64)).or_default().push(*reading);
    }
    let mut busiest: Vec<_> = spots.into_values().collect();
    busiest.sort_by_key(|spot| std::cmp::Reverse(spot.len()));
    let limit = busiest[19].len().max(3);
    let cut = |spot: &Vec<Reading>| -> Vec<_> {
        let first = &spot[..limit.min(spot.len())];
        let disturbed: Vec<_> = first.iter().copied().filter(|r| error_of(r) > 600).collect();
        let others = spot.iter().copied().filter(|r| error_of(r) <= 600).collect();
        [quantiles(others, limit - disturbed.len()), disturbed].concat()
    };
    busiest.iter().flat_map(cut).collect()
}

/// The middle reading of each of `count` equal shares, from the best to the worst.
fn quantiles(mut all: Vec<Reading>, count: usize) -> Vec<Reading> {
    all.sort_by_cached_key(error_of);
    let count = count.min(all.len());
    (0..count).map(|i| all[(2 * i + 1) * all.len() / (2 * count)]).collect()
}

/// Returns what was read on the way between stops, then that with each place of a stop once, and
/// then that by area.
fn without_stops(output: &[Reading]) -> [Vec<Reading>; 3] {
    let is_near = |a: &Reading, b: &Reading| {
        let (a, b) = (axes(a), axes(b));
        (0..3).map(|i| 256.0 * (a[i] - b[i]).powi(2) - a[i] * a[i]).sum::<f64>() <= 0.0
    };
    let (mut places, mut ways) = (BTreeMap::<[i64; 3], Vec<Reading>>::new(), vec![vec![]]);
    let (mut rest, mut spikes) = (output, vec![]);
    while let Some(first) = rest.first() {
        let mut length = 1;
        while let Some(i) = rest[length..].iter().take(5).position(|r| is_near(first, r)) {
            length += i + 1;
        }
        if length == 1 {
            ways.last_mut().unwrap().push(output.len() - rest.len());
        } else {
            places.entry(place_of(first)).or_default().extend(&rest[..length]);
            spikes.extend(rest[..length].iter().filter(|r| !is_near(first, r)));
            ways.push(vec![]);
        }
        rest = &rest[length..];
    }

    let medians: Vec<_> = places.values().map(|all| median(all)).collect();
    let (mut strays, mut moving) = (vec![], vec![]);
    for way in &ways {
        for &at in way {
            let is_off = error_of(&output[at]) > 100;
            match is_off {
                true if is_plain_spike(output, way, at) => spikes.push(output[at]),
                true if way.len() <= 4 => strays.push(output[at]),
                _ => moving.push(output[at]),
            }
        }
    }

    let noise = (error_of(&median(output)) * 7 / 2).max(200);
    let sieve = |suspects: &[Reading]| without_spikes(suspects, &moving, &spikes, noise);
    let by_area = by_area(&[&medians[..], &moving, &strays].concat(), noise, sieve);
    let strays = sieve(&strays);
    let [mut on_the_way, mut stops_once] = [vec![], vec![]];
    for direction in errors_by_direction(output).into_keys() {
        let here = |all: &[Reading]| toward(direction, all);
        let way = [here(&moving), here(&strays)].concat();
        if way.len() * 4 >= here(&medians).len() {
            on_the_way.extend(best(way.clone(), 2));
        }
        stops_once.extend([best(way, 2), best(here(&medians), 1)].concat());
    }
    [on_the_way, stops_once, by_area]
}

/// Where readings that are off are the nearest to a third of a direction, returns those, with as
/// many good ones as the rest of it would have at that density.
fn by_area(
    seen: &[Reading],
    noise: i64,
    sieve: impl Fn(&[Reading]) -> Vec<Reading>,
) -> Vec<Reading> {
    let grid = (0..23 * 23 * 23).map(|i| [i / 529, i / 23 % 23, i % 23].map(|a: i16| a - 11));
    let shell = grid.filter(|point| point.iter().map(|a| a * a).sum::<i16>().isqrt() == 11);
    let probes: Vec<_> = shell.map(|[x, y, z]| Reading { x, y, z }).collect();
    let mut places = BTreeMap::<_, Vec<Reading>>::new();
    seen.iter().for_each(|r| places.entry((direction_of(r), place_of(r))).or_default().push(*r));
    let medians: Vec<_> = places.values().map(|all| median(all)).collect();

    let nearest_if_off = |probe: &Reading| {
        let angle = |r: &Reading| degrees_between(r, probe);
        let here = toward(direction_of(probe), &medians);
        let nearest = here.into_iter().min_by(|a, b| angle(a).total_cmp(&angle(b)))?;
        (error_of(&nearest) > noise).then_some(nearest)
    };
    let owners: Vec<_> = probes.iter().filter_map(nearest_if_off).collect();
    let off: Vec<_> = medians.iter().copied().filter(|r| owners.contains(r)).collect();
    let faulty = sieve(&off);

    let mut view = vec![];
    for direction in errors_by_direction(&faulty).into_keys() {
        let here = |all: &[Reading]| toward(direction, all);
        let (area, off_area) = (here(&probes).len(), here(&owners).len());
        let good_seen = here(seen).iter().filter(|r| error_of(r) <= noise).count();
        if here(&faulty).len() >= 3 && 3 * off_area >= area && 3 * good_seen >= here(seen).len() {
            let good = here(&medians).into_iter().filter(|r| error_of(r) <= noise).collect();
            view.extend(quantiles(good, here(&off).len() * (area - off_area) / off_area));
            view.extend(here(&off));
        }
    }
    view
}

fn place_of(reading: &Reading) -> [i64; 3] {
    axes(reading).map(|a| (a * 15.0 / largest_axis(reading) + 0.5).floor() as i64)
}

fn toward(direction: [i64; 3], all: &[Reading]) -> Vec<Reading> {
    all.iter().copied().filter(|r| direction_of(r) == direction).collect()
}

fn best(mut readings: Vec<Reading>, spare: usize) -> Vec<Reading> {
    readings.sort_by_cached_key(error_of);
    readings.truncate(readings.len().saturating_sub(spare));
    readings
}

fn median(all: &[Reading]) -> Reading {
    *best(all.to_vec(), all.len() / 2).last().unwrap()
}

/// Keeps the suspects that agree on a fault, and the rest that the other directions don't explain.
fn without_spikes(
    suspects: &[Reading],
    moving: &[Reading],
    known: &[Reading],
    noise: i64,
) -> Vec<Reading> {
    let is_short = |r: &Reading| axes(r).iter().map(|a| a * a).sum::<f64>() < FIELD.pow(2) as f64;
    let signed = |r: &Reading| if is_short(r) { -error_of(r) } else { error_of(r) };
    let places = |all: &[Reading], is_counted: &dyn Fn(&Reading) -> bool| {
        let counted = all.iter().filter(|r| error_of(r) > noise && is_counted(r));
        counted.map(place_of).collect::<BTreeSet<_>>().len()
    };
    let count = |here: &Vec<Reading>| here.iter().filter(|r| error_of(r) > 200).count();
    let (mut kept, mut scattered, mut swept) = (vec![], vec![], vec![]);
    for direction in (0..27).map(|i| [i / 9 - 1, i / 3 % 3 - 1, i % 3 - 1]) {
        let mut here = toward(direction, suspects);
        let mut off: Vec<_> = here.iter().map(signed).filter(|e| e.abs() > noise).collect();
        off.sort();
        if let Some(middle) = off.get(off.len() / 2) {
            let tolerance = (middle.abs() / 4).min(600).max(noise);
            let is_like =
                |r: &Reading| error_of(r) > noise && (signed(r) - middle).abs() <= tolerance;
            let against =
                places(&here, &|r| !is_like(r)) + places(&toward(direction, known), &is_like);
            let way = here.iter().filter(|r| is_like(r)).count() + toward(direction, moving).len();
            if way >= 8 && places(&here, &is_like) >= against + 5 {
                kept.extend(here.extract_if(.., |r| is_like(r)));
            }
        }
        if toward(direction, moving).len() >= 5 {
            swept.push(count(&here));
        }
        scattered.push(here);
    }

    swept.sort();
    let most = swept.get(2).map_or(usize::MAX, |quiet| 3 * quiet + 4);
    let shown = |here: &Vec<Reading>| if count(here) <= most { count(here) } else { 0 };
    for here in &scattered {
        let elsewhere = scattered.iter().map(shown).sum::<usize>() - shown(here);
        kept.extend(best(here.clone(), elsewhere / 13 + (2 * elsewhere).isqrt()));
    }
    kept
}

/// Whether the readings around one that's off show that it's a spike. `way` has the positions of
/// all the readings between the same two stops.
fn is_plain_spike(output: &[Reading], way: &[usize], at: usize) -> bool {
    if way.len() <= 4 {
        let stops = [way[0].wrapping_sub(1), way[way.len() - 1] + 1].map(|at| output.get(at));
        let is_slow = |(a, b)| degrees_between(a, b) <= 3.6 * (way.len() + 1) as f64;
        let is_at = |r: &&Reading| error_of(r) <= 200 && degrees_between(r, &output[at]) <= 3.6;
        return stops[0].zip(stops[1]).is_some_and(is_slow) || stops.iter().flatten().any(is_at);
    }
    let around = [-2, -1, 1].map(|step| output.get(at.wrapping_add_signed(step)));
    let [Some(earlier), Some(a), Some(b)] = around else { return false };
    let apart = |a, b| (0..3).map(|i| (axes(a)[i] - axes(b)[i]).powi(2)).sum::<f64>();
    let [x, y, z] = [0, 1, 2].map(|i| ((axes(a)[i] + axes(b)[i]) / 2.0) as i16);
    degrees_between(a, b) <= 23.0
        && apart(earlier, a) <= apart(a, b)
        && degrees_between(&output[at], &Reading { x, y, z }) > 3.6
}

/// README.md's verdict on a module whose readings have these errors in each view.
fn expected_verdict(coefficients: Coefficients, views: &[Errors; 5], disturbed: usize) -> Verdict {
    let mean = |e: &[i64]| (e.iter().sum::<i64>() as f64 / e.len() as f64).ceil() as i64;
    let mut means = Vec::new();
    let mut doubtful = BTreeSet::new();
    let mut failing = [0; 5];
    for (view, errors) in views.iter().enumerate() {
        for (&[x, y, z], all) in errors {
            let kept: Vec<_> = all.iter().copied().filter(|&error| error <= 600).collect();
            let capped: Vec<_> = all.iter().map(|&error| error.min(600)).collect();
            means.push((Direction { x, y, z }, mean(&kept)));
            failing[view] += if mean(&kept) > 200 { kept.len() } else { 0 };
            if kept.len() * 4 < all.len() * 3 || mean(&capped) > 200 {
                doubtful.insert([x, y, z]);
            }
        }
    }
    let doubtful: Vec<_> = doubtful.into_iter().map(|[x, y, z]| Direction { x, y, z }).collect();
    let (worst_direction, worst_error) = means.into_iter().min_by_key(|pair| -pair.1).unwrap();
    let calibration = Calibration { coefficients, worst_direction, worst_error };
    match worst_error {
        _ if failing.iter().any(|&count| count > disturbed) => Verdict::Failed(calibration),
        _ if !doubtful.is_empty() => Verdict::Retest(Retest::DisturbedDirections(doubtful)),
        101.. => Verdict::Passed { grade: Grade::B, calibration },
        _ => Verdict::Passed { grade: Grade::A, calibration },
    }
}
