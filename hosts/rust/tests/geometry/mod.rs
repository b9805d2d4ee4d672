//! Vectors in floating point, for the tests that work a report out again.
use stet_compass::Reading;

pub fn axes(reading: &Reading) -> [f64; 3] {
    [reading.x, reading.y, reading.z].map(f64::from)
}

/// The sine and the cosine are both used, since either alone is imprecise where it's near 1.
pub fn degrees_between(from: &Reading, to: &Reading) -> f64 {
    let ([a, b, c], [x, y, z]) = (axes(from), axes(to));
    let sine = (b * z - c * y).hypot(c * x - a * z).hypot(a * y - b * x);
    sine.atan2(a * x + b * y + c * z).to_degrees()
}
