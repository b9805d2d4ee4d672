//! A module in a fixture, simulated, for the demo and the tests.
use crate::{Fixture, PosedFixture};
use std::f64::consts::TAU;
use stet_compass::{Coefficients, Reading, Reference};

/// The field at the station, in a nominal module's counts.
pub const FIELD: i64 = 3000;

pub struct Bench {
    /// What nearby metal adds to each reading, and what it multiplies the field by.
    pub offset: [f64; 3],
    pub distortion: [[f64; 3]; 3],
    /// The most noise on each axis, in counts.
    pub noise: f64,
    pub readings_per_tumble: usize,
    /// A relay disturbs one reading in this many.
    pub disturbed_one_in: usize,
    /// For this many tumbles, the fixture jams before the field gets near the module's -z.
    pub jams: usize,
    pub programmed: Option<Coefficients>,
    pub random_state: u64,
}

impl Default for Bench {
    fn default() -> Self {
        Bench {
            offset: [700.0, -450.0, 260.0],
            distortion: [[1.1, 0.05, -0.03], [0.05, 0.9, 0.04], [-0.03, 0.04, 1.02]],
            noise: 15.0,
            readings_per_tumble: 1000,
            disturbed_one_in: 50,
            jams: 0,
            programmed: None,
            random_state: 1,
        }
    }
}

impl Bench {
    /// A module whose sensor is soldered askew, so that its readings are turned about z.
    pub fn askew(degrees: f64) -> Self {
        let (sin, cos) = degrees.to_radians().sin_cos();
        let usual = Bench::default();
        let distortion =
            usual.distortion.map(|[x, y, z]| [x * cos + y * sin, y * cos - x * sin, z]);
        Bench { distortion, ..usual }
    }

    /// Returns a number from -1 to 1.
    fn random(&mut self) -> f64 {
        self.random_state = self.random_state.wrapping_mul(6364136223846793005).wrapping_add(1);
        (self.random_state >> 11) as f64 / (1u64 << 52) as f64 - 1.0
    }

    fn read(&mut self, direction: [f64; 3], noise: f64) -> Reading {
        let [x, y, z] = [0, 1, 2].map(|axis| {
            let field: f64 = (0..3).map(|i| self.distortion[axis][i] * direction[i]).sum();
            (field * FIELD as f64 + self.offset[axis] + noise * self.random()).round() as i16
        });
        Reading { x, y, z }
    }
}

impl Fixture for Bench {
    /// Spirals from +z to -z.
    fn tumble(&mut self) -> Vec<Reading> {
        let lowest = if self.jams > 0 { -0.7 } else { -1.0 };
        self.jams = self.jams.saturating_sub(1);
        let count = self.readings_per_tumble;
        (1..=count)
            .map(|i| {
                let done = i as f64 / count as f64;
                let z = 1.0 + (lowest - 1.0) * done;
                let (across, angle) = ((1.0 - z * z).sqrt(), 30.0 * TAU * done);
                let noise = if i % self.disturbed_one_in == 0 { 8000.0 } else { self.noise };
                self.read([across * angle.cos(), across * angle.sin(), z], noise)
            })
            .collect()
    }

    fn program(&mut self, coefficients: &Coefficients) {
        self.programmed = Some(*coefficients);
    }
}

impl PosedFixture for Bench {
    /// Takes 40 readings each at +x, -x, +y, -y, +z and -z.
    fn hold_poses(&mut self, readings: &mut Vec<Reading>) -> Vec<Reference> {
        let poses = [[1, 0, 0], [-1, 0, 0], [0, 1, 0], [0, -1, 0], [0, 0, 1], [0, 0, -1]];
        let hold = |pose @ [x, y, z]: [i16; 3]| {
            let (first, count) = (readings.len(), 40);
            readings.extend((0..count).map(|_| self.read(pose.map(f64::from), self.noise)));
            Reference { first, count, direction: Reading { x, y, z } }
        };
        poses.map(hold).into()
    }
}
