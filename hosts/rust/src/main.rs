//! Runs a few simulated modules through the station.
use station::simulated::{Bench, FIELD};
use stet_compass::{AngleLimits, Criteria};

fn main() -> Result<(), Box<dyn std::error::Error>> {
    let weak_z = [[1.0, 0.0, 0.0], [0.0, 1.0, 0.0], [0.0, 0.0, 0.4]];
    let modules = [
        ("good module", Bench::default()),
        ("noisy module", Bench { noise: 80.0, ..Bench::default() }),
        ("very noisy module", Bench { noise: 150.0, ..Bench::default() }),
        ("weak z axis", Bench { distortion: weak_z, ..Bench::default() }),
        ("fixture jams once", Bench { jams: 1, ..Bench::default() }),
    ];
    for (name, mut bench) in modules {
        for line in station::test_module(&mut bench, &Criteria::with_defaults(FIELD))? {
            println!("{name:18} {line}");
        }
    }

    println!("\nWith references:");
    let modules = [
        ("good module", Bench::default()),
        ("soldered askew", Bench::askew(30.0)),
        ("reel backward", Bench::askew(180.0)),
    ];
    let (criteria, limits) = (Criteria::with_defaults(FIELD), AngleLimits::with_defaults());
    for (name, mut bench) in modules {
        for line in station::test_module_with_references(&mut bench, &criteria, &limits)? {
            println!("{name:18} {line}");
        }
    }
    Ok(())
}
