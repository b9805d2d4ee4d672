use stet_compass::{calibrate, stet::CallError, Criteria, Reading, Verdict};

/// Stands in for your fixture. This module has an offset, and its x axis is 25% too sensitive.
fn tumble() -> Vec<Reading> {
    let read = |i: i32| {
        let z = f64::from(2 * i + 1) / 1000.0 - 1.0;
        let (sin, cos) = (f64::from(i) * 137.5078).to_radians().sin_cos();
        let across = (1.0 - z * z).sqrt();
        let [x, y, z] = [1.25 * across * cos, across * sin, z].map(|a| (3000.0 * a).round() as i16);
        Reading { x: x + 500, y: y - 300, z: z + 200 }
    };
    (0..1000).map(read).collect()
}

fn main() -> Result<(), CallError> {
    let mut readings = tumble();
    // 3000 is the length that a corrected reading should have, in counts.
    match calibrate(&mut readings, &Criteria::with_defaults(3000))?.verdict {
        Verdict::Passed { grade, calibration } => {
            let c = calibration.coefficients;
            println!("grade {grade:?}");
            println!("offsets {} {} {}", c.offset_x, c.offset_y, c.offset_z);
            println!("gains xx {}, yy {}, zz {}", c.gain_xx, c.gain_yy, c.gain_zz);
            println!("gains xy {}, xz {}, yz {}", c.gain_xy, c.gain_xz, c.gain_yz);
        }
        Verdict::Failed(found) => println!("inaccurate toward {}", found.worst_direction),
        Verdict::Refused(overflows) => println!("can't store {overflows:?}"),
        Verdict::Retest(why) => println!("tumble it again: {why:?}"),
    }
    Ok(())
}
