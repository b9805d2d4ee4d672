# compass

This library calibrates compass modules, for a test station that's written in Rust. A module that's
turned in every direction should trace a sphere, but nearby metal shifts and squashes it. The
station passes in the raw readings of such a *tumble*. The library rejects the disturbed ones, finds
the integer coefficients that correct the rest, and grades the module by what those integers do to
its readings. Turning and programming the module stay with the station.

A station needs only the next two sections to start. [References](#check-where-it-points) and
[gain steps](#give-a-gain-step) are optional. After those come
[what's proved and what's only tested](#how-far-to-trust-it), and then the [details](#details).

## Calibrate a module
These commands build the crate, and run the example below on a simulated module.

```sh
stet release compass.stet --lib rust -o dist/rust
cargo run --quiet --manifest-path hosts/rust/Cargo.toml --example one_module
```

```rust
use stet_compass::{calibrate, stet::CallError, Criteria, Reading, Verdict};

/// Stands in for your fixture. This module has an offset, and its x axis is 25% too sensitive.
fn tumble() -> Vec<Reading> {
    let read = |i: i32| {
        let z = f64::from(2 * i + 1) / 1000.0 - 1.0;
        let (sin, cos) = (f64::from(i) * 137.5078).to_radians().sin_cos();
        let across = (1.0 - z * z).sqrt();
        let [x, y, z] = [1.25 * across * cos, across * sin, z].map(|a| (3000.0 * a).round() as i16);
        Reading { x: x + 500, y: y - 300, z: z + 200 }
    };
    (0..1000).map(read).collect()
}

fn main() -> Result<(), CallError> {
    let mut readings = tumble();
    // 3000 is the length that a corrected reading should have, in counts.
    match calibrate(&mut readings, &Criteria::with_defaults(3000))?.verdict {
        Verdict::Passed { grade, calibration } => {
            let c = calibration.coefficients;
            println!("grade {grade:?}");
            println!("offsets {} {} {}", c.offset_x, c.offset_y, c.offset_z);
            println!("gains xx {}, yy {}, zz {}", c.gain_xx, c.gain_yy, c.gain_zz);
            println!("gains xy {}, xz {}, yz {}", c.gain_xy, c.gain_xz, c.gain_yz);
        }
        Verdict::Failed(found) => println!("inaccurate toward {}", found.worst_direction),
        Verdict::Refused(overflows) => println!("can't store {overflows:?}"),
        Verdict::Retest(why) => println!("tumble it again: {why:?}"),
    }
    Ok(())
}
```

It prints the grade, and the nine coefficients to program. A gain of 16,384 means 1.

```text
grade A
offsets 500 -300 200
gains xx 13107, yy 16384, zz 16384
gains xy 0, xz 0, yz 0
```

To use it in your own station, add `stet_compass = { path = "dist/rust" }` to your dependencies. The
same `cargo run` without `--example one_module` runs a small station from hosts/rust, which tests
several good and bad modules, and repeats a tumble when it's told to.

The module has to work out each output axis as `(gains · (raw - offsets) + 8192) >> 14`, summed
without overflow and then saturated to 16 bits. The gains are a symmetric matrix. `correct` applies
that formula to any readings, so that you can check a programmed module against it.

A thousand readings take about 4 ms, and a million about 0.4 s.

## Run a station
- **Turn the module through all 26 directions, and read at least ten times in each, between stops.**
  The *directions* point to a cube's faces, edges and corners, with names such as `-z` and `+x-y`.
- Pass the readings in the order that they were taken.
- After a retest that names some missing directions, add the new readings at the end.
- **After a retest for disturbed readings, or one that names all 26 directions, start a new list,**
  since the old readings would go on counting against the module.
- Limit how often you try. A module with a dead axis, a lot of noise or a large fault in one
  direction gets a retest every time.

The first verdict that applies is the one that you get:

| Verdict | When, by default | The readings |
|-|-|-|
| `Retest(MissingDirections)`, of all 26 | The readings don't determine an ellipsoid (a squashed sphere) | unchanged |
| `Retest(MissingDirections)` | A direction has under 3 undisturbed readings | unchanged |
| `Retest(TooManyDisturbed)` | Over 10% of the readings are disturbed | unchanged |
| `Refused` | A coefficient doesn't fit in 16 bits | unchanged |
| `Failed` | The directions that miss grade B have more undisturbed readings than were disturbed in all | corrected |
| `Retest(DisturbedDirections)` | Some direction is doubtful | unchanged |
| `Passed` | Otherwise: grade A if no direction's mean error is over 1%, or else B | corrected |

A reading's *error* is how far its corrected length is from the field's. It's *disturbed* if that's
over 6%, if an axis is clipped before or after correction, or if it's corrected to zero. The report
lists those readings. They don't count toward the grade, and are corrected along with the rest.

A direction *misses grade B* if its undisturbed readings' mean error is over 2%. It's *doubtful* if
over a quarter of its readings are disturbed, or if it would miss grade B with each of those counted
as 6% off. The module itself may be that far off there. `Criteria` holds all of these limits.

## Check where it points
`calibrate` only looks at length, so a sensor that's askew or has an axis reversed can get grade A.
`calibrate_with_references` catches those. A *reference* is a stretch of the readings during which
the fixture held still, with the field's true direction in the module's axes, at any length. The
station gives at least six, one each way along each axis, as in this fragment.

```rust
let up = Reference { first: 1160, count: 40, direction: Reading { x: 0, y: 0, z: 1 } };
let references = [east, west, north, south, up, down];
let limits = AngleLimits::with_defaults();
match calibrate_with_references(readings, &criteria, &references, &limits)?.verdict {
    PointingVerdict::Passed { calibration, .. } => program(&calibration.coefficients),
    PointingVerdict::PointsWrong { wiring: Some(w), .. } => println!("its x measures {}", w.x),
    PointingVerdict::PointsWrong { pointing, .. } => println!("off by {:?}", pointing.angles),
    PointingVerdict::Retest { unusable, missing } => println!("repeat {unusable:?} {missing:?}"),
    PointingVerdict::NotPassed(verdict) => println!("{verdict:?}"),
}
```

**References are trusted. So a fixture that misses its pose, or a magnet during one, can fail a good
module.** They're numbered from 0, may be in any order, and may share a direction. They never change
the fit, and their readings are still part of the tumble. A turned sensor isn't corrected.

| Verdict | When, by default | The readings |
|-|-|-|
| `NotPassed` | `calibrate` doesn't pass the module. This holds its verdict | as it leaves them |
| `Retest` | A reference is unusable, or one of +x, -x, +y, -y, +z and -z has none | unchanged |
| `PointsWrong` | A reference's angle is over 3 degrees | corrected |
| `Passed` | Otherwise: grade A if `calibrate` gives A and no angle is over 1.5 degrees, or else B | corrected |

A reference's *angle* is the smallest that three quarters of all its readings are within, once
they're corrected. A reference is *unusable* if over a quarter of its readings are disturbed, or if
it has under 3 undisturbed ones. To finish a retest by adding readings, leave the unusable
references out of the list.

## Give a gain step
A low-cost module can only store gains that are multiples of a *step*. Each of the two calls has a
version that takes the step last, and returns the same kind of report.

```rust
let report = calibrate_with_step(readings, &criteria, 64)?;
// Or, with references:
let report = calibrate_with_references_and_step(readings, &criteria, &references, &limits, 64)?;
```

The step is 1, 2, 4, 8, 16, 32, 64, 128 or 256. Any other is an `InvalidArgument`, and nothing
changes. A step of 1 gives the same answers as no step.

Each gain is rounded to the nearest multiple of the step, so program the coefficients as they are.
**The module is judged by the rounded gains, so a coarse step can cost it its grade or its pass.**

## How far to trust it
No real module has been tried. These things are **proved**, for any arguments that a call accepts:
- Every calibration returns, and no call panics, unless memory runs out.
- A graded module's readings are replaced with just what the programmed module would report. Any
  other module's are left alone.
- A module that passes has enough undisturbed readings in each of the 26 directions, and each
  direction's mean error is within its grade's limit, by the very coefficients in the report.
- Every rejected reading is listed, and no module is graded with too many of them.
- If a fitted coefficient is too large for 16 bits once it's rounded, the module is never graded.
- A module that passes with references points within its grade's limit on three quarters of each
  one's readings. References never improve a verdict or change a coefficient.
- With a gain step, every gain that's handed out is a multiple of it.

These things are **only tested**, on simulated modules:
- The fit, which is in floating point, finds good coefficients, so that a good module passes.
- A tumble that's too poor to determine an ellipsoid is noticed.
- A fault isn't hidden by the fixture's stops, and isn't taken for *spikes*, which are brief
  disturbances. Some faults look just like spikes, and can pass.
- The angles that are worked out in integers agree with true angles.

The details end with [what else is proved](#what-else-is-proved), and where the proofs stop.

## Details
### Coverage
**A retest that names all 26 directions means to repeat the whole tumble.** That happens when other
ellipsoids would fit the readings as well, so that any names would be a guess. These tumbles get it:
- The fixture never turned, or stopped at twelve poses or fewer with no sweep between them, even
  with a dozen stray readings. Poses that are within about 7 degrees of each other count as one.
- It traced one ring or two, as when an axis jams.
- It stayed within about 15 degrees of an equator, or in a patch of under about 75 degrees' radius.
- It covered somewhat more than that, but the module is noisy. A hemisphere is enough up to about 2%
  of noise on each axis.

Otherwise the retest names just what's missing. A direction also needs more undisturbed readings
than a 26th of the number that were disturbed, so that spikes can't cover it. A very disturbed
tumble can therefore be told that directions are missing, though the fixture reached them.

A gap that leaves each direction enough readings isn't poor coverage, and a direction's edge is
enough. So a tumble that skips a cap of under 25 degrees' radius can always be graded, and one that
skips 37 degrees is about a third of the time. The largest cap that can go unnoticed has a radius of
53 degrees, which is a fifth of the sphere. There can be many gaps, since 26 poses are enough.

### Stops
Where the fixture lingers, the good part of a direction could outweigh a bad one. So errors and
doubt are measured in five *views* of the tumble, and the worst result counts.
1. The first has all the readings.
2. The second has the pauses cut out. The sphere is divided into 386 *spots*. Each keeps up to as
   many readings as the twentieth busiest spot has, or three if that's more. Those are the disturbed
   ones among its first readings, and a fair sample of all its undisturbed ones.
3. The third has only the readings on the way between stops. It leaves out a direction where the
   fixture stopped at over four *places* for each of those. A place is at most 4 degrees wide.
4. The fourth has the readings on the way, and the median reading of each place where the fixture
   stopped, however often and however long.
5. The fifth weighs those by area, however many places the good part was read at. Each point of a
   direction goes by the median reading of the place that's nearest to it. This view only has the
   directions where a third of the points or more go by readings that miss grade B, and where
   neither noise nor spikes explain those.

The last three go by the order of the readings. A list in another order is accepted, but stops at
twenty spots or more can then hide a fault that lies between them, above all if there are spikes.

The coefficients are fitted to a fair sample of the whole of each stop. So a small disturbance
during 5% of each, whichever part that is, moves them by about 5% of its size.

A *stop* is two or more readings that stay within a sixteenth of the first one's length from it,
which is about 3.6 degrees. It goes on through up to four other readings in a row, which are taken
for spikes. **So a turn of under 3.6 degrees a reading is taken for a row of stops.** It's judged in
view 4, by one reading for each 4 degrees or so. A slow turn goes on through four spikes too, and a
steady one of up to about 11 degrees a reading through one that jumps off its track. The last three
views leave those out, and any that points the same way as the good stop beside it.

### Spikes and faults
Without its stops, a direction has few readings, and a spike or two could decide it. So in views 3
and 4 it's let off its two worst readings on the way, and its worst place. Where there are four
readings or fewer between two stops, it's also let off as many of those as the spikes in other
directions could explain. A fault is told from spikes in two ways, and then excuses no other:
- Its readings are off by about the same amount, at five places more than could be spikes. None of
  those is let off as a spike.
- Its direction has far more bad readings than the three swept ones that have the fewest.

All of that has its limits:
- A direction needs about ten readings on the way, or ten places, to show a fault over most of it,
  and more if the fault is near grade B's limit or there are spikes among hundreds of stops. With
  two readings or fewer, no fault on the way shows.
- With about that few, noise or spikes now and then cost a good module its grade, as they do on a
  short tumble with no stops.
- **A fault whose size jumps about from one reading to the next can pass for spikes,** since only
  its count gives it away. That can happen if there are about as many real spikes, or if it's in
  more than about 20 directions.

### What can cost a good module its pass
- A burst of five spikes or more during a stop counts as readings on the way.
- A weak magnet during one stop is taken for the module's own error, if it leaves the readings
  within 6%. That means a failure and not a retest. So can a strong push during part of each stop.
- Spikes during a long rest all land around one spot. With 2% of spikes, a rest of 5,000 readings
  after a sweep of 1,000 usually means a retest.
- A glitch that always gives the same reading, such as zero, counts against one direction every
  time. On a long tumble, one reading in a hundred can be enough for a retest.
- After spikes during a long jam, each direction needs more readings than a short tumble gives, so
  adding one may not finish the retest. Start a new list if it doesn't.
- Good readings don't make up for disturbed ones, if they're added where a retest for those said to
  go. That holds even if there are a hundred times as many.
- A relay that always gives the same push can draw a copy of the fixture's path where it never went,
  which looks like a fault. It takes one sparse track that's repeated dozens of times, or over a
  hundred poses that are either out of order or only disturbed at the edges of their stops.

### References
Angles are in hundredths of a degree, rounded up, and may be one more than that. A disturbed reading
is never within any. `AngleLimits` holds both limits, which can be up to 1,000. The 3 undisturbed
readings that a reference needs are `min_per_direction`, however many were disturbed elsewhere.

`PointsWrong` has a `wiring` if undoing one of the 47 ways to swap or reverse the axes would bring
every reference within grade B's limit. It says which signed axis each of the module's axes really
measures.

Bad limits, a direction of zero, or a stretch that's empty, outside the list or overlaps another are
an `InvalidArgument`, and nothing changes. Two stretches may touch. A million readings in references
add up to about 0.2 s.

### Gain steps
Each of the six gains is rounded by itself, and a tie goes up. So at a step of 2, 13,107 becomes
13,108 and -821 becomes -820. No other multiple is tried, even if one would pass or fit. 16,384
still means 1, and the offsets are as they'd be with no step.

The errors, the angles, the corrected readings, which readings are disturbed and which direction
each is in all follow from the rounded gains.
- At the nominal sensitivity, rounding adds at most about 0.6% of error at a step of 64, and 2.3% at
  256. A module that's twice as sensitive has half the gains, and can lose twice as much.
- If rounding alone puts readings over 6% off, they count as disturbed. Such a module can get a
  retest every time, which may name directions that the fixture reached, or all 26.
- Rounding turns the readings slightly, so one at a direction's edge can count for its neighbor.
- A gain that rounds up to 32,768 is refused. A refusal lists the rounded values.

### What else is proved
These hold of `calibrate_with_step`, for any arguments that it accepts. They hold of `calibrate`
too, which is proved to answer as a step of 1 does. rules.stet has the exact rules.
- `worst_error` is the largest mean error of any direction's undisturbed readings, once they're
  corrected, in any view, and `worst_direction` has it. A pass's grade follows from that, and errors
  are only ever rounded up.
- If the fit finds that the readings don't determine an ellipsoid, the retest names all 26
  directions. Otherwise a direction with too few undisturbed readings always means a retest, which
  names just those directions. Enough is at least `min_per_direction`, and over a 26th of the number
  that were disturbed.
- Each gain is the multiple of the step that's nearest to the fit's whole number, with ties going
  up, and the offsets are the fit's own.
- Unless there's a retest, the module is refused exactly when a rounded gain or an offset doesn't
  fit, and each that doesn't is listed with its value.
- A reading is rejected exactly when it's disturbed, and the rejected positions are listed once
  each, in order. No module is graded with more than the allowed share rejected.
- Unless an earlier verdict applies, a module fails exactly when, in some view, the directions that
  miss grade B have more undisturbed readings than were rejected in all.
- A module never passes with a doubtful direction. If no earlier verdict applies, the retest names
  just those directions.
- If a module passes, each direction would still make grade B with its rejected readings put back,
  counting none as further off than the limit on disturbance. That holds in every view.
- Cutting the pauses out leaves each spot as many readings as it had, up to one limit for all spots.

These hold of `calibrate_with_references_and_step`, for any arguments that it accepts. They hold of
`calibrate_with_references` too, which is proved to answer as a step of 1 does. pointing_rules.stet
has the exact rules.
- It lists the same disturbed readings as `calibrate_with_step`, and hands on any verdict but a
  pass. References never improve a grade, or change an error.
- If the tumble passes, an unusable reference or an axis with none always means a retest, which
  names just those.
- Each angle is the smallest that three quarters of that reference's readings are within, the worst
  is the first of the largest, and the verdict and grade follow from them as the table says.
- A module that passes has a reference in each of the directions +x, -x, +y, -y, +z and -z, though
  it needn't be right on the axis.
- A failure for pointing names a swap or reversal exactly when one would explain it, and the one
  that it names does.

### Where the proofs stop
- "Within an angle" means one comparison in integers, against a table of cosines. That it agrees
  with true angles is only tested, for every entry of the table and for generated readings.
- What each swap or reversal does to a direction is only tested, for all 47. The check that
  references don't overlap is only tested too.
- The rules on length are about a direction's mean and its share of disturbed readings, and not
  about each reading. A fault in a small part of a direction can pass with grade A, however far off
  it is. One that's far off can even get a better grade than a slight one, since it's rejected.
- The spots' shapes, the limit on their readings and which of those they keep are only tested. With
  too high a limit, nothing would be cut, and the proofs would still hold.
- Which readings are in the last three views is only tested, and empty views would meet the proofs.
  So it's only tested that a fault isn't hidden by stops, by other faults, or by a good part that
  was read more often.
- Whether the readings determine an ellipsoid is decided in floating point, and is only tested.
  So is the limit of twelve poses.
- A reading's direction is where it points once it's corrected, with the rounded gains. That needn't
  be where the fixture was. So a coarse step can cover a direction that was just missed.
- A disturbed reading that still has the right length is taken for a true one. So a passing magnet
  can, rarely, cover a direction that the fixture missed. Of 3,000 simulated tumbles that missed -z
  and had a magnet pass, two passed and one failed.
- A rejected reading counts against the direction that it points in, and against none if it's
  corrected to zero. So a fault that sends its readings elsewhere, as when an axis drops to zero,
  looks like spikes. It can pass with grade A, even if it covers most of a direction.
- Of the fit, the proofs only say that it returns. A fit that had every module retested would meet
  them. It's kept from panicking by a check on every ellipsoid, which discards one that's out of
  range.

### What the tests cover
The fit is in floating point, and is tested on simulated modules, with spikes, a passing magnet,
long pauses, many stops, stops that are partly disturbed, slow turns, rings, partial tumbles, bad
patches, a clipping axis and generated junk. So it's only tested that a good module passes, that the
fit follows the whole of each stop, that it's rounded to the nearest integers and isn't clamped on
the way, that headings come out right, and that the directions after correction are the ones that
the fixture really reached.

It's only tested that a refusal gives each value under the right register's name, and that a
correction that's too large to store is applied by the same formula when coverage is measured.
The Rust station is tested, and so is the built crate, against firmware arithmetic and verdicts
written in Rust. Criteria, references, limits and steps that come from Rust are checked on every
call.
