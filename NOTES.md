# Notes

## Open questions
SPEC.md leaves these open. Each has an answer for now, which the owner should confirm.

- **What does the module store, and how does it compute?** Assumed: signed 16-bit readings, three
  16-bit offsets, and a symmetric matrix of six 16-bit gains with 14 fraction bits. Results round
  half up and saturate at 16 bits. If the firmware differs, the grades are of the wrong arithmetic.
- **What are the limits?** The station passes them in. The defaults for grades, disturbance and
  coverage are guesses, and have met only simulated modules.
- **When does a retest become a reject?** A dead axis looks like a fixture that didn't turn, and a
  very noisy sensor looks like a disturbed room, so both get a retest every time. The station has
  to limit how often it tries. The same goes for a module that's far off in one direction, which
  looks like a magnet that was near at that moment.
- **How many of one direction's readings may be rejected?** For now a quarter, and fewer if the rest
  are close to grade B's limit. A fault that's smaller than that can't be told from scattered
  spikes, and can pass with grade A. A lower limit retests more good modules, most of all on short
  tumbles.
- **Does the fixture pause?** Rules 4 and 5 are kept for each of the 26 directions as a whole. A
  pause can't hide another direction, but it can outweigh a bad part of its own: 100 readings at a
  good spot of +z let a module pass whose 35 readings nearest +z are 30% off. Counting each spot
  once would instead let a few spikes outweigh a fixture that stops at set poses. So for now every
  reading counts the same, and a station whose fixture pauses should leave out the repeats.

## Rules that must always hold
1. A module is graded on the very coefficients that it will store, by the integer arithmetic that
   it will use.
2. A tumble that missed some directions always gets a retest that names them, and never a grade or
   a refusal.
3. A coefficient that doesn't fit its field is refused, and never clamped or wrapped.
4. A module that passes is accurate in every direction, however long the fixture lingered in one.
5. Throwing samples out can't rescue a bad module: only those that are far off or clipped go, each
   is listed, and too many of them mean a retest. Too many in any one direction mean no pass, and a
   module that passes would still make grade B with each of them counted at the limit.
6. The readings are either all corrected, as the module would correct them, or all left alone.
7. No readings, however few or strange, crash the station.

## Other rules
- A direction also needs more undisturbed readings than a 26th of the number that were disturbed,
  so that stray readings can't cover it. A very disturbed tumble can therefore be told that
  directions are missing, though the fixture reached them.
- If the readings don't determine an ellipsoid, as on a ring or a small patch, directions are
  measured from a sphere of the nominal radius. The names can then be wrong by a few neighbors, and
  the list of disturbed readings is only an estimate.
- A disturbance that leaves a reading's length within the limit isn't rejected, and counts against
  the grade.
- A disturbed reading counts against the direction that it points in once it's corrected. So a
  glitch that always gives the same reading counts against one direction, and can cause a retest.
- Rejected readings can turn a pass or a failure into a retest, but don't count toward the grade or its error.
- A reading that's corrected to zero counts toward the overall share, and against no direction.
- Disturbed readings are corrected along with the rest.
- Gains scale the module to the station's `field`. So an axis with half the nominal sensitivity or
  less is refused, and one that's too sensitive is scaled down, and can pass.
- The matrix is symmetric, so it doesn't correct a sensor that's mounted askew. A tumble can't show
  that.
- The order of the readings needn't mean anything, and the same list always gets the same report.
- Criteria that are out of range or out of order are an `InvalidArgument`, and nothing runs.
