# Notes

## Open questions
SPEC.md leaves these open. Each has an answer for now, which the owner should confirm.

- **What does the module store, and how does it compute?** Assumed: signed 16-bit readings, three
  16-bit offsets, and a symmetric matrix of six 16-bit gains with 14 fraction bits. Results round
  half up and saturate at 16 bits. If the firmware differs, the grades are of the wrong arithmetic.
- **What are the limits?** The station passes them in. The defaults for grades, disturbance and
  coverage are guesses, and have met only simulated modules.
- **When does a retest become a reject?** A dead axis looks like a fixture that didn't turn, and a
  very noisy sensor looks like a disturbed room, so both get a retest every time. The station has
  to limit how often it tries. The same goes for a module that's far off in one direction, which
  looks like a magnet that was near at that moment.
- **How many of one direction's readings may be rejected?** For now a quarter, and fewer if the rest
  are close to grade B's limit. A fault that's smaller than that can't be told from scattered
  spikes, and can pass with grade A. A lower limit retests more good modules, most of all on short
  tumbles.
- **Does the fixture stop at twenty spots or more, and also read between them?** Then its stops are
  taken for its usual pace, and aren't cut as pauses. They can outweigh a fault that lies between
  them: a module that's 30% off over most of +z passes with grade A, if the fixture takes 200
  readings at each of 26 poses and 1,000 on the way. A noisy pause can fill up to four spots.
  Cutting those stops too would let a few spikes outweigh a fixture that reads only at its poses.
  So for now such a station should leave out the repeats.
- **How large a gap is poor coverage?** For now, only one that leaves one of the 26 directions short
  of readings, and a direction's edge is enough. A tumble that skips a cap of 37 degrees' radius, a
  tenth of the sphere, is graded about a third of the time, and one of 45 degrees rarely. A higher
  `min_per_direction` narrows that. Asking for readings in most spots would close it, but would
  retest every fixture that reads only at set poses.
- **Are the readings in the order that they were taken?** Not assumed. So what a passing magnet
  shifts onto the ellipsoid can't be told from true readings, and rule 2 can't be kept for those.
  Of 3,000 simulated tumbles that missed -z and had a magnet pass, two passed and one failed. With
  the order, the readings next to a run of disturbed ones could be left out too.

## Rules that must always hold
1. A module is graded on the very coefficients that it will store, by the integer arithmetic that
   it will use.
2. A tumble that missed some directions always gets a retest that names them, and never a grade or
   a refusal.
3. A coefficient that doesn't fit its field is refused, and never clamped or wrapped.
4. A module that passes is accurate in every direction, however long the fixture lingered at a spot.
5. Throwing samples out can't rescue a bad module: only those that are far off or clipped go, each
   is listed, and too many of them mean a retest. Too many in any one direction mean no pass, and a
   module that passes would still make grade B with each of them counted at the limit.
6. The readings are either all corrected, as the module would correct them, or all left alone.
7. No readings, however few or strange, crash the station.

## Other rules
- A direction also needs more undisturbed readings than a 26th of the number that were disturbed,
  so that stray readings can't cover it. A very disturbed tumble can therefore be told that
  directions are missing, though the fixture reached them.
- If the readings don't determine an ellipsoid, as on a ring or a small patch, directions are
  measured from a sphere of the nominal radius. The names and the list of disturbed readings are
  then only estimates. They're usually off by a few neighbors, but a ring or a narrow band can be
  put on the wrong side, most of all if the module has a large offset or is far from the nominal
  sensitivity. Up to ten missing directions then go unnamed, so repeat the whole tumble.
- Only readings within 6% of an ellipsoid show that it's determined, even if `disturbed_error` is
  looser.
- Pauses count in full toward coverage and toward the overall share of disturbed readings. The
  spikes of a long pause lie around one spot, and can put the directions there in doubt.
- A disturbance that leaves a reading's length within the limit isn't rejected, and counts against
  the grade.
- A disturbed reading counts against the direction that it points in once it's corrected. So a
  glitch that always gives the same reading counts against one direction, and can cause a retest.
- Rejected readings can turn a pass or a failure into a retest, but don't count toward the grade or
  its error.
- A reading that's corrected to zero counts toward the overall share, and against no direction.
- Disturbed readings are corrected along with the rest.
- Gains scale the module to the station's `field`. So an axis with half the nominal sensitivity or
  less is refused, and one that's too sensitive is scaled down, and can pass.
- The matrix is symmetric, so it doesn't correct a sensor that's mounted askew. A tumble can't show
  that.
- The readings may be in any order, though another order can change a report slightly. The same
  list always gets the same report.
- Criteria that are out of range or out of order are an `InvalidArgument`, and nothing runs.
