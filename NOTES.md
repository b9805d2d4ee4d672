# Notes

## Open questions
- Should rule 8 also except a fault whose size jumps about from one reading to the next? In nearly
  every direction at once, or among as many real spikes, its readings are just like scattered
  spikes, with which a good module has to pass. Today they're taken for spikes, and it can pass.

## Rules that must always hold
1. A module is graded on the very coefficients that it will store, by the integer arithmetic that
   it will use. With a gain step, those are the ones that are rounded to the step.
2. A tumble that missed some directions always gets a retest that names them, and never a grade or
   a refusal. Coverage means the 26 directions. There are two exceptions. One is README.md's passing
   magnet, whose readings aren't to be looked for by their order. The other is that coverage goes by
   the stepped gains, so a step can move a reading over a direction's edge.
3. A coefficient that doesn't fit its field is refused, and never clamped or wrapped. That
   includes a gain that only overflows once it's rounded to its step.
4. A module that passes is accurate in every direction, however long the fixture lingered at a spot.
5. Throwing samples out can't rescue a bad module: only those that are far off or clipped go, each
   is listed, and too many of them mean a retest. Too many in any one direction mean no pass, and a
   module that passes would still make grade B with each of them counted at the limit.
6. The readings are either all corrected, as the module would correct them, or all left alone.
7. No readings, however few or strange, crash the station.
8. A module that's bad over most of a direction that the fixture swept never passes, however often
   and however long the fixture stopped, however many other directions are bad, and however much
   more often its good part was read. The station sweeps each direction with at least ten readings
   between stops. The exception, here and in rules 4 and 5, is that a fault that sends its readings
   to other directions, or to zero, is taken for spikes.
9. A tumble whose readings don't determine an ellipsoid is never graded or refused, and its retest
   names all 26 directions. That includes twelve poses or fewer with no sweep between them, and a
   few stray readings never make those look like enough.
10. A module that passes with references points within its grade's limit on three quarters of every
    reference's readings, as the programmed module would report them, however long or many the other
    references are.
11. References never improve a verdict or a grade, or change a coefficient.
12. A station that gives no gain step still builds, and gets the same answers, with references or
    without. So `calibrate`, `calibrate_with_references` and `correct` get no new arguments, and
    their types no new fields or cases.
13. Every gain that the station is given to program is a multiple of its step.
14. The coefficients follow the whole of each stop, and not just its start or its end.

## Other rules
- A direction also needs more undisturbed readings than a 26th of the number that were disturbed,
  so that stray readings can't cover it. A very disturbed tumble can therefore be told that
  directions are missing, though the fixture reached them.
- If the readings don't determine an ellipsoid, the list of disturbed ones is only an estimate,
  from a sphere of the nominal radius.
- Only readings within 6% of an ellipsoid show that it's determined, whatever `disturbed_error` is,
  and only in directions that have a few. So a very sparse, noisy or disturbed tumble can be told
  that all 26 are missing.
- Outside of the twelve busiest poses, a dozen readings could be strays, and so could one more for
  every three that are over 6% off. So thirteen poses of ten readings each are told that all 26 are
  missing.
- Pauses count in full toward coverage and toward the overall share of disturbed readings.
- A disturbance that leaves a reading's length within the limit isn't rejected, and counts against
  the grade.
- Rejected readings can turn a pass or a failure into a retest, but don't count toward the grade or
  its error.
- A reading that's corrected to zero counts toward the overall share, and against no direction.
- Disturbed readings are corrected along with the rest.
- Gains scale the module to the station's `field`. So an axis with half the nominal sensitivity or
  less is refused, and one that's too sensitive is scaled down, and can pass.
- The matrix is symmetric, so it doesn't correct a sensor that's mounted askew. A tumble can't show
  that, and references only grade it.
- The same list always gets the same report, but another order of it may not.
- Criteria that are out of range or out of order are an `InvalidArgument`, and nothing runs.
- So are limits on the angle that are out of range or out of order, and a reference that's empty,
  outside the readings, overlaps another or has a direction of zero. Two references may touch.
- A reference only counts for the one of the 26 directions that its true direction is sorted into.
  So one toward +x+y is judged, but stands for neither +x nor +y.
- A swap or reversal is undone on the corrected readings, and the fit isn't repeated.
- A reference needs only `min_per_direction` undisturbed readings, however many were disturbed
  elsewhere in the tumble.
- With a step, each gain is rounded by itself, from the whole number that it would be with no step.
  No other multiple is tried, even if one would pass or fit.
