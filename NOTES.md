# Notes

## Rules that must always hold
1. **Stored coefficients.** A module is graded on the very coefficients that it will store, by the
   integer arithmetic that it will use. With a gain step, every gain is a multiple of the step.
2. **Coverage.** A tumble that missed some of the 26 directions always gets a retest that names
   them, and never a grade or a refusal. If its readings don't determine an ellipsoid, the retest
   names all 26. That includes twelve poses or fewer with no sweep between them, and a few stray
   readings never make those look like enough. A missed direction can go unnamed in two ways:
   - README.md's passing magnet can cover it. Its readings aren't to be looked for by their order.
   - Coverage goes by the stepped gains, so a step can move a reading over a direction's edge.
3. **Refusal.** A coefficient that doesn't fit its field is refused, and never clamped or wrapped.
   That includes a gain that only overflows once it's rounded to its step.
4. **Accuracy.** A module that passes is accurate in every direction. So one that's bad over most of
   a direction that the fixture swept never passes, however often and however long the fixture
   stopped, however many other directions are bad, and however much more often its good part was
   read. The station sweeps each direction with at least ten readings between stops. There are two
   exceptions, which the readings can't tell from spikes:
   - A fault sends its readings to other directions, or to zero. Rule 5 has this exception too.
   - A fault's size jumps about from one reading to the next, and it's either among about as many
     real spikes or in more than about 20 directions.
5. **Rejection.** Throwing readings out can't rescue a bad module: only those that are far off or
   clipped go, each is listed, and too many of them mean a retest. Too many in any one direction
   mean no pass, and a module that passes would still make grade B with each of them counted at the
   limit.
6. **All or none.** The readings are either all corrected, as the module would correct them, or all
   left alone.
7. **No crash.** No readings, however few or strange, crash the station.
8. **Whole stops.** The coefficients follow the whole of each stop, and not just its start or its
   end.
9. **Pointing.** A module that passes with references points within its grade's limit on three
   quarters of every reference's readings, as the programmed module would report them, however long
   or many the other references are.
10. **References only check.** They never improve a verdict or a grade, or change a coefficient.

## Other rules
- The same list always gets the same report, but another order of it may not.
- Criteria that are out of range or out of order are an `InvalidArgument`, and nothing runs.
- Gains scale the module to the station's `field`. So an axis with half the nominal sensitivity or
  less is refused, and one that's too sensitive is scaled down, and can pass.
- Pauses count in full toward coverage and toward the overall share of disturbed readings.
- Only readings within 6% of an ellipsoid show that it's determined, whatever `disturbed_error` is,
  and only in directions that have a few. So a very sparse, noisy or disturbed tumble can be told
  that all 26 are missing.
- Beyond README.md's dozen strays, one more is allowed for every three readings that are over 6%
  off. If no more than that lie outside of the twelve busiest poses, all 26 directions are named.
- If the readings don't determine an ellipsoid, the list of disturbed ones is only an estimate,
  from a sphere of the nominal radius.
- A reference only counts for the one of the 26 directions that its true direction is sorted into.
  So one toward +x+y is judged, but stands for neither +x nor +y.
- A swap or reversal is undone on the corrected readings, and the fit isn't repeated.
