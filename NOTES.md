# Notes

## Open questions
SPEC.md leaves these open. Each has an answer for now, which the owner should confirm.

- **What does the module store, and how does it compute?** Assumed: signed 16-bit readings, three
  16-bit offsets, and a symmetric matrix of six 16-bit gains with 14 fraction bits. Results round
  half up and saturate at 16 bits. If the firmware differs, the grades are of the wrong arithmetic.
- **What are the limits?** The station passes them in. The defaults for grades, disturbance and
  coverage are guesses, and have met only simulated modules.
- **When does a retest become a reject?** A dead axis looks like a fixture that didn't turn, and a
  very noisy sensor looks like a disturbed room, so both get a retest every time. The station has
  to limit how often it tries.

## Rules that must always hold
1. A module is graded on the very coefficients that it will store, by the integer arithmetic that
   it will use.
2. A tumble that missed some directions always gets a retest that names them, and never a grade or
   a refusal.
3. A coefficient that doesn't fit its field is refused, and never clamped or wrapped.
4. A module that passes is accurate in every direction, however long the fixture lingered in one.
5. Throwing samples out can't rescue a bad module: only those that are far off or clipped go, each
   is listed, and too many of them mean a retest.
6. The readings are either all corrected, as the module would correct them, or all left alone.
7. No readings, however few or strange, crash the station.
