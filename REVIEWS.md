# Reviews

## 2027-01-09, at 376d27f
I called the released crate from Rust, on simulated modules, and found three bugs.

Below, the field is 3000, the limits are the defaults, and the module is perfect unless it says
otherwise. *The spiral of n* is TICKET.md's. A fault is placed by the unit vector (x, y, z).

### Bug 1: a bad module passes once its retest is added to a partial tumble
- **Input.** The module reads 1.3 times too long in the part of +x that has z < 0.1, which is about
  two thirds of it. The first tumble jams, and gives the 2,700 points of the spiral of 6,000 that
  have z > 0.1. It's rightly told that nine directions are missing. The station then adds the spiral
  of 1,000 at the end, as README.md says to. 29 of that spiral's 45 readings in +x are bad.
- **Right answer.** No pass, by rules 4, 5 and 8 in NOTES.md. The spiral of 1,000 alone gets a retest
  for +x, and the first tumble says nothing about the bad part.
- **It gave** grade A, with a worst error of 0.02%, and the 29 listed as disturbed. So did 100 of 100
  modules with metal and noise.
- At 1.05 times too long, the spiral of 1,000 alone fails at 2.81%, and the two tumbles get grade B
  at 1.28%. The pace needn't change: three jams that each give the 450 points of the spiral of 1,000
  with z > 0.1, and then the whole of it, get grade B at 1.88%.
- With a continuous helix for each tumble, 32 of 100 modules passed at 1.05, and none at 1.3.

### Bug 2: enough stops still hide a fault over most of a direction
- **Input.** The module reads 1.3 times too long in the part of +z that has x < 0.1. The readings
  begin with the spiral of 300, where 9 of the 13 in +z are bad. Then come 275 stops of 20 readings,
  toward (i, j, 15.5), for j from -12 to 12, and within that for i from 2 to 12. After each, the
  fixture goes home to (-1, 0, -1) for 5 readings.
- **Right answer.** No pass, "however often and however long the fixture stopped" (rule 8). The
  direction was swept with over ten readings, and the spiral alone gets a retest for +z.
- **It gave** grade A, at 0.02%. At 1.05 times too long, the spiral alone fails at 2.91%, and with
  the stops it gets grade A at 0.50%.
- A slow sweep with hundreds of readings in the direction isn't safe either. Take bug 1's module at
  1.05, and 10,000 readings that turn evenly about z ten times while z rises evenly from -1 to 1.
  That fails at 2.94%. Add a stop of 20 readings at each of the 900 points of the spiral of 2,000
  that have z > 0.1, and it gets grade B at 1.94%.

### Bug 3: one spike makes a retest guess, and leave out a direction that was missed
- **Input.** 40 readings toward each of (1, 1, -1), (0, -2, -3), (-1, 2, 2), (1, 0, -3), (-3, -3, 1),
  (0, -1, -1), (-2, 2, -3), (-1, 0, -1), (0, -2, 1) and (2, 1, 1), in that order. Then one reading of
  (0, 0, -3200), which is 6.7% too long.
- **Right answer.** A retest that names +x, since no pose is within 7 degrees of any part of it
  (SPEC.md, and rule 2). Without the last reading it names all 26, and a spike shouldn't change that
  (rule 9).
- **It gave** a retest that names 17 directions. They leave out +x, and include +x+y+z, which has 40
  readings. No reading is listed as disturbed.
- With nine to twelve random poses and 2% of spikes, 19 of 900 retests left out a direction that was
  missed by over 2 degrees. None of those tumbles was graded.

### For the owner to decide
README.md or NOTES.md names each of these gaps. I tried them, and each could hurt.
1. **Should a fault that sends its readings elsewhere pass?** On the spiral of 1,000, a module whose
   x reads 0 over bug 1's two thirds of +x gets grade A, at 0.02%. So does one that reads (0, 0, 0)
   there, or scatters. Rule 8 makes no exception for these.
2. **Should a step be able to cover a direction?** A field of (x, y, z) reads (x - 0.0075 z, y,
   z - 0.0075 x), on the spiral of 20,000 without the points that have max(|x|, |y|) <= -0.401 z. At
   steps of 1 and 64 it's a retest for -z, and at 256 it's grade A. Rule 2 makes no exception for it.
3. **Should a module that's spoiled by its step be told to repeat the tumble?** One that's 8.5 times
   too sensitive gets grade A with no step. At 256, a full tumble is told that all 26 are missing.
4. **Is a small fault of any size acceptable?** A module that's 50% long within 10 degrees of +z gets
   grade A, while at 5% long it gets B.
5. **Is the passing magnet rare enough?** Of 6,000 tumbles that missed -z, and had a magnet shift 20
   readings in a row, 8 passed and one failed.
6. **Is a large unseen cap acceptable?** Of 300 tumbles that skipped a cap of 45 degrees' radius, 45
   got grade A.
7. **Should a list that's out of order be accepted?** A module that's 30% long where
   0.93 < z < 0.9975 gets a retest on the spiral of 1,000 with 200 readings at each of 26 poses.
   Shuffled, the same readings get grade A.
8. **Should bursts of spikes cost a good module its pass?** With a sweep of 300 and a burst in each
   of 26 stops, 40 of 40 passed with bursts of four, and 2 of 40 with bursts of five.
9. **Should a retest be added to a long jam?** After 100,000 readings of a jam with 2% of spikes, a
   good tumble of 1,000 was told that all 26 were missing, 20 times of 20.

### What else I tried, and found no bug in
- Good modules on helixes and random paths of 300 to 100,000 readings, with noise and spikes. Fields
  from 20 to 30,000, sensitivities from 0.02 to 8, and tight and loose criteria.
- Caps, bands, rings, three great circles and 25 of the 26 poses, against the directions that they
  really reached.
- 600 modules with references, swapped or reversed axes and every step, against my own firmware
  arithmetic, angles and wiring. A gain that overflows only once it's rounded.
- Bad steps, references at and far past the end of the list, no readings, and eight threads at once.
- Two million readings that are even, slow, all alike or junk, each in about a second or less, and
  300,000 references in a quarter of a second.
