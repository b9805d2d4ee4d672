# Reviews
These are records of the code as it was. All seven bugs have since been fixed, and the owner has
settled that the thirteen questions stand as limits. README.md says which limits there are today.

## 2027-01-09, at 376d27f
I called the released crate from Rust, on simulated modules, and found three bugs.

Below, the field is 3000, the limits are the defaults, and the module is perfect unless it says
otherwise. *The spiral of n* is TICKET.md's. A fault is placed by the unit vector (x, y, z).

### Bug 1: a bad module passes once its retest is added to a partial tumble
- **Input.** The module reads 1.3 times too long in the part of +x that has z < 0.1, which is about
  two thirds of it. The first tumble jams, and gives the 2,700 points of the spiral of 6,000 that
  have z > 0.1. It's rightly told that nine directions are missing. The station then adds the spiral
  of 1,000 at the end, as README.md says to. 29 of that spiral's 45 readings in +x are bad.
- **Right answer.** No pass, by rules 4, 5 and 8 in NOTES.md. The spiral of 1,000 alone gets a retest
  for +x, and the first tumble says nothing about the bad part.
- **It gave** grade A, with a worst error of 0.02%, and the 29 listed as disturbed. So did 100 of 100
  modules with metal and noise.
- At 1.05 times too long, the spiral of 1,000 alone fails at 2.81%, and the two tumbles get grade B
  at 1.28%. The pace needn't change: three jams that each give the 450 points of the spiral of 1,000
  with z > 0.1, and then the whole of it, get grade B at 1.88%.
- With a continuous helix for each tumble, 32 of 100 modules passed at 1.05, and none at 1.3.

### Bug 2: enough stops still hide a fault over most of a direction
- **Input.** The module reads 1.3 times too long in the part of +z that has x < 0.1. The readings
  begin with the spiral of 300, where 9 of the 13 in +z are bad. Then come 275 stops of 20 readings,
  toward (i, j, 15.5), for j from -12 to 12, and within that for i from 2 to 12. After each, the
  fixture goes home to (-1, 0, -1) for 5 readings.
- **Right answer.** No pass, "however often and however long the fixture stopped" (rule 8). The
  direction was swept with over ten readings, and the spiral alone gets a retest for +z.
- **It gave** grade A, at 0.02%. At 1.05 times too long, the spiral alone fails at 2.91%, and with
  the stops it gets grade A at 0.50%.
- A slow sweep with hundreds of readings in the direction isn't safe either. Take bug 1's module at
  1.05, and 10,000 readings that turn evenly about z ten times while z rises evenly from -1 to 1.
  That fails at 2.94%. Add a stop of 20 readings at each of the 900 points of the spiral of 2,000
  that have z > 0.1, and it gets grade B at 1.94%.

### Bug 3: one spike makes a retest guess, and leave out a direction that was missed
- **Input.** 40 readings toward each of (1, 1, -1), (0, -2, -3), (-1, 2, 2), (1, 0, -3), (-3, -3, 1),
  (0, -1, -1), (-2, 2, -3), (-1, 0, -1), (0, -2, 1) and (2, 1, 1), in that order. Then one reading of
  (0, 0, -3200), which is 6.7% too long.
- **Right answer.** A retest that names +x, since no pose is within 7 degrees of any part of it
  (SPEC.md, and rule 2). Without the last reading it names all 26, and a spike shouldn't change that
  (rule 9).
- **It gave** a retest that names 17 directions. They leave out +x, and include +x+y+z, which has 40
  readings. No reading is listed as disturbed.
- With nine to twelve random poses and 2% of spikes, 19 of 900 retests left out a direction that was
  missed by over 2 degrees. None of those tumbles was graded.

### For the owner to decide
README.md or NOTES.md names each of these gaps. I tried them, and each could hurt.
1. **Should a fault that sends its readings elsewhere pass?** On the spiral of 1,000, a module whose
   x reads 0 over bug 1's two thirds of +x gets grade A, at 0.02%. So does one that reads (0, 0, 0)
   there, or scatters. Rule 8 makes no exception for these.
2. **Should a step be able to cover a direction?** A field of (x, y, z) reads (x - 0.0075 z, y,
   z - 0.0075 x), on the spiral of 20,000 without the points that have max(|x|, |y|) <= -0.401 z. At
   steps of 1 and 64 it's a retest for -z, and at 256 it's grade A. Rule 2 makes no exception for it.
3. **Should a module that's spoiled by its step be told to repeat the tumble?** One that's 8.5 times
   too sensitive gets grade A with no step. At 256, a full tumble is told that all 26 are missing.
4. **Is a small fault of any size acceptable?** A module that's 50% long within 10 degrees of +z gets
   grade A, while at 5% long it gets B.
5. **Is the passing magnet rare enough?** Of 6,000 tumbles that missed -z, and had a magnet shift 20
   readings in a row, 8 passed and one failed.
6. **Is a large unseen cap acceptable?** Of 300 tumbles that skipped a cap of 45 degrees' radius, 45
   got grade A.
7. **Should a list that's out of order be accepted?** A module that's 30% long where
   0.93 < z < 0.9975 gets a retest on the spiral of 1,000 with 200 readings at each of 26 poses.
   Shuffled, the same readings get grade A.
8. **Should bursts of spikes cost a good module its pass?** With a sweep of 300 and a burst in each
   of 26 stops, 40 of 40 passed with bursts of four, and 2 of 40 with bursts of five.
9. **Should a retest be added to a long jam?** After 100,000 readings of a jam with 2% of spikes, a
   good tumble of 1,000 was told that all 26 were missing, 20 times of 20.

### What else I tried, and found no bug in
- Good modules on helixes and random paths of 300 to 100,000 readings, with noise and spikes. Fields
  from 20 to 30,000, sensitivities from 0.02 to 8, and tight and loose criteria.
- Caps, bands, rings, three great circles and 25 of the 26 poses, against the directions that they
  really reached.
- 600 modules with references, swapped or reversed axes and every step, against my own firmware
  arithmetic, angles and wiring. A gain that overflows only once it's rounded.
- Bad steps, references at and far past the end of the list, no readings, and eight threads at once.
- Two million readings that are even, slow, all alike or junk, each in about a second or less, and
  300,000 references in a quarter of a second.

## 2027-01-09, at e5ae622
I called the released crate from Rust again, and looked where the first review didn't: at faults in
several directions at once, and at disturbances that aren't scattered. I found four more bugs. The
code hasn't changed since that review, so its three still stand.

The terms are as above. *The poses* are the 26 unit vectors toward (x, y, z), where each is -1, 0 or
1, in the order (-1, -1, -1), (-1, -1, 0) and so on. *The helix of n and t* is n unit vectors:
number i, from 0, has z = (2i + 1)/n - 1, and is turned 360 × t × i/n degrees about z.

### Bug 4: a module that's bad in six directions passes, though one that's bad in one doesn't
- **Input.** The module reads 1.3 times too long wherever |x|, |y| or |z| is between 0.93 and
  0.9975. The readings are the spiral of 416. After each four of them comes a stop of 40 readings at
  the next pose, so the poses are gone through four times. There are no spikes.
- **Right answer.** No pass, by rules 4 and 8. Every direction has at least 12 readings on the way,
  and 14 of the 20 in +z are bad. With the fault only around +z, it's rightly a retest.
- **It gave** grade A, at 0.02%, with 82 readings listed as disturbed. At 1.05 times too long, the
  fault around +z alone fails at 3.28%, and all six get grade A at 0.54%.
- It happens on a real path too. I went through 104 stops, each next to the last, with four readings
  between them and at least ten on the way in each direction. 86 of 100 modules with metal and noise
  got grade A, at either size of fault. With five readings between stops, none passed.

### Bug 5: a good module fails, or gets a wrong offset, if the start of each long stop is disturbed
- **Input.** 2,000 readings at each pose. The first 100 of each stop have 90 added to x, as from a
  motor that's still on. The other 95% of the readings are exact.
- **Right answer.** Grade A, with offsets near 0. The same readings in reverse order get that, at
  0.15%. The fault is in the coefficients that were chosen, and not in the module.
- **It gave** a failure at 2.85%, with an x offset of 90, and no reading listed as disturbed.
- With 45 added it gives grade B and an offset of 45, and with 25, grade A and an offset of 25. So
  the module is programmed with the whole of the disturbance, and no warning.
- With metal and noise, 50 of 50 failed, and 46 of 50 with a sweep of 1,000 before the stops.
  Reversed, all of those got grade A.

### Bug 6: a few small spikes fail a good module on a long, slow tumble
- **Input.** The helix of 100,000 and 500. Readings 0, 50, 100 and so on have 170 added to x, as
  from a relay. The other 98% are exact.
- **Right answer.** Grade A. No reading is even 6% off, and only one in 50 is off at all. The helix
  of 10,000 and 50, which has the same pace and the same spikes, gets grade A at 0.35%.
- **It gave** a failure, at 4.15% toward -x, with no reading listed as disturbed. The coefficients
  were right to within 3.
- With metal, noise and such spikes at random times, 20 of 20 failed at 5% of the readings, and none
  at 2%. Spikes of 200 in random directions did no harm.

### Bug 7: three readings of zero make eight poses look like enough
- **Input.** The module has an offset of (1000, 0, 0). It reads (0, 0, 0) three times while it
  starts. Then come 40 readings toward each of (0, 1, -1), (-1, -1, 0), (1, 0, 0), (0, 0, -1),
  (1, 0, 1), (1, 1, 0), (-1, 0, -1) and (1, -1, 1).
- **Right answer.** A retest that names all 26, by rule 9 and README.md's "eight poses or fewer".
  Without the zeros it gets that.
- **It gave** a retest that names 17, with no reading listed as disturbed. They leave out seven that
  had no pose, such as -x and +z, and include +x and -z, which have 40 readings each.
- So did 8 of 200 modules with metal and noise, at eight random poses. None was graded. This is like
  bug 3, but here the stray readings are far from the sphere.

### For the owner to decide
README.md or NOTES.md names each of these gaps too. They're numbered on from the first review's.

10. **Should going where a retest says be able to finish it?** Take 40 readings at each pose, with
    those at +x disturbed to 1.3 times too long. The retest names +x. With 3,200 good readings at +x
    added, it's still a retest for +x. Adding whole tumbles takes three more, and the sample station
    allows only three in all. That station doesn't add them, but starts afresh each time.
11. **Should a rare glitch stop a good module on a long tumble?** With 0.2% of readings at
    (0, 0, 0), 20 of 20 modules got a retest on the helix of 100,000 and 500. On the helix of 1,000
    and 30, all 20 got grade A.
12. **Should a rest after a good tumble cost a good module its pass?** With 2% of spikes and a sweep
    of 1,000, 30 of 30 passed with a rest of 2,000 readings, and 4 of 30 with a rest of 5,000.
13. **Should a weak magnet during one stop fail a module?** The spiral of 1,000, and then 40
    readings at +x that are 5% too long, is a failure at 2.37%, and not a retest.

### What else I tried, and found no bug in
- Noise up to grade B's limit, on poses alone and on fast and slow helixes of up to 100,000.
- A station that reads each sample up to eight times over. With 5% of spikes, none failed, and at
  most 4 of 30 got a retest.
- A still sensor whose counts go in steps of up to 64, and two rings after up to 20 zeros. Each was
  told that all 26 were missing.
- The same list 50 times, and the corrected readings passed in again. Limits on memory, and threads
  with small stacks, give an error and leave the readings unchanged.
