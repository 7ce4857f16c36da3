# Reviews

## 2027-01-06, at 7cbbf44
### What was tried
I read the library, and called it from a program that isn't committed, against a separate model. That
took about 85,000 random 2D paths, open and closed, many with cusps and segments of no length. Each was
placed with a scale from 1e-4 to 1e4, up to a million of its own units from the origin. Nothing was
wrong in their outlines, bounds, splits, nearest points, placed rulers, laps, dashes' total lengths,
strokes or stroked dashes, or in the limits on dashes and points. By hand I tried odd patterns on a closed
path, infinite tolerances, a ruler that's shrunk to a point, and directions at placed cusps. I didn't
time the largest inputs, or generate 3D paths.

## 2027-01-07, at 548ff65
**No bug was found.** The code is the same as in the review above, so this one took up what that left out.

### What was tried
I read the library, and called it from programs that aren't committed, against a separate model.
- About 60,000 random 3D paths, open and closed, with cusps, near cusps and segments of no length, at
  sizes from 1e-30 to 1e30. Each was placed with its ruler. I checked lengths, distances, laps,
  directions, nearest points, bounds, outlines and dashes, down to about the finest accuracy. The one
  disagreement was the model's own error, as 60-digit arithmetic showed.
- About 60,000 strokes and stroked dashes of placed paths off the plane z = 0, with every cap and join.
  I checked their z and the exact limit on points, and sampled them for holes, excess and negative winding.
- test/largest.stet, and six closed paths of 100,000 and of a million segments: all cusps, all stops,
  doubling back, tangled in 3D, standing still, and jittering by rounding. Time grew about in step with
  size, except that placing the ruler of a million cusps took 8 s, against 0.2 s for 100,000.

### For the owner to decide
These are gaps that README.md or NOTES.md name or leave open, and that could hurt a user. The arch is the
one in README.md.
1. **`flatten` has no limit on points,** though dashes and strokes do. Twenty arches at a tolerance of
   1e-10 give 21 million corners, in 0.8 GB. At that rate, a thousand would need 40 GB, with no refusal.
2. **F32 points can be worse than was asked for, with no warning.** With them, the arch placed at
   (1e6, 1e6) and flattened to 0.001 has a corner that's 0.038 off the curve. Placed with a scale of
   1e37, it's accepted and ends at x = infinity, which a new path would refuse.
3. **Placing can refuse a ruler where it accepts the path.** The arch's ruler at 0.001 fails with
   `TooFine` for a scale of 1e7. The ticket has no such refusal. This is the open question in NOTES.md.
4. **A dash that ends at a cusp gets its disc or not by far less than the accuracy.** Take the cubic
   (0, 0), (100, 100), (0, 100), (100, 0), a ruler at 0.001 and a width of 10. A dash of half its length
   reaches y = 75.08, and one that's 1e-7 longer reaches 79.99.
5. **Cusps and stops are costly to measure.** The length of a closed path with a million cusps, at 0.001,
   takes over 20 s and 4.5 GB. README.md's times are for a smooth circle, which takes 0.35 s.
6. **A late lap can miss a corner.** On the closed triangle (0, 0), (1, 0), (0.3, 0.7), 999 laps plus 1
   is at t = 1.6e-13 on the second side, so a split there would leave a stub.

## 2027-01-07, at 6b9055f
**Two bugs were found.** The code is still the same, so this review looked at one call's answer being fed
to another, and at inputs that differ only by rounding. It used the library through `stet add`.

### Bugs
1. **Stroking can panic on a straight cubic that all but stops partway.**
   - Input: the open cubic (0, 0), (278.6666666667, 0), (-278.6666666667, 0), (836, 0), and
     `stroke(2, 0.1)`. Its control points are 836/3 and -836/3, as a file with ten decimals would hold them.
   - Right answer: polygons that fill the rectangle from (0, -1) to (836, 1). README.md gives no reason to
     refuse it, and says that halving reaches any tolerance that was accepted. With one decimal more or
     fewer it's stroked, and as it stands it's measured, bounded and flattened.
   - What it did: it panicked with "a tolerance that was accepted can be reached", which isn't a failure
     that the caller can `catch`. So did `stroke_dashes([200, 10], 2, 0.1)`, round caps and joins, and
     the three other widths and tolerances that I tried.
   - Another input is the cubic (0, 0), (110.66666666667, 0), (55.33333333333, 0), (83, 0).
   - Placing can make one from whole numbers. Close the path from (-40, -40) through the cubics
     (-30, -30), (-50, -50), (-10, -10) and (40, -10), (10, 30), (10, 30). Place it with 0.3 and
     (5000.5, 5000.5), then 0.3 and (-1496.55, -1496.55), then 3 and (0, 0). Stroking that, whole and
     then dashed, with a width of a tenth of its length, gave the same panic.
   - It's rare: 4 of about 45,000 straight cubics with a stop, rounded to between 10 and 14 decimals.
2. **A longer distance can give an earlier position, so a section of no length is a whole lap.**
   - Input: README.md's arch as a closed path, which is 300 long, with a ruler at 0.001, and
     `path.section(ruler.position_at(94.6), ruler.position_at(946.0 * 0.1))`. The second distance is
     94.60000000000001, which is the larger. The demo cuts by distance in this same way.
   - Right answer: a dot, to within the accuracy, as it is when both are 94.6. The distances are in
     order and 1.4e-14 apart, and the place is far from any joint or cusp.
   - What it did: it gave a section that's 300 long, with no warning. The positions have
     t = 0.46406188772524937 and then 0.46406188772524887. A trimmed outline would flash whole for a frame.
   - On the open arch, the distances `30.4 + 0.9` (31.299999999999997) and 31.3 are in order too, and
     their section fails with `BackwardSection`.
   - Of 4,712 such pairs of sums of tenths, each given in order, 6 went wrong on the closed arch and 12
     on the open one. I only saw it for distances that differ by rounding, even beside cusps.

### What else was tried
- Six million paths with cusps and stops, each put through up to three placings, splits, sections or
  dashings, and then stroked, flattened, sampled and searched. This only looked for panics and refusals,
  and found the one above.
- About a million dash patterns, with dots, empty gaps and offsets, on placed closed rectangles in decimal
  units, against a walk in whole numbers. Every dash had the right order, start and length.
- 3,000 rulers, each placed 200 times in a row, up and down in size. They kept their accuracy.
- A point type of whole numbers that owns a text, 0 and 1 samples, and the finest accuracy that `ruler`
  and `nearest` offer when they refuse. Nothing was wrong.

### For the owner to decide
The six gaps above still stand, and README.md names this one too.
7. **`nearest` is slow among many ties at a fine accuracy.** Take 10,000 laps of the arch, each coming
   back along its base. From (50, 37.5), the center of the top's bend, it takes 5 s at 1e-9 and 0.13 s at
   0.001. From (50, 100), it takes 0.02 s at 1e-9. The time grows in step with the laps.
