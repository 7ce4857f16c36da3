# Reviews

## 2027-01-06, at 7cbbf44
### What was tried
I read the library, and called it from a program that isn't committed, against a separate model. That
took about 85,000 random 2D paths, open and closed, many with cusps and segments of no length. Each was
placed with a scale from 1e-4 to 1e4, up to a million of its own units from the origin. Nothing was
wrong in their outlines, bounds, splits, nearest points, placed rulers, laps, dashes' total lengths,
strokes or stroked dashes, or in the limits on dashes and points. By hand I tried odd patterns on a closed
path, infinite tolerances, a ruler that's shrunk to a point, and directions at placed cusps. I didn't
time the largest inputs, or generate 3D paths.

## 2027-01-07, at 548ff65
**No bug was found.** The code is the same as in the review above, so this one took up what that left out.

### What was tried
I read the library, and called it from programs that aren't committed, against a separate model.
- About 60,000 random 3D paths, open and closed, with cusps, near cusps and segments of no length, at
  sizes from 1e-30 to 1e30. Each was placed with its ruler. I checked lengths, distances, laps,
  directions, nearest points, bounds, outlines and dashes, down to about the finest accuracy. The one
  disagreement was the model's own error, as 60-digit arithmetic showed.
- About 60,000 strokes and stroked dashes of placed paths off the plane z = 0, with every cap and join.
  I checked their z and the exact limit on points, and sampled them for holes, excess and negative winding.
- test/largest.stet, and six closed paths of 100,000 and of a million segments: all cusps, all stops,
  doubling back, tangled in 3D, standing still, and jittering by rounding. Time grew about in step with
  size, except that placing the ruler of a million cusps took 8 s, against 0.2 s for 100,000.

### For the owner to decide
These are gaps that README.md or NOTES.md name or leave open, and that could hurt a user. The arch is the
one in README.md.
1. **`flatten` has no limit on points,** though dashes and strokes do. Twenty arches at a tolerance of
   1e-10 give 21 million corners, in 0.8 GB. At that rate, a thousand would need 40 GB, with no refusal.
2. **F32 points can be worse than was asked for, with no warning.** With them, the arch placed at
   (1e6, 1e6) and flattened to 0.001 has a corner that's 0.038 off the curve. Placed with a scale of
   1e37, it's accepted and ends at x = infinity, which a new path would refuse.
3. **Placing can refuse a ruler where it accepts the path.** The arch's ruler at 0.001 fails with
   `TooFine` for a scale of 1e7. The ticket has no such refusal. This is the open question in NOTES.md.
4. **A dash that ends at a cusp gets its disc or not by far less than the accuracy.** Take the cubic
   (0, 0), (100, 100), (0, 100), (100, 0), a ruler at 0.001 and a width of 10. A dash of half its length
   reaches y = 75.08, and one that's 1e-7 longer reaches 79.99.
5. **Cusps and stops are costly to measure.** The length of a closed path with a million cusps, at 0.001,
   takes over 20 s and 4.5 GB. README.md's times are for a smooth circle, which takes 0.35 s.
6. **A late lap can miss a corner.** On the closed triangle (0, 0), (1, 0), (0.3, 0.7), 999 laps plus 1
   is at t = 1.6e-13 on the second side, so a split there would leave a stub.
