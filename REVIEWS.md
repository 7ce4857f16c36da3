# Reviews

## 2027-01-06, at 7cbbf44
### What was tried
I read the library, and called it from a program that isn't committed, against a separate model. That
took about 85,000 random 2D paths, open and closed, many with cusps and segments of no length. Each was
placed with a scale from 1e-4 to 1e4, up to a million of its own units from the origin. Nothing was
wrong in their outlines, bounds, splits, nearest points, placed rulers, laps, dashes' total lengths,
strokes or stroked dashes, or in the limits on dashes and points. By hand I tried odd patterns on a closed
path, infinite tolerances, a ruler that's shrunk to a point, and directions at placed cusps. I didn't
time the largest inputs, or generate 3D paths.
