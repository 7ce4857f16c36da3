# bezier
Splits, bounds, measures, dashes and flattens paths of lines and quadratic and cubic Bézier curves,
in 2D or 3D, over your own point type.

Add it with `stet add DIR scope/bezier`, where DIR is this folder. Then describe your points with a
`Space`, and ask it for a path.

```stet
import scope/bezier { Space }

data Point { x: F64, y: F64 }

fn x_of(point: Point) -> F64 { point.x }
fn y_of(point: Point) -> F64 { point.y }
fn xy(x: F64, y: F64) -> Point { Point { x, y } }

// Space.new_3d also takes a function that reads z.
const plane = Space<Point>.new_2d(x_of, y_of, xy)

fn main() {
  arch = plane.path(xy(0, 0), [:cubic_to(xy(0, 100), xy(100, 100), xy(100, 0))])

  // A polyline that's never more than 0.25 from the curve.
  Console.print("{arch.flatten(0.25).size} corners")  // 33 corners

  // Measure once, and then travel at a steady speed.
  ruler = arch.ruler(0.001)
  for second in 0..=4 {
    camera = ruler.point_at(50.0 * F64(second))
    Console.print("{camera.x.to_fixed(1)} {camera.y.to_fixed(1)}")  // The third is 50.0 75.0
  }

  Console.print("{ruler.dash([20, 10]).size} dashes")  // 7 dashes
}
```

demo/main.stet draws six of the operations. Build it with `stet build demo/main.stet -o tmp/demo`,
and run `tmp/demo > tmp/demo.svg`.

## The calls
A path is one unbroken line, so a glyph is a list of paths. A `Position { segment, t }` is a place on
one, with t from 0 to 1. bezier.stet describes each call in full.

| Call | What it gives |
|-|-|
| `space.path(start, segments)`, `space.closed_path(…)` | A path of `:line_to`, `:quadratic_to` and `:cubic_to` segments |
| `path.start()`, `end()`, `segments()`, `segment_count()`, `is_closed()` | What it's made of |
| `path.point_at(position)`, `direction_at(position)` | A point, and the direction of travel. At a cusp, that's the way the curve leaves |
| `path.split(position)`, `section(start, end)` | Its two halves, or the part between two positions |
| `path.bounds()` | The smallest box around the curve itself |
| `path.flatten(tolerance)` | The corners of a polyline |
| `path.nearest(target, accuracy)` | The nearest point, with its position and distance |
| `path.length(accuracy)` | Its length |
| `path.ruler(accuracy)` | A `Ruler`, for work by distance along the path |
| `ruler.point_at(distance)`, `direction_at`, `position_at` | The place that far along. Travel goes on round a closed path, and stops at an open one's ends |
| `ruler.distance_at(position)`, `length()` | How far along a place is, and the whole length |
| `ruler.sample(count)` | Evenly spaced points |
| `ruler.dash(pattern, offset)` | Dashes, as in SVG, each a path. One that runs through a closed path's start stays in one piece |

## Precision
- Tolerances and accuracies are distances, in your own units. One fails with `TooFine` if it's less
  than 1e-12 of the largest coordinate (or, for a length, of the length of the control polygon), or
  less than 1e-100. The failure has the finest that would be accepted.
- The work is done in F64. If your points are F32 or whole numbers, their own rounding comes on top.
- A coordinate fails with `BadCoordinate` unless it's between -1e100 and 1e100.
- Where a curve bulges out to a side of its bounds, that side is rounded outward by about 1e-14 of
  the coordinates, so the arch above has a top a hair over 75.
- Nothing but memory limits how many samples or dashes you can ask for. The time that dashing takes
  goes with the number of dashes that you get, and not with how often the pattern repeats.

## What's proved
These are about the package's own F64 coordinates. Converting to and from your points is only tested.
- No path has a gap between its segments, whether it was built, split or dashed, and a closed path
  ends where it starts.
- `split` refuses exactly the positions that aren't on the path. It keeps every other segment as it
  was, and its halves meet exactly, at the point of the position that you gave, even at a joint.
  When the cut is inside a segment, each half traces the original on each axis to within 1e-13 of
  the segment's largest coordinate on that axis, if that's from 1e-40 to 1e20. A smaller one counts
  as 1e-40. Larger ones are only tested.
- A `section` has a part for each segment between its two positions, in order, which traces that
  stretch in the same way, to within 1e-12.
- Every point of the true curve is within the tolerance of the outline that `flatten` gives, and
  every point of the outline is within it of the curve. That includes all rounding, unless the
  tolerance is under 1e-10 of the largest coordinate, when it may be over by 5e-12 of that. It's for
  tolerances from 1e-20 to 1e20 and coordinates up to 1e20. At any size, each edge is the chord of a
  piece whose control points are within the tolerance of it, in order, with no piece left out.
- `flatten` refuses exactly the tolerances that are too fine for the path's largest coordinate.
- `bounds` contain the true curve to within 5e-12 of the largest coordinate on that axis, and it
  touches every side to within 1e-13 of that, for coordinates up to 1e20.
- The distances at which dashes are laid are on the path, in order, and don't overlap. That they
  follow the pattern, and that the path is cut at those distances, is only tested.
- No index or curve parameter goes out of range, apart from a few internal assumptions that are
  checked on every call. One is that halving reaches any tolerance that was accepted.

## What's only tested
Bounds, lengths, distances, samples, directions and nearest points are compared with known answers
and with a slow textbook model, on generated paths that are full of cusps, loops and segments of no
length. So are splits, outlines and dashes. test/largest.stet runs a path of a million segments,
where each call takes under a second.
