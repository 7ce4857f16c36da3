# bezier
This package does the geometry of paths that are made of lines and quadratic and cubic Bézier curves,
in 2D or 3D, using your own point type. Its main job is to flatten a path into a polyline, called its
*outline*, that stays within a tolerance of the true curve, as a font renderer needs. It can also
travel along a path at a steady speed, as a camera rig needs, and split, bound, dash, stroke, scale and
move one.

## How to use it
Add it with `stet add DIR scope/bezier`, where DIR is this folder. Then describe your points with a
`Space`, and ask it for a path. This is a whole program, and its comments show what it prints.

```stet
import scope/bezier { Space }

data Point { x: F64, y: F64 }

fn x_of(point: Point) -> F64 { point.x }
fn y_of(point: Point) -> F64 { point.y }
fn xy(x: F64, y: F64) -> Point { Point { x, y } }

// Space.new_3d also takes a function that reads z.
const plane = Space<Point>.new_2d(x_of, y_of, xy)

fn main() {
  arch = plane.path(xy(0, 0), [:cubic_to(xy(0, 100), xy(100, 100), xy(100, 0))])

  // A polyline that's never more than 0.25 from the curve.
  Console.print("{arch.flatten(0.25).size} corners")  // 33 corners

  // Measure once, and then travel at a steady speed.
  ruler = arch.ruler(0.001)
  for second in 0..=4 {
    camera = ruler.point_at(50.0 * F64(second))
    Console.print("{camera.x.to_fixed(1)} {camera.y.to_fixed(1)}")  // The third is 50.0 75.0
  }

  Console.print("{ruler.dash([20, 10]).size} dashes")  // 7 dashes

  // Polygons to fill, for a line that's 40 wide and for dashes that are 4 wide.
  Console.print("{arch.stroke(40, 0.25).size} polygon")  // 1 polygon
  Console.print("{ruler.stroke_dashes([20, 10], 4, 0.25, cap: :round).size} polygons")  // 7 polygons

  // The same arch and its ruler at half the size, moved by (10, 20).
  Console.print("{arch.placed(0.5, xy(10, 20)).end().x}")  // 60
  Console.print(ruler.placed(0.5, xy(10, 20)).length().to_fixed(1))  // 100.0
}
```

demo/main.stet draws most of the operations. Build it with `stet build demo/main.stet -o tmp/demo`,
and run `tmp/demo > tmp/demo.svg`.

## What's proved and what's only tested
**These are proved:**
- Apart from rounding, an outline is within your tolerance of the true curve, and leaves none of it out.
- Bounds contain the curve, and touch it on every side.
- The halves of a split, and any section, trace the original curve. No path has a gap in it.
- A placed path is the original, scaled and moved.
- Flattening, dashing and stroking never give more points or dashes than your limit.

The proofs about a curve's shape cover coordinates up to 1e20, and allow for rounding of up to 5e-12
of the largest one. All of the proofs are about calls that return, so they don't rule out a panic.

**These are only tested,** mostly against slow models on generated paths:
- Lengths, distances, samples and nearest points are as accurate as you asked, and directions are right.
- Dashes lie where your pattern puts them.
- A stroke has the right shape, with no cracks, and stroking doesn't crash.
- Dashing and stroking only refuse for a limit when the answer wouldn't fit.
- The calls are as quick as this page says.

[The proofs in detail](#the-proofs-in-detail) gives each bound and exception, and
[The tests in detail](#the-tests-in-detail) says what's tried.

## The calls
A path is one unbroken line, so a glyph is a list of paths. A `Position { segment, t }` is a place on
one, with t from 0 to 1. bezier.stet describes each call in full.

| Call | What it gives |
|-|-|
| `space.path(start, segments)`, `space.closed_path(…)` | A path of `:line_to`, `:quadratic_to` and `:cubic_to` segments |
| `path.start()`, `end()`, `segments()`, `segment_count()`, `is_closed()` | What it's made of |
| `path.point_at(position)`, `direction_at(position)` | A point, and the direction of travel. At a cusp, that's the way the curve leaves |
| `path.split(position)`, `section(start, end)` | Its two halves, or the part between two positions |
| `path.placed(scale, offset)` | A copy that's scaled and then moved |
| `path.bounds()` | The smallest box around the curve itself |
| `path.flatten(tolerance, point_limit)` | The corners of its outline |
| `path.stroke(width, tolerance, cap, join, miter_limit, point_limit)` | Polygons that fill its stroke |
| `path.nearest(target, accuracy)` | The nearest point, with its position and distance |
| `path.length(accuracy)` | Its length |
| `path.ruler(accuracy)` | A `Ruler`, for work by distance along the path |
| `ruler.placed(scale, offset)` | A ruler for the placed path, usually without measuring again |
| `ruler.point_at(distance)`, `direction_at`, `position_at` | The place that far along. Travel goes on round a closed path, and stops at an open one's ends |
| `ruler.distance_at(position)`, `length()` | How far along a place is, and the whole length |
| `ruler.sample(count)` | Evenly spaced points |
| `ruler.dash(pattern, offset, limit)` | Dashes, as in SVG, each a path. One that runs through a closed path's start stays in one piece |
| `ruler.stroke_dashes(pattern, width, tolerance, cap, join, miter_limit, offset, dash_limit, point_limit)` | Polygons that fill those dashes' strokes, in order |

## Placing
Each point of a placed path, control points included, is the old one times the scale, plus the offset.
It has the same segments, so a position names the same place on both. Widths, tolerances, accuracies
and dash patterns are in the new units.

- **A placed ruler keeps the accuracy that you asked for:** 0.001 is still 0.001, at any scale.
- Its length and distances are the old ones times the scale, unless those might miss that accuracy.
  Then the placed path is measured again, which takes as long as a new ruler would. Enlarging can do
  that, since it enlarges the error too, though a ruler often has enough to spare for ten times the
  size. **To avoid it, measure your largest copy and place the others from it,** or divide your
  accuracy by your largest scale.
- Moving or shrinking only measures again at a very fine accuracy: if the rounding in a great many
  placed points adds up to too much of it, or if a closed path can now be measured more finely for its
  1,000 laps.
- Otherwise, placing a long track's ruler takes from about a tenth of the time that measuring did, if
  it's twisty, to most of that time, if it's all but straight between joints and was quick to measure.
- `BadScale` is for a scale that isn't a finite number above 0, and comes first.
- `BadCoordinate` is for an offset or a placed point that a new path would refuse, control points
  included, as your point type holds it. So with F32 points, nothing is placed beyond about 3.4e38.
- `TooFine` is for a ruler whose accuracy `path.ruler` would refuse for the placed path, such as 0.001
  beyond a coordinate of 1e9.

## Strokes
A stroke is a list of polygons, each ending with its first point. **Fill them together, wherever their
winding number isn't zero.** Counterclockwise, with y up, counts as positive, and their total is never
negative, apart from rounding, so you can fill several strokes at once. They may overlap, but a gentle
curve gives one plain polygon, or if it's closed, an outer one and a clockwise inner one.

- The true stroke is all that a straight pen sweeps, as long as the width, centered on the path and
  square to it, plus caps and joins. That includes what its inner end sweeps backward in a tight bend,
  and a disc at each cusp inside a segment. The fill and the true stroke are within your tolerance of
  each other, apart from rounding. With round caps and joins, every point that's nearer to the path
  than half the width, less the tolerance, is covered.
- A cap is `:butt`, `:round` or `:square`, and a join is `:miter`, `:round` or `:bevel`. As in SVG, the
  defaults are `:butt`, `:miter` and a miter limit of 4. A limit over 1,000 counts as 1,000.
- A path of no length gives a disc, a square along the axes or nothing, by its cap. In a dash pattern,
  a dot's square faces the way that the path is going. A width of 0 gives no polygons.
- `BadStroke` is for a width that isn't from 0 to 1e100, a miter limit that isn't at least 1, or a path
  whose points don't all have the same z. The polygons keep that z.
- `TooFine` is for a tolerance that's too fine for `flatten`, or that's under 1e-9 of the width.
- `TooManyPoints` is described under [Limits](#limits).

## Limits
A fine tolerance or a short dash pattern can ask for more than memory holds. So these calls refuse an
answer that's over a limit, which you can change.

| Call | What it counts | Parameter | Default | Failure |
|-|-|-|-|-|
| `flatten` | Points, including a closed path's repeated first one | `point_limit` | 10,000,000 | `TooManyPoints` |
| `stroke`, `stroke_dashes` | Points in all of the polygons | `point_limit` | 10,000,000 | `TooManyPoints` |
| `dash`, `stroke_dashes` | Dashes, where those that are joined count once | `limit`, `dash_limit` | 1,000,000 | `:too_many_dashes(limit)`, a case of `BadPattern` |

- Any other fault is reported before a limit is, and the limit on dashes comes before the one on points.
- Flattening takes one look at each segment, to check the tolerance. After that, a refusal costs no more
  than making the limit's worth of points.
- Refusing a stroke costs no more than making the limit's worth of points and its dashes would.
- The time that dashing takes goes with the number of dashes that you get, or with the limit if it
  refuses, and not with how often the pattern repeats. The pattern itself is always read in full. A
  dash takes about 400 bytes.
- Nothing but memory limits how many samples you can ask for.

## Precision
- Tolerances and accuracies are distances, in your own units. One fails with `TooFine` if it's less
  than 1e-12 of the largest coordinate (or, for a length, of the length of the control polygon), or
  less than 1e-100. The failure has the finest that would be accepted.
- The work is done in F64. If your points are F32 or whole numbers, their own rounding comes on top,
  and a tolerance that's finer than they are isn't refused.
- Only placing checks that your point type can hold the points that it makes. Other calls don't, so a
  stroke that's wide enough to reach beyond about 3.4e38 has infinite corners if your points are F32.
- On a closed path, a ruler's accuracy holds for 1,000 laps in either direction, if it's at least
  1,000 times the finest. A finer one holds for at least one lap. Each further lap adds the error in
  the length.
- If a closed path's last point misses its start by no more than 1e-14 of its largest coordinate, on
  every axis, it's moved onto the start, and no line is added. Points just before it that are at
  exactly the same place move with it, control points included. Every other point is kept exactly.
- However close two distances are, the longer never gives an earlier position, by segment and then by
  t, except where travel passes a closed path's start. They may give the same one.
- A ruler's distance that misses a joint or an end by no more than 1e-14 of the path's length, or of
  its largest coordinate if that's more, counts as the nearest one's exact distance. So a split there
  leaves no stub, and travel has a jump that small.
- That slack is the same on every lap, and after about 50 laps a distance's own rounding can be more.
  So a split that's aimed at a corner on lap 1,000 can miss it by about 1e-13 of the length, and leave
  a piece that long. To cut at a corner, give its distance on the first lap.
- A coordinate fails with `BadCoordinate` unless it's between -1e100 and 1e100.
- Where a curve bulges out to a side of its bounds, that side is rounded outward by about 1e-14 of
  the coordinates, so the arch above has a top a hair over 75.

## The proofs in detail
The true curve is the textbook's formula, worked out in F64. It and the promises about it are in
src/textbook.stet, and the calls in bezier.stet carry them as claims. They're about the coordinates
that are read from your points and that are handed to your function to build one. The calls are
proved for the point types that this project uses, and run the same code for yours.

Three things around the proofs are only tested:
- that a `Space` passes x, y and z in the right order
- that `start()`, `end()` and `segments()` read any path back faithfully
- what a refusal tells you, such as the finest tolerance that would be accepted.

### Up to a size of 1e20
Rounding grows with a path's *size*, which here means the largest coordinate of any control point. So
the errors below are fractions of that size. For all but outlines, each axis has a size of its own.
**These bounds are proved for coordinates up to 1e20.** A size under 1e-20 counts as 1e-20, or for
splits and sections, one under 1e-40 as 1e-40.

- **Outlines.** Every point of the true curve is within the tolerance of the outline, and every point
  of the outline is within it of the curve, for tolerances from 1e-20 to 1e20. That includes all
  rounding, unless the tolerance is under 1e-10 of the size, when it may be over by 5e-12 of the size.
  So at the very finest tolerance, the proof only keeps it within six times that tolerance.
- **Bounds** contain the true curve to within 5e-12 of the size, and it touches every side to within
  1e-13.
- **Splits.** When the cut is inside a segment, each half traces the original to within 1e-13 of that
  segment's size.
- **Sections** have a part for each segment between the two positions, in order, which traces that
  stretch to within 1e-12 (that last step is in proved.stet). Each dash is such a section, or the
  whole path. Which dashes there are is only tested.
- **Placing.** A position names the same place on a placed path as on the original, scaled and moved,
  to within 2e-13 of the size, for scales from 1e-20 to 1e20 (that step is in proved.stet). The size
  here is the largest of three: the original's times the scale, the offset's and the placed path's.
- **`path.point_at`** is the true curve's point, to within 3e-14.

### At any size
- A path has the coordinates of the points that you gave, in order, apart from those that closing
  moves. It moves just the points that "Precision" says, and only adds a line across a wider gap. It
  never pulls apart two neighboring points that were at the same place.
- No path has a gap between its segments, whether it was built, placed, split or dashed, and a closed
  path ends where it starts.
- A placed path, or a placed ruler's, has the same kinds of segments in the same order, with each point
  scaled and moved, and is closed just when the original is.
- `path.placed` and `ruler.placed` refuse exactly the scales and coordinates that they say they do, the
  scale first. That includes a point that's only out of range once your type holds it. A ruler is never
  placed where `path.ruler` would refuse its accuracy. That it's placed everywhere else, and that its
  distances meet that accuracy, are only tested.
- A split keeps every other segment as it was, and its halves meet exactly, at the point of the
  position that you gave, even at a joint.
- Each edge of an outline is the chord of a piece whose control points are within the tolerance of
  it. The pieces come from halving the path's segments, in order, with none left out.
- `path`, `closed_path`, `path.point_at`, `split`, `section` and `flatten` refuse exactly the
  coordinates, positions and tolerances that they say they do.
- `flatten` never gives more points than the limit. It refuses for the limit just when the whole
  outline has more, and the tolerance isn't too fine.
- A nearest point is the path's point at the position that comes with it, and its distance is that
  point's. That no other point is nearer is only tested.
- The distances at which dashes are laid are on the path, in order, and don't overlap. That they
  follow the pattern, and that the path is cut at those distances, is only tested.
- Dashing never gives more dashes than the limit. That it gives them all when they fit is only tested.
- `stroke` and `stroke_dashes` refuse exactly the widths, miter limits, tolerances and changes in z
  that they say they do, and the limit on points never hides one of those. Each polygon ends with its
  first point, and they never have more points than the limit. That they're all given when they fit,
  and everything about their shape, is only tested.
- Every position that a ruler gives is on the path.
- No index goes out of range, apart from those that are checked at run time, as below.

### What's checked at run time
The proofs are about calls that return. A few internal assumptions are checked on every call, and
panic if they fail. The main ones are that halving reaches any tolerance or accuracy that was accepted
for an outline, a length or a nearest point, and that a ruler's table covers its path.

## The tests in detail
- Lengths, distances, samples, directions, nearest points and where dashes lie are compared with
  known answers and with a slow textbook model, on generated paths that are full of cusps, loops and
  segments of no length.
- So are outlines, bounds, splits and sections, with about 2e-14 allowed for rounding, which is much
  less than the proofs allow. No computed point may fall outside the bounds at all.
- Beyond the proofs' range, from about 1e-96 to 1e100, those four give exactly the answers that they
  give at an ordinary size, scaled.
- Later laps are compared with the model too, and with known lengths at 1,000 times the finest
  accuracy. So that they hold, a closed path is measured up to 1,000 times more finely than you ask.
- Placed rulers are compared with their originals, with the model, and with new rulers for the placed
  paths, at sizes from 1e-200 to 1e90.
- Strokes and stroked dashes are compared with a slow model of the true stroke, at sampled points, for
  the tolerance in both directions and for negative winding. Round strokes are searched for cracks and
  pinholes with exact arithmetic, on paths that miss their cusps by anything from 1e-16 to 0.1. Straight
  cubics are stroked at each least speed that's within rounding of a standstill. That stroking never
  crashes is tested in these ways, and isn't proved.
- That a longer distance never gives an earlier position is tested down to neighboring floats, around
  joints, cusps and other places, on placed rulers and on later laps.
- That a ruler moves a distance onto a joint is tested from just inside and just outside its slack.
- Nothing is proved about time. Patterns that repeat 1e12 times are tested, and so are lookups on tracks
  that stand still for long. test/largest.stet runs a circle of a million segments, where each call takes
  up to about a second, or two to stroke a million dashes or make ten million points. Cusps and stops
  are slower to measure: a million of them can take over 20 seconds and 4 GB. `nearest` can be slower
  where a whole path is about equally near: from a circle's center, at the finest accuracy, it takes
  about a second for each time that it goes round.
