// Tries the rules that must hold of every stroke, against the model in true_stroke.tests.
import bezier { Cap, Join }
import math { tau }
import random { Rng }
import ./filling { area, winding }
import ./shapes { Frame, Pattern, Point2, Point3, Shape, map_points, world, xy, xyz }
import ./true_stroke { Style, TrueStroke, distance_to_edge, turned }

// A stroke's polygons, which are in a frame, beside the true stroke, which is on the frame's grid.
data Trial { polygons: List<List<Point2>>, frame: Frame, truth: TrueStroke, tolerance: F64 }

fn flat(polygons: [List<Point3>]) -> List<List<Point2>> {
  polygons.map(polygon => polygon.map(corner => corner.xy()))
}

fn Trial.on_grid(self, point: Point2) -> Point2 {
  point.map(x => (x - @frame.offset) / @frame.unit)
}

fn Trial.in_frame(self, point: Point2) -> Point2 { point.map(x => x * @frame.unit + @frame.offset) }

fn Trial.is_near_edge(self, point: Point2, distance: F64) -> Bool {
  for polygon in @polygons {
    for i in 1..polygon.size {
      if distance_to_edge(point, polygon[i - 1], polygon[i]) <= distance { return true }
    }
  }

  false
}

// Points on the polygons' edges, as nearly as rounding allows. Small polygons get their turn too.
fn Trial.some_edge_points(self, edit rng: Rng) -> List<Point2> {
  var points = List<Point2>()
  for _ in 0..min(@polygons.size, 1) * 40 {
    polygon = @polygons[rng.below(@polygons.size)]
    i = rng.between(1, polygon.size - 1)
    points.extend([polygon[i], polygon[i - 1] + (polygon[i] - polygon[i - 1]) * rng.float()])
  }

  points
}

fn Trial.check_tolerance(self, edit rng: Rng) {
  for point in @truth.some_points(edit rng).map(each => @in_frame(each)) {
    expect winding(@polygons, point) > 0 or @is_near_edge(point, @tolerance * @frame.unit)
  }

  for on_edge in @some_edge_points(edit rng) {
    expect @truth.is_within(@on_grid(on_edge), @tolerance)

    // A sliver that runs the wrong way would be just beside an edge.
    step = turned(xy(@frame.unit, 0), tau * rng.float()) * 1e-8.pow(rng.float())
    point = on_edge + step
    turns = winding(@polygons, point)
    expect turns >= 0 or @is_near_edge(point, 1e-14 * (@frame.unit + point.max_abs_component()))
    if turns > 0 { expect @truth.is_within(@on_grid(point), @tolerance) }
  }
}

fn Trial.check_for_cracks(self, radius: F64, edit rng: Rng) {
  depth = radius - @tolerance
  if depth <= 0.0 { return }

  for point in @truth.some_points_near_path(depth, edit rng) {
    expect winding(@polygons, @in_frame(point)) > 0
  }

  // A crack would be between two edges.
  for point in @some_edge_points(edit rng) {
    expect winding(@polygons, point) > 0 or not @truth.is_near_path(@on_grid(point), depth)
  }
}

// These are in units of a shape's grid.
table Width | units: F64 {
  hair      | 0.004
  thin      | 0.3
  wide      | 3.0
  vast      | 40.0
}

table Tolerance | units: F64 {
  coarse        | 0.7
  fair          | 0.03
  fine          | 0.001
}

data Settings { width: Width, tolerance: Tolerance, cap: Cap, join: Join, is_limit_low: Bool }

// No corner on the grid ties with either miter limit.
fn Settings.style(self, frame: Frame) -> Style {
  width = min(@width.units, 0.99e100 / frame.unit)
  Style { width, cap: @cap, join: @join, miter_limit: if @is_limit_low { 1.37 } else { 47.3 } }
}

fn check(
  path: bezier.Path<Point3>,
  on_grid: bezier.Path<Point3>,
  frame: Frame,
  settings: Settings,
  seed: u64,
) {
  var rng = random.new(seed)
  for each in [settings, Settings { ..settings, cap: :round, join: :round }] {
    (style, tolerance) = (each.style(frame), each.tolerance.units)
    Style { width, cap, join, miter_limit } = style
    polygons = flat(path.stroke(width * frame.unit, tolerance * frame.unit, cap, join, miter_limit))
    expect polygons.all(polygon => polygon.size >= 4 and polygon.first() == polygon.last())

    trial = Trial { polygons, frame, truth: TrueStroke.of(on_grid, style), tolerance }
    trial.check_tolerance(edit rng)
    if cap == :round and join == :round { trial.check_for_cracks(width / 2.0, edit rng) }
  }
}

test "a stroke keeps to its tolerance, with no cracks and no negative winding" (
  shape: Shape,
  settings: Settings,
  seed: u64,
) {
  level = Shape { ..shape, is_3d: false }
  check(level.path(), Shape { ..level, frame: :whole }.path(), shape.frame, settings, seed)
}

type Digits = Int where 1 <= it <= 7

// This makes hairpins of cusps, hooks of ends at rest, and tiny segments of those with no length.
fn nudged(shape: Shape, digits: Digits, seed: u64) -> bezier.Path<Point3> {
  var rng = random.new(seed)
  path = Shape { ..shape, is_3d: false, is_closed: false, frame: :whole }.path()
  segments = map_points(path.segments(), point => {
    point + xyz(rng.float() - 0.5, rng.float() - 0.5, 0) * 0.1.powi(digits)
  })

  if shape.is_closed {
    world.closed_path(path.start(), segments)
  } else {
    world.path(path.start(), segments)
  }
}

test "so does the stroke of a path that only just misses its cusps" (
  shape: Shape,
  digits: Digits,
  settings: Settings,
  seed: u64,
) {
  path = nudged(shape, digits, seed)
  check(path, path, :whole, settings, seed)
}

// Two dots that are joined can be apart by rounding, and then butt caps give a polygon with no
// area.
fn with_area(polygons: [List<Point3>]) -> List<List<Point2>> {
  flat(polygons).filter(polygon => area([polygon]).abs() > 1e-12)
}

test "so does each dash's stroke, and they come in order" (
  shape: Shape,
  pattern: Pattern,
  offset: i8,
  settings: Settings,
  seed: u64,
) {
  if pattern.sum() == 0 { return }

  // These lengths never end a dash just at a cusp, where rounding would say whether it has a disc.
  var rng = random.new(seed)
  ruler = Shape { ..shape, is_3d: false, frame: :whole }.path().ruler(1e-9)
  step = max(ruler.length(), 1.0) / 7.3719
  (lengths, start) = (pattern.map(steps => F64(steps) * step), F64(offset) * step)
  (style, tolerance) = (settings.style(:whole), settings.tolerance.units)
  Style { width, cap, join, miter_limit } = style
  polygons =
    with_area(ruler.stroke_dashes(lengths, width, tolerance, cap, join, miter_limit, start))

  var done = 0
  for dash in ruler.dash(lengths, start) {
    // A dot's direction isn't in its path.
    if dash.length(1e-9) < 1e-12 {
      if cap != :butt {
        expect polygons[done].all(corner => (corner - dash.start().xy()).length() <= 0.71 * width)
        expect winding(polygons[done..=done], dash.start().xy()) == 1
        done += 1
      }

      continue
    }

    count = with_area(dash.stroke(width, tolerance, cap, join, miter_limit)).size
    (own, truth) = (copy polygons[done..done + count], TrueStroke.of(dash, style))
    Trial { polygons: own, frame: :whole, truth, tolerance }.check_tolerance(edit rng)
    done += count
  }

  expect done == polygons.size
}
