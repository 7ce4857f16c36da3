// The paths that the tests share: a few by hand, and a type for generating more.
import bezier { Position, Segment, Space }
import vectors { Vec2, Vec3, vec2, vec3 }

pub type Point2 = Vec2<F64>
pub type Point3 = Vec3<F64>

pub fn xy(x: F64, y: F64) -> Point2 { vec2(x, y) }
pub fn xyz(x: F64, y: F64, z: F64) -> Point3 { vec3(x, y, z) }
pub fn at(segment: Int, t: F64) -> Position { Position { segment, t } }

fn x_2d(point: Point2) -> F64 { point.x }
fn y_2d(point: Point2) -> F64 { point.y }
fn coordinate(point: Point3, axis: vectors.Axis) -> F64 { point.component(axis) }

pub const plane = Space<Point2>.new_2d(x_2d, y_2d, xy)
pub const world = Space<Point3>.new_3d(coordinate(_, 0), coordinate(_, 1), coordinate(_, 2), xyz)

// The same kinds of segments, with a function applied to each point.
pub fn map_points<From: Owned, To: Owned>(
  segments: [Segment<From>],
  f: fn(From) -> To,
) -> List<Segment<To>> {
  segments.map(segment => match segment {
    :line_to(a) => :line_to(f(a))
    :quadratic_to(a, b) => :quadratic_to(f(a), f(b))
    :cubic_to(a, b, c) => :cubic_to(f(a), f(b), f(c))
  })
}

// Its top is at (50, 75), and its length is exactly 200.
pub fn arch() -> bezier.Path<Point2> {
  plane.path(xy(0, 0), [:cubic_to(xy(0, 100), xy(100, 100), xy(100, 0))])
}

// With the line back along its base, it's 300 long.
pub fn closed_arch() -> bezier.Path<Point2> { plane.closed_path(xy(0, 0), arch().segments()) }

// It runs along the x axis from the origin.
pub fn line(length: F64) -> bezier.Path<Point2> { plane.path(xy(0, 0), [:line_to(xy(length, 0))]) }

// It goes out along the x axis to 4 units, and comes back to 3, so it's 5 units long.
pub fn hairpin(unit: F64 = 1.0) -> bezier.Path<Point2> {
  plane.path(xy(0, 0), [:quadratic_to(xy(6.0 * unit, 0), xy(3.0 * unit, 0))])
}

// It has a cusp at t = 0.5, which is at (0.5, 0.75) units. It's √8 - 1 units long.
pub fn spike(unit: F64 = 1.0) -> bezier.Path<Point2> {
  plane.path(xy(0, 0), [:cubic_to(xy(unit, unit), xy(0, unit), xy(unit, 0))])
}

// Its sides are 10 long.
pub fn square() -> bezier.Path<Point2> {
  plane.closed_path(xy(0, 0), [:line_to(xy(10, 0)), :line_to(xy(10, 10)), :line_to(xy(0, 10))])
}

// Generated points are on a small grid, so that they often coincide or line up, which makes cusps,
// loops, segments of no length and curves that double back.
pub type Coordinate = Int where -3 <= it <= 3
pub data GridPoint { x: Coordinate, y: Coordinate, z: Coordinate }
pub type Segments = List<Segment<GridPoint>> where it.size <= 4

// The grid's spacing, and how far it is from the origin.
pub table Frame | unit: F64 | offset: F64 {
  whole         | 1.0       | 0.0
  inexact       | 0.1       | 0.7
  distant       | 1.3       | -1e5
  tiny          | 1e-80     | 0.0
  huge          | 3e99      | 0.0
}

pub data Shape { start: GridPoint, segments: Segments, is_closed: Bool, is_3d: Bool, frame: Frame }

pub fn Shape.in_frame(self, point: GridPoint) -> Point3 {
  on_grid = xyz(F64(point.x), F64(point.y), if @is_3d { F64(point.z) } else { 0.0 })
  on_grid * @frame.unit + xyz(@frame.offset, @frame.offset, 0)
}

pub fn Shape.path(self) -> bezier.Path<Point3> {
  (start, segments) = (@in_frame(@start), map_points(@segments, point => @in_frame(point)))
  if @is_closed { world.closed_path(start, segments) } else { world.path(start, segments) }
}

// What the tests allow for rounding, in both the package and the model.
pub fn Shape.rounding(self) -> F64 { 2e-14 * (3.0 * @frame.unit + @frame.offset.abs()) }

// A generated position, for a path of any size.
pub data Place { segment: u8, twelfths: u8 }

pub fn Place.on(self, path: bezier.Path<Point3>) -> Position {
  at(Int(@segment) % path.segment_count(), F64(@twelfths % 13) / 12.0)
}

// A generated accuracy, in units of a shape's grid.
pub table Accuracy | units: F64 {
  rough            | 0.5
  fair             | 1e-3
  fine             | 1e-6
}

pub type Steps = Int where 0 <= it <= 4

// A generated dash pattern, in steps of a size that the test chooses.
pub type Pattern = List<Steps> where 1 <= it.size <= 5

// One side of a staircase, which is a whole number of steps long, however it's drawn.
pub type Drawing = line | quadratic | cubic_from_rest
pub data Side { extra_steps: Steps, drawing: Drawing }
pub type Sides = List<Side> where 1 <= it.size <= 8

pub fn staircase(sides: [Side], step: F64, origin: F64) -> bezier.Path<Point2> {
  var segments = List<Segment<Point2>>(), across = 0, up = 0, pen = xy(origin, origin)
  for i, side in sides {
    if i % 2 == 0 { across += 1 + side.extra_steps } else { up += 1 + side.extra_steps }
    end = xy(origin + F64(across) * step, origin + F64(up) * step)
    segments.push(match side.drawing {
      :line => :line_to(end)
      :quadratic => :quadratic_to((pen + end) * 0.5, end)
      :cubic_from_rest => :cubic_to(pen, end, end)
    })

    pen = end
  }

  plane.path(xy(origin, origin), segments)
}
