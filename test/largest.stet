// Runs each operation on a path of many segments, and on one curve at the finest tolerance.
import bezier { Segment, Space }
import math { tau }
import vectors { Vec2, vec2 }

type Point = Vec2<F64>

fn x_of(point: Point) -> F64 { point.x }
fn y_of(point: Point) -> F64 { point.y }
fn xy(x: F64, y: F64) -> Point { vec2(x, y) }

const plane = Space<Point>.new_2d(x_of, y_of, xy)

data WrongAnswer { step: Text }

fn check<E>(step: Str, is_right: fn() -> Bool fails E) fails E | WrongAnswer {
  start = Clock.monotonic()
  if not is_right() { fail WrongAnswer { step } }
  Console.print("{step}: {(Clock.monotonic() - start).ms()} ms")
}

// With this many arcs, it's the unit circle to within rounding.
fn circle(arcs: Size) -> bezier.Path<Point> {
  angle = tau / F64(arcs)
  handle = 4.0 / 3.0 * (angle / 4.0).tan()
  segments = List.filled_by(arcs, i => {
    (start, end) = (on_circle(angle * F64(i)), on_circle(angle * F64((i + 1) % arcs)))
    Segment<Point>.cubic_to(
      start + start.perpendicular() * handle,
      end - end.perpendicular() * handle,
      end,
    )
  })

  plane.closed_path(xy(1, 0), segments)
}

fn on_circle(angle: F64) -> Point { xy(angle.cos(), angle.sin()) }

fn check_long_path(size: Size) {
  path = circle(size)
  check("length", () => path.length(1e-11).is_near(tau, 1e-11))
  check("bounds", () => (path.bounds().max - xy(1, 1)).length() <= 1e-13)
  check("flatten", () => path.flatten(1.1e-12).all(corner => corner.length().is_near(1.0, 1e-13)))
  check("nearest", () => path.nearest(xy(3, 4), 1e-11).distance.is_near(4.0, 1e-11))
  check(
    "nearest to the center",
    () => path.nearest(xy(0, 0), 1.1e-12).distance.is_near(1.0, 1.1e-12),
  )

  ruler = path.ruler(1e-11)
  step = tau / F64(size)
  check("split", () => path.split(ruler.position_at(1)).0.length(1e-11).is_near(1.0, 2e-11))
  check("1,000 laps", () => {
    (path.ruler(1e-8).point_at(1.0 - 1000.0 * tau) - on_circle(1)).length() <= 1e-8
  })

  check("place", () => path.placed(0.3, xy(1, 2)).end() == xy(1.3, 2))
  check("place a ruler", () => ruler.placed(0.3, xy(1, 2)).length() == 0.3 * ruler.length())
  check("enlarge a ruler to its finest", () => {
    path.ruler(0.001).placed(1e8, xy(0, 0)).length().is_near(1e8 * tau, 0.001)
  })

  check("sample", () => {
    points = ruler.sample(size + 1)
    (points[size] - on_circle(tau * F64(size) / F64(size + 1))).length() <= 1e-11
  })

  check("dash", () => ruler.dash([0.7 * step, 0.3 * step], 0.2 * step).size == size)
  check("too many dashes", () => {
    _ = ruler.dash([1e-11, 1e-11]) catch refusal { return refusal == :too_many_dashes(1_000_000) }
    false
  })

  check("dash with no gap", () => ruler.dash([1e-11, 0]) is [whole] and whole.is_closed())
  check("stroke", () => {
    [outer, inner] = path.stroke(1, 1e-9) else return false
    is_circle(outer, 1.5) and is_circle(inner, 0.5)
  })

  check("stroke with a pen that swings", () => {
    path.stroke(4, 4e-9).count(polygon => polygon.any(corner => corner.length() > 2.9)) == 1
  })

  check("stroke dashes", () => {
    ruler.stroke_dashes([0.7 * step, 0.3 * step], 1, 1e-9, offset: 0.2 * step).size == size
  })

  check("too many points", () => {
    _ = ruler.stroke_dashes([step, step], 1, 1e-9, :round) catch bezier.TooManyPoints(refusal) {
      return refusal.limit == 10_000_000
    }

    false
  })
}

fn is_circle(polygon: [Point], radius: F64) -> Bool {
  polygon.all(corner => corner.length().is_near(radius, 1e-9))
}

fn check_long_pause(size: Size) {
  pause = List.filled(size, Segment<Point>.line_to(xy(1, 0)))
  track = plane.path(xy(0, 0), pause)
  check("directions in a pause", () => {
    for segment in 0..size {
      if track.direction_at(bezier.Position { segment, t: 0 })?.x != 1.0 { return false }
    }

    true
  })
}

fn check_finest_outline() {
  // This is the parabola y = x², whose gap below a chord is a quarter of its width squared.
  parabola = plane.path(xy(-1, 1), [:quadratic_to(xy(0, -1), xy(1, 1))])
  check("flatten at the finest", () => {
    corners = parabola.flatten(1e-12)
    for i in 1..corners.size {
      edge = corners[i] - corners[i - 1]
      if not (edge.x.powi(3) / 4.0 / edge.length() <= 1e-12) { return false }
    }

    corners.all(corner => corner.y.is_near(corner.x * corner.x, 1e-14))
  })

  zigzag = plane.path(xy(-1e100, -1e100), [
    :cubic_to(xy(1e100, 1e100), xy(-1e100, 1e100), xy(1e100, -1e100)),
  ])
  check("flatten at the largest and finest", () => zigzag.flatten(1e88).size < 5_000_000)
  check("stroke at the largest and finest", () => {
    polygons = zigzag.stroke(9e96, 1e88, :round)
    polygons.size >= 2 and polygons.all(polygon => polygon.all(corner => corner.is_finite()))
  })
}

fn check_longest_outline() {
  there = Segment<Point>.cubic_to(xy(0, 100), xy(100, 100), xy(100, 0))
  back = Segment<Point>.cubic_to(xy(100, 100), xy(0, 100), xy(0, 0))
  arches = plane.path(xy(0, 0), List.filled_by(1_000, i => if i % 2 == 0 { there } else { back }))
  check("too many corners", () => {
    _ = arches.flatten(1e-10) catch bezier.TooManyPoints(refusal) {
      return refusal.limit == 10_000_000
    }

    false
  })

  check("more corners than the usual limit", () => {
    arches.flatten(1e-6, point_limit: 20_000_000).size > 10_000_000
  })
}

fn check_most_points() {
  line = plane.path(xy(0, 0), [:line_to(xy(4e6, 0))]).ruler(0.001)
  check("ten million points", () => {
    polygons = line.stroke_dashes([1, 1], 2, 0.01, dash_limit: 2_000_000)
    polygons.sum(polygon => polygon.size) == 10_000_000
  })
}

fn main() {
  check_long_path(1_000_000)
  check_long_pause(1_000_000)
  check_finest_outline()
  check_longest_outline()
  check_most_points()
}
