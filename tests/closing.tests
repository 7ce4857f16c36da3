import bezier { Direction, Segment }
import ./model
import ./shapes { Point2, Point3, at, map_points, plane, world, xy, xyz }

const down = Direction { x: 0, y: -1, z: 0 }

// A triangle's sides, from (0.3, 0) round to this x.
fn sides_back_to(x: F64) -> List<Segment<Point2>> {
  [:line_to(xy(1, 0)), :line_to(xy(0.3, 1)), :line_to(xy(x, 0))]
}

test "a gap that's only rounding is closed without a line" {
  path = plane.closed_path(xy(0.3, 0), sides_back_to(0.1 + 0.2))
  expect path.segments() == sides_back_to(0.3)

  ruler = path.ruler(1e-6)
  expect ruler.direction_at(ruler.length()) == down
  expect path.flatten(0.1).size == 4
}

test "a control point that sits on the last point moves with it" {
  end = xy(0.1 + 0.2, 0)
  path = plane.closed_path(xy(0.3, 0), [:line_to(xy(1, 0)), :cubic_to(xy(0.3, 1), end, end)])
  expect path.segments() == [:line_to(xy(1, 0)), :cubic_to(xy(0.3, 1), xy(0.3, 0), xy(0.3, 0))]
  expect path.direction_at(at(1, 1)) == down
}

test "a wider gap gets a line, and an open path keeps its end" {
  wide = sides_back_to(0.3 + 1e-12)
  expect plane.closed_path(xy(0.3, 0), wide).segments() == wide + [:line_to(xy(0.3, 0))]
  expect plane.path(xy(0.3, 0), sides_back_to(0.1 + 0.2)).end() == xy(0.1 + 0.2, 0)
}

// In tenths. The rectangle's sides are at least 0.1 long, as is its corners' radius.
data Rounded { x: i16, y: i16, width: u8, height: u8, radius: u8 }

fn tenths(count: Int) -> F64 { F64(count) / 10.0 }

test "a rounded rectangle that's drawn by relative steps has just its own eight parts" (
  box: Rounded,
) {
  start = xy(tenths(box.x), tenths(box.y))
  radius = tenths(Int(box.radius) + 1)
  var segments = List<Segment<Point2>>(), pen = start, heading = xy(1, 0)
  for side in [box.width, box.height, box.width, box.height] {
    pen += heading * tenths(Int(side) + 1)
    segments.push(:line_to(pen))

    corner = pen + heading * radius
    heading = heading.perpendicular()
    pen = corner + heading * radius
    segments.push(:quadratic_to(corner, pen))
  }

  path = plane.closed_path(start, segments)
  ruler = path.ruler(1e-6)
  expect path.segment_count() == 8 and path.end() == start
  expect ruler.direction_at(ruler.length()) is some(direction) and direction.x.is_near(1.0, 1e-9)
  expect ruler.dash([0.1, ruler.length() - 0.1], 0.05).map(dash => dash.segment_count()) == [2]
}

// With so few places, points often sit on the last one, both in a run up to it and earlier.
type Spot = start | last | beside_last | far
type Route = List<Segment<Spot>> where it.size <= 4

// How far the last point is from the start on one axis, in units of the widest gap that's rounding.
table Miss | units: F64 {
  exact    | 0.0
  slight   | 0.01
  widest   | -1.0
  too_wide | 1.001
}

test "closing moves the points at the very end, or else adds a line" (
  route: Route,
  spot: Spot,
  misses: [Miss; 3],
) {
  size = each(1e-80, 3.0, 1e100)
  (start, far) = (xyz(0, 0, 0), xyz(0, -size, 0))
  last = xyz(misses[0].units, misses[1].units, misses[2].units) * (1e-14 * size)
  places = [start, last, last * 0.999, far]

  // The largest coordinate is a control point's.
  var segments: List<Segment<Point3>> = [:quadratic_to(far, far * 0.5)]
  ending: Segment<Spot> =
    each(:line_to(:last), :quadratic_to(spot, :last), :cubic_to(:last, spot, :last))
  segments.append(map_points(route + [ending], each => places[Int(each)]))

  drawn = model.curves(world.path(start, segments))
  closed = model.curves(world.closed_path(start, segments))
  if misses.has(:too_wide) {
    expect closed == drawn + [[last, start]]
    return
  }

  points = drawn.flat_map(controls => controls)
  kept = 1 + (points.find_last_where(point => point != last) else panic("one point is far"))
  expect closed.map(controls => controls.size) == drawn.map(controls => controls.size)
  expect closed.flat_map(controls => controls)
    == points[..kept] + List.filled(points.size - kept, start)
}
