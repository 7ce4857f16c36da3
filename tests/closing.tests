import bezier { Direction, Segment }
import ./shapes { Point2, at, plane, xy }

const down = Direction { x: 0, y: -1, z: 0 }

// A triangle's sides, from (0.3, 0) round to this x.
fn sides_back_to(x: F64) -> List<Segment<Point2>> {
  [:line_to(xy(1, 0)), :line_to(xy(0.3, 1)), :line_to(xy(x, 0))]
}

test "a gap that's only rounding is closed without a line" {
  path = plane.closed_path(xy(0.3, 0), sides_back_to(0.1 + 0.2))
  expect path.segments() == sides_back_to(0.3)

  ruler = path.ruler(1e-6)
  expect ruler.direction_at(ruler.length()) == down
  expect path.flatten(0.1).size == 4
}

test "a control point that sits on the last point moves with it" {
  end = xy(0.1 + 0.2, 0)
  path = plane.closed_path(xy(0.3, 0), [:line_to(xy(1, 0)), :cubic_to(xy(0.3, 1), end, end)])
  expect path.segments() == [:line_to(xy(1, 0)), :cubic_to(xy(0.3, 1), xy(0.3, 0), xy(0.3, 0))]
  expect path.direction_at(at(1, 1)) == down
}

test "a wider gap gets a line, and an open path keeps its end" {
  wide = sides_back_to(0.3 + 1e-12)
  expect plane.closed_path(xy(0.3, 0), wide).segments() == wide + [:line_to(xy(0.3, 0))]
  expect plane.path(xy(0.3, 0), sides_back_to(0.1 + 0.2)).end() == xy(0.1 + 0.2, 0)
}
