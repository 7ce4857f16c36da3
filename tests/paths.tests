import bezier { BadCoordinate, BadPosition, Segment, Space }
import ./model
import ./shapes { Place, Point2, Shape, arch, at, plane, square, world, xy, xyz }

test "a path gives back what it was made from" {
  segments: List<Segment<Point2>> = [
    :line_to(xy(1, 2)),
    :quadratic_to(xy(3, 4), xy(5, 6)),
    :cubic_to(xy(7, 8), xy(9, 10), xy(11, 12)),
  ]
  path = plane.path(xy(-1, 0), segments)
  expect path.start() == xy(-1, 0) and path.end() == xy(11, 12)
  expect path.segments() == segments and not path.is_closed()
}

test "closing a path adds a line only if there's a gap" {
  expect square().is_closed() and square().segment_count() == 4
  expect square().segments()[3] == :line_to(xy(0, 0))
  expect plane.closed_path(xy(0, 0), square().segments()).segment_count() == 4
}

test "a path with no segments is a dot" {
  expect plane.path(xy(1, 2), []).segments() == [:line_to(xy(1, 2))]
  expect plane.closed_path(xy(1, 2), []).segments() == [:line_to(xy(1, 2))]
}

test "a coordinate that can't be worked with is refused" {
  bad = each(F64.nan(), F64.infinity(), -1.1e100)
  point = each(xyz(bad, 0, 0), xyz(0, bad, 0), xyz(0, 0, bad))
  good = xyz(1e100, -1e100, 0)
  expect world.path(good, [:line_to(good)]) succeeds
  expect world.path(point, []) fails BadCoordinate { .. }
  expect world.closed_path(good, [:cubic_to(good, point, good)]) fails BadCoordinate { .. }
}

test "a position that isn't on the path is refused" {
  position = each(at(-1, 0.5), at(1, 0), at(0, -0.1), at(0, 1.1), at(0, F64.nan()))
  expect arch().point_at(position) fails BadPosition { .. }
}

test "points agree with the Bernstein form" (shape: Shape, place: Place) {
  path = shape.path()
  position = place.on(path)
  expected = model.point(model.curves(path)[position.segment], position.t)
  expect model.distance(path.point_at(position), expected) <= shape.rounding()
}

test "a level line stays exactly level" (t: u8) {
  line = plane.path(xy(0.1, 0.7), [:cubic_to(xy(0.2, 0.7), xy(5, 0.7), xy(9.9, 0.7))])
  expect line.point_at(at(0, F64(t) / 255.0)).y == 0.7
}

// This one has whole coordinates, and owns memory.
data Pin { column: Int, row: Int, label: Text }

fn column(pin: Pin) -> F64 { F64(pin.column) }
fn row(pin: Pin) -> F64 { F64(pin.row) }

fn pin(x: F64, y: F64) -> Pin {
  Pin { column: x.round().to_int_clamped(), row: y.round().to_int_clamped(), label: "pin" }
}

test "any type can be a point" {
  path = Space<Pin>.new_2d(column, row, pin).path(pin(0, 0), [:line_to(pin(10, 20))])
  expect path.point_at(at(0, 0.33)) == pin(3, 7)
}
