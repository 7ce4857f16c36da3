import bezier { Direction }
import ./shapes { at, plane, xy }

test "a distance that misses a corner by rounding is at the corner" {
  (from, to, distance) = each((0.1, 0.3, 0.2), (0.3, 0.9, 0.6))
  path = plane.path(xy(from, 0), [:line_to(xy(to, 0)), :line_to(xy(to, 1))])
  ruler = path.ruler(1e-6)
  expect ruler.position_at(distance) == at(0, 1) and ruler.point_at(distance) == xy(to, 0)
  expect ruler.direction_at(distance) == Direction { x: 1, y: 0, z: 0 }

  (first, second) = path.split(ruler.position_at(distance))
  expect first.segment_count() == 1 and second.segment_count() == 1

  expect ruler.position_at(distance + 1e-9).segment == 1
  expect ruler.direction_at(distance + 1e-9) == Direction { x: 0, y: 1, z: 0 }
}

test "a distance that misses an end of a closed path by rounding doesn't go round again" {
  square = plane.closed_path(xy(0.2, 0.2), [
    :line_to(xy(0.3, 0.2)),
    :line_to(xy(0.3, 0.3)),
    :line_to(xy(0.2, 0.3)),
  ])
  ruler = square.ruler(1e-6)
  expect ruler.position_at(0.4) == at(3, 1) and ruler.position_at(-1e-16) == at(0, 0)

  (whole, dot) = square.split(ruler.position_at(0.4))
  expect whole.segments() == square.segments() and dot.segments() == [:line_to(xy(0.2, 0.2))]
}

// The last of such a curve is too short to change the ruler's sum.
test "a split at the exact distance of a joint where a curve comes to rest leaves no stub" {
  corner = xy(1, 0)
  path = plane.path(xy(0, 0), [:cubic_to(corner, corner, corner), :line_to(xy(1, 1))])
  ruler = path.ruler(1e-11)
  (first, second) = path.split(ruler.position_at(ruler.distance_at(at(0, 1))))
  expect first.segment_count() == 1 and second.segment_count() == 1
}
