import bezier { BadPattern, BadStroke, Cap, TooFine, TooManyPoints }
import ./filling { covers_only }
import ./shapes { arch, line, plane, spike, square, world, xy, xyz }

test "a dot's square faces the way that the path is going" {
  ruler = plane.path(xy(0, 0), [:line_to(xy(30, 40))]).ruler(1e-6)
  [_, middle, _] = ruler.stroke_dashes([0, 25], 2, 0.01, :square) else panic("three squares")
  expect middle.size == 5 and covers_only([middle], [xy(15, 21.2)], [xy(15.9, 20.9)])
  expect ruler.stroke_dashes([0, 25], 2, 0.01).is_empty()

  dot = plane.path(xy(15, 20), [])
  polygons =
    each(dot.stroke(2, 0.01, :square), dot.ruler(1).stroke_dashes([0, 25], 2, 0.01, :square))
  expect covers_only(polygons, [xy(15.9, 20.9)], [xy(15, 21.2)])
}

test "a dot at a joint faces the way that the path arrives, whichever side rounding puts it" {
  ruler = plane.path(xy(0, 0), [:line_to(xy(10, 0)), :line_to(xy(13, 4))]).ruler(1e-6)
  polygons = ruler.stroke_dashes([0, 10.0 + each(-1e-12, 0.0, 1e-12)], 2, 0.01, :square)
  expect polygons[1] == [xy(9, -1), xy(11, -1), xy(11, 1), xy(9, 1), xy(9, -1)]
}

test "a dash that's far shorter than its coordinates still has the path's direction" {
  ruler = arch().ruler(1e-9)
  [polygon] =
    ruler.stroke_dashes([1e-12, 500], 2, 1e-6, :square, offset: -60) else panic("one dash")
  (center, direction) = (ruler.point_at(60), ruler.direction_at(60) else panic("it moves"))
  ahead = xy(direction.x, direction.y)
  corners =
    [ahead + ahead.perpendicular(), ahead - ahead.perpendicular()].flat_map(way => [way, -way])
  expect covers_only(
    [polygon],
    corners.map(way => center + way * 0.99999),
    corners.map(way => center + way * 1.00001),
  )
}

test "a dash through a closed path's start has a join there, and one with no gap has no caps" {
  ruler = square().ruler(1e-6)
  polygons = ruler.stroke_dashes([6, 4], 2, 0.01, offset: 3)
  expect polygons.size == 4 and covers_only(polygons[3..], [xy(-0.9, -0.9)], [xy(3.1, 0)])
  expect ruler.stroke_dashes([1, 0], 2, 0.01, each(Cap.all), :bevel)
    == square().stroke(2, 0.01, join: :bevel)
}

test "dashes keep their path's z, and have no polygons if the width is 0" {
  ruler = world.path(xyz(0, 0, 7), [:line_to(xyz(10, 0, 7))]).ruler(1e-6)
  polygons = ruler.stroke_dashes([0, 1, 2, 3], 2, 0.01, :round)
  expect polygons.size == 4 and polygons.all(polygon => polygon.all(corner => corner.z == 7.0))
  expect ruler.stroke_dashes([0, 1, 2, 3], 0, 0.01, each(Cap.all)).is_empty()
}

test "a dashed stroke has the refusals of both, and the limit on points comes last" {
  (ruler, width) = (line(200).ruler(1e-6), each(0.0, 2.0))
  expect ruler.stroke_dashes([1, 1], -1, 0.01, point_limit: 0) fails BadStroke.bad_width(_)
  expect ruler.stroke_dashes([1, 1], width, 1e-11, point_limit: 0) fails TooFine { .. }
  expect ruler.stroke_dashes([1, -1], width, 0.01, point_limit: 0) fails BadPattern.bad_length(_)
  expect ruler.stroke_dashes(
    [1, 1],
    width,
    0.01,
    offset: F64.nan(),
    point_limit: 0,
  ) fails BadPattern.bad_offset(_)
  expect ruler.stroke_dashes(
    [1, 1],
    width,
    0.01,
    dash_limit: 99,
    point_limit: 0,
  ) fails BadPattern.too_many_dashes(99)
  expect ruler.stroke_dashes(
    [1e-7, 1e-7],
    width,
    0.01,
    point_limit: 0,
  ) fails BadPattern.too_many_dashes(1_000_000)
  expect ruler.stroke_dashes([1, 1], 2, 0.01, dash_limit: 100, point_limit: 500).size == 100
  expect ruler.stroke_dashes([1, 1], 2, 0.01, point_limit: 499) fails TooManyPoints { limit: 499 }

  slope = world.path(xyz(0, 0, 0), [:line_to(xyz(9, 0, 0)), :line_to(xyz(9, 0, 1))]).ruler(1e-6)
  expect slope.stroke_dashes([1, 100], width, 0.01) fails BadStroke.not_level
}

test "a dashed stroke's faults come one at a time, in order" {
  slope = world.path(xyz(0, 0, 0), [:line_to(xyz(1, 0, 1))]).ruler(0.001)
  expect slope.stroke_dashes(
    [-1],
    -1,
    0,
    miter_limit: 0.5,
    point_limit: 0,
  ) fails BadStroke.bad_width(_)
  expect slope.stroke_dashes(
    [-1],
    2,
    0,
    miter_limit: 0.5,
    point_limit: 0,
  ) fails BadStroke.bad_miter_limit(_)
  expect slope.stroke_dashes([-1], 2, 0, point_limit: 0) fails BadStroke.not_level

  level = world.path(xyz(0, 0, 0), [:line_to(xyz(1, 0, 0))]).ruler(0.001)
  expect level.stroke_dashes([-1], 2, 0, point_limit: 0) fails TooFine { finest, .. }
    and finest == 2e-9
  expect level.stroke_dashes([-1], 2, 0.1, point_limit: 0) fails BadPattern.bad_length(length)
    and length == -1.0
  expect level.stroke_dashes([1], 2, 0.1, point_limit: 0) fails TooManyPoints { limit: 0 }
}

test "the finest tolerance goes by the whole path, even if the only dash is near the origin" {
  ruler = line(1e6).ruler(0.001)
  expect ruler.stroke_dashes([1, 2e6], 2, 1e-7) fails TooFine { finest, .. } and finest == 1e-6
  expect ruler.stroke_dashes([1, 2e6], 2, 1e-5)
    == [[xy(0, -1), xy(1, -1), xy(1, 1), xy(0, 1), xy(0, -1)]]
}

test "a dash has a cusp's disc only if it goes past it" {
  // The cusp is at (50, 75), about 91.42 along.
  ruler = spike(100).ruler(0.001)
  expect covers_only(ruler.stroke_dashes([91, 1000], 10, 0.01), [], [xy(50, 79.9)])
  expect covers_only(ruler.stroke_dashes([92, 1000], 10, 0.01), [xy(50, 79.9)], [xy(50, 80.1)])
}
