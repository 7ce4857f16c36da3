import bezier { BadCoordinate, BadScale, Bounds, Direction }
import ./model
import ./refusals { refused_coordinate }
import ./shapes { GridPoint, Place, Shape, arch, at, line, plane, square, world, xy, xyz }

test "a placed arch is scaled and then moved, and the original stays" {
  original = arch()
  path = original.placed(0.5, xy(10, 20))
  expect path.start() == xy(10, 20) and not path.is_closed()
  expect path.segments() == [:cubic_to(xy(10, 70), xy(60, 70), xy(60, 20))]
  expect path.point_at(at(0, 0.5)) == xy(35, 57.5)

  Bounds { min: low, max: high } = path.bounds()
  expect low == xy(10, 20) and (high - xy(60, 57.5)).length() <= 1e-12
  expect original.end() == xy(100, 0)
}

test "a placed triangle is still closed" {
  triangle = plane.closed_path(xy(0, 0), [:line_to(xy(4, 0)), :line_to(xy(4, 3))])
  path = triangle.placed(2, xy(-1, 1))
  expect path.is_closed() and path.start() == xy(-1, 1)
  expect path.segments() == [:line_to(xy(7, 1)), :line_to(xy(7, 7)), :line_to(xy(-1, 1))]
  expect path.length(0.001) == 24.0
}

test "a path is placed on all three axes" {
  curve = world.path(xyz(1, 2, 3), [:quadratic_to(xyz(4, 5, 6), xyz(7, 8, 10))])
  path = curve.placed(3, xyz(1, 0, -1))
  expect path.start() == xyz(4, 6, 8)
  expect path.segments() == [:quadratic_to(xyz(13, 15, 17), xyz(22, 24, 29))]
}

test "a placed path's stroke has its width in the new units" {
  [polygon] = line(10).placed(3, xy(0, 5)).stroke(2, 0.01) else panic("there's one polygon")
  expect polygon.size == 5
  expect [xy(0, 4), xy(30, 4), xy(30, 6), xy(0, 6)].all(corner => polygon.has(corner))
}

test "a bad scale is refused, before a bad offset" {
  scale = each(0.0, -0.0, -1.0, F64.infinity(), F64.nan())
  _ = line(10).placed(scale, xy(each(0.0, F64.nan()), 0)) catch BadScale(refusal) {
    expect refusal.value.bits() == scale.bits()
    return
  }

  panic("it's refused")
}

test "an offset or a placed point is refused as a new path's would be" {
  expect line(10).placed(1, xy(F64.nan(), 0)) fails BadCoordinate { .. }
  expect refused_coordinate(() => line(10).placed(1e100, xy(0, 0))) == 1e101
  expect line(10).placed(F64.max_value(), xy(0, 0)) fails BadCoordinate { .. }
  expect line(10).placed(1, xy(0, -1e100)).end() == xy(10, -1e100)

  // Only the offset is too large here, and then only a control point.
  expect refused_coordinate(() => plane.path(xy(-1e100, 0), []).placed(1, xy(2e100, 0))) == 2e100
  hump = world.path(xyz(0, 0, 0), [:quadratic_to(xyz(0, 0, 1e100), xyz(1, 0, 0))])
  expect refused_coordinate(() => hump.placed(2, xyz(0, 0, 0))) == 2e100

  // A point may be too large until it's moved.
  expect plane.path(xy(1e100, 0), []).placed(2, xy(-1e100, 0)).end() == xy(1e100, 0)
}

test "a segment that rounds to a point stays, and takes its neighbor's direction" {
  step = plane.path(xy(0, 0), [:line_to(xy(1e-9, 0)), :line_to(xy(1e-9, 1))]).placed(1, xy(1e9, 0))
  expect step.segments() == [:line_to(xy(1e9, 0)), :line_to(xy(1e9, 1))]
  expect step.direction_at(at(0, 0.5)) == Direction { x: 0, y: 1, z: 0 }

  dot = square().placed(1e-30, xy(1, 1))
  expect dot.is_closed() and dot.segment_count() == 4 and dot.direction_at(at(0, 0)) is none
}

test "every point and position is the old one, scaled and moved" (
  shape: Shape,
  to: GridPoint,
  place: Place,
) {
  original = shape.path()
  unit = each(1e-90, 0.3, 7.0, 1e90)
  (scale, offset) = (unit / shape.frame.unit, xyz(F64(to.x), F64(to.y), F64(to.z)) * unit)
  path = original.placed(scale, offset)
  expect model.curves(path)
    == model.curves(original).map(controls => controls.map(point => point * scale + offset))
  expect path.is_closed() == shape.is_closed
  if shape.is_closed { expect path.end() == path.start() }

  position = place.on(original)
  miss = model.distance(path.point_at(position), original.point_at(position) * scale + offset)
  expect miss <= shape.rounding() * scale
}
