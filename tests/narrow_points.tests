// Placing with point types that hold less than an F64 does.
import bezier { BadCoordinate, BadScale, Space, TooFine }
import vectors { Axis, Vec2, Vec3, vec2, vec3 }
import ./refusals { refused_coordinate }
import ./shapes { GridPoint, Point3, Shape, arch, map_points, xy }

type Single = Vec2<F32>

fn x_of(point: Single) -> F64 { point.x }
fn y_of(point: Single) -> F64 { point.y }
fn single(x: F64, y: F64) -> Single { vec2(F32(x), F32(y)) }

const singles = Space<Single>.new_2d(x_of, y_of, single)

fn single_arch() -> bezier.Path<Single> {
  singles.path(single(0, 0), [:cubic_to(single(0, 100), single(100, 100), single(100, 0))])
}

test "a placed point that's too large for the point type is refused, even a control point" {
  hump = singles.path(single(0, 0), [:quadratic_to(single(0, 100), single(1, 0))])
  path = each(single_arch(), hump)
  expect path.placed(1e37, single(0, 0)) fails BadCoordinate { .. }
  expect path.ruler(0.001).placed(1e37, single(0, 0)) fails BadCoordinate { .. }
}

test "one that the point type can hold is placed" {
  expect single_arch().placed(1e36, single(0, 0)).end() == single(1e38, 0)
  expect (arch().placed(1e37, xy(0, 0)).end() - xy(1e39, 0)).length() <= 1e24
}

test "placing's faults keep their order, and the first bad point is the one that's reported" {
  expect single_arch().placed(F64.infinity(), single(1e39, 0)) fails BadScale { .. }
  expect refused_coordinate(() => single_arch().placed(1e37, single(-1e39, 0))) == -F64.infinity()

  // The start is only too large for an F32, and the end is too large for any path.
  line = singles.path(single(-1, 0), [:line_to(single(100, 0))])
  expect refused_coordinate(() => line.placed(1e99, single(0, 0))) == -F64.infinity()
  expect single_arch().ruler(0.001).placed(1e36, single(0, 0)) fails TooFine { .. }
}

test "a point that's too large for any path is refused as it is, and not as its type holds it" {
  line = singles.path(single(0, 0), [:line_to(single(2, 0))])
  expect line.placed(1e38, single(0, 0)) succeeds
  expect refused_coordinate(() => line.placed(1e39, single(0, 0))) == F64.infinity()
  expect refused_coordinate(() => line.placed(1e100, single(0, 0))) == 2e100
}

test "a placed path keeps the digits that its point type rounds away" {
  (away, back) = (single(1e9, 0), single(-1e9, 0))
  expect single_arch().placed(1, away).placed(1, back).segments() == single_arch().segments()
}

type Single3 = Vec3<F32>

fn coordinate(point: Single3, axis: Axis) -> F64 { point.component(axis) }
fn single_3d(x: F64, y: F64, z: F64) -> Single3 { vec3(F32(x), F32(y), F32(z)) }
fn narrowed(point: Point3) -> Single3 { single_3d(point.x, point.y, point.z) }

const singles_3d =
  Space<Single3>.new_3d(coordinate(_, 0), coordinate(_, 1), coordinate(_, 2), single_3d)

fn new_path(original: bezier.Path<Point3>) -> bezier.Path<Single3> fails BadCoordinate {
  singles_3d.path(narrowed(original.start()), map_points(original.segments(), narrowed))
}

// The largest F32 is about 3.4e38, so at these scales only some of the grid fits.
test "placing refuses just what a new path of the placed points would" (
  shape: Shape,
  to: GridPoint,
) {
  grid = Shape { ..shape, frame: :whole }
  (scale, offset) = (each(7e37, 1.2e38, 2e38, 4e38), narrowed(grid.in_frame(to) * 1e38))
  wide = grid.path().placed(scale, vec3(F64(offset.x), F64(offset.y), F64(offset.z)))
  expected = refused_coordinate(() => new_path(wide))

  path = new_path(grid.path())
  ruler = path.ruler(1e30)
  expect refused_coordinate(() => path.placed(scale, offset)) == expected
  expect refused_coordinate(() => ruler.placed(scale, offset)) == expected
  if expected is none {
    expect path.placed(scale, offset).segments() == new_path(wide).segments()
  }
}
