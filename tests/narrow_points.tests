// Placing with point types that hold less than an F64 does.
import bezier { BadCoordinate, Space }
import vectors { Vec2, vec2 }
import ./shapes { arch, xy }

type Single = Vec2<F32>

fn x_of(point: Single) -> F64 { point.x }
fn y_of(point: Single) -> F64 { point.y }
fn single(x: F64, y: F64) -> Single { vec2(F32(x), F32(y)) }

const singles = Space<Single>.new_2d(x_of, y_of, single)

fn single_arch() -> bezier.Path<Single> {
  singles.path(single(0, 0), [:cubic_to(single(0, 100), single(100, 100), single(100, 0))])
}

test "a placed point that's too large for the point type is refused, even a control point" {
  hump = singles.path(single(0, 0), [:quadratic_to(single(0, 100), single(1, 0))])
  path = each(single_arch(), hump)
  expect path.placed(1e37, single(0, 0)) fails BadCoordinate { .. }
  expect path.ruler(0.001).placed(1e37, single(0, 0)) fails BadCoordinate { .. }
}

test "one that the point type can hold is placed" {
  expect single_arch().placed(1e36, single(0, 0)).end() == single(1e38, 0)
  expect (arch().placed(1e37, xy(0, 0)).end() - xy(1e39, 0)).length() <= 1e24
}
