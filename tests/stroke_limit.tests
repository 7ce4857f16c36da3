import bezier { Cap, Join, TooManyPoints }
import ./filling { point_count }
import ./shapes { Shape, arch, line, plane, xy }

test "a limit gives every point if they fit, and refuses if they don't" (
  shape: Shape,
  cap: Cap,
  join: Join,
  is_wide: Bool,
) {
  path = Shape { ..shape, is_3d: false }.path()
  (unit, ruler) = (shape.frame.unit, path.ruler(1e-6 * shape.frame.unit))
  (width, tolerance) = (if is_wide { 3.0 * unit } else { 0.1 * unit }, 0.05 * unit)
  pattern = [0.0, 0.5 * unit, 3.0 * unit, unit]

  solid = path.stroke(width, tolerance, cap, join)
  expect path.stroke(width, tolerance, cap, join, point_limit: point_count(solid)) == solid
  if Size.of(point_count(solid) - 1) is some(less) {
    expect path.stroke(width, tolerance, cap, join, point_limit: less) fails TooManyPoints { limit }
      and limit == less
  }

  dashed = ruler.stroke_dashes(pattern, width, tolerance, cap, join)
  expect ruler.stroke_dashes(pattern, width, tolerance, cap, join, point_limit: point_count(dashed))
    == dashed
  if Size.of(point_count(dashed) - 1) is some(less) {
    expect ruler.stroke_dashes(
      pattern,
      width,
      tolerance,
      cap,
      join,
      point_limit: less,
    ) fails TooManyPoints { limit } and limit == less
  }
}

test "more than ten million points are refused" {
  set_time_limit(120s)
  ruler = line(1e6).ruler(0.001)
  expect ruler.stroke_dashes([1, 1], 100, 0.01, :round) fails TooManyPoints { limit: 10_000_000 }
}

// Each of these has tens of thousands of points or more. Making them each time would run out of
// time.
test "a refusal costs no more than the limit's worth of points" {
  path = each(arch(), plane.path(xy(0, 0), []), line(1))
  for _ in 0..5_000 {
    expect path.stroke(1, 1e-9, :round, point_limit: 10) fails TooManyPoints { limit: 10 }
  }
}
