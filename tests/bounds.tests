import bezier { Bounds }
import ./model
import ./shapes { Shape, arch, at, plane, square, xy }

test "bounds reach the top of an arch, and not its control points" {
  Bounds { min: low, max: high } = arch().bounds()
  expect low == xy(0, 0) and high.x == 100.0
  expect 75.0 <= high.y <= 75.0 + 2e-12
}

test "bounds are exact if the extremes are at the joints" {
  expect square().bounds() == Bounds { min: xy(0, 0), max: xy(10, 10) }
  expect plane.path(xy(1, 2), []).bounds() == Bounds { min: xy(1, 2), max: xy(1, 2) }

  quarter = plane.path(xy(0.7, 0), [:cubic_to(xy(0.7, 0.4), xy(0.4, 0.7), xy(0, 0.7))])
  expect quarter.bounds() == Bounds { min: xy(0, 0), max: xy(0.7, 0.7) }
}

test "a cubic that's almost a quadratic still has its top found" {
  nudge = each(0.0, 1e-15, 1e-12, -1e-9)
  hump = plane.path(xy(0, 0), [:cubic_to(xy(1, 4), xy(2, 4.0 + nudge), xy(3, 0))])
  expect hump.bounds().max.y.is_near(3.0 + 0.375 * nudge, 1e-13)
}

test "a curve too small to square still has its top found" {
  hump = plane.path(xy(0, 0), [:cubic_to(xy(0, 4e-200), xy(1e-200, 4e-200), xy(1e-200, 0))])
  expect hump.bounds().max.y.is_near(3e-200, 1e-213)
}

test "bounds hold every computed point, with no allowance for rounding" (shape: Shape) {
  path = shape.path()
  Bounds { min: low, max: high } = path.bounds()
  for segment in 0..path.segment_count() {
    for step in 0..=60 {
      point = path.point_at(at(segment, F64(step) / 60.0))
      expect point.max(low) == point and point.min(high) == point
    }
  }
}

test "bounds touch the curve on every side" (shape: Shape) {
  path = shape.path()
  Bounds { min: low, max: high } = path.bounds()
  for axis in 0..3 {
    var lowest = F64.infinity(), highest = -F64.infinity()
    for controls in model.curves(path) {
      lowest = min(lowest, model.least(t => model.point(controls, t).component(axis)))
      highest = max(highest, -model.least(t => -model.point(controls, t).component(axis)))
    }

    expect low.component(axis).is_near(lowest, shape.rounding())
    expect high.component(axis).is_near(highest, shape.rounding())
  }
}
