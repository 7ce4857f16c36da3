import bezier { Bounds }
import ./model
import ./refusals { offered }
import ./shapes { Point3, Shape, arch, hairpin, plane, square, world, xy, xyz }

test "lines flatten to their own corners" {
  expect square().flatten(1e-9) == [xy(0, 0), xy(10, 0), xy(10, 10), xy(0, 10), xy(0, 0)]
  expect plane.path(xy(1, 2), []).flatten(1) == [xy(1, 2), xy(1, 2)]
}

test "a curve is halved only while its control points are too far from the chord" {
  expect arch().flatten(each(100.0, F64.infinity())) == [xy(0, 0), xy(100, 0)]
  expect arch().flatten(99) == [xy(0, 0), xy(50, 75), xy(100, 0)]
}

test "a curve that overshoots along its own chord isn't taken for flat" {
  expect hairpin().flatten(0.01).any(corner => corner.x >= 3.99)
}

test "a loop whose chord has no length isn't taken for flat" {
  teardrop = plane.path(xy(0, 0), [:cubic_to(xy(4, 4), xy(-4, 4), xy(0, 0))])
  expect teardrop.flatten(0.01).any(corner => corner.y >= 2.99)
}

test "a tolerance that's too fine, or isn't one at all, is refused" {
  tolerance = each(0.9e-10, 0.0, -1.0, F64.nan())
  expect offered(() => arch().flatten(tolerance)) == 1e-10
  expect offered(() => plane.path(xy(0, 0), []).flatten(1e-101)) == 1e-100
}

test "far from the origin, the finest tolerance is coarser, and can be reached" {
  hump = plane.path(xy(-1e12, 0), [:quadratic_to(xy(-1e12, 1000), xy(-1e12 + 1000.0, 0))])
  expect offered(() => hump.flatten(0.5)) == 1.0
  expect 10 < hump.flatten(1).size < 100
}

table Fineness | units: F64 {
  coarse       | 1.0
  medium       | 0.1
  fine         | 0.004
}

fn distance_to_outline(point: Point3, corners: [Point3]) -> F64 {
  var least = F64.infinity()
  for i in 1..corners.size {
    least = min(least, model.distance_to_edge(point, corners[i - 1], corners[i]))
  }

  least
}

test "no part of the curve is left out of the outline" (shape: Shape, fineness: Fineness) {
  path = shape.path()
  tolerance = fineness.units * shape.frame.unit
  corners = path.flatten(tolerance)
  expect corners.first() == path.start() and corners.last() == path.end()
  for controls in model.curves(path) {
    for step in 0..=41 {
      point = model.point(controls, F64(step) / 41.0)
      expect distance_to_outline(point, corners) <= tolerance + shape.rounding()
    }
  }
}

fn stays_near(path: bezier.Path<Point3>, tolerance: F64, rounding: F64) -> Bool {
  corners = path.flatten(tolerance)
  curves = model.curves(path)
  for i in 1..corners.size {
    point = corners[i - 1].mix(corners[i], 0.45)
    allowed = tolerance + rounding
    if not curves.any(controls => model.distance_to_curve(point, controls) <= allowed) {
      return false
    }
  }

  true
}

test "the outline never strays from the curve" (shape: Shape, fineness: Fineness) {
  expect stays_near(shape.path(), fineness.units * shape.frame.unit, shape.rounding())
}

test "nor does it in a hairpin, whose two sides are almost equally near" {
  narrow = world.path(xyz(0.9, 0.5, 0.2), [
    :cubic_to(xyz(1, 1, 0.3), xyz(0.9, 0.9, 0.3), xyz(1, 0.5, 0.2)),
  ])
  expect stays_near(narrow, 4e-4, 0)
}

test "the outline stays inside the bounds, with no allowance for rounding" (shape: Shape) {
  path = shape.path()
  Bounds { min: low, max: high } = path.bounds()
  corners = path.flatten(1e-4 * shape.frame.unit)
  expect corners.all(corner => corner.max(low) == corner and corner.min(high) == corner)
}
