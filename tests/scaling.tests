// The proofs stop at sizes of about 1e-20 and 1e20. Scaling by a power of two doesn't round, so a
// path of any other size should get exactly the answers that the proofs are about, scaled.
import bezier { Bounds }
import ./model
import ./shapes { Frame, Place, Point3, Shape, map_points, world }

fn scaled(path: bezier.Path<Point3>, factor: F64) -> bezier.Path<Point3> {
  world.path(path.start() * factor, map_points(path.segments(), point => point * factor))
}

fn ordinary(shape: Shape) -> bezier.Path<Point3> {
  Shape { ..shape, frame: each(Frame.whole, :inexact, :distant) }.path()
}

// These reach from the finest tolerance, 1e-100, to the largest coordinate, 1e100.
fn power_of_two() -> F64 { 2.0.powi(each(-320, -150, 150, 315)) }

test "an outline scales exactly" (shape: Shape) {
  (path, factor) = (ordinary(shape), power_of_two())
  expect scaled(path, factor).flatten(0.003 * factor)
    == path.flatten(0.003).map(corner => corner * factor)
}

test "bounds scale exactly" (shape: Shape) {
  (path, factor) = (ordinary(shape), power_of_two())
  Bounds { min: low, max: high } = path.bounds()
  expect scaled(path, factor).bounds() == Bounds { min: low * factor, max: high * factor }
}

test "splits and sections scale exactly" (shape: Shape, a: Place, b: Place) {
  (path, factor) = (ordinary(shape), power_of_two())
  (start, end) = if b.on(path).is_before(a.on(path)) {
    (b.on(path), a.on(path))
  } else {
    (a.on(path), b.on(path))
  }

  large = scaled(path, factor)
  expect model.curves(large.split(start).0) == model.curves(scaled(path.split(start).0, factor))
  expect model.curves(large.split(start).1) == model.curves(scaled(path.split(start).1, factor))
  expect model.curves(large.section(start, end))
    == model.curves(scaled(path.section(start, end), factor))
}
