import bezier { Segment }
import ./model
import ./refusals { finest_for, offered }
import ./shapes { Accuracy, Point2, Shape, arch, hairpin, plane, spike, square, world, xy, xyz }

test "lines are measured exactly" {
  expect square().length(each(1e-9, F64.infinity())) == 40.0
  expect world.path(xyz(1, 1, 1), [:line_to(xyz(3, 4, 7))]).length(0.1) == 7.0
  expect plane.path(xy(1, 2), []).length(each(1e-9, F64.infinity())) == 0.0
}

test "an arch is as long as its formula says" {
  accuracy = each(10.0, 1e-2, 1e-6, 3e-10)
  expect arch().length(accuracy).is_near(200.0, accuracy)
}

test "a cusp doesn't spoil a length" {
  accuracy = each(1e-2, 1e-6, 2e-11)
  expect spike().length(accuracy).is_near(8.0.sqrt() - 1.0, accuracy)
  expect hairpin().length(accuracy).is_near(5.0, accuracy)
}

test "nor does a turn that's almost a cusp" {
  // This is the parabola (width * s, s²), from s = -1 to s = 2.
  width = 10.0.powi(-each(0..10))
  accuracy = 10.0.powi(-each(1..=11))
  parabola = plane.path(xy(-width, 1), [:quadratic_to(xy(width / 2.0, -2), xy(2.0 * width, 4))])
  expected = [1.0, 2.0].sum(s => {
    s * width.hypot(2.0 * s) / 2.0 + width * width / 4.0 * (2.0 * s / width).asinh()
  })

  expect parabola.length(accuracy).is_near(expected, accuracy)
}

test "a curve so small that its squares underflow is still measured" {
  tiny = spike(10.0.powi(-each(110..170)))
  expect tiny.length(1e-100).is_near(0.0, 1e-100)
  expect plane.path(xy(0, 0), tiny.segments() + [:line_to(xy(1, 0))]).length(1e-12) == 1.0
}

test "rounding doesn't build up over many segments" {
  there_and_back =
    List.filled_by(200_000, i => Segment<Point2>.line_to(xy(F64(1 - i % 2) * 0.1, 0)))
  expect plane.path(xy(0, 0), there_and_back).length(1e-7).is_near(20_000.0, 1e-11)
}

test "an accuracy that's too fine, or isn't one at all, is refused" {
  accuracy = each(2.9e-10, 0.0, -1.0, F64.nan())
  expect offered(() => arch().length(accuracy)) == 3e-10
}

test "far from the origin, the finest accuracy is coarser" {
  line = plane.path(xy(-1e12, 0), [:line_to(xy(-1e12, 8))])
  expect offered(() => line.length(0.5)) == 1.0 and offered(() => line.ruler(0.5)) == 1.0
  expect line.length(1) == 8.0
}

test "a length agrees with Simpson's rule" (shape: Shape, accuracy: Accuracy) {
  path = shape.path()
  allowed = accuracy.units * shape.frame.unit
  expect path.length(allowed).is_near(model.curves(path).sum(each => model.length(each)), allowed)
}

test "the finest accuracy that's offered can be reached" (shape: Shape) {
  path = shape.path()
  finest = finest_for(asked => path.length(asked))

  // Splitting moves every span, so the two sides of this are worked out quite differently.
  (first, second) = path.split(shapes.at(0, 0.3))
  expect path.length(finest).is_near(first.length(finest) + second.length(finest), 3.0 * finest)
}
