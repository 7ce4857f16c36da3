import vectors { vec3 }

fn line(length: F64) -> Chain {
  chain.open([:line(vec3(0.0, 0.0, 0.0), vec3(length, 0.0, 0.0))])
}

fn pen_for(path: Chain, width: F64, tolerance: F64, miter_limit: F64 = 4.0) -> Pen {
  Pen.for_chain(path, width, tolerance, :butt, :miter, miter_limit)
}

test "a width is from 0 to 1e100" {
  expect pen_for(line(10), each(0.0, 5e-324, 1e100), 1e91) succeeds
  expect pen_for(
    line(10),
    each(-1e-300, 1.1e100, F64.infinity(), F64.nan()),
    1e99,
  ) fails BadStroke.bad_width(_)
}

test "a miter limit is at least 1, and counts as 1,000 at most" {
  expect pen_for(line(10), 2, 0.01, 1).miter_limit == 1.0
  expect pen_for(line(10), 2, 0.01, each(1000.0, 1001.0, F64.infinity())).miter_limit == 1000.0
  expect pen_for(line(10), 2, 0.01, each(0.999, -4.0, F64.nan())) fails BadStroke.bad_miter_limit(_)
}

test "every point has to have the same z, even a control point" {
  var points = List.filled(7, vec3(0.0, 0.0, 7.0))
  points[each(0..7)].z = 7.0.nextafter(8.0)
  path = chain.open([
    :line(points[0], points[1]),
    :quadratic(points[1], points[2], points[3]),
    :cubic(points[3], points[4], points[5], points[6]),
  ])
  expect pen_for(path, each(0.0, 2.0), 0.01) fails BadStroke.not_level
}

test "the finest tolerance goes with the path's size or the width, whichever asks more" {
  (length, width, least) = each((10.0, 3.0, 3e-9), (1e6, 3.0, 1e-6), (0.0, 0.0, 1e-100))
  expect pen_for(line(length), width, least) succeeds
  expect pen_for(
    line(length),
    width,
    each(least.nextafter(0.0), 0.0, -1.0, F64.nan()),
  ) fails TooFine { finest, .. } and finest == least
}
