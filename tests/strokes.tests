import bezier { BadStroke, Cap, Join, Segment, TooFine, TooManyPoints }
import ./filling { covers_only, is_plain, point_count }
import ./shapes { Point2, arch, at, line, plane, spike, square, world, xy, xyz }

fn lines(points: [Point2], is_closed: Bool = false) -> bezier.Path<Point2> {
  segments = points[1..].map(point => Segment<Point2>.line_to(point))
  if is_closed { plane.closed_path(points[0], segments) } else { plane.path(points[0], segments) }
}

test "a line's stroke is a rectangle, and caps go on past its ends" {
  expect line(10).stroke(2, 0.01) == [[xy(0, -1), xy(10, -1), xy(10, 1), xy(0, 1), xy(0, -1)]]
  expect covers_only(
    line(10).stroke(2, 0.01, :square),
    [xy(10.9, 0.9), xy(-0.9, -0.9)],
    [xy(11.1, 0)],
  )
  expect covers_only(line(10).stroke(2, 0.01, :round), [xy(10.6, 0.6)], [xy(10.8, 0.8)])
}

test "a join fills the outside of a joint, and skips a segment of no length" {
  path = lines([xy(0, 0), xy(10, 0), xy(10, 0), xy(10, 10)])
  mitered = each(path.stroke(2, 0.01), path.stroke(2, 0.01, miter_limit: 1.5))
  beveled = each(path.stroke(2, 0.01, join: :bevel), path.stroke(2, 0.01, miter_limit: 1.4))
  expect covers_only(mitered, [xy(10.9, -0.9)], [])
  expect covers_only(path.stroke(2, 0.01, join: :round), [xy(10.6, -0.6)], [xy(10.9, -0.9)])
  expect covers_only(beveled, [xy(10.4, -0.4)], [xy(10.6, -0.6)])
}

test "the miter limit is 4 unless it's given, and 1,000 at most" {
  (limit, ratio, is_kept) = each<(F64?, F64, Bool)>(
    (none, 3.99, true),
    (none, 4.01, false),
    (some(F64.infinity()), 999.0, true),
    (some(1e6), 1001.0, false),
  )

  // The miter's tip is this ratio of half the width from the joint.
  run = (ratio * ratio - 1.0).sqrt()
  path = lines([xy(-run, 1), xy(0, 0), xy(-run, -1)])
  polygons = if limit is some(given) {
    path.stroke(2, 2e-9, miter_limit: given)
  } else {
    path.stroke(2, 2e-9)
  }

  expect polygons[0].any(corner => (corner - xy(ratio, 0)).length() <= 1e-9) == is_kept
  expect polygons[0].any(corner => corner.x > 1.0) == is_kept
}

test "a closed path has a join at its start, and a hole only if the pen leaves one" {
  corners =
    each([xy(0, 0), xy(10, 0), xy(10, 10), xy(0, 10)], [xy(0, 0), xy(0, 10), xy(10, 10), xy(10, 0)])
  path = lines(corners, is_closed: true)
  expect covers_only(path.stroke(2, 0.01), [xy(-0.9, -0.9), xy(5, 0)], [xy(1.1, 1.1), xy(5, 5)])
  expect covers_only(
    path.stroke(30, 0.01),
    [xy(5, 5), xy(-7, 4), xy(-14.9, -14.9), xy(24.9, 24.9)],
    [xy(25.1, 5)],
  )
  expect covers_only(lines(corners[..] + [xy(0, 0)]).stroke(2, 0.01), [], [xy(-0.9, -0.9)])
}

test "an arch gives one plain polygon, whose ends are square to it" {
  [polygon] = arch().stroke(40, 0.25) else panic("one polygon")
  expect polygon.size <= 150 and is_plain(polygon)
  expect covers_only(
    [polygon],
    [xy(50, 94.5), xy(50, 55.5), xy(19, 0.4), xy(-19, 0.4)],
    [xy(50, 95.5), xy(50, 54.5), xy(19, -0.4), xy(-19, -0.4)],
  )
}

test "a gentle curve gives one plain polygon, even if it's drawn in many segments" {
  (first, second) = arch().split(at(0, 0.3))
  [:cubic_to(control, other_control, end)] = second.segments() else panic("one cubic")
  kinked = Segment<Point2>.cubic_to(control + xy(0, 0.3), other_control, end)
  path = each(
    plane.path(first.start(), first.segments() + second.segments()),
    plane.path(first.start(), first.segments() + [kinked]),
    lines(arch().flatten(0.1)),
    lines([xy(0, 0), xy(0.1, 0.3), xy(0.2, 0.6), xy(0.7, 2.1)]),
  )

  expect path.stroke(20, 0.05, each(Cap.all), each(Join.all)) is [polygon] and is_plain(polygon)
}

test "a gentle closed path gives an outer edge and an inner one" {
  ring = plane.closed_path(xy(0, 0), [
    :cubic_to(xy(0, 100), xy(100, 100), xy(100, 0)),
    :cubic_to(xy(100, -100), xy(0, -100), xy(0, 0)),
  ])

  polygons = each(ring, square()).stroke(2, 0.01)
  expect polygons.size == 2 and polygons.all(polygon => is_plain(polygon))
}

test "a cusp has a disc, whatever the join, but a joint doesn't" {
  polygons = spike(100).stroke(20, 0.01, join: each(Join.all))
  expect covers_only(polygons, [xy(50, 84.9), xy(57, 82)], [xy(50, 85.1)])

  there_and_back = lines([xy(0, 0), xy(10, 0), xy(0, 0)])
  expect covers_only(there_and_back.stroke(2, 0.01), [xy(9.9, 0.9)], [xy(10.1, 0)])
  expect covers_only(there_and_back.stroke(2, 0.01, join: :round), [xy(10.9, 0)], [xy(11.1, 0)])
}

test "in a tight bend, the pen's inner end swings backward" {
  bend = plane.path(xy(1, 0), [:quadratic_to(xy(1, 1), xy(0, 1))])
  expect covers_only(
    bend.stroke(10, 0.01),
    [xy(4, 4), xy(-2, -2)],
    [xy(3, -1), xy(-1, 3), xy(-3, -3)],
  )
}

test "a path of no length is just its caps" {
  spot = xy(15, 20)
  dot = each(
    plane.path(spot, []),
    plane.closed_path(spot, [:cubic_to(spot, spot, spot), :line_to(spot)]),
  )
  expect dot.stroke(2, 0.01).is_empty()
  expect dot.stroke(2, 0.01, :square)
    == [[xy(14, 19), xy(16, 19), xy(16, 21), xy(14, 21), xy(14, 19)]]
  expect covers_only(
    dot.stroke(2, 0.01, :round),
    [spot, xy(15.6, 20.6), xy(14.1, 20)],
    [xy(15.8, 20.8)],
  )
}

test "a width of 0 gives no polygons" {
  expect each(arch(), plane.path(xy(1, 1), []))
    .stroke(0, 0.01, each(Cap.all), point_limit: 0)
    .is_empty()
}

test "a stroke's faults are refused, and the limit comes last" {
  path = line(10)
  expect path.stroke(-1, 0.01, point_limit: 0) fails BadStroke.bad_width(_)
  expect path.stroke(2, 0.01, miter_limit: 0.9, point_limit: 0) fails BadStroke.bad_miter_limit(_)
  expect path.stroke(2, 1e-9, point_limit: 0) fails TooFine { finest, .. } and finest == 2e-9
  expect point_count(path.stroke(2, 0.01, point_limit: 5)) == 5
  expect path.stroke(2, 0.01, point_limit: 4) fails TooManyPoints { limit: 4 }
}

test "a stroke keeps its path's z, which has to be level" {
  expect world.path(xyz(0, 0, 0), [:line_to(xyz(1, 0, 1))])
    .stroke(2, 0.01, point_limit: 0) fails BadStroke.not_level

  polygons = world.path(xyz(0, 0, 7), [:line_to(xyz(10, 0, 7))]).stroke(2, 0.01)
  expect polygons == [line(10).stroke(2, 0.01)[0].map(corner => xyz(corner.x, corner.y, 7))]
}

test "a short segment isn't taken for one of no length" {
  length = each(1e-9, 1e-20, 1e-200)
  path = line(length)
  expect covers_only(path.stroke(2, 0.01), [xy(length / 2.0, 0.9)], [xy(2.0 * length, 0)])

  slanted = lines([xy(0, 0), xy(3.0 * length, 4.0 * length)])
  expect covers_only(slanted.stroke(2, 0.01, :square), [xy(0, 1.2)], [xy(0.9, 0.9)])
}

test "a stroke keeps its shape with any tolerance, or with the least width" {
  cusp = plane.path(xy(0, 0), spike(100).segments() + [:line_to(xy(100, 50))])
  polygons = cusp.stroke(20, each(1e300, F64.infinity()), :round, :round)
  expect covers_only(polygons, [xy(0, -5), xy(50, 80), xy(100, 55)], [xy(50, 86)])
  expect cusp.stroke(each(5e-324, 1e-323, 1e-300), 0.1, each(Cap.all), each(Join.all))
    .all(polygon => polygon.all(corner => corner.is_finite()))
}

test "the finest tolerance holds for a parabola, on both sides" {
  // This is y = x², and the nearest point to one that's beside it is found by Newton's method.
  set_time_limit(120s)
  parabola = plane.path(xy(-1, 1), [:quadratic_to(xy(0, -1), xy(1, 1))])
  [polygon] = parabola.stroke(0.5, 5e-10, :round) else panic("one polygon")
  for i in 1..polygon.size {
    point = (polygon[i - 1] + polygon[i]) * 0.5
    var x = point.x.clamp(-1.0, 1.0)
    for _ in 0..8 {
      slope = x - point.x + 2.0 * x * (x * x - point.y)
      x = (x - slope / (1.0 + 6.0 * x * x - 2.0 * point.y)).clamp(-1.0, 1.0)
    }

    if not (point - xy(x, x * x)).length().is_near(0.25, 5e-10) { panic("{point} is too far out") }
  }

  expect polygon.size < 400_000
}
