// Strokes of straight curves that all but stop, where rounding decides whether they turn back.
import bezier
import math { tau }
import random { Rng }
import ./filling { covers_only, point_count }
import ./shapes { Point2, at, plane, xy }
import ./true_stroke { distance_to_edge, turned }

fn cubic(a: Point2, b: Point2, c: Point2, d: Point2) -> bezier.Path<Point2> {
  plane.path(a, [:cubic_to(b, c, d)])
}

// The fill is the rectangle from (left, -1) to (right, 1), to within 0.1.
fn is_bar(polygons: [List<Point2>], left: F64, right: F64) -> Bool {
  inside = List
    .filled_by(201, i => left + 0.1 + (right - left - 0.2) * F64(i) / 200.0)
    .flat_map(x => [xy(x, -0.9), xy(x, 0), xy(x, 0.9)])
  covers_only(polygons, inside, []) and polygons.all(polygon => {
    polygon.all(corner => left - 0.1 <= corner.x <= right + 0.1 and corner.y.abs() <= 1.1)
  })
}

fn hesitant() -> bezier.Path<Point2> {
  cubic(xy(0, 0), xy(278.6666666667, 0), xy(-278.6666666667, 0), xy(836, 0))
}

test "a straight cubic that all but stops is stroked as a rectangle" {
  expect is_bar(hesitant().stroke(2, 0.1), 0, 836)

  short = cubic(xy(0, 0), xy(110.66666666667, 0), xy(55.33333333333, 0), xy(83, 0))
  expect is_bar(short.stroke(2, 0.1), 0, 83)
}

test "it has round caps like any other" {
  expect covers_only(
    hesitant().stroke(2, 0.1, :round, :round),
    [xy(-0.89, 0), xy(-0.6, 0.6), xy(92.9, 0.89), xy(836.6, -0.6), xy(836.89, 0)],
    [xy(-1.11, 0), xy(-0.8, 0.8), xy(92.9, 1.11), xy(836.8, -0.8), xy(837.11, 0)],
  )
}

test "its dashes are rectangles" {
  polygons = hesitant().ruler(0.001).stroke_dashes([200, 10], 2, 0.1)
  var found = 0
  for left in [0.0, 210.0, 420.0, 630.0] {
    dash = polygons.filter(polygon => left - 5.0 < polygon[0].x < left + 205.0)
    expect is_bar(dash, left, left + 200.0)
    found += dash.size
  }

  expect found == polygons.size
}

test "a path whose stop was blurred by placing it is stroked" {
  original = plane.closed_path(xy(-40, -40), [
    :cubic_to(xy(-30, -30), xy(-50, -50), xy(-10, -10)),
    :cubic_to(xy(40, -10), xy(10, 30), xy(10, 30)),
  ])

  path =
    original.placed(0.3, xy(5000.5, 5000.5)).placed(0.3, xy(-1496.55, -1496.55)).placed(3, xy(0, 0))
  expect covers_only(path.stroke(2, 0.1), [xy(4, 4), xy(4, 5)], [xy(4, 10)])
  expect not path.ruler(0.001).stroke_dashes([10, 2], 2, 0.1).is_empty()
}

// Each overshoots and comes back to rest. Its end is off its line by just enough to hide the cusp.
test "a cusp that's only found by halving has its disc" {
  back = 1.0 / F64(each(14..40))
  path = cubic(xy(back - 1.0, back - 1.0), xy(back, back), xy(0, 0), xy(7e-15, -7e-15))
  cusp = path.point_at(at(0, 1.0 / (1.0 + 2.0 * back)))
  rim = List.filled_by(16, i => turned(xy(1, 0), tau * F64(i) / 16.0))
  expect covers_only(
    path.stroke(20, 0.01),
    rim.map(spoke => cusp + spoke * 9.98),
    rim.map(spoke => cusp + spoke * 10.2),
  )
}

test "the limit on points is exact for such a stroke too" {
  whole = hesitant().stroke(2, 0.1)
  count = Size(point_count(whole))
  expect hesitant().stroke(2, 0.1, point_limit: count) == whole
  expect hesitant().stroke(2, 0.1, point_limit: count - 1) fails bezier.TooManyPoints { .. }
}

// Every multiple of this up to 2 is exact, so a generated curve is just what it's meant to be.
const grain = F64.epsilon()

fn in_grains(x: F64) -> F64 { (x / grain).round() * grain }

// Where a curve stops, which is often at an end, or all but.
fn some_t(edit rng: Rng) -> F64 {
  t = if rng.below(2) == 0 { rng.float() } else { 0.1.pow(17.0 * rng.float()) }
  if rng.below(2) == 0 { t } else { 1.0 - t }
}

// What counts as a standstill has to end somewhere, so this steps through every speed near 0.
test "a straight cubic's stroke is a bar at any least speed, with discs only if it turns back" (
  seed: u64,
) {
  var rng = random.new(seed)
  (t, size) = (some_t(edit rng), 0.5 + rng.float())
  for grains in -100..=100 {
    // These are the steps between the control points, for a speed that falls to the least at t.
    least = F64(grains) * grain
    [first, middle, last] = [t * t, t * (t - 1.0), (t - 1.0) * (t - 1.0)].map(
      step => in_grains(step * size) + least
    ) else panic("three steps")

    end = first + middle + last
    path = cubic(xy(0, 0), xy(first, 0), xy(first + middle, 0), xy(end, 0))
    never_turns_back = min(first, last) >= 0.0
      and (middle >= 0.0 or math.exact_dot([first, -middle], [last, middle]) >= 0.0)
    reach = if never_turns_back { 0.0 } else { 1.0 }
    ruler = path.ruler(0.001)
    for polygons in [path.stroke(2, 0.01), ruler.stroke_dashes([9, 1], 2, 0.01)] {
      expect covers_only(polygons, [xy(0.01, 0.99), xy(end / 2.0, 0), xy(end - 0.01, -0.99)], [])
      expect polygons.all(polygon => polygon.all(corner => {
        -reach - 0.01 <= corner.x <= end + reach + 0.01 and corner.y.abs() <= 1.01
      }))
    }
  }
}

test "a straight cubic's round stroke keeps its shape when a point is off by about rounding" (
  seed: u64,
) {
  var rng = random.new(seed)
  for _ in 0..100 {
    (t, other_t) = (some_t(edit rng), if rng.below(2) == 0 { 1.0 } else { some_t(edit rng) })
    var along: List<F64> = [0.0], x = 0.0
    for step in [t * other_t, t * other_t - (t + other_t) / 2.0, (t - 1.0) * (other_t - 1.0)] {
      x += step
      along.push(x)
    }

    way = [xy(1, 0), xy(1, 1), xy(-1, 2), xy(0.3, 0.7)][rng.below(4)]
    var points = along.map(distance => way * distance)
    points[rng.below(4)] += xy(rng.float() - 0.5, rng.float() - 0.5) * 3e-14
    if rng.below(2) == 0 { points.reverse() }

    path = cubic(points[0], points[1], points[2], points[3])
    spine = path.flatten(1e-4)
    from = spine.min_by(point => point.dot(way)) else panic("an outline has corners")
    to = spine.max_by(point => point.dot(way)) else panic("an outline has corners")
    polygons = path.stroke(2, 0.01, :round, :round)
    for i in 0..16 {
      spoke = turned(xy(0.989, 0), tau * F64(i) / 16.0)
      expect covers_only(polygons, [from + spoke, (from + to) * 0.5 + spoke, to + spoke], [])
    }

    expect polygons.all(
      polygon => polygon.all(corner => distance_to_edge(corner, from, to) <= 1.01)
    )
  }
}
