// Strokes of straight curves that all but stop, where rounding decides whether they turn back.
import bezier
import ./filling { covers_only }
import ./shapes { Point2, plane, xy }

fn cubic(a: Point2, b: Point2, c: Point2, d: Point2) -> bezier.Path<Point2> {
  plane.path(a, [:cubic_to(b, c, d)])
}

// The fill is the rectangle from (left, -1) to (right, 1), to within 0.1.
fn is_bar(polygons: [List<Point2>], left: F64, right: F64) -> Bool {
  inside = List
    .filled_by(201, i => left + 0.1 + (right - left - 0.2) * F64(i) / 200.0)
    .flat_map(x => [xy(x, -0.9), xy(x, 0), xy(x, 0.9)])
  covers_only(polygons, inside, []) and polygons.all(polygon => {
    polygon.all(corner => left - 0.1 <= corner.x <= right + 0.1 and corner.y.abs() <= 1.1)
  })
}

fn hesitant() -> bezier.Path<Point2> {
  cubic(xy(0, 0), xy(278.6666666667, 0), xy(-278.6666666667, 0), xy(836, 0))
}

test "a straight cubic that all but stops is stroked as a rectangle" {
  expect is_bar(hesitant().stroke(2, 0.1), 0, 836)

  short = cubic(xy(0, 0), xy(110.66666666667, 0), xy(55.33333333333, 0), xy(83, 0))
  expect is_bar(short.stroke(2, 0.1), 0, 83)
}

test "it has round caps like any other" {
  expect covers_only(
    hesitant().stroke(2, 0.1, :round, :round),
    [xy(-0.89, 0), xy(-0.6, 0.6), xy(92.9, 0.89), xy(836.6, -0.6), xy(836.89, 0)],
    [xy(-1.11, 0), xy(-0.8, 0.8), xy(92.9, 1.11), xy(836.8, -0.8), xy(837.11, 0)],
  )
}

test "its dashes are rectangles" {
  polygons = hesitant().ruler(0.001).stroke_dashes([200, 10], 2, 0.1)
  var found = 0
  for left in [0.0, 210.0, 420.0, 630.0] {
    dash = polygons.filter(polygon => left - 5.0 < polygon[0].x < left + 205.0)
    expect is_bar(dash, left, left + 200.0)
    found += dash.size
  }

  expect found == polygons.size
}

test "a path whose stop was blurred by placing it is stroked" {
  original = plane.closed_path(xy(-40, -40), [
    :cubic_to(xy(-30, -30), xy(-50, -50), xy(-10, -10)),
    :cubic_to(xy(40, -10), xy(10, 30), xy(10, 30)),
  ])

  path =
    original.placed(0.3, xy(5000.5, 5000.5)).placed(0.3, xy(-1496.55, -1496.55)).placed(3, xy(0, 0))
  expect covers_only(path.stroke(2, 0.1), [xy(4, 4), xy(4, 5)], [xy(4, 10)])
  expect not path.ruler(0.001).stroke_dashes([10, 2], 2, 0.1).is_empty()
}
