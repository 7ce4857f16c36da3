import bezier { BadCoordinate, BadScale, Direction, Segment, TooFine }
import ./model
import ./shapes {
  Accuracy, Drawing, GridPoint, Place, Point2, Shape, Sides, arch, at, hairpin, line, plane, square,
  staircase, xy, xyz,
}

test "a placed ruler works in the new units, and the original stays" {
  original = arch().ruler(0.001)
  ruler = original.placed(0.5, xy(10, 20))
  expect ruler.length().is_near(100, 0.001)
  expect (ruler.point_at(50) - xy(35, 57.5)).length() <= 0.001
  expect ruler.direction_at(50) is some(d) and d.x.is_near(1, 1e-9) and d.y.is_near(0, 1e-9)

  dashes = ruler.dash([20, 10])
  expect dashes.size == 4 and dashes[3].length(0.001).is_near(10, 0.001)
  expect ruler.stroke_dashes([20, 10], 2, 0.1).size == 4
  expect original.length().is_near(200, 0.001)
}

test "travel goes on round a placed square" {
  ruler = square().ruler(0.001).placed(0.25, xy(100, 0))
  expect ruler.length() == 10.0
  expect ruler.point_at(each(3.5, 13.5)) == xy(102.5, 1) and ruler.point_at(-1) == xy(100, 1)
  expect ruler.sample(4) == [xy(100, 0), xy(102.5, 0), xy(102.5, 2.5), xy(100, 2.5)]
}

test "a ruler refuses a bad scale first, and then a bad coordinate" {
  ruler = line(10).ruler(0.001)
  scale = each(0.0, -1.0, F64.infinity(), F64.nan())
  expect ruler.placed(scale, xy(each(0.0, F64.nan()), 0)) fails BadScale { .. }
  expect ruler.placed(1, xy(F64.nan(), 0)) fails BadCoordinate { .. }
  expect ruler.placed(1e100, xy(0, 0)) fails BadCoordinate { .. }
}

test "a ruler isn't placed where its accuracy is too fine" {
  upright = plane.path(xy(0, 0), [:line_to(xy(0, 8))])
  (scale, offset) = each((1.0, xy(1e12, 0)), (1e12 / 8.0, xy(0, 0)))
  expect upright.ruler(1).placed(scale, offset).length() == 8.0 * scale
  _ = upright.ruler(0.99).placed(scale, offset) catch TooFine(refusal) {
    expect refusal == TooFine { requested: 0.99, finest: 1 }
    return
  }

  panic("it's refused")
}

test "an enlarged ruler keeps its accuracy where its old length times the scale wouldn't" {
  // At the smallest size, squares underflow, and the length is 0.
  unit = each(1.0, 1e-6, 1e-200)
  (original, scale) = (hairpin(unit).ruler(0.001), 1e8 / unit)
  expect not (original.length() * scale).is_near(5e8, 0.001)

  ruler = original.placed(scale, xy(0, 0))
  expect ruler.length().is_near(5e8, 0.001) and ruler.point_at(4.5e8).x.is_near(3.5e8, 0.001)
}

test "a ruler with accuracy to spare is enlarged without being measured again" {
  triangle = plane.closed_path(xy(0, 0), [:line_to(xy(0.7, 0.1)), :line_to(xy(0.2, 0.9))])
  (scale, offset) = (1234.567, xy(1e5, 0))
  length = triangle.ruler(0.001).placed(scale, offset).length()
  expect length == triangle.length(0.001) * scale
  expect length != triangle.placed(scale, offset).length(0.001)
}

test "rounding in the placed points doesn't build up past the accuracy" {
  drawing = each(Drawing.all)
  there_and_back: List<Segment<Point2>> = List.filled_by(30_000, i => {
    (start, end) = (xy(F64(i % 2) * 0.3, 0), xy(F64(1 - i % 2) * 0.3, 0))
    match drawing {
      :line => :line_to(end)
      :quadratic => :quadratic_to(start, end)
      :cubic_from_rest => :cubic_to(start, start, end)
    }
  })

  original = plane.path(xy(0, 0), there_and_back).ruler(1.1e-6)
  placed_length = 30_000.0 * ((1e6 + 0.3) - 1e6)
  expect not original.length().is_near(placed_length, 1.1e-6)
  expect original.placed(1, xy(1e6, 0)).length().is_near(placed_length, 1.1e-6)

  // Nearer to the origin it adds up to less, so the old length stands.
  expect original.placed(1, xy(1e4, 0)).length() == original.length()
}

test "rounding that cancels out along a long track leaves the old length standing" {
  steps = List.filled_by(30_000, i => Segment<Point2>.line_to(xy(F64(i) * 0.3, 0)))
  (track, offset) = (plane.path(xy(0, 0), steps), xy(1e6, 0))
  original = track.ruler(1.1e-6)
  expect original.placed(1, offset).length() == original.length()
  expect track.placed(1, offset).length(1.1e-6) != original.length()
}

test "a ruler that's shrunk to a point has that point everywhere" {
  ruler = square().ruler(0.001).placed(each(1e-30, 1e-320), xy(1, 2))
  expect ruler.point_at(each(-1e300, 0.0, 5e-30, 7.0)) == xy(1, 2)
  expect ruler.sample(3) == List.filled(3, xy(1, 2)) and ruler.direction_at(5e-30) is none
  expect ruler.dash([1, 1]).map(dash => dash.end()) == [xy(1, 2)]
}

test "a placed ruler's slack goes by its new coordinates" {
  ruler = square().ruler(0.001).placed(1, xy(1e6, 0))
  expect ruler.position_at(10.0 + 0.8e-8) == at(0, 1)
  expect ruler.position_at(10.0 + 1.3e-8).segment == 1
  expect ruler.placed(1, xy(-1e6, 0)).position_at(10.0 + 1e-11).segment == 1
}

test "dashes that end at a placed path's corners have no stubs" (sides: Sides) {
  scale = each(0.1, 30.0 / 7.0)
  offset = xy(each(0.0, -4_000_000.1), 0.3)
  ruler = staircase(sides, 1, 0).ruler(0.001).placed(scale, offset)
  expect ruler.dash([scale, scale]).all(dash => dash.segment_count() == 1)
}

test "a ruler that's moved or shrunk has exactly the old distances times the scale" (
  shape: Shape,
  to: GridPoint,
  place: Place,
) {
  path = shape.path()
  (original, scale) = (path.ruler(1e-3 * shape.frame.unit), each(1.0, 0.3, 1e-3))
  offset = shape.in_frame(to) * (scale / 10.0)
  ruler = original.placed(scale, offset)
  expect ruler.length() == original.length() * scale

  position = place.on(path)
  joint = at(position.segment, 1)
  expect ruler.distance_at(joint) == original.distance_at(joint) * scale
  expect ruler.distance_at(position)
    .is_near(original.distance_at(position) * scale, shape.rounding() * scale)
}

test "a placed ruler is as accurate as was asked, at any scale" (
  shape: Shape,
  accuracy: Accuracy,
  to: GridPoint,
  place: Place,
) {
  original = Shape { ..shape, frame: :inexact }.path()

  // This is the accuracy that the model can judge on the placed path's grid.
  scale = each(1e-3, 3.0, 1e9)
  allowed = accuracy.units * 0.1 * scale
  offset = xyz(F64(to.x), F64(to.y), F64(to.z)) * scale
  (path, ruler) = (original.placed(scale, offset), original.ruler(allowed).placed(scale, offset))

  along = model.distance_along(path, place.on(path))
  expect ruler.distance_at(place.on(path)).is_near(along, allowed)

  distance = 0.7 * along
  position = ruler.position_at(distance)
  expect model.distance_along(path, position).is_near(distance, allowed)
  expect ruler.point_at(distance) == path.point_at(position)
}
