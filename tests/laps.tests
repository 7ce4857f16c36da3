import ./model
import ./refusals { finest_for }
import ./shapes { Accuracy, Place, Shape, closed_arch, plane, world, xy, xyz }

test "an arch's top is in the same place 1,000 laps on, or back" {
  ruler = closed_arch().ruler(each(0.001, 1e-6))
  expect (ruler.point_at(each(100.0, 299_800.0, -299_900.0)) - xy(50, 75)).length() <= 1e-6
}

// A search found this curve, whose length's error comes nearest to its bound.
test "a rough accuracy holds for 1,000 laps of a track that doubles back" {
  track =
    world.closed_path(xyz(0, 0, 0), [:cubic_to(xyz(48, 0, 0), xyz(-36, 0, 0), xyz(100, 0, 0))])
  length = model.curves(track).sum(each => model.length(each))
  position = track.ruler(58).position_at(each(999.5, -999.5) * length)
  expect model.distance_along(track, position).is_near(length / 2.0, 58)
}

test "a place is as far along as was asked, 1,000 laps on or back" (
  shape: Shape,
  accuracy: Accuracy,
  place: Place,
) {
  path = Shape { ..shape, is_closed: true }.path()
  finest = finest_for(asked => path.ruler(asked))
  allowed = max(accuracy.units * shape.frame.unit, 1000.0 * finest)
  ruler = path.ruler(allowed)
  length = model.curves(path).sum(each => model.length(each))
  along = model.distance_along(path, place.on(path))
  for laps in [-1000.0, 999.0] {
    miss = (model.distance_along(path, ruler.position_at(laps * length + along)) - along).abs()
    expect min(miss, length - miss) <= allowed
  }
}

// The model is too rough for this, so these curves have known lengths. Each has a line back.
test "rounding leaves room for 1,000 laps at 1,000 times the finest accuracy" {
  (first, second, end, lap) = each(
    (xy(0, 3), xy(3, 3), xy(3, 0), 9.0),               // An arch
    (xy(3, 3), xy(0, 3), xy(3, 0), 3.0 * 8.0.sqrt()),  // A spike
    (xy(4, 0), xy(5, 0), xy(3, 0), 8.0),               // A hairpin
  )
  (unit, start) = (each(0.1, 1e-80, 3e98), xy(each(0.0, 1.7), 0))
  path = plane.closed_path(start * unit, [
    :cubic_to((start + first) * unit, (start + second) * unit, (start + end) * unit),
  ])

  accuracy = 1000.0 * finest_for(asked => path.ruler(asked))
  point = path.ruler(accuracy).point_at((each(1000.0, -999.0) * lap - 1.0) * unit)
  expect (point - (start + xy(1, 0)) * unit).length() <= accuracy
}

// Otherwise a path that's trimmed at its length could go round again, and be all but gone.
test "a path and its ruler agree on the length of a lap" (shape: Shape, accuracy: Accuracy) {
  path = Shape { ..shape, is_closed: true }.path()
  allowed = accuracy.units * shape.frame.unit
  expect path.length(allowed) == path.ruler(allowed).length()
}
