import ./model
import ./shapes { arch, plane, world, xy, xyz }

test "an arch's top is in the same place 1,000 laps on, or back" {
  ruler = plane.closed_path(xy(0, 0), arch().segments()).ruler(each(0.001, 1e-6))
  expect (ruler.point_at(each(100.0, 299_800.0, -299_900.0)) - xy(50, 75)).length() <= 1e-6
}

// A search found this curve, whose length's error comes nearest to its bound.
test "a rough accuracy holds for 1,000 laps of a track that doubles back" {
  track =
    world.closed_path(xyz(0, 0, 0), [:cubic_to(xyz(48, 0, 0), xyz(-36, 0, 0), xyz(100, 0, 0))])
  length = model.curves(track).sum(each => model.length(each))
  position = track.ruler(58).position_at(each(999.5, -999.5) * length)
  expect model.distance_along(track, position).is_near(length / 2.0, 58)
}
