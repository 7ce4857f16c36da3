import bezier { BadCoordinate, Nearest }
import ./model
import ./refusals { finest_for, offered }
import ./shapes { Accuracy, GridPoint, Place, Shape, arch, at, plane, spike, square, xy }

test "the nearest point on a line is exact, whatever the accuracy" {
  accuracy = each(1e-9, 100.0, F64.infinity())
  expected = Nearest { position: at(1, 0.25), point: xy(10, 2.5), distance: 2.0 }
  expect square().nearest(xy(8, 2.5), accuracy) == expected
}

test "past a corner or an end, that's the nearest point" {
  expect square().nearest(xy(13, 14), 1e-6).point == xy(10, 10)
  expect arch().nearest(xy(-3, -4), 1e-6)
    == Nearest { position: at(0, 0), point: xy(0, 0), distance: 5.0 }
  expect plane.path(xy(3, 4), []).nearest(xy(0, 0), 1e-6).distance == 5.0
}

test "the nearer of two dips is found, even if they're almost level" {
  lean = each(-1e-6, 1e-6)
  expect (arch().nearest(xy(50.0 + lean, 10), 1e-9).point.x < 50.0) == (lean < 0.0)
}

test "a coarse accuracy still gives the foot of the perpendicular" {
  // At t = 1/4 the arch is at (15.625, 56.25), and heading along (3, 4).
  found = arch().nearest(xy(15.625 - 40.0, 56.25 + 30.0), 1)
  expect found.position.t.is_near(0.25, 1e-7) and found.distance.is_near(50.0, 1e-12)
}

test "the tip of a cusp can be the nearest point" {
  expect spike().nearest(xy(0.5, 2), 1e-11).distance.is_near(1.25, 1e-11)
}

test "the search ends at the center of an arc, where every point is about as near" {
  handle = 0.5522847498307936
  quarter = plane.path(xy(1, 0), [:cubic_to(xy(1, handle), xy(handle, 1), xy(0, 1))])
  expect quarter.nearest(xy(0, 0), 1e-12).distance.is_near(1.0, 1e-12)
}

test "a bad target or too fine an accuracy is refused" {
  expect arch().nearest(xy(F64.nan(), 0), 1) fails BadCoordinate { .. }
  expect offered(() => arch().nearest(xy(0, 0), each(0.9e-10, -1.0, F64.nan()))) == 1e-10
  expect offered(() => arch().nearest(xy(1e12, 0), 0.5)) == 1.0
}

test "no point on the path is nearer" (shape: Shape, on_grid: GridPoint, accuracy: Accuracy) {
  path = shape.path()
  target = shape.in_frame(on_grid)
  finest = finest_for(asked => path.nearest(target, asked))
  allowed = each(accuracy.units * shape.frame.unit, finest)
  found = path.nearest(target, allowed)
  expect found.point == path.point_at(found.position)
  expect found.distance == model.distance(found.point, target)
  expect model.curves(path).all(controls => {
    found.distance <= model.distance_to_curve(target, controls) + allowed
  })
}

test "a point on the path is found again" (shape: Shape, place: Place) {
  path = shape.path()
  target = path.point_at(place.on(path))
  finest = finest_for(asked => path.nearest(target, asked))
  expect path.nearest(target, finest).distance <= finest
}
