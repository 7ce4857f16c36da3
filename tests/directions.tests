import bezier { BadPosition, Direction, Segment }
import ./model
import ./shapes { Place, Point2, Shape, arch, at, plane, spike, square, xy, xyz }

fn is_toward(direction: Direction?, x: F64, y: F64) -> Bool {
  direction is some(d) and d.x.is_near(x, 1e-9) and d.y.is_near(y, 1e-9) and d.z == 0.0
}

test "an arch goes up, across and down" {
  expect is_toward(arch().direction_at(at(0, 0)), 0, 1)
  expect is_toward(arch().direction_at(at(0, 0.5)), 1, 0)
  expect is_toward(arch().direction_at(at(0, 1)), 0, -1)
  expect arch().direction_at(at(0, 2)) fails BadPosition { .. }
}

test "a corner has the direction of the segment that's named" {
  expect is_toward(square().direction_at(at(0, 1)), 1, 0)
  expect is_toward(square().direction_at(at(1, 0)), 0, 1)
}

test "control points that sit on an end don't lose the direction" {
  (start, end) = (xy(0.1, 0.2), xy(0.4, 0.6))
  (first, second) = each((start, end), (start, start), (end, end))
  line = plane.path(start, [:cubic_to(first, second, end)])
  t = each(0.0, 1e-16, 1.0 - 1e-16, 1.0)
  expect is_toward(line.direction_at(at(0, t)), 0.6, 0.8)
}

test "a cusp has the direction in which the curve leaves it" {
  expect is_toward(spike().direction_at(at(0, 0.5)), 0, -1)

  // This one turns back at t = 1/3, which no F64 hits exactly.
  hairpin = plane.path(xy(0, 0), [:quadratic_to(xy(0.1, 0), xy(-0.1, 0))])
  expect is_toward(hairpin.direction_at(at(0, 1.0 / 3.0)), -1, 0)
}

test "a segment of no length takes a neighbor's direction" {
  path =
    plane.path(xy(0, 0), [:line_to(xy(0, 0)), :line_to(xy(0, 1e-300)), :line_to(xy(0, 1e-300))])
  expect is_toward(path.direction_at(at(each(0, 1, 2), 0.5)), 0, 1)
  expect plane.path(xy(1, 1), []).direction_at(at(0, 0)) is none
}

test "a closed path that ends in one arrives as its last side does, and sets off as its first" {
  path = plane.closed_path(xy(0, 0), [
    :line_to(xy(4, 0)),
    :line_to(xy(4, 3)),
    :line_to(xy(0, 0)),
    :line_to(xy(0, 0)),
  ])

  ruler = path.ruler(0.001)
  expect path.segment_count() == 4 and is_toward(path.direction_at(at(3, 0.5)), -0.8, -0.6)
  expect is_toward(ruler.direction_at(12), -0.8, -0.6) and is_toward(ruler.direction_at(24), 1, 0)
  expect ruler.sample(0).is_empty() and ruler.sample(1) == [xy(0, 0)]
}

test "any run of them takes the next direction, or else the last" (is_moving: List<Bool>) {
  // The track climbs ever more steeply, so no two segments that move have the same direction.
  var segments = List<Segment<Point2>>(), pen = xy(0, 0), moves = List<Int>()
  for i, does_move in is_moving {
    if does_move {
      pen += xy(1, F64(i))
      moves.push(i)
    }

    segments.push(if does_move { :line_to(pen) } else { :cubic_to(pen, pen, pen) })
  }

  path = plane.path(xy(0, 0), segments)
  for segment in 0..segments.size {
    direction = path.direction_at(at(segment, 0.5))
    if (moves.first_where(i => i >= segment) else moves.last()) is some(i) {
      expect direction == path.direction_at(at(i, 0.5)) and direction is not none
    } else {
      expect direction is none
    }
  }
}

// Searching through the pause for each of these would take minutes.
test "a recorded track that pauses for an hour has a direction at every frame" {
  frames = 216_000
  pause = List.filled(frames, Segment<Point2>.line_to(xy(0, 0)))
  track = plane.path(xy(0, 0), pause + [:line_to(xy(3, 4))])
  for frame in 0..frames { expect is_toward(track.direction_at(at(frame, 0)), 0.6, 0.8) }
}

test "a direction is the derivative, scaled to 1" (shape: Shape, place: Place) {
  path = shape.path()
  curves = model.curves(path)
  position = place.on(path)
  direction = path.direction_at(position) else {
    expect curves.all(controls => controls.all(point => point == path.start()))
    return
  }

  tangent = xyz(direction.x, direction.y, direction.z)
  velocity = model.point(model.derivative(curves[position.segment]), position.t)
  expect tangent.length().is_near(1.0, 1e-15)
  expect model.distance(tangent * velocity.length(), velocity) <= 10.0 * shape.rounding()
}
