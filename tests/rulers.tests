import bezier { BadDistance, BadPosition, Direction }
import ./model
import ./refusals { offered }
import ./shapes { Accuracy, Place, Point2, Shape, arch, at, hairpin, line, plane, square, xy }

test "a ruler finds places by distance, and distances by place" {
  ruler = square().ruler(1e-6)
  expect ruler.length() == 40.0
  expect ruler.position_at(15) == at(1, 0.5) and ruler.distance_at(at(1, 0.5)) == 15.0
  expect ruler.point_at(15) == xy(10, 5)
  expect ruler.direction_at(15) == Direction { x: 0, y: 1, z: 0 }
  expect ruler.position_at(0) == at(0, 0) and ruler.position_at(40) == at(3, 1)
}

test "travel goes on round a closed path, and stops at the ends of an open one" {
  lap = square().ruler(1e-6)
  expect lap.point_at(4005) == xy(5, 0) and lap.point_at(-5) == xy(0, 5)

  trip = arch().ruler(1e-6)
  expect trip.point_at(1e300) == xy(100, 0) and trip.point_at(-1) == xy(0, 0)
}

test "a ruler refuses what it can't place" {
  ruler = square().ruler(1e-6)
  expect ruler.point_at(each(F64.nan(), F64.infinity())) fails BadDistance { .. }
  expect ruler.distance_at(at(4, 0)) fails BadPosition { .. }
  expect offered(() => arch().ruler(0)) == 3e-10
}

test "samples include both ends of an open path, and a closed one's start only once" {
  ruler = line(8).ruler(1e-6)
  expect ruler.sample(0).is_empty() and ruler.sample(1) == [xy(0, 0)]
  expect ruler.sample(3) == [xy(0, 0), xy(4, 0), xy(8, 0)]
  expect square().ruler(1e-6).sample(4) == [xy(0, 0), xy(10, 0), xy(10, 10), xy(0, 10)]
}

test "a path of no length has its one point everywhere" {
  dot = each(plane.path(xy(1, 2), []), plane.closed_path(xy(1, 2), [])).ruler(1e-6)
  expect dot.point_at(5) == xy(1, 2) and dot.sample(2) == [xy(1, 2), xy(1, 2)]
  expect dot.direction_at(5) is none
}

// It's straight, and sets off with no speed and no acceleration.
fn from_rest() -> bezier.Path<Point2> {
  plane.path(xy(0, 0), [:cubic_to(xy(0, 0), xy(0, 0), xy(1000, 0))])
}

test "samples are even on a curve that speeds up from a standstill" {
  for i, point in from_rest().ruler(1e-9).sample(1001) { expect point.x.is_near(F64(i), 1e-9) }
}

// The length grows as t³ here, so a guess that takes the speed as steady is at its worst.
test "a place just after a standstill is found to within rounding, whatever the accuracy" {
  distance = 10.0.powi(-each(0..20))
  expected = if distance <= 1e-14 * 1000.0 { 0.0 } else { distance }
  expect from_rest().ruler(each(1000.0, 1.0)).point_at(distance).x.is_near(expected, 1e-12)
}

test "samples are even through a cusp" {
  accuracy = each(0.1, 1e-5, 1e-11)
  for i, point in hairpin().ruler(accuracy).sample(501) {
    expect point.x.is_near(4.0 - (4.0 - F64(i) / 100.0).abs(), accuracy)
  }
}

test "a place is as far along as was asked" (shape: Shape, accuracy: Accuracy, share: u8) {
  path = shape.path()
  allowed = accuracy.units * shape.frame.unit
  ruler = path.ruler(allowed)
  distance = ruler.length() * (F64(share) / 255.0)
  position = ruler.position_at(distance)
  expect model.distance_along(path, position).is_near(distance, allowed)

  is_joint = position.t == 0.0 or position.t == 1.0
  slack = if is_joint { model.ruler_slack(path, ruler.length()) } else { 1e-14 * ruler.length() }
  expect ruler.distance_at(position).is_near(distance, slack)
}

test "a position's distance is its arc length" (shape: Shape, accuracy: Accuracy, place: Place) {
  path = shape.path()
  allowed = accuracy.units * shape.frame.unit
  position = place.on(path)
  distance = path.ruler(allowed).distance_at(position)
  expect distance.is_near(model.distance_along(path, position), allowed)
}

test "travel never jumps or goes backward" (shape: Shape, accuracy: Accuracy) {
  path = shape.path()
  allowed = accuracy.units * shape.frame.unit
  ruler = path.ruler(allowed)
  step = ruler.length() / 100.0
  for i in 1..100 {
    (before, after) = (F64(i - 1) * step, F64(i) * step)
    expect not ruler.position_at(after).is_before(ruler.position_at(before))
    expect model.distance(ruler.point_at(before), ruler.point_at(after)) <= step + allowed
  }
}

test "no position is further along than the end of its segment" (shape: Shape, accuracy: Accuracy) {
  path = shape.path()
  ruler = path.ruler(accuracy.units * shape.frame.unit)
  for segment in 0..path.segment_count() {
    for power in 1..=16 {
      near_end = at(segment, 1.0 - 10.0.powi(-power))
      expect ruler.distance_at(near_end) <= ruler.distance_at(at(segment, 1))
    }
  }
}
