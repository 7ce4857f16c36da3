import bezier { Direction }
import ./model
import ./refusals { finest_for }
import ./shapes { Shape, Sides, at, plane, square, staircase, xy }

test "a distance that misses a corner by rounding is at the corner" {
  (from, to, distance) = each((0.1, 0.3, 0.2), (0.3, 0.9, 0.6))
  path = plane.path(xy(from, 0), [:line_to(xy(to, 0)), :line_to(xy(to, 1))])
  ruler = path.ruler(1e-6)
  expect ruler.position_at(distance) == at(0, 1) and ruler.point_at(distance) == xy(to, 0)
  expect ruler.direction_at(distance) == Direction { x: 1, y: 0, z: 0 }

  (first, second) = path.split(ruler.position_at(distance))
  expect first.segment_count() == 1 and second.segment_count() == 1

  expect ruler.position_at(distance + 1e-9).segment == 1
  expect ruler.direction_at(distance + 1e-9) == Direction { x: 0, y: 1, z: 0 }
}

test "a distance that misses an end of a closed path by rounding doesn't go round again" {
  box = plane.closed_path(xy(0.2, 0.2), [
    :line_to(xy(0.3, 0.2)),
    :line_to(xy(0.3, 0.3)),
    :line_to(xy(0.2, 0.3)),
  ])
  ruler = box.ruler(1e-6)
  expect ruler.position_at(0.4) == at(3, 1) and ruler.position_at(-1e-16) == at(0, 0)

  (whole, dot) = box.split(ruler.position_at(0.4))
  expect whole.segments() == box.segments() and dot.segments() == [:line_to(xy(0.2, 0.2))]
}

// The last of such a curve is too short to change the ruler's sum.
test "a split at the exact distance of a joint where a curve comes to rest leaves no stub" {
  corner = xy(1, 0)
  path = plane.path(xy(0, 0), [:cubic_to(corner, corner, corner), :line_to(xy(1, 1))])
  ruler = path.ruler(1e-11)
  (first, second) = path.split(ruler.position_at(ruler.distance_at(at(0, 1))))
  expect first.segment_count() == 1 and second.segment_count() == 1
}

test "of two joints that are both within rounding, a distance is at the nearer" {
  path = plane.path(xy(0, 0), [:line_to(xy(1, 0)), :line_to(xy(1, 4e-15)), :line_to(xy(2, 4e-15))])
  ruler = path.ruler(1e-6)
  expect ruler.position_at(1.0 + each(-1e-14, 1e-15)) == at(0, 1)
  expect ruler.position_at(1.0 + each(3e-15, 1e-14)) == at(1, 1)
}

test "dashing keeps its own wider slack" {
  ruler = square().ruler(1e-6)
  expect ruler.position_at(10.0 + 1e-11).segment == 1
  expect ruler.dash([10.0 + 1e-11, 100]).map(dash => dash.end()) == [xy(10, 0)]
}

test "halfway between two joints, a ruler takes the earlier and dashing takes the later" {
  step = 2.0.powi(-48)
  path = plane.path(xy(0, 0), [:line_to(xy(1, 0)), :line_to(xy(1, step)), :line_to(xy(2, step))])
  (ruler, halfway) = (path.ruler(0.001), 1.0 + step / 2.0)
  expect ruler.position_at(halfway) == at(0, 1)
  expect ruler.dash([halfway, 100]).map(dash => dash.end()) == [xy(1, step)]
}

test "a dash that reaches the path's end keeps a last segment of no length" {
  path = plane.path(xy(0, 0), [:line_to(xy(1, 0)), :line_to(xy(1, 0))])
  expect path.ruler(0.001).dash([1, 1]).map(dash => dash.segments()) == [path.segments()]
}

test "a sample isn't moved onto a joint" {
  ruler = plane.path(xy(0, 0), [:line_to(xy(1, 0)), :line_to(xy(1, 1.00000000000001))]).ruler(0.001)
  expect ruler.point_at(ruler.length() / 2.0) == xy(1, 0)

  middle = ruler.sample(3)[1]
  expect middle.x == 1.0 and 0.0 < middle.y < 1e-14
}

test "a split at a corner's distance has whole sides on either hand" (sides: Sides) {
  step = each(1.0, 0.1, 0.3 / 7.0)
  path = staircase(sides, step, each(0.0, 100.1, -4_000_000.1))
  ruler = path.ruler(finest_for(asked => path.ruler(asked)))
  var steps = 0
  for i, side in sides {
    steps += 1 + side.extra_steps
    first = path.split(ruler.position_at(F64(steps) * step)).0
    expect first.segments() == path.segments()[..=i]
  }
}

test "a distance is at a joint just when it's within rounding of one, on any lap" (shape: Shape) {
  path = shape.path()
  finest = finest_for(asked => path.ruler(asked))
  ruler = path.ruler(each(finest, shape.frame.unit))
  length = ruler.length()
  if length == 0.0 { return }

  slack = model.ruler_slack(path, length)
  ends = List.filled_by(path.segment_count(), segment => ruler.distance_at(at(segment, 1)))
  laps = if shape.is_closed { 2 } else { 0 }
  for lap in -laps..=laps {
    for joint in [0.0] + ends {
      exact = F64(lap) * length + joint
      expected = if exact == length {
        at(ends.size - 1, 1)
      } else if joint == 0.0 or joint == length {
        at(0, 0)
      } else {
        at(ends.find(joint) else panic("it's one of them"), 1)
      }

      for miss in [-0.8, -0.02, 0.0, 0.02, 0.8] {
        distance = exact + miss * slack
        expect ruler.position_at(distance) == expected
        expect ruler.point_at(distance) == path.point_at(expected)
        expect ruler.direction_at(distance) == path.direction_at(expected)
      }

      for distance in [exact - 1.3 * slack, exact + 1.3 * slack] {
        if shape.is_closed or 0.0 < distance < length {
          expect 0.0 < ruler.position_at(distance).t < 1.0
        }
      }
    }
  }
}
