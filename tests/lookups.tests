// A call about one place shouldn't take time for the rest of the path. These paths are long enough
// that one which did would run out of time.
import bezier { Segment }
import ./shapes { Point2, at, plane, xy }

const third = 30_000

// Each third of the track either moves along the x axis, or stands still.
fn track(is_moving: [Bool; 3]) -> bezier.Path<Point2> {
  var segments = List<Segment<Point2>>(), x = 0.0
  for moves in is_moving {
    for i in 0..third {
      if moves { x += 1.0 }
      end = xy(x, 0)
      segments.push(if i % 2 == 0 { :line_to(end) } else { :quadratic_to(end, end) })
    }
  }

  plane.path(xy(0, 0), segments)
}

test "every lookup is quick, wherever a long track stands still" {
  is_moving = [each(false, true), each(false, true), each(false, true)]
  path = track(is_moving)
  ruler = path.ruler(1)
  heading: F64? = if is_moving.has(true) { 1.0 } else { none }
  for segment in 0..path.segment_count() by 3 {
    position = at(segment, 1)
    point = path.point_at(position)
    expect path.direction_at(position)?.x == heading
    expect path.section(at(segment, 0), position).end() == point

    distance = ruler.distance_at(position)
    expect distance.is_near(point.x, 1e-6) and ruler.point_at(distance).x.is_near(point.x, 1e-6)
    expect ruler.direction_at(distance)?.x == heading
  }
}
