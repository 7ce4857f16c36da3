import ../tests/filling { area, covers, winding }
import ./pen { Cap }

const east = vec2(1.0, 0.0)
const north = vec2(0.0, 1.0)

fn pen_with(cap: Cap) -> Pen {
  Pen { radius: 1.0, tolerance: 1e-4, cap, join: :miter, miter_limit: 4.0 }
}

fn smooth(x: F64, y: F64, direction: Vector2) -> Station {
  Station { at: vec2(x, y), arriving: direction, leaving: direction, join: :bevel }
}

fn open(stations: [Station], cap: Cap = :butt) -> List<List<Vector2>> {
  var fill = Fill.new(10_000)
  add_open(edit fill, copy stations, pen_with(cap))
  fill.polygons
}

test "two caps add as much as a dot has" {
  (cap, dot_area) = each((Cap.butt, 0.0), (Cap.round, pi), (Cap.square, 4.0))
  expect area(open([smooth(0, 0, east), smooth(10, 0, east)], cap)).is_near(20.0 + dot_area, 1e-3)

  var fill = Fill.new(10_000)
  add_dot(edit fill, vec2(3.0, 4.0), vec2(0.6, 0.8), pen_with(cap))
  expect area(fill.polygons).is_near(dot_area, 1e-3)
}

test "a join adds its wedge on the outside, whichever way the path turns" {
  (join, wedge) = each((Join.bevel, 0.5), (Join.round, pi / 4.0), (Join.miter, 1.0))
  up = each(1.0, -1.0)
  polygons = open([
    smooth(-0.5, 0, east),
    Station { at: Vector2.zero(), arriving: east, leaving: north * up, join },
    smooth(0, 0.5 * up, north * up),
  ])

  expect area(polygons).is_near(2.0 + wedge, 1e-3)
  expect covers(polygons, vec2(0.4, -0.4 * up)) and not covers(polygons, vec2(-0.7, 0.7 * up))
  expect winding(polygons, vec2(-0.2, 0.2 * up)) == 2
}

test "a closed stroke has a polygon for each side" {
  var fill = Fill.new(10_000)
  stations = List.filled_by(100, i => {
    spoke = vec2((tau * F64(i) / 100.0).cos(), (tau * F64(i) / 100.0).sin())
    smooth(5.0 * spoke.x, 5.0 * spoke.y, spoke.perpendicular())
  })

  add_closed(edit fill, stations, pen_with(:square))
  expect fill.polygons.map(polygon => polygon.size) == [101, 101]
  expect [3.9, 4.1, 5.9, 6.1].map(x => winding(fill.polygons, vec2(x, 0.0))) == [0, 1, 1, 0]
}
