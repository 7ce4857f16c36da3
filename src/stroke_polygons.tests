import ../tests/filling { area, covers, winding }
import ./pen { Cap, Join }

const east = vec2(1.0, 0.0)
const north = vec2(0.0, 1.0)

fn pen_with(cap: Cap) -> Pen {
  Pen { radius: 1.0, tolerance: 1e-4, cap, join: :miter, miter_limit: 4.0 }
}

fn smooth(x: F64, y: F64, direction: Vector2) -> Station {
  Station { at: vec2(x, y), arriving: direction, leaving: direction, join: :bevel }
}

fn open(stations: [Station], cap: Cap = :butt) -> List<List<Vector2>> {
  var fill = Fill.new(10_000)
  add_open(edit fill, copy stations, pen_with(cap))
  fill.polygons
}

test "two caps add as much as a dot has" {
  (cap, dot_area) = each((Cap.butt, 0.0), (Cap.round, pi), (Cap.square, 4.0))
  expect area(open([smooth(0, 0, east), smooth(10, 0, east)], cap)).is_near(20.0 + dot_area, 1e-3)

  var fill = Fill.new(10_000)
  add_dot(edit fill, vec2(3.0, 4.0), vec2(0.6, 0.8), pen_with(cap))
  expect area(fill.polygons).is_near(dot_area, 1e-3)
}

test "a join adds its wedge on the outside, whichever way the path turns" {
  (join, wedge) = each((Join.bevel, 0.5), (Join.round, pi / 4.0), (Join.miter, 1.0))
  up = each(1.0, -1.0)
  polygons = open([
    smooth(-0.5, 0, east),
    Station { at: Vector2.zero(), arriving: east, leaving: north * up, join },
    smooth(0, 0.5 * up, north * up),
  ])

  expect area(polygons).is_near(2.0 + wedge, 1e-3)
  expect covers(polygons, vec2(0.4, -0.4 * up)) and not covers(polygons, vec2(-0.7, 0.7 * up))
  expect winding(polygons, vec2(-0.2, 0.2 * up)) == 2
}

// The first of 100 stations round a circle, which runs counterclockwise if `up` is 1.
fn on_circle(radius: F64, count: Size, up: F64 = 1.0) -> List<Station> {
  List.filled_by(count, i => {
    spoke = vec2((tau * F64(i) / 100.0).cos(), (tau * F64(i) / 100.0).sin() * up)
    smooth(radius * spoke.x, radius * spoke.y, spoke.perpendicular() * up)
  })
}

fn closed(stations: [Station]) -> List<List<Vector2>> {
  var fill = Fill.new(10_000)
  add_closed(edit fill, copy stations, pen_with(:square))
  fill.polygons
}

test "a closed stroke has a polygon for each side" {
  polygons = closed(on_circle(5, 100, each(1.0, -1.0)))
  expect polygons.map(polygon => polygon.size) == [101, 101]
  expect [3.9, 4.1, 5.9, 6.1].map(x => winding(polygons, vec2(x, 0.0))) == [0, 1, 1, 0]
}

test "in a tight bend, what the pen's inner end sweeps backward counts as positive" {
  (radius, up) = (each(0.0, 0.25), each(1.0, -1.0))
  polygons = open(on_circle(radius, 26, up))
  expect area(polygons).is_near(pi / 4.0 * ((1.0 + radius).powi(2) + (1.0 - radius).powi(2)), 0.01)
  expect [(0.5, 0.5), (-0.5, -0.5), (0.5, -0.5), (-0.8, -0.8)].map(
    ((x, y)) => winding(polygons, vec2(x, y * up))
  ) == [1, 1, 0, 0]
}

test "a circle that's smaller than the pen has no hole" {
  polygons = closed(on_circle(0.25, 100, each(1.0, -1.0)))
  expect [0.01, 0.7, 0.8, 1.2, 1.3].map(y => winding(polygons, vec2(0.0, y))) == [2, 2, 1, 1, 0]
}
