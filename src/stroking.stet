// Walks a pen along a chain, and finds the stations that its polygons need.
import vectors { vec2 }
import ./arc_length { Measured }
import ./chain { Chain, Position, Stretch, first_position }
import ./curve { Vector2 }
import ./dashes { Location, Part }
import ./fill { Fill }
import ./pen { Join, Pen }
import ./piece { Piece }
import ./point_limit { TooManyPoints }
import ./precision
import ./stroke_polygons { Station }
import ./velocity

// A path of no length has no direction, so its square is along the axes.
const along_x = vec2(1.0, 0.0)

pub fn add_chain(edit fill: Fill, chain: Chain, pen: Pen) fails TooManyPoints {
  whole = Part { start: first_position, end: chain.last_position(), passes_start: false }
  add_part(edit fill, chain, whole, chain.is_closed, pen, () => along_x)
}

// A dash is followed along the chain's own curves. Cutting it out first would round its control
// points, and a short one would lose its direction.
pub fn add_dash(edit fill: Fill, measured: Measured, location: Location, pen: Pen)
    fails TooManyPoints {
  require location.is_on(measured.chain)

  chain = measured.chain
  :part(part) = location else return add_chain(edit fill, chain, pen)
  add_part(edit fill, chain, part, is_closed: false, pen, () => dot_direction(measured, part.start))
}

// If the pen never moves, the stroke is a dot, and the caller says which way it faces.
fn add_part(
  edit fill: Fill,
  chain: Chain,
  part: Part,
  is_closed: Bool,
  pen: Pen,
  direction_if_dot: fn() -> Vector2,
) fails TooManyPoints {
  require chain.has(part.start), chain.has(part.end)

  if pen.radius == 0.0 { return }

  var route = Route {}
  walk = chain.walk(part.start, part.end, part.passes_start)
  for i in 0..walk.stretch_count { route.follow(walk.stretch(i), fill, pen) }

  if route.stations.is_empty() {
    stroke_polygons.add_dot(edit fill, chain.point_at(part.start).xy(), direction_if_dot(), pen)
  } else {
    route.finish(edit fill, is_closed, pen)
  }
}

// At a joint, this is the direction that a ruler gives, whichever side of it rounding put the dot.
fn dot_direction(measured: Measured, dot: Position) -> Vector2 {
  require measured.chain.has(dot)

  position = if dot.t == 0.0 { measured.travel(measured.distance_at(dot)) } else { dot }
  velocity.direction_at(measured.chain, position)?.xy() else along_x
}

// Where the pen has been so far.
type Route { stations: List<Station> = [], cusps: List<Vector2> = [] }

fn Route.follow(edit self, stretch: Stretch, fill: Fill, pen: Pen) fails TooManyPoints {
  for i, each in piece.between_standstills(stretch.curve, stretch.low, stretch.high) {
    (at, direction) = (each.curve.start().xy(), each.start_direction())
    if edit @stations.last() is some(last) {
      // Inside a segment, the pen turns on the spot.
      if i > 0 and last.arriving.dot(direction) < 0.0 { @cusps.push(at) }
      last = station(last.at, last.arriving, direction, if i > 0 { :round } else { pen.join }, pen)
    } else {
      @stations.push(station(at, direction, direction, pen.join, pen))
    }

    @sweep(each, fill, pen, piece.max_halvings)
  }
}

// A turn that's too slight to show is left for the piece after it to make.
fn station(at: Vector2, arriving: Vector2, leaving: Vector2, join: Join, pen: Pen) -> Station {
  is_corner = (leaving - arriving).length() > pen.slightest_turn()
  Station { at, arriving, leaving: if is_corner { leaving } else { arriving }, join }
}

// Adds every station but the piece's start, which is already there.
// allow(deep-input): halvings_left starts at max_halvings.
fn Route.sweep(edit self, part: Piece, fill: Fill, pen: Pen, halvings_left: Size)
    fails TooManyPoints {
  decreases halvings_left

  if part.is_simple(pen.radius, pen.edge_error()) {
    last = @stations.last() else panic("a piece's start is already there")
    @stations.push(next_station(last, part.curve.end().xy(), part.end_direction(), pen))

    // Each station gives at least one point on each side.
    return fill.check_room(2 * @stations.size)
  }

  // A cusp that's on the edge of counting as a standstill can be left inside a piece. Halving then
  // either closes in on it, until the piece is just a point, or lands right on it.
  if halvings_left == 0 {
    return @add_cusp(part.curve.end().xy(), part.end_direction(), pen)
  }

  (first, second) = part.halves()
  @sweep(first, fill, pen, halvings_left - 1)
  if first.end_direction().dot(second.start_direction()) < 0.0 {
    @add_cusp(second.curve.start().xy(), second.start_direction(), pen)
  }

  @sweep(second, fill, pen, halvings_left - 1)
}

fn Route.add_cusp(edit self, at: Vector2, leaving: Vector2, pen: Pen) {
  edit last = @stations.last() else panic("a piece's start is already there")
  last = station(last.at, last.arriving, leaving, :round, pen)
  @cusps.push(at)
}

// A move or a turn that's about as small as rounding could come out backward. That would give a
// polygon a tiny loop that runs the wrong way, which is a pinhole. So it waits for a later station.
fn next_station(last: Station, at: Vector2, direction: Vector2, pen: Pen) -> Station {
  size = at.max_abs_component()
  least_turn = min(precision.slack(size + pen.radius) / pen.radius, pen.slightest_turn())
  heading = if (direction - last.leaving).length() > least_turn { direction } else { last.leaving }
  advance = min((at - last.at).dot(last.leaving), (at - last.at).dot(heading))
  center = if advance > precision.slack(size) { at } else { last.at }
  Station { at: center, arriving: heading, leaving: heading, join: pen.join }
}

fn Route.finish(take self, edit fill: Fill, is_closed: Bool, pen: Pen) fails TooManyPoints {
  Route { stations, cusps } = take self
  if is_closed {
    stroke_polygons.add_closed(edit fill, joined_up(stations, pen), pen)
  } else {
    stroke_polygons.add_open(edit fill, stations, pen)
  }

  for cusp in cusps { stroke_polygons.add_disc(edit fill, cusp, pen) }
}

// Makes one station of a closed route's first and last.
fn joined_up(take stations: List<Station>, pen: Pen) -> List<Station> {
  last = stations.pop() else panic("a route that moves has two ends")
  edit first = stations.first() else panic("a route that moves has two ends")
  first = station(first.at, last.arriving, first.leaving, pen.join, pen)
  stations
}
