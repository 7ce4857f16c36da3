// Walks a pen along a chain, and finds the stations that its polygons need.
import vectors { vec2 }
import ./arc_length { Measured }
import ./chain { Chain, Position, Stretch, first_position }
import ./curve { Vector2 }
import ./dashes { Location, Part }
import ./fill { Fill }
import ./pen { Join, Pen }
import ./piece { Piece, turns_back }
import ./point_limit { TooManyPoints }
import ./precision
import ./station { Station }
import ./stroke_polygons
import ./travel
import ./velocity

// A path of no length has no direction, so its square is along the axes.
const along_x = vec2(1.0, 0.0)

pub fn add_chain(edit fill: Fill, chain: Chain, pen: Pen) fails TooManyPoints {
  whole = Part { start: first_position, end: chain.last_position(), passes_start: false }
  add_part(edit fill, chain, whole, chain.is_closed, pen, () => along_x)
}

// A dash is followed along the chain's own curves. Cutting it out first would round its control
// points, and a short one would lose its direction.
pub fn add_dash(edit fill: Fill, measured: Measured, location: Location, pen: Pen)
    fails TooManyPoints {
  require location.is_on(measured.chain)

  chain = measured.chain
  :part(part) = location else return add_chain(edit fill, chain, pen)
  add_part(edit fill, chain, part, is_closed: false, pen, () => dot_direction(measured, part.start))
}

// If the pen never moves, the stroke is a dot, and the caller says which way it faces.
fn add_part(
  edit fill: Fill,
  chain: Chain,
  part: Part,
  is_closed: Bool,
  pen: Pen,
  direction_if_dot: fn() -> Vector2,
) fails TooManyPoints {
  require chain.has(part.start), chain.has(part.end)

  if pen.radius == 0.0 { return }

  var route = Route {}
  walk = chain.walk(part.start, part.end, part.passes_start)
  for i in 0..walk.stretch_count { route.follow(walk.stretch(i), fill, pen) }

  if route.stations.is_empty() {
    stroke_polygons.add_dot(edit fill, chain.point_at(part.start).xy(), direction_if_dot(), pen)
  } else {
    route.finish(edit fill, is_closed, pen)
  }
}

// At a joint, this is the direction that a ruler gives, whichever side of it rounding put the dot.
fn dot_direction(measured: Measured, dot: Position) -> Vector2 {
  require measured.chain.has(dot)

  position = if dot.t == 0.0 {
    travel.position_after(measured, measured.distance_at(dot))
  } else {
    dot
  }

  velocity.direction_at(measured.chain, position)?.xy() else along_x
}

// Where the pen has been so far.
type Route { stations: List<Station> = [], cusps: List<Vector2> = [] }

// Why the pen turns on the spot, and how. At a joint it makes the caller's join. Inside a segment
// it swivels round, and if it's turning back then that's a cusp, which also gets a disc.
table Turn   | is_round: Bool | has_disc: Bool {
  joint      | false          | false
  standstill | true           | false
  cusp       | true           | true
}

// The point is the path's own, which the last station may lag behind by rounding.
fn Route.turn(edit self, turn: Turn, at: Vector2, leaving: Vector2, pen: Pen) {
  edit last = @stations.last() else panic("the pen has set off")
  join: Join = if turn.is_round { :round } else { pen.join }
  last = turning_station(last.at, last.arriving, leaving, join, pen)
  if turn.has_disc { @cusps.push(at) }
}

// A turn that's too slight to show is left for the piece after it to make.
fn turning_station(
  at: Vector2,
  arriving: Vector2,
  leaving: Vector2,
  join: Join,
  pen: Pen,
) -> Station {
  is_corner = (leaving - arriving).length() > pen.slightest_turn()
  Station { at, arriving, leaving: if is_corner { leaving } else { arriving }, join }
}

fn Route.follow(edit self, stretch: Stretch, fill: Fill, pen: Pen) fails TooManyPoints {
  for i, each in piece.between_standstills(stretch.curve, stretch.low, stretch.high) {
    @set_off(each, is_at_joint: i == 0, pen)
    each.trace(pen.radius, pen.edge_error(), step => match step {
      :move(at, direction) => @advance(at, direction, fill, pen)
      :cusp(at, leaving) => @turn(:cusp, at, leaving, pen)
    })
  }
}

// Faces the pen along the next piece, which starts at a joint or else at a standstill.
fn Route.set_off(edit self, next: Piece, is_at_joint: Bool, pen: Pen) {
  (at, leaving) = (next.curve.start().xy(), next.start_direction())
  last = @stations.last()
    else return @stations.push(turning_station(at, leaving, leaving, pen.join, pen))
  if is_at_joint { return @turn(:joint, at, leaving, pen) }
  @turn(if turns_back(last.arriving, leaving) { :cusp } else { :standstill }, at, leaving, pen)
}

fn Route.advance(edit self, at: Vector2, direction: Vector2, fill: Fill, pen: Pen)
    fails TooManyPoints {
  last = @stations.last() else panic("the pen has set off")
  @stations.push(next_station(last, at, direction, pen))

  // Each station gives at least one point on each side.
  fill.check_room(2 * @stations.size)
}

// A move or a turn that's about as small as rounding could come out backward. That would give a
// polygon a tiny loop that runs the wrong way, which is a pinhole. So it waits for a later station.
fn next_station(last: Station, at: Vector2, direction: Vector2, pen: Pen) -> Station {
  size = at.max_abs_component()
  least_turn = min(precision.slack(size + pen.radius) / pen.radius, pen.slightest_turn())
  heading = if (direction - last.leaving).length() > least_turn { direction } else { last.leaving }
  advance = min((at - last.at).dot(last.leaving), (at - last.at).dot(heading))
  center = if advance > precision.slack(size) { at } else { last.at }
  Station { at: center, arriving: heading, leaving: heading, join: pen.join }
}

fn Route.finish(take self, edit fill: Fill, is_closed: Bool, pen: Pen) fails TooManyPoints {
  Route { stations, cusps } = take self
  if is_closed {
    stroke_polygons.add_closed(edit fill, joined_up(stations, pen), pen)
  } else {
    stroke_polygons.add_open(edit fill, stations, pen)
  }

  for cusp in cusps { stroke_polygons.add_disc(edit fill, cusp, pen) }
}

// Makes one station of a closed route's first and last.
fn joined_up(take stations: List<Station>, pen: Pen) -> List<Station> {
  last = stations.pop() else panic("a route that moves has two ends")
  edit first = stations.first() else panic("a route that moves has two ends")
  first = turning_station(first.at, last.arriving, first.leaving, pen.join, pen)
  stations
}
