// Turns the stations that a pen passes through into polygons.
//
// The fill is a sum of pieces that each run counterclockwise: what each half of the pen sweeps from
// one station to the next, a wedge on the outside of each corner, and the caps. Edges that two
// pieces share cancel, and the polygons are what's left. So a winding number is the number of
// pieces over a point, which is never negative, and there's no seam for rounding to open.
import math { pi, tau }
import vectors { vec2 }
import ./curve { Vector2 }
import ./fill { Fill }
import ./pen { Pen }
import ./point_limit { TooManyPoints }
import ./station { Station, right_of, tip }
import ./swings

// Adds an open stroke, which goes up its right side and back down its left.
pub fn add_open(edit fill: Fill, take stations: List<Station>, pen: Pen) fails TooManyPoints {
  var corners = List<Vector2>()
  for _ in 0..2 {
    add_right_side(edit corners, edit fill, stations, is_closed: false, pen)
    end = stations.last() else panic("a stroke has stations")
    add_cap(edit corners, fill, end.at, end.leaving, pen)
    turn_back(edit stations)
  }

  fill.add(corners)
}

// Adds a closed stroke, which has a polygon for each side. Its last station leads on to its first.
pub fn add_closed(edit fill: Fill, take stations: List<Station>, pen: Pen) fails TooManyPoints {
  for _ in 0..2 {
    var corners = List<Vector2>()
    add_right_side(edit corners, edit fill, stations, is_closed: true, pen)
    fill.add(corners)
    turn_back(edit stations)
  }
}

// Adds the stroke of a path of no length, which is only its two caps.
pub fn add_dot(edit fill: Fill, at: Vector2, direction: Vector2, pen: Pen) fails TooManyPoints {
  match pen.cap {
    :butt => {}
    :round => add_disc(edit fill, at, pen)
    :square => {
      (ahead, right) = (direction * pen.radius, right_of(direction) * pen.radius)
      fill.add([at + right - ahead, at + right + ahead, at - right + ahead, at - right - ahead])
    }
  }
}

pub fn add_disc(edit fill: Fill, center: Vector2, pen: Pen) fails TooManyPoints {
  var corners: List<Vector2> = [center + vec2(pen.radius, 0.0)]
  add_arc(edit corners, fill, center, vec2(1.0, 0.0), tau, pen)
  fill.add(corners)
}

// The left side of a path is the right side of the way back.
fn turn_back(edit stations: List<Station>) {
  stations.reverse()
  for edit station in stations {
    station = Station { ..station, arriving: -station.leaving, leaving: -station.arriving }
  }
}

// Adds the edge of all that the pen's right half sweeps going forward. What it sweeps going
// backward goes into the fill as polygons of its own.
fn add_right_side(
  edit corners: List<Vector2>,
  edit fill: Fill,
  stations: [Station],
  is_closed: Bool,
  pen: Pen,
) fails TooManyPoints {
  pivots = swings.pivots_of(stations, is_closed, pen)
  for i, station in stations {
    pivot_before = pivots[if i == 0 { stations.size - 1 } else { i - 1 }]
    swinging = Swinging { before: pivot_before is not none, after: pivots[i] is not none }
    add_passage(edit corners, fill, station, passage_at(stations, i, is_closed, pen), swinging, pen)
    if pivots[i] is some(pivot) and corners.last() != pivot { corners.push(pivot) }
    fill.check_room(corners.size)
  }

  swings.add_all(edit fill, stations, pivots, pending: corners.size, pen)
}

// How the right edge gets past a station. It's on the outside of a corner that turns left, and on
// the inside of one that turns right.
type Passage = smooth | butt_end | outside | trimmed_inside | overlapping_inside

fn passage_at(stations: [Station], i: Int, is_closed: Bool, pen: Pen) -> Passage {
  require 0 <= i < stations.size

  station = stations[i]
  if not station.is_corner() {
    is_end = not is_closed and (i == 0 or i == stations.size - 1)
    return if is_end and pen.cap == :butt { :butt_end } else { :smooth }
  }

  if station.arriving.cross(station.leaving) >= 0.0 { return :outside }

  (before, after) = (stations[(i - 1).floor_mod(stations.size)], stations[(i + 1) % stations.size])
  if can_trim(before, station, after, pen) { :trimmed_inside } else { :overlapping_inside }
}

// Whether the pen's end swings backward on its way to a station, and on its way from it.
data Swinging { before: Bool, after: Bool }

// During a swing, the edge runs through the pivots. It leaves out any tip that it would only go to
// and come straight back from, since that would add a crack for rounding to open.
fn add_passage(
  edit corners: List<Vector2>,
  fill: Fill,
  station: Station,
  passage: Passage,
  swinging: Swinging,
  pen: Pen,
) fails TooManyPoints {
  Station { at, arriving, leaving, .. } = station
  match passage {
    :smooth => {
      is_mid_swing = swinging.before and swinging.after
      if not is_mid_swing { corners.push(tip(at, leaving, pen)) }
    }
    :butt_end => {
      // This cap runs along the pen, so it passes through a pivot that's beside it.
      is_beside_swing = swinging.before or swinging.after
      if not is_beside_swing { corners.push(tip(at, leaving, pen)) }
    }
    :outside => add_join(edit corners, fill, station, pen)
    :trimmed_inside => corners.push(miter(station, pen))
    :overlapping_inside => {
      // Going by way of the path keeps all of both pieces, however short.
      if not swinging.before { corners.push(tip(at, arriving, pen)) }
      corners.push(at)
      if not swinging.after { corners.push(tip(at, leaving, pen)) }
    }
  }
}

// The cosine of the sharpest turn whose inside is trimmed. Beyond it, rounding moves the miter too
// far.
const min_trimmed_alignment = -0.5

// On the inside of a corner, each piece can stop where their edges meet, if the other one covers
// what that cuts off. It keeps a gentle path's polygon from crossing itself.
fn can_trim(before: Station, corner: Station, after: Station, pen: Pen) -> Bool {
  Station { arriving, leaving, .. } = corner

  // What's cut off goes no further than this along either piece.
  reach = 2.0 * pen.radius * (leaving - arriving).length() / (leaving + arriving).length()
  arriving.dot(leaving) >= min_trimmed_alignment
    and runs_straight(before, corner, arriving, reach, pen)
    and runs_straight(corner, after, leaving, reach, pen)
}

// Says whether a piece's right edge keeps to a direction for this far. It only offers half of its
// length, since its other end may be trimmed too.
fn runs_straight(from: Station, to: Station, direction: Vector2, reach: F64, pen: Pen) -> Bool {
  travel = to.at - from.at
  edge = travel + right_of(to.arriving - from.leaving) * pen.radius
  run = min(
    min(travel.dot(from.leaving), travel.dot(to.arriving)),
    min(edge.dot(from.leaving), edge.dot(to.arriving)),
  )

  2.0 * reach < run and edge.cross(direction).abs() * (reach / run) <= pen.trim_error()
}

// Goes round the outside of a turn to the left.
fn add_join(edit corners: List<Vector2>, fill: Fill, corner: Station, pen: Pen)
    fails TooManyPoints {
  Station { at, arriving, leaving, join } = corner
  corners.push(tip(at, arriving, pen))
  match join {
    :bevel => {}
    :miter => {
      // The tip is 2 / |arriving + leaving| radii from the joint.
      if (arriving + leaving).length() * pen.miter_limit >= 2.0 { corners.push(miter(corner, pen)) }
    }
    :round => {
      // A cross product of -0 would make a half turn go the wrong way.
      angle = arriving.cross(leaving).abs().atan2(arriving.dot(leaving))
      add_arc(edit corners, fill, at, right_of(arriving), angle, pen)
    }
  }

  corners.push(tip(at, leaving, pen))
}

// Where the right edges meet, if they run straight on.
fn miter(corner: Station, pen: Pen) -> Vector2 {
  sum = corner.arriving + corner.leaving
  tip(corner.at, sum * (2.0 / sum.length_squared()), pen)
}

// Adds the corners that lie between the pen's right end and its left.
fn add_cap(edit corners: List<Vector2>, fill: Fill, at: Vector2, direction: Vector2, pen: Pen)
    fails TooManyPoints {
  match pen.cap {
    :butt => {}
    :round => add_arc(edit corners, fill, at, right_of(direction), pi, pen)
    :square => {
      ahead = at + direction * pen.radius
      corners.push(tip(ahead, direction, pen))
      corners.push(tip(ahead, -direction, pen))
    }
  }
}

// Adds the corners of a counterclockwise arc, apart from its two ends.
fn add_arc(
  edit corners: List<Vector2>,
  fill: Fill,
  center: Vector2,
  first_spoke: Vector2,
  angle: F64,
  pen: Pen,
) fails TooManyPoints {
  edges = (angle / pen.arc_step()).ceil().to_int(0, 1_000_000)
    else panic("a whole turn has about 60,000 edges at the finest tolerance")
  fill.check_room(corners.size + edges - 1)

  step = angle / F64(edges)
  turn = vec2(step.cos(), step.sin())
  var spoke = first_spoke
  for _ in 1..edges {
    spoke = spoke.rotate(turn)
    corners.push(center + spoke * pen.radius)
  }
}
