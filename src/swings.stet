// In a tight bend to the right, the pen's right half at one station crosses itself at the next. It
// goes forward up to that pivot, and swings backward beyond it.
import ./curve { Vector2 }
import ./fill { Fill }
import ./pen { Pen }
import ./point_limit { TooManyPoints }
import ./precision
import ./station { Station, right_of, tip }

// Returns the pivot on the way from each station to the next, or none where the pen doesn't swing.
pub fn pivots_of(stations: [Station], is_closed: Bool, pen: Pen) -> List<Vector2?> {
  claim result.size == stations.size

  var pivots = List<Vector2?>()
  for i, from in stations {
    is_last = i + 1 == stations.size
    to = stations[if is_last { 0 } else { i + 1 }]
    if (is_last and not is_closed) or not swings(from, to, pen) {
      pivots.push(none)
      continue
    }

    // A closed path's last step leads on to its first, whose pivot was found with none before it.
    // So it's the only step whose next pivot is already known, and the only one that can match it.
    previous = shared_at(from, pivots.last() else none)
    next = if is_last { shared_at(to, pivots.first() else none) } else { none }
    pivots.push(pivot_between(from, to, previous, next))
  }

  pivots
}

fn swings(from: Station, to: Station, pen: Pen) -> Bool {
  (travel, retreat) = (to.at - from.at, pen.radius * to.arriving.cross(from.leaving))
  retreat > max(max(travel.dot(from.leaving), travel.dot(to.arriving)), 0.0)
}

// The steps on either side of a station can share a pivot, unless the pen turns a corner there.
fn shared_at(station: Station, pivot: Vector2?) -> Vector2? {
  if station.is_corner() { none } else { pivot }
}

// Two pivots that only differed by rounding could make a tiny loop that runs the wrong way, which
// is a pinhole. So a point that's already in use is kept if it's on both pens, and a new crossing
// is the last resort.
fn pivot_between(from: Station, to: Station, previous: Vector2?, next: Vector2?) -> Vector2 {
  // The pivot stays where it was. A swing's first step tries the pen's center in its place.
  known = previous else from.at
  if is_on_pen(known, to.at, to.arriving) { return known }

  // The pen turns about its center.
  if to.at == from.at { return from.at }

  // The pivot is already where it's about to be.
  if next is some(pivot) and is_on_pen(pivot, from.at, from.leaving) { return pivot }

  crossing(known, from, to)
}

// Goes along the first pen, from a point on it, to where the second one crosses it.
fn crossing(known: Vector2, from: Station, to: Station) -> Vector2 {
  aside = (to.at - known).dot(to.arriving) / to.arriving.cross(from.leaving)
  known + right_of(from.leaving) * aside
}

// This allows much less than a station has to move, so that a real step isn't taken for rounding.
fn is_on_pen(point: Vector2, at: Vector2, direction: Vector2) -> Bool {
  size = point.abs().max(at.abs()).max_abs_component()
  (point - at).dot(direction).abs() <= precision.slack(size) / 4.0
}

// Adds a polygon for each swing, which lasts until a corner or a step with no pivot. The points
// that are pending are ones that the caller has made, and has yet to add to the fill.
pub fn add_all(edit fill: Fill, stations: [Station], pivots: [Vector2?], pending: Size, pen: Pen)
    fails TooManyPoints {
  require pivots.size == stations.size

  var swing = Swing {}
  for i, from in stations {
    if from.is_corner() or pivots[i] is none { swing.finish(edit fill) }
    pivot = pivots[i] else continue
    to = stations[if i + 1 == stations.size { 0 } else { i + 1 }]
    swing.add(tip(from.at, from.leaving, pen), pivot, tip(to.at, to.arriving, pen))
    fill.check_room(pending + swing.size())
  }

  swing.finish(edit fill)
}

// A run of triangles that the pen's end sweeps backward, each from a pivot out to two tips.
type Swing { tips: List<Vector2> = [], pivots: List<Vector2> = [] }

fn Swing.size(self) -> Int { @tips.size + @pivots.size }

fn Swing.add(edit self, first_tip: Vector2, pivot: Vector2, last_tip: Vector2) {
  if @tips.is_empty() { @tips.push(first_tip) }
  @tips.push(last_tip)
  if @pivots.last() != pivot { @pivots.push(pivot) }
}

fn Swing.finish(edit self, edit fill: Fill) fails TooManyPoints {
  if @tips.is_empty() { return }

  Swing { tips, pivots } = replace(edit self, Swing {})
  fill.add(pivots + tips.reversed())
}
