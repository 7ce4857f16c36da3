// A piece of a curve from one standstill to the next, and the steps that a pen takes along it.
import ./bounds
import ./curve { Curve, Vector2 }
import ./precision
import ./velocity { Velocity }

// A velocity in x and y, as a quadratic Bézier curve. It's halved along with its curve, since the
// differences between a small piece's own control points would be mostly rounding.
data Hodograph { first: Vector2, middle: Vector2, last: Vector2 }

fn Hodograph.of(curve: Curve) -> Hodograph {
  (first, middle, last) = match curve {
    :line(a, b) => (b - a, b - a, b - a)
    :quadratic(a, b, c) => ((b - a) * 2.0, c - a, (c - b) * 2.0)
    :cubic(a, b, c, d) => ((b - a) * 3.0, (c - b) * 3.0, (d - c) * 3.0)
  }

  Hodograph { first: first.xy(), middle: middle.xy(), last: last.xy() }
}

fn Hodograph.size(self) -> F64 {
  @first.abs().max(@middle.abs()).max(@last.abs()).max_abs_component()
}

fn Hodograph.map(self, f: fn(Vector2) -> Vector2) -> Hodograph {
  Hodograph { first: f(@first), middle: f(@middle), last: f(@last) }
}

fn Hodograph.blossom(self, s: F64, t: F64) -> Vector2 {
  mix(mix(@first, @middle, s), mix(@middle, @last, s), t)
}

fn Hodograph.at(self, t: F64) -> Vector2 { @blossom(t, t) }

fn Hodograph.section(self, low: F64, high: F64) -> Hodograph {
  Hodograph { first: @at(low), middle: @blossom(low, high), last: @at(high) }
}

fn mix(a: Vector2, b: Vector2, t: F64) -> Vector2 {
  if t == 1.0 { b } else { a + (b - a) * t }
}

// The velocity is the hodograph times the scale, which keeps its squares from underflowing.
pub type Piece { pub readonly curve: Curve, hodograph: Hodograph, scale: F64 }

// However far a curve is from the origin, this much of its top speed is real movement.
const max_negligible_speed = 1e-6

// Cuts a curve, from t = low to t = high, wherever it comes to a standstill. A speed that may be
// nothing but rounding counts as 0, and a stretch that has no other speed is left out.
pub fn between_standstills(curve: Curve, low: F64, high: F64) -> List<Piece> {
  unscaled = Hodograph.of(curve)
  size = unscaled.size()
  if size == 0.0 { return [] }

  whole = unscaled.map(control => control.map(x => x / size))
  hull = bounds.of_controls(curve)
  reach = hull.min.abs().max(hull.max.abs()).xy().max_abs_component()
  negligible = min(precision.slack(max(reach / size, 1.0)), max_negligible_speed)

  var pieces = List<Piece>(), from = low
  for to in standstills(curve, whole, negligible).filter(t => low < t < high) + [high] {
    hodograph = whole.section(from, to)
      .map(control => if control.length() <= negligible { Vector2.zero() } else { control })
    if from < to and hodograph.size() > 0.0 {
      pieces.push(Piece { curve: curve.section(from, to), hodograph, scale: size * (to - from) })
    }

    from = to
  }

  pieces
}

// The values of t at which the speed is negligible, in order. One standstill may be given twice.
fn standstills(curve: Curve, hodograph: Hodograph, negligible: F64) -> List<F64> {
  if curve is :line(_, _) { return [] }

  // At the tip of the hodograph's parabola there's a double root, and solving would lose half of
  // its digits. A curve that stops there stops nowhere else.
  bend = (hodograph.last - hodograph.middle) - (hodograph.middle - hodograph.first)
  apex = (hodograph.first - hodograph.middle).dot(bend) / bend.length_squared()
  if -1.0 < apex < 2.0 and hodograph.at(apex).length() <= negligible { return [apex] }

  var found = List<F64>()
  for axis in 0..2 {
    for t in bounds.stops_along(Velocity.of(curve), axis) {
      if hodograph.at(t).length() <= negligible { found.push(t) }
    }
  }

  found.sorted_by(t => t)
}

pub fn Piece.start_direction(self) -> Vector2 {
  first_direction(@hodograph.first, @hodograph.middle, @hodograph.last)
}

fn Piece.end_direction(self) -> Vector2 {
  first_direction(@hodograph.last, @hodograph.middle, @hodograph.first)
}

fn first_direction(a: Vector2, b: Vector2, c: Vector2) -> Vector2 {
  a.normalize() else b.normalize() else c.normalize() else panic("a piece moves")
}

fn Piece.halves(self) -> (Piece, Piece) {
  (before, after) = @curve.split(0.5)
  (
    Piece { curve: before, hodograph: @hodograph.section(0.0, 0.5), scale: @scale / 2.0 },
    Piece { curve: after, hodograph: @hodograph.section(0.5, 1.0), scale: @scale / 2.0 },
  )
}

// The cosine of the most that a piece's directions may differ, about 45 degrees. It keeps the chord
// running forward from both stations, which the polygons need, however coarse the tolerance is.
const min_alignment = 0.7

// Says whether the fill between the piece's two ends is within the allowed error of all that a
// pen of this radius sweeps along it, and the other way round.
//
// The fill is what the pen would sweep if its center and its direction each moved evenly from
// one end to the other. So this bounds how far any point of the true pen gets from that one.
fn Piece.is_simple(self, radius: F64, allowed_error: F64) -> Bool {
  Hodograph { first, middle, last } = @hodograph
  (start, end) = (@start_direction(), @end_direction())
  is_aligned = start.dot(end) >= min_alignment
    and min(start.dot(middle), end.dot(middle)) >= min_alignment * middle.length()
  if not is_aligned { return false }

  chord = (first + middle + last) * (1.0 / 3.0)
  along = chord.normalize() else panic("aligned velocities don't cancel")
  length = chord.length() * @scale

  // A cubic that's 0 at both ends is within a quarter of its larger slope at those ends.
  bulge = max(along.cross(first).abs(), along.cross(last).abs()) / 4.0 * @scale
  lead = max(along.dot(first - chord).abs(), along.dot(last - chord).abs()) / 4.0 / chord.length()

  // The center gets ahead of an even pace by that share of the chord. The even pen can either keep
  // to its pace, or keep up with the center and so turn too soon.
  slip = lead * min(length, radius * (end - start).length())

  // The even pen is shorter in the middle, and where it crosses itself, the fill cuts a corner.
  shrinkage = radius * (1.0 - (start + end).length() / 2.0)
  cut_corner = length * along.dot(end - start).abs() / 3.0

  bulge + slip + shrinkage + cut_corner + radius * @hodograph.skew(start, end) <= allowed_error
}

// Bounds the angle between the velocity and a direction that moves evenly from start to end. Their
// cross and dot products are cubics in t, whose ratio is within the ratios of their control values.
fn Hodograph.skew(self, start: Vector2, end: Vector2) -> F64 {
  max(
    slope(
      2.0 * start.cross(@middle) + end.cross(@first),
      2.0 * start.dot(@middle) + end.dot(@first),
    ),
    slope(2.0 * end.cross(@middle) + start.cross(@last), 2.0 * end.dot(@middle) + start.dot(@last)),
  )
}

// Both are 0 where a curve sets off from rest with no acceleration.
fn slope(rise: F64, run: F64) -> F64 {
  if rise == 0.0 { 0.0 } else { rise.abs() / run }
}

// The speed at an end may be 1e-14 of the curve's, so it can take 47 halvings to get near enough
// for the direction to settle, and 30 more to settle it for the widest pen. A piece that still
// isn't simple after this many has a cusp in it.
const max_halvings = 128

// What the pen does next. It either moves to a point, where it has a direction, or meets a cusp at
// one, and leaves that in a direction.
pub type Step = move(Vector2, Vector2) | cusp(Vector2, Vector2)

pub fn turns_back(arriving: Vector2, leaving: Vector2) -> Bool { arriving.dot(leaving) < 0.0 }

// Gives the steps from the piece's start to its end, by halving it until each part is simple.
//
// Most cusps are between pieces. But one that's on the edge of counting as a standstill can be left
// inside a piece, and then halving either lands right on it or closes in on it.
// allow(deep-input): halvings_left starts at max_halvings.
pub fn Piece.trace<E>(
  self,
  radius: F64,
  allowed_error: F64,
  visit: fn(Step) fails E,
  halvings_left: Size = max_halvings,
) fails E {
  decreases halvings_left

  if @is_simple(radius, allowed_error) { return visit(:move(@curve.end().xy(), @end_direction())) }

  // By now the piece is just a point.
  if halvings_left == 0 { return visit(:cusp(@curve.end().xy(), @end_direction())) }

  (first, second) = @halves()
  first.trace(radius, allowed_error, visit, halvings_left - 1)
  if turns_back(first.end_direction(), second.start_direction()) {
    visit(:cusp(second.curve.start().xy(), second.start_direction()))
  }

  second.trace(radius, allowed_error, visit, halvings_left - 1)
}
