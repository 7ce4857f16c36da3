// Measures a chain, by dividing it into spans that are each smooth enough to integrate in one go.
import math
import ./bounds
import ./chain { Chain, Position, first_position }
import ./curve { Fraction, between }
import ./precision { TooFine }
import ./quadrature
import ./solving { Bracket, Mark }
import ./velocity { Velocity }

// One curve's stretch from t = low to t = high, and how far along the chain its two ends are.
data Span { segment: Int, low: Fraction, high: Fraction, start: F64, end: F64 }

// The spans cover the chain, in order. The joints are how far along it each curve starts, and then
// the last one ends. The accuracy is what was asked for, and the error is the most that a distance
// on the first lap can really be wrong by, which is often far less.
pub type Measured {
  pub readonly chain: Chain,
  spans: List<Span>,
  joints: List<F64>,
  pub readonly length: F64,
  pub readonly largest_coordinate: F64,
  pub readonly accuracy: F64,
  error: F64,
}

// The speed beside a cusp halves with each halving, so about 46 of them reach the finest accuracy.
const max_halvings = 52

// Every curve may be wrong by this much, since below it speeds underflow as they're squared, and
// halving gets nowhere. No number of curves could add it up to the finest accuracy.
const negligible_error = 1e-130

// A closed chain's accuracy holds for this many laps, as far as the arithmetic allows.
const accurate_laps = 1000.0

// How large a chain is, and so how finely one lap of it has to be measured.
data Budget { polygon_length: F64, largest_coordinate: F64, lap_accuracy: F64 }

fn Budget.of(chain: Chain, accuracy: F64) -> Budget fails TooFine {
  claim succeeds == can_measure(chain, accuracy)

  polygon_length = chain.polygon_length()
  largest_coordinate = bounds.largest_coordinate(chain.curves)
  size = max(largest_coordinate, polygon_length)
  precision.check_tolerance(accuracy, size)

  // Each lap adds the error in the length again.
  laps = if chain.is_closed { accurate_laps } else { 1.0 }
  lap_accuracy = max(accuracy / laps, precision.finest(size))
  Budget { polygon_length, largest_coordinate, lap_accuracy }
}

pub spec fn can_measure(chain: Chain, accuracy: F64) -> Bool {
  accuracy >= max(bounds.largest_coordinate(chain.curves), chain.polygon_length()) * 1e-12
    and accuracy >= 1e-100
}

pub fn measure(take chain: Chain, accuracy: F64) -> Measured fails TooFine {
  claim succeeds == can_measure(chain, accuracy)
  claim if succeeds {
    identical(result.chain, chain) and result.accuracy == accuracy
  }

  Budget { polygon_length, largest_coordinate, lap_accuracy } = Budget.of(chain, accuracy)

  // The curves share half of the allowed error by their sizes, and the rest is left for rounding.
  relative_error = min(lap_accuracy / polygon_length, 1.0) / 2.0

  // With a plain sum, rounding would grow with the number of curves, and could pass the accuracy.
  var total = math.ExactSum.new(), length = 0.0, error = 0.0
  var spans = List<Span>(), joints: List<F64> = [0.0], cuts = List<Fraction>()
  for segment, curve in chain.curves {
    velocity = Velocity.of(curve)
    allowed_error = max(relative_error * curve.polygon_length(), negligible_error)
    cuts.clear()
    error += add_cuts(edit cuts, velocity, 0.0, 1.0, allowed_error, max_halvings) + negligible_error

    var low: Fraction = 0.0
    for high in cuts {
      total.add(quadrature.length(velocity, low, high))
      end = total.value()
      spans.push(Span { segment, low, high, start: length, end })
      (low, length) = (high, end)
    }

    joints.push(length)
  }

  Measured { chain, spans, joints, length, largest_coordinate, accuracy, error }
}

// Measuring uses up to half of the accuracy. A placed table may use this much, so that a plain move
// has room for its rounding.
const placed_share = 0.75

// Measures a copy of the chain that was placed with this scale, to the same accuracy. The old
// distances times the scale will do, unless their error may have grown past that accuracy.
pub fn Measured.for_placed(self, take chain: Chain, scale: F64) -> Measured fails TooFine {
  require chain.curves.size == @chain.curves.size

  claim succeeds == can_measure(chain, @accuracy)
  claim if succeeds {
    identical(result.chain, chain) and result.accuracy == @accuracy
  }

  Budget { largest_coordinate, lap_accuracy, .. } = Budget.of(chain, @accuracy)
  scaled_error = (@error + F64.epsilon() * @length) * scale
  room = placed_share * lap_accuracy - scaled_error
  if room < 0.0 { return measure(chain, @accuracy) }

  // Placing rounds every point. On a long chain, the worst that this could add up to is far more
  // than it usually does, so there it's worth finding out.
  worst_drift = @worst_drift(chain, scale)
  drift = if worst_drift <= room { worst_drift } else { @drift(chain, scale) }
  if drift > room { return measure(chain, @accuracy) }

  Measured {
    chain,
    spans: @spans.map(span => Span { ..span, start: span.start * scale, end: span.end * scale }),
    joints: @joints.map(joint => joint * scale),
    length: @length * scale,
    largest_coordinate,
    accuracy: @accuracy,
    error: scaled_error + drift,
  }
}

// A curve's length changes by no more than the legs of its control polygon do, as vectors.
fn Measured.worst_drift(self, placed: Chain, scale: F64) -> F64 {
  require placed.curves.size == @chain.curves.size

  var total = 0.0
  for segment, curve in @chain.curves {
    (before, after) = (curve.legs(), placed.curves[segment].legs())
    for i, leg in before { total += (after[i] - leg * scale).length() }
  }

  total
}

// The furthest that a span's end on the placed chain is from its old distance times the scale.
fn Measured.drift(self, placed: Chain, scale: F64) -> F64 {
  var ahead = 0.0, furthest = 0.0
  for span in @spans {
    length = quadrature.length(span.velocity(placed), span.low, span.high)
    ahead += length - (span.end * scale - span.start * scale)
    furthest = max(furthest, ahead.abs())
  }

  furthest
}

// Adds the t at which each span between low and high ends, and returns the most that their lengths
// can be wrong by in all.
// allow(deep-input): halvings_left starts at max_halvings.
fn add_cuts(
  edit cuts: List<Fraction>,
  velocity: Velocity,
  low: Fraction,
  high: Fraction,
  allowed_error: F64,
  halvings_left: Size,
) -> F64 {
  decreases halvings_left

  error_rate = quadrature.error_rate(velocity, low, high)
  if error_rate <= allowed_error {
    cuts.push(high)
    return error_rate * (high - low)
  }

  if halvings_left == 0 { panic("an accuracy that was accepted can be reached") }

  middle = between(low, high, 0.5)
  first_error = add_cuts(edit cuts, velocity, low, middle, allowed_error, halvings_left - 1)
  first_error + add_cuts(edit cuts, velocity, middle, high, allowed_error, halvings_left - 1)
}

// How far along the chain one of its curves starts and ends.
pub fn Measured.ends_of(self, segment: Size) -> (F64, F64) {
  end = @joints.get(segment + 1) else panic("the joints cover the chain")
  (@joints[segment], end)
}

// The inverse of position_at.
pub fn Measured.distance_at(self, position: Position) -> F64 {
  require @chain.has(position)

  Position { segment, t } = position
  index = @spans.partition_point(span => {
    span.segment < segment or (span.segment == segment and span.high < t)
  })

  span = @spans.get(index) else panic("the spans cover the chain")
  if t == span.high { return span.end }
  min(span.start + quadrature.length(span.velocity(@chain), span.low, t), span.end)
}

// Returns the place that's this far along the chain, or the end that the distance is beyond. A
// longer distance never gives an earlier one.
pub fn Measured.position_at(self, distance: F64) -> Position {
  claim @chain.has(result)

  if distance <= 0.0 { return first_position }
  if distance >= @length { return @chain.last_position() }

  index = @spans.partition_point(span => span.end < distance)
  span = @spans.get(index) else panic("the last span ends at the length")
  Position { segment: span.segment, t: solve(span.velocity(@chain), span, distance) }
}

// Returns the end of the first segment that reaches a joint's distance, or else the chain's own
// start or end.
pub fn Measured.position_of_joint(self, distance: F64) -> Position {
  claim @chain.has(result)

  // Where a curve comes to rest, the sum can reach a joint's distance before t reaches 1.
  position = @position_at(distance)
  if 0.0 < distance < @length { Position { ..position, t: 1.0 } } else { position }
}

fn Span.velocity(self, chain: Chain) -> Velocity {
  Velocity.of(chain.curves.get(@segment) else panic("a span is on one of the curves"))
}

// Finds the t at which a span reaches a distance. It works to the limit of rounding, whatever the
// accuracy, since an error here would differ from one frame to the next, and show as jitter.
fn solve(velocity: Velocity, span: Span, distance: F64) -> Fraction {
  // A placed table's span can be longer than its stretch of the curve.
  (goal, length) = (distance - span.start, quadrature.length(velocity, span.low, span.high))
  if distance == span.end or goal >= length { return span.high }

  whole = Bracket { low: Mark { t: span.low, length: 0.0 }, high: Mark { t: span.high, length } }
  acceleration =
    max(velocity.acceleration_at(span.low).length(), velocity.acceleration_at(span.high).length())
  solving.solve(whole, goal, acceleration, F64.epsilon() * span.end, t => {
    quadrature.length(velocity, span.low, t)
  })
}
