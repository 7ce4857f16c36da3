// Measures a chain, by dividing it into spans that are each smooth enough to integrate in one go.
import math
import ./bounds
import ./chain { Chain, Position }
import ./curve { Fraction, between }
import ./precision { TooFine }
import ./quadrature
import ./velocity { Velocity }

// One curve's stretch from t = low to t = high, and how far along the chain its two ends are.
data Span { segment: Int, low: Fraction, high: Fraction, start: F64, end: F64 }

// The spans cover the chain, in order. The joints are how far along it each curve starts, and then
// the last one ends.
pub type Measured {
  pub readonly chain: Chain,
  spans: List<Span>,
  joints: List<F64>,
  pub readonly length: F64,
  pub readonly largest_coordinate: F64,
}

// The speed beside a cusp halves with each halving, so about 46 of them reach the finest accuracy.
const max_halvings = 52

// Every curve may be wrong by this much, since below it speeds underflow as they're squared, and
// halving gets nowhere. No number of curves could add it up to the finest accuracy.
const negligible_error = 1e-130

// A closed chain's accuracy holds for this many laps, as far as the arithmetic allows.
const accurate_laps = 1000.0

pub fn measure(take chain: Chain, accuracy: F64) -> Measured fails TooFine {
  claim if succeeds { identical(result.chain, chain) }

  polygon_length = math.sum_of(chain.curves, curve => curve.polygon_length())
  largest_coordinate = bounds.largest_coordinate(chain.curves)
  size = max(largest_coordinate, polygon_length)
  precision.check_tolerance(accuracy, size)

  // Each lap adds the error in the length again.
  laps = if chain.is_closed { accurate_laps } else { 1.0 }
  lap_accuracy = max(accuracy / laps, precision.finest(size))

  // The curves share half of the allowed error by their sizes, and the rest is left for rounding.
  relative_error = min(lap_accuracy / polygon_length, 1.0) / 2.0

  // With a plain sum, rounding would grow with the number of curves, and could pass the accuracy.
  var total = math.ExactSum.new(), length = 0.0
  var spans = List<Span>(), joints: List<F64> = [0.0], cuts = List<Fraction>()
  for segment, curve in chain.curves {
    velocity = Velocity.of(curve)
    allowed_error = max(relative_error * curve.polygon_length(), negligible_error)
    cuts.clear()
    add_cuts(edit cuts, velocity, 0.0, 1.0, allowed_error, max_halvings)

    var low: Fraction = 0.0
    for high in cuts {
      total.add(quadrature.length(velocity, low, high))
      end = total.value()
      spans.push(Span { segment, low, high, start: length, end })
      (low, length) = (high, end)
    }

    joints.push(length)
  }

  Measured { chain, spans, joints, length, largest_coordinate }
}

// Adds the t at which each span between low and high ends.
// allow(deep-input): halvings_left starts at max_halvings.
fn add_cuts(
  edit cuts: List<Fraction>,
  velocity: Velocity,
  low: Fraction,
  high: Fraction,
  allowed_error: F64,
  halvings_left: Size,
) {
  decreases halvings_left

  if quadrature.error_rate(velocity, low, high) <= allowed_error { return cuts.push(high) }
  if halvings_left == 0 { panic("an accuracy that was accepted can be reached") }

  middle = between(low, high, 0.5)
  add_cuts(edit cuts, velocity, low, middle, allowed_error, halvings_left - 1)
  add_cuts(edit cuts, velocity, middle, high, allowed_error, halvings_left - 1)
}

// How far along the chain one of its curves starts and ends.
pub fn Measured.ends_of(self, segment: Size) -> (F64, F64) {
  end = @joints.get(segment + 1) else panic("the joints cover the chain")
  (@joints[segment], end)
}

// The inverse of position_at.
pub fn Measured.distance_at(self, position: Position) -> F64 {
  require @chain.has(position)

  Position { segment, t } = position
  index = @spans.partition_point(span => {
    span.segment < segment or (span.segment == segment and span.high < t)
  })

  span = @spans.get(index) else panic("the spans cover the chain")
  if t == span.high { return span.end }
  min(span.start + quadrature.length(@velocity(span), span.low, t), span.end)
}

// Returns the place that's this far along the chain, or the end that the distance is beyond.
pub fn Measured.position_at(self, distance: F64) -> Position {
  claim @chain.has(result)

  if distance <= 0.0 { return Position { segment: 0, t: 0.0 } }
  if distance >= @length { return @chain.last_position() }

  index = @spans.partition_point(span => span.end < distance)
  span = @spans.get(index) else panic("the last span ends at the length")
  Position { segment: span.segment, t: solve(@velocity(span), span, distance) }
}

// Returns the place that travel reaches after this distance, which goes on round a closed chain. A
// distance that only misses a joint by rounding is at that joint, so that a cut there has no stub.
pub fn Measured.travel(self, distance: F64) -> Position {
  claim @chain.has(result)

  is_another_lap = @chain.is_closed and @length > 0.0 and not (0.0 <= distance <= @length)
  along = if is_another_lap { distance.floor_mod(@length) } else { distance }
  position = @position_at(along)
  (start, end) = @ends_of(position.segment)
  joint = if along - start <= end - along { start } else { end }
  slack = precision.slack(max(@length, @largest_coordinate))
  if not along.is_near(joint, slack) { return position }

  // Where a curve comes to rest, the sum can reach a joint's distance before t reaches 1.
  if 0.0 < joint < @length { return Position { ..@position_at(joint), t: 1.0 } }
  if not is_another_lap { return @position_at(joint) }

  // One whole lap is at the chain's end, and any other number of them is at its start.
  @position_at(if (distance / @length).round() == 1.0 { @length } else { 0.0 })
}

fn Measured.velocity(self, span: Span) -> Velocity {
  Velocity.of(@chain.curves.get(span.segment) else panic("a span is on one of the curves"))
}

// Newton's method usually takes three or four steps. If it stalls, as it may beside a cusp, there
// are enough bisections after it to use up an F64's digits.
const newton_steps = 10
const bisection_steps = 54

// Finds the t at which a span reaches a distance. It works to the limit of rounding, whatever the
// accuracy, since an error here would differ from one frame to the next, and show as jitter.
fn solve(velocity: Velocity, span: Span, distance: F64) -> Fraction {
  if distance == span.end { return span.high }

  var low: Fraction = span.low, high: Fraction = span.high
  share = (distance - span.start) / (span.end - span.start)
  var t: Fraction = guess_between(low, high, low + (high - low) * share)
  for step in 0..newton_steps + bisection_steps {
    excess = quadrature.length(velocity, span.low, t) - (distance - span.start)
    if excess.abs() <= 4.0 * F64.epsilon() * span.end { break }
    if excess < 0.0 { low = t } else { high = t }

    newton = t - excess / velocity.at(t).length()
    t = if step < newton_steps { guess_between(low, high, newton) } else { between(low, high, 0.5) }
  }

  t
}

// Bisects in place of a guess that's outside the range where the answer is known to be.
fn guess_between(low: Fraction, high: Fraction, guess: F64) -> Fraction {
  if low <= guess <= high { guess } else { between(low, high, 0.5) }
}
