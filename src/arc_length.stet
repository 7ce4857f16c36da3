// Measures a chain, by dividing it into spans that are each smooth enough to integrate in one go.
// The spans and their distances are its table.
part arc_length/lookup, arc_length/reuse

import math
import ./bounds
import ./chain { Chain, Position, first_position }
import ./curve { Fraction, between }
import ./precision { TooFine }
import ./quadrature
import ./solving { Bracket, Mark }
import ./velocity { Velocity }

// One curve's stretch from t = low to t = high, and how far along the chain its two ends are.
data Span { segment: Int, low: Fraction, high: Fraction, start: F64, end: F64 }

fn Span.velocity(self, chain: Chain) -> Velocity {
  Velocity.of(chain.curves.get(@segment) else panic("a span is on one of the curves"))
}

// The spans cover the chain, in order. The joints are how far along it each curve starts, and then
// the last one ends. The accuracy is what was asked for, and the error is the most that a distance
// on the first lap can really be wrong by, which is often far less.
pub type Measured {
  pub readonly chain: Chain,
  spans: List<Span>,
  joints: List<F64>,
  pub readonly length: F64,
  pub readonly largest_coordinate: F64,
  pub readonly accuracy: F64,
  error: F64,
}

// The speed beside a cusp halves with each halving, so about 46 of them reach the finest accuracy.
const max_halvings = 52

// Every curve may be wrong by this much, since below it speeds underflow as they're squared, and
// halving gets nowhere. No number of curves could add it up to the finest accuracy.
const negligible_error = 1e-130

// A closed chain's accuracy holds for this many laps, as far as the arithmetic allows.
const accurate_laps = 1000.0

// How large a chain is, and so how finely one lap of it has to be measured.
data Budget { polygon_length: F64, largest_coordinate: F64, lap_accuracy: F64 }

fn Budget.of(chain: Chain, accuracy: F64) -> Budget fails TooFine {
  claim succeeds == can_measure(chain, accuracy)

  polygon_length = chain.polygon_length()
  largest_coordinate = bounds.largest_coordinate(chain.curves)
  size = max(largest_coordinate, polygon_length)
  precision.check_tolerance(accuracy, size)

  // Each lap adds the error in the length again.
  laps = if chain.is_closed { accurate_laps } else { 1.0 }
  lap_accuracy = max(accuracy / laps, precision.finest(size))
  Budget { polygon_length, largest_coordinate, lap_accuracy }
}

pub spec fn can_measure(chain: Chain, accuracy: F64) -> Bool {
  accuracy >= max(bounds.largest_coordinate(chain.curves), chain.polygon_length()) * 1e-12
    and accuracy >= 1e-100
}

pub fn measure(take chain: Chain, accuracy: F64) -> Measured fails TooFine {
  claim succeeds == can_measure(chain, accuracy)
  claim if succeeds {
    identical(result.chain, chain) and result.accuracy == accuracy
  }

  Budget { polygon_length, largest_coordinate, lap_accuracy } = Budget.of(chain, accuracy)

  // The curves share half of the allowed error by their sizes, and the rest is left for rounding.
  relative_error = min(lap_accuracy / polygon_length, 1.0) / 2.0

  // With a plain sum, rounding would grow with the number of curves, and could pass the accuracy.
  var total = math.ExactSum.new(), length = 0.0, error = 0.0
  var spans = List<Span>(), joints: List<F64> = [0.0], cuts = List<Fraction>()
  for segment, curve in chain.curves {
    velocity = Velocity.of(curve)
    allowed_error = max(relative_error * curve.polygon_length(), negligible_error)
    cuts.clear()
    error += add_cuts(edit cuts, velocity, 0.0, 1.0, allowed_error, max_halvings) + negligible_error

    var low: Fraction = 0.0
    for high in cuts {
      total.add(quadrature.length(velocity, low, high))
      end = total.value()
      spans.push(Span { segment, low, high, start: length, end })
      (low, length) = (high, end)
    }

    joints.push(length)
  }

  Measured { chain, spans, joints, length, largest_coordinate, accuracy, error }
}

// Adds the t at which each span between low and high ends, and returns the most that their lengths
// can be wrong by in all.
// allow(deep-input): halvings_left starts at max_halvings.
fn add_cuts(
  edit cuts: List<Fraction>,
  velocity: Velocity,
  low: Fraction,
  high: Fraction,
  allowed_error: F64,
  halvings_left: Size,
) -> F64 {
  decreases halvings_left

  error_rate = quadrature.error_rate(velocity, low, high)
  if error_rate <= allowed_error {
    cuts.push(high)
    return error_rate * (high - low)
  }

  if halvings_left == 0 { panic("an accuracy that was accepted can be reached") }

  middle = between(low, high, 0.5)
  first_error = add_cuts(edit cuts, velocity, low, middle, allowed_error, halvings_left - 1)
  first_error + add_cuts(edit cuts, velocity, middle, high, allowed_error, halvings_left - 1)
}
