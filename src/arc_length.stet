// Measures a chain, by dividing it into spans that are each smooth enough to integrate in one go.
import math
import ./bounds
import ./chain { Chain }
import ./precision { TooFine }
import ./quadrature
import ./velocity { Velocity }

// One curve's stretch from t = low to t = high, and how far along the chain its two ends are.
data Span { segment: Int, low: F64, high: F64, start: F64, end: F64 }

// The spans cover the chain, in order.
pub type Measured { pub readonly chain: Chain, spans: List<Span>, pub readonly length: F64 }

// The speed beside a cusp halves with each halving, so about 46 of them reach the finest accuracy.
const max_halvings = 52

// Every curve may be wrong by this much, since below it speeds underflow as they're squared, and
// halving gets nowhere. No number of curves could add it up to the finest accuracy.
const negligible_error = 1e-130

pub fn measure(take chain: Chain, accuracy: F64) -> Measured fails TooFine {
  polygon_length = math.sum_of(chain.curves, curve => curve.polygon_length())
  precision.check_tolerance(accuracy, max(bounds.largest_coordinate(chain), polygon_length))

  // The curves share half of the allowed error by their sizes, and the rest is left for rounding.
  relative_error = min(accuracy / polygon_length, 1.0) / 2.0

  // With a plain sum, rounding would grow with the number of curves, and could pass the accuracy.
  var total = math.ExactSum.new(), length = 0.0
  var spans = List<Span>(), cuts = List<F64>()
  for segment, curve in chain.curves {
    velocity = Velocity.of(curve)
    allowed_error = max(relative_error * curve.polygon_length(), negligible_error)
    cuts.clear()
    add_cuts(edit cuts, velocity, 0.0, 1.0, allowed_error, max_halvings)

    var low = 0.0
    for high in cuts {
      total.add(quadrature.length(velocity, low, high))
      end = total.value()
      spans.push(Span { segment, low, high, start: length, end })
      (low, length) = (high, end)
    }
  }

  Measured { chain, spans, length }
}

// Adds the t at which each span between low and high ends.
fn add_cuts(
  edit cuts: List<F64>,
  velocity: Velocity,
  low: F64,
  high: F64,
  allowed_error: F64,
  halvings_left: Size,
) {
  decreases halvings_left

  if quadrature.error_rate(velocity, low, high) <= allowed_error { return cuts.push(high) }
  if halvings_left == 0 { panic("an accuracy that was accepted can be reached") }

  middle = (low + high) / 2.0
  add_cuts(edit cuts, velocity, low, middle, allowed_error, halvings_left - 1)
  add_cuts(edit cuts, velocity, middle, high, allowed_error, halvings_left - 1)
}
