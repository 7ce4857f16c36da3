// What a stroke is drawn with, which strokes are refused, and how the tolerance is shared out.
import ./bounds
import ./chain { Chain }
import ./curve { Curve }
import ./precision { TooFine }

pub type Cap = butt | round | square
pub type Join = miter | round | bevel

// Why a stroke was refused. :not_level is for a path whose points don't all have the same z.
pub type BadStroke = bad_width(F64) | bad_miter_limit(F64) | not_level

BadStroke is Shown {
  fn text(self) -> Text {
    match self {
      :bad_width(width) => "a stroke's width has to be from 0 to 1e100, and {width} isn't"
      :bad_miter_limit(limit) => "a miter limit has to be at least 1, and {limit} isn't"
      :not_level => "a path can't be stroked unless all of its points have the same z"
    }
  }
}

// The radius is half the width.
pub data Pen { radius: F64, tolerance: F64, cap: Cap, join: Join, miter_limit: F64 }

// Rounding in a direction moves a miter's tip by the square of its length.
const max_miter_limit = 1000.0

pub fn Pen.for_chain(
  chain: Chain,
  width: F64,
  tolerance: F64,
  cap: Cap,
  join: Join,
  miter_limit: F64,
) -> Pen fails BadStroke | TooFine {
  claim succeeds == can_stroke(chain, width, tolerance, miter_limit)

  if not (0.0 <= width <= precision.max_coordinate) { fail BadStroke.bad_width(width) }
  if not (miter_limit >= 1.0) { fail BadStroke.bad_miter_limit(miter_limit) }
  if not chain.curves.all(curve => is_level(curve, chain.start().z)) { fail BadStroke.not_level }

  // Multiplying by 1e-9 would round up, and refuse a tolerance of 3e-9 for a width of 3.
  finest = max(precision.finest(bounds.largest_coordinate(chain.curves)), width / 1e9)
  if not (tolerance >= finest) { fail TooFine { requested: tolerance, finest } }

  Pen { radius: width / 2.0, tolerance, cap, join, miter_limit: min(miter_limit, max_miter_limit) }
}

// Nothing is wrong with a stroke, though it may have too many points.
pub spec fn can_stroke(chain: Chain, width: F64, tolerance: F64, miter_limit: F64) -> Bool {
  0.0 <= width <= 1e100
    and miter_limit >= 1.0
    and (every curve in chain.curves { heights(curve).all(z => z == chain.start().z) })
    and tolerance >= bounds.largest_coordinate(chain.curves) * 1e-12
    and tolerance >= 1e-100
    and tolerance >= width / 1e9
}

spec fn heights(curve: Curve) -> [F64] {
  match curve {
    :line(a, b) => [a.z, b.z]
    :quadratic(a, b, c) => [a.z, b.z, c.z]
    :cubic(a, b, c, d) => [a.z, b.z, c.z, d.z]
  }
}

fn is_level(curve: Curve, z: F64) -> Bool {
  claim result == heights(curve).all(height => height == z)

  match curve {
    :line(a, b) => a.z == z and b.z == z
    :quadratic(a, b, c) => a.z == z and b.z == z and c.z == z
    :cubic(a, b, c, d) => a.z == z and b.z == z and c.z == z and d.z == z
  }
}

// The tolerance as a share of the radius. It's kept small even for a thin pen, so that its caps and
// corners keep their shape.
fn Pen.coarseness(self) -> F64 { min(@tolerance / @radius, 1.0 / 3.0) }

// An edge may use this much of the tolerance. The rest is left for joints and for rounding.
const edge_share = 0.75

// The widest angle that one edge of an arc may span. It sags by under radius * angle² / 8.
pub fn Pen.arc_step(self) -> F64 { (8.0 * edge_share * @coarseness()).sqrt() }

// How far a polygon's edge between two stations may be from what the pen sweeps.
pub fn Pen.edge_error(self) -> F64 { edge_share * @tolerance }

// A joint that turns by no more than this angle needs no join.
pub fn Pen.slightest_turn(self) -> F64 { @coarseness() / 16.0 }

// How far trimming the inside of a corner may move an edge.
pub fn Pen.trim_error(self) -> F64 { @coarseness() * @radius / 8.0 }
