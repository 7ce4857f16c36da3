// Scales a chain about the origin, and then moves it.
import ./chain { Chain }
import ./curve { Curve, Vector }
import ./precision { BadCoordinate }
import ./proofs/placements
import ./textbook

// A scale isn't a finite number above 0.
pub data BadScale { value: F64 }

BadScale is Shown {
  fn text(self) -> Text {
    "a scale has to be a finite number above 0, and {@value} isn't"
  }
}

pub fn check_scale(value: F64) fails BadScale {
  claim succeeds == (0.0 < value < F64.infinity())

  if not (value > 0.0 and value.is_finite()) { fail BadScale { value } }
}

// Where a chain goes, and the user's point type, which has to be able to hold it there.
pub data Placement<Point: Owned> {
  scale: F64,
  offset: Vector,
  read: fn(Point) -> Vector,
  build: fn(Vector) -> Point,
}

// Points that were equal round alike, so no joint opens, and a closed chain needs no closing again.
pub fn Placement.place(self, original: Chain) -> Chain fails BadCoordinate {
  claim succeeds == @can_place(original)
  claim if succeeds { is_placed(result, original, @scale, @offset) }

  curves = original.curves.map(curve => @place_curve(curve))
  proof placements.joints_stay_closed(original, curves, @scale, @offset)
  if original.is_closed { chain.closed(curves) } else { chain.open(curves) }
}

pub spec fn Placement.can_place(self, original: Chain) -> Bool {
  every curve in original.curves { @can_hold(textbook.placed(curve, @scale, @offset)) }
}

// Every control point is in range, both as it is and as the user's point type holds it.
spec fn Placement.can_hold(self, curve: Curve) -> Bool {
  held: Curve = match curve {
    :line(a, b) => :line(@read(@build(a)), @read(@build(b)))
    :quadratic(a, b, c) => :quadratic(@read(@build(a)), @read(@build(b)), @read(@build(c)))
    :cubic(a, b, c, d) =>
      :cubic(@read(@build(a)), @read(@build(b)), @read(@build(c)), @read(@build(d)))
  }

  textbook.fits_all_axes(curve, 1e100) and textbook.fits_all_axes(held, 1e100)
}

pub spec fn is_placed(placed: Chain, original: Chain, scale: F64, offset: Vector) -> Bool {
  placed.is_closed == original.is_closed
    and placed.curves.size == original.curves.size
    and every i, curve in original.curves {
      identical(placed.curves[i], textbook.placed(curve, scale, offset))
    }
}

fn Placement.place_curve(self, curve: Curve) -> Curve fails BadCoordinate {
  claim succeeds == @can_hold(textbook.placed(curve, @scale, @offset))
  claim if succeeds { identical(result, textbook.placed(curve, @scale, @offset)) }

  match curve {
    :line(a, b) => :line(@place_point(a), @place_point(b))
    :quadratic(a, b, c) => :quadratic(@place_point(a), @place_point(b), @place_point(c))
    :cubic(a, b, c, d) => :cubic(@place_point(a), @place_point(b), @place_point(c), @place_point(d))
  }
}

// The user's point is only built to be checked, so a coarse type doesn't round the chain.
fn Placement.place_point(self, point: Vector) -> Vector fails BadCoordinate {
  at = point * @scale + @offset
  precision.check_point(at)
  precision.check_point(@read(@build(at)))
  at
}
