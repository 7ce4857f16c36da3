// Scales a chain about the origin, and then moves it.
import ./chain { Chain }
import ./curve { Curve, Vector }
import ./precision { BadCoordinate }
import ./proofs/placements
import ./textbook

// A scale isn't a finite number above 0.
pub data BadScale { value: F64 }

BadScale is Shown {
  fn text(self) -> Text {
    "a scale has to be a finite number above 0, and {@value} isn't"
  }
}

pub fn check_scale(value: F64) fails BadScale {
  claim succeeds == (0.0 < value < F64.infinity())

  if not (value > 0.0 and value.is_finite()) { fail BadScale { value } }
}

// Points that were equal round alike, so no joint opens, and a closed chain needs no closing again.
pub fn place(original: Chain, scale: F64, offset: Vector) -> Chain fails BadCoordinate {
  claim succeeds == can_place(original, scale, offset)
  claim if succeeds { is_placed(result, original, scale, offset) }

  curves = original.curves.map(curve => place_curve(curve, scale, offset))
  proof placements.joints_stay_closed(original, curves, scale, offset)
  if original.is_closed { chain.closed(curves) } else { chain.open(curves) }
}

pub spec fn can_place(original: Chain, scale: F64, offset: Vector) -> Bool {
  every curve in original.curves {
    textbook.fits_all_axes(textbook.placed(curve, scale, offset), 1e100)
  }
}

pub spec fn is_placed(placed: Chain, original: Chain, scale: F64, offset: Vector) -> Bool {
  placed.is_closed == original.is_closed
    and placed.curves.size == original.curves.size
    and every i, curve in original.curves {
      identical(placed.curves[i], textbook.placed(curve, scale, offset))
    }
}

fn place_curve(curve: Curve, scale: F64, offset: Vector) -> Curve fails BadCoordinate {
  claim succeeds == textbook.fits_all_axes(textbook.placed(curve, scale, offset), 1e100)
  claim if succeeds { identical(result, textbook.placed(curve, scale, offset)) }

  match curve {
    :line(a, b) => :line(place_point(a, scale, offset), place_point(b, scale, offset))
    :quadratic(a, b, c) => :quadratic(
      place_point(a, scale, offset),
      place_point(b, scale, offset),
      place_point(c, scale, offset),
    )
    :cubic(a, b, c, d) => :cubic(
      place_point(a, scale, offset),
      place_point(b, scale, offset),
      place_point(c, scale, offset),
      place_point(d, scale, offset),
    )
  }
}

fn place_point(point: Vector, scale: F64, offset: Vector) -> Vector fails BadCoordinate {
  at = point * scale + offset
  precision.check_coordinate(at.x)
  precision.check_coordinate(at.y)
  precision.check_coordinate(at.z)
  at
}
