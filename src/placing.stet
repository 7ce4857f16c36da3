// Scales a chain about the origin, and then moves it.
import ./chain { Chain }
import ./curve { Curve, Vector }
import ./textbook

// A scale isn't a finite number above 0.
pub data BadScale { value: F64 }

BadScale is Shown {
  fn text(self) -> Text {
    "a scale has to be a finite number above 0, and {@value} isn't"
  }
}

pub fn check_scale(value: F64) fails BadScale {
  claim succeeds == (0.0 < value < F64.infinity())

  if not (value > 0.0 and value.is_finite()) { fail BadScale { value } }
}

pub spec fn is_placed(placed: Chain, original: Chain, scale: F64, offset: Vector) -> Bool {
  placed.is_closed == original.is_closed
    and placed.curves.size == original.curves.size
    and every i, curve in original.curves {
      identical(placed.curves[i], textbook.placed(curve, scale, offset))
    }
}

// Points that were equal round alike, so no joint opens, and a closed chain needs no closing again.
pub fn place_curve(curve: Curve, scale: F64, offset: Vector) -> Curve {
  claim identical(result, textbook.placed(curve, scale, offset))

  curve.map(point => point * scale + offset)
}
