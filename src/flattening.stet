// Turns curves into polylines, by halving each one until its pieces are flat enough.
import ./bounds
import ./chain { Chain }
import ./curve { Curve, Vector, fraction_along, mix }
import ./precision { TooFine }

// Each halving brings the control points four times closer to the chord, so about 22 of them reach
// the finest tolerance.
const max_halvings = 40

pub fn flatten(chain: Chain, tolerance: F64) -> List<Vector> fails TooFine {
  precision.check_tolerance(tolerance, bounds.largest_coordinate(chain))

  var corners: List<Vector> = [chain.start()]
  for curve in chain.curves { add_corners(edit corners, curve, tolerance, max_halvings) }
  corners
}

// Adds every corner but the piece's start, which is already there.
// allow(deep-input): halvings_left starts at max_halvings.
fn add_corners(edit corners: List<Vector>, piece: Curve, tolerance: F64, halvings_left: Size) {
  decreases halvings_left

  if is_flat(piece, tolerance) { return corners.push(piece.end()) }
  if halvings_left == 0 { panic("a tolerance that was accepted can be reached") }

  (first, second) = piece.split(0.5)
  add_corners(edit corners, first, tolerance, halvings_left - 1)
  add_corners(edit corners, second, tolerance, halvings_left - 1)
}

// Each point of a curve is a weighted average of its control points, so it's no further from the
// chord than they are.
fn is_flat(piece: Curve, tolerance: F64) -> Bool {
  match piece {
    :line(_, _) => true
    :quadratic(start, control, end) => is_near_chord(control, start, end, tolerance)
    :cubic(start, first, second, end) => {
      is_near_chord(first, start, end, tolerance) and is_near_chord(second, start, end, tolerance)
    }
  }
}

// This measures to the chord itself, and not to the endless line through it. Otherwise a curve that
// overshoots its end and comes straight back would pass for flat.
fn is_near_chord(point: Vector, start: Vector, end: Vector, tolerance: F64) -> Bool {
  foot = mix(start, end, fraction_along(point, start, end))
  (point - foot).length_squared() <= tolerance * tolerance
}
