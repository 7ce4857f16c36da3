// Turns a chain into a polyline, which is called its outline, by halving each curve until its
// pieces are flat enough.
import ./bounds
import ./chain { Chain }
import ./curve { Curve, Fraction, Vector, fraction_along }
import ./point_limit { TooManyPoints }
import ./precision { TooFine }
import ./proofs/outlining
import ./textbook

// Each halving brings the control points four times closer to the chord, so about 22 of them reach
// the finest tolerance.
pub const max_halvings = 40

pub fn flatten(chain: Chain, tolerance: F64, limit: Size) -> List<Vector>
    fails TooFine | TooManyPoints {
  spec size = bounds.largest_coordinate(chain.curves)

  claim (fails TooFine) != (tolerance >= size * 1e-12 and tolerance >= 1e-100)
  claim if not (fails TooFine) { succeeds == (point_count(chain.curves, tolerance) <= limit) }
  claim if succeeds { result.size == point_count(chain.curves, tolerance) }
  claim if succeeds {
    result.size > 0
      and identical(result[0], chain.start())
      and outlines_all(result[1..], chain.curves, tolerance)
  }

  claim if succeeds { textbook.keeps_tolerance(result, chain.curves, tolerance) } by {
    outlining.outline_keeps_tolerance(result, chain.curves, tolerance)
  }

  precision.check_tolerance(tolerance, bounds.largest_coordinate(chain.curves))

  var corners = List<Vector>()
  add_corner(edit corners, chain.start(), limit)
  for curve in chain.curves {
    add_corners(edit corners, curve, tolerance, limit, max_halvings)
  }

  corners
}

// Adds every corner but the piece's start, which is already there.
// allow(deep-input): halvings_left starts at max_halvings.
fn add_corners(
  edit corners: List<Vector>,
  piece: Curve,
  tolerance: F64,
  limit: Size,
  halvings_left: Size,
) fails TooManyPoints {
  decreases halvings_left

  spec total = old corners.size + edge_count(piece, tolerance, halvings_left)

  claim succeeds == (total <= limit)
  claim if succeeds {
    corners.size == total and identical(corners[..old corners.size], old corners)
  }

  claim if succeeds {
    outlines(corners[old corners.size..], piece, tolerance, halvings_left)
  }

  if is_flat(piece, tolerance) { return add_corner(edit corners, piece.end(), limit) }
  if halvings_left == 0 { panic("a tolerance that was accepted can be reached") }

  (first, second) = piece.split(0.5)
  add_corners(edit corners, first, tolerance, limit, halvings_left - 1)
  add_corners(edit corners, second, tolerance, limit, halvings_left - 1)
}

fn add_corner(edit corners: List<Vector>, corner: Vector, limit: Size) fails TooManyPoints {
  if corners.size >= limit { fail TooManyPoints { limit } }
  corners.push(corner)
}

// Each point of a curve is a weighted average of its control points, so it's no further from the
// chord than they are.
fn is_flat(piece: Curve, tolerance: F64) -> Bool {
  claim if result { hugs_chord(piece, tolerance) }

  match piece {
    :line(_, _) => true
    :quadratic(start, control, end) => is_near_chord(control, start, end, tolerance)
    :cubic(start, first, second, end) => {
      is_near_chord(first, start, end, tolerance) and is_near_chord(second, start, end, tolerance)
    }
  }
}

// This measures to the chord itself, and not to the endless line through it. Otherwise a curve that
// overshoots its end and comes straight back would pass for flat.
fn is_near_chord(point: Vector, start: Vector, end: Vector, tolerance: F64) -> Bool {
  claim if result { is_within(point, start, end, tolerance) }

  foot = start + (end - start) * fraction_along(point, start, end)
  (point - foot).length_squared() <= tolerance * tolerance
}

// The claims above are written in terms of these definitions, which are never compiled.

// How many points the whole outline has, whatever the limit.
pub spec fn point_count(curves: [Curve], tolerance: F64) -> Int {
  1 + curves.sum(curve => edge_count(curve, tolerance, max_halvings))
}

spec fn edge_count(piece: Curve, tolerance: F64, halvings_left: Int) -> Int {
  decreases halvings_left

  claim result > 0

  if halvings_left <= 0 or is_flat(piece, tolerance) { return 1 }
  edge_count(piece.split(0.5).0, tolerance, halvings_left - 1)
    + edge_count(piece.split(0.5).1, tolerance, halvings_left - 1)
}

// The corners come in one run for each curve, in order, and each run outlines its curve.
pub spec fn outlines_all(corners: [Vector], curves: [Curve], tolerance: F64) -> Bool {
  last = curves.last() else return corners.size == 0
  any count in 0..corners.size {
    outlines_all(corners[..count], curves[..curves.size - 1], tolerance)
      and outlines(corners[count..], last, tolerance, max_halvings)
  }
}

// The corners are the ends of pieces that make up the whole curve, and that each hug their chord.
pub spec fn outlines(corners: [Vector], piece: Curve, tolerance: F64, halvings_left: Int) -> Bool {
  decreases corners.size

  claim if result {
    corners.size > 0 and identical(corners[corners.size - 1], piece.end())
  }

  if corners.size == 1 {
    return identical(corners[0], piece.end()) and hugs_chord(piece, tolerance)
  }

  halvings_left > 0 and any count in 1..corners.size {
    outlines(corners[..count], piece.split(0.5).0, tolerance, halvings_left - 1)
      and outlines(corners[count..], piece.split(0.5).1, tolerance, halvings_left - 1)
  }
}

pub spec fn hugs_chord(piece: Curve, tolerance: F64) -> Bool {
  (if piece is :quadratic(a, b, c) { is_within(b, a, c, tolerance) })
    and (if piece is :cubic(a, b, c, d) {
      is_within(b, a, d, tolerance) and is_within(c, a, d, tolerance)
    })
}

// Some point between the start and the end is within the tolerance of this one.
spec fn is_within(point: Vector, start: Vector, end: Vector, tolerance: F64) -> Bool {
  any t: Fraction {
    (point - (start + (end - start) * t)).length_squared() <= tolerance * tolerance
  }
}
