// Brings a path's curves back to their start, without adding a piece that's only rounding.
import vectors { Axis }
import ./bounds
import ./chain { is_unbroken, meet }
import ./curve { Curve, Vector }
import ./precision

// A gap that's only rounding is closed by moving the end, and a wider one by adding a line.
pub fn close(take curves: List<Curve>) -> List<Curve> {
  require curves.size > 0
  proved require is_unbroken(curves)

  claim result.size > 0 and is_unbroken(result)
  claim meet(result[result.size - 1].end(), result[0].start())
  claim closes(result, old curves, bounds.largest_coordinate(old curves))

  // The move makes no new sliver: neighboring points that were at one place still are.
  claim every i, curve in old curves { stays_together(result[i], curve) }

  (start, end) = (curves[0].start(), curves[curves.size - 1].end())
  if end == start { return curves }

  slack = precision.slack(bounds.largest_coordinate(curves))
  is_rounding = end.x.is_near(start.x, slack)
    and end.y.is_near(start.y, slack)
    and end.z.is_near(start.z, slack)
  if not is_rounding { return curves + [:line(end, start)] }

  // A curve that's a single point moves whole, and takes the end of the one before with it.
  spec drawn = curves
  for i in reverse 0..curves.size {
    invariant curves.size == drawn.size and i > 0 and drawn[i - 1].end() == end
    invariant every kept in 0..i { identical(curves[kept], drawn[kept]) }
    invariant every moved in i..drawn.size {
      stays_at(drawn[moved], 0, end)
        and has_moved(curves[moved], drawn[moved], end, start)
        and stays_together(curves[moved], drawn[moved])
    }

    is_dot = not curves[i].moves()
    curves[i] = with_end_at(curves[i], start)
    prove is_dot == stays_at(drawn[i], 0, end)
    if not is_dot { break }
  }

  curves
}

// Moves a curve's end, and the points just before it that are at the same place. One that was left
// behind would give the curve's end the direction of the move.
fn with_end_at(curve: Curve, end: Vector) -> Curve {
  claim every from: Vector {
    if curve.end() == from { has_moved(result, curve, from, end) }
  }

  claim stays_together(result, curve)

  start = if curve.moves() { curve.start() } else { end }
  match curve {
    :line(_, _) => :line(start, end)
    :quadratic(_, b, c) => :quadratic(start, if b == c { end } else { b }, end)
    :cubic(_, b, c, d) =>
      :cubic(start, if b == d and c == d { end } else { b }, if c == d { end } else { c }, end)
  }
}

// What closing does to the curves that were drawn, whose largest coordinate is the size.
pub spec fn closes(closed: [Curve], drawn: [Curve], size: F64) -> Bool {
  if drawn.size == 0 { return false }

  (first, last) = (drawn[0].start(), drawn[drawn.size - 1].end())
  if last == first { return identical(closed, drawn) }

  is_rounding = every axis: Axis {
    last.component(axis).is_near(first.component(axis), 1e-14 * size)
  }

  if not is_rounding { return identical(closed, drawn + [:line(last, first)]) }

  closed.size == drawn.size and every i, curve in drawn {
    if every later in i + 1..drawn.size { stays_at(drawn[later], 0, last) } {
      has_moved(closed[i], curve, last, first)
    } else {
      identical(closed[i], curve)
    }
  }
}

// Each point that's at `from`, with all those after it, is now at `to`. The rest are as they were.
spec fn has_moved(moved: Curve, curve: Curve, from: Vector, to: Vector) -> Bool {
  degree(moved) == degree(curve) and every index in 0..4 {
    identical(
      control(moved, index),
      if stays_at(curve, index, from) { to } else { control(curve, index) },
    )
  }
}

spec fn stays_at(curve: Curve, first_index: Int, place: Vector) -> Bool {
  every index in 0..4 {
    if index >= first_index { control(curve, index) == place }
  }
}

spec fn stays_together(moved: Curve, curve: Curve) -> Bool {
  every index in 0..3 {
    if control(curve, index) == control(curve, index + 1) {
      meet(control(moved, index), control(moved, index + 1))
    }
  }
}

spec fn degree(curve: Curve) -> Int {
  match curve {
    :line(_, _) => 1
    :quadratic(_, _, _) => 2
    :cubic(_, _, _, _) => 3
  }
}

// A curve's points, counting from its start. Any index past its last gives its end.
spec fn control(curve: Curve, index: Int) -> Vector {
  if index == 0 { return curve.start() }
  match curve {
    :quadratic(_, b, _) | :cubic(_, b, _, _) if index == 1 => b
    :cubic(_, _, c, _) if index == 2 => c
    else => curve.end()
  }
}
