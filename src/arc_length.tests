import vectors { vec3 }
import ./curve { Curve, Vector }
import ./placing

data Corner { x: i8, y: i8 }

fn Corner.vector(self) -> Vector { vec3(F64(@x), F64(@y), 0.0) }

// A cubic through the first four corners, and then a quadratic through the fifth to the end.
fn two_curves(corners: [Corner; 5], end: Corner) -> List<Curve> {
  [a, b, c, d, e] = corners.map(corner => corner.vector()) else panic("five corners")
  [:cubic(a, b, c, d), :quadratic(d, e, end.vector())]
}

// A length is usually far better than its error bound, so known answers wouldn't show that the
// bound had stopped being met.
test "the spans cover each curve, and their error bounds add up to half the accuracy" (
  corners: [Corner; 5],
  end: Corner,
) {
  curves = two_curves(corners, end)
  accuracy = each(1.0, 1e-4, 1e-8)
  measured = measure(chain.open(curves), accuracy)

  var error = 0.0, segment = 0, t = 0.0
  for span in measured.spans {
    expect span.segment == segment and span.low == t and span.low < span.high
    error += quadrature.error_rate(span.velocity(measured.chain), t, span.high) * (span.high - t)
    (segment, t) = if span.high == 1.0 { (segment + 1, 0.0) } else { (segment, span.high) }
  }

  expect segment == 2 and error <= accuracy / 2.0
}

test "on a closed chain, the error bounds of 1,000 laps add up to half the accuracy" (
  corners: [Corner; 5],
) {
  curves = two_curves(corners, corners[0])
  size = max(curves.sum(curve => curve.polygon_length()), bounds.largest_coordinate(curves))
  accuracy = each(1e4, 1.0, 1e-4, 1000.0 * precision.finest(size))
  expect 1000.0 * measure(chain.closed(curves), accuracy).error_bound() <= accuracy / 2.0
}

// A ruler moves the least of these onto the start, but samples don't.
test "a place just after a standstill is solved to within rounding" {
  zero = Vector.zero()
  line = chain.open([:cubic(zero, zero, zero, vec3(1000.0, 0.0, 0.0))])
  distance = 10.0.powi(-each(0..20))
  position = measure(line, each(1000.0, 1.0)).position_at(distance)
  expect line.point_at(position).x.is_near(distance, 1e-12)
}

test "a table that's placed again and again has error bounds within the first accuracy" (
  corners: [Corner; 5],
) {
  curves = two_curves(corners, corners[0])
  (original, laps) = each((chain.open(curves), 1.0), (chain.closed(curves), 1000.0))
  var measured = measure(original, 0.01)
  for scale in [2.0, 2.0, 2.0, 0.01, 1000.0] {
    measured = measured.placed(scale, corners[4].vector())
    expect laps * measured.error_bound() <= 0.75 * 0.01
  }
}

test "a closed chain that's moved to where its accuracy is no longer the finest gets 1,000 laps" {
  (start, away) = (Vector.zero(), vec3(1e9, 0.0, 0.0))
  drop = chain.closed([:cubic(start, vec3(90.0, 5.0, 0.0), vec3(70.0, 30.0, 0.0), start)])
  distant = measure(place(drop, 1.0, away), 0.002)
  expect 1000.0 * distant.error_bound() > 0.002
  expect 1000.0 * distant.placed(1.0, -away).error_bound() <= 0.002
}

fn place(original: Chain, scale: F64, offset: Vector) -> Chain {
  original.with_curves(original.curves.map(curve => placing.place_curve(curve, scale, offset)))
}

fn Measured.placed(self, scale: F64, offset: Vector) -> Measured {
  @for_placed(place(@chain, scale, offset), scale)
}

fn Measured.error_bound(self) -> F64 {
  @spans.sum(span => {
    quadrature.error_rate(span.velocity(@chain), span.low, span.high) * (span.high - span.low)
  })
}
