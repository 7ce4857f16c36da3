// Decides whether a table can be scaled to fit a placed chain, or has to be measured again.
part of arc_length

// Measuring uses up to half of the accuracy. A placed table may use this much, so that a plain move
// has room for its rounding.
const placed_share = 0.75

// Measures a copy of the chain that was placed with this scale, to the same accuracy. The old
// distances times the scale will do, unless their error may have grown past that accuracy.
pub fn Measured.for_placed(self, take chain: Chain, scale: F64) -> Measured fails TooFine {
  require chain.curves.size == @chain.curves.size

  claim succeeds == can_measure(chain, @accuracy)
  claim if succeeds {
    identical(result.chain, chain) and result.accuracy == @accuracy
  }

  Budget { largest_coordinate, lap_accuracy, .. } = Budget.of(chain, @accuracy)
  scaled_error = (@error + F64.epsilon() * @length) * scale
  room = placed_share * lap_accuracy - scaled_error
  if room < 0.0 { return measure(chain, @accuracy) }

  // Placing rounds every point. On a long chain, the worst that this could add up to is far more
  // than it usually does, so there it's worth finding out.
  worst_drift = @worst_drift(chain, scale)
  drift = if worst_drift <= room { worst_drift } else { @drift(chain, scale) }
  if drift > room { return measure(chain, @accuracy) }

  Measured {
    chain,
    spans: @spans.map(span => Span { ..span, start: span.start * scale, end: span.end * scale }),
    joints: @joints.map(joint => joint * scale),
    length: @length * scale,
    largest_coordinate,
    accuracy: @accuracy,
    error: scaled_error + drift,
  }
}

// A curve's length changes by no more than the legs of its control polygon do, as vectors.
fn Measured.worst_drift(self, placed: Chain, scale: F64) -> F64 {
  require placed.curves.size == @chain.curves.size

  var total = 0.0
  for segment, curve in @chain.curves {
    (before, after) = (curve.legs(), placed.curves[segment].legs())
    for i, leg in before { total += (after[i] - leg * scale).length() }
  }

  total
}

// The furthest that a span's end on the placed chain is from its old distance times the scale.
fn Measured.drift(self, placed: Chain, scale: F64) -> F64 {
  var ahead = 0.0, furthest = 0.0
  for span in @spans {
    length = quadrature.length(span.velocity(placed), span.low, span.high)
    ahead += length - (span.end * scale - span.start * scale)
    furthest = max(furthest, ahead.abs())
  }

  furthest
}
