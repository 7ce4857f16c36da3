// Looks up a position's distance in a table, and a distance's position, with no snapping or laps.
part of arc_length

// How far along the chain one of its curves starts and ends.
pub fn Measured.ends_of(self, segment: Size) -> (F64, F64) {
  end = @joints.get(segment + 1) else panic("the joints cover the chain")
  (@joints[segment], end)
}

// The inverse of position_at.
pub fn Measured.distance_at(self, position: Position) -> F64 {
  require @chain.has(position)

  Position { segment, t } = position
  index = @spans.partition_point(span => {
    span.segment < segment or (span.segment == segment and span.high < t)
  })

  span = @spans.get(index) else panic("the spans cover the chain")
  if t == span.high { return span.end }
  min(span.start + quadrature.length(span.velocity(@chain), span.low, t), span.end)
}

// Returns the place that's this far along the chain, or the end that the distance is beyond. A
// longer distance never gives an earlier one.
pub fn Measured.position_at(self, distance: F64) -> Position {
  claim @chain.has(result)

  if distance <= 0.0 { return first_position }
  if distance >= @length { return @chain.last_position() }

  index = @spans.partition_point(span => span.end < distance)
  span = @spans.get(index) else panic("the last span ends at the length")
  Position { segment: span.segment, t: span.t_at(distance, span.velocity(@chain)) }
}

// Returns the end of the first segment that reaches a joint's distance, or else the chain's own
// start or end.
pub fn Measured.position_of_joint(self, distance: F64) -> Position {
  claim @chain.has(result)

  // Where a curve comes to rest, the sum can reach a joint's distance before t reaches 1.
  position = @position_at(distance)
  if 0.0 < distance < @length { Position { ..position, t: 1.0 } } else { position }
}

// Finds the t at which a span reaches a distance. It works to the limit of rounding, whatever the
// accuracy, since an error here would differ from one frame to the next, and show as jitter.
fn Span.t_at(self, distance: F64, velocity: Velocity) -> Fraction {
  // A placed table's span can be longer than its stretch of the curve.
  (goal, length) = (distance - @start, quadrature.length(velocity, @low, @high))
  if distance == @end or goal >= length { return @high }

  whole = Bracket { low: Mark { t: @low, length: 0.0 }, high: Mark { t: @high, length } }
  acceleration =
    max(velocity.acceleration_at(@low).length(), velocity.acceleration_at(@high).length())
  solving.solve(
    whole,
    goal,
    acceleration,
    F64.epsilon() * @end,
    t => quadrature.length(velocity, @low, t),
  )
}
