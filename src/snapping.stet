// Moves a distance that only misses a joint by rounding onto that joint. Otherwise a cut there
// would leave a stub round the corner, which is drawn with a join, and with its cap facing the
// wrong way.
import ./arc_length { Measured }
import ./chain { Position }
import ./curve { Fraction }
import ./precision

// Rulers and dashing both do this, and differ on purpose.
//
// A ruler's slack shows as a jump in travel, and comes out of the caller's accuracy, so it's only
// as wide as rounding. Dashing's is wider, since its distances are sums and multiples of a
// pattern's lengths. It's also the least that a pattern may add up to, so it keeps one from
// repeating more than 1e12 times, and can't be 0.
//
// A tie is a distance that's as near to its segment's start as to its end. A ruler gives the first
// place that travel reaches. Dashing gives the later one, so that a dash which runs to the end of
// the path keeps a last segment of no length.
pub table Snap | share_of_length: F64 | least_slack: F64 | tie_goes_to_end: Bool {
  ruler        | 1e-14                | 0.0              | false
  dashing      | 1e-12                | 1e-100           | true
}

// Distances that are this close count as the same. Neither slack is less than the rounding in the
// coordinates that the distances were measured from.
pub fn Snap.slack(self, measured: Measured) -> F64 {
  for_length = max(measured.length * @share_of_length, @least_slack)
  max(for_length, precision.slack(measured.largest_coordinate))
}

// One end of a segment, as its t on that segment and its distance along the chain.
data Joint { t: Fraction, distance: F64 }

// Returns the segment's nearer end, if the distance is within the slack of it.
inline fn Snap.joint_near(self, measured: Measured, segment: Size, distance: F64) -> Joint? {
  (start, end) = measured.ends_of(segment)
  (before, after) = (distance - start, end - distance)
  is_end = if @tie_goes_to_end { after <= before } else { after < before }
  joint = if is_end { Joint { t: 1.0, distance: end } } else { Joint { t: 0.0, distance: start } }
  if distance.is_near(joint.distance, @slack(measured)) { joint } else { none }
}

// Returns where to cut a dash. It stays on the segment that the distance falls in.
pub fn for_dashing(measured: Measured, distance: F64) -> Position {
  claim measured.chain.has(result)

  position = measured.position_at(distance)
  joint = Snap.dashing.joint_near(measured, position.segment, distance) else return position
  Position { ..position, t: joint.t }
}

// Returns a ruler's position, and its distance once it has been moved. A joint has just one
// position, whichever side of it the distance falls on.
pub inline fn for_ruler(measured: Measured, distance: F64) -> (Position, F64) {
  claim measured.chain.has(result.0)

  position = measured.position_at(distance)
  joint =
    Snap.ruler.joint_near(measured, position.segment, distance) else return (position, distance)
  (measured.position_of_joint(joint.distance), joint.distance)
}
