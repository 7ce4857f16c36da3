// Where a ruler's distance leads, going on round a closed chain for any number of laps.
import ./arc_length { Measured }
import ./chain { Position, first_position }
import ./snapping

pub fn position_after(measured: Measured, distance: F64) -> Position {
  claim measured.chain.has(result)

  chain = measured.chain
  length = measured.length
  is_another_lap = chain.is_closed and length > 0.0 and not (0.0 <= distance <= length)
  if not is_another_lap { return snapping.for_ruler(measured, distance).0 }

  (position, along) = snapping.for_ruler(measured, distance.floor_mod(length))
  if 0.0 < along < length { return position }

  // One whole lap is at the chain's end, and any other number of them is at its start.
  if (distance / length).round() == 1.0 { chain.last_position() } else { first_position }
}
