// Laws that no call's claims cite. The package's users can't import this file.
import vectors { Axis }
import ./src/curve { Curve, Fraction, Vector }
import ./src/proofs/placements
import ./src/proofs/sections
import ./src/textbook

// Path.section and Ruler.dash claim that their curves are cut by Curve.section.
pub proof fn sections_trace_the_curve(curve: Curve, low: Fraction, high: Fraction) {
  require low < high

  claim textbook.traces(curve.section(low, high), curve, low, high, 1e-12)

  sections.section_traces_the_curve(curve, low, high)
}

// Path.placed and Ruler.placed claim that their curves are the ones that textbook.placed gives.
pub proof fn positions_keep_their_place(
  curve: Curve,
  scale: F64,
  offset: Vector,
  t: Fraction,
  axis: Axis,
  size: F64,
  new_size: F64,
) {
  require textbook.placing_fits(curve, scale, offset, axis, size, new_size)

  spec before = textbook.coordinate(curve, axis, t)
  spec after = textbook.coordinate(textbook.placed(curve, scale, offset), axis, t)
  claim after.is_near(before * scale + offset.component(axis), 2e-13 * new_size)

  placements.point_is_placed(curve, scale, offset, t, axis, size, new_size)
}
