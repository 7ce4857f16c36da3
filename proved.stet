// Laws that no call's claims cite. The package's users can't import this file.
import ./src/curve { Curve, Fraction }
import ./src/proofs/sections
import ./src/textbook

// Path.section and Ruler.dash claim that their curves are cut by Curve.section.
pub proof fn sections_trace_the_curve(curve: Curve, low: Fraction, high: Fraction) {
  require low < high

  claim textbook.traces(curve.section(low, high), curve, low, high, 1e-12)

  sections.section_traces_the_curve(curve, low, high)
}
