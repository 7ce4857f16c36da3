# Notes

## Rules that must always hold
1. A flattened outline never strays from the true curve by more than my tolerance, apart from
   rounding, and it leaves no part of the curve out.
2. A tolerance or an accuracy that the arithmetic can't honor is refused. I never get a hang, or an
   answer that's quietly worse than I asked for.
3. The two halves of a split trace the original curve, and meet with no gap.
4. The bounds contain the curve, and touch it on every side.
5. A length, a distance along a path, or the distance to a nearest point is right to within the
   accuracy that I asked for, even at a cusp. On a closed path, an accuracy that's at least 1,000
   times the finest holds for 1,000 laps in either direction.
6. On any ruler, a longer distance never gives an earlier position, by segment and then by t, except
   in passing a closed path's start.
7. Dashes lie on the path, in order, where my pattern puts them.
8. Closing a path, dashing it, or splitting it at a distance in about its first 50 laps never leaves
   me a piece that's only rounding.
9. Looking up a point, a direction or a distance doesn't take time for the rest of the path. Dashing
   takes time for the dashes that I get, and not for each repeat of my pattern.
10. Flattening, dashing and stroking give me every point or dash, or else refuse. They never give more
    than my limit, and never refuse for the limit when the answer fits or there's another fault. A
    refusal costs no more time or memory than making the limit's worth, plus a dashed stroke's dashes.
11. Stroking a path or its dashes never crashes: I get polygons, or a refusal that README.md lists.
    Apart from rounding, all of their fill is within my tolerance of the true stroke, and all of the
    true stroke is within it of the fill, even at cusps and in tight bends.
12. With round caps and joins, a stroke has no cracks or pinholes: every point that's nearer to the
    path than half the width, less the tolerance, is covered.
13. The total winding number of a stroke's polygons is never negative, apart from rounding, so strokes
    that I fill together never cut holes in each other.
14. A placed path has the same kinds of segments, in the same order, with no gaps, and a closed one
    still ends exactly at its start. A position names the same place on it as on the original, scaled
    and moved, apart from rounding.

## Other rules that a user would notice
### Positions and directions
- The end of one segment and the start of the next are the same place. A cut there leaves no stub,
  and a section from one to the other is a dot.
- A split at either end of a path gives a dot and the whole path.
- A segment of no length has the direction of the next segment that has one, or else of the last.
- Where a curve is at a standstill, a turn that's under about a millionth of its size is ignored in
  its direction. So is a control point that's only off its end by about 1e-14 of that size.

### Rulers
- A joint's distance is at the end of the first segment that reaches it. On a closed path, the length
  itself is at the path's end, and any other whole number of laps is at its start.
- A sample is at its exact distance, even beside a joint, so it can differ from `ruler.point_at` by
  the ruler's slack.
- Beside a cusp, `distance_at` can dip as t rises, by a tiny part of the accuracy.
- A closed path's length, samples and dashes all come from one measurement, the one for 1,000 laps.

### Dashes
- A dash pattern isn't stretched to fit a closed path.
- Dashing has a slack for rounding: 1e-12 of the path's length, or 1e-14 of its largest coordinate if
  that's more. A dash's end that's that close to a joint or to an end of the path counts as being
  there, and a gap that short is no gap. A pattern that adds up to less, or is empty, is refused.
- A dash's ends also carry the offset's own rounding, about 1e-16 of it, which only shows if it's
  vastly longer than the path.
- A path of no length has one dash, a dot, unless it starts in a gap.
- A limit of 0 only accepts no dashes.

### Strokes
- A stroke's faults are reported in this order: width, miter limit, z, tolerance, pattern, points.
  They're all reported for a width of 0 too. Control points count as points for z.
- A dashed stroke is refused for the whole path's z and size, and not just for those of its dashes.
- A dot of a dash pattern that's at a joint faces the way that `ruler.direction_at` gives for that
  joint. On a path of no length, its square is along the axes.
- A curve has a cusp where it stops and turns back, and not where it stops and goes on the same way.
  If it only turns back at about 1e-14 of its top speed, rounding decides.
- A dash has a cusp's disc only if it goes past it, so for one that's meant to end there, the ruler's
  error decides.
- A stroke ignores a swing of the pen that only comes from a control point being off by rounding,
  which is about 1e-14 of the curve's coordinates, and never more than a millionth of its size.
- A stretch of path that's under about 1e-14 of its coordinates still has its caps and joins in a
  stroke, but no area between them.

### Placing
- Placing's faults are reported in this order: scale, offset, the placed points from the start on, and
  a ruler's accuracy.
- A placed point that's out of range as an F64 is refused with that value, whatever my point type would
  make of it. One that's in range keeps all of its F64 digits.
- A segment that placing rounds to a single point stays, as a segment of no length.
- A placed ruler's slacks go by the placed path's length and coordinates, and not by the original's.
