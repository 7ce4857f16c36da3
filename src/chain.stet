// Curves that are joined end to end. This is a path without the user's point type.
import math
import ./curve { Curve, Fraction, Vector }

pub type Chain {
  pub readonly curves: List<Curve>,
  pub readonly is_closed: Bool,
  pauses: List<Pause>,
} where curves.size > 0
  // No chain has a gap, whether it was built, placed, split or dashed.
  claim is_unbroken(@curves)
  claim if @is_closed { meet(@curves[@curves.size - 1].end(), @curves[0].start()) }

pub spec fn is_unbroken(curves: [Curve]) -> Bool {
  every i in 1..curves.size { meet(curves[i - 1].end(), curves[i].start()) }
}

// The prover allows for NaN, which isn't equal to itself, and for -0, which isn't identical to 0.
pub spec fn meet(a: Vector, b: Vector) -> Bool { identical(a, b) or a == b }

pub fn open(take curves: List<Curve>) -> Chain {
  require curves.size > 0
  proved require is_unbroken(curves)

  Chain { pauses: pauses_in(curves), curves, is_closed: false }
}

pub fn closed(take curves: List<Curve>) -> Chain {
  require curves.size > 0
  proved require is_unbroken(curves)
  proved require meet(curves[curves.size - 1].end(), curves[0].start())

  Chain { pauses: pauses_in(curves), curves, is_closed: true }
}

// A chain of other curves, which is closed if this one is.
pub fn Chain.with_curves(self, take curves: List<Curve>) -> Chain {
  require curves.size > 0
  proved require is_unbroken(curves)
  proved require if @is_closed { meet(curves[curves.size - 1].end(), curves[0].start()) }

  if @is_closed { closed(curves) } else { open(curves) }
}

// A whole run of curves that are each a single point, from the first up to but not including the
// end. A recorded track can stand still for a long time, so these are found once.
pub data Pause { first: Size, end: Size }

fn pauses_in(curves: [Curve]) -> List<Pause> {
  var pauses = List<Pause>()
  for segment, curve in curves {
    if curve.moves() { continue }
    if edit pauses.last() is some(last) and last.end == segment {
      last.end = segment + 1
    } else {
      pauses.push(Pause { first: segment, end: segment + 1 })
    }
  }

  pauses
}

pub fn Chain.pause_at(self, segment: Int) -> Pause? {
  pause = try @pauses.get(@pauses.partition_point(each => each.end <= segment))
  if pause.first <= segment { pause } else { none }
}

// A place on a path: a segment's index, and that segment's parameter, from 0 to 1.
pub data Position { segment: Int, t: F64 }

// The end of one segment and the start of the next are the same place, so neither comes first.
pub fn Position.is_before(self, other: Position) -> Bool {
  claim if 0.0 <= @t <= 1.0 and 0.0 <= other.t <= 1.0 {
    (index, other_index) = (first_after(self), first_after(other))
    (t, other_t) = (if @t == 1.0 { 0.0 } else { @t }, if other.t == 1.0 { 0.0 } else { other.t })
    result == (index < other_index or (index == other_index and t < other_t))
  }

  if @segment >= other.segment { return @segment == other.segment and @t < other.t }
  not (@segment + 1 == other.segment and @t == 1.0 and other.t == 0.0)
}

// The path has no such segment, or t isn't between 0 and 1.
pub data BadPosition { position: Position }

BadPosition is Shown {
  fn text(self) -> Text {
    "the path has no t = {@position.t} on segment {@position.segment}"
  }
}

pub fn Chain.start(self) -> Vector { @curves[0].start() }
pub fn Chain.end(self) -> Vector { @curves[@curves.size - 1].end() }

pub fn Chain.polygon_length(self) -> F64 { math.sum_of(@curves, curve => curve.polygon_length()) }

pub const first_position = Position { segment: 0, t: 0.0 }

pub fn Chain.last_position(self) -> Position { Position { segment: @curves.size - 1, t: 1.0 } }

pub fn Chain.has(self, position: Position) -> Bool {
  0 <= position.segment < @curves.size and 0.0 <= position.t <= 1.0
}

pub fn Chain.check(self, position: Position) fails BadPosition {
  claim succeeds == @has(position)

  if not @has(position) { fail BadPosition { position } }
}

pub fn Chain.point_at(self, position: Position) -> Vector {
  require @has(position)

  @curves[position.segment].point_at(position.t)
}

// A cut at a joint goes between its two curves, so that neither half gets a stub of no length.
pub fn Chain.split(self, position: Position) -> (Chain, Chain) {
  require @has(position)

  claim @splits_into(position, result.0, result.1)
  claim @meets_at(position, result.0, result.1)

  Position { segment, t } = position
  if t == 0.0 and segment > 0 { return @split_before(segment) }
  if t == 1.0 and segment + 1 < @curves.size { return @split_before(segment + 1) }

  (before, after) = @curves[segment].split(t)
  var first = copy @curves[..=segment], second = copy @curves[segment..]
  first[segment] = before
  second[0] = after
  (open(first), open(second))
}

// The halves are open, and have the same curves in the same order, apart from the one at the
// position, which is cut there unless the position is a joint.
pub spec fn Chain.splits_into(self, at: Position, first: Chain, second: Chain) -> Bool {
  if not @has(at) or first.is_closed or second.is_closed { return false }

  joint = if at.t == 1.0 { at.segment + 1 } else { at.segment }
  if (at.t == 0.0 or at.t == 1.0) and 0 < joint < @curves.size {
    return identical(first.curves, @curves[..joint]) and identical(second.curves, @curves[joint..])
  }

  (before, after) = @curves[at.segment].split(at.t)
  identical(first.curves, @curves[..at.segment] + [before])
    and identical(second.curves, [after] + @curves[at.segment + 1..])
}

// The first half runs from the chain's start to the position's point, and the second from there on.
pub spec fn Chain.meets_at(self, at: Position, first: Chain, second: Chain) -> Bool {
  @has(at)
    and identical(first.start(), @start())
    and meet(first.end(), @point_at(at))
    and meet(second.start(), @point_at(at))
    and identical(second.end(), @end())
}

fn Chain.split_before(self, segment: Int) -> (Chain, Chain) {
  require 0 < segment < @curves.size

  (open(@curves[..segment]), open(@curves[segment..]))
}

// One curve, from t = low to t = high.
pub data Stretch { curve: Curve, low: Fraction, high: Fraction }

// The stretches between two positions, in order. It sets off at t = low on its first curve, and
// stops at t = high on its last. An index past the end of the curves goes on round from their
// start.
pub type Walk {
  curves: [Curve],
  first: Size,
  pub readonly stretch_count: Size,
  low: Fraction,
  high: Fraction,
} where first + stretch_count <= 2 * curves.size

// The walk from one position forward to another, which may go on past the end of a closed chain and
// round from its start. Sections and strokes both take it.
pub fn Chain.walk(self, start: Position, end: Position, passes_start: Bool) -> Walk {
  require @has(start), @has(end)

  // A position at a joint may name the curve on its far side, which the walk has none of.
  (first, low) = if start.t == 1.0 { (start.segment + 1, 0.0) } else { (start.segment, start.t) }
  (segment, high) = if end.t == 0.0 { (end.segment - 1, 1.0) } else { (end.segment, end.t) }
  last = if passes_start { segment + @curves.size } else { segment }
  moves = first < last or (first == last and low < high)
  Walk {
    curves: @curves,
    first,
    stretch_count: if moves { last - first + 1 } else { 0 },
    low,
    high,
  }
}

pub fn Walk.stretch(self, index: Int) -> Stretch {
  require 0 <= index < @stretch_count

  segment = @first + index
  Stretch {
    curve: @curves[if segment < @curves.size { segment } else { segment - @curves.size }],
    low: if index == 0 { @low } else { 0.0 },
    high: if index == @stretch_count - 1 { @high } else { 1.0 },
  }
}

// Cuts out the walk between two positions. If there's nothing between them, it's a dot.
pub fn Chain.section(self, start: Position, end: Position, passes_start: Bool) -> Chain {
  require @has(start), @has(end), @is_closed or not passes_start

  claim @is_section(result, start, end, passes_start)

  walk = @walk(start, end, passes_start)
  if walk.stretch_count == 0 { return open([:line(@point_at(start), @point_at(start))]) }

  open(List.filled_by(walk.stretch_count, i => {
    Stretch { curve, low, high } = walk.stretch(i)
    curve.section(low, high)
  }))
}

pub spec fn Chain.is_section(
  self,
  part: Chain,
  start: Position,
  end: Position,
  passes_start: Bool,
) -> Bool {
  if not @has(start) or not @has(end) or part.is_closed { return false }

  (stop, origin) =
    (if passes_start { @last_position() } else { end }, Position { segment: 0, t: 0.0 })
  before = count_between(start, stop)
  after = if passes_start { count_between(origin, end) } else { 0 }
  if before + after == 0 {
    return identical(part.curves, [Curve.line(@point_at(start), @point_at(start))])
  }

  part.curves.size == before + after
    and @runs_between(part.curves[..before], start, stop)
    and (not passes_start or @runs_between(part.curves[before..], origin, end))
}

// The part is the whole chain, or a section of it.
pub spec fn Chain.has_part(self, part: Chain) -> Bool {
  identical(part, self) or any start: Position {
    any end: Position {
      @is_section(part, start, end, passes_start: false)
        or (@is_closed and @is_section(part, start, end, passes_start: true))
    }
  }
}

// A position at the end of a curve has none of that curve after it.
spec fn first_after(start: Position) -> Int {
  if start.t == 1.0 { start.segment + 1 } else { start.segment }
}

spec fn count_between(start: Position, end: Position) -> Int {
  if start.segment == end.segment {
    return if start.t < end.t { 1 } else { 0 }
  }

  max((if end.t == 0.0 { end.segment } else { end.segment + 1 }) - first_after(start), 0)
}

// There's a part for each curve between the two positions, in order, which is cut from that
// stretch. proofs/sections.stet shows that it traces it.
spec fn Chain.runs_between(self, parts: [Curve], start: Position, end: Position) -> Bool {
  parts.size == count_between(start, end)
    and every i, part in parts { @is_stretch(part, first_after(start) + i, start, end) }
}

spec fn Chain.is_stretch(self, part: Curve, segment: Int, start: Position, end: Position) -> Bool {
  low = if segment == start.segment { start.t } else { 0.0 }
  high = if segment == end.segment { end.t } else { 1.0 }
  0 <= segment < @curves.size
    and 0.0 <= low < high <= 1.0
    and identical(part, @curves[segment].section(low, high))
}
