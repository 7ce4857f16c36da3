// Lays a dash pattern along a path, and cuts the dashes out.
import math
import ./arc_length { Measured }
import ./chain { Chain, Position }
import ./snapping { Snap }

// Why a dash pattern was refused. :too_short has the least that its lengths may add up to, and
// :too_many_dashes has the limit.
pub type BadPattern =
  | bad_length(F64)
  | bad_offset(F64)
  | too_short(F64)
  | too_long
  | too_many_dashes(Size)

BadPattern is Shown {
  fn text(self) -> Text {
    match self {
      :bad_length(length) => "a dash or a gap can't have a length of {length}"
      :bad_offset(offset) => "a dash pattern can't have an offset of {offset}"
      :too_short(least) => "a dash pattern for this path has to add up to at least {least}"
      :too_long => "a dash pattern's lengths add up to more than an F64 can hold"
      :too_many_dashes(limit) => "this pattern would give more dashes than the limit of {limit}"
    }
  }
}

// Where a dash starts and ends, as distances.
data Dash { start: F64, end: F64 }

// One dash of a pattern, and whether it's joined to the one before, by a gap too short to count.
data PatternDash { dash: Dash, is_joined: Bool }

// The dashes in one repeat of a pattern, and that repeat's length. The lead-in is the repeat
// before it, which ends at 0. Taking a vast period from each dash would round away the ones near
// there.
data Cycle { lead_in: List<PatternDash>, dashes: List<PatternDash>, period: F64 }

// As in SVG, a pattern with an odd number of lengths is used twice, with dashes and gaps swapped.
fn Cycle.of(pattern: [F64], slack: F64) -> Cycle fails BadPattern {
  lengths = if pattern.size % 2 == 0 { copy pattern } else { pattern + pattern }

  // With a plain sum, rounding would grow with the number of lengths.
  var along = math.ExactSum.new()
  for length in lengths {
    if not (length >= 0.0 and length.is_finite()) { fail :bad_length(length) }
    along.add(-length)
  }

  period = along.value().abs()
  if not period.is_finite() { fail :too_long }

  lead_in = next_repeat(edit along, lengths, slack)
  Cycle { lead_in, dashes: next_repeat(edit along, lengths, slack), period }
}

// Returns the dashes of the repeat that starts this far along, and moves on to its end.
//
// Whether a gap counts is decided here, from its own length. Once it's laid, rounding may have
// opened or closed it.
fn next_repeat(edit along: math.ExactSum, lengths: [F64], slack: F64) -> List<PatternDash> {
  var dashes = List<PatternDash>(), previous = lengths.last() else 0.0
  for i, length in lengths {
    start = along.value()
    along.add(length)
    if i % 2 == 0 {
      dash = Dash { start, end: along.value() }
      add_to_repeat(edit dashes, PatternDash { dash, is_joined: previous <= slack })
    }

    previous = length
  }

  dashes
}

// Merges the inside of a run of joined dashes, so that a repeat costs a few steps for each gap.
// The run's first and last stay apart, since either may be a dot that falls on an end of the path.
fn add_to_repeat(edit dashes: List<PatternDash>, next: PatternDash) {
  last = dashes.size - 1
  if last >= 1 and next.is_joined and dashes[last].is_joined and dashes[last - 1].is_joined {
    dashes[last - 1].dash.end = dashes[last].dash.end
    dashes[last] = next
  } else {
    dashes.push(next)
  }
}

// Returns the dashes that fall between 0 and the length, with any that touch joined into one. It
// gives up as soon as they're sure to be over the limit.
fn lay_out(pattern: [F64], offset: F64, length: F64, slack: F64, limit: Size) -> List<Dash>
    fails BadPattern {
  claim if succeeds { is_in_order(result, length) }

  cycle = Cycle.of(pattern, slack)
  if not offset.is_finite() { fail :bad_offset(offset) }
  if cycle.period < slack { fail :too_short(slack) }

  // A pattern with no gap may repeat 1e12 times to give one dash. Any other gives one each time.
  if cycle.dashes.all(dash => dash.is_joined) {
    endless = Dash { start: 0.0, end: F64.infinity() }
    return [clip(endless, length) else panic("a length is never negative")]
  }

  // Keeping the offset's sign keeps this exact, even if the period is far larger than the offset.
  origin = -offset.abs().floor_mod(cycle.period).copysign(offset)
  last_repeat = ((length + slack - origin) / cycle.period).floor().to_int()
    else panic("a period that was accepted repeats about 1e12 times at most")

  var laid = List<Dash>()
  for repeat in -1..=last_repeat {
    invariant is_in_order(laid, length)

    // Multiplying keeps rounding from building up along the path.
    base = origin + F64(max(repeat, 0)) * cycle.period
    dashes = if repeat < 0 { cycle.lead_in[..] } else { cycle.dashes[..] }
    for PatternDash { dash, is_joined } in dashes {
      snapped = Dash {
        start: snap_to_ends(base + dash.start, length, slack),
        end: snap_to_ends(base + dash.end, length, slack),
      }

      if clip(snapped, length) is some(part) { add_or_join(edit laid, part, is_joined) }

      // On a closed path, the first and the last may still become one.
      if laid.size - 1 > limit { fail :too_many_dashes(limit) }
    }
  }

  laid
}

// Each dash is on the path, and starts after the one before it has ended.
spec fn is_in_order(dashes: [Dash], length: F64) -> Bool {
  (every dash in dashes { 0.0 <= dash.start <= dash.end <= length })
    and every i in 1..dashes.size { dashes[i - 1].end < dashes[i].start }
}

// Moves a distance that only misses an end of the path by rounding onto that end. Otherwise a
// pattern that fits the path exactly could leave a sliver there, which a round cap makes a blob.
fn snap_to_ends(distance: F64, length: F64, slack: F64) -> F64 {
  if distance.is_near(0.0, slack) { return 0.0 }
  if distance.is_near(length, slack) { length } else { distance }
}

// Returns the part of a dash that's on the path. A dash that just touches the path from outside has
// none, unless the dash or the path is a dot.
fn clip(dash: Dash, length: F64) -> Dash? {
  part = Dash { start: max(dash.start, 0.0), end: min(dash.end, length) }
  is_dot = dash.start == dash.end or (length == 0.0 and dash.end > 0.0)
  if part.start < part.end or (part.start == part.end and is_dot) { part } else { none }
}

fn add_or_join(edit laid: List<Dash>, dash: Dash, is_joined: Bool) {
  if edit laid.last() is some(last) and (is_joined or dash.start <= last.end) {
    last.end = max(last.end, dash.end)
  } else {
    laid.push(dash)
  }
}

// Where a dash lies on its chain. Only a closed chain with no gap is kept whole.
pub type Location = whole | part(Part)

pub data Part { start: Position, end: Position, passes_start: Bool }

pub fn Location.is_on(self, chain: Chain) -> Bool {
  :part(part) = self else return true
  chain.has(part.start) and chain.has(part.end) and (chain.is_closed or not part.passes_start)
}

// Finds where each dash lies, in order, without cutting it out.
pub fn locate_all(measured: Measured, pattern: [F64], offset: F64, limit: Size) -> List<Location>
    fails BadPattern {
  claim if succeeds { result.size <= limit }
  claim if succeeds {
    every location in result { location.is_on(measured.chain) }
  }

  laid = lay_out(pattern, offset, measured.length, Snap.dashing.slack(measured), limit)

  // A closed path has no ends, so a dash that runs through its start stays in one piece.
  if measured.chain.is_closed
      and laid.first() is some(first)
      and laid.last() is some(last)
      and first.start == 0.0
      and last.end == measured.length {
    if max(laid.size - 1, 1) > limit { fail :too_many_dashes(limit) }
    if laid.size == 1 { return [:whole] }

    var locations = laid[1..laid.size - 1].map(dash => locate(measured, dash, passes_start: false))
    locations.push(locate(measured, Dash { start: last.start, end: first.end }, passes_start: true))
    return locations
  }

  if laid.size > limit { fail :too_many_dashes(limit) }
  laid.map(dash => locate(measured, dash, passes_start: false))
}

fn locate(measured: Measured, dash: Dash, passes_start: Bool) -> Location {
  require measured.chain.is_closed or not passes_start

  claim result.is_on(measured.chain)

  start = snapping.for_dashing(measured, dash.start)
  end = snapping.for_dashing(measured, dash.end)
  :part(Part { start, end, passes_start })
}

pub fn cut(measured: Measured, pattern: [F64], offset: F64, limit: Size) -> List<Chain>
    fails BadPattern {
  claim if succeeds { result.size <= limit }
  claim if succeeds {
    every dash in result { measured.chain.has_part(dash) }
  }

  locate_all(measured, pattern, offset, limit).map(location => section(measured.chain, location))
}

fn section(chain: Chain, location: Location) -> Chain {
  require location.is_on(chain)

  claim chain.has_part(result)

  :part(part) = location else return chain
  chain.section(part.start, part.end, part.passes_start)
}
