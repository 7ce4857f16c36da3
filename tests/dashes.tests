import bezier
import ./model
import ./shapes { Pattern, Point2, Shape, Sides, Steps, arch, line, plane, square, staircase, xy }

// Where each dash starts and ends, on a line along the x axis.
fn dashes_on_line(length: F64, pattern: [F64], offset: F64 = 0.0) -> List<(F64, F64)> {
  line(length).ruler(1e-6).dash(pattern, offset).map(dash => (dash.start().x, dash.end().x))
}

fn corners(dashes: [bezier.Path<Point2>]) -> List<List<Point2>> {
  dashes.map(dash => dash.flatten(1))
}

test "dashes and gaps take turns, and the last dash is cut short" {
  expect dashes_on_line(16, [4, 3]) == [(0.0, 4.0), (7.0, 11.0), (14.0, 16.0)]
}

test "a pattern with an odd number of lengths is used twice" {
  expect dashes_on_line(16, [1, 2, 4]) == [(0.0, 1.0), (3.0, 7.0), (8.0, 10.0), (14.0, 15.0)]
}

test "an offset starts partway into the pattern" {
  expect dashes_on_line(16, [4, 4], each(1.0, -7.0, 8e12 + 1.0))
    == [(0.0, 3.0), (7.0, 11.0), (15.0, 16.0)]
  expect dashes_on_line(16, [4, 4], 4) == [(4.0, 8.0), (12.0, 16.0)]
  expect dashes_on_line(16, [4, 1e30], -2) == [(2.0, 6.0)]
  expect dashes_on_line(16, [4, 100], 4).is_empty()
}

test "a vast dash that ends on the path is cut where the pattern says" {
  vast = each(1e15, 1e17, 1e30, F64.max_value())
  expect dashes_on_line(16, [vast, 4.0625], -10) == [(0.0, 5.9375), (10.0, 16.0)]
  expect dashes_on_line(16, [1, vast, 2, 3], -10) == [(5.0, 7.0), (10.0, 11.0)]
}

test "rounding doesn't build up along a long pattern" {
  dashes = dashes_on_line(10_000, List.filled(100_000, 0.1))
  expect dashes.size == 50_000 and dashes[49_999].1.is_near(9_999.9, 1e-11)
}

test "a dash of no length is a dot, and a gap of no length is no gap" {
  expect dashes_on_line(16, [0, 8]) == [(0.0, 0.0), (8.0, 8.0), (16.0, 16.0)]
  expect dashes_on_line(16, [0.1, 0]) == [(0.0, 16.0)]
}

// Laying these out a repeat at a time would take from seconds to hours.
test "a pattern with no gap gives its one dash at once, however often it repeats" {
  gap = each(0.0, 1e-10, 2e-10)
  expect dashes_on_line(200, [each(1e-6, 1e-7, 2e-10), gap], each(0.0, -0.3)) == [(0.0, 200.0)]
  expect dashes_on_line(200, each([2e-10], [0, 2e-10, 1e-10, gap])) == [(0.0, 200.0)]
}

test "dashes that are joined don't cost time in every repeat" {
  // 100,000 dashes run together, and then there's one gap.
  pattern = List.filled_by(200_000, i => if i == 199_999 or i % 2 == 0 { 1.0 } else { 0.0 })
  dashes = line(100_001.0 * 131_072.0).ruler(1).dash(pattern)
  expect dashes.size == 131_072
  expect dashes[1].start() == xy(100_001, 0) and dashes[1].end().x.is_near(200_001.0, 1e-9)
}

test "a path can end anywhere in a run of joined dashes" {
  length = each(0.5, 1.5, 2.5, 3.5, 4.5)
  expect dashes_on_line(length, [1, 0, 1, 0, 1, 0, 1, 0, 1, 4]) == [(0.0, length)]
}

test "a gap is only kept if it's longer than 1e-12 of the path" {
  expect dashes_on_line(1, [0.3, 1e-12]).size == 1
  expect dashes_on_line(1, [0.3, 1.000001e-12]).size == 4
  expect dashes_on_line(1, [0.2, 1e-12, 0.2, 0.05]).size == 3
}

test "rounding doesn't open a gap of no length, even in a pattern far longer than the path" {
  offset = -F64(each(1..20)) / 7.0
  expect dashes_on_line(16, [1e10, 0], offset).size == 1
  expect dashes_on_line(16, [1, 1, 1e10, 0], offset).size == 2
}

test "a dot on an end of the path is kept, even if it's joined to a dash that's outside" {
  expect dashes_on_line(2, [1, 0, 1, 0, 1, 0, 1, 0, 0, 4], 4) == [(0.0, 0.0)]
  expect dashes_on_line(2, [0, 0, 1, 0, 1, 0, 1, 0, 1, 4], -2) == [(2.0, 2.0)]
}

test "a path of no length has a dash unless it starts in a gap" {
  expect dashes_on_line(0, [1, 1]) == [(0.0, 0.0)]
  expect dashes_on_line(0, [1, 1], 1).is_empty()
}

test "a path that's shorter than rounding keeps its dash" {
  expect dashes_on_line(1e-120, [1, 1]) == [(0.0, 1e-120)]
}

test "a pattern that fits exactly leaves no sliver, and loses no dot" {
  count = each(1..60)
  step = 0.7 / F64(count)
  expect dashes_on_line(0.7, [step / 2.0, step / 2.0]).size == count
  expect dashes_on_line(0.7, [0, step]).size == count + 1
  expect square().ruler(1e-6).dash([0, 40.0 / F64(count)]).size == count
}

test "a dash that ends at a corner has no stub round it" {
  box = plane.closed_path(xy(0, 0), [
    :line_to(xy(0.3, 0)),
    :line_to(xy(0.3, 0.3)),
    :line_to(xy(0, 0.3)),
  ])
  dashes = box.ruler(1e-6).dash([0.3 / 7.0])
  expect dashes.map(dash => dash.segment_count()) == List.filled(14, 1)
}

test "a pattern that fits exactly leaves no sliver on a map, far from the origin" {
  road = plane.path(xy(4_000_000.1, 0), [:line_to(xy(4_000_012.7, 0))])
  expect road.ruler(1e-3).dash([2.1, 2.1]).size == 3
}

test "a dash bends round a corner, and through a closed path's start" {
  dashes = square().ruler(1e-6).dash([10, 10], 5)
  expect corners(dashes) == [[xy(10, 5), xy(10, 10), xy(5, 10)], [xy(0, 5), xy(0, 0), xy(5, 0)]]
  expect dashes.all(dash => not dash.is_closed())
}

test "a closed path with no gap stays closed" {
  [whole] = square().ruler(1e-6).dash([each(3.0, 40.0, 99.0), 0]) else panic("one dash")
  expect whole.is_closed() and whole.segments() == square().segments()
}

test "a pattern that can't be laid is refused" {
  ruler = arch().ruler(1e-6)
  expect ruler.dash([5, each(-1.0, F64.nan(), F64.infinity())]) fails :bad_length(_)
  expect ruler.dash([5, 5], each(F64.nan(), F64.infinity())) fails :bad_offset(_)
  expect ruler.dash([]) fails :too_short(_)
  expect ruler.dash([0, each(0.0, 1e-11, 1.9e-10)]) fails :too_short(_)
  expect ruler.dash([1e308]) fails :too_long
}

test "far from the origin, a pattern that's lost in the coordinates' rounding is refused" {
  ruler = plane.path(xy(1e14, 0), [:line_to(xy(1e14, 16))]).ruler(100)
  expect ruler.dash([0.4, 0.4]) fails :too_short(_)
  expect ruler.dash([2, 2]).size == 4
}

// Walks a path that's this many steps long, one step at a time, and lists each run of ink as its
// first step and its size. A dot is a run of size 0.
fn inked_runs(pattern: [Steps], offset: Int, size: Int, is_closed: Bool) -> List<(Int, Int)> {
  var ink = List<Bool>(), dots = List<Int>()
  for i in 0..2 * pattern.size {
    if i % 2 == 0 and pattern[i % pattern.size] == 0 { dots.push(ink.size) }
    ink.grow_by(pattern[i % pattern.size], i % 2 == 0)
  }

  var runs = List<(Int, Int)>()
  for step in 0..=size {
    phase = (step + offset).floor_mod(ink.size)
    length = Int(step < size and ink[phase])
    if length == 0 and not dots.any(dot => dot % ink.size == phase) { continue }
    if edit runs.last() is some(run) and run.0 + run.1 == step {
      run.1 += length
    } else {
      runs.push((step, length))
    }
  }

  if is_closed and runs is [(0, head), .., (start, tail)] and start + tail == size {
    return runs[1..runs.size - 1] + [(start, tail + head)]
  }

  runs
}

test "dashes lie where a walk along the path puts them" (
  shape: Shape,
  pattern: Pattern,
  offset: i8,
) {
  path = shape.path()
  accuracy = 1e-6 * shape.frame.unit
  ruler = path.ruler(accuracy)
  step = ruler.length() / 23.0
  lengths = pattern.map(steps => F64(steps) * step)
  if lengths.sum() == 0.0 {
    expect ruler.dash(lengths) fails :too_short(_)
    return
  }

  dashes = ruler.dash(lengths, F64(offset) * step)
  runs = inked_runs(pattern, offset, 23, shape.is_closed)
  expect dashes.size == runs.size
  for i, (first, size) in runs {
    dash = dashes[i]
    expect model.curves(dash)
      .sum(each => model.length(each))
      .is_near(F64(size) * step, 2.0 * accuracy)
    for k, point in dash.ruler(accuracy).sample(4) {
      share = F64(k) / if dash.is_closed() { 4.0 } else { 3.0 }
      expected = ruler.point_at((F64(first) + F64(size) * share) * step)
      expect model.distance(point, expected) <= 4.0 * accuracy
    }
  }
}

// Most of this pattern's gaps have no length, so its dashes join into long runs.
data DashAndGap { length: Steps, gap: u8 }
type JoinedPattern = List<DashAndGap> where it.size <= 12

test "runs of joined dashes lie where a walk puts them" (
  pairs: JoinedPattern,
  offset: i8,
  size: u8,
) {
  var pattern: List<Steps> = [1, 0, 2, 0]
  for pair in pairs {
    pattern.extend([pair.length, if pair.gap % 4 == 1 { 2 } else { 0 }])
  }

  length = Int(size) + 1
  dashes = dashes_on_line(F64(length), pattern.map(steps => F64(steps)), F64(offset))
  runs = inked_runs(pattern, offset, length, is_closed: false)
  expect dashes.size == runs.size
  for i, (first, steps) in runs {
    expect dashes[i].0.is_near(F64(first), 1e-12) and dashes[i].1.is_near(F64(first + steps), 1e-12)
  }
}

test "a dash turns just the corners that a walk takes it past" (
  sides: Sides,
  pattern: Pattern,
  offset: i8,
) {
  if pattern.sum() == 0 { return }

  var joints = List<Int>(), length = 0
  for side in sides {
    length += 1 + side.extra_steps
    joints.push(length)
  }

  step = each(1.0, 0.1, 0.3 / 7.0)
  ruler = staircase(sides, step, each(0.0, 100.1, -4_000_000.1)).ruler(1e-3)
  dashes = ruler.dash(pattern.map(steps => F64(steps) * step), F64(offset) * step)
  runs = inked_runs(pattern, offset, length, is_closed: false)
  expect dashes.map(dash => dash.segment_count() - 1)
    == runs.map(((first, size)) => joints.count(joint => first < joint < first + size))
}

// The two are the same dashes, apart from rounding in numbers the size of the path.
fn are_alike(dashes: [(F64, F64)], others: [(F64, F64)], length: F64) -> Bool {
  if dashes.size != others.size { return false }
  for i, (start, end) in dashes {
    if max((start - others[i].0).abs(), (end - others[i].1).abs()) > 1e-14 * length { return false }
  }

  true
}

test "how far a pattern goes on beyond the path makes no difference to it" (
  before: Pattern,
  after: Pattern,
  offset: i8,
) {
  // No offset reaches across the middle length, which may be a dash or a gap.
  (head, tail) = (before.map(steps => F64(steps) * 0.1), after.map(steps => F64(steps) * 0.1))
  vast = each(1e6, 1e12, 1e17, 1e300)
  expect are_alike(
    dashes_on_line(16, head + [vast] + tail, F64(offset) * 0.1),
    dashes_on_line(16, head + [32.0] + tail, F64(offset) * 0.1),
    16,
  )
}

test "a pattern gives the same dashes however many times it's written out" (
  pattern: Pattern,
  offset: i8,
) {
  if pattern.sum() == 0 { return }

  once = pattern.map(steps => F64(steps) * 0.1)
  written_out = List.filled_by(once.size * each(2, 2000), i => once[i % once.size])
  expect are_alike(
    dashes_on_line(100, written_out, F64(offset) * 0.1),
    dashes_on_line(100, once, F64(offset) * 0.1),
    100,
  )
}
