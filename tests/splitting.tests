import bezier { BackwardSection, BadPosition }
import ./model
import ./shapes { Place, Point3, Shape, arch, at, square, xy }

test "an arch splits at its top" {
  (left, right) = arch().split(at(0, 0.5))
  expect left.start() == xy(0, 0) and right.start() == xy(50, 75)
  expect left.segments() == [:cubic_to(xy(0, 50), xy(25, 75), xy(50, 75))]
  expect right.segments() == [:cubic_to(xy(75, 75), xy(100, 50), xy(100, 0))]
}

test "a split at a joint leaves no stub, and opens a closed path" {
  (first, second) = square().split(each(at(0, 1), at(1, 0)))
  expect first.segments() == [:line_to(xy(10, 0))] and second.segment_count() == 3
  expect not first.is_closed() and not second.is_closed()
}

test "a split at either end gives a dot and the whole path" {
  expect square().split(at(0, 0)).0.segments() == [:line_to(xy(0, 0))]
  expect square().split(at(0, 0)).1.segments() == square().segments()
  expect square().split(at(3, 1)).0.segments() == square().segments()
  expect square().split(at(3, 1)).1.segments() == [:line_to(xy(0, 0))]
}

// Whether one curve follows another from t = low to t = high. Two cubics that agree at four
// parameters agree at all of them.
fn traces(part: [Point3], whole: [Point3], low: F64, high: F64, rounding: F64) -> Bool {
  [0.0, 0.3, 0.7, 1.0].all(u => {
    model.distance(model.point(part, u), model.point(whole, low + (high - low) * u)) <= rounding
  })
}

test "the halves of a split trace the original" (shape: Shape, place: Place) {
  path = shape.path()
  cut = place.on(path)
  (first, second) = path.split(cut)
  expect first.start() == path.start() and second.end() == path.end()
  expect first.end() == path.point_at(cut) and second.start() == path.point_at(cut)

  (whole, before, after) = (model.curves(path), model.curves(first), model.curves(second))
  if before.size + after.size == whole.size {
    expect before + after == whole
  } else {
    expect before[..before.size - 1] == whole[..cut.segment]
    expect after[1..] == whole[cut.segment + 1..]
    expect traces(before[cut.segment], whole[cut.segment], 0.0, cut.t, shape.rounding())
    expect traces(after[0], whole[cut.segment], cut.t, 1.0, shape.rounding())
  }
}

test "a section traces the original between its ends" (shape: Shape, a: Place, b: Place) {
  path = shape.path()
  whole = model.curves(path)
  (start, end) = (a.on(path), b.on(path))

  // Here a position is one number, which goes on counting in a closed path's second lap.
  first = F64(start.segment) + start.t
  is_backward = F64(end.segment) + end.t < first
  last = F64(end.segment + if is_backward { whole.size } else { 0 }) + end.t
  if is_backward and not shape.is_closed {
    expect path.section(start, end) fails BackwardSection {}
    return
  }

  section = path.section(start, end)
  expect section.start() == path.point_at(start) and section.end() == path.point_at(end)

  parts = model.curves(section)
  var count = 0
  for index in 0..2 * whole.size {
    (low, high) = (max(first - F64(index), 0.0), min(last - F64(index), 1.0))
    if low >= high { continue }
    expect traces(parts[count], whole[index % whole.size], low, high, shape.rounding())
    count += 1
  }

  expect parts.size == max(count, 1)
}

test "a section of a closed path can pass through its start" {
  corner = square().section(at(3, 0.5), at(0, 0.5))
  expect corner.start() == xy(0, 5)
  expect corner.segments() == [:line_to(xy(0, 0)), :line_to(xy(5, 0))]
}

test "a section between a joint's two positions is a dot" {
  expect square().section(at(1, 0), at(0, 1)).segments() == [:line_to(xy(10, 0))]
  expect square().section(at(0, 1), at(1, 0)).segments() == [:line_to(xy(10, 0))]
}

test "a cut that isn't on the path is refused" {
  expect arch().split(at(1, 0)) fails BadPosition { .. }
  expect arch().section(at(0, -1), at(0, 1)) fails BadPosition { .. }
  expect arch().section(at(0, 0), at(0, 2)) fails BadPosition { .. }
}
