import bezier
import ./shapes { Pattern, Point2, Shape, line, square, xy }

fn line_ruler(length: F64) -> bezier.Ruler<Point2> { line(length).ruler(0.001) }

test "more than a million dashes are refused, unless the caller allows them" {
  expect line_ruler(200).dash([1e-7, 1e-7]) fails :too_many_dashes(1_000_000)
  expect line_ruler(2_000_000).dash([1, 1]).size == 1_000_000
  expect line_ruler(2_000_001).dash([1, 1]) fails :too_many_dashes(1_000_000)
  expect line_ruler(2_000_001).dash([1, 1], limit: 2_000_000).size == 1_000_001
}

test "dashes that are joined count once" {
  ruler = square().ruler(1e-6)
  dashes = ruler.dash([6, 4], 3, limit: 4)
  expect dashes.size == 4 and dashes[3].flatten(1) == [xy(0, 3), xy(0, 0), xy(3, 0)]
  expect ruler.dash([6, 4], 3, limit: 3) fails :too_many_dashes(3)

  [whole] = ruler.dash([1e-9, 0], limit: 1) else panic("one dash")
  expect whole.is_closed() and whole.segments() == square().segments()
}

test "a limit can be as low as 0, or as high as any size" {
  expect line_ruler(16).dash([4, 100], 4, limit: 0).is_empty()
  expect each(line_ruler(16), square().ruler(1e-6)).dash([1, 0], limit: 0) fails :too_many_dashes(0)
  expect line_ruler(16).dash([1, 1], limit: Size.largest()).size == 8
}

test "a pattern's other faults come before the limit" {
  ruler = line_ruler(200)
  expect ruler.dash([1e-7, 1e-7, -1], limit: 0) fails :bad_length(_)
  expect ruler.dash([1e-7, 1e-7], F64.nan(), limit: 0) fails :bad_offset(_)
  expect ruler.dash([1e-11, 1e-11], limit: 0) fails :too_short(_)
  expect ruler.dash([1, 1, 1e308, 1e308], limit: 0) fails :too_long
}

// Each of these has about 1e11 dashes. Laying even a million each time would run out of time.
test "a refusal costs no more than the limit's worth of dashes" {
  ruler = each(line_ruler(40), square().ruler(1e-6))
  pattern: List<F64> = each([1e-10, 1e-10], [0, 1e-10], [1e-11, 0, 1e-11, 0, 1e-11, 1e-10])
  for _ in 0..10_000 {
    expect ruler.dash(pattern, limit: 10) fails :too_many_dashes(10)
  }
}

test "a limit gives every dash if they fit, and refuses if they don't" (
  shape: Shape,
  pattern: Pattern,
  offset: i8,
) {
  if pattern.sum() == 0 { return }

  ruler = shape.path().ruler(1e-6 * shape.frame.unit)
  step = if ruler.length() > 0.0 { ruler.length() / 23.0 } else { shape.frame.unit }
  (lengths, start) = (pattern.map(steps => F64(steps) * step), F64(offset) * step)
  all = ruler.dash(lengths, start).map(dash => (dash.start(), dash.segments()))
  for limit in 0..=all.size + 1 {
    if limit < all.size {
      expect ruler.dash(lengths, start, limit) fails :too_many_dashes(given) and given == limit
    } else {
      expect ruler.dash(lengths, start, limit).map(dash => (dash.start(), dash.segments())) == all
    }
  }
}
