// Looks for pinholes at every corner and edge of a stroke, on paths that are made to have them.
import bezier { Segment }
import random { Rng }
import ./filling { winding }
import ./shapes { Point2, plane, xy }

fn check(path: bezier.Path<Point2>, width: F64, tolerance: F64) {
  polygons = path.stroke(width, tolerance, :round, :round)
  corners = path.flatten(tolerance)
  for polygon in polygons {
    for i in 1..polygon.size {
      for point in [polygon[i], (polygon[i - 1] + polygon[i]) * 0.5] {
        is_deep = corners.any(corner => (point - corner).length() < width / 2.0 - tolerance)
        expect not is_deep or winding(polygons, point) > 0
      }
    }
  }
}

test "there's no pinhole where the pen pivots twice about the same point" {
  [start, joint, control, end] = [xy(0, 1), xy(2, 2), xy(-1, 0), xy(0, 2)].map(
    point => point * 0.1 + xy(0.7, 0.7)
  ) else panic("four points")
  check(plane.path(start, [:line_to(joint), :quadratic_to(control, end)]), 3.0 * 0.1, 0.03 * 0.1)
}

test "there's no pinhole where a closed curve starts at its tightest" {
  (a, b) = (each(0.1, 0.3, 0.7), each(0.11, 0.13, 0.17, 0.9))
  oval = plane.closed_path(xy(0.7 + a, 0.7), [
    :cubic_to(xy(0.7 + a, 0.7 + b), xy(0.7 - a, 0.7 + b), xy(0.7 - a, 0.7)),
    :cubic_to(xy(0.7 - a, 0.7 - b), xy(0.7 + a, 0.7 - b), xy(0.7 + a, 0.7)),
  ])

  check(oval, each(1.0, 40.0), 0.01)
}

// A cusp, a stop, an end at rest or a segment of no length, which starts at (0, 0).
fn hard_segment(edit rng: Rng) -> List<Point2> {
  [a, b] = List.filled_by(2, _ => xy(F64(rng.between(-3, 3)), F64(rng.between(-3, 3))))
    else panic("two points")
  match rng.below(7) {
    0 => [a + b, b, a]
    1 => [a, -a, a * 3.0]
    2 => [a, a * F64(rng.between(-3, 3)), a * F64(rng.between(-3, 3))]
    3 => [xy(0, 0), a, b]
    4 => [a, b, b]
    5 => [a, a, b]
    else => [xy(0, 0), xy(0, 0), xy(0, 0)]
  }
}

fn hard_path(edit rng: Rng) -> bezier.Path<Point2> {
  start = xy(0.7, -0.3) * F64(rng.below(2)) * 10.0.powi(rng.between(0, 5))
  var segments = List<Segment<Point2>>(), pen = start
  for _ in 0..=rng.below(3) {
    nudge = F64(rng.below(4)) * 0.1.powi(rng.between(1, 16))
    [a, b, c] = hard_segment(edit rng)
        .map(point => pen + point * 0.3 + xy(rng.float() - 0.5, rng.float() - 0.5) * nudge)
      else panic("three points")
    segments.push(:cubic_to(a, b, c))
    pen = c
  }

  if rng.below(2) == 0 { plane.closed_path(start, segments) } else { plane.path(start, segments) }
}

fn check_hard_path(seed: u64) {
  var rng = random.new(seed)
  width = 0.1 * 400.0.pow(rng.float())
  check(hard_path(edit rng), width, width * 0.1 * 0.01.pow(rng.float()))
}

test "there's no pinhole in a path that misses its cusps by any amount" (seed: u64) {
  check_hard_path(seed)
}

// A long search found these, where the pen moved or turned by about as much as rounding.
test "there's no pinhole where a step could come out backward" {
  check_hard_path(
    each(21_852, 26_968, 88_957, 147_515, 150_480, 183_707, 222_116, 449_319, 703_681)
  )
}
