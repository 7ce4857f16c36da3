import bezier { Segment, TooFine, TooManyPoints }
import ./refusals { exceeded_limit }
import ./shapes { Point2, Shape, arch, plane, square, xy }

// It runs along the arch and back this many times.
fn arches(trips: Size) -> bezier.Path<Point2> {
  there_and_back: List<Segment<Point2>> = [
    :cubic_to(xy(0, 100), xy(100, 100), xy(100, 0)),
    :cubic_to(xy(100, 100), xy(0, 100), xy(0, 0)),
  ]

  plane.path(xy(0, 0), List.filled_by(2 * trips, i => there_and_back[i % 2]))
}

test "an outline of more than ten million points is refused" {
  set_time_limit(120s)
  expect arch().flatten(1e-10).size == 1_048_577
  path = arches(5)
  expect exceeded_limit(() => path.flatten(1e-10)) == 10_000_000
}

test "every point counts, including a closed path's repeated one" {
  expect arch().flatten(0.25, point_limit: 33).size == 33
  expect arch().flatten(0.25, point_limit: 32) fails TooManyPoints { limit: 32 }
  expect square().flatten(0.25, point_limit: 5).size == 5
  expect square().flatten(0.25, point_limit: 4) fails TooManyPoints { limit: 4 }
}

test "a tolerance that's too fine is reported before the limit" {
  expect arch().flatten(1e-11, point_limit: 0) fails TooFine { .. }
}

test "a limit gives the whole outline if it fits, and refuses if it doesn't" (shape: Shape) {
  (path, tolerance) = (shape.path(), 0.05 * shape.frame.unit)
  whole = path.flatten(tolerance)
  for limit in 0..=whole.size + 1 {
    if limit >= whole.size {
      expect path.flatten(tolerance, limit) == whole
    } else {
      expect exceeded_limit(() => path.flatten(tolerance, limit)) == limit
    }
  }
}

// Each curve has a million points. Making even one curve's each time would run out of time.
test "a refusal costs no more than the limit's worth of points" {
  path = arches(5)
  for _ in 0..5_000 {
    expect exceeded_limit(() => path.flatten(1e-10, point_limit: 10)) == 10
  }
}
