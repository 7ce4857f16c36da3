import bezier { Segment, TooFine, TooManyPoints }
import ./shapes { Point2, arch, plane, xy }

// It runs along the arch and back this many times.
fn arches(trips: Size) -> bezier.Path<Point2> {
  there_and_back: List<Segment<Point2>> = [
    :cubic_to(xy(0, 100), xy(100, 100), xy(100, 0)),
    :cubic_to(xy(100, 100), xy(0, 100), xy(0, 0)),
  ]

  plane.path(xy(0, 0), List.filled_by(2 * trips, i => there_and_back[i % 2]))
}

// A failed `expect … fails` would print every point.
fn exceeded_limit<T>(call: fn() -> T fails TooFine | TooManyPoints) -> Size? {
  _ = call() catch TooManyPoints(refusal) { return refusal.limit }
  none
}

test "an outline of more than ten million points is refused" {
  set_time_limit(120s)
  expect arch().flatten(1e-10).size == 1_048_577
  path = arches(5)
  expect exceeded_limit(() => path.flatten(1e-10)) == 10_000_000
}
