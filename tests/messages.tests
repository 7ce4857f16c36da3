import ./shapes { arch, at, line, plane, world, xy, xyz }

fn message<T, E: Shown>(call: fn() -> T fails E) -> Text {
  _ = call() catch failure { return "{failure}" }
  "no failure"
}

test "each refusal says what was wrong" {
  path = arch()
  ruler = path.ruler(0.1)
  expect message(() => plane.path(xy(F64.nan(), 0), []))
    == "a coordinate has to be between -1e100 and 1e100, and NaN isn't"
  expect message(() => path.point_at(at(2, 0.5))) == "the path has no t = 0.5 on segment 2"
  expect message(() => path.placed(-1, xy(0, 0)))
    == "a scale has to be a finite number above 0, and -1 isn't"
  expect message(() => path.flatten(0)) == "this path can't be worked to within 0, only to 1e-10"
  expect message(() => ruler.point_at(F64.nan()))
    == "a distance along a path has to be finite, and NaN isn't"
  expect message(() => ruler.dash([1, -2])) == "a dash or a gap can't have a length of -2"
  expect message(() => ruler.dash([1, 1], limit: 5))
    == "this pattern would give more dashes than the limit of 5"
  expect message(() => path.stroke(-1, 0.1))
    == "a stroke's width has to be from 0 to 1e100, and -1 isn't"
  expect message(() => path.stroke(1, 0.1, miter_limit: 0.9))
    == "a miter limit has to be at least 1, and 0.9 isn't"
  expect message(() => world.path(xyz(0, 0, 0), [:line_to(xyz(1, 0, 1))]).stroke(1, 0.1))
    == "a path can't be stroked unless all of its points have the same z"
  expect message(() => path.stroke(1, 0.1, point_limit: 4))
    == "this would give more points than the limit of 4"
  expect message(() => path.flatten(0.1, point_limit: 4))
    == "this would give more points than the limit of 4"
}

test "so do a backward section and a pattern that can't be laid" {
  expect message(() => arch().section(at(0, 0.75), at(0, 0.25)))
    == "a section of an open path can't end before it starts"

  ruler = line(1).ruler(0.001)
  expect message(() => ruler.dash([1, 1], F64.nan()))
    == "a dash pattern can't have an offset of NaN"
  expect message(() => ruler.dash([0, 0]))
    == "a dash pattern for this path has to add up to at least 1e-12"
  expect message(() => ruler.dash([1e308]))
    == "a dash pattern's lengths add up to more than an F64 can hold"
}
