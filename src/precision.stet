// What F64 arithmetic can and can't do for this package.

// Distances are squared and added up, and this leaves room for that below F64's largest value.
pub const max_coordinate = 1e100

// A coordinate is NaN, infinite, or further than 1e100 from zero.
pub data BadCoordinate { value: F64 }

BadCoordinate is Shown {
  fn text(self) -> Text {
    "a coordinate has to be between -1e100 and 1e100, and {@value} isn't"
  }
}

pub fn check_coordinate(value: F64) fails BadCoordinate {
  claim succeeds == (-1e100 <= value <= 1e100)

  if not (value.abs() <= max_coordinate) { fail BadCoordinate { value } }
}
