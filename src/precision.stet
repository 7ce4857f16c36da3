// What F64 arithmetic can and can't do for this package.
import ./curve { Vector }

// Distances are squared and added up, and this leaves room for that below F64's largest value.
pub const max_coordinate = 1e100

// A coordinate is NaN, infinite, or further than 1e100 from zero.
pub data BadCoordinate { value: F64 }

BadCoordinate is Shown {
  fn text(self) -> Text {
    "a coordinate has to be between -1e100 and 1e100, and {@value} isn't"
  }
}

pub fn check_point(point: Vector) fails BadCoordinate {
  check_coordinate(point.x)
  check_coordinate(point.y)
  check_coordinate(point.z)
}

fn check_coordinate(value: F64) fails BadCoordinate {
  claim succeeds == (-1e100 <= value <= 1e100)

  if not (value.abs() <= max_coordinate) { fail BadCoordinate { value } }
}

// A tolerance or an accuracy is finer than the arithmetic can honor, or isn't a positive number.
// The same call would accept `finest`.
pub data TooFine { requested: F64, finest: F64 }

TooFine is Shown {
  fn text(self) -> Text {
    "this path can't be worked to within {@requested}, only to {@finest}"
  }
}

// The finest tolerance for work on numbers up to this size. An F64 has about 16 digits, and asking
// for just 12 keeps rounding to a small part of the tolerance, so that subdividing always ends.
// The fixed floor keeps a tolerance's square from underflowing.
pub fn finest(size: F64) -> F64 { max(size * 1e-12, 1e-100) }

// Two numbers that were worked out from ones up to this size, and are this close, may differ only
// by rounding. It's a hundredth of the finest tolerance, so there's room to treat them as the same.
pub fn slack(size: F64) -> F64 { 1e-14 * size }

pub fn check_tolerance(requested: F64, size: F64) fails TooFine {
  claim succeeds == (requested >= size * 1e-12 and requested >= 1e-100)

  if not (requested >= finest(size)) { fail TooFine { requested, finest: finest(size) } }
}
