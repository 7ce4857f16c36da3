// Where a stroke's pen stands, and where its right end is then.
import ./curve { Vector2 }
import ./pen { Join, Pen }

// A place where the pen stands square to the path. Its two directions have a length of 1. If they
// differ it's a corner, and has the join.
pub data Station { at: Vector2, arriving: Vector2, leaving: Vector2, join: Join }

pub fn Station.is_corner(self) -> Bool { @arriving != @leaving }

pub fn right_of(direction: Vector2) -> Vector2 { -direction.perpendicular() }

// Where the pen's right end is.
pub fn tip(at: Vector2, direction: Vector2, pen: Pen) -> Vector2 {
  at + right_of(direction) * pen.radius
}
