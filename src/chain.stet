// Curves that are joined end to end. This is a path without the user's point type.
import ./curve { Curve, Vector }

pub data Chain { curves: List<Curve>, is_closed: Bool } where curves.size > 0

// A place on a path: a segment's index, and that segment's parameter, from 0 to 1.
pub data Position { segment: Int, t: F64 }

// The path has no such segment, or t isn't between 0 and 1.
pub data BadPosition { position: Position }

BadPosition is Shown {
  fn text(self) -> Text {
    "the path has no t = {@position.t} on segment {@position.segment}"
  }
}

pub fn Chain.start(self) -> Vector { @curves[0].start() }
pub fn Chain.end(self) -> Vector { @curves[@curves.size - 1].end() }

pub fn Chain.has(self, position: Position) -> Bool {
  0 <= position.segment < @curves.size and 0.0 <= position.t <= 1.0
}

pub fn Chain.check(self, position: Position) fails BadPosition {
  claim succeeds == @has(position)

  if not @has(position) { fail BadPosition { position } }
}

pub fn Chain.point_at(self, position: Position) -> Vector {
  require @has(position)

  @curves[position.segment].point_at(position.t)
}
