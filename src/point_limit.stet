// The refusal that flattening and stroking share. Each counts its own points.

// An outline or a stroke would have more points than the caller allows.
pub data TooManyPoints { limit: Size }

TooManyPoints is Shown {
  fn text(self) -> Text { "this would give more points than the limit of {@limit}" }
}
