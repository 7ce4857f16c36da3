// Ways to read what a refusal says. A failed `expect … fails` would print the whole answer instead.
import bezier { BadCoordinate, BadScale, TooFine, TooManyPoints }

// The finest tolerance that a refusal offers, or none if the call isn't refused.
pub fn offered<T>(call: fn() -> T fails TooFine | BadCoordinate | TooManyPoints) -> F64? {
  _ = call() catch TooFine(refusal) { return refusal.finest }
  none
}

// The finest tolerance that a call accepts, which it offers when it's asked for 0.
pub fn finest_for<T>(call: fn(F64) -> T fails TooFine | BadCoordinate) -> F64 {
  offered(() => call(0)) else panic("zero is refused")
}

pub fn refused_coordinate<T>(call: fn() -> T fails BadScale | BadCoordinate | TooFine) -> F64? {
  _ = call() catch BadCoordinate(refusal) { return refusal.value }
  none
}

pub fn exceeded_limit<T>(call: fn() -> T fails TooFine | TooManyPoints) -> Size? {
  _ = call() catch TooManyPoints(refusal) { return refusal.limit }
  none
}
