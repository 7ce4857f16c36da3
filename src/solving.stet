// Finds the t at which a length reaches a goal, so that a larger goal never gives a smaller t.
//
// A computed length dips here and there as t rises, so Newton's method, whose steps go by the goal,
// can't keep that order. Here the range is cut into parts that don't depend on the goal. Two goals
// are then either in the same part, or in different ones that are in order.
import ./curve { Fraction, between }

// The length so far, at one value of t.
pub data Mark { t: Fraction, length: F64 }

// The goal is more than the low mark's length, and no more than the high one's.
pub data Bracket { low: Mark, high: Mark }

// Each round at least halves the bracket, so this many use up an F64's digits. Four usually do.
const max_rounds = 54

// This limits the steps that a bad guess can cost.
const max_parts = 1024

// The acceleration is the most that the length's rate changes by, for each unit of t. The length at
// the answer is within about the allowed error of the goal.
pub fn solve(
  whole: Bracket,
  goal: F64,
  acceleration: F64,
  allowed_error: F64,
  length_at: fn(Fraction) -> F64,
) -> Fraction {
  var bracket = whole
  for _ in 0..max_rounds {
    // Taking the speed as steady can be wrong by this much.
    Bracket { low, high } = bracket
    error = acceleration * (high.t - low.t) * (high.t - low.t) / 8.0
    if error <= allowed_error { break }

    // With more parts, either a guess could miss by more than one, or they'd be needlessly small.
    parts = min((high.length - low.length) / error, (error / allowed_error).sqrt() + 1.0)
    bracket = bracket.part_with(goal, parts.to_int_clamped(2, max_parts), length_at)
  }

  between(bracket.low.t, bracket.high.t, bracket.share(goal))
}

// How far through the bracket the goal would be, at a steady speed.
fn Bracket.share(self, goal: F64) -> Fraction {
  Fraction.of((goal - @low.length) / (@high.length - @low.length))
    else panic("a bracket holds its goal")
}

// Guesses which of the equal parts holds the goal, and steps from there to the nearest that does.
// A larger goal's guess is no earlier, and its steps can't cross the other's, even if lengths dip.
fn Bracket.part_with(self, goal: F64, parts: Int, length_at: fn(Fraction) -> F64) -> Bracket {
  require 2 <= parts <= max_parts

  var part = (@share(goal) * F64(parts)).to_int_clamped(0, parts - 1)
  var low = @cut(part, parts, length_at), high = @cut(part + 1, parts, length_at)
  while part > 0 and goal <= low.length {
    part -= 1
    (low, high) = (@cut(part, parts, length_at), low)
  }

  while part + 1 < parts and goal > high.length {
    part += 1
    (low, high) = (high, @cut(part + 1, parts, length_at))
  }

  Bracket { low, high }
}

// The mark that has this many of the parts before it.
fn Bracket.cut(self, before: Int, parts: Int, length_at: fn(Fraction) -> F64) -> Mark {
  if before == 0 { return @low }
  if before == parts { return @high }

  share = Fraction.of(F64(before) / F64(parts)) else panic("a cut is inside its bracket")
  t = between(@low.t, @high.t, share)
  Mark { t, length: length_at(t) }
}
