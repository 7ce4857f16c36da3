// Finds the nearest point by branch and bound: curves are halved, and a piece is dropped once
// nothing on it can beat the best point so far by more than the accuracy. Unlike a search that only
// goes downhill, this can't settle in the wrong dip.
import ./bounds
import ./chain { Chain, Position }
import ./curve { Curve, Fraction, Vector, between, fraction_along, mix }
import ./precision { TooFine }
import ./velocity { Velocity }

pub data Found { position: Position, point: Vector, distance: F64 }

// Its point and its distance are the ones at its position.
pub spec fn Found.is_on(self, chain: Chain, target: Vector) -> Bool {
  chain.has(@position)
    and identical(@point, chain.point_at(@position))
    and identical(@distance, (@point - target).length())
}

// One curve's stretch from t = low to t = high, as a curve of its own.
data Piece { segment: Int, low: Fraction, high: Fraction, curve: Curve }

type Search { chain: read Chain, target: Vector, accuracy: F64, best: Found }
  claim @best.is_on(@chain, @target)

// Each halving cuts a piece's wobble to a quarter, so about 23 of them reach the finest accuracy.
const max_halvings = 40

// Newton's method doubles the correct digits with each step.
const polishing_steps = 6

pub fn find(chain: Chain, target: Vector, accuracy: F64) -> Found fails TooFine {
  claim if succeeds { result.is_on(chain, target) }

  precision.check_tolerance(
    accuracy,
    max(bounds.largest_coordinate(chain.curves), target.max_abs_component()),
  )

  best = visit(chain, target, Position { segment: 0, t: 0.0 })
  var search = Search { chain, target, accuracy, best }

  // Trying the joints first lets most curves be dropped without being halved at all.
  for segment in 0..chain.curves.size { search.consider(Position { segment, t: 1.0 }) }
  for segment, curve in chain.curves {
    search.explore(Piece { segment, low: 0.0, high: 1.0, curve }, max_halvings)
  }

  polish(chain, target, search.best)
}

fn visit(chain: Chain, target: Vector, position: Position) -> Found {
  require chain.has(position)

  point = chain.point_at(position)
  Found { position, point, distance: (point - target).length() }
}

fn Search.consider(edit self, position: Position) {
  require @chain.has(position)

  found = visit(@chain, @target, position)
  if found.distance < @best.distance { @best = found }
}

// allow(deep-input): halvings_left starts at max_halvings.
fn Search.explore(edit self, piece: Piece, halvings_left: Size) {
  require 0 <= piece.segment < @chain.curves.size
  decreases halvings_left

  claim identical(@chain, old @chain) and identical(@target, old @target)

  Piece { segment, low, high, curve } = piece
  along = fraction_along(@target, curve.start(), curve.end())
  least_possible = (mix(curve.start(), curve.end(), along) - @target).length() - wobble(curve)
  if least_possible >= @best.distance { return }

  // This point is at most twice the wobble further than the least possible. Half of the accuracy is
  // left for rounding.
  @consider(Position { segment, t: between(low, high, along) })
  if least_possible >= @best.distance - @accuracy / 2.0 { return }
  if halvings_left == 0 { panic("an accuracy that was accepted can be reached") }

  middle = between(low, high, 0.5)
  (before, after) = curve.split(0.5)
  first = Piece { segment, low, high: middle, curve: before }
  second = Piece { segment, low: middle, high, curve: after }

  // The half that's likelier to have the answer goes first, so that the other can be dropped.
  @explore(if along <= 0.5 { first } else { second }, halvings_left - 1)
  @explore(if along <= 0.5 { second } else { first }, halvings_left - 1)
}

// The furthest that a curve can be from a point that moves steadily along its chord, at the same t.
fn wobble(curve: Curve) -> F64 {
  match curve {
    :line(_, _) => 0.0
    :quadratic(a, b, c) => (b - mix(a, c, 0.5)).length()
    :cubic(a, b, c, d) =>
      max((b - mix(a, d, 1.0 / 3.0)).length(), (c - mix(a, d, 2.0 / 3.0)).length())
  }
}

// Distance changes slowly beside its minimum, so a point whose distance is good enough can still be
// well to one side. This slides it to the bottom of its dip, and only takes steps that help.
fn polish(chain: Chain, target: Vector, found: Found) -> Found {
  require chain.has(found.position)

  Position { segment, .. } = found.position
  velocity = Velocity.of(chain.curves[segment])
  var best = found
  for _ in 0..polishing_steps {
    (t, away) = (best.position.t, best.point - target)
    slope = away.dot(velocity.at(t))
    bend = velocity.at(t).length_squared() + away.dot(velocity.acceleration_at(t))
    if not (bend > 0.0) { break }

    newton = Fraction.of((t - slope / bend).clamp(0.0, 1.0)) else panic("the slope is finite")
    next = visit(chain, target, Position { segment, t: newton })
    if not (next.distance < best.distance) { break }
    best = next
  }

  best
}
