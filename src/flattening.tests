import random
import vectors { vec3 }

// A whole outline at the finest tolerance has millions of corners, so this follows one piece down.
test "halving reaches the finest tolerance, with halvings to spare" (seed: u64) {
  var rng = random.new(seed)
  for _ in 0..50 {
    (size, offset) = (10.0.powi(rng.between(-90, 98)), F64(rng.between(0, 1)) * 7.0)
    points = List.filled_by(
      4,
      _ => vec3(0.0, 0.0, 0.0).map(_ => (offset + F64(rng.between(-3, 3))) * size),
    )
    var piece = Curve.cubic(points[0], points[1], points[2], points[3])
    tolerance = precision.finest(bounds.largest_coordinate([piece]))

    var halvings = 0
    while not is_flat(piece, tolerance) {
      (first, second) = piece.split(0.5)
      piece = if rng.below(2) == 0 { first } else { second }
      halvings += 1
      expect halvings <= max_halvings - 10
    }
  }
}
