// The other generated paths sit on a grid. These mix coordinates of wildly different sizes.
import bezier { Bounds }
import random
import ./model
import ./refusals { finest_for }
import ./shapes { Point3, world, xyz }

fn wild_point(edit rng: random.Rng, largest_power: Int) -> Point3 {
  xyz(0, 0, 0).map(_ => {
    power =
      largest_power - (rng.choice([0, 0, 0, 3, 9, 16, 60, 300]) else panic("there's a choice"))
    (2.0 * rng.float() - 1.0) * 10.0.pow(F64(power))
  })
}

test "every operation holds up on coordinates of any size" (seed: u64) {
  var rng = random.new(seed)
  power = rng.between(-320, 99)
  points = List.filled_by(8, _ => wild_point(edit rng, power))
  path = world.closed_path(points[0], [
    :cubic_to(points[1], points[2], points[3]),
    :quadratic_to(points[4], points[5]),
    :cubic_to(points[5], points[6], points[6]),
  ])

  finest = finest_for(asked => path.length(asked))
  ruler = path.ruler(finest)
  distance = ruler.length() * rng.float()
  position = ruler.position_at(distance)
  expect path.split(position).0.length(finest).is_near(distance, 2.0 * finest)
  expect path.nearest(path.point_at(position), finest).distance <= finest
  expect path.direction_at(position) is some(d) and xyz(d.x, d.y, d.z).length().is_near(1.0, 1e-15)

  corners = path.flatten(1e7 * finest)
  Bounds { min: low, max: high } = path.bounds()
  expect corners.all(corner => corner.max(low) == corner and corner.min(high) == corner)

  target = points[7]
  accuracy = finest_for(asked => path.nearest(target, asked))
  found = path.nearest(target, accuracy)
  expect corners.all(corner => found.distance <= model.distance(corner, target) + accuracy)
}

test "a ruler that's placed from any size to any other agrees with a new one" (seed: u64) {
  var rng = random.new(seed)
  (power, new_power) = (rng.between(-200, 90), rng.between(-200, 90))
  away = wild_point(edit rng, power + rng.between(0, 9))
  points = List.filled_by(6, _ => away + wild_point(edit rng, power))
  original = world.closed_path(points[0], [
    :cubic_to(points[1], points[2], points[3]),
    :quadratic_to(points[4], points[5]),
  ])

  // The second offset cancels the coordinates' first digits, and leaves their rounding.
  scale = (0.1 + 0.9 * rng.float()) * 10.0.pow(F64(new_power - power))
  offset = each(wild_point(edit rng, new_power + rng.between(0, 9)), -away * scale)
  path = original.placed(scale, offset)
  finest = finest_for(asked => path.ruler(asked))
  old_finest = finest_for(asked => original.ruler(asked))
  accuracy = each(1.0, 1e6) * max(finest, old_finest)

  (ruler, fresh) = (original.ruler(accuracy).placed(scale, offset), path.ruler(finest))
  expect ruler.length().is_near(fresh.length(), max(accuracy / 1000.0, finest) + finest)
  distance = ruler.length() * rng.float()
  expect fresh.distance_at(ruler.position_at(distance)).is_near(distance, accuracy + finest)
  expect ruler.dash([ruler.length() / 3.0 + finest, 2.0 * ruler.length()]).size == 1
}
