// The other generated paths sit on a grid. These mix coordinates of wildly different sizes.
import bezier { Bounds, Segment }
import random
import ./model
import ./shapes { Point3, at, offered, world, xyz }

fn wild_point(edit rng: random.Rng, largest_power: Int) -> Point3 {
  xyz(0, 0, 0).map(_ => {
    power =
      largest_power - (rng.choice([0, 0, 0, 3, 9, 16, 60, 300]) else panic("there's a choice"))
    (2.0 * rng.float() - 1.0) * 10.0.pow(F64(power))
  })
}

test "every operation holds up on coordinates of any size" (seed: u64) {
  var rng = random.new(seed)
  power = rng.between(-320, 99)
  points = List.filled_by(8, _ => wild_point(edit rng, power))
  path = world.closed_path(points[0], [
    :cubic_to(points[1], points[2], points[3]),
    :quadratic_to(points[4], points[5]),
    :cubic_to(points[5], points[6], points[6]),
  ])

  finest = offered(() => path.length(0)) else panic("zero is refused")
  ruler = path.ruler(finest)
  distance = ruler.length() * rng.float()
  position = ruler.position_at(distance)
  expect path.split(position).0.length(finest).is_near(distance, 2.0 * finest)
  expect path.nearest(path.point_at(position), finest).distance <= finest
  expect path.direction_at(position) is some(d) and xyz(d.x, d.y, d.z).length().is_near(1.0, 1e-15)

  corners = path.flatten(1e7 * finest)
  Bounds { min: low, max: high } = path.bounds()
  expect corners.all(corner => corner.max(low) == corner and corner.min(high) == corner)

  target = points[7]
  accuracy = offered(() => path.nearest(target, 0)) else panic("zero is refused")
  found = path.nearest(target, accuracy)
  expect corners.all(corner => found.distance <= model.distance(corner, target) + accuracy)
}
