// However close two distances are, the longer one never gives an earlier position.
import bezier { Position }
import ./model
import ./shapes { Accuracy, GridPoint, Place, Point2, Shape, arch, at, closed_arch, xy }

fn trimmed(path: bezier.Path<Point2>, from: F64, to: F64) -> bezier.Path<Point2> {
  ruler = path.ruler(0.001)
  path.section(ruler.position_at(from), ruler.position_at(to))
}

test "a section between two distances that differ by rounding is a dot" {
  (dot, place) = each(
    (trimmed(closed_arch(), 94.6, 94.60000000000001), xy(44.6186, 74.6125)),
    (trimmed(arch(), 31.299999999999997, 31.3), xy(3.7828, 30.9801)),
  )

  expect dot.length(1e-6) < 0.002
  expect (dot.start() - place).length() <= 0.002 and (dot.end() - place).length() <= 0.002
}

test "a section still passes a closed path's start" {
  section = trimmed(closed_arch(), 290, 310)
  expect section.length(1e-6).is_near(20, 0.002) and section.segments()[0] == :line_to(xy(0, 0))
}

// This goes by segment and then by t, so it's stricter at a joint than is_before.
fn steps_back(positions: [Position]) -> Int {
  var count = 0
  for i in 1..positions.size {
    (before, after) = (positions[i - 1], positions[i])
    if (after.segment, after.t) < (before.segment, before.t) { count += 1 }
  }

  count
}

test "each tenth along the arch is in order with the floats beside it" {
  (path, tenths) =
    each((arch(), (1, 1999)), (closed_arch(), (1, 2999)), (closed_arch(), (3001, 5999)))
  ruler = path.ruler(0.001)
  var positions = List<Position>()
  for tenth in tenths.0..=tenths.1 {
    distance = F64(tenth) / 10.0
    for nearby in [distance.nextafter(0), distance, distance.nextafter(1000)] {
      positions.push(ruler.position_at(nearby))
    }
  }

  expect steps_back(positions) == 0
}

// Rising distances on both sides of one: the 20 nearest floats, and then ever further ones.
fn around(distance: F64, length: F64) -> List<F64> {
  var distances: List<F64> = [distance], below = distance, above = distance
  for power in 0..20 {
    (below, above) = (below.nextafter(-F64.infinity()), above.nextafter(F64.infinity()))
    step = length * 0.001 * 0.2.powi(power)
    distances.extend([below, above, distance - step, distance + step])
  }

  distances.sorted_by(each => each)
}

table Placing | scale: F64 | shift: F64 {
  as_it_is    | 1.0        | 0.0
  enlarged    | 3.7        | 0.1
  blurred     | 1e-9       | 0.1
}

test "a longer distance never gives an earlier position, except in passing the start" (
  shape: Shape,
  accuracy: Accuracy,
  placing: Placing,
  place: Place,
  share: u8,
) {
  original = Shape { ..shape, frame: if shape.frame == :huge { :whole } else { shape.frame } }
  offset = original.in_frame(GridPoint { x: 1, y: 2, z: 3 }) * placing.shift
  path = original.path().placed(placing.scale, offset)
  ruler = original.path().ruler(accuracy.units * original.frame.unit).placed(placing.scale, offset)
  length = ruler.length()
  slack = model.ruler_slack(path, length)

  // Twelfths of t are where cusps are, and where the ruler's table has its cuts.
  joint = ruler.distance_at(at(place.on(path).segment, 1))
  spots = [
    length * (F64(share) / 255.0),
    ruler.distance_at(place.on(path)),
    joint - slack,
    joint,
    joint + slack,
  ]

  for lap in if shape.is_closed { [0.0, 1.0, -1.0, 999.0][..] } else { [0.0][..] } {
    for spot in spots {
      positions = around(lap * length + spot, length).map(distance => ruler.position_at(distance))
      is_by_start = min(spot, length - spot) <= 0.001 * length + 2.0 * slack
      expect steps_back(positions) <= if shape.is_closed and is_by_start { 1 } else { 0 }
    }
  }
}
