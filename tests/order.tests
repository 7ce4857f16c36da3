// However close two distances are, the longer one never gives an earlier position.
import bezier { Position }
import ./shapes { Point2, arch, plane, xy }

fn closed_arch() -> bezier.Path<Point2> { plane.closed_path(xy(0, 0), arch().segments()) }

fn trimmed(path: bezier.Path<Point2>, from: F64, to: F64) -> bezier.Path<Point2> {
  ruler = path.ruler(0.001)
  path.section(ruler.position_at(from), ruler.position_at(to))
}

test "a section between two distances that differ by rounding is a dot" {
  (dot, place) = each(
    (trimmed(closed_arch(), 94.6, 94.60000000000001), xy(44.6186, 74.6125)),
    (trimmed(arch(), 31.299999999999997, 31.3), xy(3.7828, 30.9801)),
  )

  expect dot.length(1e-6) < 0.002
  expect (dot.start() - place).length() <= 0.002 and (dot.end() - place).length() <= 0.002
}

test "a section still passes a closed path's start" {
  section = trimmed(closed_arch(), 290, 310)
  expect section.length(1e-6).is_near(20, 0.002) and section.segments()[0] == :line_to(xy(0, 0))
}

// This goes by segment and then by t, so it's stricter at a joint than is_before.
fn is_in_order(positions: [Position]) -> Bool {
  positions.map(position => (position.segment, position.t)).is_sorted()
}

test "each tenth along the arch is in order with the floats beside it" {
  (path, tenths) =
    each((arch(), (1, 1999)), (closed_arch(), (1, 2999)), (closed_arch(), (3001, 5999)))
  ruler = path.ruler(0.001)
  var positions = List<Position>()
  for tenth in tenths.0..=tenths.1 {
    distance = F64(tenth) / 10.0
    for each in [distance.nextafter(0), distance, distance.nextafter(1000)] {
      positions.push(ruler.position_at(each))
    }
  }

  expect is_in_order(positions)
}
