import bezier
import ./shapes { Point2, plane, xy }

fn line(length: F64) -> bezier.Ruler<Point2> {
  plane.path(xy(0, 0), [:line_to(xy(length, 0))]).ruler(0.001)
}

fn is_refused(ruler: bezier.Ruler<Point2>, pattern: [F64]) -> Bool {
  _ = ruler.dash(pattern) catch _ { return true }
  false
}

test "more than a million dashes are refused" { expect is_refused(line(2_000_001), [1, 1]) }
