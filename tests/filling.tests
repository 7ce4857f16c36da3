// What a renderer makes of a stroke's polygons. It knows nothing of the package.
import math
import vectors { Vec2 }

type Point = Vec2<F64>

pub fn winding(polygons: [List<Point>], point: Point) -> Int {
  var total = 0
  for polygon in polygons {
    for i in 1..polygon.size {
      (a, b) = (polygon[i - 1], polygon[i])
      if a.y <= point.y < b.y and side(a, b, point) > 0.0 { total += 1 }
      if b.y <= point.y < a.y and side(a, b, point) < 0.0 { total -= 1 }
    }
  }

  total
}

// It's positive if the point is to the left of the line from a to b. Its sign is exact, so that a
// crack shows even if it's only as wide as rounding.
fn side(a: Point, b: Point, point: Point) -> F64 {
  (first, second) = ((b.x - a.x) * (point.y - a.y), (b.y - a.y) * (point.x - a.x))
  if not first.is_near(second, 1e-15 * first.abs()) { return first - second }
  math.exact_dot([a.x, -a.y, b.x, -b.y, point.x, -point.y], [b.y, b.x, point.y, point.x, a.y, a.x])
}

pub fn covers(polygons: [List<Point>], point: Point) -> Bool { winding(polygons, point) != 0 }

pub fn point_count<T>(polygons: [List<T>]) -> Int { polygons.sum(polygon => polygon.size) }

// The area of the fill, with each part counted by its winding number.
pub fn area(polygons: [List<Point>]) -> F64 {
  var total = 0.0
  for polygon in polygons {
    for i in 1..polygon.size { total += polygon[i - 1].cross(polygon[i]) / 2.0 }
  }

  total
}

// Says whether the fill covers every one of the first points, and none of the second.
pub fn covers_only(polygons: [List<Point>], inside: [Point], outside: [Point]) -> Bool {
  inside.all(point => winding(polygons, point) > 0)
    and outside.all(point => winding(polygons, point) == 0)
}

// Says whether a polygon neither crosses nor touches itself.
pub fn is_plain(polygon: [Point]) -> Bool {
  edges = polygon.size - 1
  for i in 0..edges {
    for j in i + 2..min(edges, edges + i - 1) {
      (a, b, c, d) = (polygon[i], polygon[i + 1], polygon[j], polygon[j + 1])
      gap = (a.min(b) - c.max(d)).max(c.min(d) - a.max(b))
      if gap.x > 0.0 or gap.y > 0.0 { continue }
      if side(a, b, c) * side(a, b, d) <= 0.0 and side(c, d, a) * side(c, d, b) <= 0.0 {
        return false
      }
    }
  }

  true
}
