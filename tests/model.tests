// Slow, plain geometry from the textbook definitions. It only asks the package for a path's
// control points.
import bezier
import ./shapes { Point3 }

// The control points of each segment.
pub fn curves(path: bezier.Path<Point3>) -> List<List<Point3>> {
  var all = List<List<Point3>>(), pen = path.start()
  for segment in path.segments() {
    controls: List<Point3> = match segment {
      :line_to(a) => [pen, a]
      :quadratic_to(a, b) => [pen, a, b]
      :cubic_to(a, b, c) => [pen, a, b, c]
    }

    pen = controls[controls.size - 1]
    all.push(controls)
  }

  all
}

// The sum of the control points, weighted by the Bernstein polynomials.
pub fn point(controls: [Point3], t: F64) -> Point3 {
  s = 1.0 - t
  match controls {
    [a] => a
    [a, b] => a * s + b * t
    [a, b, c] => a * (s * s) + b * (2.0 * s * t) + c * (t * t)
    [a, b, c, d] =>
      a * (s * s * s) + b * (3.0 * s * s * t) + c * (3.0 * s * t * t) + d * (t * t * t)
    else => panic("a curve has at most four control points")
  }
}

pub fn distance(a: Point3, b: Point3) -> F64 { (a - b).length() }

// A curve's derivative is a Bézier curve of one degree less.
pub fn derivative(controls: [Point3]) -> List<Point3> {
  degree = controls.size - 1
  List.filled_by(degree, i => (controls[i + 1] - controls[i]) * F64(degree))
}

// The least value of a function of t, from 0 to 1.
pub fn least(f: fn(F64) -> F64) -> F64 {
  var best = min(f(0.0), f(1.0))
  for t in dips(f) {
    // A hairpin has two dips that are too close for one scan to tell apart.
    (low, high) = (max(t - 0.07, 0.0), min(t + 0.07, 1.0))
    for share in dips(share => f(low + (high - low) * share)) {
      best = min(best, f(low + (high - low) * share))
    }

    best = min(best, f(t))
  }

  best
}

// Scans t from 0 to 1, and closes in on every local minimum that it passes.
fn dips(f: fn(F64) -> F64) -> List<F64> {
  steps = 48
  values = List.filled_by(steps + 1, i => f(F64(i) / F64(steps)))
  var found = List<F64>()
  for i in 0..=steps {
    (before, after) = (max(i - 1, 0), min(i + 1, steps))
    if (i > 0 and values[before] <= values[i]) or values[after] < values[i] { continue }

    var low = F64(before) / F64(steps), high = F64(after) / F64(steps)
    for _ in 0..90 {
      (left, right) = (low + (high - low) / 3.0, high - (high - low) / 3.0)
      if f(left) < f(right) { high = right } else { low = left }
    }

    found.push(low)
  }

  found
}

pub fn distance_to_curve(from: Point3, controls: [Point3]) -> F64 {
  least(t => distance(from, point(controls, t)))
}

pub fn distance_to_edge(from: Point3, a: Point3, b: Point3) -> F64 {
  is_beside = (from - a).dot(b - a) > 0.0 and (from - b).dot(a - b) > 0.0
  if not is_beside { return min(distance(from, a), distance(from, b)) }
  (from - a).cross((b - a) * (1.0 / distance(a, b))).length()
}

// The arc length, by Simpson's rule. It stops at each dip in the speed, so that a cusp is always at
// the end of a stretch.
pub fn length(controls: [Point3], low: F64 = 0.0, high: F64 = 1.0) -> F64 {
  velocity = derivative(controls)
  var total = 0.0, from = low
  for stop in dips(t => point(velocity, t).length()) + [high] {
    if not (from < stop <= high) { continue }
    total += simpson(velocity, from, stop)
    from = stop
  }

  total
}

fn simpson(velocity: [Point3], low: F64, high: F64) -> F64 {
  steps = 1000
  var sum = 0.0
  for i in 0..=steps {
    // The steps crowd toward both ends, where the speed may bend sharply.
    u = F64(i) / F64(steps)
    t = low + (high - low) * u * u * (3.0 - 2.0 * u)
    weight = if i == 0 or i == steps { 1.0 } else if i % 2 == 1 { 4.0 } else { 2.0 }
    sum += weight * point(velocity, t).length() * 6.0 * u * (1.0 - u)
  }

  sum * (high - low) / F64(3 * steps)
}

// The arc length from a path's start to a position.
pub fn distance_along(path: bezier.Path<Point3>, position: bezier.Position) -> F64 {
  all = curves(path)
  all[..position.segment].sum(each => length(each)) + length(all[position.segment], 0.0, position.t)
}

// By how much a ruler's distance may miss a joint, and still be at it.
pub fn ruler_slack(path: bezier.Path<Point3>, path_length: F64) -> F64 {
  var size = path_length
  for controls in curves(path) {
    for control in controls { size = max(size, control.max_abs_component()) }
  }

  1e-14 * size
}
