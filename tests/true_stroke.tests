// The true stroke, slowly and plainly, as README.md defines it under "Strokes". It's for paths of
// about size 1.
import bezier { Cap, Join }
import math { pi, tau }
import random { Rng }
import ./model
import ./shapes { Point2, Point3, xy }

pub data Style { width: F64, cap: Cap, join: Join, miter_limit: F64 }

// The pen, at one t of a curve.
data Pen { t: F64, center: Point2, direction: Point2 }

// A curve, and pens along it that are so close that nothing much happens between them.
data Sweep { controls: List<Point3>, velocity: List<Point3>, pens: List<Pen> }

// The part of a disc that's within an angle of its axis.
data Sector { center: Point2, axis: Point2, half_angle: F64 }

// The patches are convex polygons.
pub type TrueStroke {
  radius: F64,
  sweeps: List<Sweep> = [],
  sectors: List<Sector> = [],
  patches: List<List<Point2>> = [],
}

pub fn TrueStroke.of(path: bezier.Path<Point3>, style: Style) -> TrueStroke {
  var stroke = TrueStroke { radius: style.width / 2.0 }
  for controls in model.curves(path) {
    if controls.any(control => control != controls[0]) { stroke.add_sweep(controls) }
  }

  var ends = stroke.sweeps.map(sweep => (sweep.pens[0], sweep.pens[sweep.pens.size - 1]))
  for i in 1..ends.size { stroke.add_join(ends[i - 1].1, ends[i].0, style) }

  if ends.is_empty() {
    stroke.add_cap(path.start().xy(), xy(1, 0), style.cap)
    stroke.add_cap(path.start().xy(), xy(-1, 0), style.cap)
  } else if path.is_closed() {
    stroke.add_join(ends[ends.size - 1].1, ends[0].0, style)
  } else {
    stroke.add_cap(ends[0].0.center, -ends[0].0.direction, style.cap)
    stroke.add_cap(ends[ends.size - 1].1.center, ends[ends.size - 1].1.direction, style.cap)
  }

  stroke
}

fn unit(vector: Point2) -> Point2 { vector * (1.0 / vector.length()) }

// At a standstill, the direction comes from the first derivative that isn't 0.
fn Sweep.pen_at(self, t: F64) -> Pen {
  var heading = model.point(@velocity, t)
  if heading.length() < 1e-10 {
    acceleration = model.derivative(@velocity)
    heading = model.point(acceleration, t) * if t > 0.9999 { -1.0 } else { 1.0 }
    if heading.length() < 1e-3 { heading = model.derivative(acceleration)[0] }
  }

  Pen { t, center: model.point(@controls, t).xy(), direction: unit(heading.xy()) }
}

const finest_t = 1e-12

fn TrueStroke.add_sweep(edit self, controls: [Point3]) {
  // The velocity is scaled, so that a short curve isn't taken for a standstill.
  size = controls.sum(control => model.distance(control, controls[0]))
  velocity = model.derivative(controls).map(each => each * (1.0 / size))
  var sweep = Sweep { controls: copy controls, velocity, pens: [] }
  var ahead = List.filled_by(17, i => F64(16 - i) / 16.0)
  while ahead.pop() is some(t) {
    pen = sweep.pen_at(t)
    if sweep.pens.last() is some(last) {
      middle = (last.t + t) / 2.0
      speeds = [last.t, middle, t].map(each => model.point(sweep.velocity, each))
      change = model.distance(speeds[0], speeds[1]) + model.distance(speeds[1], speeds[2])
      if change > max(0.4 * speeds[1].length(), 1e-11) and t - last.t > finest_t {
        ahead.extend([t, middle])
        continue
      }

      if last.direction.dot(pen.direction) < 0.0 {
        @sectors.push(Sector { center: pen.center, axis: pen.direction, half_angle: pi })
      }
    }

    sweep.pens.push(pen)
  }

  @sweeps.push(sweep)
}

fn TrueStroke.add_cap(edit self, center: Point2, outward: Point2, cap: Cap) {
  (ahead, aside) = (outward * @radius, outward.perpendicular() * @radius)
  match cap {
    :butt => {}
    :round => @sectors.push(Sector { center, axis: outward, half_angle: pi / 2.0 })
    :square => {
      @patches.push([
        center - aside,
        center - aside + ahead,
        center + aside + ahead,
        center + aside,
      ])
    }
  }
}

fn TrueStroke.add_join(edit self, before: Pen, after: Pen, style: Style) {
  if (before.direction - after.direction).length() < 1e-9 { return }

  (center, axis) = (before.center, unit(before.direction - after.direction))
  half_angle =
    before.direction.cross(after.direction).abs().atan2(before.direction.dot(after.direction)) / 2.0
  spokes = [-half_angle, half_angle].map(angle => center + turned(axis, angle) * @radius)
  if style.join == :round {
    @sectors.push(Sector { center, axis, half_angle })
  } else if style.join == :miter and half_angle.cos() * min(style.miter_limit, 1000.0) >= 1.0 {
    @patches.push([center, spokes[0], center + axis * (@radius / half_angle.cos()), spokes[1]])
  } else {
    @patches.push([center, spokes[0], spokes[1]])
  }
}

pub fn turned(vector: Point2, angle: F64) -> Point2 {
  vector * angle.cos() + vector.perpendicular() * angle.sin()
}

pub fn distance_to_edge(point: Point2, a: Point2, b: Point2) -> F64 {
  share = if a == b { 0.0 } else { (point - a).dot(b - a) / (b - a).length_squared() }
  (point - (a + (b - a) * share.clamp(0.0, 1.0))).length()
}

pub fn TrueStroke.is_within(self, point: Point2, distance: F64) -> Bool {
  for Sector { center, axis, half_angle } in @sectors {
    offset = point - center
    angle = axis.cross(offset).atan2(axis.dot(offset)).clamp(-half_angle, half_angle)
    spoke = center + turned(axis, angle) * @radius
    if distance_to_edge(point, center, spoke) <= distance { return true }
  }

  for patch in @patches {
    edges = List.filled_by(patch.size, i => (patch[i], patch[(i + 1) % patch.size]))
    if edges.all(((a, b)) => (b - a).cross(point - a) > 1e-12) { return true }
    if edges.any(((a, b)) => distance_to_edge(point, a, b) <= distance) { return true }
  }

  for sweep in @sweeps {
    for i in 1..sweep.pens.size {
      if @passes_within(sweep, sweep.pens[i - 1], sweep.pens[i], point, distance) { return true }
    }
  }

  false
}

// Closes in on a pen that's near enough, wherever one between these two might be.
fn TrueStroke.passes_within(
  self,
  sweep: Sweep,
  a: Pen,
  b: Pen,
  point: Point2,
  distance: F64,
) -> Bool {
  gap = min(@distance_to_pen(point, a), @distance_to_pen(point, b))
  if gap <= distance { return true }

  // In a hairpin, the pen can turn further between two values of t than the distance allows.
  if b.t - a.t <= finest_t {
    return (point - a.center).dot(a.direction) * (point - b.center).dot(b.direction) <= 0.0
      and (point - a.center).length() <= @radius + distance
  }

  middle = sweep.pen_at((a.t + b.t) / 2.0)
  movement = @movement(a, middle) + @movement(middle, b)
  if gap - movement > distance or movement < distance / 100.0 { return false }
  @passes_within(sweep, a, middle, point, distance)
    or @passes_within(sweep, middle, b, point, distance)
}

fn TrueStroke.movement(self, a: Pen, b: Pen) -> F64 {
  (a.center - b.center).length() + @radius * (a.direction - b.direction).length()
}

fn TrueStroke.distance_to_pen(self, point: Point2, pen: Pen) -> F64 {
  offset = point - pen.center
  offset.dot(pen.direction).hypot(max(offset.cross(pen.direction).abs() - @radius, 0.0))
}

// Points of the stroke, of which most are where it may have an edge.
pub fn TrueStroke.some_points(self, edit rng: Rng) -> List<Point2> {
  var points = @patches.flat_map(patch => patch + [(patch[0] + patch[1] + patch[2]) * (1.0 / 3.0)])
  for Sector { center, axis, half_angle } in @sectors {
    for _ in 0..4 {
      spoke = turned(axis, half_angle * (2.0 * rng.float() - 1.0)) * @radius
      points.extend([center + spoke, center + spoke * rng.float()])
    }
  }

  for sweep in @sweeps {
    for pen in [sweep.pens[0], sweep.pens[sweep.pens.size - 1]] + sweep.some_pens(edit rng) {
      // In a tight bend, there's an edge where the pen pivots.
      next = sweep.pen_at(pen.t + if pen.t < 0.5 { 1e-6 } else { -1e-6 })
      pivot = (next.center - pen.center).dot(next.direction) / pen.direction.cross(next.direction)
      for aside in [-@radius, @radius, @radius * (2.0 * rng.float() - 1.0), pivot] {
        if aside.abs() <= @radius {
          points.push(pen.center + pen.direction.perpendicular() * aside)
        }
      }
    }
  }

  points
}

fn Sweep.some_pens(self, edit rng: Rng) -> List<Pen> {
  List.filled_by(12, _ => {
    i = rng.between(1, @pens.size - 1)
    @pen_at(@pens[i - 1].t + (@pens[i].t - @pens[i - 1].t) * rng.float())
  })
}

// Points that are within a distance of the path.
pub fn TrueStroke.some_points_near_path(self, distance: F64, edit rng: Rng) -> List<Point2> {
  var points = List<Point2>()
  for sweep in @sweeps {
    for pen in sweep.some_pens(edit rng) {
      spoke = turned(xy(distance, 0), tau * rng.float())
      points.extend([pen.center, pen.center + spoke, pen.center + spoke * rng.float()])
    }
  }

  points
}

// This can miss a point that only just is.
pub fn TrueStroke.is_near_path(self, point: Point2, distance: F64) -> Bool {
  for sweep in @sweeps {
    if sweep.pens.any(pen => (point - pen.center).length() < distance) { return true }
  }

  false
}
