// Paths of lines and quadratic and cubic Bézier curves, in 2D or 3D, over your own point type.
//
// Describe your points with a Space, and ask it for a Path.

pub module

must only panic explicitly

import vectors { vec3 }
import ./src/arc_length { Measured }
import ./src/bounds
import ./src/chain { Chain }
import ./src/closing
import ./src/curve { Curve, Vector }
import ./src/dashes
import ./src/fill { Fill }
import ./src/flattening
import ./src/nearest
import ./src/pen { Pen }
import ./src/placing
import ./src/point_limit
import ./src/precision
import ./src/proofs/placements
import ./src/proofs/points
import ./src/proofs/tracing
import ./src/stroking
import ./src/textbook
import ./src/travel
import ./src/velocity

pub type Position = chain.Position
pub type BadPosition = chain.BadPosition
pub type BadCoordinate = precision.BadCoordinate
pub type BadScale = placing.BadScale
pub type BadPattern = dashes.BadPattern
pub type TooFine = precision.TooFine
pub type Cap = pen.Cap
pub type Join = pen.Join
pub type BadStroke = pen.BadStroke
pub type TooManyPoints = point_limit.TooManyPoints

// How to read the coordinates of your point type, and how to build a point from them.
pub type Space<Point: Owned> { read: fn(Point) -> Vector, build: fn(Vector) -> Point }

pub fn Space.new_2d(
  take x: fn(Point) -> F64,
  take y: fn(Point) -> F64,
  take build: fn(F64, F64) -> Point,
) -> Space<Point> {
  Space { read: read_2d(_, x, y), build: build_2d(_, build) }
}

pub fn Space.new_3d(
  take x: fn(Point) -> F64,
  take y: fn(Point) -> F64,
  take z: fn(Point) -> F64,
  take build: fn(F64, F64, F64) -> Point,
) -> Space<Point> {
  Space { read: read_3d(_, x, y, z), build: build_3d(_, build) }
}

fn read_2d<Point: Owned>(point: Point, x: fn(Point) -> F64, y: fn(Point) -> F64) -> Vector {
  vec3(x(point), y(point), 0.0)
}

fn read_3d<Point: Owned>(
  point: Point,
  x: fn(Point) -> F64,
  y: fn(Point) -> F64,
  z: fn(Point) -> F64,
) -> Vector {
  vec3(x(point), y(point), z(point))
}

fn build_2d<Point: Owned>(at: Vector, build: fn(F64, F64) -> Point) -> Point { build(at.x, at.y) }

fn build_3d<Point: Owned>(at: Vector, build: fn(F64, F64, F64) -> Point) -> Point {
  build(at.x, at.y, at.z)
}

// Every point that comes from the user passes through here.
fn Space.locate(self, point: Point) -> Vector fails BadCoordinate {
  claim succeeds == @accepts(point)
  claim if succeeds { identical(result, @read(point)) }

  at = @read(point)
  precision.check_point(at)
  at
}

spec fn Space.accepts(self, point: Point) -> Bool {
  at = @read(point)
  -1e100 <= at.x <= 1e100 and -1e100 <= at.y <= 1e100 and -1e100 <= at.z <= 1e100
}

// One step of a path, which starts where the step before it ended. Its last point is where it ends,
// and any others are its control points.
pub type Segment<Point: Owned> =
  | line_to(Point)
  | quadratic_to(Point, Point)
  | cubic_to(Point, Point, Point)

// One unbroken line of segments. It keeps its coordinates as F64s, so a coarser point type only
// rounds the points that are handed back.
pub type Path<Point: Owned> { space: Space<Point>, chain: Chain }

// Makes an open path. If there are no segments it's a dot: one line from the start to itself.
pub fn Space.path(self, start: Point, segments: [Segment<Point>]) -> Path<Point>
    fails BadCoordinate {
  claim succeeds == @accepts_all(start, segments)
  claim if succeeds {
    identical(result.space, self)
      and not result.is_closed()
      and @draws(start, segments, result.chain.curves)
  }

  Path { space: self, chain: chain.open(@curves(start, segments)) }
}

// Makes a closed path. If the segments don't end at the start, a line back to it is added.
//
// But if they only miss it by rounding, which is up to 1e-14 of the largest coordinate on every
// axis, the last point is moved onto the start. So are any just before it that are at the same
// place.
pub fn Space.closed_path(self, start: Point, segments: [Segment<Point>]) -> Path<Point>
    fails BadCoordinate {
  claim succeeds == @accepts_all(start, segments)
  claim if succeeds {
    drawn = @curves(start, segments)
    identical(result.space, self)
      and result.is_closed()
      and @draws(start, segments, drawn)
      and closing.closes(result.chain.curves, drawn, bounds.largest_coordinate(drawn))
  }

  Path { space: self, chain: chain.closed(closing.close(@curves(start, segments))) }
}

fn Space.curves(self, start: Point, segments: [Segment<Point>]) -> List<Curve> fails BadCoordinate {
  claim succeeds == @accepts_all(start, segments)
  claim if succeeds { result.size > 0 and chain.is_unbroken(result) }
  claim if succeeds { @draws(start, segments, result) }

  var curves = List<Curve>(), pen = @locate(start)
  for done, segment in segments {
    invariant if curves.size > 0 { identical(pen, curves[curves.size - 1].end()) }
    invariant curves.size == done
      and identical(if done == 0 { pen } else { curves[0].start() }, @read(start))
    invariant every i in 0..done {
      @accepts_segment(segments[i]) and @is_drawn_as(segments[i], curves[i])
    }

    next: Curve = match segment {
      :line_to(end) => :line(pen, @locate(end))
      :quadratic_to(control, end) => :quadratic(pen, @locate(control), @locate(end))
      :cubic_to(first, second, end) => :cubic(pen, @locate(first), @locate(second), @locate(end))
    }

    curves.push(next)
    pen = next.end()
  }

  if curves.is_empty() { curves.push(:line(pen, pen)) }
  curves
}

spec fn Space.accepts_all(self, start: Point, segments: [Segment<Point>]) -> Bool {
  @accepts(start) and every segment in segments { @accepts_segment(segment) }
}

spec fn Space.accepts_segment(self, segment: Segment<Point>) -> Bool {
  match segment {
    :line_to(a) => @accepts(a)
    :quadratic_to(a, b) => @accepts(a) and @accepts(b)
    :cubic_to(a, b, c) => @accepts(a) and @accepts(b) and @accepts(c)
  }
}

// The curves have the coordinates of the user's points, in order.
spec fn Space.draws(self, start: Point, segments: [Segment<Point>], curves: [Curve]) -> Bool {
  if segments.size == 0 {
    return identical(curves, [Curve.line(@read(start), @read(start))])
  }

  curves.size == segments.size
    and identical(curves[0].start(), @read(start))
    and every i, segment in segments { @is_drawn_as(segment, curves[i]) }
}

spec fn Space.is_drawn_as(self, segment: Segment<Point>, drawn: Curve) -> Bool {
  match segment {
    :line_to(a) => identical(drawn, :line(drawn.start(), @read(a)))
    :quadratic_to(a, b) => identical(drawn, :quadratic(drawn.start(), @read(a), @read(b)))
    :cubic_to(a, b, c) => identical(drawn, :cubic(drawn.start(), @read(a), @read(b), @read(c)))
  }
}

pub fn Path.start(self) -> Point { @space.build(@chain.start()) }
pub fn Path.end(self) -> Point { @space.build(@chain.end()) }
pub fn Path.is_closed(self) -> Bool { @chain.is_closed }

// This is at least 1, and counts the line that closes a path, if one was added.
pub fn Path.segment_count(self) -> Int { @chain.curves.size }

// With start(), this is all that's needed to draw the path.
pub fn Path.segments(self) -> List<Segment<Point>> {
  @chain.curves.map(each => @space.segment(each))
}

fn Space.segment(self, of: Curve) -> Segment<Point> {
  match of {
    :line(_, end) => :line_to(@build(end))
    :quadratic(_, control, end) => :quadratic_to(@build(control), @build(end))
    :cubic(_, first, second, end) => :cubic_to(@build(first), @build(second), @build(end))
  }
}

spec fn Path.has(self, position: Position) -> Bool {
  0 <= position.segment < @segment_count() and 0.0 <= position.t <= 1.0
}

pub fn Path.point_at(self, position: Position) -> Point fails BadPosition {
  claim succeeds == @has(position)
  claim if succeeds {
    point = @chain.point_at(position)
    identical(result, @space.build(point))
      and textbook.is_point_of(point, @chain.curves[position.segment], position.t)
  } by {
    points.computed_point_is_true(@chain.curves[position.segment], position.t)
  }

  @chain.check(position)
  @space.build(@chain.point_at(position))
}

// A vector of length 1, whose z is 0 in 2D. It isn't one of your points, which might round it away.
pub data Direction { x: F64, y: F64, z: F64 }

fn Direction.of(tangent: Vector) -> Direction {
  Direction { x: tangent.x, y: tangent.y, z: tangent.z }
}

// Returns the direction of travel, or none if the whole path is a single point. At a cusp, it's the
// direction in which the curve leaves, and at a segment's end, the one in which it arrives.
pub fn Path.direction_at(self, position: Position) -> Direction? fails BadPosition {
  @chain.check(position)
  velocity.direction_at(@chain, position).map(Direction.of)
}

// Cuts the path into the open paths before and after a position. They meet exactly at its point.
pub fn Path.split(self, position: Position) -> (Path<Point>, Path<Point>) fails BadPosition {
  claim succeeds == @has(position)
  claim if succeeds {
    @chain.splits_into(position, result.0.chain, result.1.chain)
      and @chain.meets_at(position, result.0.chain, result.1.chain)
      and identical(result.0.space, @space)
      and identical(result.1.space, @space)
  }

  claim if succeeds and 0.0 < position.t < 1.0 {
    whole = @chain.curves[position.segment]
    textbook.traces(result.0.chain.curves[position.segment], whole, 0.0, position.t, 1e-13)
      and textbook.traces(result.1.chain.curves[0], whole, position.t, 1.0, 1e-13)
  } by {
    tracing.halves_trace_the_curve(@chain.curves[position.segment], position.t)
  }

  @chain.check(position)
  (before, after) = @chain.split(position)
  (Path { space: @space, chain: before }, Path { space: @space, chain: after })
}

// A section of an open path was asked to end before it starts.
pub data BackwardSection {}

BackwardSection is Shown {
  fn text(self) -> Text { "a section of an open path can't end before it starts" }
}

// Returns the open path from one position forward to another. On a closed path, the end may come
// before the start, and then the section passes through the path's own start.
pub fn Path.section(self, start: Position, end: Position) -> Path<Point>
    fails BadPosition | BackwardSection {
  spec is_backward = end.is_before(start)

  claim succeeds == (@has(start) and @has(end) and (@is_closed() or not is_backward))
  claim if succeeds {
    @chain.is_section(result.chain, start, end, is_backward) and identical(result.space, @space)
  }

  @chain.check(start)
  @chain.check(end)
  passes_start = end.is_before(start)
  if passes_start and not @chain.is_closed { fail BackwardSection {} }
  Path { space: @space, chain: @chain.section(start, end, passes_start) }
}

// Returns a copy in which each point, control points included, is the old one times the scale, plus
// the offset. It has the same segments, so a position names the same place on both.
//
// The scale has to be finite and above 0, which is checked first. The offset and the placed points
// are refused if a new path would refuse them, as your point type holds them.
pub fn Path.placed(self, scale: F64, offset: Point) -> Path<Point> fails BadScale | BadCoordinate {
  claim (fails BadScale) != (0.0 < scale < F64.infinity())
  claim if 0.0 < scale < F64.infinity() { succeeds == @space.can_place(@chain, scale, offset) }
  claim if succeeds {
    placing.is_placed(result.chain, @chain, scale, @space.read(offset))
      and identical(result.space, @space)
  }

  Path { space: @space, chain: @space.place(@chain, scale, offset) }
}

fn Space.place(self, original: Chain, scale: F64, offset: Point) -> Chain
    fails BadScale | BadCoordinate {
  claim (fails BadScale) != (0.0 < scale < F64.infinity())
  claim if 0.0 < scale < F64.infinity() { succeeds == @can_place(original, scale, offset) }
  claim if succeeds { placing.is_placed(result, original, scale, @read(offset)) }

  placing.check_scale(scale)
  shift = @locate(offset)
  curves = original.curves.map(each => @hold(placing.place_curve(each, scale, shift)))
  proof placements.joints_stay_closed(original, curves, scale, shift)
  original.with_curves(curves)
}

// Returns a curve as it is, unless one of its points is out of range. The user's point is only
// built to be checked, so a coarse type doesn't round the curve.
fn Space.hold(self, placed: Curve) -> Curve fails BadCoordinate {
  claim succeeds == @can_hold(placed)
  claim if succeeds { identical(result, placed) }

  placed.map(at => {
    precision.check_point(at)
    _ = @locate(@build(at))
    at
  })
}

spec fn Space.can_place(self, original: Chain, scale: F64, offset: Point) -> Bool {
  @accepts(offset)
    and every each in original.curves { @can_hold(textbook.placed(each, scale, @read(offset))) }
}

// Every control point is in range, both as it is and as the user's point type holds it.
spec fn Space.can_hold(self, placed: Curve) -> Bool {
  held: Curve = match placed {
    :line(a, b) => :line(@read(@build(a)), @read(@build(b)))
    :quadratic(a, b, c) => :quadratic(@read(@build(a)), @read(@build(b)), @read(@build(c)))
    :cubic(a, b, c, d) =>
      :cubic(@read(@build(a)), @read(@build(b)), @read(@build(c)), @read(@build(d)))
  }

  textbook.fits_all_axes(placed, 1e100) and textbook.fits_all_axes(held, 1e100)
}

// The lowest and the highest corner of a box whose sides run along the axes.
pub data Bounds<Point: Owned> { min: Point, max: Point }

// Returns the smallest box that holds the path. A side that a curve bulges out to is rounded
// outward, by about 1e-14 of that curve's coordinates, so that no computed point falls outside.
pub fn Path.bounds(self) -> Bounds<Point> {
  spec box = bounds.of_chain(@chain)

  claim identical(result.min, @space.build(box.min))
    and identical(result.max, @space.build(box.max))
    and textbook.contains(box.min, box.max, @chain.curves)
    and textbook.touches(box.min, box.max, @chain.curves)

  extent = bounds.of_chain(@chain)
  Bounds { min: @space.build(extent.min), max: @space.build(extent.max) }
}

// A fine tolerance or a pattern from a file can ask for billions of points.
const default_point_limit = 10_000_000

// Returns the corners of a polyline that's within the tolerance of the path. It has every joint,
// and runs from the start to the end, so a closed path's first point is repeated as its last.
//
// A tolerance is refused if it's less than 1e-12 of the path's largest coordinate, or than 1e-100.
// If it isn't, more points than the limit fail with TooManyPoints. Finding that out costs no more
// than the limit's worth of points would.
pub fn Path.flatten(self, tolerance: F64, point_limit: Size = default_point_limit) -> List<Point>
    fails TooFine | TooManyPoints {
  spec size = bounds.largest_coordinate(@chain.curves)
  spec count = flattening.point_count(@chain.curves, tolerance)

  claim (fails TooFine) != (tolerance >= size * 1e-12 and tolerance >= 1e-100)
  claim if not (fails TooFine) { succeeds == (count <= point_limit) }
  claim if succeeds { result.size == count and result.size <= point_limit }
  claim if succeeds {
    corners = flattening.flatten(@chain, tolerance, point_limit)
    textbook.keeps_tolerance(corners, @chain.curves, tolerance)
      and result.size == corners.size
      and every i, corner in corners { identical(result[i], @space.build(corner)) }
  }

  flattening.flatten(@chain, tolerance, point_limit).map(corner => @space.build(corner))
}

// Returns polygons that fill the path's stroke, to within the tolerance. Each ends with its first
// point. Fill them together, wherever their winding number isn't zero. It's never negative, taking
// counterclockwise with y up as positive, so several strokes can be filled together too.
//
// The stroke is all that a straight pen sweeps, as long as the width, centered on the path and
// square to it, with a disc at each cusp. The cap is :butt, :round or :square, and the join is
// :miter, :round or :bevel, as in SVG. A miter limit over 1,000 counts as 1,000. A path of no
// length gives just its caps, and a width of 0 gives nothing.
//
// A width has to be from 0 to 1e100, a miter limit at least 1, and the path's z the same
// throughout. A tolerance is refused if it's too fine for `flatten`, or if it's less than 1e-9 of
// the width. If there's no other fault, more points in all than the limit fail with TooManyPoints.
pub fn Path.stroke(
  self,
  width: F64,
  tolerance: F64,
  cap: Cap = :butt,
  join: Join = :miter,
  miter_limit: F64 = 4.0,
  point_limit: Size = default_point_limit,
) -> List<List<Point>> fails BadStroke | TooFine | TooManyPoints {
  claim (succeeds or fails TooManyPoints) == pen.can_stroke(@chain, width, tolerance, miter_limit)
  claim if succeeds { are_polygons(result, point_limit) }

  nib = Pen.for_chain(@chain, width, tolerance, cap, join, miter_limit)
  var filled = Fill.new(point_limit)
  stroking.add_chain(edit filled, @chain, nib)
  @space.polygons(filled, @chain.start().z)
}

// Each ends with its first point, and together they have no more points than the limit.
spec fn are_polygons<Point: Owned>(polygons: [List<Point>], limit: Size) -> Bool {
  polygons.sum(polygon => polygon.size) <= limit and every polygon in polygons {
    polygon.size > 1 and identical(polygon[0], polygon[polygon.size - 1])
  }
}

fn Space.polygons(self, filled: Fill, z: F64) -> List<List<Point>> {
  claim are_polygons(result, filled.limit)

  filled.polygons.map(polygon => polygon.map(corner => @build(vec3(corner.x, corner.y, z))))
}

// A point on a path, where on the path it is, and how far it is from the target.
pub data Nearest<Point: Owned> { position: Position, point: Point, distance: F64 }

// Returns a point that's as near to the target as any on the path, to within the accuracy. If
// several places are that near, it may be any of them.
//
// An accuracy is refused if it's less than 1e-12 of the largest coordinate of the path or the
// target, or less than 1e-100.
pub fn Path.nearest(self, target: Point, accuracy: F64) -> Nearest<Point>
    fails BadCoordinate | TooFine {
  claim if succeeds {
    @has(result.position)
      and identical(result.point, @space.build(@chain.point_at(result.position)))
      and identical(
        result.distance,
        (@chain.point_at(result.position) - @space.read(target)).length(),
      )
  }

  found = nearest.find(@chain, @space.locate(target), accuracy)
  Nearest { position: found.position, point: @space.build(found.point), distance: found.distance }
}

// Returns the path's length, to within the accuracy.
//
// An accuracy is refused if it's less than 1e-12 of the path's largest coordinate or of the length
// of the polyline through its control points, or less than 1e-100.
pub fn Path.length(self, accuracy: F64) -> F64 fails TooFine {
  arc_length.measure(@chain, accuracy).length
}

// A path that has been measured, so that places on it can be found by their distance along it. Make
// one once and keep it, since each lookup is then only a binary search and a few steps of solving.
pub type Ruler<Point: Owned> { space: Space<Point>, measured: Measured }

// Every distance that the ruler takes or gives is right to within the accuracy, which is refused
// when it would be for `length`. On a closed path, an accuracy that's at least 1,000 times the
// finest holds for 1,000 laps in either direction.
pub fn Path.ruler(self, accuracy: F64) -> Ruler<Point> fails TooFine {
  claim if succeeds {
    identical(result.measured.chain, @chain)
      and identical(result.space, @space)
      and result.measured.accuracy == accuracy
  }

  Ruler { space: @space, measured: arc_length.measure(@chain, accuracy) }
}

pub fn Ruler.length(self) -> F64 { @measured.length }

// Returns a ruler for the path that `Path.placed` gives. It has the accuracy that this one was
// asked for, now in the new units, which is refused if `ruler` would refuse it for that path.
//
// Its length and its distances are the old ones times the scale. But if those might miss the
// accuracy, as after a large enlargement, the placed path is measured again.
pub fn Ruler.placed(self, scale: F64, offset: Point) -> Ruler<Point>
    fails BadScale | BadCoordinate | TooFine {
  claim (fails BadScale) != (0.0 < scale < F64.infinity())
  claim if 0.0 < scale < F64.infinity() {
    (fails BadCoordinate) != @space.can_place(@measured.chain, scale, offset)
  }

  claim if succeeds {
    placing.is_placed(result.measured.chain, @measured.chain, scale, @space.read(offset))
      and identical(result.space, @space)
  }

  // Placing is no way to get a ruler whose accuracy the arithmetic can't honor.
  claim if succeeds {
    result.measured.accuracy == @measured.accuracy
      and arc_length.can_measure(result.measured.chain, @measured.accuracy)
  }

  placed = @space.place(@measured.chain, scale, offset)
  Ruler { space: @space, measured: @measured.for_placed(placed, scale) }
}

// A distance is NaN or infinite.
pub data BadDistance { value: F64 }

BadDistance is Shown {
  fn text(self) -> Text {
    "a distance along a path has to be finite, and {@value} isn't"
  }
}

// Returns the place that's this far from the start. A distance that's negative or more than the
// length goes on round a closed path, and stops at the end of an open one. A longer distance never
// gives an earlier position, except in passing a closed path's start.
//
// A distance that only misses a joint or an end by rounding counts as the nearest one's exactly.
// That's up to 1e-14 of the path's length, or of its largest coordinate if that's more.
pub fn Ruler.position_at(self, distance: F64) -> Position fails BadDistance {
  if not distance.is_finite() { fail BadDistance { value: distance } }
  travel.position_after(@measured, distance)
}

// Returns the point at position_at(distance).
pub fn Ruler.point_at(self, distance: F64) -> Point fails BadDistance {
  @space.build(@measured.chain.point_at(@position_at(distance)))
}

// Returns the direction at position_at(distance), or none if the whole path is a single point.
pub fn Ruler.direction_at(self, distance: F64) -> Direction? fails BadDistance {
  velocity.direction_at(@measured.chain, @position_at(distance)).map(Direction.of)
}

// Returns how far a position is from the start, along the path.
pub fn Ruler.distance_at(self, position: Position) -> F64 fails BadPosition {
  @measured.chain.check(position)
  @measured.distance_at(position)
}

// Returns points that are evenly spaced along the path, beginning with its start. On an open path,
// the last of two or more is its end. On a closed one, the last is one step short of the start.
pub fn Ruler.sample(self, count: Size) -> List<Point> {
  steps = if @measured.chain.is_closed { count } else { count - 1 }
  List.filled_by(count, i => {
    distance = if i == 0 { 0.0 } else { @measured.length * (F64(i) / F64(steps)) }
    @space.build(@measured.chain.point_at(@measured.position_at(distance)))
  })
}

// A dash takes about 400 bytes, and a pattern from a file can ask for a billion.
const default_dash_limit = 1_000_000

// Cuts the path into dashes, in order. As in SVG, the pattern has the lengths of dashes and gaps in
// turn, and the offset is how far into it the path starts. A dash of length 0 is a dot, and a gap
// of length 0 joins the dashes beside it.
//
// On a closed path, a dash that runs through the start is one piece, which comes last. If there's
// no gap at all, the one dash is closed too.
//
// A pattern that would give more dashes than the limit fails with :too_many_dashes, unless it has
// some other fault. Finding that out costs no more than the limit's worth of dashes would.
pub fn Ruler.dash(
  self,
  pattern: [F64],
  offset: F64 = 0.0,
  limit: Size = default_dash_limit,
) -> List<Path<Point>> fails BadPattern {
  claim if succeeds { result.size <= limit }
  claim if succeeds {
    every dash in result {
      @measured.chain.has_part(dash.chain) and identical(dash.space, @space)
    }
  }

  dashes.cut(@measured, pattern, offset, limit).map(each => Path { space: @space, chain: each })
}

// Strokes the dashes that `dash` gives for this pattern, offset and dash limit, and returns all of
// their polygons, in order. It's refused whenever that or the whole path's `stroke` would be,
// except that the point limit is on the dashes' polygons, and comes last.
//
// A dot's square faces the way that the path is going there.
pub fn Ruler.stroke_dashes(
  self,
  pattern: [F64],
  width: F64,
  tolerance: F64,
  cap: Cap = :butt,
  join: Join = :miter,
  miter_limit: F64 = 4.0,
  offset: F64 = 0.0,
  dash_limit: Size = default_dash_limit,
  point_limit: Size = default_point_limit,
) -> List<List<Point>> fails BadStroke | TooFine | BadPattern | TooManyPoints {
  claim (fails BadStroke or fails TooFine)
    != pen.can_stroke(@measured.chain, width, tolerance, miter_limit)
  claim if succeeds { are_polygons(result, point_limit) }

  nib = Pen.for_chain(@measured.chain, width, tolerance, cap, join, miter_limit)
  var filled = Fill.new(point_limit)
  for location in dashes.locate_all(@measured, pattern, offset, dash_limit) {
    stroking.add_dash(edit filled, @measured, location, nib)
  }

  @space.polygons(filled, @measured.chain.start().z)
}
