// Why an outline whose pieces hug their chords is within the tolerance of the true curves.
//
// The proofs follow the halving down from a whole curve to one flat piece, and keep count of how
// far rounding can have moved the piece from the curve.
import vectors { Axis }
import ../chain { is_unbroken, meet }
import ../curve { Curve, Fraction, Vector }
import ../flattening { max_halvings, outlines, outlines_all }
import ../textbook {
  are_within, coordinate, fits, fits_all_axes, is_near_curve, is_near_outline, keeps_tolerance,
  leeway,
}
import ./chords { has_feet, stands_for }
import ./feet { progress }
import ./halving
import ./weights

// What stays the same all the way down. The prover can follow rounding within these ranges.
spec data Job { corners: List<Vector>, tolerance: F64, size: F64 }

spec fn Job.is_in_range(self) -> Bool { 1e-20 <= @size <= 1e20 and 1e-20 <= @tolerance <= 1e20 }
spec fn Job.distance(self) -> F64 { leeway(@tolerance, @size) }

spec fn Job.edge(self, i: Int) -> Curve {
  require 0 < i < @corners.size

  :line(@corners[i - 1], @corners[i])
}

// With this many halvings left, how large a piece can be, and how far from the whole curve.
spec fn extent(size: F64, left: Int) -> F64 {
  require 0 <= left <= max_halvings

  size * (1.005 - F64(left) * 1e-4)
}

spec fn drift(size: F64, left: Int) -> F64 {
  require 0 <= left <= max_halvings

  (7.1e-13 - F64(left) * 1.09e-14) * (1.01 * size)
}

// A piece of the whole curve, and the corners that outline it.
spec data Part { piece: Curve, from: Int, to: Int, left: Int }

spec fn Job.has(self, part: Part) -> Bool {
  0 <= part.from < part.to < @corners.size
    and 0 <= part.left <= max_halvings
    and meet(@corners[part.from], part.piece.start())
    and outlines(@corners[part.from + 1..part.to + 1], part.piece, @tolerance, part.left)
    and fits_all_axes(part.piece, extent(@size, part.left))
}

spec fn Part.first_half(self, middle: Int) -> Part {
  Part { piece: @piece.split(0.5).0, from: @from, to: middle, left: @left - 1 }
}

spec fn Part.second_half(self, middle: Int) -> Part {
  Part { piece: @piece.split(0.5).1, from: middle, to: @to, left: @left - 1 }
}

spec fn Job.halves_at(self, part: Part, middle: Int) -> Bool {
  @has(part.first_half(middle)) and @has(part.second_half(middle))
}

pub proof fn outline_keeps_tolerance(corners: [Vector], curves: [Curve], tolerance: F64) {
  require corners.size > 0, curves.size > 0, is_unbroken(curves)
  require identical(corners[0], curves[0].start()), outlines_all(corners[1..], curves, tolerance)

  claim keeps_tolerance(corners, curves, tolerance)

  prove every size: F64 {
    job = Job { corners, tolerance, size }
    if job.is_in_range() and every curve in curves { fits_all_axes(curve, size) } {
      job.is_kept(curves, corners.size - 1)
    }
  } by {
    curves_are_outlined(Job { corners, tolerance, size }, curves, corners.size - 1)
  }
}

spec fn Job.is_kept(self, curves: [Curve], to: Int) -> Bool {
  to < @corners.size and (every curve in curves { @covers(curve) }) and every i in 1..to + 1 {
    any curve in curves { is_near_curve(@edge(i), curve, @distance()) }
  }
}

spec fn Job.covers(self, curve: Curve) -> Bool {
  every t: Fraction { is_near_outline(curve, t, @corners, @distance()) }
}

spec fn Job.follows(self, curve: Curve, from: Int, to: Int) -> Bool {
  0 <= from
    and to < @corners.size
    and every i in from + 1..to + 1 { is_near_curve(@edge(i), curve, @distance()) }
}

proof fn curves_are_outlined(job: Job, curves: [Curve], to: Int) {
  require job.is_in_range(), 0 <= to < job.corners.size, is_unbroken(curves)
  require every curve in curves { fits_all_axes(curve, job.size) }
  require if curves.size > 0 { identical(job.corners[0], curves[0].start()) }
  require outlines_all(job.corners[1..to + 1], curves, job.tolerance)
  decreases curves.size

  claim job.is_kept(curves, to)
  claim if curves.size > 0 {
    identical(job.corners[to], curves[curves.size - 1].end())
  } else {
    to == 0
  }

  if curves.size == 0 { return }

  (rest, last) = (curves[..curves.size - 1], curves[curves.size - 1])
  run = job.corners[1..to + 1]
  prove every count in 0..to {
    if outlines_all(run[..count], rest, job.tolerance)
        and outlines(run[count..], last, job.tolerance, max_halvings) {
      job.is_kept(curves, to) and identical(job.corners[to], last.end())
    }
  } by {
    curves_are_outlined(job, rest, count)
    limits_hold(job.size, max_halvings)
    curve_is_outlined(job, Part { piece: last, from: count, to, left: max_halvings })
  }
}

proof fn curve_is_outlined(job: Job, whole: Part) {
  require job.is_in_range(), job.has(whole), whole.left == max_halvings

  spec curve = whole.piece
  claim job.covers(curve) and job.follows(curve, whole.from, whole.to)

  limits_hold(job.size, max_halvings)
  prove every t: Fraction { is_near_outline(curve, t, job.corners, job.distance()) } by {
    curve_tracks_itself(curve, t, job.size)
    point_is_covered(job, curve, t, whole, t)
  }

  prove every t: Fraction {
    any u: Fraction {
      stands_for(curve, t, curve, u, drift(job.size, max_halvings))
    }
  }

  edges_follow(job, curve, whole)
}

// The piece stands for the whole's point at t, at u and at anything that u could be rounded to.
spec fn tracks(piece: Curve, u: F64, whole: Curve, t: F64, drift: F64) -> Bool {
  every v: Fraction {
    if v.is_near(u, 1e-15) { stands_for(piece, v, whole, t, drift) }
  }
}

proof fn curve_tracks_itself(curve: Curve, t: Fraction, size: F64) {
  require 1e-20 <= size <= 1e20, fits_all_axes(curve, 1.01 * size)

  claim tracks(curve, t, curve, t, drift(size, max_halvings))

  limits_hold(size, max_halvings)
  prove every v: Fraction {
    every axis: Axis {
      if v.is_near(t, 1e-15) {
        coordinate(curve, axis, v).is_near(coordinate(curve, axis, t), drift(size, max_halvings))
      }
    }
  } by {
    weights.coordinate_changes_slowly(curve, axis, v, t, 1.01 * size)
  }
}

proof fn point_is_covered(job: Job, whole: Curve, t: Fraction, part: Part, u: Fraction) {
  require job.is_in_range(), job.has(part), fits_all_axes(whole, 1.01 * job.size)
  require tracks(part.piece, u, whole, t, drift(job.size, part.left))
  decreases part.left

  claim is_near_outline(whole, t, job.corners, job.distance())

  limits_hold(job.size, part.left)
  if part.to == part.from + 1 {
    chords.feet_exist(part.piece, job.tolerance, 1.01 * job.size)
    prove u.is_near(u, 1e-15)
    prove every p: Fraction {
      every q: Fraction {
        if has_feet(part.piece, p, q, job.tolerance) {
          is_near_outline(whole, t, job.corners, job.distance())
        }
      }
    } by {
      feet.progress_is_a_share(part.piece, p, q, u)
      share = min(progress(part.piece, p, q, u), 1.0)
      flat_part_is_near(job, whole, t, part, u, p, q, share)
      edge_will_do(job, whole, t, part.to, share)
    }

    return
  }

  halves_exist(job, part)
  prove every middle in part.from + 1..part.to {
    if job.halves_at(part, middle) { is_near_outline(whole, t, job.corners, job.distance()) }
  } by {
    a_half_tracks(part.piece, u, whole, t, job.size, part.left)
    if u <= 0.5 {
      point_is_covered(job, whole, t, part.first_half(middle), 2.0 * u)
    } else {
      point_is_covered(job, whole, t, part.second_half(middle), 2.0 * u - 1.0)
    }
  }
}

proof fn edge_will_do(job: Job, whole: Curve, t: Fraction, i: Int, share: Fraction) {
  require 0 < i < job.corners.size, are_within(whole, t, job.edge(i), share, job.distance())

  claim is_near_outline(whole, t, job.corners, job.distance())
}

// Each of the piece's points stands for one of the whole's.
spec fn shadows(piece: Curve, whole: Curve, drift: F64) -> Bool {
  every u: Fraction {
    any t: Fraction { stands_for(piece, u, whole, t, drift) }
  }
}

proof fn edges_follow(job: Job, whole: Curve, part: Part) {
  require job.is_in_range(), job.has(part), fits_all_axes(whole, 1.01 * job.size)
  require shadows(part.piece, whole, drift(job.size, part.left))
  decreases part.left

  claim job.follows(whole, part.from, part.to)

  limits_hold(job.size, part.left)
  if part.to == part.from + 1 {
    chords.feet_exist(part.piece, job.tolerance, 1.01 * job.size)
    prove every p: Fraction {
      every q: Fraction {
        every share: Fraction {
          if has_feet(part.piece, p, q, job.tolerance) { job.reaches(whole, part.to, share) }
        }
      }
    } by {
      edge_point_is_near(job, whole, part, p, q, share)
    }

    return
  }

  halves_exist(job, part)
  halves_shadow(part.piece, whole, job.size, part.left)
  prove every middle in part.from + 1..part.to {
    if job.halves_at(part, middle) { job.follows(whole, part.from, part.to) }
  } by {
    edges_follow(job, whole, part.first_half(middle))
    edges_follow(job, whole, part.second_half(middle))
  }
}

spec fn Job.reaches(self, whole: Curve, i: Int, share: F64) -> Bool {
  0 < i < @corners.size and any t: Fraction { are_within(whole, t, @edge(i), share, @distance()) }
}

proof fn edge_point_is_near(
  job: Job,
  whole: Curve,
  part: Part,
  p: Fraction,
  q: Fraction,
  share: Fraction,
) {
  require job.is_in_range(), job.has(part), fits_all_axes(whole, 1.01 * job.size)
  require part.to == part.from + 1, has_feet(part.piece, p, q, job.tolerance)
  require shadows(part.piece, whole, drift(job.size, part.left))

  claim job.reaches(whole, part.to, share)

  feet.every_share_is_reached(part.piece, p, q, share)
  prove every u: Fraction {
    if share.is_near(progress(part.piece, p, q, u), 1e-13) { job.reaches(whole, part.to, share) }
  } by {
    prove every t: Fraction {
      if stands_for(part.piece, u, whole, t, drift(job.size, part.left)) {
        job.reaches(whole, part.to, share)
      }
    } by {
      flat_part_is_near(job, whole, t, part, u, p, q, share)
    }
  }
}

proof fn flat_part_is_near(
  job: Job,
  whole: Curve,
  t: Fraction,
  part: Part,
  u: Fraction,
  p: Fraction,
  q: Fraction,
  share: Fraction,
) {
  require job.is_in_range(), job.has(part), fits_all_axes(whole, 1.01 * job.size)
  require part.to == part.from + 1, has_feet(part.piece, p, q, job.tolerance)
  require share.is_near(progress(part.piece, p, q, u), 1e-13)
  require stands_for(part.piece, u, whole, t, drift(job.size, part.left))

  claim are_within(whole, t, job.edge(part.to), share, job.distance())

  limits_hold(job.size, part.left)
  chords.point_is_near_chord(
    whole,
    t,
    part.piece,
    u,
    p,
    q,
    job.corners[part.from],
    share,
    job.tolerance,
    job.size,
  )
}

proof fn halves_exist(job: Job, part: Part) {
  require job.is_in_range(), job.has(part), part.to > part.from + 1

  claim part.left > 0 and any middle in part.from + 1..part.to { job.halves_at(part, middle) }

  (first, second) = part.piece.split(0.5)
  (size, larger) = (extent(job.size, part.left), extent(job.size, part.left - 1))

  // The halves are hardly any larger, on each axis.
  halving.halves_fit(part.piece, 0, size, larger)
  halving.halves_fit(part.piece, 1, size, larger)
  halving.halves_fit(part.piece, 2, size, larger)  // The same holds in depth.
  run = job.corners[part.from + 1..part.to + 1]
  prove every count in 1..run.size {
    if outlines(run[..count], first, job.tolerance, part.left - 1)
        and outlines(run[count..], second, job.tolerance, part.left - 1) {
      job.halves_at(part, part.from + count)
    }
  }
}

proof fn a_half_tracks(piece: Curve, u: Fraction, whole: Curve, t: Fraction, size: F64, left: Int) {
  require 1e-20 <= size <= 1e20, 0 < left <= max_halvings
  require fits_all_axes(piece, 1.01 * size), fits_all_axes(whole, 1.01 * size)
  require tracks(piece, u, whole, t, drift(size, left))

  spec (first, second, further) = (piece.split(0.5).0, piece.split(0.5).1, drift(size, left - 1))
  claim if u <= 0.5 {
    0.0 <= 2.0 * u <= 1.0 and tracks(first, 2.0 * u, whole, t, further)
  }

  claim if not (u <= 0.5) {
    0.0 <= 2.0 * u - 1.0 <= 1.0 and tracks(second, 2.0 * u - 1.0, whole, t, further)
  }

  prove every v: Fraction {
    if v.is_near(2.0 * u, 1e-15) { stands_for(first, v, whole, t, further) }
  } by {
    parameters_match(u, v)
    halves_stand_for(piece, v, whole, t, size, left)
  }

  // The second half goes the same way.
  prove every v: Fraction {
    if v.is_near(2.0 * u - 1.0, 1e-15) { stands_for(second, v, whole, t, further) }
  } by {
    parameters_match(u, v)                            // v on the second half is u on the piece.
    halves_stand_for(piece, v, whole, t, size, left)  // So it stands for the same point.
  }
}

proof fn halves_shadow(piece: Curve, whole: Curve, size: F64, left: Int) {
  require 1e-20 <= size <= 1e20, 0 < left <= max_halvings
  require fits_all_axes(piece, 1.01 * size), fits_all_axes(whole, 1.01 * size)
  require shadows(piece, whole, drift(size, left))

  spec (first, second, further) = (piece.split(0.5).0, piece.split(0.5).1, drift(size, left - 1))
  claim shadows(first, whole, further) and shadows(second, whole, further)

  prove every u: Fraction {
    (any t: Fraction { stands_for(first, u, whole, t, further) })
      and any t: Fraction { stands_for(second, u, whole, t, further) }
  } by {
    parameters_match(u, u)

    prove every t: Fraction {
      (if stands_for(piece, 0.5 * u, whole, t, drift(size, left)) {
        stands_for(first, u, whole, t, further)
      })
        and (if stands_for(piece, 0.5 + 0.5 * u, whole, t, drift(size, left)) {
          stands_for(second, u, whole, t, further)
        })
    } by {
      halves_stand_for(piece, u, whole, t, size, left)
    }
  }
}

proof fn halves_stand_for(
  piece: Curve,
  u: Fraction,
  whole: Curve,
  t: Fraction,
  size: F64,
  left: Int,
) {
  require 1e-20 <= size <= 1e20, 0 < left <= max_halvings
  require fits_all_axes(piece, 1.01 * size), fits_all_axes(whole, 1.01 * size)

  spec (first, second) = (piece.split(0.5).0, piece.split(0.5).1)
  claim if stands_for(piece, 0.5 * u, whole, t, drift(size, left)) {
    stands_for(first, u, whole, t, drift(size, left - 1))
  }

  claim if stands_for(piece, 0.5 + 0.5 * u, whole, t, drift(size, left)) {
    stands_for(second, u, whole, t, drift(size, left - 1))
  }

  prove every axis: Axis {
    point = coordinate(whole, axis, t)
    drifts(coordinate(first, axis, u), coordinate(piece, axis, 0.5 * u), point, size, left)
      and drifts(
        coordinate(second, axis, u),
        coordinate(piece, axis, 0.5 + 0.5 * u),
        point,
        size,
        left,
      )
  } by {
    limits_hold(size, left)
    parameters_match(u, u)
    halving.halves_agree(piece, axis, u, 1.01 * size)
    weights.coordinate_is_weighted(whole, axis, t, 1.01 * size)
    weights.coordinate_is_weighted(piece, axis, 0.5 * u, 1.01 * size)
    weights.coordinate_is_weighted(piece, axis, 0.5 + 0.5 * u, 1.01 * size)
    drift_adds_up(
      coordinate(first, axis, u),
      coordinate(piece, axis, 0.5 * u),
      coordinate(whole, axis, t),
      size,
      left,
    )

    // The second half drifts as the first does.
    drift_adds_up(
      coordinate(second, axis, u),
      coordinate(piece, axis, 0.5 + 0.5 * u),
      coordinate(whole, axis, t),
      size,
      left,
    )
  }
}

spec fn drifts(half: F64, piece: F64, whole: F64, size: F64, left: Int) -> Bool {
  require 0 < left <= max_halvings

  not piece.is_near(whole, drift(size, left)) or half.is_near(whole, drift(size, left - 1))
}

proof fn drift_adds_up(half: F64, piece: F64, whole: F64, size: F64, left: Int) {
  require 1e-20 <= size <= 1e20,
    0 < left <= max_halvings,
    half.is_near(piece, 1e-14 * (1.01 * size))
  require piece.abs() <= 30.0 * (1.01 * size), whole.abs() <= 30.0 * (1.01 * size)

  claim drifts(half, piece, whole, size, left)
}

proof fn parameters_match(u: Fraction, v: Fraction) {
  claim 0.0 <= 0.5 * v <= 1.0 and 0.0 <= 0.5 + 0.5 * v <= 1.0
  claim if u <= 0.5 { 0.0 <= 2.0 * u <= 1.0 } else { 0.0 <= 2.0 * u - 1.0 <= 1.0 }
  claim if v.is_near(2.0 * u, 1e-15) { (0.5 * v).is_near(u, 1e-15) }
  claim if v.is_near(2.0 * u - 1.0, 1e-15) { (0.5 + 0.5 * v).is_near(u, 1e-15) }
}

proof fn limits_hold(size: F64, left: Int) {
  require 1e-20 <= size <= 1e20, 0 <= left <= max_halvings

  claim size <= extent(size, left) <= 1.01 * size <= 2e20
  claim 2.7e-13 * (1.01 * size) <= drift(size, left) <= 7.1e-13 * (1.01 * size)
}
