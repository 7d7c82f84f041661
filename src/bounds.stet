// Rough bounds, which rule out most pairs of a shadow and a tile before any wall is drawn.
//
// Each volume's count stands alone, so where a mesh can't shadow a tile, leaving out its walls and
// its count at the eye changes nothing. All lengths are in steps of the grid, from the eye.

import vectors { Vec3, vec3 }
import ./ball { Ball }
import ./footprint
import ./lanes { greater, half_tile, lane_number, lesser, row_by, tile_size }
import ./layers { Layer, Layers, Picks }
import ./rectangle { Rectangle }
import ./spine { Spine }
import ./exact { fused_dot }
import ./view { View }

// A box around a mesh, along three unit axes that are at right angles.
pub type Crate { axes: [Vec3<F64>; 3], middle: [F64; 3], half_size: [F64; 3] }

pub simd fn Crate.around(axes: [Vec3<F64>; 3], points: [Vec3<F64>]) -> Crate {
  require not points.is_empty()

  // No rounding leaves a point outside.
  claim if are_in_range(axes, points) {
    every i in 0..3 {
      every point in points {
        (fused_dot(axes[i], point) - result.middle[i]).abs() <= result.half_size[i]
      }
    }
  }

  (lows, highs) = extents(axes, points)
  var crate = Crate { axes, middle: [0.0; 3], half_size: [0.0; 3] }
  for i in 0..3 {
    var low = lows[i][0], high = highs[i][0]
    for k in 1..8 {
      (low, high) = (lesser(low, lows[i][k]), greater(high, highs[i][k]))
    }

    crate.middle[i] = (low + high) / 2.0
    crate.half_size[i] = (high - low) / 2.0 + 1.0  // A step is more than any rounding here.
    prove if are_in_range(axes, points) {
      every k in 0..8 { -1e14 <= low <= lows[i][k] and highs[i][k] <= high <= 1e14 }
    }

    prove if are_in_range(axes, points) {
      every point in points {
        (fused_dot(axes[i], point) - crate.middle[i]).abs() <= crate.half_size[i]
      }
    } by {
      prove every n, point in points {
        (fused_dot(axes[i], point) - crate.middle[i]).abs() <= crate.half_size[i]
      } by {
        prove low <= lows[i][n % 8] <= fused_dot(axes[i], point) <= highs[i][n % 8] <= high
        step_to_spare(low, fused_dot(axes[i], point), high)
      }
    }
  }

  crate
}

proof fn step_to_spare(low: F64, along: F64, high: F64) {
  require -1e14 <= low <= along <= high <= 1e14
  claim (along - (low + high) / 2.0).abs() <= (high - low) / 2.0 + 1.0
}

// This is so of unit axes, and of any offsets on the grid.
spec fn are_in_range(axes: [Vec3<F64>; 3], points: [Vec3<F64>]) -> Bool {
  every i in 0..3 {
    every point in points { -1e14 <= fused_dot(axes[i], point) <= 1e14 }
  }
}

// Returns how far the points go each way along each axis. Each of 8 lanes has every 8th point.
inline fn extents(axes: [Vec3<F64>; 3], points: [Vec3<F64>]) -> ([[F64; 8]; 3], [[F64; 8]; 3]) {
  require not points.is_empty()
  claim if are_in_range(axes, points) {
    every i in 0..3 { hold(result.0[i], result.1[i], axes[i], points, points.size) }
  }

  var lows = [[F64.infinity(); 8]; 3], highs = [[-F64.infinity(); 8]; 3], rest = [points[0]; 8]
  whole = points.size - points.size % 8
  for k, point in points[whole..] {
    invariant every j in 0..8 {
      identical(rest[j], points[if j < k { whole + j } else { 0 }])
    }

    rest[k] = point
  }

  prove every j in 0..8 {
    identical(rest[j], points[if whole + j < points.size { whole + j } else { 0 }])
  }

  for first in 0..points.size by 8 {
    prove first % 8 == 0 and (first + 8 <= whole or first == whole)
    group = if first < whole { points[first..][..8] } else { rest[..] }
    prove every k in 0..8 {
      identical(group[k], points[if first + k < points.size { first + k } else { 0 }])
    }

    spec next = min(first + 8, points.size)
    for i in 0..3 {
      invariant if are_in_range(axes, points) {
        every j in 0..3 {
          hold(lows[j], highs[j], axes[j], points, if j < i { next } else { first })
        }
      }

      spec before = (lows[i], highs[i])
      widen(edit lows[i], edit highs[i], axes[i], group)
      prove if are_in_range(axes, points) { hold(lows[i], highs[i], axes[i], points, next) } by {
        prove hold(before.0, before.1, axes[i], points, first)
        prove every k in 0..8 { -1e14 <= fused_dot(axes[i], group[k]) <= 1e14 }
        prove every k in 0..8 {
          -1e14 <= lows[i][k] <= before.0[k] and before.1[k] <= highs[i][k] <= 1e14
        }

        prove every k in 0..8 { lows[i][k] <= fused_dot(axes[i], group[k]) <= highs[i][k] }
      }
    }
  }

  (lows, highs)
}

inline fn widen(edit lows: [F64; 8], edit highs: [F64; 8], axis: Vec3<F64>, group: [Vec3<F64>]) {
  require group.size == 8
  claim every k in 0..8 {
    identical(lows[k], lesser((old lows)[k], fused_dot(axis, group[k])))
      and identical(highs[k], greater((old highs)[k], fused_dot(axis, group[k])))
  }

  for k in 0..8 {
    along = fused_dot(axis, group[k])
    (lows[k], highs[k]) = (lesser(lows[k], along), greater(highs[k], along))
  }
}

spec fn hold(
  lows: [F64; 8],
  highs: [F64; 8],
  axis: Vec3<F64>,
  points: [Vec3<F64>],
  count: Int,
) -> Bool {
  count <= points.size
    and (every k in 0..8 { lows[k] >= -1e14 and highs[k] <= 1e14 })
    and every n in 0..count { lows[n % 8] <= fused_dot(axis, points[n]) <= highs[n % 8] }
}

pub inline fn Crate.center(self) -> Vec3<F64> {
  @axes[0] * @middle[0] + @axes[1] * @middle[1] + @axes[2] * @middle[2]
}

pub fn Crate.spine(self) -> Spine {
  Spine { middle: @center(), axis: @axes[1], half_length: @half_size[1] }
}

// Returns the pixels that the crate may cover.
pub fn Crate.rectangle(self, view: View) -> Rectangle { @swept(view, vec3(0.0, 0.0, 0.0), 1.0) }

// Returns the pixels that may show a spot in the crate's shadow, within a light's reach.
pub fn Crate.shadow_rectangle(self, view: View, reach: Ball) -> Rectangle {
  @swept(view, reach.center, @distance_to(reach.center) / max(reach.radius, 1.0))
}

// Returns the pixels that the crate may pass over as it's enlarged about a point, until its first
// size is `part` of its last. That may be 0, since a far corner only has to be in the right
// direction.
simd fn Crate.swept(self, view: View, from: Vec3<F64>, part: F64) -> Rectangle {
  (center, shift) = (@center(), from * (part - 1.0))
  (x, y, z) = (@axes[0] * @half_size[0], @axes[1] * @half_size[1], @axes[2] * @half_size[2])
  footprint.rectangle_of(view, k => {
    center + x * end_of(k, 1) + y * end_of(k, 2) + z * end_of(k, 4) + shift * F64(k / 8)
  })
}

inline fn end_of(corner: Int, axis_bit: Int) -> F64 {
  if corner & axis_bit == 0 { -1.0 } else { 1.0 }
}

type Axis = Int where 0 <= it < 3

// How far a point is past the face at one end of an axis, where `end` is 1 or -1.
fn Crate.past(self, point: Vec3<F64>, axis: Axis, end: F64) -> F64 {
  end * (@axes[axis].dot(point) - @middle[axis]) - @half_size[axis]
}

pub inline fn Crate.distance_to(self, point: Vec3<F64>) -> F64 {
  var squared = 0.0
  for i in 0..3 {
    gap = greater((fused_dot(@axes[i], point) - @middle[i]).abs() - @half_size[i], 0.0)
    squared += gap * gap
  }

  squared.sqrt()
}

pub inline fn Crate.meets(self, ball: Ball) -> Bool { @distance_to(ball.center) <= ball.radius }

// A plane. A shadow is all where normal · point <= limit, with a step or so to spare.
pub data Fence { normal: Vec3<F64>, limit: F64 }

// Visits the planes around the crate's shadow. There are none if the light is inside it.
pub inline fn Crate.each_fence(self, light: Vec3<F64>, visit: fn(Fence)) {
  for i in 0..3 {
    for end in [-1.0, 1.0] {
      (outward, past) = (@axes[i] * end, @past(light, i, end))
      if past <= 0.0 { continue }
      visit(Fence { normal: outward, limit: outward.dot(light) - past })

      // The light is in front of this face, so its edge with any that it's behind is a silhouette.
      for j in [(i + 1) % 3, (i + 2) % 3] {
        for other_end in [-1.0, 1.0] {
          behind = -@past(light, j, other_end)
          if behind < 0.0 { continue }
          normal = (outward * behind + @axes[j] * (other_end * past)) * (1.0 / (behind + past))
          visit(Fence { normal, limit: normal.dot(light) })
        }
      }
    }
  }
}

// A fence as the eye sees it. It's a bound on the nearness of a shadow in the tile whose first
// pixel is at x and y.
data Bound { at_origin: F32, per_x: F32, per_y: F32 }

// A shadow has at least the nearness of each fence behind it, and at most that of each in front.
// `bounds` has the first kind up to `behind`, and the second from `in_front` on.
pub type Fences { bounds: [Bound; most_fences], behind: Count, in_front: Count }

// A light faces at most three sides of a crate, which have six silhouette edges.
const most_fences = 9

type Count = u8 where it <= most_fences

pub inline fn Fences.new(crate: Crate, light: Vec3<F64>, view: View) -> Fences {
  var fences = Fences {
    bounds: [Bound { at_origin: 0.0, per_x: 0.0, per_y: 0.0 }; most_fences],
    behind: 0,
    in_front: most_fences,
  }

  rays = view.rays()
  crate.each_fence(light, fence => {
    // A fence that's within a step of the eye is moved out past it.
    scale = 1.0 / if fence.limit.abs() < 1.0 { 1.0 } else { fence.limit }
    middle = fence.normal.dot(rays.at(half_tile, half_tile)) * scale
    (per_x, per_y) = (fence.normal.dot(rays.per_x) * scale, fence.normal.dot(rays.per_y) * scale)
    largest = middle.abs() + per_x.abs() * F64(view.width) + per_y.abs() * F64(view.height)
    slack = half_tile * (per_x.abs() + per_y.abs()) + 4e-6 * largest + 1e-14 * scale.abs()
    bound = Bound {
      at_origin: F32(middle - slack.copysign(scale)),
      per_x: F32(per_x),
      per_y: F32(per_y),
    }

    if fences.behind >= fences.in_front { panic("a light faces at most three sides of a crate") }
    if scale > 0.0 {
      fences.bounds[fences.behind] = bound
      fences.behind += 1
    } else {
      fences.in_front -= 1
      fences.bounds[fences.in_front] = bound
    }
  })

  fences
}

pub fn Fences.may_hold_eye(self) -> Bool { @in_front == most_fences }

// Returns those of some layers that may have a spot inside all the fences. Their run's first pixel
// is at `x` and `y`.
pub inline fn Fences.holding(self, spots: Layers, among: Picks, x: Int, y: Int) -> Picks {
  xs = row_by(k => lane_number[k].mul_add(F32(tile_size), F32(x)))
  var inside = Layer { least: [0.0; 16], most: [F32.infinity(); 16] }
  for bound in @bounds[..@behind] {
    start = bound.per_y.mul_add(F32(y), bound.at_origin)
    for k in 0..16 {
      inside.least[k] = greater(bound.per_x.mul_add(xs[k], start), inside.least[k])
    }
  }

  for bound in @bounds[@in_front..] {
    start = bound.per_y.mul_add(F32(y), bound.at_origin)
    for k in 0..16 {
      inside.most[k] = lesser(bound.per_x.mul_add(xs[k], start), inside.most[k])
    }
  }

  Picks {
    near: among.near & spots.near.overlaps(inside),
    far: among.far & spots.far.overlaps(inside),
  }
}
