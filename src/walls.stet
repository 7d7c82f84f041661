// Gets the walls of a shadow volume ready to be counted, 16 at a time.

import masks
import vectors { Vec3, vec3 }
import ./edges { Edges, Ramps, Window }
import ./exact { close_cross }
import ./raster
import ./lanes { Row, each_bit, first_bits, half_tile, row_by }
import ./steps

// Up to 16 silhouette edges. For those in `positive`, the shadow is on the positive side of the
// plane through the light, `low` and `high`.
pub data Rims {
  low: [u32; 16] = [0; 16],
  high: [u32; 16] = [0; 16],
  positive: u16 = 0,
  count: Int where 0 <= it <= 16 = 0,
}

pub spec fn Rims.are_among(self, points: Int) -> Bool {
  every k in 0..16 { @low[k] < points and @high[k] < points }
}

// What some edges sweep out as they're stretched away from a light forever.
pub data Walls {
  edges: Edges,  // The first of the three is the mesh's own.
  nearness: Ramps,
  keenness: Row,  // This is 1 over the most that a nearness is out by.
  slack: Row,     // The most that a pixel's true nearness is from the value at its tile's middle.
  showing: u16,   // The walls that a ray may cross.
  at_eye: u16,    // The walls whose planes the eye is in, or would be but for the nudge.
  fronts: u16,    // The walls that a ray enters the shadow by.
  rims: Rims,
}

pub inline fn Walls.new(
  rims: Rims,
  points: [Vec3<F64>],
  light: Vec3<F64>,
  window: Window,
) -> Walls {
  proved require rims.are_among(points.size)

  var a = [vec3(0.0, 0.0, 0.0); 16], b = copy a, heights = [0.0; 16], errors = [0.0; 16]
  for k in 0..16 { (a[k], b[k]) = (points[rims.low[k]], points[rims.high[k]]) }
  for k in 0..16 {
    (heights[k], errors[k]) = exact.estimate_volume(a[k] - light, b[k] - a[k], light)
  }

  used = first_bits(rims.count)
  each_bit(used & ~masks.bitmask_x16(k => exact.is_close(heights[k], errors[k])), k => {
    heights[k] = steps.volume(a[k] - light, b[k] - a[k], light)
  })

  signs = row_by(k => if heights[k] > 0.0 { -1.0 } else { 1.0 })
  sides = Edges.new(window, signs, (edge, k) => span_of(edge, a[k], b[k], light))

  // If only the nudge keeps the eye off a wall's plane, all that floats know of its nearness so far
  // is the most that any can be.
  is_at_eye = masks.bitmask_x16(k => heights[k].abs() < 0.5)
  (volumes, rounding) = window.volumes(k => (a[k] - light, b[k] - a[k]))
  scale = row_by(k => if lanes.has_bit(is_at_eye, k) { 0.0 } else { 1.0 / F32(heights[k]) })
  error = row_by(k => if lanes.has_bit(is_at_eye, k) {
    F32(raster.nearest)
  } else {
    rounding[k] * scale[k].abs()
  })

  nearness = Ramps {
    at_origin: row_by(k => volumes.at_origin[k] * scale[k]),
    per_x: row_by(k => volumes.per_x[k] * scale[k]),
    per_y: row_by(k => volumes.per_y[k] * scale[k]),
  }

  var made = Walls {
    edges: sides,
    nearness,
    keenness: row_by(k => 1.0 / error[k]),
    slack: row_by(
      k => (nearness.per_x[k].abs() + nearness.per_y[k].abs()).mul_add(half_tile, error[k])
    ),
    showing: used & masks.bitmask_x16(k => heights[k] != 0.0),
    at_eye: used & is_at_eye,
    fronts: ~(rims.positive ^ masks.bitmask_x16(k => heights[k] > 0.0)),
    rims,
  }

  if made.showing & made.at_eye != 0 { made.settle_at_eye(a, b, light, window, signs) }
  made
}

// Returns the offset to a point of one of a wall's three edges, and the way along it.
inline fn span_of(
  edge: Int,
  a: Vec3<F64>,
  b: Vec3<F64>,
  light: Vec3<F64>,
) -> (Vec3<F64>, Vec3<F64>) {
  if edge == 0 { (a, b - a) } else if edge == 1 { (b, -light) } else { (a, light) }
}

// Finishes the walls that only the nudge keeps out of a plane with the eye. Unless the eye is on
// one, no ray crosses it. That goes for a ray in that plane too, since the light is in it and the
// nudge takes all of the wall out. If the eye is on one, it's as near as can be wherever it surely
// covers a pixel.
simd fn Walls.settle_at_eye(
  edit self,
  a: [Vec3<F64>; 16],
  b: [Vec3<F64>; 16],
  light: Vec3<F64>,
  window: Window,
  signs: Row,
) {
  claim @rims == old @rims

  @edges = Edges.at_eye(window, signs, (edge, k) => span_of(edge, a[k], b[k], light))
  each_bit(@showing & @at_eye, k => {
    // These four are all parallel, or else zero.
    normal = close_cross(a[k] - light, b[k] - a[k])
    (rim, one, other) =
      (close_cross(a[k], b[k]), close_cross(light, b[k]), close_cross(a[k], light))
    if one.dot(other) < 0.0 or [rim, one, other].any(edge => edge.dot(normal) > 0.0) {
      @showing &= ~(1 << k)
    } else if normal != vec3(0.0, 0.0, 0.0) {
      error = F32(raster.nearest * raster.depth_tolerance)
      (@nearness.at_origin[k], @keenness[k], @slack[k]) = (F32(raster.nearest), 1.0 / error, error)
    }
  })
}
