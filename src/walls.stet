// Gets the walls of a shadow volume ready to be counted, 16 at a time.

import masks
import vectors { Vec3, vec3 }
import ./edges { Edges, Ramps, Window }
import ./exact { close_cross }
import ./heights { Heights }
import ./lanes { Row, each_bit, first_bits, half_tile, has_bit, row_by }
import ./raster { depth_tolerance, nearest }

// Up to 16 silhouette edges. For those in `positive`, the shadow is on the positive side of the
// plane through the light, `low` and `high`.
pub data Rims {
  low: [u32; 16] = [0; 16],
  high: [u32; 16] = [0; 16],
  positive: u16 = 0,
  count: Int where 0 <= it <= 16 = 0,
}

pub spec fn Rims.are_among(self, points: Int) -> Bool {
  every k in 0..16 { @low[k] < points and @high[k] < points }
}

// What some edges sweep out as they're stretched away from a light forever.
pub data Walls {
  edges: Edges,  // The first of the three is the mesh's own.
  nearness: Ramps,
  keenness: Row,   // This is 1 over the most that a nearness is out by.
  slack: Row,      // The most that a pixel's true nearness is from the value at its tile's middle.
  showing: u16,    // The walls that a ray may cross.
  fronts: u16,     // The walls that a ray enters the shadow by.
  has_gaps: Bool,  // Whether a wall is edge-on, or all but.
  rims: Rims,
}

pub inline fn Walls.new(
  rims: Rims,
  points: [Vec3<F64>],
  light: Vec3<F64>,
  window: Window,
) -> Walls {
  proved require rims.are_among(points.size)

  var a = [vec3(0.0, 0.0, 0.0); 16], b = copy a
  for k in 0..16 { (a[k], b[k]) = (points[rims.low[k]], points[rims.high[k]]) }
  used = first_bits(rims.count)
  heights = Heights.new(used, k => (a[k] - light, b[k] - a[k], light))
  touching = if heights.at_eye == 0 {
    Touching {}
  } else {
    touching_eye(heights.at_eye, a, b, light)
  }

  signs = row_by(k => if heights.values[k] > 0.0 { -1.0 } else { 1.0 })
  sides = Edges.new(window, heights, signs, (edge, k) => span_of(edge, a[k], b[k], light))

  (volumes, rounding) = window.volumes(k => (a[k] - light, b[k] - a[k]))
  scale = row_by(k => if has_bit(heights.off_eye, k) { 1.0 / F32(heights.values[k]) } else { 0.0 })
  nearness = Ramps {
    at_origin: row_by(k => if has_bit(touching.broad, k) {
      F32(nearest)
    } else {
      volumes.at_origin[k] * scale[k]
    }),
    per_x: row_by(k => volumes.per_x[k] * scale[k]),
    per_y: row_by(k => volumes.per_y[k] * scale[k]),
  }

  error = row_by(k => {
    at_eye = if has_bit(touching.broad, k) { F32(nearest * depth_tolerance) } else { F32(nearest) }
    if has_bit(heights.off_eye, k) { rounding[k] * scale[k].abs() } else { at_eye }
  })

  Walls {
    edges: sides,
    nearness,
    keenness: row_by(k => 1.0 / error[k]),
    slack: row_by(
      k => (nearness.per_x[k].abs() + nearness.per_y[k].abs()).mul_add(half_tile, error[k])
    ),
    showing: heights.off_eye | touching.broad | touching.thin,
    fronts: ~(rims.positive ^ masks.bitmask_x16(k => heights.values[k] > 0.0)),
    has_gaps: heights.off_eye != used,
    rims,
  }
}

// Returns the offset to a point of one of a wall's three edges, and the way along it.
inline fn span_of(
  edge: Int,
  a: Vec3<F64>,
  b: Vec3<F64>,
  light: Vec3<F64>,
) -> (Vec3<F64>, Vec3<F64>) {
  if edge == 0 { (a, b - a) } else if edge == 1 { (b, -light) } else { (a, light) }
}

// The walls that the eye may be on. A `broad` one is as near as can be, wherever it surely covers a
// pixel. A `thin` one's edge is in line with the light, so only the nudge gives it any width, and
// all that floats know of its nearness is the most that any can be.
data Touching { broad: u16 = 0, thin: u16 = 0 }

// Sorts some walls whose planes the eye is in. No ray crosses those that it leaves out. That goes
// for a ray in the plane too, since the light is in it and the nudge takes all of the wall out.
simd fn touching_eye(
  at_eye: u16,
  a: [Vec3<F64>; 16],
  b: [Vec3<F64>; 16],
  light: Vec3<F64>,
) -> Touching {
  var touching = Touching {}
  each_bit(at_eye, k => {
    // These four are all parallel, or else zero.
    normal = close_cross(a[k] - light, b[k] - a[k])
    (rim, one, other) =
      (close_cross(a[k], b[k]), close_cross(light, b[k]), close_cross(a[k], light))
    if one.dot(other) < 0.0 or [rim, one, other].any(edge => edge.dot(normal) > 0.0) { return }
    if normal == vec3(0.0, 0.0, 0.0) { touching.thin |= 1 << k } else { touching.broad |= 1 << k }
  })

  touching
}
