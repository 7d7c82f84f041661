// Finds the pixels that a shape may cover, from where its corners are on the screen.

import masks { Lane16 }
import vectors { Vec3 }
import ./exact { fused_dot }
import ./lanes { Row, greater, lesser, row_by }
import ./rectangle { Rectangle }
import ./view { View }

// Where some corners are on the screen. The shape between them covers no pixel outside it.
// `behind_fences` has a bit for each fence that all of them are behind.
pub data Footprint { left: u16, top: u16, right: u16, bottom: u16, behind_fences: u8 }

// This is in pixels, and is far more than the rounding in `Footprint.of_point`.
const slack = 1.0 / 64.0

// Returns the footprint of a point at this offset from the eye, or infinitely far in that
// direction.
pub fn Footprint.of_point(view: View, point: Vec3<F64>) -> Footprint {
  size = exact.size(point)
  var behind_fences: u8 = 0
  for k in 0..5 {
    behind_fences |= u8(view.fences[k].dot(point) < -1e-9 * size) << k
  }

  // Nothing is ever clipped, so an edge to a corner beside or behind the eye could go anywhere.
  if view.fences[0].dot(point) <= 1e-4 * size {
    return Footprint { left: 0, top: 0, right: view.width, bottom: view.height, behind_fences }
  }

  per_depth = 1.0 / view.to_screen[2].dot(point)
  (x, y) = (view.to_screen[0].dot(point) * per_depth, view.to_screen[1].dot(point) * per_depth)
  Footprint {
    left: u16((x + (1.0 - slack)).to_int_clamped(0, view.width)),
    top: u16((y + (1.0 - slack)).to_int_clamped(0, view.height)),
    right: u16((x + (1.0 + slack)).to_int_clamped(0, view.width)),
    bottom: u16((y + (1.0 + slack)).to_int_clamped(0, view.height)),
    behind_fences,
  }
}

// Returns a triangle's footprint, and whether it's well in front of the eye. If not, the footprint
// means nothing. This has no branches, so it suits vector code.
pub inline fn Footprint.ahead(
  view: View,
  a: Vec3<F64>,
  b: Vec3<F64>,
  c: Vec3<F64>,
) -> (Footprint, Bool) {
  [to_x, to_y, to_depth] = view.to_screen
  (p, q, r) = (fused_dot(to_depth, a), fused_dot(to_depth, b), fused_dot(to_depth, c))
  size = greater(greater(exact.size(a), exact.size(b)), exact.size(c))
  is_ahead = lesser(lesser(p, q), r) > 1e-4 * exact.size(to_depth) * size

  // One division serves all three corners.
  per_all = 1.0 / (p * q * r)
  (per_a, per_b, per_c) = (q * r * per_all, p * r * per_all, p * q * per_all)
  xs = (fused_dot(to_x, a) * per_a, fused_dot(to_x, b) * per_b, fused_dot(to_x, c) * per_c)
  ys = (fused_dot(to_y, a) * per_a, fused_dot(to_y, b) * per_b, fused_dot(to_y, c) * per_c)
  (left, right) = pixels_between(xs, view.width)
  (top, bottom) = pixels_between(ys, view.height)
  (Footprint { left, top, right, bottom, behind_fences: 0 }, is_ahead)
}

inline fn pixels_between(places: (F64, F64, F64), count: u16) -> (u16, u16) {
  (a, b, c) = places
  (low, high) = (lesser(lesser(a, b), c) + (1.0 - slack), greater(greater(a, b), c) + (1.0 + slack))
  (
    u16(lesser(low, F64(count)).to_int_clamped(0, 65_535)),
    u16(lesser(high, F64(count)).to_int_clamped(0, 65_535)),
  )
}

// Returns the nearness of a triangle's nearest corner, or infinity if one isn't well ahead.
pub inline fn most_nearness(view: View, a: Vec3<F64>, b: Vec3<F64>, c: Vec3<F64>) -> F32 {
  forward = view.fences[0]
  depth = lesser(lesser(fused_dot(forward, a), fused_dot(forward, b)), fused_dot(forward, c))
  size = exact.size(a) + exact.size(b) + exact.size(c)
  if depth > 1e-4 * size {
    F32(forward.dot(view.rays().first)) / F32(depth)
  } else {
    F32.infinity()
  }
}

pub inline fn Footprint.join(self, other: Footprint) -> Footprint {
  Footprint {
    left: min(@left, other.left),
    top: min(@top, other.top),
    right: max(@right, other.right),
    bottom: max(@bottom, other.bottom),
    behind_fences: @behind_fences & other.behind_fences,
  }
}

// Returns the pixels that may be covered, or none if the shape is out of view or between pixels.
pub inline fn Footprint.pixels(self) -> Rectangle? {
  pixels = Rectangle { left: @left, top: @top, right: @right, bottom: @bottom }
  if @behind_fences != 0 or pixels.is_empty() { none } else { pixels }
}

// Returns the pixels that the shape between 16 corners may cover, with a pixel to spare.
pub inline fn rectangle_of(view: View, corner: fn(Lane16) -> Vec3<F64>) -> Rectangle {
  claim result.fits()

  // These are in units where the corner's size is 1, and so is that of `to_depth`.
  [to_x, to_y, to_depth] = view.to_screen
  var xs = [F32(0); 16], ys = [F32(0); 16], depths = [F32(0); 16]
  for k in 0..16 {
    point = corner(k)
    scale = 1.0 / ((exact.size(point) + 1e-9) * exact.size(to_depth))
    (xs[k], ys[k]) = (F32(fused_dot(to_x, point) * scale), F32(fused_dot(to_y, point) * scale))
    depths[k] = F32(fused_dot(to_depth, point) * scale)
  }

  if masks.bitmask_x16(k => depths[k] >= -1e-9) == 0 { return Rectangle.empty() }
  (left, right) = lines_between(xs, depths, view.width)
  (top, bottom) = lines_between(ys, depths, view.height)
  Rectangle { left, top, right, bottom }
}

// Returns the first and last-plus-one of `count` rows or columns that some corners lie between.
// Each place has been multiplied by its depth.
inline fn lines_between(places: Row, depths: Row, count: u16) -> (Int, Int) {
  // The corners that are ahead suggest two lines, and each only stands if all of the corners are on
  // one side of its plane.
  (before, after) = (F32(-1), F32(count) + 1.0)
  low = lanes.least(row_by(k => if depths[k] > 1e-9 { places[k] / depths[k] } else { after }))
  high = lanes.most(row_by(k => if depths[k] > 1e-9 { places[k] / depths[k] } else { before }))
  (first, last) = (low.clamp(before, after) - 1.0, high.clamp(before, after) + 1.0)
  has_first = masks.bitmask_x16(k => places[k] - first * depths[k] <= blur(depths[k])) == 0
  has_last = masks.bitmask_x16(k => last * depths[k] - places[k] <= blur(depths[k])) == 0
  (
    if has_first { first.to_int_clamped(0, count) } else { 0 },
    if has_last { last.ceil().to_int_clamped(0, count) } else { Int(count) },
  )
}

// This is more than the rounding in a place near the frame, at that depth.
inline fn blur(depth: F32) -> F32 { 0.1 * depth.abs() + 1e-6 }
