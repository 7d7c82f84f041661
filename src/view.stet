// The camera, and the ray that it sends through each pixel.

import masks { Lane16 }
import vectors { Vec3, vec3 }
import ./exact { Point, close_cross, fused_dot }
import ./lanes { Row, greater, lesser, row_by }
import ./ray { Ray, fineness }
import ./rectangle { Rectangle }

pub data Camera {
  eye: Vec3<F64>,
  target: Vec3<F64>,
  width: Int,
  height: Int,
  up: Vec3<F64> = vec3(0.0, 1.0, 0.0),
  field_of_view: F64 = 60.0,  // In degrees, from the top of the frame to the bottom.
}

pub type CameraProblem = off_the_grid | no_direction | bad_field_of_view | bad_size

pub CameraProblem is Shown {
  fn text(self) -> Text {
    match self {
      :off_the_grid => "the camera's eye isn't within 1,048,576 units of the origin"
      :no_direction =>
        "the camera's target is at its eye, isn't finite, or is all but in line with its `up`, "
          + "or that `up` is zero or isn't finite"
      :bad_field_of_view => "the camera's field of view isn't from 0.1 to 179 degrees"
      :bad_size => "the frame's width or height isn't from 1 to 65,535"
    }
  }
}

// Rays are whole numbers of tiny parts, so that they too are exact. The longest is about this long.
pub const ray_length = 1_099_511_627_776.0

// Tiles at the right and the bottom may reach this many pixels past the frame.
const overhang = 8

pub type View {
  pub readonly eye: Point,
  pub readonly width: u16,
  pub readonly height: u16,
  fan: Fan,
  // Dotted with an offset from the eye, these give its x, its y and 1, each times its depth.
  to_screen: [Vec3<F64>; 3],
  // The unit normals of five planes through the eye. All that's in view is in front of each.
  fences: [Vec3<F64>; 5],
} where width > 0, height > 0

pub fn View.new(camera: Camera) -> View fails CameraProblem {
  claim if succeeds {
    result.width == camera.width and result.height == camera.height
  }

  eye = Point.nearest(camera.eye) else fail :off_the_grid
  (width, height) = (camera.width, camera.height)
  if not (1 <= width <= 65_535 and 1 <= height <= 65_535) { fail :bad_size }
  if not (0.1 <= camera.field_of_view <= 179.0) { fail :bad_field_of_view }
  forward = direction_of(camera.target - camera.eye) else fail :no_direction
  across = close_cross(forward, direction_of(camera.up) else fail :no_direction)

  // Any shorter, and rounding would decide which way is up.
  if across.length() < 1e-9 { fail :no_direction }
  right = across.normalize_or_zero()

  half_pixel = (camera.field_of_view.to_radians() / 2.0).tan() / F64(height)
  lens = Lens { forward, right, half_pixel, width: u16(width), height: u16(height) }

  // Most cameras have no need of the finest rays, and games rely on their frames not changing.
  coarse = lens.fan(fineness)
  fan = if lens.is_served_by(coarse) { coarse } else { lens.fan(1) }

  (first, per_x, per_y) = (fan.first.floats(), fan.per_x.floats(), fan.per_y.floats())
  (x, y, depth) = (per_y.cross(first), first.cross(per_x), per_x.cross(per_y))
  var fences = [depth, x + depth, y + depth, depth * F64(width) - x, depth * F64(height) - y]
  for edit normal in fences { normal = normal.normalize_or_zero() }
  View { eye, width: u16(width), height: u16(height), fan, to_screen: [x, y, depth], fences }
}

// A vector whose square doesn't fit well in a float is first divided by its largest part.
fn direction_of(v: Vec3<F64>) -> Vec3<F64>? {
  if 1e-290 <= v.length_squared() <= F64.max_value() { return v.normalize() }
  v.map(part => part / v.max_abs_component()).normalize()
}

// A camera's unit directions, and the size of half a pixel at a depth of 1.
data Lens { forward: Vec3<F64>, right: Vec3<F64>, half_pixel: F64, width: u16, height: u16 }

// The ray through the top left pixel, and what's added to it for each pixel across and down.
data Fan { first: Ray, per_x: Ray, per_y: Ray }

// Returns its rays, in multiples of `grain`.
fn Lens.fan(self, grain: Int) -> Fan {
  scale = ray_length / (@half_pixel * F64(Int(@width) + @height + 4 * overhang)).hypot(1.0)
  half_x = rounded(@right * (@half_pixel * scale), grain)
  half_y = rounded(@forward.cross(@right) * (@half_pixel * scale), grain)
  middle = rounded(@forward * scale, grain)
  Fan {
    first: plus(plus(middle, half_x, 1 - Int(@width)), half_y, 1 - Int(@height)),
    per_x: plus(half_x, half_x, 1),
    per_y: plus(half_y, half_y, 1),
  }
}

// Whether each ray is within 1/100 of a pixel of where it should be. The corners' are the farthest
// out.
fn Lens.is_served_by(self, fan: Fan) -> Bool {
  (last_x, last_y) = (Int(@width) - 1, Int(@height) - 1)
  [(0, 0), (last_x, 0), (0, last_y), (last_x, last_y)].all(((x, y)) => {
    ray = fan.at(x, y).floats()
    pixel = 2.0 * @half_pixel * ray.dot(@forward)
    across = ray.dot(@right) / pixel - (F64(x) - F64(last_x) / 2.0)
    down = ray.dot(@forward.cross(@right)) / pixel - (F64(y) - F64(last_y) / 2.0)
    across.hypot(down) <= 0.0099
  })
}

fn rounded(v: Vec3<F64>, grain: Int) -> Ray {
  parts = v.map(n => (n * (F64(fineness) / F64(grain))).round() * F64(grain))
  Ray {
    x: in_range(parts.x.to_int()),
    y: in_range(parts.y.to_int()),
    z: in_range(parts.z.to_int()),
  }
}

inline fn plus(start: Ray, step: Ray, times: Int) -> Ray {
  Ray {
    x: in_range(Int.of(i128(times) * step.x + start.x)),
    y: in_range(Int.of(i128(times) * step.y + start.y)),
    z: in_range(Int.of(i128(times) * step.z + start.z)),
  }
}

inline fn in_range(part: Int?) -> Int {
  part else panic("no ray through a tile of the frame is much longer than `ray_length`")
}

inline fn Fan.at(self, x: Int, y: Int) -> Ray { plus(plus(@first, @per_x, x), @per_y, y) }

// Returns the direction from the eye through the middle of a pixel.
pub fn View.exact_ray(self, x: Int, y: Int) -> Ray { @fan.at(x, y) }

// Rounds an offset down to whole steps. If that's outside the world, it returns the eye's own.
pub fn View.onto_grid(self, offset: Vec3<F64>) -> Vec3<F64> {
  below = offset.map(n => n.floor())
  if exact.is_on_grid(@eye.floats() + below) { below } else { vec3(0.0, 0.0, 0.0) }
}

// The same rays as floats, scaled so that none is longer than 1. A point's *nearness* is the number
// that its pixel's ray is divided by to reach it, in steps of the grid.
pub data Rays { first: Vec3<F64>, per_x: Vec3<F64>, per_y: Vec3<F64> }

pub inline fn View.rays(self) -> Rays {
  Rays {
    first: @fan.first.floats() * (1.0 / ray_length),
    per_x: @fan.per_x.floats() * (1.0 / ray_length),
    per_y: @fan.per_y.floats() * (1.0 / ray_length),
  }
}

pub inline fn Rays.at(self, x: F64, y: F64) -> Vec3<F64> { @first + @per_x * x + @per_y * y }

// Where some corners are on the screen. The shape between them covers no pixel outside it.
// `behind_fences` has a bit for each fence that all of them are behind.
pub data Footprint { left: u16, top: u16, right: u16, bottom: u16, behind_fences: u8 }

// This is in pixels, and is far more than the rounding in `View.footprint`.
const slack = 1.0 / 64.0

// Returns the footprint of a point at this offset from the eye, or infinitely far in that
// direction.
pub fn View.footprint(self, point: Vec3<F64>) -> Footprint {
  size = exact.size(point)
  var behind_fences: u8 = 0
  for k in 0..5 {
    behind_fences |= u8(@fences[k].dot(point) < -1e-9 * size) << k
  }

  // Nothing is ever clipped, so an edge to a corner beside or behind the eye could go anywhere.
  if @fences[0].dot(point) <= 1e-4 * size {
    return Footprint { left: 0, top: 0, right: @width, bottom: @height, behind_fences }
  }

  per_depth = 1.0 / @to_screen[2].dot(point)
  (x, y) = (@to_screen[0].dot(point) * per_depth, @to_screen[1].dot(point) * per_depth)
  Footprint {
    left: u16((x + (1.0 - slack)).to_int_clamped(0, @width)),
    top: u16((y + (1.0 - slack)).to_int_clamped(0, @height)),
    right: u16((x + (1.0 + slack)).to_int_clamped(0, @width)),
    bottom: u16((y + (1.0 + slack)).to_int_clamped(0, @height)),
    behind_fences,
  }
}

// Returns a triangle's footprint, and whether it's well in front of the eye. If not, the footprint
// means nothing. This has no branches, so it suits vector code.
pub inline fn View.footprint_ahead(
  self,
  a: Vec3<F64>,
  b: Vec3<F64>,
  c: Vec3<F64>,
) -> (Footprint, Bool) {
  [to_x, to_y, to_depth] = @to_screen
  (p, q, r) = (fused_dot(to_depth, a), fused_dot(to_depth, b), fused_dot(to_depth, c))
  size = greater(greater(exact.size(a), exact.size(b)), exact.size(c))
  is_ahead = lesser(lesser(p, q), r) > 1e-4 * exact.size(to_depth) * size

  // One division serves all three corners.
  per_all = 1.0 / (p * q * r)
  (per_a, per_b, per_c) = (q * r * per_all, p * r * per_all, p * q * per_all)
  xs = (fused_dot(to_x, a) * per_a, fused_dot(to_x, b) * per_b, fused_dot(to_x, c) * per_c)
  ys = (fused_dot(to_y, a) * per_a, fused_dot(to_y, b) * per_b, fused_dot(to_y, c) * per_c)
  (left, right) = pixels_between(xs, @width)
  (top, bottom) = pixels_between(ys, @height)
  (Footprint { left, top, right, bottom, behind_fences: 0 }, is_ahead)
}

inline fn pixels_between(places: (F64, F64, F64), count: u16) -> (u16, u16) {
  (a, b, c) = places
  (low, high) = (lesser(lesser(a, b), c) + (1.0 - slack), greater(greater(a, b), c) + (1.0 + slack))
  (
    u16(lesser(low, F64(count)).to_int_clamped(0, 65_535)),
    u16(lesser(high, F64(count)).to_int_clamped(0, 65_535)),
  )
}

// Returns the nearness of a triangle's nearest corner, or infinity if one isn't well ahead.
pub inline fn View.most_nearness(self, a: Vec3<F64>, b: Vec3<F64>, c: Vec3<F64>) -> F32 {
  forward = @fences[0]
  depth = lesser(lesser(fused_dot(forward, a), fused_dot(forward, b)), fused_dot(forward, c))
  size = exact.size(a) + exact.size(b) + exact.size(c)
  if depth > 1e-4 * size { F32(forward.dot(@rays().first)) / F32(depth) } else { F32.infinity() }
}

pub inline fn Footprint.join(self, other: Footprint) -> Footprint {
  Footprint {
    left: min(@left, other.left),
    top: min(@top, other.top),
    right: max(@right, other.right),
    bottom: max(@bottom, other.bottom),
    behind_fences: @behind_fences & other.behind_fences,
  }
}

// Returns the pixels that may be covered, or none if the shape is out of view or between pixels.
pub inline fn Footprint.pixels(self) -> Rectangle? {
  pixels = Rectangle { left: @left, top: @top, right: @right, bottom: @bottom }
  if @behind_fences != 0 or pixels.is_empty() { none } else { pixels }
}

// Returns the pixels that the shape between 16 corners may cover, with a pixel to spare.
pub inline fn View.rectangle_of(self, corner: fn(Lane16) -> Vec3<F64>) -> Rectangle {
  claim result.fits()

  // These are in units where the corner's size is 1, and so is that of `to_depth`.
  [to_x, to_y, to_depth] = @to_screen
  var xs = [F32(0); 16], ys = [F32(0); 16], depths = [F32(0); 16]
  for k in 0..16 {
    point = corner(k)
    scale = 1.0 / ((exact.size(point) + 1e-9) * exact.size(to_depth))
    (xs[k], ys[k]) = (F32(fused_dot(to_x, point) * scale), F32(fused_dot(to_y, point) * scale))
    depths[k] = F32(fused_dot(to_depth, point) * scale)
  }

  if masks.bitmask_x16(k => depths[k] >= -1e-9) == 0 { return Rectangle.empty() }
  (left, right) = lines_between(xs, depths, @width)
  (top, bottom) = lines_between(ys, depths, @height)
  Rectangle { left, top, right, bottom }
}

// Returns the first and last-plus-one of `count` rows or columns that some corners lie between.
// Each place has been multiplied by its depth.
inline fn lines_between(places: Row, depths: Row, count: u16) -> (Int, Int) {
  // The corners that are ahead suggest two lines, and each only stands if all of the corners are on
  // one side of its plane.
  (before, after) = (F32(-1), F32(count) + 1.0)
  low = lanes.least(row_by(k => if depths[k] > 1e-9 { places[k] / depths[k] } else { after }))
  high = lanes.most(row_by(k => if depths[k] > 1e-9 { places[k] / depths[k] } else { before }))
  (first, last) = (low.clamp(before, after) - 1.0, high.clamp(before, after) + 1.0)
  has_first = masks.bitmask_x16(k => places[k] - first * depths[k] <= blur(depths[k])) == 0
  has_last = masks.bitmask_x16(k => last * depths[k] - places[k] <= blur(depths[k])) == 0
  (
    if has_first { first.to_int_clamped(0, count) } else { 0 },
    if has_last { last.ceil().to_int_clamped(0, count) } else { Int(count) },
  )
}

// This is more than the rounding in a place near the frame, at that depth.
inline fn blur(depth: F32) -> F32 { 0.1 * depth.abs() + 1e-6 }

// A sphere, in steps of the grid from the eye.
pub data Ball { center: Vec3<F64>, radius: F64 }

// Returns the smallest rectangle whose outer rows and columns all look into a ball. It's empty if
// the ball is out of view.
pub fn View.rectangle_around(self, ball: Ball) -> Rectangle {
  claim result.fits() and result.right <= @width

  // It has each pixel whose column and row both look into the ball.
  claim every x in 0..Int(@width) {
    every y in 0..Int(@height) {
      result.has(x, y)
        or not looks_into(ball, @rays().first, @rays().per_x, @rays().per_y, x)
        or not looks_into(ball, @rays().first, @rays().per_y, @rays().per_x, y)
    }
  }

  rays = @rays()
  (left, right) = lines_through(ball, @width, rays.first, rays.per_x, rays.per_y)
  (top, bottom) = lines_through(ball, @height, rays.first, rays.per_y, rays.per_x)
  if left < right and top < bottom {
    Rectangle { left, top, right, bottom }
  } else {
    Rectangle.empty()
  }
}

// Returns the first and last-plus-one of `count` rows or columns that look into a ball. Seen from
// `along`, the direction that they run in, each is a single ray and the ball is a circle.
simd fn lines_through(
  ball: Ball,
  count: u16,
  first: Vec3<F64>,
  step: Vec3<F64>,
  along: Vec3<F64>,
) -> (Int, Int) {
  claim 0 <= result.0 <= count and 0 <= result.1 <= count
  claim every line in 0..Int(count) {
    result.0 <= line < result.1 or not looks_into(ball, first, step, along, line)
  }

  axis = along.normalize_or_zero()
  center = ball.center.cross(axis)
  if center.length() <= ball.radius { return (0, Int(count)) }
  var start = Int(count), end = Int(count)
  for from in 0..Int(count) by 16 {
    invariant 0 <= start <= count and 0 <= end <= count
    invariant every line in 0..min(from, count) {
      start <= line < end or not looks_into(ball, first, step, along, line)
    }

    seeing = lanes.first_bits(min(count - from, 16)) & masks.bitmask_x16(k => {
      not misses((first + step * F64(from + k)).cross(axis), center, ball.radius)
    })

    prove every line in from..min(from + 16, count) {
      lanes.has_bit(seeing, line - from) == looks_into(ball, first, step, along, line)
    }

    if seeing == 0 { continue }
    prove every line in from..min(from + 16, count) {
      if lanes.has_bit(seeing, line - from) {
        from + seeing.trailing_zeros() <= line < from + 16 - seeing.leading_zeros()
      }
    }

    (start, end) = (min(start, from + seeing.trailing_zeros()), from + 16 - seeing.leading_zeros())
  }

  (start, end)
}

spec fn looks_into(
  ball: Ball,
  first: Vec3<F64>,
  step: Vec3<F64>,
  along: Vec3<F64>,
  line: Int,
) -> Bool {
  opaque
  axis = along.normalize_or_zero()
  center = ball.center.cross(axis)
  0 <= line < 65_536
    and (center.length() <= ball.radius
      or not misses((first + step * F64(line)).cross(axis), center, ball.radius))
}

// Whether a ray from the eye misses a ball that the eye is outside.
inline fn misses(ray: Vec3<F64>, center: Vec3<F64>, radius: F64) -> Bool {
  (ray.dot(center) <= 0.0)
    | (ray.cross(center).length_squared() > radius * radius * ray.length_squared())
}
