// The camera, and the ray that it sends through each pixel.

import vectors { Vec3, vec3 }
import ./exact { Point, close_cross }
import ./ray { Ray, fineness }

pub data Camera {
  eye: Vec3<F64>,
  target: Vec3<F64>,
  width: Int,
  height: Int,
  up: Vec3<F64> = vec3(0.0, 1.0, 0.0),
  field_of_view: F64 = 60.0,  // In degrees, from the top of the frame to the bottom.
}

pub type CameraProblem = off_the_grid | no_direction | bad_field_of_view | bad_size

pub CameraProblem is Shown {
  fn text(self) -> Text {
    match self {
      :off_the_grid => "the camera's eye isn't within 1,048,576 units of the origin"
      :no_direction =>
        "the camera's target is at its eye, isn't finite, or is all but in line with its `up`, "
          + "or that `up` is zero or isn't finite"
      :bad_field_of_view => "the camera's field of view isn't from 0.1 to 179 degrees"
      :bad_size => "the frame's width or height isn't from 1 to 65,535"
    }
  }
}

// Rays are whole numbers of tiny parts, so that they too are exact. The longest is about this long.
pub const ray_length = 1_099_511_627_776.0

// Tiles at the right and the bottom may reach this many pixels past the frame.
const overhang = 8

pub type View {
  pub readonly eye: Point,
  pub readonly width: u16,
  pub readonly height: u16,
  fan: Fan,
  // Dotted with an offset from the eye, these give its x, its y and 1, each times its depth.
  pub readonly to_screen: [Vec3<F64>; 3],
  // The unit normals of five planes through the eye. All that's in view is in front of each.
  pub readonly fences: [Vec3<F64>; 5],
} where width > 0, height > 0

pub fn View.new(camera: Camera) -> View fails CameraProblem {
  claim if succeeds {
    result.width == camera.width and result.height == camera.height
  }

  eye = Point.nearest(camera.eye) else fail :off_the_grid
  (width, height) = (camera.width, camera.height)
  if not (1 <= width <= 65_535 and 1 <= height <= 65_535) { fail :bad_size }
  if not (0.1 <= camera.field_of_view <= 179.0) { fail :bad_field_of_view }
  forward = direction_of(camera.target - camera.eye) else fail :no_direction
  across = close_cross(forward, direction_of(camera.up) else fail :no_direction)

  // Any shorter, and rounding would decide which way is up.
  if across.length() < 1e-9 { fail :no_direction }
  right = across.normalize_or_zero()

  half_pixel = (camera.field_of_view.to_radians() / 2.0).tan() / F64(height)
  lens = Lens { forward, right, half_pixel, width: u16(width), height: u16(height) }

  // Most cameras have no need of the finest rays, and games rely on their frames not changing.
  coarse = lens.fan(fineness)
  fan = if lens.is_served_by(coarse) { coarse } else { lens.fan(1) }

  (first, per_x, per_y) = (fan.first.floats(), fan.per_x.floats(), fan.per_y.floats())
  (x, y, depth) = (per_y.cross(first), first.cross(per_x), per_x.cross(per_y))
  var fences = [depth, x + depth, y + depth, depth * F64(width) - x, depth * F64(height) - y]
  for edit normal in fences { normal = normal.normalize_or_zero() }
  View { eye, width: u16(width), height: u16(height), fan, to_screen: [x, y, depth], fences }
}

// A vector whose square doesn't fit well in a float is first divided by its largest part.
fn direction_of(v: Vec3<F64>) -> Vec3<F64>? {
  if 1e-290 <= v.length_squared() <= F64.max_value() { return v.normalize() }
  v.map(part => part / v.max_abs_component()).normalize()
}

// A camera's unit directions, and the size of half a pixel at a depth of 1.
data Lens { forward: Vec3<F64>, right: Vec3<F64>, half_pixel: F64, width: u16, height: u16 }

// The ray through the top left pixel, and what's added to it for each pixel across and down.
data Fan { first: Ray, per_x: Ray, per_y: Ray }

// Returns its rays, in multiples of `grain`.
fn Lens.fan(self, grain: Int) -> Fan {
  scale = ray_length / (@half_pixel * F64(Int(@width) + @height + 4 * overhang)).hypot(1.0)
  half_x = rounded(@right * (@half_pixel * scale), grain)
  half_y = rounded(@forward.cross(@right) * (@half_pixel * scale), grain)
  middle = rounded(@forward * scale, grain)
  Fan {
    first: plus(plus(middle, half_x, 1 - Int(@width)), half_y, 1 - Int(@height)),
    per_x: plus(half_x, half_x, 1),
    per_y: plus(half_y, half_y, 1),
  }
}

// Whether each ray is within 1/100 of a pixel of where it should be. The corners' are the farthest
// out.
fn Lens.is_served_by(self, fan: Fan) -> Bool {
  (last_x, last_y) = (Int(@width) - 1, Int(@height) - 1)
  [(0, 0), (last_x, 0), (0, last_y), (last_x, last_y)].all(((x, y)) => {
    ray = fan.at(x, y).floats()
    pixel = 2.0 * @half_pixel * ray.dot(@forward)
    across = ray.dot(@right) / pixel - (F64(x) - F64(last_x) / 2.0)
    down = ray.dot(@forward.cross(@right)) / pixel - (F64(y) - F64(last_y) / 2.0)
    across.hypot(down) <= 0.0099
  })
}

fn rounded(v: Vec3<F64>, grain: Int) -> Ray {
  parts = v.map(n => (n * (F64(fineness) / F64(grain))).round() * F64(grain))
  Ray {
    x: in_range(parts.x.to_int()),
    y: in_range(parts.y.to_int()),
    z: in_range(parts.z.to_int()),
  }
}

inline fn plus(start: Ray, step: Ray, times: Int) -> Ray {
  Ray {
    x: in_range(Int.of(i128(times) * step.x + start.x)),
    y: in_range(Int.of(i128(times) * step.y + start.y)),
    z: in_range(Int.of(i128(times) * step.z + start.z)),
  }
}

inline fn in_range(part: Int?) -> Int {
  part else panic("no ray through a tile of the frame is much longer than `ray_length`")
}

inline fn Fan.at(self, x: Int, y: Int) -> Ray { plus(plus(@first, @per_x, x), @per_y, y) }

// Returns the direction from the eye through the middle of a pixel.
pub fn View.exact_ray(self, x: Int, y: Int) -> Ray { @fan.at(x, y) }

// Rounds an offset down to whole steps. If that's outside the world, it returns the eye's own.
pub fn View.onto_grid(self, offset: Vec3<F64>) -> Vec3<F64> {
  below = offset.map(n => n.floor())
  if exact.is_on_grid(@eye.floats() + below) { below } else { vec3(0.0, 0.0, 0.0) }
}

// The same rays as floats, scaled so that none is longer than 1. A point's *nearness* is the number
// that its pixel's ray is divided by to reach it, in steps of the grid.
pub data Rays { first: Vec3<F64>, per_x: Vec3<F64>, per_y: Vec3<F64> }

pub inline fn View.rays(self) -> Rays {
  Rays {
    first: @fan.first.floats() * (1.0 / ray_length),
    per_x: @fan.per_x.floats() * (1.0 / ray_length),
    per_y: @fan.per_y.floats() * (1.0 / ray_length),
  }
}

pub inline fn Rays.at(self, x: F64, y: F64) -> Vec3<F64> { @first + @per_x * x + @per_y * y }
