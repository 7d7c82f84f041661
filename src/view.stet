// The camera, and the view that it has in one frame.

import vectors { Vec3, vec3 }
import ./exact { Point, close_cross }
import ./fan { Fan, Lens }
import ./ray { Ray, Rays }

pub data Camera {
  eye: Vec3<F64>,
  target: Vec3<F64>,
  width: Int,
  height: Int,
  up: Vec3<F64> = vec3(0.0, 1.0, 0.0),
  field_of_view: F64 = 60.0,  // In degrees, from the top of the frame to the bottom.
}

pub type CameraProblem = off_the_grid | no_direction | bad_field_of_view | bad_size

pub CameraProblem is Shown {
  fn text(self) -> Text {
    match self {
      :off_the_grid => "the camera's eye isn't within 1,048,576 units of the origin"
      :no_direction =>
        "the camera's target is at its eye, isn't finite, or is all but in line with its `up`, "
          + "or that `up` is zero or isn't finite"
      :bad_field_of_view => "the camera's field of view isn't from 0.1 to 179 degrees"
      :bad_size => "the frame's width or height isn't from 1 to 65,535"
    }
  }
}

pub type View {
  pub readonly eye: Point,
  pub readonly width: u16,
  pub readonly height: u16,
  fan: Fan,
  // Dotted with an offset from the eye, these give its x, its y and 1, each times its depth.
  pub readonly to_screen: [Vec3<F64>; 3],
  // The unit normals of five planes through the eye. All that's in view is in front of each.
  pub readonly fences: [Vec3<F64>; 5],
} where width > 0, height > 0

pub fn View.new(camera: Camera) -> View fails CameraProblem {
  claim if succeeds {
    result.width == camera.width and result.height == camera.height
  }

  eye = Point.nearest(camera.eye) else fail :off_the_grid
  (width, height) = (camera.width, camera.height)
  if not (1 <= width <= 65_535 and 1 <= height <= 65_535) { fail :bad_size }
  if not (0.1 <= camera.field_of_view <= 179.0) { fail :bad_field_of_view }
  forward = direction_of(camera.target - camera.eye) else fail :no_direction
  across = close_cross(forward, direction_of(camera.up) else fail :no_direction)

  // Any shorter, and rounding would decide which way is up.
  if across.length() < 1e-9 { fail :no_direction }
  right = across.normalize_or_zero()

  half_pixel = (camera.field_of_view.to_radians() / 2.0).tan() / F64(height)
  fan = Fan.new(Lens { forward, right, half_pixel, width: u16(width), height: u16(height) })

  (first, per_x, per_y) = (fan.first.floats(), fan.per_x.floats(), fan.per_y.floats())
  (x, y, depth) = (per_y.cross(first), first.cross(per_x), per_x.cross(per_y))
  var fences = [depth, x + depth, y + depth, depth * F64(width) - x, depth * F64(height) - y]
  for edit normal in fences { normal = normal.normalize_or_zero() }
  View { eye, width: u16(width), height: u16(height), fan, to_screen: [x, y, depth], fences }
}

// A vector whose square doesn't fit well in a float is first divided by its largest part.
fn direction_of(v: Vec3<F64>) -> Vec3<F64>? {
  if 1e-290 <= v.length_squared() <= F64.max_value() { return v.normalize() }
  v.map(part => part / v.max_abs_component()).normalize()
}

// Returns the direction from the eye through the middle of a pixel.
pub fn View.exact_ray(self, x: Int, y: Int) -> Ray { @fan.at(x, y) }

pub inline fn View.rays(self) -> Rays { @fan.floats() }

// Rounds an offset down to whole steps. If that's outside the world, it returns the eye's own.
pub fn View.onto_grid(self, offset: Vec3<F64>) -> Vec3<F64> {
  below = offset.map(n => n.floor())
  if exact.is_on_grid(@eye.floats() + below) { below } else { vec3(0.0, 0.0, 0.0) }
}
