// A light's reach, and the rectangle of the frame that it fills.

import masks
import vectors { Vec3 }
import ./lanes
import ./rectangle { Rectangle }
import ./view { View }

// A sphere, in steps of the grid from the eye.
pub data Ball { center: Vec3<F64>, radius: F64 }

// Returns the smallest rectangle whose outer rows and columns all look into a ball. Past a corner
// of the frame, some rows and some columns may do so though no pixel does.
pub fn Ball.rectangle(self, view: View) -> Rectangle {
  claim result.fits() and result.right <= view.width

  // It has each pixel whose column and row both look into the ball.
  claim every x in 0..Int(view.width) {
    every y in 0..Int(view.height) {
      result.has(x, y)
        or not looks_into(self, view.rays().first, view.rays().per_x, view.rays().per_y, x)
        or not looks_into(self, view.rays().first, view.rays().per_y, view.rays().per_x, y)
    }
  }

  rays = view.rays()
  (left, right) = lines_through(self, view.width, rays.first, rays.per_x, rays.per_y)
  (top, bottom) = lines_through(self, view.height, rays.first, rays.per_y, rays.per_x)
  if left < right and top < bottom {
    Rectangle { left, top, right, bottom }
  } else {
    Rectangle.empty()
  }
}

// Returns the first and last-plus-one of `count` rows or columns that look into a ball. Seen from
// `along`, the direction that they run in, each is a single ray and the ball is a circle.
simd fn lines_through(
  ball: Ball,
  count: u16,
  first: Vec3<F64>,
  step: Vec3<F64>,
  along: Vec3<F64>,
) -> (Int, Int) {
  claim 0 <= result.0 <= count and 0 <= result.1 <= count
  claim every line in 0..Int(count) {
    result.0 <= line < result.1 or not looks_into(ball, first, step, along, line)
  }

  axis = along.normalize_or_zero()
  center = ball.center.cross(axis)
  if center.length() <= ball.radius { return (0, Int(count)) }
  var start = Int(count), end = Int(count)
  for from in 0..Int(count) by 16 {
    invariant 0 <= start <= count and 0 <= end <= count
    invariant every line in 0..min(from, count) {
      start <= line < end or not looks_into(ball, first, step, along, line)
    }

    seeing = lanes.first_bits(min(count - from, 16)) & masks.bitmask_x16(k => {
      not misses((first + step * F64(from + k)).cross(axis), center, ball.radius)
    })

    prove every line in from..min(from + 16, count) {
      lanes.has_bit(seeing, line - from) == looks_into(ball, first, step, along, line)
    }

    if seeing == 0 { continue }
    prove every line in from..min(from + 16, count) {
      if lanes.has_bit(seeing, line - from) {
        from + seeing.trailing_zeros() <= line < from + 16 - seeing.leading_zeros()
      }
    }

    (start, end) = (min(start, from + seeing.trailing_zeros()), from + 16 - seeing.leading_zeros())
  }

  (start, end)
}

spec fn looks_into(
  ball: Ball,
  first: Vec3<F64>,
  step: Vec3<F64>,
  along: Vec3<F64>,
  line: Int,
) -> Bool {
  opaque
  axis = along.normalize_or_zero()
  center = ball.center.cross(axis)
  0 <= line < 65_536
    and (center.length() <= ball.radius
      or not misses((first + step * F64(line)).cross(axis), center, ball.radius))
}

// Whether a ray from the eye misses a ball that the eye is outside.
inline fn misses(ray: Vec3<F64>, center: Vec3<F64>, radius: F64) -> Bool {
  (ray.dot(center) <= 0.0)
    | (ray.cross(center).length_squared() > radius * radius * ray.length_squared())
}
