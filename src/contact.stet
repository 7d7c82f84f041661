// Lights that lie on faces. No face blocks such a light, so it's left out of the light's volume.
//
// Points are offsets from the eye, in whole steps of the grid.

import vectors { Vec3, vec3 }
import ./exact { close_cross }
import ./lighting { least_height }
import ./steps

// A face that's farther from a light than this doesn't bear on how it's cast.
pub const range = 2.0

pub data Triangle { a: Vec3<F64>, b: Vec3<F64>, c: Vec3<F64> }

// Whether a light lies on the triangle, which it does if it's under `least_height` from any of it.
pub fn Triangle.bears(self, light: Vec3<F64>) -> Bool {
  (u, v) = (steps.vector_of(@b - @a), steps.vector_of(@c - @a))
  exact_normal = exact.cross(u, v)
  normal = vec3(F64(exact_normal[0]), F64(exact_normal[1]), F64(exact_normal[2]))
  height = F64(exact.dot(exact_normal, steps.vector_of(light - @a)))
  if height * height > limit * normal.length_squared() { return false }

  sides = [(@b - @a, light - @a), (@c - @b, light - @b), (@a - @c, light - @c)]
  if sides.all(((along, offset)) => close_cross(along, offset).dot(normal) > 0.0) {
    return height * height < limit * normal.length_squared()
  }

  sides.any(((along, offset)) => {
    offset.length_squared() < limit
      or (0.0 < offset.dot(along) < along.length_squared()
        and close_cross(along, offset).length_squared() < limit * along.length_squared())
  })
}

// Distances are compared as squares, so that no root rounds a tie.
const limit = least_height * least_height

// Whether the line from one point to another passes through the triangle.
pub fn Triangle.is_between(self, from: Vec3<F64>, to: Vec3<F64>) -> Bool {
  Triangle { a, b, c } = self
  if steps.orientation(a - from, b - a, c - a) == steps.orientation(a - to, b - a, c - a) {
    return false
  }

  turn = steps.orientation(a - from, b - a, to - from)
  steps.orientation(b - from, c - b, to - from) == turn
    and steps.orientation(c - from, a - c, to - from) == turn
}
