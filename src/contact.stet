// Lights that lie on faces. No face blocks a light that lies on it.
//
// On a slope, snapping leaves the light a step or so into its wall or out of it, and does the same
// to whatever abuts that wall. A thread of light would get along the seam, so there the shadows are
// cast from a little way out in the open.
//
// Each Vec3 is an offset from the eye, in whole steps of the grid.

import vectors { Vec3, vec3 }
import ./exact { Point, close_cross }
import ./lighting { least_height }
import ./steps

// A face that's farther from a light than this has no say in where its shadows are cast from. It's
// more than the farthest probe and `least_height` together, and less than 1/10,000 of a unit.
pub const range = 100.0

// The way into the open is found by trying the points that are these offsets along each axis.
const probe_offsets = [-54.0, -18.0, 18.0, 54.0]

pub data Triangle { a: Vec3<F64>, b: Vec3<F64>, c: Vec3<F64> }

// This is true if any of the triangle is within `range` of a light, and may be true otherwise.
pub inline fn Triangle.may_be_near(self, light: Vec3<F64>) -> Bool {
  nearest = light.max(@a.min(@b).min(@c)).min(@a.max(@b).max(@c))
  (nearest - light).max_abs_component() <= range
}

// Whether a light lies on the triangle, which it does if it's under `least_height` from any of it.
pub fn Triangle.bears(self, light: Vec3<F64>) -> Bool {
  (u, v) = (steps.vector_of(@b - @a), steps.vector_of(@c - @a))
  exact_normal = exact.cross(u, v)
  normal = vec3(F64(exact_normal[0]), F64(exact_normal[1]), F64(exact_normal[2]))
  height = F64(exact.dot(exact_normal, steps.vector_of(light - @a)))
  if height * height > limit * normal.length_squared() { return false }

  sides = [(@b - @a, light - @a), (@c - @b, light - @b), (@a - @c, light - @c)]
  if sides.all(((along, offset)) => close_cross(along, offset).dot(normal) > 0.0) {
    return height * height < limit * normal.length_squared()
  }

  sides.any(((along, offset)) => {
    offset.length_squared() < limit
      or (0.0 < offset.dot(along) < along.length_squared()
        and close_cross(along, offset).length_squared() < limit * along.length_squared())
  })
}

// Distances are compared as squares, so that no root rounds a tie.
const limit = least_height * least_height

// Whether the line from one point to another passes through the triangle.
pub fn Triangle.is_between(self, from: Vec3<F64>, to: Vec3<F64>) -> Bool {
  Triangle { a, b, c } = self
  if steps.orientation(a - from, b - a, c - a) == steps.orientation(a - to, b - a, c - a) {
    return false
  }

  turn = steps.orientation(a - from, b - a, to - from)
  steps.orientation(b - from, c - b, to - from) == turn
    and steps.orientation(c - from, a - c, to - from) == turn
}

// Whether the triangle is square to an axis, and a point is exactly in its plane. Snapping
// keeps whatever else is in such a plane exactly in it too.
fn Triangle.is_flush_with(self, point: Vec3<F64>) -> Bool {
  gaps = (@a - point).abs() + (@b - point).abs() + (@c - point).abs()
  gaps.x == 0.0 or gaps.y == 0.0 or gaps.z == 0.0
}

// The triangles of a mesh that may be within `range` of a light, and whether the light and the eye
// are on opposite sides of the whole mesh.
pub data Nook { faces: List<Triangle>, is_across: Bool }

// Whether a spot near the light is on the eye's side of the mesh, and the light can get to it.
fn Nook.is_open(self, light: Vec3<F64>, spot: Vec3<F64>) -> Bool {
  crossed = @faces.filter(face => face.is_between(light, spot))
  (crossed.size % 2 == 1) == @is_across and crossed.all(face => face.bears(light))
}

// Returns where to cast a light's shadows from, or none if they're best cast from the light. That's
// the middle of the probes that are in the open, so a light that has open space on two sides stays
// between them.
pub fn way_out(light: Vec3<F64>, nooks: [Nook], eye: Point) -> Point? {
  if not nooks.any(
    nook => nook.faces.any(face => not face.is_flush_with(light) and face.bears(light))
  ) {
    return none
  }

  var sum = vec3(0.0, 0.0, 0.0), count = 0.0
  for n in 0..64 {
    offset = vec3(probe_offsets[n % 4], probe_offsets[n / 4 % 4], probe_offsets[n / 16])
    if open_spot(light, offset, nooks, eye) is not none {
      (sum, count) = (sum + offset, count + 1.0)
    }
  }

  if sum == vec3(0.0, 0.0, 0.0) { return none }
  open_spot(light, sum.map(part => (part / count).round()), nooks, eye)
}

// Returns the spot at an offset from a light, or none if that's off the grid or isn't in the open.
fn open_spot(light: Vec3<F64>, offset: Vec3<F64>, nooks: [Nook], eye: Point) -> Point? {
  spot = try Point.nearest((eye.floats() + light + offset) * (1.0 / exact.steps_per_unit))
  if nooks.all(nook => nook.is_open(light, light + offset)) { spot } else { none }
}
