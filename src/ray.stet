// The direction that a pixel looks in, and exact geometry along it.
//
// The step from one pixel's ray to the next may be added up 65,535 times, and so is its rounding.
// So a ray is much finer than a `Vector`, and its volumes take more than an i128.
//
// fan.stet aims a camera's rays. That may panic if one doesn't fit, which nothing here may do.

must not panic

import big { Integer }
import vectors { Vec3, vec3 }
import ./exact { Normal, Nudged, Point, Vector, cross, hairs, true_volume }

// Each unit of a `Vector` is this many of a ray's.
pub const parts_per_unit = 1 << 22

// A camera's longest ray is about this many units long.
pub const ray_length = 1_099_511_627_776.0

pub data Ray { x: Int, y: Int, z: Int }

// Returns it in a `Vector`'s units, to the last bit.
pub inline fn Ray.floats(self) -> Vec3<F64> {
  vec3(F64(@x), F64(@y), F64(@z)) * (1.0 / F64(parts_per_unit))
}

// A camera's rays as floats, scaled so that none is longer than 1. A point's *nearness* is the
// number that its pixel's ray is divided by to reach it, in steps of the grid.
pub data Rays { first: Vec3<F64>, per_x: Vec3<F64>, per_y: Vec3<F64> }

pub inline fn Rays.at(self, x: F64, y: F64) -> Vec3<F64> { @first + @per_x * x + @per_y * y }

type Parts = Int where 0 <= it < parts_per_unit

// A `whole` number, and some `parts` of the next, of which there are `parts_per_unit`.
pub data Wide { whole: i128, parts: Parts }

spec fn Wide.value(self) -> Int { @whole * parts_per_unit + @parts }

inline fn Wide.of(parts: i128) -> Wide {
  claim result.value() == parts

  Wide { whole: parts >> 22, parts: Int(parts & (parts_per_unit - 1)) }
}

pub inline fn Wide.sign(self) -> Int {
  claim result == @value().sign()

  if @whole < 0 { -1 } else { Int(@whole > 0 or @parts > 0) }
}

pub inline fn Wide.float(self) -> F64 { F64(@whole) + F64(@parts) * (1.0 / F64(parts_per_unit)) }

pub fn Wide.in_parts(self) -> Integer {
  Integer.from_i128(@whole).mul_int(parts_per_unit).add_int(@parts)
}

pub inline fn Ray.dot(self, normal: Normal) -> Wide {
  claim result.value() == normal[0] * @x + normal[1] * @y + normal[2] * @z

  whole = exact.dot(normal, Vector { x: @x >> 22, y: @y >> 22, z: @z >> 22 })
  parts = Vector {
    x: @x & (parts_per_unit - 1),
    y: @y & (parts_per_unit - 1),
    z: @z & (parts_per_unit - 1),
  }

  // Most cameras' rays are whole vectors.
  if parts.x | parts.y | parts.z == 0 { return Wide { whole, parts: 0 } }
  rest = Wide.of(exact.dot(normal, parts))
  Wide { ..rest, whole: whole + rest.whole }
}

// Returns offset · (u × ray), where `offset` leads to a nudged point.
inline fn Ray.nudged_volume(self, offset: Vector, u: Vector) -> Nudged<Wide> {
  // A tie is only left when there's no plane to be on one side of.
  claim (result.amount.value() == 0)
    == (u.y * @z == u.z * @y and u.z * @x == u.x * @z and u.x * @y == u.y * @x)

  amount = @dot(cross(offset, u))
  if amount.sign() != 0 { return Nudged { amount, hair: 0 } }
  x = i128(u.y) * @z - i128(u.z) * @y
  y = i128(u.z) * @x - i128(u.x) * @z
  z = i128(u.x) * @y - i128(u.y) * @x
  if y != 0 { return Nudged { amount: Wide.of(-y), hair: 1 } }
  if x != 0 { return Nudged { amount: Wide.of(-x), hair: 2 } }
  Nudged { amount: Wide.of(-z), hair: 3 }
}

// These two are `exact.volume` and `exact.orientation`, with the ray as their last vector.
pub fn Ray.volume(self, offset: Vector, u: Vector) -> F64 {
  found = @nudged_volume(offset, u)
  found.amount.float() * hairs[found.hair]
}

pub inline fn Ray.orientation(self, offset: Vector, u: Vector) -> Int {
  claim result == true_volume(offset, u, @x, @y, @z).sign()

  @nudged_volume(offset, u).amount.sign()
}

// As `exact.neighbors_agree` says of a line, no pixel falls between two faces that share an edge,
// and none is counted by both.
pub proof fn neighbors_agree(eye: Point, a: Point, b: Point, ray: Ray) {
  claim ray.nudged_volume(a.minus(eye), b.minus(a)).amount.value()
    == -ray.nudged_volume(b.minus(eye), a.minus(b)).amount.value()
}
