// Exact geometry on a fine grid.
//
// Counting crossings only works if neighboring faces agree about every pixel, so each position is
// snapped to a grid, and each question about sides is settled with whole numbers. Ties are settled
// too, as if every mesh had been nudged down by a hair, and then by ever finer hairs toward -x and
// -z. So a ray never passes exactly through an edge, and no eye or light is exactly on a face.

must not panic

import vectors { Vec3, vec3 }

pub const steps_per_unit = 1_048_576.0

// A product of three differences has to fit in an i128, which is what limits the world's size.
type Coordinate = Int where -(1 << 40) <= it <= 1 << 40
pub type Difference = Int where -(1 << 41) <= it <= 1 << 41

pub data Point { x: Coordinate, y: Coordinate, z: Coordinate }
pub data Vector { x: Difference, y: Difference, z: Difference }

// Returns the nearest point of the grid, or none if the position is off the grid or isn't finite.
pub fn Point.nearest(position: Vec3<F64>) -> Point? {
  Point { x: try snap(position.x), y: try snap(position.y), z: try snap(position.z) }
}

fn snap(units: F64) -> Coordinate? {
  (units * steps_per_unit).round_half_even().to_int(-(1 << 40), 1 << 40)
}

// These two do what `Point.nearest` does, in floats and with no branches.
pub inline fn nearest_steps(position: Vec3<F64>) -> Vec3<F64> {
  position.map(units => (units * steps_per_unit).round_half_even())
}

pub inline fn is_on_grid(at: Vec3<F64>) -> Bool {
  limit = F64(1 << 40)
  (at.x.abs() <= limit) & (at.y.abs() <= limit) & (at.z.abs() <= limit)
}

pub inline fn Point.floats(self) -> Vec3<F64> { vec3(F64(@x), F64(@y), F64(@z)) }

pub fn Point.minus(self, other: Point) -> Vector {
  Vector { x: @x - other.x, y: @y - other.y, z: @z - other.z }
}

pub fn Vector.reversed(self) -> Vector { Vector { x: -@x, y: -@y, z: -@z } }

// Nothing is lost, since an F64 holds 53 bits.
pub fn Vector.floats(self) -> Vec3<F64> { vec3(F64(@x), F64(@y), F64(@z)) }

type Area = i128 where -(1 << 83) <= it <= 1 << 83
pub type Normal = [Area; 3]

pub fn cross(u: Vector, v: Vector) -> Normal {
  [
    i128(u.y) * v.z - i128(u.z) * v.y,
    i128(u.z) * v.x - i128(u.x) * v.z,
    i128(u.x) * v.y - i128(u.y) * v.x,
  ]
}

pub fn dot(normal: Normal, v: Vector) -> i128 {
  normal[0] * v.x + normal[1] * v.y + normal[2] * v.z
}

// A signed volume. If it would be 0 but for the nudge, `hair` says which of `hairs` decided it.
pub data Nudged<Amount> { amount: Amount, hair: Int where 0 <= it <= 3 }

fn nudged_volume(offset: Vector, u: Vector, v: Vector) -> Nudged<i128> {
  // A tie is only left when there's no plane to be on one side of.
  claim (result.amount == 0)
    == (u.y * v.z == u.z * v.y and u.z * v.x == u.x * v.z and u.x * v.y == u.y * v.x)

  [x, y, z] = cross(u, v)
  amount = dot([x, y, z], offset)
  if amount != 0 { return Nudged { amount, hair: 0 } }
  if y != 0 { return Nudged { amount: -y, hair: 1 } }
  if x != 0 { return Nudged { amount: -x, hair: 2 } }
  Nudged { amount: -z, hair: 3 }
}

// Each hair is so much finer than the last that no i128 can make up the difference.
pub const hairs = [1.0, 1e-60, 1e-120, 1e-180]

// Returns offset · (u × v), where `offset` leads from an eye or a light to a nudged point of a
// mesh. The sign is exact, and the size is good to the last few bits. It's 0 only if u and v are
// parallel.
pub fn volume(offset: Vector, u: Vector, v: Vector) -> F64 {
  found = nudged_volume(offset, u, v)
  F64(found.amount) * hairs[found.hair]
}

// Whether only the nudge keeps a volume from 0.
pub inline fn is_a_hair(amount: F64) -> Bool { (amount != 0.0) & (amount.abs() < 0.5) }

// Returns `volume` with its exact sign, and its size to 28 bits, which floats can usually manage.
pub inline fn close_volume(offset: Vector, u: Vector, v: Vector) -> F64 {
  (estimate, error) = estimate_volume(offset.floats(), u.floats(), v.floats())
  if is_close(estimate, error) { estimate } else { volume(offset, u, v) }
}

pub inline fn is_close(estimate: F64, error: F64) -> Bool { estimate.abs() > error * 268_435_456.0 }

// Returns the sign of `volume`. Its callers have mostly tried floats already.
pub inline fn orientation(offset: Vector, u: Vector, v: Vector) -> Int {
  claim result == true_volume(offset, u, v.x, v.y, v.z).sign()

  Int(nudged_volume(offset, u, v).amount.sign())
}

// The nudge, carried out. Each step of the grid is cut into so many parts that the hairs are whole.
pub spec fn true_volume(offset: Vector, u: Vector, x: Int, y: Int, z: Int) -> Int {
  (step, x_hair, y_hair, z_hair) = (1 << 330, 1 << 110, 1 << 220, 1)
  (offset.x * step - x_hair) * (u.y * z - u.z * y)
    + (offset.y * step - y_hair) * (u.z * x - u.x * z)
    + (offset.z * step - z_hair) * (u.x * y - u.y * x)
}

// Returns a volume that's worked out in floats, and a bound on its error.
pub inline fn estimate_volume(a: Vec3<F64>, b: Vec3<F64>, c: Vec3<F64>) -> (F64, F64) {
  (a.dot(b.cross(c)), rounding * size(a) * size(b) * size(c))
}

// A volume that's worked out in F64s is off by less than this, times the sizes of its three
// vectors. That's about 32 roundings, and the longest such sum in the package has 12.
pub const rounding = 4e-15

pub inline fn size(v: Vec3<F64>) -> F64 { v.x.abs() + v.y.abs() + v.z.abs() }

pub inline fn fused_dot(a: Vec3<F64>, b: Vec3<F64>) -> F64 {
  a.x.mul_add(b.x, a.y.mul_add(b.y, a.z * b.z))
}

// Returns u × v to its last few bits, even for a sliver's sides, whose products nearly cancel.
pub inline fn close_cross(u: Vec3<F64>, v: Vec3<F64>) -> Vec3<F64> {
  vec3(
    difference(u.y, v.z, u.z, v.y),
    difference(u.z, v.x, u.x, v.z),
    difference(u.x, v.y, u.y, v.x),
  )
}

// Returns a × b - c × d. The second term puts back what was rounded off c × d.
inline fn difference(a: F64, b: F64, c: F64, d: F64) -> F64 {
  product = c * d
  a.mul_add(b, -product) - c.mul_add(d, -product)
}

// The faces on the two sides of an edge run along it in opposite directions, and always get
// opposite answers about a line. So none passes between them, and none is counted by both.
pub proof fn neighbors_agree(eye: Point, a: Point, b: Point, line: Vector) {
  claim nudged_volume(a.minus(eye), b.minus(a), line).amount
    == -nudged_volume(b.minus(eye), a.minus(b), line).amount
}
