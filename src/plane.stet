// Settles which of two triangles is nearer at a pixel, where the depth buffer can't tell.
//
// That happens wherever faces meet. Left to rounding, the hidden side of a block would show through
// as specks along its seam with the next.

import big { Integer }
import ./exact { Normal, Point }
import ./ray { Ray, Wide }

// A triangle's plane. `height` is its normal dotted with the offset from the eye to a corner.
pub type Plane { normal: Normal, height: i128 }

pub type Order = nearer | farther | same_plane

pub fn Plane.new(eye: Point, a: Point, b: Point, c: Point) -> Plane {
  normal = exact.cross(b.minus(a), c.minus(a))
  Plane { normal, height: exact.dot(normal, a.minus(eye)) }
}

// Says whether a ray that meets both planes meets this one first.
pub fn Plane.compare(self, other: Plane, ray: Ray) -> Order {
  // The distance to each is its height over its speed.
  (speed, other_speed) = (ray.dot(@normal), ray.dot(other.normal))
  (heights, other_heights) = (@nudged_height(), other.nudged_height())
  for k in 0..4 {
    sign = compare_products(heights[k], other_speed, other_heights[k], speed)
    if sign != 0 {
      return if (sign < 0) == ((speed.sign() < 0) == (other_speed.sign() < 0)) {
        :nearer
      } else {
        :farther
      }
    }
  }

  :same_plane
}

// Returns the height, and then what each hair of the nudge adds to it.
fn Plane.nudged_height(self) -> [i128; 4] { [@height, -@normal[1], -@normal[0], -@normal[2]] }

// Returns the sign of a × b - c × d, which may take 272 bits.
fn compare_products(a: i128, b: Wide, c: i128, d: Wide) -> Int {
  (left, right) = (F64(a) * b.float(), F64(c) * d.float())
  if (left - right).abs() > exact.rounding * left.abs() {
    return if left > right { 1 } else { -1 }
  }

  if left == 0.0 { return 0 }
  Integer.from_i128(a).mul(b.in_parts()).compare(Integer.from_i128(c).mul(d.in_parts()))
}
