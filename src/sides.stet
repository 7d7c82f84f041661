// Finds which side of each of a mesh's triangles the eye and the lights are on.

import masks
import vectors { Vec3 }
import ./batch { Corners }
import ./exact { fused_dot }
import ./lanes { each_bit, first_bits }
import ./mesh { are_sound }
import ./steps

// One pass over a mesh serves this many viewpoints.
pub const most_viewpoints = 8

// A body's viewpoints are the eye, the middle of its crate, and then a light in each slot.
pub const eye_viewpoint = 0
pub const middle_viewpoint = 1
pub const first_light = 2
pub const slots = most_viewpoints - first_light

pub type Slot = Int where 0 <= it < slots
type Viewpoint = Int where 0 <= it < most_viewpoints

// Returns the side of a triangle that a viewpoint is on, as 0 or 1, from its byte in `sides_of`.
pub inline fn side_from(viewpoint: Viewpoint, sides: u8) -> u8 { (sides >> viewpoint) & 1 }

// Returns a byte for each triangle, with bit n set if `exact.orientation` is positive from
// viewpoint n. There are spare bytes up to a multiple of 16. It also returns the mesh's volume,
// roughly, which is negative if it's wound inside out.
pub simd fn sides_of(
  points: [Vec3<F64>],
  triangles: [[Int; 3]],
  viewpoints: [Vec3<F64>],
) -> (List<u8>, F32) {
  require viewpoints.size <= most_viewpoints
  proved require are_sound(triangles, points.size)
  claim result.0.size == (triangles.size + 15) / 16 * 16

  var sides = List<u8>(), corners = Corners.new(), volumes = [F32(0); 16]
  sides.reserve_exact(triangles.size + 16)
  for group in triangles.chunks(16) {
    corners.fetch(points, group)
    var normals = [[0.0; 16]; 3], heights = [0.0; 16], errors = [0.0; 16], sizes = [0.0; 16]
    for k in 0..16 {
      (a, u, v) = (corners.a[k], corners.b[k] - corners.a[k], corners.c[k] - corners.a[k])
      normal = u.cross(v)
      (normals[0][k], normals[1][k], normals[2][k]) = (normal.x, normal.y, normal.z)
      heights[k] = fused_dot(normal, a)
      (errors[k], sizes[k]) = (exact.rounding * exact.size(u) * exact.size(v), exact.size(a))
    }

    used = first_bits(group.size)
    for k in 0..16 {
      volumes[k] += if lanes.has_bit(used, k) { F32(heights[k]) } else { 0.0 }
    }

    var bytes = [u8(0); 16]
    for n, from in viewpoints {
      var gaps = [0.0; 16]
      for k in 0..16 {
        gaps[k] = heights[k]
          - fused_dot(Vec3 { x: normals[0][k], y: normals[1][k], z: normals[2][k] }, from)
      }

      var positive = masks.bitmask_x16(k => gaps[k] > 0.0)
      unsure = masks.bitmask_x16(k => gaps[k].abs() <= errors[k] * (sizes[k] + exact.size(from)))
      if unsure & used != 0 {
        positive = (positive & ~unsure) | exact_sides(corners, from, unsure & used)
      }

      for k in 0..16 {
        bytes[k] |= if lanes.has_bit(positive, k) { u8(1) << n } else { 0 }
      }
    }

    sides.extend(bytes)
  }

  (sides, volumes.sum())
}

fn exact_sides(corners: Corners, from: Vec3<F64>, among: u16) -> u16 {
  var positive: u16 = 0
  each_bit(among, k => {
    (a, b, c) = (corners.a[k], corners.b[k], corners.c[k])
    positive |= u16(steps.orientation(a - from, b - a, c - a) > 0) << k
  })

  positive
}
