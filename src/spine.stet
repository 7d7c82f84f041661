// Recognizes pillars, urns and other turned shapes that aren't inside out anywhere.
//
// Each point of a closed mesh is joined to a place on a straight spine, at about its own height.
// Between a triangle and the spine there are then at most two tetrahedra, and together they all
// have the mesh as their surface. If none is inside out, no part of the mesh is.

import masks
import vectors { Vec3 }
import ./batch { Corners }
import ./exact { fused_dot }
import ./lanes { greater, lesser }
import ./mesh { are_sound }

// It runs for `half_length` each way from `middle`, along the unit `axis`.
pub data Spine { middle: Vec3<F64>, axis: Vec3<F64>, half_length: F64 }

// There are this many places on each half of a spine, so the points of a ring share one.
const places = 256.0

// Returns the number of a point's place. It's a little farther from the middle than the point is,
// to be inside a plinth or a capital, but stops short of the ends. The odd offset keeps rings at
// round heights from being split between two places.
inline fn Spine.place_of(self, point: Vec3<F64>) -> F64 {
  nearest = fused_dot(@axis, point - @middle).mul_add(places / @half_length, 0.4142).floor()
  lesser(greater(nearest + if nearest > 0.0 { 1.0 } else { -1.0 }, 1.0 - places), places - 1.0)
}

// Whether every tetrahedron surely has the sign `outward`. The mesh has to be closed, and wind one
// way.
pub simd fn Spine.fills(self, points: [Vec3<F64>], triangles: [[Int; 3]], outward: F64) -> Bool {
  proved require are_sound(triangles, points.size)

  var corners = Corners.new()
  size = exact.size(@middle) + 2.0 * @half_length

  // The groups are taken out of order, to find out early if the mesh is of another shape.
  for phase in 0..8 {
    for first in 16 * phase..triangles.size by 128 {
      group = triangles[first..].first_items(16)
      corners.fetch(points, group)
      sound =
        masks.bitmask_x16(k => @has_sign(corners.a[k], corners.b[k], corners.c[k], outward, size))
      if ~sound & lanes.first_bits(group.size) != 0 { return false }
    }
  }

  true
}

// The first tetrahedron joins a triangle to its highest place. If just one corner has that place,
// the second joins the opposite edge to a stretch of the spine.
inline fn Spine.has_sign(
  self,
  a: Vec3<F64>,
  b: Vec3<F64>,
  c: Vec3<F64>,
  outward: F64,
  size: F64,
) -> Bool {
  (p, q, r) = (@place_of(a), @place_of(b), @place_of(c))
  apex = @middle + @axis * (greater(greater(p, q), r) * (@half_length / places))
  (u, v) = (exact.size(b - a), exact.size(c - a))
  error = exact.rounding * (exact.size(a) + u + v + size)
  least = error * 2.0 * (u + v)
  (outward * fused_dot((b - a).cross(c - a), a - apex) > error * u * v)
    & ((r <= greater(p, q)) | (outward * @turn(a, b) > least))
    & ((p <= greater(q, r)) | (outward * @turn(b, c) > least))
    & ((q <= greater(r, p)) | (outward * @turn(c, a) > least))
}

// This is positive if an edge runs counterclockwise about the spine.
inline fn Spine.turn(self, start: Vec3<F64>, end: Vec3<F64>) -> F64 {
  fused_dot(@axis, (start - @middle).cross(end - start))
}
