// Where each triangle of a mesh lies on a texture.

part of mesh

// The u and v of a triangle's three corners.
pub type Coordinates = [Vec2<F64>; 3]

// Coordinates have this range, and so do the repeat and the shift that are applied to them.
pub inline fn is_in_range(pair: Vec2<F64>) -> Bool {
  claim result == is_modest(pair)

  (pair.x.abs() <= 65_536.0) & (pair.y.abs() <= 65_536.0)
}

pub spec fn is_modest(pair: Vec2<F64>) -> Bool {
  -65_536.0 <= pair.x <= 65_536.0 and -65_536.0 <= pair.y <= 65_536.0
}

// Makes a mesh as `Mesh.new` does, with a (u, v) for each corner of each triangle, so that it can
// be textured. A texture's top left corner is (0, 0), and its bottom right is (1, 1).
pub fn Mesh.with_coordinates(
  points: [Vec3<F64>],
  triangles: [[Int; 3]],
  coordinates: [[Vec2<F64>; 3]],
) -> Mesh fails MeshProblem {
  claim never panics
  claim terminates
  claim succeeds
    == (can_make_mesh(points, triangles)
      and coordinates.size == triangles.size
      and every corners in coordinates { are_good(corners) })
  claim if fails :wrong_number_of_coordinates { coordinates.size != triangles.size }
  claim if fails :bad_coordinates(n) {
    0 <= n < coordinates.size
      and not are_good(coordinates[n])
      and every corners in coordinates[..n] { are_good(corners) }
  }

  // The triangles, and so the open edges, are those that `Mesh.new` gives.
  claim if succeeds {
    identical(result.points(), points)
      and result.welded() == after_welding(points, triangles)
      and result.triangles() == left_by_welding(points, triangles, triangles)
  }

  claim if succeeds {
    result.coordinates() is some(all)
      and identical(all, left_by_welding(points, triangles, coordinates))
  }

  // If no triangle is dropped, the next pose is made from the game's own lists, whatever touched.
  claim if succeeds and result.triangles().size == triangles.size {
    result.triangles() == triangles
      and result.coordinates() is some(all)
      and identical(all, coordinates)
  }

  if coordinates.size != triangles.size { fail :wrong_number_of_coordinates }
  if coordinates.find_where(corners => not corners.all(is_in_range)) is some(bad) {
    fail :bad_coordinates(bad)
  }

  proof one_for_each_triangle(points, triangles, triangles)
  proof one_for_each_triangle(points, triangles, coordinates)
  Mesh.build(points, triangles, coordinates, :as_given)
}

spec fn are_good(corners: Coordinates) -> Bool {
  every pair in corners { is_modest(pair) }
}

// Returns the coordinates of each of `triangles()`, or none if the mesh was made without any.
pub fn Mesh.coordinates(self) -> [[Vec2<F64>; 3]]? {
  claim if result is some(all) { all.size == @triangles().size }

  if @shape.coordinates is some(all) { all[..] } else { none }
}
