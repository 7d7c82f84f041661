// Where each triangle of a mesh lies on a texture.

part of mesh

// The u and v of a triangle's three corners.
pub type Coordinates = [Vec2<F64>; 3]

// Coordinates have this range, and so do the repeat and the shift that are applied to them.
pub inline fn is_in_range(pair: Vec2<F64>) -> Bool {
  (pair.x.abs() <= 65_536.0) & (pair.y.abs() <= 65_536.0)
}

// Makes a mesh as `Mesh.new` does, with a (u, v) for each corner of each triangle, so that it can
// be textured. A texture's top left corner is (0, 0), and its bottom right is (1, 1).
pub fn Mesh.with_coordinates(
  points: [Vec3<F64>],
  triangles: [[Int; 3]],
  coordinates: [[Vec2<F64>; 3]],
) -> Mesh fails MeshProblem {
  if coordinates.size != triangles.size { fail :wrong_number_of_coordinates }
  if coordinates.find_where(corners => not corners.all(is_in_range)) is some(bad) {
    fail :bad_coordinates(bad)
  }

  var mesh = Mesh.new(points, triangles)
  kept = if mesh.triangles().size == triangles.size {
    copy coordinates
  } else {
    without_folded(points, triangles, coordinates)
  }

  mesh.shape.edit_value(shape => shape.coordinates = kept)
  mesh
}

// Returns the coordinates of the triangles that welding keeps.
fn without_folded(
  points: [Vec3<F64>],
  triangles: [[Int; 3]],
  coordinates: [Coordinates],
) -> List<Coordinates> {
  var kept = List<Coordinates>()
  for n, [a, b, c] in triangles {
    if points[a] != points[b] and points[b] != points[c] and points[c] != points[a] {
      kept.push(coordinates[n])
    }
  }

  kept
}

// Returns the coordinates of each of `triangles()`, or none if the mesh was made without any.
pub fn Mesh.coordinates(self) -> [[Vec2<F64>; 3]]? {
  if @shape.coordinates is some(all) { all[..] } else { none }
}
