// Ready-made closed meshes.

import math { tau }
import vectors { Vec2, Vec3, vec3 }
import ./mesh { Mesh, MeshProblem }

// Returns a cube with sides of 1, centered on the origin.
pub fn cube() -> Mesh {
  points = List.filled_by(8, n => vec3(F64(n % 2) - 0.5, F64(n / 2 % 2) - 0.5, F64(n / 4) - 0.5))
  faces = [[0, 2, 3, 1], [4, 5, 7, 6], [0, 1, 5, 4], [2, 6, 7, 3], [0, 4, 6, 2], [1, 3, 7, 5]]
  Mesh.new(points, split_in_two(faces)) catch _ { panic("a cube's corners are all in order") }
}

// Turns an outline of (radius, height) points about the y axis, in `sides` steps. The mesh is
// closed if the outline starts and ends on the axis, as a vase's does, or ends where it started, as
// a ring's does.
pub fn lathe(outline: [Vec2<F64>], sides: u16) -> Mesh fails MeshProblem {
  if outline.find_where(point => not point.is_finite()) is some(bad) { fail :point_not_finite(bad) }

  var points = List<Vec3<F64>>(), faces = List<[Int; 4]>()
  for ring, point in outline {
    for side in 0..Int(sides) {
      angle = tau * F64(side) / F64(sides)
      points.push(vec3(point.x * angle.cos(), point.y, point.x * angle.sin()))
      if ring == 0 { continue }
      (here, next) = (ring * sides + side, ring * sides + (side + 1) % sides)
      faces.push([here - sides, here, next, next - sides])
    }
  }

  Mesh.new(points, split_in_two(faces))
}

fn split_in_two(faces: [[Int; 4]]) -> List<[Int; 3]> {
  var triangles = List<[Int; 3]>()
  for face in faces {
    triangles.extend([[face[0], face[1], face[2]], [face[0], face[2], face[3]]])
  }

  triangles
}
