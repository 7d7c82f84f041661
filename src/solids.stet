// Ready-made closed meshes.

import math { tau }
import vectors { Vec2, Vec3, vec2, vec3 }
import ./mesh { Mesh, MeshProblem }

// Returns a cube with sides of 1, centered on the origin.
pub fn cube() -> Mesh {
  points = List.filled_by(8, n => vec3(F64(n % 2) - 0.5, F64(n / 2 % 2) - 0.5, F64(n / 4) - 0.5))
  faces = [[0, 2, 3, 1], [4, 5, 7, 6], [0, 1, 5, 4], [2, 6, 7, 3], [0, 4, 6, 2], [1, 3, 7, 5]]

  // From outside, each face runs counterclockwise, from one or another of the texture's corners.
  (top_left, top_right) = (vec2(0.0, 0.0), vec2(1.0, 0.0))
  (bottom_left, bottom_right) = (vec2(0.0, 1.0), vec2(1.0, 1.0))
  coordinates = [
    [bottom_right, top_right, top_left, bottom_left],
    [bottom_left, bottom_right, top_right, top_left],
    [bottom_left, bottom_right, top_right, top_left],
    [top_left, bottom_left, bottom_right, top_right],
    [bottom_left, bottom_right, top_right, top_left],
    [bottom_right, top_right, top_left, bottom_left],
  ]

  Mesh.with_coordinates(points, split_in_two(faces), split_in_two(coordinates)) catch _ {
    panic("a cube's corners are all in order")
  }
}

// `shadows.lathe` says what this makes.
pub fn lathe(outline: [Vec2<F64>], sides: u16) -> Mesh fails MeshProblem {
  if outline.find_where(point => not point.is_finite()) is some(bad) { fail :point_not_finite(bad) }
  turned(with_exact_ends(outline), sides)
}

// Sines and cosines leave an outline's ends a hair from where they were meant to be, which would
// leave the mesh open.
fn with_exact_ends(outline: [Vec2<F64>]) -> List<Vec2<F64>> {
  greatest = outline.map(point => point.x.abs()).max() else return []
  (near, last) = (greatest / 1e6, outline.size - 1)
  var exact = copy outline
  for end in [0, last] {
    if outline[end].x.abs() < near { exact[end].x = 0.0 }
  }

  gap = outline[last] - outline[0]
  if gap.x.hypot(gap.y) < near { exact[last] = exact[0] }
  exact
}

fn turned(outline: [Vec2<F64>], sides: u16) -> Mesh fails MeshProblem {
  vs = parts_left(outline)
  var points = List<Vec3<F64>>(), faces = List<[Int; 4]>(), coordinates = List<[Vec2<F64>; 4]>()
  for ring, point in outline {
    for side in 0..Int(sides) {
      angle = tau * F64(side) / F64(sides)
      points.push(vec3(point.x * angle.cos(), point.y, point.x * angle.sin()))
      if ring == 0 { continue }
      (here, next) = (ring * sides + side, ring * sides + (side + 1) % sides)
      faces.push([here - sides, here, next, next - sides])

      // The points go around the other way from u, and start at -x if the radius is negative.
      is_opposite = outline[ring - 1].x <= 0.0 and point.x <= 0.0
      steps = if is_opposite {
        (F64(side) + F64(sides) / 2.0).floor_mod(F64(sides))
      } else {
        F64(side)
      }

      (u, next_u) = (1.0 - steps / F64(sides), 1.0 - (steps + 1.0) / F64(sides))
      (last_v, v) = (vs[ring - 1], vs[ring])
      coordinates.push([vec2(u, last_v), vec2(u, v), vec2(next_u, v), vec2(next_u, last_v)])
    }
  }

  Mesh.build(points, split_in_two(faces), split_in_two(coordinates), :welded)
}

// Returns the part of an outline's length that's left at each of its points.
fn parts_left(outline: [Vec2<F64>]) -> List<F64> {
  // A huge outline is measured at a smaller scale, so that its length fits in a float.
  scale = if outline.any(point => point.max_abs_component() > 1e280) { 1e-30 } else { 1.0 }
  var lengths = List.filled(outline.size, 0.0)
  for n in reverse 1..outline.size {
    step = outline[n] * scale - outline[n - 1] * scale
    lengths[n - 1] = lengths[n] + step.x.hypot(step.y)
  }

  // One with no length makes no triangles.
  lengths.map(length => if length == 0.0 { 0.0 } else { length / lengths[0] })
}

fn split_in_two<T: Plain>(faces: [[T; 4]]) -> List<[T; 3]> {
  claim result.size == 2 * faces.size

  var triangles = List<[T; 3]>()
  triangles.reserve_exact(2 * faces.size)
  for face in faces {
    triangles.extend([[face[0], face[1], face[2]], [face[0], face[2], face[3]]])
  }

  triangles
}
