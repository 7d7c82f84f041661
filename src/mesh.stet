// Triangle meshes, and how their triangles are joined.

import vectors { Vec3 }

pub type MeshProblem = point_not_finite(Int) | no_such_point(Int)

pub MeshProblem is Shown {
  fn text(self) -> Text {
    match self {
      :point_not_finite(point) => "point {point} isn't finite"
      :no_such_point(triangle) => "triangle {triangle} names a point that the mesh doesn't have"
    }
  }
}

// An edge, as the numbers of its two points.
pub data Edge { low: Int, high: Int }

// One triangle's use of an edge. It's rising if the triangle's corners go from `low` to `high`.
pub data Border { edge: Edge, triangle: Int, is_rising: Bool }

// Two triangles that meet at an edge. Only a hinge can be part of a silhouette.
pub data Hinge { first: Border, second: Border }

pub data Shape {
  points: List<Vec3<F64>>,
  triangles: List<[Int; 3]>,
  hinges: List<Hinge>,
  open_edges: List<Edge>,
}

// A shape that any number of objects can share. Copying one doesn't copy its triangles.
pub type Mesh { internal shape: Frozen<Shape> }

// Makes a mesh from its points, and the three point numbers of each triangle, which may wind either
// way. Points at the same position are treated as one, since exporters split them along seams.
pub fn Mesh.new(points: [Vec3<F64>], triangles: [[Int; 3]]) -> Mesh fails MeshProblem {
  if points.find_where(point => not point.is_finite()) is some(bad) { fail :point_not_finite(bad) }
  if triangles.find_where(corners => corners.any(n => n < 0 or n >= points.size)) is some(bad) {
    fail :no_such_point(bad)
  }

  welded = weld(points, triangles)
  (hinges, open_edges) = join(borders_of(welded))
  Mesh { shape: Frozen.of(Shape { points, triangles: welded, hinges, open_edges }) }
}

pub fn Mesh.points(self) -> [Vec3<F64>] { @shape.points }

// Returns the triangles, less any that had two corners at the same position.
pub fn Mesh.triangles(self) -> [[Int; 3]] { @shape.triangles }

// Returns the edges that have an odd number of triangles, which is one at the rim of a hole. Where
// points share a position, an edge names the first of them.
pub fn Mesh.open_edges(self) -> [Edge] { @shape.open_edges }

// Only a closed mesh casts a shadow.
pub fn Mesh.is_closed(self) -> Bool { @shape.open_edges.is_empty() }

// Has each corner name the first point at its position, and drops the triangles that this folds up.
fn weld(points: [Vec3<F64>], triangles: [[Int; 3]]) -> List<[Int; 3]> {
  var first_at = Map<(u64, u64, u64), Int>(), numbers = List<Int>()
  for number, point in points {
    // Adding 0 turns -0 into 0.
    position = ((point.x + 0.0).bits(), (point.y + 0.0).bits(), (point.z + 0.0).bits())
    numbers.push(first_at.get_or_insert(position, number))
  }

  triangles.filter_map(corners => {
    (a, b, c) = (numbers[corners[0]], numbers[corners[1]], numbers[corners[2]])
    if a == b or b == c or c == a { none } else { [a, b, c] }
  })
}

fn borders_of(triangles: [[Int; 3]]) -> List<Border> {
  var borders = List<Border>()
  for triangle, corners in triangles {
    for k in 0..3 {
      (start, end) = (corners[k], corners[(k + 1) % 3])
      edge = Edge { low: min(start, end), high: max(start, end) }
      borders.push(Border { edge, triangle, is_rising: start < end })
    }
  }

  borders
}

// Pairs up the borders along each edge, and returns the edges that have one left over. Where four
// triangles meet, any pairing gives the same shadow.
fn join(borders: [Border]) -> (List<Hinge>, List<Edge>) {
  claim every edge: Edge {
    result.1.has(edge) == (borders.count(border => border.edge == edge) % 2 == 1)
  }

  var unpaired = Map<Edge, Border>(), hinges = List<Hinge>()
  for done, border in borders {
    invariant every edge: Edge {
      unpaired.has(edge) == (borders[..done].count(each => each.edge == edge) % 2 == 1)
    }

    if unpaired.swap_remove(border.edge) is some(first) {
      hinges.push(Hinge { first, second: border })
    } else {
      unpaired[border.edge] = border
    }
  }

  (hinges, unpaired.keys())
}
