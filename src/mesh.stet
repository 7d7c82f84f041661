// Triangle meshes, and how their triangles are joined.

part coordinates, joints, welding, pairing, proofs/joining, proofs/meeting

import masks
import parallel
import vectors { Vec2, Vec3 }
import ./lanes

pub type MeshProblem =
  | point_not_finite(Int)
  | no_such_point(Int)
  | too_large
  | wrong_number_of_coordinates
  | bad_coordinates(Int)

pub MeshProblem is Shown {
  fn text(self) -> Text {
    match self {
      :point_not_finite(point) => "point {point} isn't finite"
      :no_such_point(triangle) => "triangle {triangle} names a point that the mesh doesn't have"
      :too_large => "the mesh has more than 536,870,912 points or triangles"
      :wrong_number_of_coordinates => "the coordinates are for the wrong number of triangles"
      :bad_coordinates(triangle) =>
        "triangle {triangle} has a coordinate that isn't from -65,536 to 65,536"
    }
  }
}

// A point's number has to fit in the 29 bits that a packed border has for it, and the count of a
// mesh's hinges in an i32.
pub const most_parts = 1 << 29

// An edge, as the numbers of its two points.
pub data Edge { low: Int, high: Int }

// An open mesh has no hinges, since it casts no shadow.
pub type Shape {
  pub readonly points: List<Vec3<F64>>,
  pub readonly welded: List<[Int; 3]>,  // Each corner names the first point at its position.
  // The same triangles with the point numbers that they were given, if those may differ.
  pub readonly as_given: List<[Int; 3]>?,
  pub readonly hinges: List<Hinges>,
  pub readonly open_edges: List<Edge>,
  pub readonly coordinates: List<Coordinates>?,
}
  claim are_sound(@welded, @points.size)
  claim every edge: Edge { @open_edges.has(edge) == is_open(@welded, edge) }

  claim if @as_given is some(all) { all.size == @welded.size }
  claim if @coordinates is some(all) { all.size == @welded.size }

  // A side that was missed or used twice would leave a crack in a shadow.
  claim if @open_edges.is_empty() { join_every_side(@welded, @hinges) }

// A shape that any number of objects can share. Copying one doesn't copy its triangles.
pub type Mesh { internal shape: Frozen<Shape> }

// Makes a mesh from its points, and the three point numbers of each triangle, which may wind either
// way. Points at the same position are treated as one, since exporters split them along seams.
pub fn Mesh.new(points: [Vec3<F64>], triangles: [[Int; 3]]) -> Mesh fails MeshProblem {
  claim never panics
  claim terminates
  claim succeeds == can_make_mesh(points, triangles)
  claim if succeeds {
    identical(result.points(), points) and result.welded() == after_welding(points, triangles)
  }

  claim if succeeds {
    result.triangles() == left_by_welding(points, triangles, triangles)
  }

  // If none is dropped, the next pose is made from the game's own triangles, whatever touched.
  claim if succeeds and result.triangles().size == triangles.size {
    result.triangles() == triangles
  }

  proof one_for_each_triangle(points, triangles, triangles)
  Mesh.build(points, triangles, none, :as_given)
}

spec fn can_make_mesh(points: [Vec3<F64>], triangles: [[Int; 3]]) -> Bool {
  points.size <= most_parts
    and triangles.size <= most_parts
    and points.all(point => point.is_finite())
    and triangles.all(corners => has_corners_below(corners, points.size))
}

// The point numbers that a mesh gives its triangles back with. Welded ones keep its seams shut in
// any pose.
internal type Numbering = as_given | welded

// Every mesh is made here. It's up to the caller to check any coordinates.
internal fn Mesh.build(
  points: [Vec3<F64>],
  triangles: [[Int; 3]],
  coordinates: [Coordinates]?,
  numbering: Numbering,
) -> Mesh fails MeshProblem {
  proved require if coordinates is some(given) { given.size == triangles.size }
  claim never panics
  claim terminates
  claim succeeds == can_make_mesh(points, triangles)
  claim not fails :wrong_number_of_coordinates and not fails :bad_coordinates(_)
  claim if succeeds {
    identical(result.points(), points) and result.welded() == after_welding(points, triangles)
  }

  claim if succeeds and numbering is :as_given {
    result.triangles() == left_by_welding(points, triangles, triangles)
  }

  claim if succeeds and coordinates is some(given) {
    result.coordinates() is some(all) and identical(all, left_by_welding(points, triangles, given))
  }

  if points.size > most_parts or triangles.size > most_parts { fail :too_large }
  if not are_finite(points) and points.find_where(point => not point.is_finite()) is some(bad) {
    fail :point_not_finite(bad)
  }

  // Welding seldom changes a mesh that's made again and again, so another core pairs up a large
  // one's borders meanwhile.
  ((kept_points, welded), early) = if triangles.size < least_shared {
    ((copy points, weld(points, triangles)), none)
  } else {
    parallel.both_complete(
      () => (copy points, weld(points, triangles)),
      () => some(Pairing.start(triangles, points.size)),
    )
  }

  pairing = if take early is some(started) and not welded.is_changed {
    started
  } else {
    Pairing.start(welded.triangles, points.size)
  }

  (hinges, open_edges) = pairing.finish(welded.triangles)
  proof one_for_each_triangle(points, triangles, triangles)
  count = welded.triangles.size
  as_given = if welded.is_changed and numbering is :as_given {
    some(without_folded(points, triangles, triangles, count))
  } else {
    none
  }

  kept_coordinates = if coordinates is some(given) {
    proof one_for_each_triangle(points, triangles, given)
    some(without_folded(points, triangles, given, count))
  } else {
    none
  }

  Mesh {
    shape: Frozen.of(Shape {
      points: kept_points,
      welded: take welded.triangles,
      as_given,
      hinges,
      open_edges,
      coordinates: kept_coordinates,
    }),
  }
}

// With fewer triangles than this, handing over the work takes as long as doing it.
const least_shared = 1_000

pub fn Mesh.points(self) -> [Vec3<F64>] { @shape.points }

// Returns the triangles as they were given, less any that had two corners at the same position.
pub fn Mesh.triangles(self) -> [[Int; 3]] {
  if @shape.as_given is some(all) { all[..] } else { @welded() }
}

// The same, with each corner naming the first point at its position. These are what's drawn.
internal fn Mesh.welded(self) -> [[Int; 3]] { @shape.welded }

// Returns the edges that have an odd number of triangles, which is one at the rim of a hole. Where
// points share a position, an edge names the first of them.
pub fn Mesh.open_edges(self) -> [Edge] {
  claim every edge: Edge { result.has(edge) == is_open(@welded(), edge) }

  @shape.open_edges
}

// Only a closed mesh casts a shadow.
pub fn Mesh.is_closed(self) -> Bool {
  claim result == every edge: Edge { not is_open(@welded(), edge) }

  @shape.open_edges.is_empty()
}
