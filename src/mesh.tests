import random
import vectors { vec2, vec3 }
import ./solids

const corners = [vec3(0.0, 0.0, 0.0), vec3(1.0, 0.0, 0.0), vec3(0.0, 1.0, 0.0), vec3(0.0, 0.0, 1.0)]
const tetrahedron = [[0, 2, 1], [0, 1, 3], [0, 3, 2], [1, 2, 3]]

test "a tetrahedron is closed, however its triangles wind" {
  expect Mesh.new(corners, tetrahedron).is_closed()
  expect Mesh.new(corners, [[0, 1, 2], [0, 1, 3], [0, 2, 3], [1, 2, 3]]).is_closed()
}

test "the rim of a hole is reported" {
  mesh = Mesh.new(corners, tetrahedron[..3])
  expect not mesh.is_closed()
  expect mesh.open_edges().map(edge => (edge.low, edge.high)).sorted() == [(1, 2), (1, 3), (2, 3)]
}

test "points that were split along seams are joined, even at 0 and -0" {
  var points = tetrahedron.flat_map(triangle => triangle.map(n => corners[n]))
  points[0].x = -0.0
  expect Mesh.new(points, List.filled_by(4, n => [3 * n, 3 * n + 1, 3 * n + 2])).is_closed()
}

test "bad points and triangles are refused" {
  expect Mesh.new(corners, [[0, 1, 2], [0, 1, each(-1, 4)]]) fails :no_such_point(1)
  point = vec3(0.0, each(F64.nan(), F64.infinity()), 0.0)
  expect Mesh.new([corners[0], point], []) fails :point_not_finite(1)
}

test "the ready-made solids are closed" {
  expect solids.cube().is_closed()
  expect solids.lathe([vec2(0.0, 0.0), vec2(1.0, 0.0), vec2(0.0, 2.0)], 7).is_closed()
  expect solids.lathe([vec2(1.0, 0.0), vec2(2.0, 0.0), vec2(2.0, 1.0), vec2(1.0, 0.0)], 7)
    .is_closed()
}

test "a tube is open at both ends" {
  expect solids.lathe([vec2(1.0, 0.0), vec2(1.0, 2.0)], 7).open_edges().size == 14
}

test "a lathe names a bad point by its place in the outline" {
  outline = [vec2(0.0, 0.0), vec2(1.0, 0.0), vec2(F64.nan(), 1.0), vec2(0.0, 1.0)]
  expect solids.lathe(outline, 8) fails :point_not_finite(2)
}

test "a lathe is refused just for the first bad point of any outline" (seed: Int, sides: u8) {
  var rng = random.new(seed)
  numbers = [0.0, 1.0, -2.5, 1e-320, F64.max_value(), F64.infinity(), -F64.infinity(), F64.nan()]
  outline = List.filled_by(rng.below(6), _ => vec2(numbers[rng.below(8)], numbers[rng.below(6)]))
  match outline.find_where(point => not (point.x.is_finite() and point.y.is_finite())) {
    some(bad) => expect solids.lathe(outline, sides) fails :point_not_finite(n) and n == bad
    none => expect solids.lathe(outline, sides).points().size == outline.size * sides
  }
}

type Corner = Int where 0 <= it < 4

test "an edge is open just when an odd number of triangles have it" (picks: List<[Corner; 3]>) {
  triangles = picks.map(pick => [Int(pick[0]), Int(pick[1]), Int(pick[2])])
  mesh = Mesh.new(corners, triangles)
  whole = triangles.filter(triangle => Set.of(triangle).size == 3)
  for high in 0..4 {
    for low in 0..high {
      users = whole.count(triangle => triangle.has(low) and triangle.has(high))
      expect mesh.open_edges().has(Edge { low, high }) == (users % 2 == 1)
    }
  }

  expect 2 * join_all(mesh.welded()).0.size + mesh.open_edges().size == 3 * whole.size
}

fn join_all(triangles: [[Int; 3]]) -> (List<Hinge>, List<Edge>) {
  join(triangles, List.filled_by(3 * triangles.size, n => n))
}

// A hinge may be kept at either of its borders.
fn described(hinges: [Hinge], triangles: [[Int; 3]]) -> List<(Int, Int, Int, Int, Bool)> {
  hinges
    .map(hinge => {
      Border { edge, triangle, .. } = border_of(triangles, hinge.border)
      partner = Int(hinge.partner)
      (edge.low, edge.high, min(triangle, partner), max(triangle, partner), hinge.is_twisted)
    })
    .sorted()
}

fn quick_hinges(triangles: [[Int; 3]], points: Size) -> List<Hinge>? {
  (groups, open_edges) = Pairing.start(triangles, points).finish(triangles)
  if not open_edges.is_empty() { return none }
  List.filled_by(3 * triangles.size, n => n).filter_map(border => {
    (group, k, corner) = (groups[border / 48], border / 3 % 16, border % 3)
    (partner, is_twisted) = (group.partners[corner][k], lanes.has_bit(group.twisted[corner], k))
    if partner == border / 3 { none } else { Hinge { border, partner, is_twisted } }
  })
}

test "a large mesh is checked and welded as a small one is" {
  ball = solids.lathe([vec2(0.0, 0.0), vec2(1.0, 0.0), vec2(1.0, 1.0), vec2(0.0, 1.0)], 300)
  (points, triangles) = (ball.points(), ball.triangles())
  expect triangles.size > least_shared and Mesh.new(points, triangles).is_closed()
  expect Mesh.new(points, triangles[1..]).open_edges().size == 3
  expect Mesh.new(points, triangles + [[0, 1, each(-1, 1 << 32)]]) fails :no_such_point(1200)

  split = triangles.flat_map(triangle => triangle.map(n => points[n]))
  expect Mesh.new(split, List.filled_by(triangles.size, n => [3 * n, 3 * n + 1, 3 * n + 2]))
    .is_closed()
}

test "the quick pairing finds the same hinges as `join`, in any order of the triangles" (
  seed: Int,
) {
  var rng = random.new(seed)
  outline = [vec2(0.0, 0.0), vec2(1.0, 0.0), vec2(2.0, 1.0), vec2(1.0, 2.0), vec2(0.0, 2.0)]
  urn = solids.lathe(outline, u16(rng.between(3, 40)))
  var triangles = copy urn.triangles()
  rng.shuffle(edit triangles)
  triangles[0].swap(0, 1)
  hinges = quick_hinges(triangles, urn.points().size) else panic("an urn is closed")
  expect described(hinges, triangles) == described(join_all(triangles).0, triangles)
  expect quick_hinges(triangles[rng.between(1, 2)..], urn.points().size) is none
}

test "each point is given the first number at its position" (picks: List<[Corner; 3]>) {
  places = [0.0, -0.0, 1.0, -1e300]
  points = picks.map(pick => vec3(places[pick[0]], places[pick[1]], places[pick[2]]))
  for n, first in first_at_each_position(points).numbers {
    expect points.find(points[n]) == Int(first)
  }
}

// Its first triangle is dropped, since points 0 and 4 are at one position.
const pane_points = [
  vec3(-1.0, -1.0, 1.0),
  vec3(1.0, -1.0, 1.0),
  vec3(1.0, 1.0, 1.0),
  vec3(-1.0, 1.0, 1.0),
  vec3(-1.0, -1.0, 1.0),
]

const pane_triangles = [[0, 4, 1], [0, 1, 2], [4, 2, 3]]

const pane_coordinates = [
  [vec2(0.0, 0.0), vec2(0.0, 0.0), vec2(0.0, 0.0)],
  [vec2(0.0, 1.0), vec2(1.0, 1.0), vec2(1.0, 0.0)],
  [vec2(0.0, 1.0), vec2(1.0, 0.0), vec2(0.0, 0.0)],
]

test "coordinates for the wrong number of triangles are refused" {
  coordinates = List.filled(each(0, 2, 4), pane_coordinates[1])
  expect Mesh.with_coordinates(
    pane_points, pane_triangles, coordinates,
  ) fails :wrong_number_of_coordinates
}

test "the first triangle with a bad coordinate is named as it was given, even if it's dropped" {
  var coordinates = pane_coordinates
  coordinates[2][2].y = each(F64.nan(), 65_537.0, -65_536.001, F64.infinity())
  expect Mesh.with_coordinates(pane_points, pane_triangles, coordinates) fails :bad_coordinates(2)
  coordinates[0][each(0..3)].x = coordinates[2][2].y
  expect Mesh.with_coordinates(pane_points, pane_triangles, coordinates) fails :bad_coordinates(0)
}

test "coordinates may be as large as 65,536" {
  coordinates = [[vec2(65_536.0, -65_536.0), vec2(-65_536.0, 65_536.0), vec2(0.0, 0.0)]]
  expect Mesh.with_coordinates(corners, [[0, 1, 2]], coordinates).coordinates() == coordinates[..]
}

test "a mesh has coordinates just if it was made with them, even if it has no triangles" {
  expect Mesh.new(corners, tetrahedron).coordinates() is none
  expect Mesh.with_coordinates([], [], []).coordinates() is some([])
}

test "each triangle keeps its own coordinates, and they never change the mesh" (
  picks: List<[Corner; 3]>,
) {
  points = picks.flat_map(pick => pick.map(n => corners[n]))
  triangles = List.filled_by(picks.size, n => [3 * n, 3 * n + 1, 3 * n + 2])
  given = triangles.map(([a, b, c]) => [vec2(F64(a), 0.0), vec2(F64(b), 1.0), vec2(F64(c), 2.0)])
  (mesh, bare) = (Mesh.with_coordinates(points, triangles, given), Mesh.new(points, triangles))
  expect mesh.triangles() == bare.triangles() and mesh.open_edges() == bare.open_edges()
  kept = given.filter(pairs => Set.of(picks[pairs[0].x.to_int_clamped() / 3]).size == 3)
  expect mesh.coordinates() == kept[..]
}

type Point = Int where 0 <= it < 8

test "a mesh gives back the triangles that it keeps as they were given, and names edges by firsts" (
  places: [Corner; 8],
  picks: List<[Point; 3]>,
) {
  points = places.map(place => corners[place])
  triangles = picks.map(([a, b, c]) => [Int(a), Int(b), Int(c)])
  mesh = Mesh.new(points, triangles)
  kept = triangles.filter(triangle => Set.of(triangle.map(n => places[n])).size == 3)
  expect mesh.triangles() == kept

  firsts = places.map(place => places.find(place) else panic("it's among them"))
  for high in 0..8 {
    for low in 0..high {
      users = kept.count(triangle => [low, high].all(end => triangle.any(n => firsts[n] == end)))
      expect mesh.open_edges().has(Edge { low, high }) == (users % 2 == 1)
    }
  }
}
