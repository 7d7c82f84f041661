// Triangle meshes, and how their triangles are joined.

import vectors { Vec3 }

pub type MeshProblem = point_not_finite(Int) | no_such_point(Int)

pub MeshProblem is Shown {
  fn text(self) -> Text {
    match self {
      :point_not_finite(point) => "point {point} isn't finite"
      :no_such_point(triangle) => "triangle {triangle} names a point that the mesh doesn't have"
    }
  }
}

// An edge, as the numbers of its two points.
pub data Edge { low: Int, high: Int }

// One triangle's use of an edge, which it runs along from one `corner` to the next. It's rising if
// that's from `low` to `high`.
data Border { edge: Edge, triangle: u32, corner: u8, is_rising: Bool }

// Two triangles that meet at an edge, which starts at this `corner` of the second. Only a hinge can
// be part of a silhouette. It's twisted if both run along the edge in the same direction.
pub data Hinge { first: u32, second: u32, corner: u8, is_twisted: Bool }

pub data Shape {
  points: List<Vec3<F64>>,
  triangles: List<[Int; 3]>,
  hinges: List<Hinge>,
  open_edges: List<Edge>,
}

// A shape that any number of objects can share. Copying one doesn't copy its triangles.
pub type Mesh { internal shape: Frozen<Shape> }

// Makes a mesh from its points, and the three point numbers of each triangle, which may wind either
// way. Points at the same position are treated as one, since exporters split them along seams.
pub fn Mesh.new(points: [Vec3<F64>], triangles: [[Int; 3]]) -> Mesh fails MeshProblem {
  tested claim if succeeds {
    result.open_edges() == join(borders_of(result.triangles())).1
  }

  if not are_finite(points) and points.find_where(point => not point.is_finite()) is some(bad) {
    fail :point_not_finite(bad)
  }

  welded = weld(first_at_each_position(points), triangles)
  (hinges, open_edges) = match pair_up(welded, points.size) {
    some(pairs) => (pairs, List<Edge>())
    none => join(borders_of(welded))
  }

  Mesh { shape: Frozen.of(Shape { points, triangles: welded, hinges, open_edges }) }
}

pub fn Mesh.points(self) -> [Vec3<F64>] { @shape.points }

// Returns the triangles, less any that had two corners at the same position.
pub fn Mesh.triangles(self) -> [[Int; 3]] { @shape.triangles }

// Returns the edges that have an odd number of triangles, which is one at the rim of a hole. Where
// points share a position, an edge names the first of them.
pub fn Mesh.open_edges(self) -> [Edge] { @shape.open_edges }

// Only a closed mesh casts a shadow.
pub fn Mesh.is_closed(self) -> Bool { @shape.open_edges.is_empty() }

// Returns, for each point, the number of the first point at its position.
simd fn first_at_each_position(points: [Vec3<F64>]) -> List<u32> {
  var numbers = List.filled(points.size, u32(0))
  for n in 0..points.size { numbers[n] = hash(points[n]) }

  // This hash table holds each point's number plus 1, and is sparse so that most tries end at once.
  var table = List.filled(4 << u64(points.size).bit_width(), u32(0))
  last = table.size - 1
  for n in 0..Int(u32(points.size)) {
    var slot = Int(numbers[n]) & last
    while table[slot] != 0 and points[table[slot] - 1] != points[n] { slot = (slot + 1) & last }
    if table[slot] == 0 {
      (table[slot], numbers[n]) = (u32(n + 1), u32(n))
    } else {
      numbers[n] = table[slot] - 1
    }
  }

  numbers
}

simd fn are_finite(points: [Vec3<F64>]) -> Bool {
  var faults = 0
  for point in points {
    faults |= Int(point.x * 0.0 + point.y * 0.0 + point.z * 0.0 != 0.0)
  }

  faults == 0
}

inline fn hash(point: Vec3<F64>) -> u32 { mix(mix(mix(0, point.x), point.y), point.z) }

inline fn mix(so_far: u32, number: F64) -> u32 {
  bits = (number + 0.0).bits()  // Adding 0 turns -0 into 0.
  product = (so_far ^ u32.wrap(bits ^ (bits >> 29) ^ (bits >> 44))) *% scatter
  product ^ (product >> 15)
}

// This is 2^32 over the golden ratio, whose multiples are spread the most evenly.
const scatter: u32 = 0x9e37_79b1

// Has each corner name the first point at its position, and drops the triangles that this folds up.
fn weld(numbers: [u32], triangles: [[Int; 3]]) -> List<[Int; 3]> fails MeshProblem {
  var welded = List<[Int; 3]>()
  welded.reserve_exact(triangles.size)
  for n, corners in triangles {
    a = numbers.get(corners[0]) else fail :no_such_point(n)
    b = numbers.get(corners[1]) else fail :no_such_point(n)
    c = numbers.get(corners[2]) else fail :no_such_point(n)
    if a != b and b != c and c != a { welded.push([a, b, c]) }
  }

  welded
}

// A border in one word. From the top, it has 29 bits for its edge's `high`, 2 for its corner, 1 for
// whether it's rising, and 32 for its triangle. It's never 0.
inline fn packed(triangle: Int, corner: u64, start: Int, end: Int) -> u64 {
  tag = (u64.wrap(max(start, end)) <<% 3) | (corner <<% 1) | u64(start < end)
  (tag <<% 32) | u64.wrap(triangle)
}

// In a table with a slot for each point, edges with the same `high` never share a slot.
inline fn slot_of(start: Int, end: Int) -> u32 {
  (low, high) = (u32.wrap(min(start, end)), u32.wrap(max(start, end)))
  low +% (high *% scatter).rotate_left(13)
}

// Pairs up the borders of a closed mesh, many times quicker than `join` does. Returns none if the
// mesh is open, or is too large for its borders to be packed.
//
// Each border waits in its edge's slot of a table until its partner comes. If it's still there when
// another edge needs the slot, it's put aside for `join`.
simd fn pair_up(triangles: [[Int; 3]], points: Size) -> List<Hinge>? {
  if points > 1 << 29 or triangles.size > 1 << 32 { return none }
  var table = List.filled(2 << u64(points).bit_width(), u64(0)), aside = List<u64>()
  var hinges = List<Hinge>()
  hinges.reserve_exact(3 * triangles.size / 2)
  last = u32(table.size - 1)
  var borders = [[u64(0); 64]; 3], slots = [[u32(0); 64]; 3]
  for first in 0..triangles.size by 64 {
    batch = triangles[first..].first_items(64)
    for n, [a, b, c] in batch {
      borders[0][n] = packed(first + n, 0, a, b)
      borders[1][n] = packed(first + n, 1, b, c)
      borders[2][n] = packed(first + n, 2, c, a)
      slots[0][n] = slot_of(a, b) & last
      slots[1][n] = slot_of(b, c) & last
      slots[2][n] = slot_of(c, a) & last
    }

    for n in 0..batch.size {
      meet(borders[0][n], edit table[slots[0][n]], edit hinges, edit aside)
      meet(borders[1][n], edit table[slots[1][n]], edit hinges, edit aside)
      meet(borders[2][n], edit table[slots[2][n]], edit hinges, edit aside)
    }
  }

  if 2 * hinges.size == 3 * triangles.size { return hinges }
  var rest = List<Border>()
  for word in aside {
    border = unpacked(word, triangles)
    rest.push(border)
    waiting = replace(edit table[slot_of(border.edge.low, border.edge.high) & last], 0)
    if waiting != 0 { rest.push(unpacked(waiting, triangles)) }
  }

  hinges.append(join(rest).0)
  if 2 * hinges.size == 3 * triangles.size { hinges } else { none }
}

inline fn meet(border: u64, edit slot: u64, edit hinges: List<Hinge>, edit aside: List<u64>) {
  waiting = slot
  if (waiting ^ border) >> 35 == 0 {
    hinges.push(Hinge {
      first: u32.wrap(waiting),
      second: u32.wrap(border),
      corner: u8((border >> 33) & 3),
      is_twisted: ((waiting ^ border) >> 32) & 1 == 0,
    })

    slot = 0
  } else {
    if waiting != 0 { aside.push(waiting) }
    slot = border
  }
}

fn unpacked(word: u64, triangles: [[Int; 3]]) -> Border {
  border_of(triangles, u32.wrap(word), u8((word >> 33) & 3))
}

fn border_of(triangles: [[Int; 3]], triangle: u32, corner: u8) -> Border {
  (start, end) = (triangles[triangle][corner], triangles[triangle][(corner + 1) % 3])
  edge = Edge { low: min(start, end), high: max(start, end) }
  Border { edge, triangle, corner, is_rising: start < end }
}

fn borders_of(triangles: [[Int; 3]]) -> List<Border> {
  List.filled_by(3 * triangles.size, n => border_of(triangles, u32(n / 3), u8(n % 3)))
}

// Pairs up the borders along each edge, and returns the edges that have one left over. Where four
// triangles meet, any pairing gives the same shadow.
fn join(borders: [Border]) -> (List<Hinge>, List<Edge>) {
  claim every edge: Edge {
    result.1.has(edge) == (borders.count(border => border.edge == edge) % 2 == 1)
  }

  var unpaired = Map<Edge, Border>(), hinges = List<Hinge>()
  for done, border in borders {
    invariant every edge: Edge {
      unpaired.has(edge) == (borders[..done].count(each => each.edge == edge) % 2 == 1)
    }

    if unpaired.swap_remove(border.edge) is some(first) {
      hinges.push(Hinge {
        first: first.triangle,
        second: border.triangle,
        corner: border.corner,
        is_twisted: first.is_rising == border.is_rising,
      })
    } else {
      unpaired[border.edge] = border
    }
  }

  (hinges, unpaired.keys())
}
