// Joins the points of a mesh that are at the same position.

part of mesh

// For each point, `numbers` has the first point at its position. `repeats` lists the points for
// which that's another.
data Firsts { numbers: List<u32>, repeats: List<Int> }

simd fn first_at_each_position(points: [Vec3<F64>]) -> Firsts {
  var numbers = List<u32>(), repeats = List<Int>()
  numbers.reserve_exact(points.size)
  for point in points { numbers.push(hash(point)) }

  // This hash table holds each point's number plus 1, and is sparse so that most tries end at once.
  var table = List.filled(4 << u64(points.size).bit_width(), u32(0))
  last = table.size - 1
  for n in 0..Int(u32(numbers.size)) {
    var slot = Int(numbers[n]) & last
    while table[slot] != 0 and points[table[slot] - 1] != points[n] { slot = (slot + 1) & last }
    if table[slot] == 0 {
      (table[slot], numbers[n]) = (u32(n + 1), u32(n))
    } else {
      numbers[n] = table[slot] - 1
      repeats.push(n)
    }
  }

  Firsts { numbers, repeats }
}

simd fn are_finite(points: [Vec3<F64>]) -> Bool {
  var faults = 0
  for point in points {
    faults |= Int(point.x * 0.0 + point.y * 0.0 + point.z * 0.0 != 0.0)
  }

  faults == 0
}

inline fn hash(point: Vec3<F64>) -> u32 { mix(mix(mix(0, point.x), point.y), point.z) }

inline fn mix(so_far: u32, number: F64) -> u32 {
  bits = (number + 0.0).bits()  // Adding 0 turns -0 into 0.
  product = (so_far ^ u32.wrap(bits ^ (bits >> 29) ^ (bits >> 44))) *% scatter
  product ^ (product >> 15)
}

// This is 2^32 over the golden ratio, whose multiples are spread the most evenly.
const scatter: u32 = 0x9e37_79b1

data Welded { triangles: List<[Int; 3]>, is_changed: Bool }

// Has each corner name the first point at its position, and drops the triangles that this folds up.
simd fn weld(points: [Vec3<F64>], triangles: [[Int; 3]]) -> Welded fails MeshProblem {
  firsts = first_at_each_position(points)
  var welded = List<[Int; 3]>(), is_changed = false
  welded.reserve_exact(triangles.size)
  for first in 0..triangles.size by 64 {
    group = triangles[first..].first_items(64)
    if firsts.leaves_alone(group) {
      welded.extend(group)
      continue
    }

    for n, corners in group {
      a = firsts.numbers.get(corners[0]) else fail :no_such_point(first + n)
      b = firsts.numbers.get(corners[1]) else fail :no_such_point(first + n)
      c = firsts.numbers.get(corners[2]) else fail :no_such_point(first + n)
      if [Int(a), b, c] != corners { is_changed = true }
      if a != b and b != c and c != a { welded.push([a, b, c]) }
    }
  }

  Welded { is_changed: is_changed or welded.size < triangles.size, triangles: welded }
}

// Whether some triangles are sound, and only name a stretch of points that has no repeats.
inline fn Firsts.leaves_alone(self, triangles: [[Int; 3]]) -> Bool {
  var low = Int.max_value(), high = 0, folded = 0
  for [a, b, c] in triangles {
    (low, high) = (min(low, min(a, min(b, c))), max(high, max(a, max(b, c))))
    folded |= Int((a == b) | (b == c) | (c == a))
  }

  next_repeat = @repeats.get(@repeats.partition_point(n => n < low)) else @numbers.size
  folded == 0 and low >= 0 and high < next_repeat
}
