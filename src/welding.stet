// Joins the points of a mesh that are at the same position.

part of mesh

// Returns the number of the first point that's at the same position as point n.
pub spec fn first_at(points: [Vec3<F64>], n: Int) -> Int {
  claim if 0 <= n < points.size { 0 <= result <= n }

  if not (0 <= n < points.size) { return n }
  points[..n].find_where(point => point == points[n]) else n
}

pub spec fn has_corners_below(corners: [Int; 3], end: Int) -> Bool {
  0 <= corners[0] < end and 0 <= corners[1] < end and 0 <= corners[2] < end
}

// Whether a triangle has three different corners.
pub spec fn is_whole(corners: [Int; 3]) -> Bool {
  corners[0] != corners[1] and corners[1] != corners[2] and corners[2] != corners[0]
}

// What's left of a triangle once each corner names the first point at its position.
pub spec fn left_of(points: [Vec3<F64>], corners: [Int; 3]) -> [[Int; 3]] {
  moved = [first_at(points, corners[0]), first_at(points, corners[1]), first_at(points, corners[2])]
  if is_whole(moved) { [moved] } else { [] }
}

pub spec fn after_welding(points: [Vec3<F64>], triangles: [[Int; 3]]) -> [[Int; 3]] {
  triangles.flat_map(corners => left_of(points, corners))
}

// For each point, `numbers` has the first point at its position. `repeats` lists the points for
// which that's another.
data Firsts { numbers: List<u32>, repeats: List<Int> }

spec fn Firsts.lists_repeats(self, end: Int) -> Bool {
  end <= @numbers.size
    and (every j in 0..@repeats.size {
      0 <= @repeats[j] < end and every i in 0..j { @repeats[i] < @repeats[j] }
    })
    and (every n in 0..end { @numbers[n] == n or @repeats.has(n) })
}

// Whether a search that wraps around passes a slot on its way from `start` to `end`.
spec fn passes(start: Int, slot: Int, end: Int) -> Bool {
  if start <= end { start <= slot < end } else { slot >= start or slot < end }
}

// Whether a search from `home` comes to `slot` before it comes to an empty one.
spec fn leads_to(table: [u32], home: Int, slot: Int) -> Bool {
  every other in 0..table.size {
    if passes(home, other, slot) { table[other] != 0 }
  }
}

simd fn first_at_each_position(points: [Vec3<F64>]) -> Firsts {
  proved require points.size <= most_parts
  claim result.numbers.size == points.size and result.lists_repeats(points.size)
  claim every n in 0..points.size { result.numbers[n] == first_at(points, n) }

  var numbers = List<u32>(), repeats = List<Int>()
  numbers.reserve_exact(points.size)
  for n, point in points {
    invariant numbers.size == n and every m in 0..n { numbers[m] == hash(points[m]) }

    numbers.push(hash(point))
  }

  // This hash table holds each point's number plus 1, and is sparse so that most tries end at once.
  var table = List.filled(4 << u64(points.size).bit_width(), u32(0))
  last = table.size - 1
  spec var slots: [Int] = []
  for n in 0..Int(u32(numbers.size)) {
    invariant numbers.size == points.size and table.size == last + 1 and slots.size == n
    invariant table.count(held => held != 0) <= n
    invariant every m in n..points.size { numbers[m] == hash(points[m]) }
    invariant every m in 0..n { numbers[m] == first_at(points, m) }
    invariant every held in table { held <= n and (held == 0 or numbers[held - 1] == held - 1) }
    invariant every m in 0..n { 0 <= slots[m] <= last and table[slots[m]] == numbers[m] + 1 }

    // Slots are never emptied, so a search finds each earlier point's first again.
    invariant every m in 0..n { leads_to(table, Int(hash(points[m])) & last, slots[m]) }

    var slot = Int(numbers[n]) & last
    spec home = slot
    prove table.has(0)
    spec gap = table.find(0) else 0
    while table[slot] != 0 and points[table[slot] - 1] != points[n] {
      decreases if slot <= gap { gap - slot } else { gap - slot + table.size }
      invariant every other in 0..table.size {
        if passes(home, other, slot) { table[other] != 0 and points[table[other] - 1] != points[n] }
      }

      slot = if slot == last { 0 } else { slot + 1 }
    }

    spec slots += [slot]
    if table[slot] == 0 {
      // An earlier point at this position would have been on the way here.
      prove every m in 0..n { points[m] != points[n] } by { same_hash(points[m], points[n]) }
      (table[slot], numbers[n]) = (u32(n + 1), u32(n))
    } else {
      prove first_at(points, n) == table[slot] - 1
      numbers[n] = table[slot] - 1
      repeats.push(n)
    }
  }

  Firsts { numbers, repeats }
}

simd fn are_finite(points: [Vec3<F64>]) -> Bool {
  claim result == points.all(point => point.is_finite())

  var faults = 0
  for n, point in points {
    invariant 0 <= faults <= 1 and (faults == 0) == points[..n].all(each => each.is_finite())

    faults |= Int(point.x * 0.0 + point.y * 0.0 + point.z * 0.0 != 0.0)
  }

  faults == 0
}

inline fn hash(point: Vec3<F64>) -> u32 { mix(mix(mix(0, point.x), point.y), point.z) }

proof fn same_hash(a: Vec3<F64>, b: Vec3<F64>) {
  claim if a == b { hash(a) == hash(b) }

  prove if a == b { identical(a.x + 0.0, b.x + 0.0) }
  prove if a == b { identical(a.y + 0.0, b.y + 0.0) }
  prove if a == b { identical(a.z + 0.0, b.z + 0.0) }
}

inline fn mix(so_far: u32, number: F64) -> u32 {
  bits = (number + 0.0).bits()  // Adding 0 turns -0 into 0.
  product = (so_far ^ u32.wrap(bits ^ (bits >> 29) ^ (bits >> 44))) *% scatter
  product ^ (product >> 15)
}

// This is 2^32 over the golden ratio, whose multiples are spread the most evenly.
const scatter: u32 = 0x9e37_79b1

data Welded { triangles: List<[Int; 3]>, is_changed: Bool }

// Has each corner name the first point at its position, and drops the triangles that this folds up.
simd fn weld(points: [Vec3<F64>], triangles: [[Int; 3]]) -> Welded fails MeshProblem {
  proved require points.size <= most_parts
  claim succeeds == every corners in triangles { has_corners_below(corners, points.size) }
  claim succeeds or fails :no_such_point(_)
  claim if succeeds { result.triangles == after_welding(points, triangles) }
  claim if succeeds { result.triangles.size <= triangles.size }
  claim if succeeds { result.is_changed or result.triangles == triangles }

  firsts = first_at_each_position(points)
  var kept = List<[Int; 3]>(), is_changed = false
  kept.reserve_exact(triangles.size)
  for first in 0..triangles.size by 64 {
    invariant every corners in triangles[..first] { has_corners_below(corners, points.size) }
    invariant kept == after_welding(points, triangles[..first])
    invariant is_changed or kept == triangles[..first]

    group = triangles[first..].first_items(64)
    if firsts.leaves_alone(group) {
      proof nothing_to_weld(points, group)
      kept.extend(group)
      continue
    }

    for n, corners in group {
      invariant every each in triangles[..first + n] { has_corners_below(each, points.size) }
      invariant kept == after_welding(points, triangles[..first + n])
      invariant is_changed or kept == triangles[..first + n]

      a = firsts.numbers.get(corners[0]) else fail :no_such_point(first + n)
      b = firsts.numbers.get(corners[1]) else fail :no_such_point(first + n)
      c = firsts.numbers.get(corners[2]) else fail :no_such_point(first + n)
      if [Int(a), b, c] != corners { is_changed = true }
      if a != b and b != c and c != a { kept.push([a, b, c]) } else { is_changed = true }
    }
  }

  Welded { is_changed, triangles: kept }
}

proof fn nothing_to_weld(points: [Vec3<F64>], triangles: [[Int; 3]]) {
  require every corners in triangles { left_of(points, corners) == [corners] }
  claim after_welding(points, triangles) == triangles
}

// Whether some triangles are sound, and only name a stretch of points that has no repeats.
inline fn Firsts.leaves_alone(self, triangles: [[Int; 3]]) -> Bool {
  proved require @lists_repeats(@numbers.size)
  claim if result {
    every corners in triangles {
      has_corners_below(corners, @numbers.size)
        and is_whole(corners)
        and @numbers[corners[0]] == corners[0]
        and @numbers[corners[1]] == corners[1]
        and @numbers[corners[2]] == corners[2]
    }
  }

  var low = Int.max_value(), high = 0, folded = 0
  for n, [a, b, c] in triangles {
    invariant every corners in triangles[..n] {
      low <= corners[0] <= high
        and low <= corners[1] <= high
        and low <= corners[2] <= high
        and (folded != 0 or is_whole(corners))
    }

    (low, high) = (min(low, min(a, min(b, c))), max(high, max(a, max(b, c))))
    folded |= Int((a == b) | (b == c) | (c == a))
  }

  next_repeat = @repeats.get(@repeats.partition_point(n => n < low)) else @numbers.size
  folded == 0 and low >= 0 and high < next_repeat
}

// Of some items, one for each triangle, these are those of the triangles in `after_welding`.
pub spec fn left_by_welding<T: Exact>(
  points: [Vec3<F64>],
  triangles: [[Int; 3]],
  items: [T],
) -> [T] {
  last = triangles.size - 1
  if not (0 <= last < items.size) { return [] }
  left_by_welding(points, triangles[..last], items)
    + if left_of(points, triangles[last]).is_empty() { [] } else { [items[last]] }
}

proof fn one_for_each_triangle<T: Exact>(points: [Vec3<F64>], triangles: [[Int; 3]], items: [T]) {
  require triangles.size <= items.size

  spec kept = left_by_welding(points, triangles, items)
  claim kept.size == after_welding(points, triangles).size and kept.size <= triangles.size
  claim if kept.size == triangles.size { identical(kept, items[..triangles.size]) }

  if not triangles.is_empty() {
    one_for_each_triangle(points, triangles[..triangles.size - 1], items)
  }
}

// Returns the items of the `count` triangles that welding keeps.
fn without_folded<T: Plain>(
  points: [Vec3<F64>],
  triangles: [[Int; 3]],
  items: [T],
  count: Int,
) -> List<T> {
  proved require items.size == triangles.size and points.all(point => point.is_finite())
  proved require every corners in triangles { has_corners_below(corners, points.size) }
  proved require count == after_welding(points, triangles).size
  claim identical(result, left_by_welding(points, triangles, items))

  proof one_for_each_triangle(points, triangles, items)
  if count == triangles.size { return copy items }
  var kept = List<T>()
  for n, [a, b, c] in triangles {
    invariant identical(kept, left_by_welding(points, triangles[..n], items))

    if points[a] != points[b] and points[b] != points[c] and points[c] != points[a] {
      kept.push(items[n])
    }
  }

  kept
}
