// Why `join` and `attach` finish what the quick pass began.

part of mesh

spec fn Border.side(self) -> Side {
  (start, end) = if @is_rising { (@edge.low, @edge.high) } else { (@edge.high, @edge.low) }
  Side { triangle: @triangle, start, end }
}

spec fn sides_at(triangles: [[Int; 3]], numbers: [Int]) -> [Side] {
  numbers.map(n => side_at(triangles, n))
}

spec fn Hinge.sides(self, triangles: [[Int; 3]]) -> [Side] {
  joined(side_at(triangles, @border), @partner, @is_twisted)
}

spec fn sides_joined(triangles: [[Int; 3]], hinges: [Hinge]) -> [Side] {
  last = hinges.last() else return []
  sides_joined(triangles, hinges[..hinges.size - 1]) + last.sides(triangles)
}

// Whether the hinges so far and the borders that are left make up all of a mesh's sides.
spec fn account_for(triangles: [[Int; 3]], groups: [Hinges], left: [Side]) -> Bool {
  all = 3 * triangles.size
  every side: Side {
    hinged_before(triangles, groups, all).count_of(side) + left.count_of(side)
      == sides_before(triangles, all).count_of(side)
  }
}

proof fn sides_differ(triangles: [[Int; 3]], n: Int, side: Side) {
  require are_sound(triangles, most_parts), 0 <= n <= 3 * triangles.size
  claim sides_before(triangles, n).count_of(side) == Int(
    side.triangle >= 0
      and ((3 * side.triangle < n and side == side_at(triangles, 3 * side.triangle))
        or (3 * side.triangle + 1 < n and side == side_at(triangles, 3 * side.triangle + 1))
        or (3 * side.triangle + 2 < n and side == side_at(triangles, 3 * side.triangle + 2)))
  )

  if n > 0 { sides_differ(triangles, n - 1, side) }
}

proof fn hinges_are_even(triangles: [[Int; 3]], groups: [Hinges], n: Int, edge: Edge) {
  claim hinged_before(triangles, groups, n).count(side => side.is_along(edge)) % 2 == 0

  if n > 0 { hinges_are_even(triangles, groups, n - 1, edge) }
}

// So an edge is open just if an odd number of the borders that are left have it.
proof fn left_tell_what_is_open(triangles: [[Int; 3]], groups: [Hinges], left: [Side], edge: Edge) {
  require account_for(triangles, groups, left)
  claim is_open(triangles, edge) == (left.count(side => side.is_along(edge)) % 2 == 1)

  hinged = hinged_before(triangles, groups, 3 * triangles.size)
  all = sides_before(triangles, 3 * triangles.size)
  prove is_permutation(hinged + left, all)
  hinges_are_even(triangles, groups, 3 * triangles.size, edge)
}

spec fn differ_only_at(before: [Hinges], after: [Hinges], border: Int) -> Bool {
  after.size == before.size and every n in 0..48 * before.size {
    n == border
      or (partner_at(after, n) == partner_at(before, n)
        and is_twisted_at(after, n) == is_twisted_at(before, n))
  }
}

proof fn one_hinge_changes(
  triangles: [[Int; 3]],
  before: [Hinges],
  after: [Hinges],
  border: Int,
  n: Int,
  side: Side,
) {
  require differ_only_at(before, after, border), border >= 0
  claim hinged_before(triangles, after, n).count_of(side)
      - hinged_before(triangles, before, n).count_of(side)
    == if border < n {
      hinge_at(triangles, after, border).count_of(side)
        - hinge_at(triangles, before, border).count_of(side)
    } else {
      0
    }

  if n > 0 {
    one_hinge_changes(triangles, before, after, border, n - 1, side)
  }
}

proof fn hinge_is_counted(
  triangles: [[Int; 3]],
  groups: [Hinges],
  border: Int,
  n: Int,
  side: Side,
) {
  require 0 <= border < n
  claim hinged_before(triangles, groups, n).count_of(side)
    >= hinge_at(triangles, groups, border).count_of(side)

  if border < n - 1 { hinge_is_counted(triangles, groups, border, n - 1, side) }
}

proof fn later_hinges_add(triangles: [[Int; 3]], hinges: [Hinge], n: Int, side: Side) {
  require 0 <= n <= hinges.size
  claim sides_joined(triangles, hinges[..n]).count_of(side)
    <= sides_joined(triangles, hinges).count_of(side)
  decreases hinges.size - n

  if n < hinges.size { later_hinges_add(triangles, hinges, n + 1, side) }
}
