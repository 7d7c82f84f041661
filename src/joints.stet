// What it means for a mesh's triangles to be joined. This is only for claims.

part of mesh

// Triangles that `Mesh.new` might keep, for a mesh with this many points.
pub spec fn are_sound(triangles: [[Int; 3]], points: Int) -> Bool {
  triangles.size <= most_parts
    and points <= most_parts
    and every corners in triangles { has_corners_below(corners, points) and is_whole(corners) }
}

// A triangle's side, from one of its points to the next.
pub spec data Side { triangle: Int, start: Int, end: Int }

pub spec fn Side.is_along(self, edge: Edge) -> Bool {
  min(@start, @end) == edge.low and max(@start, @end) == edge.high
}

pub spec fn side_at(triangles: [[Int; 3]], n: Int) -> Side {
  if not (0 <= n < 3 * triangles.size) { return Side { triangle: -1, start: 0, end: 0 } }
  corners = triangles[n / 3]
  Side { triangle: n / 3, start: corners[n % 3], end: corners[(n % 3 + 1) % 3] }
}

// Returns a mesh's first n sides.
pub spec fn sides_before(triangles: [[Int; 3]], n: Int) -> [Side] {
  if n <= 0 { [] } else { sides_before(triangles, n - 1) + [side_at(triangles, n - 1)] }
}

pub spec fn is_open(triangles: [[Int; 3]], edge: Edge) -> Bool {
  sides_before(triangles, 3 * triangles.size).count(side => side.is_along(edge)) % 2 == 1
}

// Returns the two sides that a hinge says it joins.
pub spec fn joined(own: Side, partner: Int, is_twisted: Bool) -> [Side] {
  (start, end) = if is_twisted { (own.start, own.end) } else { (own.end, own.start) }
  [own, Side { triangle: partner, start, end }]
}

pub spec fn partner_at(groups: [Hinges], n: Int) -> Int {
  if 0 <= n < 48 * groups.size { groups[n / 48].partners[n % 3][n / 3 % 16] } else { n / 3 }
}

pub spec fn is_twisted_at(groups: [Hinges], n: Int) -> Bool {
  0 <= n < 48 * groups.size and lanes.has_bit(groups[n / 48].twisted[n % 3], n / 3 % 16)
}

pub spec fn hinge_at(triangles: [[Int; 3]], groups: [Hinges], n: Int) -> [Side] {
  if partner_at(groups, n) == n / 3 { return [] }
  joined(side_at(triangles, n), partner_at(groups, n), is_twisted_at(groups, n))
}

// Returns the sides that are joined by the hinges at a mesh's first n borders.
pub spec fn hinged_before(triangles: [[Int; 3]], groups: [Hinges], n: Int) -> [Side] {
  if n <= 0 {
    []
  } else {
    hinged_before(triangles, groups, n - 1) + hinge_at(triangles, groups, n - 1)
  }
}

// There's a lane for each triangle. A border with no hinge isn't twisted, and a spare lane has
// none.
pub spec fn are_tidy(triangles: [[Int; 3]], groups: [Hinges]) -> Bool {
  groups.size == (triangles.size + 15) / 16 and every n in 0..48 * groups.size {
    if partner_at(groups, n) == n / 3 {
      not is_twisted_at(groups, n)
    } else {
      n < 3 * triangles.size and partner_at(groups, n) < triangles.size
    }
  }
}

// Whether some hinges use each side of each triangle once, and nothing else.
pub spec fn join_every_side(triangles: [[Int; 3]], groups: [Hinges]) -> Bool {
  are_tidy(triangles, groups)
    and is_permutation(
      hinged_before(triangles, groups, 3 * triangles.size),
      sides_before(triangles, 3 * triangles.size),
    )
}

// The same as `are_tidy`, said of one group's lanes.
pub proof fn lanes_are_tidy(triangles: [[Int; 3]], groups: [Hinges], n: Int) {
  require are_tidy(triangles, groups), 0 <= n < groups.size
  claim every corner in 0..3 {
    every k in 0..16 {
      if 16 * n + k < triangles.size {
        groups[n].partners[corner][k] < triangles.size
      } else {
        groups[n].partners[corner][k] == 16 * n + k
          and not lanes.has_bit(groups[n].twisted[corner], k)
      }
    }
  }

  prove every corner in 0..3 {
    every k in 0..16 {
      partner_at(groups, 48 * n + 3 * k + corner) == groups[n].partners[corner][k]
        and is_twisted_at(groups, 48 * n + 3 * k + corner)
          == lanes.has_bit(groups[n].twisted[corner], k)
    }
  }
}
