// Finds the triangles that meet at each edge of a mesh.

part of mesh

// One triangle's use of an edge. It's rising if the triangle runs along it from `low` to `high`.
data Border { edge: Edge, triangle: Int, is_rising: Bool }

// Borders are numbered from 0, three to a triangle. Each runs from one corner to the next.
fn border_of(triangles: [[Int; 3]], number: Int) -> Border {
  (triangle, corner) = (number / 3, number % 3)
  (start, end) = (triangles[triangle][corner], triangles[triangle][(corner + 1) % 3])
  Border {
    edge: Edge { low: min(start, end), high: max(start, end) },
    triangle,
    is_rising: start < end,
  }
}

// Two triangles that meet at an edge: one's `border`, and its `partner`. Only a hinge can be part
// of a silhouette. It's twisted if both run along the edge in the same direction.
data Hinge { border: Int, partner: u32, is_twisted: Bool }

// The hinges of 16 triangles in a row. A hinge is kept at just one of its two borders, and the
// other has its own triangle as its partner.
pub data Hinges { partners: [[u32; 16]; 3], twisted: [u16; 3] }

inline fn Hinges.unjoined(first: Int) -> Hinges {
  var themselves = [u32(0); 16]
  for k in 0..16 { themselves[k] = u32(first) | u32(k) }
  Hinges { partners: [themselves; 3], twisted: [0; 3] }
}

fn attach(edit groups: [Hinges], hinge: Hinge) {
  proved require 0 <= hinge.border < 48 * groups.size and not is_twisted_at(groups, hinge.border)
  claim partner_at(groups, hinge.border) == hinge.partner
  claim is_twisted_at(groups, hinge.border) == hinge.is_twisted
  claim differ_only_at(old groups, groups, hinge.border)

  (triangle, corner) = (hinge.border / 3, hinge.border % 3)
  edit group = groups[triangle / 16]
  group.partners[corner][triangle % 16] = hinge.partner
  group.twisted[corner] |= u16(hinge.is_twisted) << (triangle % 16)
}

// A border in one word. From the top, it has 29 bits for its edge's `high`, 2 for its corner, 1 for
// whether it's rising, and 32 for its triangle. It's never 0.
inline fn packed(triangle: u32, corner: u32, start: u32, end: u32) -> u64 {
  (u64((max(start, end) <<% 3) | (corner << 1) | u32(start < end)) << 32) | triangle
}

inline fn number_in(word: u64) -> Int { 3 * Int(u32.wrap(word)) + Int((word >> 33) & 3) }

// In a table with a slot for each point, edges with the same `high` never share a slot.
inline fn slot_of(start: u32, end: u32) -> u32 {
  min(start, end) +% (max(start, end) *% scatter).rotate_left(13)
}

// A quick pass that pairs up nearly all of a closed mesh's borders. Each waits in its edge's slot
// of a table until another comes. That's usually its partner. If not, both are put `aside`, and so
// is any that's still waiting at the end.
type Pairing { groups: List<Hinges>, aside: List<u64> }

// The triangles may be unsound, though the result is then of no use.
fn Pairing.start(triangles: [[Int; 3]], points: Size) -> Pairing {
  require triangles.size <= most_parts, points <= most_parts
  tested claim if are_sound(triangles, points) { result.is_of(triangles) }

  var table = List.filled(16 << u64(points / 8).bit_width(), u64(0))
  var pairing = Pairing { groups: [], aside: [] }, arrivals = List<Arrivals>()
  pairing.groups.reserve_exact(triangles.size.ceil_div(16))
  arrivals.reserve_exact(min(triangles.size, 128).ceil_div(16))
  for first in 0..triangles.size by 128 {
    stretch = triangles[first..].first_items(128)
    pack(stretch, first, u32(table.size - 1), edit arrivals)
    for n, edit group in arrivals { group.meet(min(stretch.size - 16 * n, 16), edit table) }

    pairing.add(arrivals)
  }

  add_waiting(edit pairing.aside, table)
  pairing
}

simd fn add_waiting(edit aside: List<u64>, table: [u64]) {
  for first in 0..table.size by 16 {
    words = table[first..][..16]
    lanes.each_bit(masks.bitmask_x16(k => words[k] != 0), k => aside.push(words[k]))
  }
}

// The packed borders from each corner of 16 triangles, their slots, and what they `met` there.
data Arrivals { borders: [[u64; 16]; 3], slots: [[u32; 16]; 3], met: [[u64; 16]; 3] }

// Makes `arrivals` those of some triangles, whose numbers start at `first`.
simd fn pack(triangles: [[Int; 3]], first: Int, last_slot: u32, edit arrivals: List<Arrivals>) {
  arrivals.clear()
  whole = triangles.size - triangles.size % 16
  var tail = [[0; 3]; 16]
  tail[..triangles.size - whole].copy_from(triangles[whole..])
  for at in 0..triangles.size by 16 {
    sixteen = if at < whole { triangles[at..][..16] } else { tail[..] }
    var ends = [[u32(0); 16]; 3], borders = [[u64(0); 16]; 3], slots = [[u32(0); 16]; 3]
    for k in 0..16 {
      // Only an unsound triangle's corners can wrap.
      [a, b, c] = sixteen[k]
      (ends[0][k], ends[1][k], ends[2][k]) = (u32.wrap(a), u32.wrap(b), u32.wrap(c))
    }

    number = u32(first + at)
    for corner in 0..3 {
      for k in 0..16 {
        (start, end) = (ends[corner][k], ends[(corner + 1) % 3][k])
        borders[corner][k] = packed(number | u32(k), u32(corner), start, end)
        slots[corner][k] = slot_of(start, end) & last_slot
      }
    }

    arrivals.push(Arrivals { borders, slots, met: [[0; 16]; 3] })
  }
}

fn Arrivals.meet(edit self, count: Int, edit table: [u64]) {
  for k in 0..count {
    @met[0][k] = meet(@borders[0][k], edit table[@slots[0][k]])
    @met[1][k] = meet(@borders[1][k], edit table[@slots[1][k]])
    @met[2][k] = meet(@borders[2][k], edit table[@slots[2][k]])
  }
}

// Makes hinges of the borders that met their partners, and puts aside those that met strangers.
simd fn Pairing.add(edit self, arrivals: [Arrivals]) {
  for arrived in arrivals {
    var group = Hinges.unjoined(16 * @groups.size), strangers = [u16(0); 3]
    for corner in 0..3 {
      (mine, theirs) = (arrived.borders[corner], arrived.met[corner])
      meetings = masks.bitmask_x16(k => theirs[k] != 0)
      paired = meetings & masks.bitmask_x16(k => (mine[k] ^ theirs[k]) >> 35 == 0)
      for k in 0..16 {
        group.partners[corner][k] =
          u32.wrap(if lanes.has_bit(paired, k) { theirs[k] } else { mine[k] })
      }

      group.twisted[corner] =
        paired & masks.bitmask_x16(k => (mine[k] ^ theirs[k]) & (1 << 32) == 0)
      strangers[corner] = meetings & ~paired
    }

    @groups.push(group)
    lanes.each_bit(strangers[0] | strangers[1] | strangers[2], k => {
      for corner in 0..3 {
        if lanes.has_bit(strangers[corner], k) {
          @aside.extend([arrived.borders[corner][k], arrived.met[corner][k]])
        }
      }
    })
  }
}

// Takes the border that's waiting in a slot, or returns 0 and leaves this one there.
inline fn meet(border: u64, edit slot: u64) -> u64 {
  waiting = slot
  slot = if waiting == 0 { border } else { 0 }
  waiting
}

// Pairs up the borders that were put aside. Returns the mesh's hinges if it's
// closed, and otherwise its open edges.
fn Pairing.finish(take self, triangles: [[Int; 3]]) -> (List<Hinges>, List<Edge>) {
  proved require are_sound(triangles, most_parts) and @is_of(triangles)
  claim every edge: Edge { result.1.has(edge) == is_open(triangles, edge) }
  claim if result.1.is_empty() { join_every_side(triangles, result.0) }

  rest = @aside.map(word => number_in(word))
  (hinges, open_edges) = join(triangles, rest)
  prove every edge: Edge { open_edges.has(edge) == is_open(triangles, edge) } by {
    left_tell_what_is_open(triangles, @groups, sides_at(triangles, rest), edge)
  }

  if not open_edges.is_empty() { return ([], open_edges) }
  attach_all(edit @groups, hinges, triangles)
  (take @groups, [])
}

spec fn Pairing.is_of(self, triangles: [[Int; 3]]) -> Bool {
  are_tidy(triangles, @groups)
    and (every word in @aside { number_in(word) < 3 * triangles.size })
    and account_for(triangles, @groups, sides_at(triangles, @aside.map(word => number_in(word))))
}

fn attach_all(edit groups: [Hinges], hinges: [Hinge], triangles: [[Int; 3]]) {
  proved require are_sound(triangles, most_parts) and are_tidy(triangles, groups)
  proved require every hinge in hinges {
    0 <= hinge.border < 3 * triangles.size and hinge.partner < triangles.size
  }

  proved require account_for(triangles, groups, sides_joined(triangles, hinges))
  claim join_every_side(triangles, groups)

  spec all = 3 * triangles.size
  for done, hinge in hinges {
    invariant are_tidy(triangles, groups)
    invariant every side: Side {
      hinged_before(triangles, groups, all).count_of(side)
        == hinged_before(triangles, old groups, all).count_of(side)
          + sides_joined(triangles, hinges[..done]).count_of(side)
    }

    // No side comes twice, so this border has no hinge yet, and isn't its own partner.
    spec before = groups
    spec own = side_at(triangles, hinge.border)
    prove hinges[..done + 1][..done] == hinges[..done]
    prove sides_joined(triangles, hinges[..done + 1])
      == sides_joined(triangles, hinges[..done]) + hinge.sides(triangles)
    prove every side: Side {
      hinged_before(triangles, groups, all).count_of(side) + hinge.sides(triangles).count_of(side)
        <= sides_before(triangles, all).count_of(side)
    } by {
      later_hinges_add(triangles, hinges, done + 1, side)
    }

    prove partner_at(groups, hinge.border) == hinge.border / 3 by {
      sides_differ(triangles, all, own)
      hinge_is_counted(triangles, groups, hinge.border, all, own)
    }

    prove hinge.partner != hinge.border / 3 by {
      sides_differ(triangles, all, own)
      sides_differ(triangles, all, hinge.sides(triangles)[1])
    }

    attach(edit groups, hinge)
    prove every side: Side {
      hinged_before(triangles, groups, all).count_of(side)
        == hinged_before(triangles, before, all).count_of(side)
          + hinge.sides(triangles).count_of(side)
    } by {
      one_hinge_changes(triangles, before, groups, hinge.border, all, side)
    }
  }
}

// Pairs up some borders along each edge, and returns the edges that have one left over. Where four
// triangles meet, any pairing gives the same shadow.
fn join(triangles: [[Int; 3]], numbers: [Int]) -> (List<Hinge>, List<Edge>) {
  proved require are_sound(triangles, most_parts)
  proved require every n in numbers { 0 <= n < 3 * triangles.size }
  claim every edge: Edge {
    result.1.has(edge) == (sides_at(triangles, numbers).count(side => side.is_along(edge)) % 2 == 1)
  }

  claim every hinge in result.0 {
    0 <= hinge.border < 3 * triangles.size and hinge.partner < triangles.size
  }

  claim if result.1.is_empty() {
    every side: Side {
      sides_joined(triangles, result.0).count_of(side)
        == sides_at(triangles, numbers).count_of(side)
    }
  }

  var unpaired = Map<Edge, Border>(), hinges = List<Hinge>()
  for done, number in numbers {
    invariant every edge: Edge {
      unpaired.has(edge)
        == (sides_at(triangles, numbers[..done]).count(side => side.is_along(edge)) % 2 == 1)
    }

    invariant every edge, waiting in unpaired {
      waiting.edge == edge and edge.low < edge.high and 0 <= waiting.triangle < triangles.size
    }

    invariant every hinge in hinges {
      0 <= hinge.border < 3 * triangles.size and hinge.partner < triangles.size
    }

    invariant every side: Side {
      sides_joined(triangles, hinges).count_of(side)
          + unpaired.values().count(waiting => waiting.side() == side)
        == sides_at(triangles, numbers[..done]).count_of(side)
    }

    border = border_of(triangles, number)
    prove border.side() == side_at(triangles, number)
    prove sides_at(triangles, numbers[..done + 1])
      == sides_at(triangles, numbers[..done]) + [border.side()]
    if unpaired.swap_remove(border.edge) is some(first) {
      is_twisted = first.is_rising == border.is_rising
      spec before = hinges
      hinges.push(Hinge { border: number, partner: u32(first.triangle), is_twisted })
      prove hinges[..hinges.size - 1] == before
      prove sides_joined(triangles, hinges)
        == sides_joined(triangles, before) + [border.side(), first.side()]
    } else {
      unpaired[border.edge] = border
    }
  }

  (hinges, unpaired.keys())
}
