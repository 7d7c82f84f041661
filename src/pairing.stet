// Finds the triangles that meet at each edge of a mesh.

part of mesh

// One triangle's use of an edge. It's rising if the triangle runs along it from `low` to `high`.
data Border { edge: Edge, triangle: Int, is_rising: Bool }

// Borders are numbered from 0, three to a triangle. Each runs from one corner to the next.
fn border_of(triangles: [[Int; 3]], number: Int) -> Border {
  proved require 0 <= number < 3 * triangles.size

  (triangle, corner) = (number / 3, number % 3)
  (start, end) = (triangles[triangle][corner], triangles[triangle][(corner + 1) % 3])
  Border {
    edge: Edge { low: min(start, end), high: max(start, end) },
    triangle,
    is_rising: start < end,
  }
}

// Two triangles that meet at an edge: one's `border`, and its `partner`. Only a hinge can be part
// of a silhouette. It's twisted if both run along the edge in the same direction.
data Hinge { border: Int, partner: u32, is_twisted: Bool }

// The hinges of 16 triangles in a row. A hinge is kept at just one of its two borders, and the
// other has its own triangle as its partner.
pub data Hinges { partners: [[u32; 16]; 3], twisted: [u16; 3] }

fn attach(edit groups: [Hinges], hinge: Hinge) {
  proved require 0 <= hinge.border < 48 * groups.size and not is_twisted_at(groups, hinge.border)
  claim partner_at(groups, hinge.border) == hinge.partner
  claim is_twisted_at(groups, hinge.border) == hinge.is_twisted
  claim differ_only_at(old groups, groups, hinge.border)

  (triangle, corner) = (hinge.border / 3, hinge.border % 3)
  edit group = groups[triangle / 16]
  group.partners[corner][triangle % 16] = hinge.partner
  group.twisted[corner] |= u16(hinge.is_twisted) << (triangle % 16)
}

// A border in one word. From the top, it has 29 bits for its edge's `high`, 2 for its corner, 1 for
// whether it's rising, and 32 for its triangle. It's never 0.
inline fn packed(triangle: u32, corner: u32, start: u32, end: u32) -> u64 {
  (u64((max(start, end) <<% 3) | (corner << 1) | u32(start < end)) << 32) | triangle
}

inline fn number_in(word: u64) -> Int { 3 * Int(u32.wrap(word)) + Int((word >> 33) & 3) }

// In a table with a slot for each point, edges with the same `high` never share a slot.
inline fn slot_of(start: u32, end: u32) -> u32 {
  min(start, end) +% (max(start, end) *% scatter).rotate_left(13)
}

// A quick pass that pairs up nearly all of a closed mesh's borders. Each waits in its edge's slot
// of a table until another comes. That's usually its partner. If not, both are put `aside`, and so
// is any that's still waiting at the end.
type Pairing { groups: List<Hinges>, aside: List<u64> }

// The triangles may be unsound, though the result is then of no use.
fn Pairing.start(triangles: [[Int; 3]], points: Size) -> Pairing {
  require triangles.size <= most_parts, points <= most_parts
  claim if are_sound(triangles, points) { result.is_of(triangles) }

  var table = List.filled(16 << u64(points / 8).bit_width(), u64(0))
  last_slot = u32(table.size - 1)
  var pairing = Pairing { groups: [], aside: [] }, arrivals = List<Arrivals>()
  pairing.groups.reserve_exact(triangles.size.ceil_div(16))
  arrivals.reserve_exact(min(triangles.size, 128).ceil_div(16))
  for first in 0..triangles.size by 128 {
    invariant 16 * pairing.groups.size == first and pairing.keeps_up(triangles, last_slot)

    // The table is the one in the replay, which proofs/meeting.stet reasons about.
    invariant table == table_after(triangles, last_slot, 3 * first)

    pack(triangles, first, last_slot, edit arrivals)
    meet_all(edit arrivals, edit table, triangles, first)
    pairing.add(arrivals, proof_only(triangles), proof_only(last_slot))
  }

  add_waiting(edit pairing.aside, table)
  prove if are_sound(triangles, points) { pairing.is_of(triangles) } by {
    replay_is_sound(triangles, last_slot, points, pairing)
  }

  pairing
}

simd fn add_waiting(edit aside: List<u64>, table: [u64]) {
  proved require table.size % 16 == 0
  claim aside == old aside + table.filter(word => word != 0)

  for first in 0..table.size by 16 {
    words = table[first..][..16]
    if masks.bitmask_x16(k => words[k] != 0) == 0 { continue }

    spec before = aside
    for k, word in words {
      invariant aside == before + words[..k].filter(each => each != 0)

      if word != 0 { aside.push(word) }
    }
  }
}

// The packed borders from each corner of 16 triangles, their slots, and what they `met` there.
data Arrivals { borders: [[u64; 16]; 3], slots: [[u32; 16]; 3], met: [[u64; 16]; 3] }

// Makes `arrivals` those of the 128 triangles from `first`, or as many as are left.
simd fn pack(triangles: [[Int; 3]], first: Size, last_slot: u32, edit arrivals: List<Arrivals>) {
  require first <= triangles.size <= most_parts
  proved require first % 16 == 0
  claim arrivals.size == (min(triangles.size - first, 128) + 15) / 16
  claim every n, arrived in arrivals {
    arrived.are_from(triangles, last_slot, first + 16 * n)
      and arrived.have_met(triangles, last_slot, first + 16 * n, 0)
  }

  arrivals.clear()
  stretch = triangles[first..].first_items(128)
  whole = stretch.size - stretch.size % 16
  var tail = [[0; 3]; 16]
  tail[..stretch.size - whole].copy_from(stretch[whole..])
  for at in 0..stretch.size by 16 {
    sixteen = if at < whole { stretch[at..][..16] } else { tail[..] }
    arrived = Arrivals.new(sixteen, u32(first + at), last_slot)
    proof arrivals_are_from(arrived, sixteen, triangles, last_slot, first + at)
    arrivals.push(arrived)
  }
}

inline fn Arrivals.new(sixteen: [[Int; 3]], first: u32, last_slot: u32) -> Arrivals {
  require sixteen.size == 16
  claim result.are_packed(sixteen, first, last_slot)

  var ends = [[u32(0); 16]; 3], borders = [[u64(0); 16]; 3], slots = [[u32(0); 16]; 3]
  for k in 0..16 {
    // Only an unsound triangle's corners can wrap.
    [a, b, c] = sixteen[k]
    (ends[0][k], ends[1][k], ends[2][k]) = (u32.wrap(a), u32.wrap(b), u32.wrap(c))
  }

  for corner in 0..3 {
    for k in 0..16 {
      (start, end) = (ends[corner][k], ends[(corner + 1) % 3][k])
      borders[corner][k] = packed(first | u32(k), u32(corner), start, end)
      slots[corner][k] = slot_of(start, end) & last_slot
    }
  }

  Arrivals { borders, slots, met: [[0; 16]; 3] }
}

inline fn meet_all(
  edit arrivals: [Arrivals],
  edit table: [u64],
  triangles: [[Int; 3]],
  first: Size,
) {
  proved require 1 <= table.size <= 1 << 32
  spec last_slot = u32(table.size - 1)
  proved require first <= triangles.size
    and arrivals.size == (min(triangles.size - first, 128) + 15) / 16
  proved require table == table_after(triangles, last_slot, 3 * first)
  proved require every n, arrived in arrivals {
    arrived.are_from(triangles, last_slot, first + 16 * n)
      and arrived.have_met(triangles, last_slot, first + 16 * n, 0)
  }

  claim table == table_after(triangles, last_slot, 3 * min(first + 128, triangles.size))
  claim every n, arrived in arrivals {
    arrived.are_from(triangles, last_slot, first + 16 * n)
      and arrived.have_met(triangles, last_slot, first + 16 * n, 16)
  }

  for n in 0..arrivals.size {
    // The table keeps up with the replay, 16 triangles at a time.
    invariant table == table_after(triangles, last_slot, 3 * min(first + 16 * n, triangles.size))

    arrivals[n].meet(edit table, triangles, first + 16 * n)
  }
}

fn Arrivals.meet(edit self, edit table: [u64], triangles: [[Int; 3]], first: Size) {
  proved require 1 <= table.size <= 1 << 32 and first <= triangles.size
  spec last_slot = u32(table.size - 1)
  proved require table == table_after(triangles, last_slot, 3 * first)
  proved require @are_from(triangles, last_slot, first)
    and @have_met(triangles, last_slot, first, 0)
  claim table == table_after(triangles, last_slot, 3 * min(first + 16, triangles.size))
  claim @are_from(triangles, last_slot, first) and @have_met(triangles, last_slot, first, 16)

  for k in 0..min(triangles.size - first, 16) {
    invariant table == table_after(triangles, last_slot, 3 * (first + k))
    invariant @have_met(triangles, last_slot, first, k)

    @met[0][k] = meet(@borders[0][k], edit table[@slots[0][k]])
    prove table == table_after(triangles, last_slot, 3 * (first + k) + 1)
    @met[1][k] = meet(@borders[1][k], edit table[@slots[1][k]])
    prove table == table_after(triangles, last_slot, 3 * (first + k) + 2)
    @met[2][k] = meet(@borders[2][k], edit table[@slots[2][k]])
  }
}

// Makes hinges of the borders that met their partners, and puts aside those that met strangers.
simd fn Pairing.add(
  edit self,
  arrivals: [Arrivals],
  triangles: ProofOnly<[[Int; 3]]>,
  last_slot: ProofOnly<u32>,
) {
  proved require @keeps_up(triangles, last_slot)
  proved require every n, arrived in arrivals {
    arrived.are_from(triangles, last_slot, 16 * (@groups.size + n))
      and arrived.have_met(triangles, last_slot, 16 * (@groups.size + n), 16)
  }

  claim @keeps_up(triangles, last_slot) and @groups.size == old @groups.size + arrivals.size

  for arrived in arrivals {
    spec before = self
    (group, strangers) = arrived.hinges()
    @groups.push(group)
    if strangers != 0 { arrived.put_aside(edit @aside) }
    prove @aside == before.aside + arrived.strangers_before(48) by {
      no_strangers(arrived, strangers, 48)
    }

    proof one_more_group(before, self, arrived, group, triangles, last_slot)
  }
}

// Returns the hinges, and the triangles that have a border which met a stranger.
inline fn Arrivals.hinges(self) -> (Hinges, u16) {
  claim every corner in 0..3 { @are_recorded(result.0, corner) }
  claim every corner in 0..3 { @have_strangers_in(result.1, corner) }

  var group = Hinges { partners: [[0; 16]; 3], twisted: [0; 3] }, strangers: u16 = 0
  for corner in 0..3 {
    (mine, theirs) = (@borders[corner], @met[corner])
    meetings = masks.bitmask_x16(k => theirs[k] != 0)
    paired = meetings & masks.bitmask_x16(k => (mine[k] ^ theirs[k]) >> 35 == 0)
    var partners = [u32(0); 16]
    for k in 0..16 {
      partners[k] = u32.wrap(if lanes.has_bit(paired, k) { theirs[k] } else { mine[k] })
    }

    group.partners[corner] = partners
    group.twisted[corner] = paired & masks.bitmask_x16(k => (mine[k] ^ theirs[k]) & (1 << 32) == 0)
    strangers |= meetings & ~paired
  }

  (group, strangers)
}

fn Arrivals.put_aside(self, edit aside: List<u64>) {
  claim aside == old aside + @strangers_before(48)

  for k in 0..16 {
    for corner in 0..3 {
      invariant aside == old aside + @strangers_before(3 * k + corner)

      (mine, theirs) = (@borders[corner][k], @met[corner][k])
      if (theirs != 0) & ((mine ^ theirs) >> 35 != 0) { aside.extend([mine, theirs]) }
    }
  }
}

// Takes the border that's waiting in a slot, or returns 0 and leaves this one there.
inline fn meet(border: u64, edit slot: u64) -> u64 {
  waiting = slot
  slot = if waiting == 0 { border } else { 0 }
  waiting
}

// Pairs up the borders that were put aside. Returns the mesh's hinges if it's closed, and
// otherwise its open edges.
fn Pairing.finish(take self, triangles: [[Int; 3]]) -> (List<Hinges>, List<Edge>) {
  proved require are_sound(triangles, most_parts) and @is_of(triangles)
  claim every edge: Edge { result.1.has(edge) == is_open(triangles, edge) }
  claim if result.1.is_empty() { join_every_side(triangles, result.0) }

  rest = @aside.map(word => number_in(word))
  (hinges, open_edges) = join(triangles, rest)
  prove every edge: Edge { open_edges.has(edge) == is_open(triangles, edge) } by {
    left_tell_what_is_open(triangles, @groups, sides_at(triangles, rest), edge)
  }

  if not open_edges.is_empty() { return ([], open_edges) }
  attach_all(edit @groups, hinges, triangles)
  (take @groups, [])
}

spec fn Pairing.is_of(self, triangles: [[Int; 3]]) -> Bool {
  are_tidy(triangles, @groups)
    and (every word in @aside { number_in(word) < 3 * triangles.size })
    and account_for(triangles, @groups, sides_at(triangles, @aside.map(word => number_in(word))))
}

fn attach_all(edit groups: [Hinges], hinges: [Hinge], triangles: [[Int; 3]]) {
  proved require are_sound(triangles, most_parts) and are_tidy(triangles, groups)
  proved require every hinge in hinges {
    0 <= hinge.border < 3 * triangles.size and hinge.partner < triangles.size
  }

  proved require account_for(triangles, groups, sides_joined(triangles, hinges))
  claim join_every_side(triangles, groups)

  spec all = 3 * triangles.size
  for done, hinge in hinges {
    invariant are_tidy(triangles, groups)
    invariant every side: Side {
      hinged_before(triangles, groups, all).count_of(side)
        == hinged_before(triangles, old groups, all).count_of(side)
          + sides_joined(triangles, hinges[..done]).count_of(side)
    }

    // No side comes twice, so this border has no hinge yet, and isn't its own partner.
    spec before = groups
    spec own = side_at(triangles, hinge.border)
    prove hinges[..done + 1][..done] == hinges[..done]
    prove sides_joined(triangles, hinges[..done + 1])
      == sides_joined(triangles, hinges[..done]) + hinge.sides(triangles)
    prove every side: Side {
      hinged_before(triangles, groups, all).count_of(side) + hinge.sides(triangles).count_of(side)
        <= sides_before(triangles, all).count_of(side)
    } by {
      later_hinges_add(triangles, hinges, done + 1, side)
    }

    prove partner_at(groups, hinge.border) == hinge.border / 3 by {
      sides_differ(triangles, all, own)
      hinge_is_counted(triangles, groups, hinge.border, all, own)
    }

    prove hinge.partner != hinge.border / 3 by {
      sides_differ(triangles, all, own)
      sides_differ(triangles, all, hinge.sides(triangles)[1])
    }

    attach(edit groups, hinge)
    prove every side: Side {
      hinged_before(triangles, groups, all).count_of(side)
        == hinged_before(triangles, before, all).count_of(side)
          + hinge.sides(triangles).count_of(side)
    } by {
      one_hinge_changes(triangles, before, groups, hinge.border, all, side)
    }
  }
}

// Pairs up some borders along each edge, and returns the edges that have one left over. Where four
// triangles meet, any pairing gives the same shadow.
fn join(triangles: [[Int; 3]], numbers: [Int]) -> (List<Hinge>, List<Edge>) {
  proved require are_sound(triangles, most_parts)
  proved require every n in numbers { 0 <= n < 3 * triangles.size }
  claim every edge: Edge {
    result.1.has(edge) == (sides_at(triangles, numbers).count(side => side.is_along(edge)) % 2 == 1)
  }

  claim every hinge in result.0 {
    0 <= hinge.border < 3 * triangles.size and hinge.partner < triangles.size
  }

  claim if result.1.is_empty() {
    every side: Side {
      sides_joined(triangles, result.0).count_of(side)
        == sides_at(triangles, numbers).count_of(side)
    }
  }

  var unpaired = Map<Edge, Border>(), hinges = List<Hinge>()
  for done, number in numbers {
    invariant every edge: Edge {
      unpaired.has(edge)
        == (sides_at(triangles, numbers[..done]).count(side => side.is_along(edge)) % 2 == 1)
    }

    invariant every edge, waiting in unpaired {
      waiting.edge == edge and edge.low < edge.high and 0 <= waiting.triangle < triangles.size
    }

    invariant every hinge in hinges {
      0 <= hinge.border < 3 * triangles.size and hinge.partner < triangles.size
    }

    invariant every side: Side {
      sides_joined(triangles, hinges).count_of(side)
          + unpaired.values().count(waiting => waiting.side() == side)
        == sides_at(triangles, numbers[..done]).count_of(side)
    }

    border = border_of(triangles, number)
    prove border.side() == side_at(triangles, number)
    prove sides_at(triangles, numbers[..done + 1])
      == sides_at(triangles, numbers[..done]) + [border.side()]
    if unpaired.swap_remove(border.edge) is some(first) {
      is_twisted = first.is_rising == border.is_rising
      spec before = hinges
      hinges.push(Hinge { border: number, partner: u32(first.triangle), is_twisted })
      prove hinges[..hinges.size - 1] == before
      prove sides_joined(triangles, hinges)
        == sides_joined(triangles, before) + [border.side(), first.side()]
    } else {
      unpaired[border.edge] = border
    }
  }

  (hinges, unpaired.keys())
}
