// Finds the triangles that meet at each edge of a mesh.

part of mesh

// One triangle's use of an edge, which it runs along from one `corner` to the next. It's rising if
// that's from `low` to `high`.
data Border { edge: Edge, triangle: u32, corner: u8, is_rising: Bool }

// Two triangles that meet at an edge, which starts at this `corner` of the second. Only a hinge can
// be part of a silhouette. It's twisted if both run along the edge in the same direction.
data Hinge { first: u32, second: u32, corner: u8, is_twisted: Bool }

// The hinges of 16 triangles in a row. For each corner, a triangle that's a hinge's second has the
// first as its partner, and any other has itself.
pub data Hinges { partners: [[u32; 16]; 3], twisted: [u16; 3] }

inline fn Hinges.unjoined(first: Int) -> Hinges {
  var themselves = [u32(0); 16]
  for k in 0..16 { themselves[k] = u32(first) | u32(k) }
  Hinges { partners: [themselves; 3], twisted: [0; 3] }
}

fn attach(edit groups: [Hinges], hinges: [Hinge]) {
  for hinge in hinges {
    edit group = groups[hinge.second / 16]
    group.partners[hinge.corner][hinge.second % 16] = hinge.first
    group.twisted[hinge.corner] |= u16(hinge.is_twisted) << (hinge.second % 16)
  }
}

// A border in one word. From the top, it has 29 bits for its edge's `high`, 2 for its corner, 1 for
// whether it's rising, and 32 for its triangle. It's never 0.
inline fn packed(triangle: u32, corner: u32, start: u32, end: u32) -> u64 {
  (u64((max(start, end) <<% 3) | (corner << 1) | u32(start < end)) << 32) | triangle
}

// In a table with a slot for each point, edges with the same `high` never share a slot.
inline fn slot_of(start: u32, end: u32) -> u32 {
  min(start, end) +% (max(start, end) *% scatter).rotate_left(13)
}

// A quick pass that pairs up nearly all of a closed mesh's borders. Each waits in its edge's slot
// of `table` until another comes. That's usually its partner, and if not, both are put `aside`.
type Pairing { groups: List<Hinges>, pairs: Int, table: List<u64>, aside: List<u64> }

// Returns none if the mesh is too large for its borders to be packed. The triangles may be unsound,
// though the result is then of no use.
fn Pairing.start(triangles: [[Int; 3]], points: Size) -> Pairing? {
  if points > 1 << 29 { return none }
  table = List.filled(2 << u64(points).bit_width(), u64(0))
  var pairing = Pairing { groups: [], pairs: 0, table, aside: [] }, arrivals = List<Arrivals>()
  pairing.groups.reserve_exact(triangles.size.ceil_div(16))
  arrivals.reserve_exact(min(triangles.size, 128).ceil_div(16))
  for first in 0..triangles.size by 128 {
    stretch = triangles[first..].first_items(128)
    pack(stretch, first, u32(pairing.table.size - 1), edit arrivals)
    for n, edit group in arrivals {
      group.meet(min(stretch.size - 16 * n, 16), edit pairing.table)
    }

    pairing.add(arrivals)
  }

  pairing
}

// The packed borders from each corner of 16 triangles, their slots, and what they `met` there.
data Arrivals { borders: [[u64; 16]; 3], slots: [[u32; 16]; 3], met: [[u64; 16]; 3] }

// Makes `arrivals` those of some triangles, whose numbers start at `first`.
simd fn pack(triangles: [[Int; 3]], first: Int, last_slot: u32, edit arrivals: List<Arrivals>) {
  arrivals.clear()
  whole = triangles.size - triangles.size % 16
  var tail = [[0; 3]; 16]
  tail[..triangles.size - whole].copy_from(triangles[whole..])
  for at in 0..triangles.size by 16 {
    sixteen = if at < whole { triangles[at..][..16] } else { tail[..] }
    var ends = [[u32(0); 16]; 3], borders = [[u64(0); 16]; 3], slots = [[u32(0); 16]; 3]
    for k in 0..16 {
      // Only an unsound triangle's corners can wrap.
      [a, b, c] = sixteen[k]
      (ends[0][k], ends[1][k], ends[2][k]) = (u32.wrap(a), u32.wrap(b), u32.wrap(c))
    }

    number = u32(first + at)
    for corner in 0..3 {
      for k in 0..16 {
        (start, end) = (ends[corner][k], ends[(corner + 1) % 3][k])
        borders[corner][k] = packed(number | u32(k), u32(corner), start, end)
        slots[corner][k] = slot_of(start, end) & last_slot
      }
    }

    arrivals.push(Arrivals { borders, slots, met: [[0; 16]; 3] })
  }
}

fn Arrivals.meet(edit self, count: Int, edit table: [u64]) {
  for k in 0..count {
    @met[0][k] = meet(@borders[0][k], edit table[@slots[0][k]])
    @met[1][k] = meet(@borders[1][k], edit table[@slots[1][k]])
    @met[2][k] = meet(@borders[2][k], edit table[@slots[2][k]])
  }
}

// Makes hinges of the borders that met their partners, and puts aside those that met strangers.
simd fn Pairing.add(edit self, arrivals: [Arrivals]) {
  for arrived in arrivals {
    var group = Hinges.unjoined(16 * @groups.size), strangers: u64 = 0
    for corner in 0..3 {
      (mine, theirs) = (arrived.borders[corner], arrived.met[corner])
      meetings = masks.bitmask_x16(k => theirs[k] != 0)
      paired = meetings & masks.bitmask_x16(k => (mine[k] ^ theirs[k]) >> 35 == 0)
      for k in 0..16 {
        group.partners[corner][k] =
          u32.wrap(if lanes.has_bit(paired, k) { theirs[k] } else { mine[k] })
      }

      group.twisted[corner] =
        paired & masks.bitmask_x16(k => (mine[k] ^ theirs[k]) & (1 << 32) == 0)
      @pairs += paired.count_ones()
      strangers |= u64(meetings & ~paired) << (16 * corner)
    }

    @groups.push(group)
    while strangers != 0 {
      n = masks.first_set_bit(strangers)
      @aside.extend([arrived.borders[n / 16][n % 16], arrived.met[n / 16][n % 16]])
      strangers = masks.clear_first_set_bit(strangers)
    }
  }
}

// Pairs up what was put aside. Returns none if the mesh is open.
fn Pairing.complete(take self, triangles: [[Int; 3]]) -> List<Hinges>? {
  var rest = List<Border>()
  for word in @aside {
    border = unpacked(word, triangles)
    rest.push(border)
    slot = Int(slot_of(u32(border.edge.low), u32(border.edge.high))) % @table.size
    waiting = replace(edit @table[slot], 0)
    if waiting != 0 { rest.push(unpacked(waiting, triangles)) }
  }

  // A border that's still waiting has no partner.
  if 2 * @pairs + rest.size < 3 * triangles.size { return none }
  (hinges, _) = join(rest)
  attach(edit @groups, hinges)
  if 2 * (@pairs + hinges.size) == 3 * triangles.size { take @groups } else { none }
}

// Takes the border that's waiting in a slot, or returns 0 and leaves this one there.
inline fn meet(border: u64, edit slot: u64) -> u64 {
  waiting = slot
  slot = if waiting == 0 { border } else { 0 }
  waiting
}

// Returns a mesh's hinges if it's closed, and otherwise its open edges.
fn finish(take pairing: Pairing?, triangles: [[Int; 3]]) -> (List<Hinges>, List<Edge>) {
  if take pairing is some(quick) and take quick.complete(triangles) is some(all) {
    return (all, [])
  }

  (hinges, open_edges) = join(borders_of(triangles))
  if not open_edges.is_empty() { return ([], open_edges) }
  var groups = List.filled_by(triangles.size.ceil_div(16), n => Hinges.unjoined(16 * n))
  attach(edit groups, hinges)
  (groups, [])
}

fn unpacked(word: u64, triangles: [[Int; 3]]) -> Border {
  border_of(triangles, u32.wrap(word), u8((word >> 33) & 3))
}

fn border_of(triangles: [[Int; 3]], triangle: u32, corner: u8) -> Border {
  (start, end) = (triangles[triangle][corner], triangles[triangle][(corner + 1) % 3])
  edge = Edge { low: min(start, end), high: max(start, end) }
  Border { edge, triangle, corner, is_rising: start < end }
}

fn borders_of(triangles: [[Int; 3]]) -> List<Border> {
  List.filled_by(3 * triangles.size, n => border_of(triangles, u32(n / 3), u8(n % 3)))
}

// Pairs up the borders along each edge, and returns the edges that have one left over. Where four
// triangles meet, any pairing gives the same shadow.
fn join(borders: [Border]) -> (List<Hinge>, List<Edge>) {
  claim every edge: Edge {
    result.1.has(edge) == (borders.count(border => border.edge == edge) % 2 == 1)
  }

  var unpaired = Map<Edge, Border>(), hinges = List<Hinge>()
  for done, border in borders {
    invariant every edge: Edge {
      unpaired.has(edge) == (borders[..done].count(each => each.edge == edge) % 2 == 1)
    }

    if unpaired.swap_remove(border.edge) is some(first) {
      hinges.push(Hinge {
        first: first.triangle,
        second: border.triangle,
        corner: border.corner,
        is_twisted: first.is_rising == border.is_rising,
      })
    } else {
      unpaired[border.edge] = border
    }
  }

  (hinges, unpaired.keys())
}
