// Finds the triangles that meet at each edge of a mesh.

part of mesh

// One triangle's use of an edge, which it runs along from one `corner` to the next. It's rising if
// that's from `low` to `high`.
data Border { edge: Edge, triangle: u32, corner: u8, is_rising: Bool }

// Two triangles that meet at an edge, which starts at this `corner` of the second. Only a hinge can
// be part of a silhouette. It's twisted if both run along the edge in the same direction.
data Hinge { first: u32, second: u32, corner: u8, is_twisted: Bool }

// The hinges of 16 triangles in a row. For each corner, a triangle that's a hinge's second has the
// first as its partner, and any other has itself.
pub data Hinges { partners: [[u32; 16]; 3], twisted: [u16; 3] }

inline fn Hinges.unjoined(first: Int) -> Hinges {
  var themselves = [u32(0); 16]
  for k in 0..16 { themselves[k] = u32(first) | u32(k) }
  Hinges { partners: [themselves; 3], twisted: [0; 3] }
}

fn attach(edit groups: [Hinges], hinges: [Hinge]) {
  for hinge in hinges {
    edit group = groups[hinge.second / 16]
    group.partners[hinge.corner][hinge.second % 16] = hinge.first
    group.twisted[hinge.corner] |= u16(hinge.is_twisted) << (hinge.second % 16)
  }
}

// A border in one word. From the top, it has 29 bits for its edge's `high`, 2 for its corner, 1 for
// whether it's rising, and 32 for its triangle. It's never 0.
inline fn packed(triangle: u32, corner: u32, start: u32, end: u32) -> u64 {
  (u64((max(start, end) <<% 3) | (corner << 1) | u32(start < end)) << 32) | triangle
}

// In a table with a slot for each point, edges with the same `high` never share a slot.
inline fn slot_of(start: u32, end: u32) -> u32 {
  min(start, end) +% (max(start, end) *% scatter).rotate_left(13)
}

// A quick pass that pairs up nearly all of a closed mesh's borders. Each waits in its edge's slot
// of `table` until another comes. That's usually its partner, and if not, both are put `aside`.
type Pairing { groups: List<Hinges>, pairs: Int, table: List<u64>, aside: List<u64> }

// Returns none if the mesh is too large for its borders to be packed. The triangles may be unsound,
// though the result is then of no use.
simd fn Pairing.start(triangles: [[Int; 3]], points: Size) -> Pairing? {
  if points > 1 << 29 { return none }
  var table = List.filled(2 << u64(points).bit_width(), u64(0)), aside = List<u64>()
  var groups = List<Hinges>(), pairs = 0, tail = [[0; 3]; 16]
  groups.reserve_exact(triangles.size.ceil_div(16))
  (last, whole) = (u32(table.size - 1), triangles.size - triangles.size % 16)
  for k, corners in triangles[whole..] { tail[k] = corners }
  for first in 0..triangles.size by 16 {
    sixteen = if first < whole { triangles[first..][..16] } else { tail[..] }
    var group = Hinges.unjoined(first), ends = [[u32(0); 16]; 3]
    for k in 0..16 {
      [a, b, c] = sixteen[k]
      (ends[0][k], ends[1][k], ends[2][k]) = (u32.wrap(a), u32.wrap(b), u32.wrap(c))
    }

    var borders = [[u64(0); 16]; 3], slots = [[u32(0); 16]; 3], met = [[u64(0); 16]; 3]
    for corner in 0..3 {
      for k in 0..16 {
        (start, end) = (ends[corner][k], ends[(corner + 1) % 3][k])
        borders[corner][k] = packed(group.partners[corner][k], u32(corner), start, end)
        slots[corner][k] = slot_of(start, end) & last
      }
    }

    meet_all(borders, slots, min(triangles.size - first, 16), edit table, edit met)
    for corner in 0..3 {
      (mine, theirs) = (borders[corner], met[corner])
      paired = masks.bitmask_x16(k => (theirs[k] != 0) & ((mine[k] ^ theirs[k]) >> 35 == 0))
      for k in 0..16 {
        group.partners[corner][k] = if lanes.has_bit(paired, k) {
          u32.wrap(theirs[k])
        } else {
          group.partners[corner][k]
        }
      }

      group.twisted[corner] =
        paired & masks.bitmask_x16(k => (mine[k] ^ theirs[k]) & (1 << 32) == 0)
      pairs += paired.count_ones()
      each_bit(~paired & masks.bitmask_x16(k => theirs[k] != 0), k => aside.extend([
        mine[k],
        theirs[k],
      ]))
    }

    groups.push(group)
  }

  Pairing { groups, pairs, table, aside }
}

// Pairs up what was put aside. Returns none if the mesh is open.
fn Pairing.complete(take self, triangles: [[Int; 3]]) -> List<Hinges>? {
  var rest = List<Border>()
  for word in @aside {
    border = unpacked(word, triangles)
    rest.push(border)
    slot = Int(slot_of(u32(border.edge.low), u32(border.edge.high))) % @table.size
    waiting = replace(edit @table[slot], 0)
    if waiting != 0 { rest.push(unpacked(waiting, triangles)) }
  }

  // A border that's still waiting has no partner.
  if 2 * @pairs + rest.size < 3 * triangles.size { return none }
  (hinges, _) = join(rest)
  attach(edit @groups, hinges)
  if 2 * (@pairs + hinges.size) == 3 * triangles.size { take @groups } else { none }
}

// This is kept out of line, since scalar code would cost its caller its AVX-512 version.
fn meet_all(
  borders: [[u64; 16]; 3],
  slots: [[u32; 16]; 3],
  count: Int,
  edit table: [u64],
  edit met: [[u64; 16]; 3],
) {
  require count <= 16

  hint.no_inline()
  for k in 0..count {
    met[0][k] = meet(borders[0][k], edit table[slots[0][k]])
    met[1][k] = meet(borders[1][k], edit table[slots[1][k]])
    met[2][k] = meet(borders[2][k], edit table[slots[2][k]])
  }
}

// Takes the border that's waiting in a slot, or returns 0 and leaves this one there.
inline fn meet(border: u64, edit slot: u64) -> u64 {
  waiting = slot
  slot = if waiting == 0 { border } else { 0 }
  waiting
}

// Returns a mesh's hinges if it's closed, and otherwise its open edges.
fn finish(take pairing: Pairing?, triangles: [[Int; 3]]) -> (List<Hinges>, List<Edge>) {
  if take pairing is some(quick) and take quick.complete(triangles) is some(all) {
    return (all, [])
  }

  (hinges, open_edges) = join(borders_of(triangles))
  if not open_edges.is_empty() { return ([], open_edges) }
  var groups = List.filled_by(triangles.size.ceil_div(16), n => Hinges.unjoined(16 * n))
  attach(edit groups, hinges)
  (groups, [])
}

fn unpacked(word: u64, triangles: [[Int; 3]]) -> Border {
  border_of(triangles, u32.wrap(word), u8((word >> 33) & 3))
}

fn border_of(triangles: [[Int; 3]], triangle: u32, corner: u8) -> Border {
  (start, end) = (triangles[triangle][corner], triangles[triangle][(corner + 1) % 3])
  edge = Edge { low: min(start, end), high: max(start, end) }
  Border { edge, triangle, corner, is_rising: start < end }
}

fn borders_of(triangles: [[Int; 3]]) -> List<Border> {
  List.filled_by(3 * triangles.size, n => border_of(triangles, u32(n / 3), u8(n % 3)))
}

// Pairs up the borders along each edge, and returns the edges that have one left over. Where four
// triangles meet, any pairing gives the same shadow.
fn join(borders: [Border]) -> (List<Hinge>, List<Edge>) {
  claim every edge: Edge {
    result.1.has(edge) == (borders.count(border => border.edge == edge) % 2 == 1)
  }

  var unpaired = Map<Edge, Border>(), hinges = List<Hinge>()
  for done, border in borders {
    invariant every edge: Edge {
      unpaired.has(edge) == (borders[..done].count(each => each.edge == edge) % 2 == 1)
    }

    if unpaired.swap_remove(border.edge) is some(first) {
      hinges.push(Hinge {
        first: first.triangle,
        second: border.triangle,
        corner: border.corner,
        is_twisted: first.is_rising == border.is_rising,
      })
    } else {
      unpaired[border.edge] = border
    }
  }

  (hinges, unpaired.keys())
}
