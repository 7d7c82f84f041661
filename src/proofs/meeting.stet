// Why the quick pass leaves each side of each triangle in one hinge, or else puts it aside.
//
// The pass is replayed here a border at a time, and the vector code is proved to follow the replay.
// Every border that has come so far is then in a hinge, aside, or waiting in the table.

part of mesh

spec fn end_at(triangles: [[Int; 3]], triangle: Int, corner: Int) -> u32 {
  if 0 <= triangle < triangles.size and 0 <= corner < 3 {
    u32.wrap(triangles[triangle][corner])
  } else {
    0
  }
}

spec fn word_at(triangles: [[Int; 3]], n: Int) -> u64 {
  opaque
  if not (0 <= n < 3 << 32) { return 0 }
  (triangle, corner) = (n / 3, n % 3)
  packed(
    u32(triangle),
    u32(corner),
    end_at(triangles, triangle, corner),
    end_at(triangles, triangle, (corner + 1) % 3),
  )
}

spec fn slot_at(triangles: [[Int; 3]], last_slot: u32, n: Int) -> u32 {
  opaque

  claim result <= last_slot

  slot_of(end_at(triangles, n / 3, n % 3), end_at(triangles, n / 3, (n % 3 + 1) % 3)) & last_slot
}

// Returns the table once n borders have come.
spec fn table_after(triangles: [[Int; 3]], last_slot: u32, n: Int) -> [u64] {
  claim result.size == last_slot + 1

  if n <= 0 { return range_list(0, last_slot + 1).map(_ => u64(0)) }
  (table, slot) = (table_after(triangles, last_slot, n - 1), slot_at(triangles, last_slot, n - 1))
  table.with_item_at(slot, if table[slot] == 0 { word_at(triangles, n - 1) } else { 0 })
}

spec fn met_by(triangles: [[Int; 3]], last_slot: u32, n: Int) -> u64 {
  if n >= 3 * triangles.size { return 0 }
  table_after(triangles, last_slot, n)[slot_at(triangles, last_slot, n)]
}

spec fn are_partners(mine: u64, theirs: u64) -> Bool { theirs != 0 and (mine ^ theirs) >> 35 == 0 }

spec fn strangers_of(mine: u64, theirs: u64) -> [u64] {
  if theirs != 0 and not are_partners(mine, theirs) { [mine, theirs] } else { [] }
}

spec fn aside_after(triangles: [[Int; 3]], last_slot: u32, n: Int) -> [u64] {
  if n <= 0 { return [] }
  aside_after(triangles, last_slot, n - 1)
    + strangers_of(word_at(triangles, n - 1), met_by(triangles, last_slot, n - 1))
}

// Whether a border has the hinge that comes of its meeting, if any does.
spec fn records_meeting(partner: Int, is_twisted: Bool, mine: u64, theirs: u64) -> Bool {
  if are_partners(mine, theirs) {
    partner == u32.wrap(theirs) and is_twisted == ((mine ^ theirs) & (1 << 32) == 0)
  } else {
    partner == u32.wrap(mine) and not is_twisted
  }
}

spec fn record_meetings(triangles: [[Int; 3]], last_slot: u32, groups: [Hinges]) -> Bool {
  every n in 0..48 * groups.size {
    records_meeting(
      partner_at(groups, n),
      is_twisted_at(groups, n),
      word_at(triangles, n),
      met_by(triangles, last_slot, n),
    )
  }
}

// These say that some arrivals are those of the 16 triangles from `first`, before and after they
// meet.
spec fn Arrivals.are_from(self, triangles: [[Int; 3]], last_slot: u32, first: Int) -> Bool {
  every k in 0..16 {
    every corner in 0..3 {
      @borders[corner][k] == word_at(triangles, 3 * (first + k) + corner)
        and @slots[corner][k] == slot_at(triangles, last_slot, 3 * (first + k) + corner)
    }
  }
}

spec fn Arrivals.have_met(
  self,
  triangles: [[Int; 3]],
  last_slot: u32,
  first: Int,
  count: Int,
) -> Bool {
  every k in 0..16 {
    every corner in 0..3 {
      @met[corner][k]
        == if k < count { met_by(triangles, last_slot, 3 * (first + k) + corner) } else { 0 }
    }
  }
}

spec fn Arrivals.are_packed(self, sixteen: [[Int; 3]], first: u32, last_slot: u32) -> Bool {
  sixteen.size == 16 and every corner in 0..3 {
    every k in 0..16 {
      (start, end) = (u32.wrap(sixteen[k][corner]), u32.wrap(sixteen[k][(corner + 1) % 3]))
      @borders[corner][k] == packed(first | u32(k), u32(corner), start, end)
        and @slots[corner][k] == slot_of(start, end) & last_slot
        and @met[corner][k] == 0
    }
  }
}

proof fn arrivals_are_from(
  arrived: Arrivals,
  sixteen: [[Int; 3]],
  triangles: [[Int; 3]],
  last_slot: u32,
  first: Int,
) {
  require 0 <= first <= most_parts,
    first % 16 == 0,
    arrived.are_packed(sixteen, u32(first), last_slot)
  require every k in 0..16 {
    every corner in 0..3 {
      u32.wrap(sixteen[k][corner]) == end_at(triangles, first + k, corner)
    }
  }

  claim arrived.are_from(triangles, last_slot, first)
    and arrived.have_met(triangles, last_slot, first, 0)

  prove every k in 0..16 { u32(first) | u32(k) == first + k }
}

spec fn Arrivals.are_recorded(self, group: Hinges, corner: Int) -> Bool {
  0 <= corner < 3 and every k in 0..16 {
    records_meeting(
      group.partners[corner][k],
      lanes.has_bit(group.twisted[corner], k),
      @borders[corner][k],
      @met[corner][k],
    )
  }
}

spec fn Arrivals.have_strangers_in(self, among: u16, corner: Int) -> Bool {
  0 <= corner < 3 and every k in 0..16 {
    lanes.has_bit(among, k)
      or @met[corner][k] == 0
      or are_partners(@borders[corner][k], @met[corner][k])
  }
}

spec fn Arrivals.strangers_before(self, n: Int) -> [u64] {
  if not (0 < n <= 48) { return [] }
  (corner, k) = ((n - 1) % 3, (n - 1) / 3)
  @strangers_before(n - 1) + strangers_of(@borders[corner][k], @met[corner][k])
}

proof fn no_strangers(arrived: Arrivals, among: u16, n: Int) {
  require every corner in 0..3 { arrived.have_strangers_in(among, corner) }
  claim among != 0 or arrived.strangers_before(n) == []

  if 0 < n <= 48 { no_strangers(arrived, among, n - 1) }
}

// Whether a pairing is what the replay has after as many groups.
spec fn Pairing.keeps_up(self, triangles: [[Int; 3]], last_slot: u32) -> Bool {
  record_meetings(triangles, last_slot, @groups)
    and @aside == aside_after(triangles, last_slot, 48 * @groups.size)
}

proof fn one_arrival(
  arrived: Arrivals,
  triangles: [[Int; 3]],
  last_slot: u32,
  first: Int,
  k: Int,
  corner: Int,
) {
  require arrived.are_from(triangles, last_slot, first),
    arrived.have_met(triangles, last_slot, first, 16),
    0 <= k < 16,
    0 <= corner < 3
  claim arrived.borders[corner][k] == word_at(triangles, 3 * (first + k) + corner)
  claim arrived.met[corner][k] == met_by(triangles, last_slot, 3 * (first + k) + corner)
}

proof fn more_strangers(
  arrived: Arrivals,
  triangles: [[Int; 3]],
  last_slot: u32,
  first: Int,
  n: Int,
) {
  require first >= 0,
    0 <= n <= 48,
    arrived.are_from(triangles, last_slot, first),
    arrived.have_met(triangles, last_slot, first, 16)
  claim aside_after(triangles, last_slot, 3 * first + n)
    == aside_after(triangles, last_slot, 3 * first) + arrived.strangers_before(n)

  if n > 0 {
    more_strangers(arrived, triangles, last_slot, first, n - 1)
    (corner, k) = ((n - 1) % 3, (n - 1) / 3)
    one_arrival(arrived, triangles, last_slot, first, k, corner)
  }
}

proof fn one_more_group(
  before: Pairing,
  after: Pairing,
  arrived: Arrivals,
  group: Hinges,
  triangles: [[Int; 3]],
  last_slot: u32,
) {
  spec first = 16 * before.groups.size

  require before.keeps_up(triangles, last_slot),
    every corner in 0..3 { arrived.are_recorded(group, corner) }
  require arrived.are_from(triangles, last_slot, first),
    arrived.have_met(triangles, last_slot, first, 16)
  require after.groups == before.groups + [group],
    after.aside == before.aside + arrived.strangers_before(48)

  claim after.keeps_up(triangles, last_slot)

  more_strangers(arrived, triangles, last_slot, first, 48)

  prove every n in 3 * first..3 * first + 48 {
    records_meeting(
      partner_at(after.groups, n),
      is_twisted_at(after.groups, n),
      word_at(triangles, n),
      met_by(triangles, last_slot, n),
    )
  } by {
    (corner, k) = (n % 3, n / 3 % 16)
    one_arrival(arrived, triangles, last_slot, first, k, corner)
  }
}

// The table's size is a power of two, and there's a slot for each point.
spec fn has_room(last_slot: u32, points: Int) -> Bool {
  points <= last_slot + 1 and last_slot & (last_slot +% 1) == 0
}

proof fn unpacking(triangle: u32, corner: u32, start: u32, end: u32) {
  require corner < 3, start < 1 << 29, end < 1 << 29

  spec word = packed(triangle, corner, start, end)
  claim u32.wrap(word) == triangle and (word >> 33) & 3 == corner and word >> 35 == max(start, end)
  claim (word & (1 << 32) != 0) == (start < end)
  claim start == end or word != 0
}

proof fn word_names_its_side(triangles: [[Int; 3]], n: Int) {
  require are_sound(triangles, most_parts), 0 <= n < 3 * triangles.size

  spec word = word_at(triangles, n)
  spec side = side_at(triangles, n)
  claim word != 0 and number_in(word) == n and u32.wrap(word) == n / 3
  claim word >> 35 == max(side.start, side.end)
    and (word & (1 << 32) != 0) == (side.start < side.end)

  unpacking(u32(n / 3), u32(n % 3), u32(side.start), u32(side.end))
}

proof fn slot_tells_low(a: u32, b: u32, offset: u32, last_slot: u32) {
  require has_room(last_slot, max(a, b) + 1), (a +% offset) & last_slot == (b +% offset) & last_slot
  claim a == b by bits
}

// Two borders in one slot with the same `high` are along one edge.
proof fn partners_are_joined(
  triangles: [[Int; 3]],
  last_slot: u32,
  points: Int,
  n: Int,
  other: Int,
) {
  require are_sound(triangles, points),
    has_room(last_slot, points),
    0 <= other < n < 3 * triangles.size
  require slot_at(triangles, last_slot, n) == slot_at(triangles, last_slot, other)

  spec mine = word_at(triangles, n)
  spec theirs = word_at(triangles, other)

  require are_partners(mine, theirs)

  claim other / 3 != n / 3
  claim joined(side_at(triangles, n), other / 3, (mine ^ theirs) & (1 << 32) == 0)
    == [side_at(triangles, n), side_at(triangles, other)]

  word_names_its_side(triangles, n)
  word_names_its_side(triangles, other)
  (a, b) = (side_at(triangles, n), side_at(triangles, other))
  prove mine >> 35 == theirs >> 35
  offset = (u32(max(a.start, a.end)) *% scatter).rotate_left(13)
  slot_tells_low(u32(min(a.start, a.end)), u32(min(b.start, b.end)), offset, last_slot)
}

// A word that's waiting is an earlier border's, in its own slot.
proof fn waiting_came_earlier(triangles: [[Int; 3]], last_slot: u32, n: Int, slot: u32) {
  require are_sound(triangles, most_parts), 0 <= n <= 3 * triangles.size, slot <= last_slot

  spec word = table_after(triangles, last_slot, n)[slot]
  claim word == 0
    or (number_in(word) < n
      and word == word_at(triangles, number_in(word))
      and slot_at(triangles, last_slot, number_in(word)) == slot)

  if n > 0 {
    waiting_came_earlier(triangles, last_slot, n - 1, slot)
    word_names_its_side(triangles, n - 1)
  }
}

spec fn holds(triangles: [[Int; 3]], word: u64, side: Side) -> Bool {
  word != 0 and side_at(triangles, number_in(word)) == side
}

// What's true of the hinge at one border.
proof fn meeting_is_sound(
  triangles: [[Int; 3]],
  last_slot: u32,
  points: Int,
  groups: [Hinges],
  n: Int,
) {
  require are_sound(triangles, points),
    has_room(last_slot, points),
    0 <= n < 48 * groups.size <= 3 << 32
  require record_meetings(triangles, last_slot, groups)

  spec theirs = met_by(triangles, last_slot, n)
  claim if are_partners(word_at(triangles, n), theirs) {
    partner_at(groups, n) != n / 3
      and partner_at(groups, n) < triangles.size
      and hinge_at(triangles, groups, n)
        == [side_at(triangles, n), side_at(triangles, number_in(theirs))]
  } else {
    partner_at(groups, n) == n / 3 and not is_twisted_at(groups, n)
  }

  prove u32.wrap(word_at(triangles, n)) == n / 3
  if are_partners(word_at(triangles, n), theirs) {
    waiting_came_earlier(triangles, last_slot, n, slot_at(triangles, last_slot, n))
    word_names_its_side(triangles, number_in(theirs))
    partners_are_joined(triangles, last_slot, points, n, number_in(theirs))
  }
}

proof fn none_is_lost(
  triangles: [[Int; 3]],
  last_slot: u32,
  points: Int,
  groups: [Hinges],
  n: Int,
  side: Side,
) {
  require are_sound(triangles, points),
    has_room(last_slot, points),
    0 <= n <= 3 * triangles.size <= 48 * groups.size <= 3 << 32
  require record_meetings(triangles, last_slot, groups)
  claim hinged_before(triangles, groups, n).count_of(side)
      + aside_after(triangles, last_slot, n).count(word => holds(triangles, word, side))
      + table_after(triangles, last_slot, n).count(word => holds(triangles, word, side))
    == sides_before(triangles, n).count_of(side)

  if n > 0 {
    none_is_lost(triangles, last_slot, points, groups, n - 1, side)
    meeting_is_sound(triangles, last_slot, points, groups, n - 1)
    word_names_its_side(triangles, n - 1)
    (mine, theirs) = (word_at(triangles, n - 1), met_by(triangles, last_slot, n - 1))
    (table, slot) = (table_after(triangles, last_slot, n - 1), slot_at(triangles, last_slot, n - 1))
    count_with(
      table,
      slot,
      if theirs == 0 { mine } else { 0 },
      word => holds(triangles, word, side),
    )
    prove aside_after(triangles, last_slot, n).count(word => holds(triangles, word, side))
      == aside_after(triangles, last_slot, n - 1).count(word => holds(triangles, word, side))
        + strangers_of(mine, theirs).count(word => holds(triangles, word, side))
  }
}

proof fn aside_came_earlier(triangles: [[Int; 3]], last_slot: u32, n: Int) {
  require are_sound(triangles, most_parts), n >= 0
  claim every word in aside_after(triangles, last_slot, n) {
    word != 0 and number_in(word) < 3 * triangles.size
  }

  claim aside_after(triangles, last_slot, n)
    == aside_after(triangles, last_slot, min(n, 3 * triangles.size))

  if n > 0 { aside_came_earlier(triangles, last_slot, n - 1) }
  if 0 < n <= 3 * triangles.size {
    word_names_its_side(triangles, n - 1)
    waiting_came_earlier(triangles, last_slot, n - 1, slot_at(triangles, last_slot, n - 1))
  }
}

proof fn counting_words(triangles: [[Int; 3]], words: [u64], side: Side) {
  claim sides_at(triangles, words.filter(word => word != 0).map(word => number_in(word)))
      .count_of(side)
    == words.count(word => holds(triangles, word, side))
}

// Whether a pairing is what the replay ends with.
spec fn Pairing.follows_replay(self, triangles: [[Int; 3]], last_slot: u32) -> Bool {
  @groups.size == (triangles.size + 15) / 16
    and record_meetings(triangles, last_slot, @groups)
    and @aside
      == aside_after(triangles, last_slot, 48 * @groups.size)
        + table_after(triangles, last_slot, 3 * triangles.size).filter(word => word != 0)
}

proof fn replay_is_sound(triangles: [[Int; 3]], last_slot: u32, points: Int, pairing: Pairing) {
  require are_sound(triangles, points),
    has_room(last_slot, points),
    pairing.follows_replay(triangles, last_slot)
  claim pairing.is_of(triangles)

  (groups, all) = (pairing.groups, 3 * triangles.size)
  (aside, table) = (aside_after(triangles, last_slot, all), table_after(triangles, last_slot, all))
  prove every n in 0..48 * groups.size {
    if partner_at(groups, n) == n / 3 {
      not is_twisted_at(groups, n)
    } else {
      n < all and partner_at(groups, n) < triangles.size
    }
  } by {
    meeting_is_sound(triangles, last_slot, points, groups, n)
  }

  aside_came_earlier(triangles, last_slot, 48 * groups.size)
  prove every slot in 0..table.size { table[slot] == 0 or number_in(table[slot]) < all } by {
    waiting_came_earlier(triangles, last_slot, all, u32(slot))
  }

  prove pairing.aside == (aside + table).filter(word => word != 0)
  prove every side: Side {
    hinged_before(triangles, groups, all).count_of(side)
        + sides_at(triangles, pairing.aside.map(word => number_in(word))).count_of(side)
      == sides_before(triangles, all).count_of(side)
  } by {
    none_is_lost(triangles, last_slot, points, groups, all, side)
    counting_words(triangles, aside + table, side)
  }
}
