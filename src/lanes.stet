// Small arrays that stand for vectors, and masks that pick some of their lanes.

import masks { Lane16, Lane64 }

// A value for each of 16 faces, 16 tiles, or the pixels in two lines of a tile.
pub type Row = [F32; 16]

pub const tile_size = 8

// How far a tile's outer pixels are from its middle, across or down.
pub const half_tile = 3.5

// A value for each pixel of a tile, line by line. In a mask, bit k stands for pixel k.
pub type Lanes = [F32; 64]

pub const lane_x: Lanes = lanes_by(k => k % tile_size)
pub const lane_y: Lanes = lanes_by(k => k / tile_size)
pub const lane_number: Lanes = lanes_by(k => k)

fn lanes_by(value: fn(Int) -> Int) -> Lanes {
  var lanes = [F32(0); 64]
  for k in 0..64 { lanes[k] = F32(value(k)) }
  lanes
}

pub inline fn row_by(value: fn(Lane16) -> F32) -> Row {
  var row = [F32(0); 16]
  for k in 0..16 { row[k] = value(k) }
  row
}

// These are one instruction each, where `min` and `max` take care over NaNs.
pub inline fn lesser<T: Ordered + Plain>(a: T, b: T) -> T {
  if a < b { a } else { b }
}

pub inline fn greater<T: Ordered + Plain>(a: T, b: T) -> T {
  if a > b { a } else { b }
}

pub inline fn least(row: Row) -> F32 {
  claim if every n in row { not n.is_nan() } {
    (every n in row { result <= n }) and any n in row { result == n }
  }

  fold(row, (a, b) => lesser(a, b))
}

pub inline fn most(row: Row) -> F32 {
  claim if every n in row { not n.is_nan() } {
    (every n in row { result >= n }) and any n in row { result == n }
  }

  fold(row, (a, b) => greater(a, b))
}

pub inline fn least_of(value: fn(Lane64) -> F32) -> F32 {
  spec are_numbers = every k in 0..64 { not value(k).is_nan() }
  claim if are_numbers {
    (every k in 0..64 { result <= value(k) }) and any k in 0..64 { result == value(k) }
  }

  row = row_by(k => lesser(lesser(value(k), value(16 + k)), lesser(value(32 + k), value(48 + k))))
  prove if are_numbers {
    (every k in 0..16 {
      not row[k].is_nan() and any j in 0..64 { row[k] == value(j) }
    })
      and every k in 0..16 {
        row[k] <= value(k)
          and row[k] <= value(16 + k)
          and row[k] <= value(32 + k)
          and row[k] <= value(48 + k)
      }
  }

  least(row)
}

pub inline fn most_of(value: fn(Lane64) -> F32) -> F32 {
  spec are_numbers = every k in 0..64 { not value(k).is_nan() }
  claim if are_numbers {
    (every k in 0..64 { result >= value(k) }) and any k in 0..64 { result == value(k) }
  }

  row = row_by(
    k => greater(greater(value(k), value(16 + k)), greater(value(32 + k), value(48 + k)))
  )
  prove if are_numbers {
    (every k in 0..16 {
      not row[k].is_nan() and any j in 0..64 { row[k] == value(j) }
    })
      and every k in 0..16 {
        row[k] >= value(k)
          and row[k] >= value(16 + k)
          and row[k] >= value(32 + k)
          and row[k] >= value(48 + k)
      }
  }

  most(row)
}

inline fn fold(row: Row, join: fn(F32, F32) -> F32) -> F32 {
  halves = row_by(k => join(row[k], row[k ^ 8]))
  quarters = row_by(k => join(halves[k], halves[k ^ 4]))
  eighths = row_by(k => join(quarters[k], quarters[k ^ 2]))
  join(eighths[0], eighths[1])
}

// Returns a mask of a tile's pixels. Four small masks compile to far less than one large one.
pub inline fn mask_of(is_set: fn(Lane64) -> Bool) -> u64 {
  claim every k in 0..64 { has_lane(result, k) == is_set(k) }

  (a, b) = (masks.bitmask_x16(k => is_set(k)), masks.bitmask_x16(k => is_set(16 + k)))
  (c, d) = (masks.bitmask_x16(k => is_set(32 + k)), masks.bitmask_x16(k => is_set(48 + k)))
  (u64(a) | (u64(b) << 16)) | ((u64(c) << 32) | (u64(d) << 48))
}

pub inline fn has_lane(mask: u64, k: Lane64) -> Bool { ((mask >> k) & 1) != 0 }

pub inline fn has_bit(mask: u16, k: Lane16) -> Bool { ((mask >> k) & 1) != 0 }

type Count = Int where 0 <= it <= 16

// Returns a mask of a row's first lanes.
pub inline fn first_bits(count: Count) -> u16 { u16((u32(1) << count) - 1) }

// Returns the lanes of a mask, from the lowest up.
pub spec fn lanes_in(mask: u16) -> [Int] {
  decreases mask
  claim result.size <= 16 - mask.trailing_zeros()
  claim every k in result { 0 <= k < 16 and has_bit(mask, k) }
  claim every k in 0..16 { result.count_of(k) == Int(has_bit(mask, k)) }

  if mask == 0 { [] } else { [Int(mask.trailing_zeros())] + lanes_in(mask & (mask - 1)) }
}

// Loops over the lanes of a mask, in a way that an invariant can follow.
pub type Bits { left: u16 }

pub inline fn bits_of(mask: u16) -> Bits { Bits { left: mask } }

pub spec fn Bits.remaining(self) -> [Int] { lanes_in(@left) }

pub Bits is Iterator {
  inline fn next(edit self) -> Lane16? {
    claim (old self).remaining() == if result is some(k) { [k] + @remaining() } else { [] }

    if @left == 0 { return none }
    k = @left.trailing_zeros()
    @left &= @left - 1
    k
  }
}

pub inline fn each_bit(mask: u16, visit: fn(Lane16)) {
  for k in bits_of(mask) { visit(k) }
}

pub inline fn each_lane(mask: u64, visit: fn(Lane64)) {
  var left = mask
  while left != 0 {
    visit(masks.first_set_bit(left))
    left = masks.clear_first_set_bit(left)
  }
}

// Returns the lanes of a mask that pass a test.
pub inline fn keep_lanes(mask: u64, test: fn(Lane64) -> Bool) -> u64 {
  var kept: u64 = 0
  each_lane(mask, k => {
    if test(k) { kept |= u64(1) << k }
  })

  kept
}
